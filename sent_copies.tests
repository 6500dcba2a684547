const ann = ProcessId(1)
const bob = ProcessId(2)
const cal = ProcessId(3)
const reference = Reference { owner: ann, object: 1 }

test "copies are numbered for each recipient, with no gaps" {
  var sent = SentCopies()
  expect [bob, cal, bob].map(to => sent.add(reference, ann, to).number) == [1, 1, 2]
}

test "each copy is protected separately, however often another is removed" {
  var sent = SentCopies()
  first = sent.add(reference, ann, bob)
  second = sent.add(reference, ann, bob)
  sent.remove(first)
  sent.remove(first)
  expect sent.has_copy_of(reference) and sent.copies_of(reference) == [second]
  sent.remove(second)
  expect not sent.has_copy_of(reference)
}

test "a recall is forgotten with its copy" {
  var sent = SentCopies()
  handoff = sent.add(reference, ann, bob)
  sent.mark_recalled(handoff)
  sent.remove(handoff)
  expect sent.recalled.is_empty()
}
