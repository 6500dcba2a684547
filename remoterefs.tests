// What a tracker frees, which its users can't see. The tests of its behavior are in tests/.

const owner = ProcessId(0)
const ann = ProcessId(1)
const reference = Reference { owner, object: 1 }
const handoff = Handoff { reference, from: owner, to: ann, number: 1 }

// Ann has dropped a reference, and its owner hasn't answered.
fn leaving_tracker() -> Tracker {
  var tracker = Tracker(ann)
  _ = tracker.receive_copy(handoff)
  _ = tracker.receive(Message { from: owner, to: ann, body: :registered(reference, 1) })
  _ = tracker.drop(reference)
  expect tracker.holdings.is_empty() and tracker.leaving.has(reference)
  tracker
}

test "a new registration replaces an unanswered drop" {
  var tracker = leaving_tracker()
  _ = tracker.receive_copy(Handoff { ..handoff, number: 2 })
  expect tracker.leaving.is_empty()
}

test "a dead process's copy numbers and unanswered drops are freed" {
  var tracker = leaving_tracker()
  _ = tracker.report_deaths([owner], [])
  expect tracker.leaving.is_empty() and not tracker.received.is_spent(handoff)
}

test "a drop after the owner's death leaves nothing behind" {
  var tracker = Tracker(ann)
  _ = tracker.receive_copy(handoff)
  _ = tracker.report_deaths([owner], [])
  _ = tracker.drop(reference)
  expect tracker.holdings.is_empty() and tracker.leaving.is_empty()
}

fn owner_after_loans() -> Tracker {
  var tracker = Tracker(owner)
  _ = tracker.export()
  for number in 1..=3 {
    _ = tracker.receive(Message { from: ann, to: owner, body: :register(reference, number) })
    _ = tracker.receive(Message { from: ann, to: owner, body: :unregister(reference, number) })
  }

  expect tracker.lent.of(ann) == [reference]
  tracker
}

test "an owner forgets a past holder that has retired or died" {
  var tracker = owner_after_loans()
  _ = if each(true, false) {
    tracker.report_retirements([ann])
  } else {
    tracker.report_deaths([ann], [])
  }

  expect not tracker.objects[reference].remembers(ann) and tracker.lent.of(ann) == []
}

test "an owner forgets who held an object that it has released" {
  var tracker = owner_after_loans()
  _ = tracker.drop(reference)
  expect tracker.lent.of(ann) == []
}
