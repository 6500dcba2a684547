const reference = Reference { owner: ProcessId(1), object: 1 }
const handoff = Handoff { reference, from: ProcessId(1), to: ProcessId(2), number: 1 }

test "each sender's numbers are its own" {
  var received = ReceivedCopies()
  received.spend(handoff)
  expect received.is_spent(handoff)
  expect not received.is_spent(Handoff { ..handoff, from: ProcessId(3) })
}

test "a copy is settled once it has arrived and its recipient has registered" {
  var received = ReceivedCopies()
  expect not received.is_settled(handoff)
  received.spend(handoff)
  received.add_waiting(handoff)
  expect not received.is_settled(handoff)
  expect received.finish_registering(reference) == [handoff]
  expect received.is_settled(handoff)
}
