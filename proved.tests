// The claims would also hold of a world where nothing ever happens, so this shows that things do.
test "a run can lend an object, and release it after the borrower's drop" {
  owner = ProcessId(0)
  ann = ProcessId(1)
  reference = Reference { owner, object: 1 }
  handoff = Handoff { reference, from: owner, to: ann, number: 1 }
  var steps: List<Step> = [
    Step { process: owner, call: :export },
    Step { process: owner, call: :send_copy(reference, ann) },
    Step { process: owner, call: :drop(reference) },
    Step { process: ann, call: :receive_copy(handoff) },
    Step { process: ann, call: :drop(reference) },
  ]

  // These are register, registered, settled and unregister.
  for delivered in 0..4 {
    world = run([owner, ann], steps)
    expect world.released == []
    message = world.messages[delivered]
    steps.push(Step { process: message.to, call: :receive(message) })
  }

  expect run([owner, ann], steps).released == [reference]
}
