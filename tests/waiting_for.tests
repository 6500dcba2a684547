// Whom `waiting_for` lists, whether or not the process is retiring.

import ./network { Network, ann, bob, cal, owner, x }

test "any tracker says whom it's waiting for, once each and in order" {
  var network = Network()
  expect network.waiting_for(owner) == []
  for _ in 0..2 { _ = network.lend(owner, cal) }
  expect network.waiting_for(owner) == [cal] and network.waiting_for(cal) == []

  y = network.export(bob)
  network.pass(bob, y, to: owner)
  expect network.waiting_for(owner) == [bob, cal]
  for to in [cal, ann, ann] { _ = network.send_copy(owner, y, to) }
  expect network.waiting_for(owner) == [ann, bob, cal]
}

test "a dead holder or recipient is waited for until the survivors have answered" {
  var network = Network()
  _ = network.send_copy(owner, x, to: bob)
  _ = network.lend(owner, cal)
  network.kill([bob, cal])
  expect network.waiting_for(owner) == [ann, bob, cal]
  network.deliver_all()
  expect network.waiting_for(owner) == []
}

test "a process that a dead holder is keeping names the survivor that hasn't answered" {
  var network = Network.lent_to_ann()
  network.stop(ann)
  survivors = [owner, bob, cal]
  for process in [cal, owner] { network.report_deaths(process, [ann], survivors) }
  network.retire(owner)
  network.deliver_all()
  expect network.waiting_for(owner) == [ann, bob] and network.waiting_for(cal) == []

  network.report_deaths(bob, [ann], survivors)
  network.retry_at(owner)
  network.deliver_all()
  expect network.released == [x]
  expect network.has_finished(owner) and network.waiting_for(owner) == []
}
