// A process that retires, up to the moment when it may exit.

import remoterefs { Effects, Handoff, Message, Reference, Tracker }
import ./network { Network, ann, bob, cal, owner, x }

test "an idle process has finished as soon as it retires, and not before" {
  var tracker = Tracker(ann)
  expect not tracker.has_finished()
  expect tracker.retire() == Effects {}
  expect tracker.has_finished()
}

test "a retiring process gives up all its holds, and finishes when the drops are answered" {
  var network = Network.lent_to_ann()
  y = network.lend(owner, ann)
  network.trackers[ann].hold(x)
  network.retire(ann)
  expect network.intercept().size == 2

  edit tracker = network.trackers[ann]
  expect tracker.hold_count(x) == 0 and tracker.hold_count(y) == 0
  expect tracker.waiting_for() == [owner] and not tracker.has_finished()
  expect tracker.retire() == Effects {}
  expect tracker.export() fails :retiring
  expect tracker.drop(x) fails :not_held(_)

  network.retry()
  expect network.released == [x, y] and network.has_finished(ann)
}

test "a retiring process still protects a copy that's delayed" {
  var network = Network.lent_to_ann()
  handoff = network.send_copy(ann, x, to: bob)
  network.retire(ann)
  network.retry()
  expect network.waiting_for(ann) == [bob]
  expect network.holders(x) == [ann] and not network.has_finished(ann)

  network.receive_copy(handoff)
  network.deliver_all()
  expect network.holders(x) == [bob] and network.has_finished(ann)
}

test "a retiring owner serves what it has lent, and nobody has to recall a copy that it refuses" {
  var network = Network()
  lent = network.lend(ann, owner)
  unlent = network.export(ann)
  expect network.trackers[ann].retire() == Effects { released: [unlent] }
  expect network.waiting_for(ann) == [owner]
  expect network.trackers[ann].hold(lent) fails :retiring

  handoff = network.send_copy(owner, lent, to: ann)
  network.drop(owner, lent)
  expect network.receive_copy(handoff) fails :retiring
  expect not network.has_finished(ann)
  network.retry()
  expect network.released == [lent] and network.has_finished(ann)
}

test "a retiring owner lists a new holder" {
  var network = Network.lent_to_ann()
  network.retire(owner)
  network.pass(ann, x, to: bob)
  network.drop(ann, x)
  expect not network.retry()
  expect network.holders(x) == [bob] and not network.has_finished(owner)
}

test "a process that retires while it's registering keeps its sender waiting until it's listed" {
  var network = Network.lent_to_ann()
  network.pass(ann, x, to: bob)
  network.drop(ann, x)
  handoff = network.send_copy(bob, x, to: cal)
  network.retire(bob)
  _ = network.intercept()
  network.deliver(network.trackers[ann].retry().messages)
  expect network.in_flight == [] and not network.has_finished(bob)

  network.retry()
  expect network.holders(x) == [bob]
  network.receive_copy(handoff)
  network.deliver_all()
  expect network.holders(x) == [cal] and network.has_finished(bob)
}

test "a copy that a retiring process sent to itself doesn't hold it up" {
  var network = Network.lent_to_ann()
  handoff = network.send_copy(ann, x, to: ann)
  network.retire(ann)
  expect network.receive_copy(handoff) fails :retiring
  expect network.waiting_for(ann) == [ann]
  network.retry()
  expect network.released == [x] and network.has_finished(ann)
}

test "an open question about a death doesn't hold up a retirement" {
  var network = Network()
  network.kill([cal])
  network.retire(ann)
  expect network.waiting_for(ann) == []
  expect network.has_finished(ann) and network.trackers[ann].retry().messages.size == 2
}

test "any other reason for a refusal comes before retiring" {
  var network = Network.lent_to_ann()
  network.kill([cal])
  network.retire(ann)

  edit tracker = network.trackers[ann]
  fresh = Handoff { reference: x, from: owner, to: ann, number: 2 }
  unknown = Reference { owner: ann, object: 1 }
  expect tracker.hold(x) fails :not_held(_)
  expect tracker.send_copy(x, bob) fails :not_held(_)
  expect tracker.receive_copy(Handoff { ..fresh, to: bob }) fails :misdelivered(_)
  expect tracker.receive_copy(Handoff { ..fresh, from: cal }) fails :dead_process(_)
  expect tracker.receive_copy(Handoff { ..fresh, number: 1 }) fails :spent_copy(_)
  expect tracker.receive_copy(Handoff { ..fresh, reference: unknown }) fails :released(_)

  // Only its sender's question spends the copy, as only its sender's recall would.
  expect tracker.receive(Message { from: bob, to: ann, body: :inquire(fresh) }) fails :no_say(_)
  for _ in 0..2 { expect tracker.receive_copy(fresh) fails :retiring }
  _ = tracker.receive(Message { from: owner, to: ann, body: :inquire(fresh) })
  expect tracker.receive_copy(fresh) fails :spent_copy(_)
}

test "a retiring process covers for a dead recipient until the next one has registered" {
  var network = Network.lent_to_ann()
  network.pass(ann, x, to: bob)
  network.pass(bob, x, to: cal)
  _ = network.intercept()
  network.retire(ann)
  network.kill([bob])
  network.deliver_all()
  expect network.waiting_for(ann) == [bob, cal] and not network.has_finished(ann)

  for _ in 0..2 { network.retry() }
  expect network.has_finished(ann) and network.holders(x) == [cal] and network.released == []
}
