// A latecomer that isn't told of a death in time, and takes a copy of a released object.

import remoterefs { Effects, Message, ProcessId, Reference, Tracker }
import ./network { Network, ann, bob, cal, latecomer, owner, x }

// Ann has died, x has been released, and the latecomer has just accepted her copy of it.
fn misjoined() -> Network {
  var (network, handoff) = Network.with_copy_to_latecomer()
  network.kill([ann, bob, cal])
  expect network.released == [x]

  network.start(latecomer)
  network.receive_copy(handoff)
  network
}

fn expect_quiet_end(edit network: Network, void_count: Size) {
  expect not network.retry()
  expect network.void == List.filled(void_count, x) and network.released == [x]
}

test "the owner's answer lists the reference as void, once, and leaves the hold" {
  var network = misjoined()
  network.deliver(network.intercept())
  answer = Message { from: owner, to: latecomer, body: :gone(x) }
  expect network.intercept() == [answer]

  effects = network.trackers[latecomer].receive(answer)
  expect effects.void == [x] and effects.released == []
  expect effects.messages is [word] and word.to == ann and word.body is :settled(_)
  network.apply(effects)
  expect network.trackers[latecomer].hold_count(x) == 1
  expect network.trackers[latecomer].receive(answer) == Effects {}

  network.report_deaths(latecomer, [ann, bob, cal], [owner])
  network.drop(latecomer, x)
  expect_quiet_end(edit network, void_count: 1)
}

test "a retry makes up for a lost answer that an object is gone" {
  var network = misjoined()
  network.deliver(network.intercept())
  _ = network.intercept()
  expect network.void == []
  expect network.retry() and network.void == [x]

  network.report_deaths(latecomer, [ann, bob, cal], [owner])
  network.drop(latecomer, x)
  expect_quiet_end(edit network, void_count: 1)
}

test "a reference that was dropped before the answer is still listed as void" {
  var network = misjoined()
  network.drop(latecomer, x)
  network.deliver_all()
  expect network.void == [x]
  network.report_deaths(latecomer, [ann, bob, cal], [owner])
  expect_quiet_end(edit network, void_count: 1)
}

test "a void reference can be held and copied, and each process that registers is told" {
  var network = misjoined()
  network.deliver_all()
  network.trackers[latecomer].hold(x)
  expect network.trackers[latecomer].hold_count(x) == 2

  another = ProcessId(10)
  network.start(another)
  network.pass(latecomer, x, to: another)
  expect_quiet_end(edit network, void_count: 2)

  // A further copy only takes a new registration once the last one has ended.
  network.pass(another, x, to: latecomer)
  expect_quiet_end(edit network, void_count: 2)
  for _ in 0..3 { network.drop(latecomer, x) }
  network.pass(another, x, to: latecomer)
  expect_quiet_end(edit network, void_count: 3)
}

test "the owner refuses a copy of a void reference, which its sender then recalls" {
  var network = misjoined()
  network.deliver_all()
  handoff = network.send_copy(latecomer, x, to: owner)
  expect network.receive_copy(handoff) fails :released(_)
  expect network.retry()
  network.recall_copy(handoff)
  expect_quiet_end(edit network, void_count: 1)
}

test "the owner answers about a copy of a void reference, so that needs no recall" {
  var network = misjoined()
  network.deliver_all()
  handoff = network.send_copy(latecomer, x, to: owner)
  expect network.retry()
  expect_quiet_end(edit network, void_count: 1)
  expect network.receive_copy(handoff) fails :spent_copy(_)
}

test "a late repeat of a registration makes nothing void" {
  var network = Network()
  network.pass(owner, x, to: ann)
  registration = network.in_flight
  network.drop(owner, x)
  network.deliver_all()
  network.drop(ann, x)
  network.deliver_all()
  expect network.released == [x]

  network.deliver(registration)
  expect_quiet_end(edit network, void_count: 0)
}

test "a process only says that an object is gone if it exported that itself" {
  var tracker = Tracker(owner)
  _ = tracker.drop(tracker.export())
  reference = each(Reference { owner, object: 2 }, Reference { owner: bob, object: 1 })
  expect tracker.receive(Message { from: ann, to: owner, body: :register(reference, 1) })
    == Effects {}
}

test "a mistake in joining doesn't stop later deaths from freeing other objects" {
  var network = Network.lent_to_ann()
  y = network.export(owner)
  network.pass(owner, y, to: cal)
  network.drop(owner, y)
  network.deliver_all()

  handoff = network.send_copy(ann, x, to: latecomer)
  network.kill([ann])
  network.deliver_all()
  expect network.released == [x]

  network.start(latecomer)
  network.receive_copy(handoff)
  _ = network.intercept()
  network.pass(latecomer, x, to: bob)
  network.kill([latecomer])
  network.kill([cal])

  // Bob's registration may be lost too.
  if each(false, true) { _ = network.in_flight.remove(0) }
  for _ in 0..2 { network.retry() }
  expect network.released == [x, y] and network.trackers[owner].live_objects() == []
  expect network.void == [x]
  expect not network.retry()
}

test "a process that hears of the owner's death first never learns that its reference is void" {
  var network = Network.lent_to_ann()
  handoff = network.send_copy(ann, x, to: bob)
  network.stop(ann)
  network.report_deaths(owner, [ann], [owner])
  expect network.released == [x]

  network.receive_copy(handoff)
  network.deliver(network.intercept())
  answer = Message { from: owner, to: bob, body: :gone(x) }
  expect network.intercept() == [answer]
  network.stop(owner)
  network.report_deaths(bob, [owner, ann], [bob])

  expect network.trackers[bob].receive(answer) == Effects {}
  expect network.trackers[bob].retry() == Effects {}
  expect network.trackers[bob].hold_count(x) == 1 and network.void == []
}
