// The races that a copy can run into when messages are late, repeated or out of order.

import remoterefs { Effects, Handoff, Message }
import ./network { Network, ann, bob, cal, owner }

test "a loan takes a registration, its confirmation and word to the sender" {
  var network = Network()
  handoff = network.send_copy(owner, ann)
  network.receive_copy(handoff)
  expect network.in_flight.map(message => message.body) == [:register(network.reference, 1)]
  network.deliver(network.intercept())
  expect network.in_flight.map(message => message.body) == [:registered(network.reference, 1)]
  network.deliver(network.intercept())
  expect network.in_flight.map(message => message.body) == [:settled(handoff)]
  network.deliver(network.intercept())
  expect network.in_flight == [] and network.holders() == [owner, ann]
}

test "a copy in transit keeps an object alive when nobody holds it" {
  var network = Network.lent_to_ann()
  handoff = network.send_copy(ann, bob)
  network.drop(ann)
  network.deliver_all()
  expect network.holders() == [ann]
  expect network.trackers[ann].protected_copies(network.reference) == [handoff]

  network.receive_copy(handoff)
  network.deliver_all()
  expect network.holders() == [bob]
  expect network.trackers[ann].protected_copies(network.reference) == []
}

test "protected copies are listed by recipient, and then oldest first" {
  var network = Network()
  copies = [ann, cal, bob, cal, bob].map(to => network.send_copy(owner, to))
  unrelated = network.trackers[owner].export()
  _ = network.trackers[owner].send_copy(unrelated, bob)
  network.receive_copy(copies[0])
  network.deliver_all()
  expect network.trackers[owner].protected_copies(network.reference)
    == [2, 4, 1, 3].map(at => copies[at])
}

test "an object can be handed on twice before its owner hears anything" {
  var network = Network()
  for (from, to) in [(owner, ann), (ann, bob), (bob, cal)] {
    network.pass(from, to)
    network.drop(from)
  }

  network.deliver_all()
  expect network.holders() == [cal] and network.release_count == 0
  network.drop(cal)
  network.deliver_all()
  expect network.release_count == 1
}

test "a stale drop doesn't cancel a newer registration" {
  var network = Network.lent_to_ann()
  network.pass(ann, bob)
  network.deliver_all()
  network.drop(ann)
  stale_drop = network.intercept()

  network.pass(bob, ann)
  network.drop(bob)
  network.deliver_all()
  network.deliver(stale_drop)
  expect network.holders() == [ann] and network.release_count == 0
}

test "a stale registration doesn't undo a drop" {
  var network = Network.lent_to_ann()
  network.pass(ann, bob)
  stale_registration = network.in_flight
  network.drop(bob)
  network.deliver_all()

  // Writing off another process mustn't make the owner forget the drop.
  if each(false, true) { network.kill([cal]) }
  network.deliver_all()
  network.deliver(stale_registration)
  expect network.holders() == [ann] and network.in_flight == []
}

test "a stale confirmation isn't taken for that of a newer registration" {
  var network = Network.lent_to_ann()
  network.pass(ann, bob)
  network.deliver(network.intercept())
  stale_confirmation = network.in_flight
  network.drop(bob)
  network.deliver_all()

  network.pass(ann, bob)
  _ = network.intercept()
  network.drop(ann)
  network.deliver(stale_confirmation)
  network.deliver_all()
  expect network.holders() == [ann]
}

test "two copies need two drops, and share one registration" {
  var network = Network.lent_to_ann()
  network.pass(ann, bob)
  network.pass(ann, bob)
  expect network.in_flight.size == 1
  network.drop(ann)
  network.drop(bob)
  network.deliver_all()
  expect network.holders() == [bob]
  network.drop(bob)
  network.deliver_all()
  expect network.release_count == 1
}

test "an owner gets an object back by a copy, or by holding it again" {
  var network = Network.lent_to_ann()
  if each(true, false) {
    network.pass(ann, owner)
  } else {
    network.trackers[owner].hold(network.reference)
  }

  network.drop(ann)
  network.deliver_all()
  expect network.holders() == [owner]
  network.drop(owner)
  expect network.release_count == 1 and network.in_flight == []
}

test "a copy that arrives again is refused" {
  var network = Network.lent_to_ann()
  handoff = network.send_copy(ann, bob)
  network.receive_copy(handoff)
  network.drop(ann)
  network.drop(bob)
  network.deliver_all()
  expect network.release_count == 1
  expect network.receive_copy(handoff) fails :spent_copy(_)
}

test "a process that only protects a copy can't use the reference" {
  var network = Network.lent_to_ann()
  _ = network.send_copy(ann, bob)
  network.drop(ann)
  expect network.drop(ann) fails :not_held(_)
  expect network.send_copy(ann, cal) fails :not_held(_)
  expect network.trackers[ann].hold(network.reference) fails :not_held(_)
}

test "a copy or a message for another process is refused" {
  var network = Network()
  handoff = network.send_copy(owner, ann)
  expect network.trackers[bob].receive_copy(handoff) fails :misdelivered(ann)
  network.receive_copy(handoff)
  expect network.trackers[bob].receive(network.in_flight[0]) fails :misdelivered(owner)
}

test "a process never answers for another's copy" {
  var network = Network()
  handoff = network.send_copy(owner, ann)
  question = Message { from: owner, to: bob, body: each(:inquire(handoff), :recall(handoff)) }
  expect network.trackers[bob].receive(question) fails :misdelivered(ann)
}

test "an owner refuses a copy of an object that it has released" {
  var network = Network()
  network.drop(owner)
  forged = Handoff { reference: network.reference, from: ann, to: owner, number: 1 }
  expect network.receive_copy(forged) fails :released(_)
}

test "a process protects a copy to itself until its own answer arrives" {
  var network = Network.lent_to_ann()
  handoff = network.send_copy(ann, ann)
  network.receive_copy(handoff)
  expect network.in_flight == [Message { from: ann, to: ann, body: :settled(handoff) }]
  expect network.trackers[ann].hold_count(network.reference) == 2

  for _ in 0..2 {
    expect network.trackers[ann].drop(network.reference) == Effects {}
  }

  expect network.waiting_for(ann) == [ann]
  network.deliver_all()
  expect network.released == [network.reference]
}
