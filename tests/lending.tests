// The races that a copy can run into when messages are late, repeated or out of order.

import remoterefs { Effects, Handoff, Message }
import ./network { Network, ann, bob, cal, owner, x }

test "a loan takes a registration, its confirmation and word to the sender" {
  var network = Network()
  handoff = network.send_copy(owner, x, to: ann)
  network.receive_copy(handoff)
  expect network.in_flight.map(message => message.body) == [:register(x, 1)]
  network.deliver(network.intercept())
  expect network.in_flight.map(message => message.body) == [:registered(x, 1)]
  network.deliver(network.intercept())
  expect network.in_flight.map(message => message.body) == [:settled(handoff)]
  network.deliver(network.intercept())
  expect network.in_flight == [] and network.holders(x) == [owner, ann]
}

test "a copy in transit keeps an object alive when nobody holds it" {
  var network = Network.lent_to_ann()
  handoff = network.send_copy(ann, x, to: bob)
  network.drop(ann, x)
  network.deliver_all()
  expect network.holders(x) == [ann]
  expect network.trackers[ann].protected_copies(x) == [handoff]

  network.receive_copy(handoff)
  network.deliver_all()
  expect network.holders(x) == [bob]
  expect network.trackers[ann].protected_copies(x) == []
}

test "protected copies are listed by recipient, and then oldest first" {
  var network = Network()
  copies = [ann, cal, bob, cal, bob].map(to => network.send_copy(owner, x, to))
  unrelated = network.export(owner)
  _ = network.trackers[owner].send_copy(unrelated, bob)
  network.receive_copy(copies[0])
  network.deliver_all()
  expect network.trackers[owner].protected_copies(x) == [2, 4, 1, 3].map(at => copies[at])
}

test "an object can be handed on twice before its owner hears anything" {
  var network = Network()
  for (from, to) in [(owner, ann), (ann, bob), (bob, cal)] {
    network.pass(from, x, to)
    network.drop(from, x)
  }

  network.deliver_all()
  expect network.holders(x) == [cal] and network.released == []
  network.drop(cal, x)
  network.deliver_all()
  expect network.released == [x]
}

test "a stale drop doesn't cancel a newer registration" {
  var network = Network.lent_to_ann()
  network.pass(ann, x, to: bob)
  network.deliver_all()
  network.drop(ann, x)
  stale_drop = network.intercept()

  network.pass(bob, x, to: ann)
  network.drop(bob, x)
  network.deliver_all()
  network.deliver(stale_drop)
  expect network.holders(x) == [ann] and network.released == []
}

test "a stale registration doesn't undo a drop" {
  var network = Network.lent_to_ann()
  network.pass(ann, x, to: bob)
  stale_registration = network.in_flight
  network.drop(bob, x)
  network.deliver_all()

  // Writing off another process mustn't make the owner forget the drop.
  if each(false, true) { network.kill([cal]) }
  network.deliver_all()
  network.deliver(stale_registration)
  expect network.holders(x) == [ann] and network.in_flight == []
}

test "a stale confirmation isn't taken for that of a newer registration" {
  var network = Network.lent_to_ann()
  network.pass(ann, x, to: bob)
  network.deliver(network.intercept())
  stale_confirmation = network.in_flight
  network.drop(bob, x)
  network.deliver_all()

  network.pass(ann, x, to: bob)
  _ = network.intercept()
  network.drop(ann, x)
  network.deliver(stale_confirmation)
  network.deliver_all()
  expect network.holders(x) == [ann]
}

test "two copies need two drops, and share one registration" {
  var network = Network.lent_to_ann()
  network.pass(ann, x, to: bob)
  network.pass(ann, x, to: bob)
  expect network.in_flight.size == 1
  network.drop(ann, x)
  network.drop(bob, x)
  network.deliver_all()
  expect network.holders(x) == [bob]
  network.drop(bob, x)
  network.deliver_all()
  expect network.released == [x]
}

test "an owner gets an object back by a copy, or by holding it again" {
  var network = Network.lent_to_ann()
  if each(true, false) { network.pass(ann, x, to: owner) } else { network.trackers[owner].hold(x) }

  network.drop(ann, x)
  network.deliver_all()
  expect network.holders(x) == [owner]
  network.drop(owner, x)
  expect network.released == [x] and network.in_flight == []
}

test "a copy that arrives again is refused" {
  var network = Network.lent_to_ann()
  handoff = network.send_copy(ann, x, to: bob)
  network.receive_copy(handoff)
  network.drop(ann, x)
  network.drop(bob, x)
  network.deliver_all()
  expect network.released == [x]
  expect network.receive_copy(handoff) fails :spent_copy(_)
}

test "a process that only protects a copy can't use the reference" {
  var network = Network.lent_to_ann()
  _ = network.send_copy(ann, x, to: bob)
  network.drop(ann, x)
  expect network.drop(ann, x) fails :not_held(_)
  expect network.send_copy(ann, x, to: cal) fails :not_held(_)
  expect network.trackers[ann].hold(x) fails :not_held(_)
}

test "a copy or a message for another process is refused" {
  var network = Network()
  handoff = network.send_copy(owner, x, to: ann)
  expect network.trackers[bob].receive_copy(handoff) fails :misdelivered(ann)
  network.receive_copy(handoff)
  expect network.trackers[bob].receive(network.in_flight[0]) fails :misdelivered(owner)
}

test "a process never answers for another's copy" {
  var network = Network()
  handoff = network.send_copy(owner, x, to: ann)
  question = Message { from: owner, to: bob, body: each(:inquire(handoff), :recall(handoff)) }
  expect network.trackers[bob].receive(question) fails :misdelivered(ann)
}

test "an owner refuses a copy of an object that it has released" {
  var network = Network()
  network.drop(owner, x)
  forged = Handoff { reference: x, from: ann, to: owner, number: 1 }
  expect network.receive_copy(forged) fails :released(_)
}

test "a process protects a copy to itself until its own answer arrives" {
  var network = Network.lent_to_ann()
  handoff = network.send_copy(ann, x, to: ann)
  network.receive_copy(handoff)
  expect network.in_flight == [Message { from: ann, to: ann, body: :settled(handoff) }]
  expect network.trackers[ann].hold_count(x) == 2

  for _ in 0..2 { expect network.trackers[ann].drop(x) == Effects {} }

  expect network.waiting_for(ann) == [ann]
  network.deliver_all()
  expect network.released == [x]
}
