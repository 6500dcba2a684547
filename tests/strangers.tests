// Messages from a process with no say in the matter, honestly marked as its own.

import remoterefs { Body, Handoff, Message, ProcessId }
import ./network { Network, ann, bob, owner, x }

const stranger = ProcessId(7)

fn expect_refused(edit network: Network, to: ProcessId, body: Body) {
  expect network.deliver([Message { from: stranger, to, body }]) fails :no_say(stranger)
}

// The owner has dropped the object, so only its copy to Ann keeps that alive.
fn copy_in_transit() -> (Network, Handoff) {
  var network = Network()
  handoff = network.send_copy(owner, x, to: ann)
  network.drop(owner, x)
  (network, handoff)
}

// Ann has handed the object on to Bob and dropped it, and his registration was lost.
fn bob_registering() -> Network {
  var network = Network.lent_to_ann()
  network.pass(ann, x, to: bob)
  network.drop(ann, x)
  expect network.intercept().map(message => message.body) == [:register(x, 1)]
  network
}

test "a stranger can't settle, recall or ask about a copy" {
  var (network, handoff) = copy_in_transit()
  expect_refused(edit network, owner, :settled(handoff))
  expect_refused(edit network, ann, :recall(handoff))
  expect_refused(edit network, ann, :inquire(handoff))
  expect network.released == [] and network.in_flight == []
  expect network.trackers[owner].protected_copies(x) == [handoff]

  network.receive_copy(handoff)
  network.deliver_all()
  expect network.released == []
  network.drop(ann, x)
  network.deliver_all()
  expect network.released == [x]
}

test "a stranger can't confirm a registration, or say that its object is gone" {
  var network = bob_registering()
  expect_refused(edit network, bob, :registered(x, 1))
  expect_refused(edit network, bob, :gone(x))
  network.deliver_all()
  expect network.holders(x) == [ann] and network.void == []
  network.retry()
  expect network.holders(x) == [bob]
}

test "a stranger can't confirm a drop" {
  var network = bob_registering()
  network.retry()
  network.drop(bob, x)
  drop = network.intercept()
  expect_refused(edit network, bob, :unregistered(x, 1))
  expect network.trackers[bob].retry().messages == drop
  network.deliver(drop)
  expect network.released == [x]
}

test "a stranger's message for another process is refused as misdelivered" {
  var (network, handoff) = copy_in_transit()
  settled = Message { from: stranger, to: owner, body: :settled(handoff) }
  expect network.trackers[ann].receive(settled) fails :misdelivered(owner)

  question = Message { from: stranger, to: bob, body: each(:inquire(handoff), :recall(handoff)) }
  expect network.trackers[bob].receive(question) fails :misdelivered(ann)
}

test "a stranger that's known to be dead is ignored" {
  var (network, handoff) = copy_in_transit()
  network.kill([stranger])
  network.deliver_all()
  network.deliver([Message { from: stranger, to: owner, body: :settled(handoff) }])
  expect network.released == [] and network.in_flight == []
  expect network.trackers[owner].protected_copies(x) == [handoff]
}
