// Recovering from what the network loses.

import ./network { Network, ann, bob, x }

test "a retry makes up for any one lost message" {
  var network = Network.lent_to_ann()
  network.pass(ann, x, to: bob)
  network.drop(ann, x)
  network.drop(bob, x)

  // Bob's registration and the two drops take two messages each, and Ann is told about her copy.
  for _ in 0..each(0..7) { network.deliver([network.in_flight.remove(0)]) }
  _ = network.in_flight.remove(0)

  expect network.retry()
  expect network.released == [x]
  expect not network.retry()
}

test "a copy stays protected when the question about it arrives first" {
  var network = Network.lent_to_ann()
  handoff = network.send_copy(ann, x, to: bob)
  network.drop(ann, x)
  network.retry()
  expect network.holders(x) == [ann]
  network.receive_copy(handoff)
  expect not network.retry()
  expect network.holders(x) == [bob]
}

test "the answer to an old drop doesn't stop a newer one from being repeated" {
  var network = Network.lent_to_ann()
  network.pass(ann, x, to: bob)
  network.deliver_all()
  network.drop(bob, x)
  network.deliver(network.intercept())
  stale_answer = network.intercept()

  network.pass(ann, x, to: bob)
  network.deliver_all()
  network.drop(bob, x)
  _ = network.intercept()
  network.deliver(stale_answer)
  network.retry()
  expect network.holders(x) == [ann]
}

test "a recalled copy stops keeping its object alive, and is refused if it turns up" {
  var network = Network.lent_to_ann()
  handoff = network.send_copy(ann, x, to: bob)
  network.drop(ann, x)
  network.recall_copy(handoff)
  is_recall_lost = each(false, true)
  if is_recall_lost { _ = network.intercept() }
  expect network.retry() == is_recall_lost
  expect network.released == [x]
  expect network.receive_copy(handoff) fails :spent_copy(_)
}

test "a copy that arrives before its recall is kept" {
  var network = Network.lent_to_ann()
  handoff = network.send_copy(ann, x, to: bob)
  network.drop(ann, x)
  network.recall_copy(handoff)
  network.receive_copy(handoff)
  network.deliver_all()
  expect network.holders(x) == [bob]
}

test "only a copy's sender can recall it, and a settled copy needs no recall" {
  var network = Network.lent_to_ann()
  handoff = network.send_copy(ann, x, to: bob)
  expect network.trackers[bob].recall_copy(handoff) fails :not_sender(_)
  network.receive_copy(handoff)
  network.deliver_all()
  network.recall_copy(handoff)
  expect network.in_flight == []
}
