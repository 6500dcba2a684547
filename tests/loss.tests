// Recovering from what the network loses.

import ./network { Network, ann, bob }

test "a retry makes up for any one lost message" {
  var network = Network.lent_to_ann()
  network.pass(ann, bob)
  network.drop(ann)
  network.drop(bob)

  // Bob's registration and the two drops take two messages each, and Ann is told about her copy.
  for _ in 0..each(0..7) { network.deliver([network.in_flight.remove(0)]) }
  _ = network.in_flight.remove(0)

  expect network.retry()
  expect network.release_count == 1
  expect not network.retry()
}

test "a copy stays protected when the question about it arrives first" {
  var network = Network.lent_to_ann()
  handoff = network.send_copy(ann, bob)
  network.drop(ann)
  network.retry()
  expect network.holders() == [ann]
  network.receive_copy(handoff)
  expect not network.retry()
  expect network.holders() == [bob]
}

test "the answer to an old drop doesn't stop a newer one from being repeated" {
  var network = Network.lent_to_ann()
  network.pass(ann, bob)
  network.deliver_all()
  network.drop(bob)
  network.deliver(network.intercept())
  stale_answer = network.intercept()

  network.pass(ann, bob)
  network.deliver_all()
  network.drop(bob)
  _ = network.intercept()
  network.deliver(stale_answer)
  network.retry()
  expect network.holders() == [ann]
}

test "a recalled copy stops keeping its object alive, and is refused if it turns up" {
  var network = Network.lent_to_ann()
  handoff = network.send_copy(ann, bob)
  network.drop(ann)
  network.recall_copy(handoff)
  is_recall_lost = each(false, true)
  if is_recall_lost { _ = network.intercept() }
  expect network.retry() == is_recall_lost
  expect network.release_count == 1
  expect network.receive_copy(handoff) fails :spent_copy(_)
}

test "a copy that arrives before its recall is kept" {
  var network = Network.lent_to_ann()
  handoff = network.send_copy(ann, bob)
  network.drop(ann)
  network.recall_copy(handoff)
  network.receive_copy(handoff)
  network.deliver_all()
  expect network.holders() == [bob]
}

test "only a copy's sender can recall it, and a settled copy needs no recall" {
  var network = Network.lent_to_ann()
  handoff = network.send_copy(ann, bob)
  expect network.trackers[bob].recall_copy(handoff) fails :not_sender(_)
  network.receive_copy(handoff)
  network.deliver_all()
  network.recall_copy(handoff)
  expect network.in_flight == []
}
