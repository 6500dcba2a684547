// When a recipient answers a question about a copy, or its recall.

import remoterefs { Handoff, Message }
import ./network { Network, ann, bob, cal, owner, x }

fn answer_about(handoff: Handoff) -> Message {
  Message { from: handoff.to, to: handoff.from, body: :settled(handoff) }
}

// Bob accepts a copy from Ann and drops it. Only his answer to her is lost.
fn lose_bobs_answer(edit network: Network) -> Handoff {
  handoff = network.send_copy(ann, x, to: bob)
  network.receive_copy(handoff)
  for _ in 0..2 { network.deliver(network.intercept()) }
  expect network.intercept() == [answer_about(handoff)]
  network.drop(bob, x)
  network.deliver_all()
  handoff
}

test "a bystander's traffic doesn't keep a worker from finishing" {
  var network = Network()
  for borrower in [ann, cal] { network.pass(owner, x, to: borrower) }
  network.drop(owner, x)
  network.deliver_all()
  _ = lose_bobs_answer(edit network)
  network.retire(ann)
  network.deliver_all()

  network.pass(cal, x, to: bob)
  network.drop(bob, x)
  for process in [owner, ann, bob, cal] { network.retry_at(process) }
  network.deliver_all()
  expect network.has_finished(ann) and network.holders(x) == [cal]
}

test "a recall needs no retry while its recipient is registering for a later copy" {
  var network = Network.lent_to_ann()
  has_arrived = each(true, false)
  first = if has_arrived {
    lose_bobs_answer(edit network)
  } else {
    network.send_copy(ann, x, to: bob)
  }

  network.pass(ann, x, to: bob)
  registration = network.intercept()
  network.recall_copy(first)
  network.deliver(network.intercept())
  expect network.in_flight == [answer_about(first)]

  for holder in [ann, bob] { network.drop(holder, x) }
  network.deliver(registration)
  network.deliver_all()
  expect network.released == [x]
  expect network.receive_copy(first) fails :spent_copy(_)
}
