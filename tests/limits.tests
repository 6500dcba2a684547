// Retrying with a limit on the number of messages.

import remoterefs { Message, Reference }
import ./network { Network, ann, bob, cal, is_same_but_for_order, owner, x }

// Ann borrows some new objects and drops them, but those messages are lost. Returns the drops.
fn lose_drops(edit network: Network, count: Int) -> List<Message> {
  references = List.filled_by(count, _ => network.lend(owner, ann))
  for reference in references { network.drop(ann, reference) }
  network.intercept()
}

fn drop_of(network: Network, reference: Reference) -> Message {
  var tracker = copy network.trackers[ann]
  tracker.drop(reference).messages[0]
}

test "limited retries make up for lost drops, a few at a time" {
  var network = Network()
  _ = lose_drops(edit network, 5)
  for (message_count, release_count) in [(2, 2), (2, 4), (1, 5), (0, 5)] {
    expect network.retry_up_to(ann, 2).size == message_count
    network.deliver_all()
    expect network.released.size == release_count and Set.of(network.released).size == release_count
  }
}

test "a limit below 1 is refused, and one with room for every message returns them all" {
  var network = Network()
  drops = lose_drops(edit network, 5)
  for limit in [0, -1, Int.min_value()] {
    expect network.retry_up_to(ann, limit) fails :limit_too_low(limit)
  }

  for limit in [5, 1_000_000_000_000, Int.max_value()] {
    expect is_same_but_for_order(network.retry_up_to(ann, limit), drops)
  }

  expect network.retry_up_to(owner, 1) == []
}

test "the limit counts every kind of message, and only holds for that call" {
  var network = Network()
  dropped = network.lend(owner, ann)
  kept = network.lend(owner, ann)
  network.drop(ann, dropped)
  network.recall_copy(network.send_copy(ann, kept, to: bob))
  fresh = network.export(owner)
  network.pass(owner, fresh, to: ann)
  network.report_deaths(ann, [cal], [ann, bob])
  questions = network.intercept()
  expect questions.map(question => question.body)
    is [:unregister(_, _), :recall(_), :register(_, _), :fence(_)]

  chosen = network.retry_up_to(ann, 3)
  expect chosen.size == 3 and Set.of(chosen).intersection(Set.of(questions)).size == 3
  expect is_same_but_for_order(network.trackers[ann].retry().messages, questions)
}

test "a limited retry releases all that it can, and the limit counts the drops that it begins" {
  var network = Network()
  borrowed = List.filled_by(3, _ => network.lend(owner, ann))
  drops = borrowed.map(reference => drop_of(network, reference))
  lent = List.filled_by(2, _ => network.lend(ann, cal))
  for reference in borrowed {
    _ = network.send_copy(ann, reference, to: cal)
    network.drop(ann, reference)
  }

  y = network.lend(owner, cal)
  network.pass(cal, y, to: ann)
  registration = network.intercept()
  network.stop(bob)
  network.kill([cal])
  network.deliver_all()
  network.deliver(registration)
  network.deliver_all()

  // A refusal does none of the work.
  expect network.retry_up_to(ann, 0) fails :limit_too_low(0)
  expect network.released == [] and network.trackers[ann].live_objects() == lent

  first = network.retry_up_to(ann, 1)
  expect first.size == 1 and is_same_but_for_order(network.released, lent)
  network.deliver_all()
  expect is_same_but_for_order(first + network.retry_up_to(ann, 5), drops)
}

test "a process that retires with 10,000 loans finishes after ten retries of 1,000" {
  var network = Network()
  references = List.filled_by(10_000, _ => network.lend(owner, ann))
  network.retire(ann)
  expect network.intercept().size == 10_000
  for _ in 0..10 {
    expect not network.has_finished(ann)
    expect network.retry_up_to(ann, 1000).size == 1000
    network.deliver_all()
  }

  expect network.has_finished(ann) and is_same_but_for_order(network.released, references)
}

// Each of these would wait for good if a limited retry always chose the same messages.

test "questions for an unreachable process don't crowd out those for the others" {
  var network = Network()
  (reachable, unreachable) = each((owner, bob), (bob, owner))
  for lender in [owner, bob] {
    for _ in 0..6 { _ = network.lend(lender, ann) }
  }

  for process in [unreachable, cal] { network.stop(process) }
  network.retire(ann)
  _ = network.intercept()
  limit = each(1..=12)
  for _ in 0..12.ceil_div(limit) {
    network.retry_up_to(ann, limit)
    network.deliver_all()
  }

  expect network.released.size == 6 and not network.waiting_for(ann).has(reachable)
}

test "a question about a lost copy doesn't crowd out those about a death" {
  var network = Network()
  _ = network.send_copy(owner, x, to: ann)
  y = network.lend(owner, cal)
  network.kill([cal])
  _ = network.intercept()
  for _ in 0..3 {
    network.retry_up_to(owner, 1)
    network.deliver_all()
  }

  expect network.released == [y]
}

test "a question that's lost again gets another turn, however many new ones keep coming" {
  var network = Network()
  drops = lose_drops(edit network, 3)
  var asked = List<Message>()
  for _ in 0..100 {
    _ = lose_drops(edit network, 2)
    asked.extend(network.retry_up_to(ann, 1))
    _ = network.intercept()
  }

  expect drops.all(drop => asked.count(message => message == drop) >= 2)
}

test "questions keep their turns when the limit changes, and between retries without one" {
  var network = Network()
  drops = lose_drops(edit network, 10)
  for _ in 0..3 {
    var asked = List<Message>()
    for limit in [3, 1, 4, 2] {
      asked.extend(network.retry_up_to(ann, limit))
      expect network.trackers[ann].retry().messages == drops
    }

    expect is_same_but_for_order(asked, drops)
  }
}
