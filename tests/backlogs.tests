// Calls that have to stay quick however much a tracker is waiting for. Each test would run past
// Stet's limit on a test's steps if its time grew with the square of its size.

import remoterefs { Message, ProcessId, Tracker }
import ./network { Network, ann, bob, cal, owner, x }

const me = ProcessId(0)

fn processes(first: Int, count: Int) -> List<ProcessId> {
  List.filled_by(count, index => ProcessId(first + index))
}

fn questions_about(dead: [ProcessId], survivors: [ProcessId]) -> Set<Message> {
  Set.of(dead.flat_map(process => survivors.map(to => Message {
    from: me,
    to,
    body: :fence(process),
  })))
}

test "a latecomer can be told of 100,000 earlier deaths, at once or one by one" {
  var tracker = Tracker(me), question_count = 0
  dead = processes(1000, 100_000)
  survivors = processes(1, 10)
  for report in dead.chunks(each(dead.size, 1)) {
    question_count += tracker.report_deaths(report, survivors).messages.size
  }

  expect question_count == dead.size * survivors.size
}

test "a report of 20,000 deaths can name every member as a survivor" {
  var tracker = Tracker(me)
  for first in [10, 20_010] {
    dead = processes(first, 20_000)
    members = processes(0, first + dead.size)
    questions = tracker.report_deaths(dead, members).messages
    expect questions.size == 180_000 and Set.of(questions) == questions_about(dead, members[1..10])
    expect tracker.report_deaths(dead, members).messages == []
  }
}

test "names that add no question don't multiply the cost of a report, or of its repeat" {
  size = 100_000
  var tracker = Tracker(me)
  departed = processes(1_000_000, size)
  _ = tracker.report_deaths(departed[..size / 2], [])
  _ = tracker.report_retirements(departed[size / 2..])

  (dead_count, living_count) = each((size, 1), (1, size))
  dead = processes(2_000_000, dead_count)
  living = processes(1, living_count)
  named_dead = dead + each(departed, List.filled(size, dead[0]))
  named_living = living + each(departed, List.filled(size, living[0]), dead)

  questions = tracker.report_deaths(named_dead, named_living).messages
  expect questions.size == size and Set.of(questions) == questions_about(dead, living)
  expect tracker.report_deaths(named_dead, named_living).messages == []
}

test "questions about deaths are answered while 100,000 registrations are unconfirmed" {
  var tracker = Tracker(me), slow_owner = Tracker(ProcessId(1))
  for _ in 0..100_000 {
    _ = tracker.receive_copy(slow_owner.send_copy(slow_owner.export(), me))
  }

  dead = processes(1000, 100_000)
  _ = tracker.report_deaths(dead, [slow_owner.process])

  latecomer = ProcessId(2)
  for process in dead {
    effects = tracker.receive(Message { from: latecomer, to: me, body: :fence(process) })
    expect effects.messages == [Message { from: me, to: latecomer, body: :fenced(process) }]
  }
}

test "100,000 copies can be asked about while they wait on one registration" {
  var network = Network.lent_to_ann()
  copies = List.filled_by(100_000, _ => network.send_copy(ann, x, to: bob))
  for handoff in copies { network.receive_copy(handoff) }
  registration = network.intercept()
  questions = network.trackers[ann].retry().messages
  network.deliver(questions)
  expect questions.size == copies.size and network.in_flight == []

  network.deliver(registration)
  network.deliver(network.intercept())
  expect network.in_flight
    == copies.map(handoff => Message { from: bob, to: ann, body: :settled(handoff) })
}

// Cal is unreachable, so each of the others is left waiting for him in every way that it can.
fn network_with_backlogs(size: Int) -> Network {
  var network = Network()
  for process in [owner, ann, bob] {
    for _ in 0..size {
      reference = network.export(cal)
      network.pass(cal, reference, to: process)
      network.drop(process, reference)
    }
  }

  network.deliver(network.intercept())
  network.deliver(network.intercept())
  for process in [owner, ann, bob] {
    for _ in 0..size {
      reference = network.export(cal)
      network.pass(cal, reference, to: process)
      _ = network.send_copy(process, reference, to: cal)
      _ = network.export(process)
    }

    network.report_deaths(process, processes(1000, size), [owner, ann, bob, cal])
  }

  _ = network.intercept()
  network
}

test "no step of a loan is slowed by what's waiting for an unreachable process" {
  count = 50_000
  var network = network_with_backlogs(count)
  for dead in processes(1000, count) {
    reference = network.export(owner)
    network.pass(owner, reference, to: ann)
    handoff = network.send_copy(ann, reference, to: bob)
    network.in_flight.push(Message { from: ann, to: bob, body: :inquire(handoff) })
    network.receive_copy(handoff)
    network.trackers[bob].hold(reference)
    network.deliver_all()
    network.recall_copy(network.send_copy(ann, reference, to: bob))
    expect network.trackers[ann].protected_copies(reference).size == 1
    for process in [owner, ann, bob, bob] { network.drop(process, reference) }
    network.in_flight.push(Message { from: owner, to: ann, body: :fence(dead) })
    network.deliver_all()
    expect network.holders(reference) == []
  }
}

test "a backlog doesn't slow the question of whether a process has finished" {
  var network = network_with_backlogs(30_000)
  network.retire(ann)
  for _ in 0..300_000 { expect not network.has_finished(ann) }
  expect network.waiting_for(ann) == [cal]
}

test "100,000 workers can be reported retired, at once or one by one, whatever else is lent" {
  var tracker = Tracker(me), release_count = 0
  workers = processes(1000, 100_000)
  common = tracker.export()
  for worker in workers {
    _ = tracker.receive(Message { from: worker, to: me, body: :register(common, 1) })
    _ = tracker.receive(Message { from: worker, to: me, body: :unregister(common, 1) })
    reference = tracker.export()
    _ = tracker.send_copy(reference, worker)
    _ = tracker.drop(reference)
  }

  if each(false, true) { _ = tracker.report_deaths([bob], [cal]) }
  for report in workers.chunks(each(workers.size, 1)) {
    release_count += tracker.report_retirements(report).released.size
  }

  expect release_count == workers.size
}
