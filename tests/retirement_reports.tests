// Telling the others that a process has retired.

import remoterefs { Effects, Message, ProcessId, Tracker }
import ./network { Network, ann, bob, cal, owner, x }

fn report_cals_death(edit network: Network, to: [ProcessId]) {
  network.stop(cal)
  for process in to { network.report_deaths(process, [cal], [owner, ann, bob]) }
}

test "reporting a retirement to 100 processes sends no messages" {
  var network = Network.lent_to_ann()
  network.trackers[ann].hold(x)
  _ = network.lend(owner, ann)
  network.retire(ann)
  _ = network.intercept()
  network.retry()
  network.exit(ann)
  expect network.trackers[owner].report_retirements([ann]) == Effects {}
  for number in 2..=100 {
    var tracker = Tracker(ProcessId(number))
    expect tracker.report_retirements([ann]) == Effects {}
    expect tracker.knows_dead(ann) and tracker.retry() == Effects {}
  }
}

test "a report that names a listed holder, or a sender that's relied on, is refused whole" {
  var network = Network.lent_to_ann()
  handoff = network.send_copy(ann, x, to: bob)
  network.retire(ann)
  network.retry()
  idle = ProcessId(5)
  expect network.report_retirements(owner, [idle, ann]) fails :unfinished(ann)
  expect not [idle, ann].any(process => network.trackers[owner].knows_dead(process))

  network.receive_copy(handoff)
  expect network.report_retirements(bob, [ann]) fails :unfinished(ann)
  network.deliver_all()
  expect network.holders(x) == [bob] and network.has_finished(ann)
  for process in [owner, bob] { network.report_retirements(process, [ann]) }
}

test "a refusal names the tracker's own death, or else the first that's new and unfinished" {
  var network = Network.lent_to_ann()
  for holder in [bob, cal] { _ = network.lend(owner, holder) }
  network.kill([cal])
  expect network.report_retirements(owner, [ann, owner]) fails :own_death
  expect network.report_retirements(owner, [cal, bob, ann, bob]) fails :unfinished(bob)
}

test "a report stands in for a retired owner's last answer" {
  var network = Network.lent_to_ann()
  y = network.lend(ann, owner)
  for process in [owner, ann] { network.retire(process) }
  network.deliver(network.intercept())
  network.deliver(network.intercept().filter(answer => answer.from != owner))
  expect network.released == [y, x]
  expect network.has_finished(owner) and network.waiting_for(ann) == [owner]

  network.report_retirements(ann, [owner])
  expect network.has_finished(ann)
}

test "copies to a retired process are given up while a death is unanswered, and no others" {
  var network = Network()
  _ = network.send_copy(owner, x, to: cal)
  network.drop(owner, x)
  _ = network.lend(owner, cal)
  y = network.export(owner)
  _ = network.send_copy(owner, y, to: ann)
  network.drop(owner, y)
  report_cals_death(edit network, to: [owner, ann])
  network.stop(bob)
  network.deliver_all()

  network.exit(ann)
  network.report_retirements(owner, each([ann, ann], [cal, ann]))
  expect network.released == [y]
}

test "a report releases what the dead held, if the retired process's answer was the last" {
  var network = Network()
  y = network.lend(owner, cal)
  report_cals_death(edit network, to: [owner, bob])
  network.deliver_all()
  expect network.released == []

  network.exit(ann)
  expect network.trackers[owner].report_retirements([ann]) == Effects { released: [y] }
  network.report_retirements(bob, [ann])
  expect not network.retry()
}

test "it does so even if the tracker was still registering when it heard of the death" {
  var network = Network()
  y = network.lend(owner, cal)
  z = network.lend(bob, cal)
  network.pass(cal, z, to: owner)
  report_cals_death(edit network, to: [owner, bob])
  network.deliver_all()

  network.exit(ann)
  expect network.trackers[owner].report_retirements([ann]) == Effects { released: [y] }
}

test "one process may be told of a retirement and another of a death" {
  var network = Network()
  _ = network.send_copy(owner, x, to: ann)
  network.drop(owner, x)
  network.exit(ann)
  network.report_retirements(bob, [ann])
  network.report_deaths(owner, [ann], [owner, bob])

  expect network.trackers[owner].report_retirements([ann]) == Effects {}
  expect network.trackers[bob].report_deaths([ann], [owner, bob]) == Effects {}
  expect network.released == []
  network.deliver_all()
  expect network.released == [x]
}

test "a second report of either kind doesn't even do what the next retry would" {
  var network = Network()
  network.exit(ann)
  network.report_retirements(owner, [ann])
  y = network.lend(owner, cal)
  z = network.lend(bob, cal)
  network.pass(cal, z, to: owner)
  network.kill([cal])
  network.deliver_all()

  edit tracker = network.trackers[owner]
  known = each(ann, cal)
  expect tracker.report_retirements([known]) == Effects {}
  expect tracker.report_deaths([known], [owner, bob]) == Effects {}
  expect tracker.retry() == Effects { released: [y] }
}

test "a report ends a registration that only a copy to the retired process was keeping" {
  var network = Network.lent_to_ann()
  _ = network.send_copy(ann, x, to: bob)
  network.retire(ann)
  network.exit(bob)
  network.report_retirements(ann, [bob])
  network.deliver_all()
  expect network.released == [x] and network.has_finished(ann)
}

test "a retired process counts as dead" {
  var network = Network()
  network.exit(ann)
  network.report_retirements(owner, [ann])
  expect network.send_copy(owner, x, to: ann) fails :dead_process(ann)
  network.deliver([Message { from: ann, to: owner, body: :register(x, 1) }])
  expect network.in_flight == [] and network.holders(x) == [owner]
}

test "a holder is unfinished even if the first that its owner heard from it was a drop" {
  var network = Network()
  network.deliver([
    Message { from: ann, to: owner, body: :unregister(x, 1) },
    Message { from: ann, to: owner, body: :register(x, 2) },
  ])
  expect network.report_retirements(owner, [ann]) fails :unfinished(ann)
}

test "the refusal to retire a holder says who hasn't finished" {
  var network = Network()
  _ = network.lend(owner, bob)
  var reason = ""
  network.report_retirements(owner, [bob]) catch refusal { reason = "{refusal}" }
  expect reason == "process 2 hasn't finished retiring"
}

test "a missing report of a retirement holds up what a later death would free" {
  var network = Network()
  y = network.lend(owner, cal)
  network.exit(ann)
  network.report_deaths(owner, [ann], [owner, bob, cal])
  network.kill([cal])
  for _ in 0..10 { network.retry() }
  expect network.released == [] and network.waiting_for(owner) == [bob, cal]

  network.report_retirements(bob, [ann])
  network.retry_at(owner)
  network.deliver_all()
  expect network.released == [y]
}
