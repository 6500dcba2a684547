// Processes that die, at the worst moments.

import remoterefs { Message, ProcessId }
import ./network { Network, ann, bob, cal, owner, x }

test "an object is released when its only holder dies" {
  var network = Network.lent_to_ann()
  network.kill([ann])
  if each(false, true) { _ = network.intercept() }
  network.retry()
  expect network.released == [x]
  expect not network.retry()
}

test "a sole survivor releases at once" {
  var network = Network.lent_to_ann()
  network.kill([ann, bob, cal])
  expect network.released == [x] and network.in_flight == []
}

test "a sole survivor releases at once, even while it's registering with one of the dead" {
  var network = Network.lent_to_ann()
  anns_object = network.export(ann)
  handoff = network.trackers[ann].send_copy(anns_object, owner)
  network.receive_copy(handoff)
  network.kill([ann, bob, cal])
  expect network.released == [x]
}

test "a dead sender stays a holder until its recipient has registered" {
  var network = Network.lent_to_ann()
  network.pass(ann, x, to: bob)
  slow_registration = network.intercept()
  network.kill([ann])
  network.deliver_all()
  expect network.holders(x) == [ann]
  network.deliver(slow_registration)
  network.retry()
  expect network.holders(x) == [bob]
}

test "a copy is safe when the processes that relayed it die unregistered" {
  var network = Network()
  for (from, to) in [(owner, ann), (ann, bob), (bob, cal)] { network.pass(from, x, to) }
  network.drop(owner, x)
  _ = network.intercept()
  for relay in each([ann, bob], [bob, ann]) {
    network.kill([relay])
    network.deliver_all()
    expect network.holders(x) == [owner]
  }

  network.retry()
  network.retry()
  expect network.holders(x) == [cal]
}

test "copies to and from a dead process are refused" {
  var network = Network.lent_to_ann()
  network.pass(ann, x, to: cal)
  handoff = network.send_copy(ann, x, to: bob)
  network.kill([ann])
  expect network.receive_copy(handoff) fails :dead_process(ann)
  expect network.send_copy(cal, x, to: ann) fails :dead_process(ann)
}

test "a dead process's late registration is ignored" {
  var network = Network.lent_to_ann()
  network.pass(ann, x, to: bob)
  slow_registration = network.intercept()
  network.kill([bob])
  network.deliver_all()
  network.deliver(slow_registration)
  expect network.holders(x) == [ann]
}

test "nobody waits for a dead owner" {
  var network = Network.lent_to_ann()
  network.pass(ann, x, to: bob)
  network.drop(ann, x)
  network.kill([owner])
  network.pass(bob, x, to: cal)
  network.drop(cal, x)
  expect not network.retry()
  expect network.trackers[bob].hold_count(x) == 1
}

test "a death can be reported twice, but not to the dead" {
  var network = Network.lent_to_ann()
  network.kill([bob])
  network.deliver_all()
  network.kill([bob])
  expect network.in_flight == []
  expect network.trackers[ann].report_deaths([ann], []) fails :own_death
}

test "a second report of a death only adds a survivor to wait for while that death is open" {
  var network = Network.lent_to_ann()
  network.kill([ann])
  is_open = each(true, false)
  if not is_open { network.deliver_all() }
  network.kill([ann], unstarted: [ProcessId(9)])
  expect network.retry() == is_open
  expect network.released == if is_open { [] } else { [x] }
}

test "deaths that are reported one by one each take one question for each survivor" {
  var network = Network.lent_to_ann()
  for number in 100..200 { network.kill([ProcessId(number)]) }
  expect network.in_flight.size == 100 * 4 * 3
}

test "a silent survivor only holds up what the dead were keeping alive" {
  var network = Network.lent_to_ann()
  network.kill([bob])
  _ = network.intercept()
  network.drop(ann, x)
  network.deliver_all()
  expect network.released == [x]
}

test "a process that was wrongly reported dead is ignored" {
  var network = Network.lent_to_ann()
  network.pass(ann, x, to: bob)
  network.deliver_all()
  var outcast = copy network.trackers[bob]
  network.kill([bob])
  _ = network.intercept()
  network.deliver(outcast.drop(x).messages)
  expect network.in_flight == [] and network.holders(x) == [ann, bob]
}

test "a survivor that hasn't heard of an idle process's death holds up what another's would free" {
  var network = Network.lent_to_ann()
  idle = ProcessId(4)
  members = [owner, ann, bob, cal, idle]
  network.stop(ann)
  for process in [owner, bob] { network.report_deaths(process, [ann, idle], members) }
  network.report_deaths(cal, [ann], members)
  network.deliver_all()
  expect network.released == [] and network.waiting_for(owner) == [ann, cal]

  network.report_deaths(cal, [idle], members)
  effects = network.trackers[owner].retry()
  expect effects.messages == [Message { from: owner, to: cal, body: :fence(idle) }]
  network.apply(effects)
  network.deliver_all()
  expect network.released == [x]
}
