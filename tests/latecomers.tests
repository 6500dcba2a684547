// Processes that start after a death.

import remoterefs { Effects }
import ./network { Network, ann, bob, cal, latecomer, owner, x }

test "a copy keeps its object alive until its recipient starts" {
  var (network, handoff) = Network.with_copy_to_latecomer()
  network.drop(ann, x)
  network.kill([bob])
  network.retry()
  expect network.holders(x) == [ann]

  network.start(latecomer)
  network.report_deaths(latecomer, [bob], [owner, ann, cal])
  network.receive_copy(handoff)
  expect not network.retry()
  expect network.holders(x) == [latecomer]
}

test "a latecomer that the reports left out is told first, and refuses the dead process's copy" {
  var (network, handoff) = Network.with_copy_to_latecomer()
  network.kill([ann])
  network.deliver_all()
  expect network.released == [x]

  network.start(latecomer)
  network.report_deaths(latecomer, [ann], [owner, bob, cal])
  expect network.receive_copy(handoff) fails :dead_process(_)
  expect not network.retry()
}

test "a latecomer that the reports named may take the copy before it's told" {
  var (network, handoff) = Network.with_copy_to_latecomer()
  network.kill([ann], unstarted: [latecomer])
  network.retry()
  expect network.holders(x) == [ann]

  network.start(latecomer)
  network.receive_copy(handoff)
  network.report_deaths(latecomer, [ann], [owner, bob, cal])
  network.retry()
  expect network.holders(x) == [latecomer] and network.released == []
}

test "a named process that never starts holds things up until it's reported dead" {
  var (network, _) = Network.with_copy_to_latecomer()
  network.kill([ann], unstarted: [latecomer])
  expect network.retry() and network.released == []
  network.kill([latecomer])
  expect not network.retry() and network.released == [x]
}

test "a recall frees nothing until a recipient that never starts is reported dead" {
  var network = Network()
  network.recall_copy(network.send_copy(owner, x, to: latecomer))
  network.retire(owner)
  for _ in 0..10 { network.retry() }
  expect network.released == [] and network.waiting_for(owner) == [latecomer]

  effects = network.trackers[owner].report_deaths([latecomer], [owner])
  expect effects == Effects { released: [x] } and network.has_finished(owner)
}
