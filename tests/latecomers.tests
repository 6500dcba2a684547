// Processes that start after a death.

import remoterefs { Effects, Handoff, ProcessId, Tracker }
import ./network { Network, ann, bob, cal, owner, x }

const latecomer = ProcessId(9)

// Ann, the only holder, has sent a copy to a process that hasn't started.
fn copy_to_latecomer() -> (Network, Handoff) {
  var network = Network.lent_to_ann()
  handoff = network.send_copy(ann, x, to: latecomer)
  (network, handoff)
}

fn start_latecomer(edit network: Network) { network.trackers[latecomer] = Tracker(latecomer) }

fn tell_latecomer_of_death(edit network: Network) {
  network.apply(network.trackers[latecomer].report_deaths([ann], [owner, bob, cal]))
}

test "a copy keeps its object alive until its recipient starts" {
  var (network, handoff) = copy_to_latecomer()
  network.drop(ann, x)
  network.kill([bob])
  network.retry()
  expect network.holders(x) == [ann]

  start_latecomer(edit network)
  network.apply(network.trackers[latecomer].report_deaths([bob], [owner, ann, cal]))
  network.receive_copy(handoff)
  expect not network.retry()
  expect network.holders(x) == [latecomer]
}

test "a latecomer that the reports left out is told first, and refuses the dead process's copy" {
  var (network, handoff) = copy_to_latecomer()
  network.kill([ann])
  network.deliver_all()
  expect network.released == [x]

  start_latecomer(edit network)
  tell_latecomer_of_death(edit network)
  expect network.receive_copy(handoff) fails :dead_process(_)
  expect not network.retry()
}

test "a latecomer that the reports named may take the copy before it's told" {
  var (network, handoff) = copy_to_latecomer()
  network.kill([ann], unstarted: [latecomer])
  network.retry()
  expect network.holders(x) == [ann]

  start_latecomer(edit network)
  network.receive_copy(handoff)
  tell_latecomer_of_death(edit network)
  network.retry()
  expect network.holders(x) == [latecomer] and network.released == []
}

test "a named process that never starts holds things up until it's reported dead" {
  var (network, _) = copy_to_latecomer()
  network.kill([ann], unstarted: [latecomer])
  expect network.retry() and network.released == []
  network.kill([latecomer])
  expect not network.retry() and network.released == [x]
}

test "a recall frees nothing until a recipient that never starts is reported dead" {
  var network = Network()
  network.recall_copy(network.send_copy(owner, x, to: latecomer))
  network.retire(owner)
  for _ in 0..10 { network.retry() }
  expect network.released == [] and network.waiting_for(owner) == [latecomer]

  effects = network.trackers[owner].report_deaths([latecomer], [owner])
  expect effects == Effects { released: [x] } and network.has_finished(owner)
}
