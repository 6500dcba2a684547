// A latecomer that isn't told of a death in time, and takes a copy of a released object.

import remoterefs { ProcessId, Tracker }
import ./network { Network, ann, bob, cal, owner }

const latecomer = ProcessId(9)

test "a mistake in joining doesn't stop later deaths from freeing other objects" {
  var network = Network.lent_to_ann()
  lost = network.reference
  network.reference = network.trackers[owner].export()
  network.pass(owner, cal)
  network.drop(owner)
  network.deliver_all()

  network.reference = lost
  handoff = network.send_copy(ann, latecomer)
  network.kill([ann])
  network.deliver_all()
  expect network.release_count == 1

  network.trackers[latecomer] = Tracker(latecomer)
  network.receive_copy(handoff)
  _ = network.intercept()
  network.pass(latecomer, bob)
  network.kill([latecomer])
  network.kill([cal])

  // Bob's registration may be lost too.
  if each(false, true) { _ = network.in_flight.remove(0) }
  for _ in 0..2 { network.retry() }
  expect network.release_count == 2 and network.trackers[owner].live_objects() == []
  expect not network.retry()
}
