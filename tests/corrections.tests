// Reporting a death again, with survivors that the first report left out.

import remoterefs { Effects, Message, ProcessId }
import ./network { Network, ann, bob, cal, owner }

const everyone = [owner, bob, cal]

fn question(to: ProcessId, dead: ProcessId) -> Message {
  Message { from: owner, to, body: :fence(dead) }
}

// Ann dies while Bob is registering, and the owner's report forgets him. Returns his registration.
fn forget_bob(edit network: Network) -> List<Message> {
  network.pass(ann, bob)
  registration = network.intercept()
  network.trackers.swap_remove(ann)
  network.report_deaths(owner, [ann], [owner, cal])
  registration
}

test "a corrected report keeps the object for the survivor that was forgotten" {
  var network = Network.lent_to_ann()
  registration = forget_bob(edit network)
  expect network.report_deaths(owner, [ann], everyone) == [question(bob, ann)]
  for process in [bob, cal] { network.report_deaths(process, [ann], everyone) }
  network.deliver_all()
  expect network.report_deaths(owner, [ann], everyone) == []
  expect network.report_deaths(owner, [ann], [owner]) == []
  expect network.released == []

  network.deliver(registration)
  network.retry()
  expect network.holders() == [bob] and network.void == []
  network.drop(bob)
  network.deliver_all()
  expect network.release_count == 1
}

test "it's too late to correct a report once the wait has ended, or that of a retirement" {
  var network = Network.lent_to_ann()
  retired = ProcessId(4)
  network.report_retirements(owner, [retired])
  registration = forget_bob(edit network)
  expect network.trackers[owner].report_deaths([retired], everyone) == Effects {}
  network.report_deaths(cal, [ann], everyone)
  network.deliver_all()
  expect network.release_count == 1

  expect network.trackers[owner].report_deaths([ann], everyone) == Effects {}
  expect network.trackers[owner].retry() == Effects {}
  network.deliver(registration)
  network.deliver_all()
  expect network.void == [network.reference]
}
