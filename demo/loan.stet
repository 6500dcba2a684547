// A loan from start to end, as README.md shows it.

import remoterefs { Effects, ProcessId, Tracker }

const server = ProcessId(1)
const client = ProcessId(2)
const worker = ProcessId(3)

// Carries out a call's effects, and all that follow. This loop stands in for the network.
fn carry_out(first: Effects, edit trackers: Map<ProcessId, Tracker>) {
  var to_do: List<Effects> = [first]
  while to_do.pop() is some(effects) {
    for reference in effects.released { Console.print("release {reference}") }
    for reference in effects.void { Console.print("stop using {reference}") }
    for message in effects.messages { to_do.push(trackers[message.to].receive(message)) }
  }
}

fn main() {
  var trackers = Map.of([server, client, worker], process => (process, Tracker(process)))
  file = trackers[server].export()

  // The server lends the file to the client, which hands it on to the worker.
  for (from, to) in [(server, client), (client, worker)] {
    handoff = trackers[from].send_copy(file, to)

    // The sender may drop its hold at once, since the copy keeps the object alive.
    carry_out(trackers[from].drop(file), edit trackers)

    // The handoff travels inside a message of yours, and its recipient accepts it.
    carry_out(trackers[to].receive_copy(handoff), edit trackers)
    Console.print("held by {trackers[server].holders(file)}")
  }

  carry_out(trackers[worker].drop(file), edit trackers)
}
