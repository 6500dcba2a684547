// A server lends an open file to a client, which hands it to a worker before the server has heard
// from either. The three would really be separate processes, each with one of these trackers.

import remoterefs { Effects, Message, ProcessId, Reference, Tracker }

const server = ProcessId(1)
const client = ProcessId(2)
const worker = ProcessId(3)

type Cluster {
  trackers: Map<ProcessId, Tracker>,
  network: Deque<Message> = Deque(),
  // The package only deals in references, so the server keeps the objects themselves.
  open_files: Map<Reference, Text> = Map(),
}

fn Cluster.carry_out(edit self, effects: Effects) {
  for message in effects.messages { @network.push_back(message) }
  for reference in effects.released {
    Console.print("The server closes {@open_files[reference]}.")
    @open_files.swap_remove(reference)
  }
}

// A real process would call `retry` on a timer, and `receive` whenever a message comes in.
fn Cluster.let_time_pass(edit self) {
  for process in @trackers.keys() { @carry_out(@trackers[process].retry()) }
  while @network.pop_front() is some(message) { @carry_out(@trackers[message.to].receive(message)) }
}

fn Cluster.give_away(edit self, reference: Reference, from: ProcessId, to: ProcessId) {
  handoff = @trackers[from].send_copy(reference, to)
  @carry_out(@trackers[from].drop(reference))

  // The handoff would travel here, inside one of the application's own messages.
  @carry_out(@trackers[to].receive_copy(handoff))
}

fn Cluster.report(self, event: Str, reference: Reference) {
  Console.print("{event} Holders: {@trackers[server].holders(reference)}")
}

fn main() {
  var cluster = Cluster {
    trackers: Map.of([server, client, worker], process => (process, Tracker(process))),
  }

  file = cluster.trackers[server].export()
  cluster.open_files[file] = "report.pdf"
  cluster.report("The server (1) opens report.pdf.", file)

  cluster.give_away(file, server, client)
  cluster.give_away(file, client, worker)
  cluster.report("It goes by way of the client (2) to the worker (3).", file)

  cluster.let_time_pass()
  cluster.report("The control messages catch up.", file)

  cluster.carry_out(cluster.trackers[worker].drop(file))
  cluster.network.clear()
  cluster.report("The worker drops it, but that message is lost.", file)

  cluster.let_time_pass()
  cluster.report("The worker's retry got through.", file)
}
