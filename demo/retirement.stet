// A worker's exit from start to end, as README.md shows it.

import remoterefs { Effects, ProcessId, Tracker }

type Cluster { server: Tracker, worker: Tracker }

// Carries out a call's effects, and all that follow. This loop stands in for the network.
fn Cluster.carry_out(edit self, first: Effects) {
  var to_do: List<Effects> = [first]
  while to_do.pop() is some(effects) {
    for reference in effects.released { Console.print("release {reference}") }
    for message in effects.messages {
      edit recipient = if message.to == @server.process { @server } else { @worker }
      to_do.push(recipient.receive(message))
    }
  }
}

fn main() {
  worker = ProcessId(2)
  var cluster = Cluster { server: Tracker(ProcessId(1)), worker: Tracker(worker) }
  file = cluster.server.export()
  handoff = cluster.server.send_copy(file, worker)
  cluster.carry_out(cluster.server.drop(file))
  cluster.carry_out(cluster.worker.receive_copy(handoff))

  // The worker stops using its references, and retires. Say that the network loses its messages.
  _ = cluster.worker.retire()

  // It keeps handling messages and reports, and retrying on its timer, until it has finished.
  while not cluster.worker.has_finished() {
    Console.print("waiting for {cluster.worker.waiting_for()}")
    cluster.carry_out(cluster.worker.retry_up_to(1000))  // The send queue has room for 1,000.
  }

  // Now it exits, and you tell each live process.
  cluster.carry_out(cluster.server.report_retirements([worker]))
  Console.print("process {worker} has retired")
}
