// A few processes, and a network whose every delivery a test chooses.

import remoterefs { Effects, Handoff, Message, ProcessId, Reference, Tracker }

pub const owner = ProcessId(0)
pub const ann = ProcessId(1)
pub const bob = ProcessId(2)
pub const cal = ProcessId(3)

// This one isn't running until a test starts it.
pub const latecomer = ProcessId(9)

// The object that every network starts with.
pub const x = Reference { owner, object: 1 }

pub data Network {
  trackers: Map<ProcessId, Tracker>,
  in_flight: List<Message> = [],
  released: List<Reference> = [],
  void: List<Reference> = [],
}

// The owner has exported x, and holds it.
pub fn Network.new() -> Network {
  var trackers = Map.of([owner, ann, bob, cal], process => (process, Tracker(process)))
  expect trackers[owner].export() == x
  Network { trackers }
}

// Ann is the only holder of x, and all messages have been delivered.
pub fn Network.lent_to_ann() -> Network {
  var network = Network()
  network.pass(owner, x, to: ann)
  network.drop(owner, x)
  network.deliver_all()
  network
}

// The same, but Ann has also sent a copy to the latecomer.
pub fn Network.with_copy_to_latecomer() -> (Network, Handoff) {
  var network = Network.lent_to_ann()
  handoff = network.send_copy(ann, x, to: latecomer)
  (network, handoff)
}

pub fn Network.start(edit self, process: ProcessId) { @trackers[process] = Tracker(process) }

// Nothing reaches it from now on. The others aren't told.
pub fn Network.stop(edit self, process: ProcessId) {
  @trackers.retain((running, _) => running != process)
}

pub fn Network.apply(edit self, effects: Effects) {
  @in_flight.extend(effects.messages)
  @released.extend(effects.released)
  @void.extend(effects.void)
}

pub fn Network.holders(self, reference: Reference) -> List<ProcessId> {
  @trackers[reference.owner].holders(reference)
}

pub fn Network.export(edit self, process: ProcessId) -> Reference { @trackers[process].export() }

pub fn Network.drop(edit self, process: ProcessId, reference: Reference) {
  @apply(@trackers[process].drop(reference))
}

pub fn Network.send_copy(
  edit self,
  from: ProcessId,
  reference: Reference,
  to: ProcessId,
) -> Handoff {
  @trackers[from].send_copy(reference, to)
}

pub fn Network.receive_copy(edit self, handoff: Handoff) {
  @apply(@trackers[handoff.to].receive_copy(handoff))
}

pub fn Network.recall_copy(edit self, handoff: Handoff) {
  @apply(@trackers[handoff.from].recall_copy(handoff))
}

// Sends a copy that arrives at once.
pub fn Network.pass(edit self, from: ProcessId, reference: Reference, to: ProcessId) {
  @receive_copy(@send_copy(from, reference, to))
}

// Exports a new object, leaves `to` as its only holder, and delivers all messages.
pub fn Network.lend(edit self, from: ProcessId, to: ProcessId) -> Reference {
  reference = @export(from)
  @pass(from, reference, to)
  @drop(from, reference)
  @deliver_all()
  reference
}

pub fn Network.retire(edit self, process: ProcessId) { @apply(@trackers[process].retire()) }

pub fn Network.has_finished(self, process: ProcessId) -> Bool { @trackers[process].has_finished() }

pub fn Network.waiting_for(self, process: ProcessId) -> List<ProcessId> {
  @trackers[process].waiting_for()
}

// Takes the messages that are in flight, for the test to lose, delay or repeat.
pub fn Network.intercept(edit self) -> List<Message> { replace(edit @in_flight, []) }

pub fn Network.deliver(edit self, messages: [Message]) {
  for message in messages {
    if @trackers.has(message.to) { @apply(@trackers[message.to].receive(message)) }
  }
}

// Delivers what's in flight, and all the answers to it.
pub fn Network.deliver_all(edit self) {
  while not @in_flight.is_empty() { @deliver(@intercept()) }
}

// Has one process put its open questions in flight again.
pub fn Network.retry_at(edit self, process: ProcessId) { @apply(@trackers[process].retry()) }

// Has every process do so, with all messages delivered before and after. Returns whether there were
// any questions.
pub fn Network.retry(edit self) -> ignorable Bool {
  @deliver_all()
  for process in @trackers.keys() { @retry_at(process) }
  was_waiting = not @in_flight.is_empty()
  @deliver_all()
  was_waiting
}

// Has one process retry with a limit, and returns the messages that it put in flight.
pub fn Network.retry_up_to(edit self, process: ProcessId, limit: Int) -> ignorable List<Message> {
  effects = @trackers[process].retry_up_to(limit)
  @apply(effects)
  effects.messages
}

// Tells one process, and returns the messages that it put in flight.
pub fn Network.report_deaths(
  edit self,
  to: ProcessId,
  dead: [ProcessId],
  survivors: [ProcessId],
) -> ignorable List<Message> {
  effects = @trackers[to].report_deaths(dead, survivors)
  @apply(effects)
  effects.messages
}

// Stops some processes, and tells all the others. The reports may also name some that start later.
pub fn Network.kill(edit self, dead: [ProcessId], unstarted: [ProcessId] = []) {
  for process in dead { @stop(process) }
  running = @trackers.keys()
  for process in running { @report_deaths(process, dead, running + unstarted) }
}

// Has a process that's waiting for nobody retire and exit. The others aren't told.
pub fn Network.exit(edit self, process: ProcessId) {
  @retire(process)
  expect @has_finished(process)
  @stop(process)
}

pub fn Network.report_retirements(edit self, to: ProcessId, retired: [ProcessId]) {
  @apply(@trackers[to].report_retirements(retired))
}

pub fn is_same_but_for_order<T: Key + Copy>(items: [T], others: [T]) -> Bool {
  items.size == others.size and Set.of(items) == Set.of(others)
}
