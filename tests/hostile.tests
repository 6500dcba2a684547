// Processes that all act at once, on a network that loses, repeats and reorders what they send. The
// test keeps its own books of who holds what, and checks each release against those.

import random
import remoterefs { Effects, Handoff, Message, ProcessId, Reference, Tracker }

data Hold { process: ProcessId, reference: Reference }

type Cluster {
  rng: random.Rng,
  members: List<ProcessId>,
  // Only live processes have trackers.
  trackers: Map<ProcessId, Tracker>,
  messages: List<Message> = [],
  // Every copy ever sent, since any of them may arrive again.
  copies: List<Handoff> = [],
  // Each survivor hears of a death in its own time.
  untold: List<(ProcessId, ProcessId)> = [],
  exported: List<Reference> = [],
  holds: List<Hold> = [],
  accepted: Set<Handoff> = Set(),
  recalled: Set<Handoff> = Set(),
  released: Set<Reference> = Set(),
}

fn Cluster.new(seed: u64, size: Int) -> Cluster {
  members = List.filled_by(size, index => ProcessId(index))
  Cluster {
    rng: random.new(seed),
    members,
    trackers: Map.of(members, process => (process, Tracker(process))),
  }
}

fn Cluster.is_alive(self, process: ProcessId) -> Bool { @trackers.has(process) }

fn Cluster.is_in_transit(self, handoff: Handoff) -> Bool {
  @is_alive(handoff.from)
    and @is_alive(handoff.to)
    and not @accepted.has(handoff)
    and not @recalled.has(handoff)
}

fn Cluster.apply(edit self, effects: Effects) {
  @messages.extend(effects.messages)
  for reference in effects.released {
    expect not @holds.any(hold => hold.reference == reference)
    expect not @copies.any(handoff => handoff.reference == reference and @is_in_transit(handoff))
    expect not @released.has(reference)
    @released.add(reference)
  }
}

fn Cluster.export(edit self) {
  process = @trackers.key_at(@rng.below(@trackers.size))
  reference = @trackers[process].export()
  @exported.push(reference)
  @holds.push(Hold { process, reference })
}

fn Cluster.take_back(edit self) {
  reference = @rng.choice(@exported) else return
  if @released.has(reference) or not @is_alive(reference.owner) { return }
  @trackers[reference.owner].hold(reference)
  @holds.push(Hold { process: reference.owner, reference })
}

fn Cluster.drop(edit self) {
  if @holds.is_empty() { return }
  hold = @holds.swap_remove(@rng.below(@holds.size))
  @apply(@trackers[hold.process].drop(hold.reference))
}

fn Cluster.send_copy(edit self) {
  hold = @rng.choice(@holds) else return
  to = @members[@rng.below(@members.size)]
  handoff = @trackers[hold.process].send_copy(hold.reference, to) catch :dead_process(_) {
    expect not @is_alive(to)
    return
  }

  @copies.push(handoff)
}

fn Cluster.receive_copy(edit self) {
  handoff =
    @rng.choice(@copies.last_items(if @rng.below(4) == 0 { @copies.size } else { 3 })) else return
  if not @is_alive(handoff.to) { return }
  effects = @trackers[handoff.to].receive_copy(handoff) catch _ {
    expect not @is_in_transit(handoff)
    return
  }

  expect not @released.has(handoff.reference) and not @accepted.has(handoff)
  @accepted.add(handoff)
  @holds.push(Hold { process: handoff.to, reference: handoff.reference })
  @apply(effects)
}

fn Cluster.recall_copy(edit self, handoff: Handoff) {
  if not @is_alive(handoff.from) { return }
  @recalled.add(handoff)
  @apply(@trackers[handoff.from].recall_copy(handoff))
}

fn Cluster.take_message(edit self) -> Message? {
  if @messages.is_empty() { none } else { @messages.swap_remove(@rng.below(@messages.size)) }
}

fn Cluster.deliver(edit self, message: Message) {
  if @is_alive(message.to) { @apply(@trackers[message.to].receive(message)) }
}

fn Cluster.kill(edit self) {
  if @trackers.size == 1 { return }
  dead = @trackers.key_at(@rng.below(@trackers.size))
  @trackers.swap_remove(dead)
  @holds.retain(hold => hold.process != dead)
  for survivor in @trackers.keys() { @untold.push((survivor, dead)) }
}

fn Cluster.tell_of_death(edit self) {
  if @untold.is_empty() { return }
  (survivor, dead) = @untold.swap_remove(@rng.below(@untold.size))
  if @is_alive(survivor) { @apply(@trackers[survivor].report_deaths([dead], @members)) }
}

fn Cluster.take_any_step(edit self) {
  match @rng.below(100) {
    0..=1 => @export()
    2 => @take_back()
    3..=14 => @drop()
    15..=29 => @send_copy()
    30..=47 => @receive_copy()
    48..=49 => if @rng.choice(@copies) is some(handoff) { @recall_copy(handoff) }
    50..=54 => _ = @take_message()
    55..=62 => if @rng.choice(@messages) is some(repeated) { @deliver(repeated) }
    63..=67 => @apply(@trackers.value_at(@rng.below(@trackers.size)).retry())
    68 => if @rng.below(3) == 0 { @kill() }
    69..=73 => @tell_of_death()
    else => if @take_message() is some(message) { @deliver(message) }
  }
}

// The network heals, everyone hears of the deaths, and the senders give up on their lost copies.
fn Cluster.settle(edit self) {
  while not @untold.is_empty() { @tell_of_death() }
  for handoff in copy @copies { @recall_copy(handoff) }

  // One round finishes the registrations, and the next one the fences that waited for them.
  for _ in 0..2 {
    for process in @trackers.keys() { @apply(@trackers[process].retry()) }
    while @take_message() is some(message) { @deliver(message) }
  }

  for process in @trackers.keys() { expect @trackers[process].retry() == Effects {} }
}

fn Cluster.expect_exact_holders(self) {
  for reference in @exported {
    owner = @trackers.get(reference.owner) else continue
    holders = @members.filter(process => @holds.has(Hold { process, reference }))
    expect owner.holders(reference) == holders
    expect @released.has(reference) == holders.is_empty()
  }
}

test "nothing is released early, and in the end everything is released once" {
  seed = each(0..2000)
  var cluster = Cluster(u64(seed), 2 + seed % 4)
  for _ in 0..seed % 500 { cluster.take_any_step() }
  cluster.settle()
  cluster.expect_exact_holders()

  while not cluster.holds.is_empty() { cluster.drop() }
  cluster.settle()
  cluster.expect_exact_holders()
}
