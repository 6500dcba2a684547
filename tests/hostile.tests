// Processes that all act at once, on a network that loses, repeats and reorders what they send. The
// test keeps its own books of who holds what, and checks each release against those.

import random
import remoterefs { Body, Effects, Handoff, Message, ProcessId, Reference, Tracker }

data Hold { process: ProcessId, reference: Reference }
data Death { dead: ProcessId, survivors: List<ProcessId> }

type Cluster {
  rng: random.Rng,
  members: List<ProcessId>,
  // These can be sent copies already.
  unstarted: List<ProcessId>,
  // These may be left out of any report of a death, and are given copies without being told.
  careless: List<ProcessId> = [],
  // Each process that the reports of a death left out, and the process that died.
  left_out: Set<(ProcessId, ProcessId)> = Set(),
  // Only running processes have trackers.
  trackers: Map<ProcessId, Tracker>,
  messages: List<Message> = [],
  // Every message and copy ever sent, since any of them may arrive again.
  past_messages: Set<Message> = Set(),
  copies: List<Handoff> = [],
  // Each survivor hears of a death in its own time.
  untold: List<(ProcessId, Death)> = [],
  retiring: Set<ProcessId> = Set(),
  // Every process that has ever said that it had finished, whether or not it has exited.
  finished: Set<ProcessId> = Set(),
  // Each process that has yet to hear of a retirement, and the process that retired.
  untold_retirements: List<(ProcessId, ProcessId)> = [],
  exported: List<Reference> = [],
  holds: List<Hold> = [],
  accepted: Set<Handoff> = Set(),
  // The registration that was open, or began, when each copy was accepted.
  registrations: Map<Handoff, Message> = Map(),
  recalled: Set<Handoff> = Set(),
  released: Set<Reference> = Set(),
  // Each process that has been told that a reference is void.
  void: Set<Hold> = Set(),
  // Whether the processes only ever retry with a limit.
  has_limits: Bool = false,
}

fn Cluster.new(seed: u64, founders: Int, latecomers: Int) -> Cluster {
  members = List.filled_by(founders + latecomers, index => ProcessId(index))
  Cluster {
    rng: random.new(seed),
    members,
    unstarted: members[founders..],
    trackers: Map.of(members[..founders], process => (process, Tracker(process))),
  }
}

fn Cluster.is_running(self, process: ProcessId) -> Bool { @trackers.has(process) }

fn Cluster.is_alive(self, process: ProcessId) -> Bool {
  @is_running(process) or @unstarted.has(process)
}

fn Cluster.is_in_transit(self, handoff: Handoff) -> Bool {
  @is_alive(handoff.from)
    and @is_alive(handoff.to)
    and not @accepted.has(handoff)
    and not @recalled.has(handoff)
    and not @retiring.has(handoff.to)
}

// Only an object that a careless process has taken from the dead may be released early.
fn Cluster.is_at_risk(self, reference: Reference) -> Bool {
  @accepted.any(
    handoff => handoff.reference == reference
      and @careless.has(handoff.to)
      and @left_out.has((handoff.to, handoff.from))
  )
}

// Only a retry or a recall may repeat a question, or a backlog would multiply the traffic.
fn Cluster.apply(edit self, effects: Effects) {
  expect not effects.messages.any(message => is_question(message) and @past_messages.has(message))
  @apply_with_repeats(effects)
}

fn is_question(message: Message) -> Bool {
  message.body is not :registered(_, _) | :gone(_) | :unregistered(_, _) | :settled(_) | :fenced(_)
}

fn Cluster.apply_with_repeats(edit self, effects: Effects) {
  @messages.extend(effects.messages)
  @past_messages.extend(effects.messages)
  for reference in effects.void { expect @released.has(reference) and @is_at_risk(reference) }
  for reference in effects.released {
    expect not @released.has(reference)
    @released.add(reference)
    if @is_at_risk(reference) { continue }
    expect not @holds.any(hold => hold.reference == reference)
    expect not @copies.any(handoff => handoff.reference == reference and @is_in_transit(handoff))
  }
}

fn Cluster.export(edit self) {
  process = @trackers.key_at(@rng.below(@trackers.size))
  if @retiring.has(process) {
    expect @trackers[process].export() fails :retiring
    return
  }

  reference = @trackers[process].export()
  @exported.push(reference)
  @holds.push(Hold { process, reference })
}

fn Cluster.take_back(edit self) {
  reference = @rng.choice(@exported) else return
  if @released.has(reference) or not @is_alive(reference.owner) { return }
  if @retiring.has(reference.owner) {
    expect @trackers[reference.owner].hold(reference) fails :retiring
    return
  }

  @trackers[reference.owner].hold(reference)
  @holds.push(Hold { process: reference.owner, reference })
}

fn Cluster.drop(edit self) {
  if @holds.is_empty() { return }
  hold = @holds.swap_remove(@rng.below(@holds.size))
  @apply(@trackers[hold.process].drop(hold.reference))
}

fn Cluster.send_copy(edit self) {
  hold = @rng.choice(@holds) else return
  to = @members[@rng.below(@members.size)]
  handoff = @trackers[hold.process].send_copy(hold.reference, to) catch :dead_process(_) {
    expect not @is_alive(to)
    return
  }

  @copies.push(handoff)
}

// It's usually a recent one, since the others have mostly arrived.
fn Cluster.choose_copy(edit self) -> Handoff? {
  @rng.choice(@copies.last_items(if @rng.below(4) == 0 { @copies.size } else { 3 }))
}

fn Cluster.receive_copy(edit self, handoff: Handoff) {
  if not @is_running(handoff.to) { return }
  if not @careless.has(handoff.to) { @tell_of_deaths_that_left_out(handoff.to) }
  effects = @trackers[handoff.to].receive_copy(handoff) catch refusal {
    if @is_in_transit(handoff) {
      expect refusal == :released(handoff.reference) and @is_at_risk(handoff.reference)
      @recall_copy(handoff)
    }

    return
  }

  expect not @accepted.has(handoff) and not @retiring.has(handoff.to)
  @accepted.add(handoff)
  expect not @released.has(handoff.reference) or @is_at_risk(handoff.reference)
  @holds.push(Hold { process: handoff.to, reference: handoff.reference })
  @apply(effects)
  if @open_registration(handoff) is some(registration) { @registrations[handoff] = registration }
}

fn Cluster.open_registration(self, handoff: Handoff) -> Message? {
  questions = @preview_retry(handoff.to).messages
  questions.first_where(
    question => question.body is :register(asked, _) and asked == handoff.reference
  )
}

// Whether its recipient could still accept a copy, or is waiting on the registration that it
// joined.
fn Cluster.needs_protecting(self, handoff: Handoff) -> Bool {
  if @registrations.get(handoff) is some(registration) {
    return @open_registration(handoff) == registration
  }

  var recipient = copy @trackers[handoff.to]
  _ = recipient.receive_copy(handoff) catch _ { return false }
  true
}

fn Cluster.recall_copy(edit self, handoff: Handoff) {
  if not @is_alive(handoff.from) { return }
  @recalled.add(handoff)
  @apply_with_repeats(@trackers[handoff.from].recall_copy(handoff))
}

fn Cluster.retry(edit self, process: ProcessId) {
  if @has_limits {
    _ = @retry_with_limit(process)
  } else {
    @apply_with_repeats(@trackers[process].retry())
  }
}

fn Cluster.preview_retry(self, process: ProcessId) -> Effects {
  var tracker = copy @trackers[process]
  tracker.retry()
}

// Checks it against a retry without a limit, and returns how many messages it sent.
fn Cluster.retry_with_limit(edit self, process: ProcessId) -> Size {
  unlimited = @preview_retry(process)
  limit = 1 + @rng.below(4)
  effects = @trackers[process].retry_up_to(limit)
  expect effects.messages.size == min(limit, unlimited.messages.size)
  expect Set.of(effects.messages).intersection(Set.of(unlimited.messages)).size
    == effects.messages.size
  expect effects.released == unlimited.released and effects.void == unlimited.void
  @apply_with_repeats(effects)
  effects.messages.size
}

// With limits, that takes just enough retries to have room for each question once.
fn Cluster.ask_every_question(edit self, process: ProcessId) {
  if not @has_limits {
    @retry(process)
    return
  }

  questions = @preview_retry(process).messages
  var sent_count = @retry_with_limit(process)
  while sent_count < questions.size { sent_count += @retry_with_limit(process) }
  expect Set.of(@messages.last_items(sent_count)) == Set.of(questions)
}

fn Cluster.take_message(edit self) -> Message? {
  if @messages.is_empty() { none } else { @messages.swap_remove(@rng.below(@messages.size)) }
}

fn Cluster.deliver(edit self, message: Message) {
  if not @is_running(message.to) { return }
  effects = @trackers[message.to].receive(message)
  if message.body is :inquire(handoff) | :recall(handoff)
      and not @trackers[message.to].knows_dead(message.from) {
    answer = Message { from: message.to, to: message.from, body: :settled(handoff) }
    expect effects.messages.has(answer) == not @needs_protecting(handoff)

    // To an owner that has released the object, a question is as good as a recall.
    if handoff.to == handoff.reference.owner and @released.has(handoff.reference) {
      @recalled.add(handoff)
    }
  }

  for reference in effects.void { @void.add(Hold { process: message.to, reference }) }
  @apply(effects)
}

// Another process says what one has said, or might be about to. Only one has a say in each of
// these.
fn Cluster.meddle(edit self) {
  handoff = @choose_copy() else return
  reference = handoff.reference
  number = 1 + @rng.below(3)
  (speaker, to, body): (ProcessId, ProcessId, Body) = match @rng.below(6) {
    0 => (reference.owner, handoff.to, :registered(reference, number))
    1 => (reference.owner, handoff.to, :unregistered(reference, number))
    2 => (handoff.to, handoff.from, :settled(handoff))
    3 => (handoff.from, handoff.to, :inquire(handoff))
    4 => (handoff.from, handoff.to, :recall(handoff))
    else => (reference.owner, handoff.to, :gone(reference))
  }

  from = ProcessId(@rng.below(@members.size + 1))
  if from == speaker or not @is_running(to) { return }
  effects = @trackers[to].receive(Message { from, to, body }) catch :no_say(named) {
    expect named == from and not @trackers[to].knows_dead(from)
    return
  }

  expect effects == Effects {} and @trackers[to].knows_dead(from)
}

fn Cluster.start(edit self) {
  process = @unstarted.pop() else return
  @trackers[process] = Tracker(process)
}

fn Cluster.kill(edit self, dead: ProcessId) {
  if not @is_alive(dead) or @trackers.keys() == [dead] { return }
  @trackers.swap_remove(dead)
  @unstarted.retain(process => process != dead)
  @holds.retain(hold => hold.process != dead)

  // The reports may or may not name a process that hasn't started, or that has finished.
  var survivors = List<ProcessId>()
  for process in @members {
    if @finished.has(process) and @rng.below(2) == 0 { continue }
    if not (@unstarted.has(process) or @careless.has(process)) or @rng.below(3) == 0 {
      survivors.push(process)
    } else {
      @left_out.add((process, dead))
    }
  }

  @untold.retain(((process, _)) => process != dead)
  for process in @trackers.keys() + @unstarted {
    @untold.push((process, Death { dead, survivors }))
  }
}

// A new object's only holder sends a copy to a careless process, and dies. Random steps seldom do.
fn Cluster.strand_copy(edit self) {
  var running = @trackers.keys()
  @rng.shuffle(edit running)
  [owner, holder, ..] = running else return
  to = @rng.choice(@careless.filter(process => @is_alive(process))) else return

  reference = @trackers[owner].export()
  loan = @trackers[owner].send_copy(reference, holder)
  @exported.push(reference)
  @copies.push(loan)
  @apply(@trackers[owner].drop(reference))
  @receive_copy(loan)
  @copies.push(@trackers[holder].send_copy(reference, to))
  @kill(holder)
}

fn Cluster.tell(edit self, at: Int) {
  (process, death) = @untold.swap_remove(at)
  @apply(@trackers[process].report_deaths([death.dead], death.survivors))
}

fn Cluster.tell_of_death(edit self) {
  if @untold.is_empty() { return }
  at = @rng.below(@untold.size)
  if @is_running(@untold[at].0) { @tell(at) }
}

// README.md asks for this before a process is given a copy, so it's put off until just then.
fn Cluster.tell_of_deaths_that_left_out(edit self, latecomer: ProcessId) {
  while @untold.find_where(
    ((process, death)) => process == latecomer and not death.survivors.has(process)
  ) is some(at) {
    @tell(at)
  }
}

fn Cluster.retire(edit self, process: ProcessId) {
  @retiring.add(process)
  @holds.retain(hold => hold.process != process)
  @apply(@trackers[process].retire())
}

// A finished process stays finished, and nobody holds or is being sent one of its objects.
fn Cluster.watch_the_finished(edit self) {
  for process, tracker in @trackers {
    expect tracker.has_finished() == (@retiring.has(process) and tracker.waiting_for().is_empty())
    if tracker.has_finished() { @finished.add(process) } else { expect not @finished.has(process) }
  }

  expect not @holds.any(hold => @finished.has(hold.reference.owner))
  for handoff in @copies {
    if @finished.has(handoff.from) or @finished.has(handoff.reference.owner) {
      expect not @is_in_transit(handoff)
    }
  }
}

// Most of the others will hear that it retired, and the rest that it died.
fn Cluster.exit_if_finished(edit self, process: ProcessId) {
  if not @finished.has(process) { return }
  @kill(process)
  for (reader, death) in replace(edit @untold, []) {
    if death.dead == process and @rng.below(5) > 0 {
      @untold_retirements.push((reader, process))
    } else {
      @untold.push((reader, death))
    }
  }
}

fn Cluster.tell_of_retirements(edit self, process: ProcessId) {
  retired = @untold_retirements.filter(untold => untold.0 == process).map(untold => untold.1)
  @untold_retirements.retain(untold => untold.0 != process)
  effects = @trackers[process].report_retirements(retired)
  expect not effects.messages.any(message => message.body is :fence(_))
  @apply(effects)
}

fn Cluster.take_retirement_step(edit self) {
  process = @trackers.key_at(@rng.below(@trackers.size))
  match @rng.below(100) {
    0 => @retire(process)
    1..=5 => @export()
    6..=20 => @exit_if_finished(process)
    21..=30 => @tell_of_retirements(process)
    else => {}
  }

  @watch_the_finished()
}

fn Cluster.take_any_step(edit self) {
  if @rng.below(10) == 0 { @meddle() }
  match @rng.below(100) {
    0..=1 => @export()
    2 => @take_back()
    3..=14 => @drop()
    15..=29 => @send_copy()
    30..=47 => if @choose_copy() is some(handoff) { @receive_copy(handoff) }
    48..=49 => if @rng.choice(@copies) is some(handoff) { @recall_copy(handoff) }
    50..=54 => _ = @take_message()
    55..=62 => if @rng.choice(@messages) is some(repeated) { @deliver(repeated) }
    63..=67 => @retry(@trackers.key_at(@rng.below(@trackers.size)))
    68 => if @rng.below(3) == 0 { @kill(@members[@rng.below(@members.size)]) }
    69..=73 => @tell_of_death()
    74 => if @rng.below(2) == 0 { @start() }
    else => if @take_message() is some(message) { @deliver(message) }
  }
}

fn Cluster.take_faultless_step(edit self) {
  match @rng.below(100) {
    0..=1 => @export()
    2 => @take_back()
    3..=19 => @drop()
    20..=39 => @send_copy()
    40..=59 => if @choose_copy() is some(handoff) { @receive_copy(handoff) }
    else => if @take_message() is some(message) { @deliver(message) }
  }
}

fn Cluster.deliver_all(edit self) {
  while @take_message() is some(message) { @deliver(message) }
}

// The network heals, and all who are running hear of the deaths and retirements. Only `retry` makes
// up for what was lost.
fn Cluster.catch_up(edit self) {
  while @untold.any(((process, _)) => @is_running(process)) { @tell_of_death() }
  for process in @trackers.keys() { @tell_of_retirements(process) }

  // One round finishes the registrations, and the next one the fences that waited for them.
  for _ in 0..2 {
    for process in @trackers.keys() { @ask_every_question(process) }
    @deliver_all()
  }
}

// Each starts at the worst moment, when the others have released all that they can, and is given
// the copies that were waiting for it.
fn Cluster.start_the_rest(edit self) {
  while @unstarted.last() is some(latecomer) {
    @catch_up()
    @start()
    for handoff in @copies.filter(sent => sent.to == latecomer) { @receive_copy(handoff) }
  }
}

fn Cluster.settle(edit self) {
  @catch_up()

  // All that's left to ask about is the copies that haven't arrived.
  for process in @trackers.keys() {
    inquiries = @copies_in_transit(process)
      .map(handoff => Message { from: process, to: handoff.to, body: :inquire(handoff) })
    effects = @trackers[process].retry()
    expect effects.released == [] and effects.messages.size == inquiries.size
    expect Set.of(effects.messages) == Set.of(inquiries)
  }

  @expect_exact_books()
}

fn Cluster.copies_in_transit(self, from: ProcessId) -> List<Handoff> {
  @copies.filter(handoff => handoff.from == from and @is_in_transit(handoff))
}

fn Cluster.expect_exact_books(self) {
  for reference in @exported {
    var holders = List<ProcessId>()
    for process, tracker in @trackers {
      hold_count = @holds.count(hold => hold == Hold { process, reference })
      in_transit = @copies_in_transit(process).filter(handoff => handoff.reference == reference)
      expect tracker.hold_count(reference) == hold_count
      expect tracker.protected_copies(reference) == in_transit.sorted_by(handoff => handoff.to)
      if hold_count > 0 or not in_transit.is_empty() { holders.push(process) }
    }

    owner = @trackers.get(reference.owner) else continue
    if @released.has(reference) and @is_at_risk(reference) {
      expect owner.holders(reference) == []
      expect holders.all(process => @void.has(Hold { process, reference }))
    } else {
      expect owner.holders(reference) == holders.sorted()
      expect @released.has(reference) == holders.is_empty()
    }
  }

  for process, tracker in @trackers {
    awaited = @awaited_once_settled(process)
    expect tracker.waiting_for() == awaited
    expect tracker.has_finished() == (@retiring.has(process) and awaited.is_empty())
  }
}

fn Cluster.awaited_once_settled(self, process: ProcessId) -> List<ProcessId> {
  var awaited = Set<ProcessId>()
  for hold in @holds {
    if hold.reference.owner == process and not @released.has(hold.reference) {
      awaited.add(hold.process)
    }
  }

  for handoff in @copies {
    if handoff.reference.owner == process
        and @is_in_transit(handoff)
        and not @released.has(handoff.reference) {
      awaited.add(handoff.from)
    }
  }

  awaited.swap_remove(process)
  for handoff in @copies_in_transit(process) { awaited.add(handoff.to) }
  awaited.keys().sorted()
}

// Brings a run to its end, and checks the books at each stage.
fn Cluster.wind_down(edit self) {
  @start_the_rest()
  @settle()

  // Each copy that's still in transit turns up at last, or else its sender gives up on it.
  may_recall = @rng.below(2) == 0
  for handoff in @copies.filter(sent => @is_in_transit(sent)) {
    if may_recall and @rng.below(2) == 0 { @recall_copy(handoff) } else { @receive_copy(handoff) }
  }

  @messages.clear()
  @settle()

  // Every message of the whole run arrives again, which has to change nothing.
  @messages = @past_messages.keys()
  @deliver_all()
  @expect_exact_books()

  while not @holds.is_empty() { @drop() }
  @messages.clear()
  @settle()
  expect @trackers.all((_, tracker) => tracker.live_objects().is_empty())
}

test "nothing is released early, and in the end everything is released once" {
  seed = each(0..2000)
  var cluster = Cluster(u64(seed), founders: 2 + seed % 4, latecomers: each(0, 1, 3))
  for _ in 0..seed % 500 { cluster.take_any_step() }
  cluster.wind_down()
}

test "however processes join, the messages settle, and other objects don't suffer" {
  seed = each(0..2000)
  var cluster = Cluster(u64(seed), founders: 3 + seed % 4, latecomers: each(1, 3))
  cluster.careless = cluster.unstarted

  for _ in 0..3 {
    cluster.strand_copy()
    if cluster.rng.below(2) == 0 { cluster.start_the_rest() }
    for _ in 0..seed % 200 { cluster.take_any_step() }
  }

  cluster.wind_down()
}

test "whatever deaths overlap them, retirements finish and release nothing early" {
  seed = each(0..1500)
  var cluster = Cluster(u64(seed), founders: 3 + seed % 4, latecomers: each(0, 2))
  for _ in 0..seed % 400 {
    cluster.take_any_step()
    cluster.take_retirement_step()
  }

  cluster.wind_down()
  for process in cluster.trackers.keys() { cluster.retire(process) }
  expect cluster.trackers.all((_, tracker) => tracker.has_finished())
}

test "limited retries are enough, whatever is lost and whoever dies or retires" {
  seed = each(0..1000)
  var cluster = Cluster(u64(seed), founders: 3 + seed % 4, latecomers: each(0, 2))
  cluster.has_limits = true
  for _ in 0..seed % 400 {
    cluster.take_any_step()
    if seed % 3 == 0 { cluster.take_retirement_step() }
  }

  cluster.wind_down()
}

// Whether a process is, for all that has been sent, no concern of one that's retiring.
fn Cluster.is_bystander(self, process: ProcessId, worker: ProcessId) -> Bool {
  process != worker
    and not @copies.any(
      handoff => (handoff.to == process
          and (handoff.from == worker or handoff.reference.owner == worker))
        or (handoff.to == worker and handoff.reference.owner == process)
    )
}

test "if nobody dies, a process finishes even though every bystander is unreachable" {
  seed = each(0..500)
  var cluster = Cluster(u64(seed), founders: 6, latecomers: 0)
  for _ in 0..4 { cluster.export() }
  for _ in 0..seed % 150 { cluster.take_faultless_step() }

  worker = cluster.members[0]
  cluster.retire(worker)
  for handoff in copy cluster.copies { cluster.receive_copy(handoff) }
  while cluster.holds.any(hold => hold.reference.owner == worker) { cluster.drop() }

  bystanders = cluster.members.filter(process => cluster.is_bystander(process, worker))
  for process in bystanders { cluster.trackers.swap_remove(process) }
  cluster.messages.clear()
  cluster.catch_up()
  expect cluster.trackers[worker].has_finished()
}

test "if nothing is lost and nobody dies, everything is released without a retry" {
  seed = each(0..500)
  var cluster = Cluster(u64(seed), founders: 2 + seed % 4, latecomers: 0)
  has_recalls = each(false, true)
  for step in 0..seed {
    cluster.take_faultless_step()
    if has_recalls and step % 8 == 0 and cluster.choose_copy() is some(handoff) {
      cluster.recall_copy(handoff)
    }
  }

  for handoff in copy cluster.copies { cluster.receive_copy(handoff) }
  while not cluster.holds.is_empty() { cluster.drop() }
  cluster.deliver_all()
  expect cluster.released == Set.of(cluster.exported)
  for process in cluster.members { expect cluster.trackers[process].retry().messages == [] }
}
