// Chooses what happens next in a random run. Every random number is drawn here.

import random
import remoterefs { Body, Handoff, Message, ProcessId }
import ./books { Mistake }
import ./checks
import ./cluster { Cluster }

// Reports that have yet to be made, since each process hears in its own time.
type DeathReport { reader: ProcessId, dead: ProcessId, survivors: List<ProcessId> }
type RetirementReport { reader: ProcessId, retired: ProcessId }

pub type Run {
  pub cluster: Cluster,
  rng: random.Rng,
  members: List<ProcessId>,
  // These can be sent copies already.
  unstarted: List<ProcessId>,
  // These may be left out of any report of a death, and are given copies without being told.
  careless: List<ProcessId>,
  // Whether the processes only ever retry with a limit.
  has_limits: Bool,
  death_reports: List<DeathReport> = [],
  retirement_reports: List<RetirementReport> = [],
}

pub fn Run.new(
  seed: Int,
  founders: Int,
  latecomers: Int = 0,
  has_mistakes: Bool = false,
  has_limits: Bool = false,
) -> Run {
  members = List.filled_by(founders + latecomers, index => ProcessId(index))
  var cluster = Cluster {}
  for process in members[..founders] { cluster.start(process) }
  unstarted = copy members[founders..]
  careless: List<ProcessId> = if has_mistakes { unstarted } else { [] }
  Run { cluster, rng: random.new(u64(seed)), members, unstarted, careless, has_limits }
}

pub fn Run.one_in(edit self, count: Int) -> Bool { @rng.below(count) == 0 }

fn Run.choose_member(edit self) -> ProcessId { @members[@rng.below(@members.size)] }

fn Run.choose_running(edit self) -> ProcessId {
  @cluster.trackers.key_at(@rng.below(@cluster.trackers.size))
}

// Holds and copies.

pub fn Run.export(edit self) { @cluster.export(@choose_running()) }

fn Run.take_back(edit self) {
  reference = @rng.choice(@cluster.books.exported) else return
  if @cluster.is_running(reference.owner) and not @cluster.books.is_released(reference) {
    @cluster.take_back(reference)
  }
}

pub fn Run.drop(edit self) {
  count = @cluster.books.holds.size
  if count > 0 { @cluster.drop(@rng.below(count)) }
}

pub fn Run.drop_all(edit self) {
  while not @cluster.books.holds.is_empty() { @drop() }
}

fn Run.send_copy(edit self) {
  hold = @rng.choice(@cluster.books.holds) else return
  @cluster.send_copy(hold.process, hold.reference, to: @choose_member())
}

// It's usually a recent one, since the others have mostly arrived.
pub fn Run.choose_copy(edit self) -> Handoff? {
  count = if @one_in(4) { @cluster.books.copies.size } else { 3 }
  @rng.choice(@cluster.books.copies.last_items(count))
}

fn Run.deliver_copy(edit self, handoff: Handoff) {
  if not @cluster.is_running(handoff.to) { return }
  if not @careless.has(handoff.to) { @tell_of_deaths_that_left_out(handoff.to) }
  @cluster.receive_copy(handoff)
}

pub fn Run.deliver_every_copy(edit self) {
  for handoff in copy @cluster.books.copies { @deliver_copy(handoff) }
}

// Messages.

fn Run.take_message(edit self) -> Message? {
  count = @cluster.in_flight.size
  if count == 0 { none } else { @cluster.in_flight.swap_remove(@rng.below(count)) }
}

pub fn Run.deliver_all(edit self) {
  while @take_message() is some(message) { @cluster.deliver(message) }
}

fn Run.retry(edit self, process: ProcessId) {
  if @has_limits { _ = @retry_with_limit(process) } else { @cluster.retry(process) }
}

fn Run.retry_with_limit(edit self, process: ProcessId) -> List<Message> {
  @cluster.retry_up_to(process, limit: 1 + @rng.below(4))
}

// With limits, that takes just enough retries to have room for each question once.
fn Run.ask_every_question(edit self, process: ProcessId) {
  if not @has_limits {
    @cluster.retry(process)
    return
  }

  questions = checks.preview_retry(@cluster.trackers[process]).messages
  var sent = @retry_with_limit(process)
  while sent.size < questions.size { sent.append(@retry_with_limit(process)) }
  checks.expect_all_asked(sent, questions)
}

// Another process says what one has said, or might be about to. Only one has a say in each of
// these.
fn Run.meddle(edit self) {
  handoff = @choose_copy() else return
  reference = handoff.reference
  number = 1 + @rng.below(3)
  (speaker, to, body): (ProcessId, ProcessId, Body) = match @rng.below(6) {
    0 => (reference.owner, handoff.to, :registered(reference, number))
    1 => (reference.owner, handoff.to, :unregistered(reference, number))
    2 => (handoff.to, handoff.from, :settled(handoff))
    3 => (handoff.from, handoff.to, :inquire(handoff))
    4 => (handoff.from, handoff.to, :recall(handoff))
    else => (reference.owner, handoff.to, :gone(reference))
  }

  from = ProcessId(@rng.below(@members.size + 1))
  if from != speaker { @cluster.deliver_meddling(Message { from, to, body }) }
}

// Starts, deaths and exits.

fn Run.start_one(edit self) {
  if @unstarted.pop() is some(process) { @cluster.start(process) }
}

// Somebody has to be left running.
fn Run.can_stop(self, process: ProcessId) -> Bool {
  @cluster.books.is_alive(process) and @cluster.running() != [process]
}

// Stops a process, and returns the report of its death that each of the others could be given.
fn Run.stop(edit self, dead: ProcessId) -> List<DeathReport> {
  @cluster.stop(dead)
  @unstarted.retain(process => process != dead)
  @death_reports.retain(report => report.reader != dead)
  survivors = @choose_survivors(dead)
  (@cluster.running() + @unstarted).map(reader => DeathReport { reader, dead, survivors })
}

// The reports may or may not name a process that hasn't started, is careless or has finished.
fn Run.choose_survivors(edit self, dead: ProcessId) -> List<ProcessId> {
  var survivors = List<ProcessId>()
  for process in copy @members {
    if @cluster.books.said.finished.has(process) and @one_in(2) { continue }
    if not (@unstarted.has(process) or @careless.has(process)) or @one_in(3) {
      survivors.push(process)
    } else if @careless.has(process) {
      @cluster.books.mistakes.add(Mistake { left_out: process, dead })
    }
  }

  survivors
}

fn Run.kill(edit self, process: ProcessId) {
  if @can_stop(process) { @death_reports.append(@stop(process)) }
}

// Most of the others will hear that it retired, and the rest that it died.
fn Run.exit_if_finished(edit self, process: ProcessId) {
  if not @cluster.books.said.finished.has(process) or not @can_stop(process) { return }
  for report in @stop(process) {
    if @one_in(5) {
      @death_reports.push(report)
    } else {
      @retirement_reports.push(RetirementReport { reader: report.reader, retired: process })
    }
  }
}

// A new object's only holder sends a copy to a careless process, and dies. Random steps seldom do.
pub fn Run.strand_copy(edit self) {
  var running = @cluster.running()
  @rng.shuffle(edit running)
  [owner, holder, ..] = running else return
  to = @rng.choice(@careless.filter(process => @cluster.books.is_alive(process))) else return

  reference = @cluster.export(owner) else panic("nobody retires in a run with mistakes")
  loan = @cluster.send_copy(owner, reference, to: holder) else panic("the holder is running")
  @cluster.drop(@cluster.books.holds.size - 1)  // The newest hold is the owner's.
  @deliver_copy(loan)
  @cluster.send_copy(holder, reference, to)
  @kill(holder)
}

// Reports.

fn Run.make_death_report(edit self, at: Int) {
  report = @death_reports.swap_remove(at)
  @cluster.report_death(report.reader, report.dead, report.survivors)
}

fn Run.tell_of_death(edit self) {
  if @death_reports.is_empty() { return }
  at = @rng.below(@death_reports.size)
  if @cluster.is_running(@death_reports[at].reader) { @make_death_report(at) }
}

// README.md asks for this before a process is given a copy, so it's put off until just then.
fn Run.tell_of_deaths_that_left_out(edit self, latecomer: ProcessId) {
  while @death_reports.find_where(
    report => report.reader == latecomer and not report.survivors.has(latecomer)
  ) is some(at) {
    @make_death_report(at)
  }
}

fn Run.tell_of_retirements(edit self, reader: ProcessId) {
  reports = @retirement_reports.filter(report => report.reader == reader)
  @retirement_reports.retain(report => report.reader != reader)
  @cluster.report_retirements(reader, reports.map(report => report.retired))
}

// The mixes of steps.

pub fn Run.take_any_step(edit self) {
  if @one_in(10) { @meddle() }
  match @rng.below(100) {
    0..=1 => @export()
    2 => @take_back()
    3..=14 => @drop()
    15..=29 => @send_copy()
    30..=47 => if @choose_copy() is some(handoff) { @deliver_copy(handoff) }
    48..=49 => if @rng.choice(@cluster.books.copies) is some(handoff) {
      @cluster.recall_copy(handoff)
    }
    50..=54 => _ = @take_message()
    55..=62 => if @rng.choice(@cluster.in_flight) is some(repeated) { @cluster.deliver(repeated) }
    63..=67 => @retry(@choose_running())
    68 => if @one_in(3) { @kill(@choose_member()) }
    69..=73 => @tell_of_death()
    74 => if @one_in(2) { @start_one() }
    else => if @take_message() is some(message) { @cluster.deliver(message) }
  }
}

pub fn Run.take_faultless_step(edit self) {
  match @rng.below(100) {
    0..=1 => @export()
    2 => @take_back()
    3..=19 => @drop()
    20..=39 => @send_copy()
    40..=59 => if @choose_copy() is some(handoff) { @deliver_copy(handoff) }
    else => if @take_message() is some(message) { @cluster.deliver(message) }
  }
}

pub fn Run.take_retirement_step(edit self) {
  process = @choose_running()
  match @rng.below(100) {
    0 => @cluster.retire(process)
    1..=5 => @export()
    6..=20 => @exit_if_finished(process)
    21..=30 => @tell_of_retirements(process)
    else => {}
  }

  @cluster.ask_who_has_finished()
}

// The end of a run.

// The network heals, and all who are running hear of the deaths and retirements. Only a retry makes
// up for what was lost.
pub fn Run.catch_up(edit self) {
  while @death_reports.any(report => @cluster.is_running(report.reader)) { @tell_of_death() }
  for process in @cluster.running() { @tell_of_retirements(process) }

  // One round finishes the registrations, and the next one the fences that waited for them.
  for _ in 0..2 {
    for process in @cluster.running() { @ask_every_question(process) }
    @deliver_all()
  }
}

// Each starts at the worst moment, when the others have released all that they can, and is given
// the copies that were waiting for it.
pub fn Run.start_the_rest(edit self) {
  while @unstarted.last() is some(latecomer) {
    @catch_up()
    @start_one()
    for handoff in @cluster.books.copies.filter(sent => sent.to == latecomer) {
      @deliver_copy(handoff)
    }
  }
}

fn Run.settle_and_audit(edit self) {
  @catch_up()
  @cluster.audit()
}

// Brings a run to its end, and has the trackers checked at each stage.
pub fn Run.wind_down(edit self) {
  @start_the_rest()
  @settle_and_audit()

  // Each copy that's still in transit turns up at last, or else its sender gives up on it.
  may_recall = @one_in(2)
  for handoff in @cluster.books.copies_in_transit() {
    if may_recall and @one_in(2) { @cluster.recall_copy(handoff) } else { @deliver_copy(handoff) }
  }

  @cluster.in_flight.clear()
  @settle_and_audit()

  // Every message of the whole run arrives again, which has to change nothing.
  @cluster.in_flight = @cluster.books.said.messages.keys()
  @deliver_all()
  checks.expect_exact_books(@cluster.books, @cluster.trackers)

  @drop_all()
  @cluster.in_flight.clear()
  @settle_and_audit()
  checks.expect_all_released(@cluster.trackers)
}
