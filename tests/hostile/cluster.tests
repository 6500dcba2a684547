// The processes of a random run, and the network between them. Each method makes a call that it's
// told to, has the answer checked, and records it in the books.

import remoterefs { Effects, Handoff, Message, ProcessId, Reference, Tracker }
import ./books { Books, Hold }
import ./checks

pub data Cluster {
  // Only processes that are running, and can be reached, have trackers.
  trackers: Map<ProcessId, Tracker> = Map(),
  in_flight: List<Message> = [],
  books: Books = Books {},
}

pub fn Cluster.running(self) -> List<ProcessId> { @trackers.keys() }

pub fn Cluster.is_running(self, process: ProcessId) -> Bool { @trackers.has(process) }

pub fn Cluster.start(edit self, process: ProcessId) { @trackers[process] = Tracker(process) }

// It's still alive, and keeps its holds, but nothing reaches it.
pub fn Cluster.cut_off(edit self, process: ProcessId) { @trackers.swap_remove(process) }

pub fn Cluster.stop(edit self, process: ProcessId) {
  @cut_off(process)
  @books.record_departure(process)
}

fn Cluster.apply(edit self, process: ProcessId, effects: Effects) {
  checks.expect_no_repeated_question(@books, effects)
  @apply_with_repeats(process, effects)
}

fn Cluster.apply_with_repeats(edit self, process: ProcessId, effects: Effects) {
  checks.expect_safe_effects(@books, effects)
  @books.record_effects(process, effects)
  @in_flight.extend(effects.messages)
}

// Returns none if that's refused.
pub fn Cluster.export(edit self, process: ProcessId) -> ignorable Reference? {
  reference = @trackers[process].export() catch refusal {
    checks.expect_may_refuse_hold(@books, process, refusal)
    return none
  }

  checks.expect_may_hold(@books, process)
  @books.record_export(reference)
  reference
}

// Its owner holds an unreleased object once more.
pub fn Cluster.take_back(edit self, reference: Reference) {
  process = reference.owner
  @trackers[process].hold(reference) catch refusal {
    checks.expect_may_refuse_hold(@books, process, refusal)
    return
  }

  checks.expect_may_hold(@books, process)
  @books.holds.push(Hold { process, reference })
}

// Drops the hold at this place in the books.
pub fn Cluster.drop(edit self, at: Int) {
  hold = @books.holds.swap_remove(at)
  @apply(hold.process, @trackers[hold.process].drop(hold.reference))
}

// Returns none if that's refused.
pub fn Cluster.send_copy(
  edit self,
  from: ProcessId,
  reference: Reference,
  to: ProcessId,
) -> ignorable Handoff? {
  handoff = @trackers[from].send_copy(reference, to) catch refusal {
    checks.expect_may_refuse_to_send(@books, to, refusal)
    return none
  }

  @books.copies.push(handoff)
  handoff
}

pub fn Cluster.receive_copy(edit self, handoff: Handoff) {
  effects = @trackers[handoff.to].receive_copy(handoff) catch refusal {
    checks.expect_may_refuse_copy(@books, handoff, refusal)
    return
  }

  checks.expect_may_accept(@books, handoff)
  @books.record_acceptance(handoff, checks.open_registration(@trackers[handoff.to], handoff))
  @apply(handoff.to, effects)
}

pub fn Cluster.recall_copy(edit self, handoff: Handoff) {
  if not @is_running(handoff.from) { return }
  @books.given_up.add(handoff)
  @apply_with_repeats(handoff.from, @trackers[handoff.from].recall_copy(handoff))
}

pub fn Cluster.deliver(edit self, message: Message) {
  if not @is_running(message.to) { return }
  effects = @trackers[message.to].receive(message)
  if message.body is :inquire(handoff) | :recall(handoff)
      and not @trackers[message.to].knows_dead(message.from) {
    checks.expect_timely_answer(@books, @trackers[message.to], handoff, effects)
    @books.record_question(handoff)
  }

  @apply(message.to, effects)
}

// Delivers a message from a process that has no say in it.
pub fn Cluster.deliver_meddling(edit self, message: Message) {
  edit reader = @trackers.get(message.to) else return
  effects = reader.receive(message) catch refusal {
    checks.expect_meddler_refused(reader, message.from, refusal)
    return
  }

  checks.expect_meddler_ignored(reader, message.from, effects)
}

pub fn Cluster.retry(edit self, process: ProcessId) {
  @apply_with_repeats(process, @trackers[process].retry())
}

// Returns the messages that it sent.
pub fn Cluster.retry_up_to(edit self, process: ProcessId, limit: Int) -> List<Message> {
  unlimited = checks.preview_retry(@trackers[process])
  effects = @trackers[process].retry_up_to(limit)
  checks.expect_same_up_to_limit(effects, unlimited, limit)
  @apply_with_repeats(process, effects)
  effects.messages
}

pub fn Cluster.retire(edit self, process: ProcessId) {
  @books.record_retiring(process)
  @apply(process, @trackers[process].retire())
}

pub fn Cluster.report_death(edit self, reader: ProcessId, dead: ProcessId, survivors: [ProcessId]) {
  @apply(reader, @trackers[reader].report_deaths([dead], survivors))
}

pub fn Cluster.report_retirements(edit self, reader: ProcessId, retired: [ProcessId]) {
  effects = @trackers[reader].report_retirements(retired)
  checks.expect_no_question_about_a_death(effects)
  @apply(reader, effects)
}

pub fn Cluster.ask_who_has_finished(edit self) {
  checks.expect_finished_for_good(@books, @trackers)
  for process, tracker in @trackers {
    if tracker.has_finished() { @books.said.finished.add(process) }
  }

  checks.expect_nothing_depends_on_the_finished(@books)
}

// Call this once the messages have settled. These retries' messages are lost.
pub fn Cluster.audit(edit self) {
  for process in @running() {
    checks.expect_only_inquiries(@books, process, @trackers[process].retry())
  }

  checks.expect_exact_books(@books, @trackers)
}
