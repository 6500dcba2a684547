// What judges the package in a random run. Each check compares a tracker's answer with the books,
// before that answer is recorded in them, and changes nothing.

import remoterefs { Effects, Handoff, Message, ProcessId, Refusal, Tracker }
import ./books { Books, Hold, Notice }

// Of every call.

pub fn expect_safe_effects(books: Books, effects: Effects) {
  for reference in effects.void {
    expect books.is_released(reference) and books.is_at_risk(reference)
  }

  for at, reference in effects.released {
    expect not books.is_released(reference) and not effects.released[..at].has(reference)
    if books.is_at_risk(reference) { continue }
    expect not books.holds.any(hold => hold.reference == reference)
    expect not books.copies.any(
      handoff => handoff.reference == reference and books.is_in_transit(handoff)
    )
  }
}

// Only a retry or a recall may repeat a question, or a backlog would multiply the traffic.
pub fn expect_no_repeated_question(books: Books, effects: Effects) {
  expect not effects.messages.any(
    message => is_question(message) and books.said.messages.has(message)
  )
}

fn is_question(message: Message) -> Bool {
  message.body is not :registered(_, _) | :gone(_) | :unregistered(_, _) | :settled(_) | :fenced(_)
}

// Of one kind of call.

pub fn expect_may_hold(books: Books, process: ProcessId) { expect not books.retiring.has(process) }

pub fn expect_may_refuse_hold(books: Books, process: ProcessId, refusal: Refusal) {
  expect refusal == :retiring and books.retiring.has(process)
}

pub fn expect_may_refuse_to_send(books: Books, to: ProcessId, refusal: Refusal) {
  expect refusal == :dead_process(to) and not books.is_alive(to)
}

pub fn expect_may_accept(books: Books, handoff: Handoff) {
  expect not books.accepted.has(handoff) and not books.retiring.has(handoff.to)
  if books.is_released(handoff.reference) {
    expect books.is_at_risk(handoff.reference) or books.puts_at_risk(handoff)
  }
}

pub fn expect_may_refuse_copy(books: Books, handoff: Handoff, refusal: Refusal) {
  if books.is_in_transit(handoff) {
    expect refusal == :released(handoff.reference) and books.is_at_risk(handoff.reference)
  }
}

// A question about a copy is answered just when that copy no longer needs protecting.
pub fn expect_timely_answer(books: Books, recipient: Tracker, handoff: Handoff, effects: Effects) {
  answer = Message { from: handoff.to, to: handoff.from, body: :settled(handoff) }
  expect effects.messages.has(answer) == not needs_protecting(books, recipient, handoff)
}

// Whether its recipient could still accept a copy, or is waiting on the registration that it
// joined.
fn needs_protecting(books: Books, recipient: Tracker, handoff: Handoff) -> Bool {
  if books.said.registrations.get(handoff) is some(registration) {
    return open_registration(recipient, handoff) == registration
  }

  var trial = copy recipient
  _ = trial.receive_copy(handoff) catch _ { return false }
  true
}

pub fn open_registration(recipient: Tracker, handoff: Handoff) -> Message? {
  questions = preview_retry(recipient).messages
  questions.first_where(
    question => question.body is :register(asked, _) and asked == handoff.reference
  )
}

pub fn preview_retry(tracker: Tracker) -> Effects {
  var trial = copy tracker
  trial.retry()
}

pub fn expect_same_up_to_limit(limited: Effects, unlimited: Effects, limit: Int) {
  expect limited.messages.size == min(limit, unlimited.messages.size)
  expect Set.of(limited.messages).intersection(Set.of(unlimited.messages)).size
    == limited.messages.size
  expect limited.released == unlimited.released and limited.void == unlimited.void
}

pub fn expect_all_asked(sent: [Message], questions: [Message]) {
  expect Set.of(sent) == Set.of(questions)
}

// A meddler's message is refused, unless its reader knows that the meddler is dead.
pub fn expect_meddler_refused(reader: Tracker, meddler: ProcessId, refusal: Refusal) {
  expect refusal == :no_say(meddler) and not reader.knows_dead(meddler)
}

pub fn expect_meddler_ignored(reader: Tracker, meddler: ProcessId, effects: Effects) {
  expect effects == Effects {} and reader.knows_dead(meddler)
}

pub fn expect_no_question_about_a_death(effects: Effects) {
  expect not effects.messages.any(message => message.body is :fence(_))
}

// Of all the running trackers.

pub fn expect_finished_for_good(books: Books, trackers: Map<ProcessId, Tracker>) {
  for process, tracker in trackers {
    expect tracker.has_finished()
      == (books.retiring.has(process) and tracker.waiting_for().is_empty())
    expect tracker.has_finished() or not books.said.finished.has(process)
  }
}

// Nobody holds or is being sent a finished process's object, or has a copy from it to come.
pub fn expect_nothing_depends_on_the_finished(books: Books) {
  finished = books.said.finished
  expect not books.holds.any(hold => finished.has(hold.reference.owner))
  for handoff in books.copies {
    if finished.has(handoff.from) or finished.has(handoff.reference.owner) {
      expect not books.is_in_transit(handoff)
    }
  }
}

// Once the messages have settled.

// All that's left for a retry to ask about is the copies that haven't arrived.
pub fn expect_only_inquiries(books: Books, process: ProcessId, effects: Effects) {
  inquiries = books.copies_in_transit()
    .filter(handoff => handoff.from == process)
    .map(handoff => Message { from: process, to: handoff.to, body: :inquire(handoff) })
  expect effects.released == [] and effects.messages.size == inquiries.size
  expect Set.of(effects.messages) == Set.of(inquiries)
}

pub fn expect_exact_books(books: Books, trackers: Map<ProcessId, Tracker>) {
  in_transit = books.copies_in_transit()
  for reference in books.exported {
    var holders = List<ProcessId>()
    for process, tracker in trackers {
      hold_count = books.holds.count(hold => hold == Hold { process, reference })
      copies =
        in_transit.filter(handoff => handoff.from == process and handoff.reference == reference)
      expect tracker.hold_count(reference) == hold_count
      expect tracker.protected_copies(reference) == copies.sorted_by(handoff => handoff.to)
      if hold_count > 0 or not copies.is_empty() { holders.push(process) }
    }

    owner = trackers.get(reference.owner) else continue
    if books.is_released(reference) and books.is_at_risk(reference) {
      expect owner.holders(reference) == []
      expect holders.all(process => books.said.notices.has(Notice { process, reference }))
    } else {
      expect owner.holders(reference) == holders.sorted()
      expect books.is_released(reference) == holders.is_empty()
    }
  }

  for process, tracker in trackers {
    awaited = books.awaited_once_settled(process)
    expect tracker.waiting_for() == awaited
    expect tracker.has_finished() == (books.retiring.has(process) and awaited.is_empty())
  }
}

pub fn expect_all_released(trackers: Map<ProcessId, Tracker>) {
  expect trackers.all((_, tracker) => tracker.live_objects().is_empty())
}
