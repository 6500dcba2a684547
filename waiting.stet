// What a Tracker's claims say about waiting: its open questions, their turns in a limited retry,
// the answers that it owes, and whom `waiting_for` lists. None of this is compiled.

part of remoterefs

// Questions and answers.

// Whether this is one of the tracker's own questions, and it's still waiting for the answer.
internal spec fn Tracker.awaits(self, question: Message) -> Bool {
  question.from == @process and not @knows_dead(question.to) and match question.body {
    :register(reference, number) => question.to == reference.owner
      and @received.is_registering(reference)
      and @holdings.get(reference)?.registration == number
    :unregister(reference, number) =>
      question.to == reference.owner and @leaving.get(reference) == number
    :inquire(handoff) =>
      question.to == handoff.to and @protects(handoff) and not @sent.is_recalled(handoff)
    :recall(handoff) =>
      question.to == handoff.to and @protects(handoff) and @sent.is_recalled(handoff)
    :fence(dead) =>
      question.to != @process and @deaths.awaits(Fence { survivor: question.to, dead })
    :registered(_, _) | :gone(_) | :unregistered(_, _) | :settled(_) | :fenced(_) => false
  }
}

// A limited retry leaves just the open questions in line, once each. One that was in line already
// has either been asked, or moved up by the limit.
internal spec fn takes_turns(was: Tracker, now: Tracker, limit: Int, effects: Effects) -> Bool {
  every question: Message {
    now.turns.count_of(question) == (if now.awaits(question) { 1 } else { 0 })
      and if now.awaits(question) and was.place_of(question) is some(before) {
        effects.messages.has(question)
          or (now.place_of(question) is some(after) and after <= before - limit)
      }
  }
}

internal spec fn Tracker.answer_to(self, question: Message) -> Message? {
  possible_answer(
    question,
    is_released: question.body is :register(reference, _) and @has_released(reference),
  )
}

internal spec fn is_answer(message: Message, question: Message) -> Bool {
  possible_answer(question, is_released: false) == message
    or possible_answer(question, is_released: true) == message
}

spec fn possible_answer(question: Message, is_released: Bool) -> Message? {
  body: Body = match question.body {
    :register(reference, _) if is_released => :gone(reference)
    :register(reference, number) => :registered(reference, number)
    :unregister(reference, number) => :unregistered(reference, number)
    :inquire(handoff) | :recall(handoff) => :settled(handoff)
    :fence(dead) => :fenced(dead)
    :registered(_, _) | :gone(_) | :unregistered(_, _) | :settled(_) | :fenced(_) => return none
  }

  Message { from: question.to, to: question.from, body }
}

internal spec fn Tracker.is_misdelivered(self, message: Message) -> Bool {
  message.to != @process
    or (message.body is :inquire(handoff) | :recall(handoff) and handoff.to != @process)
}

// The questions that a tracker has to answer as soon as it's asked.
internal spec fn Tracker.must_answer(self, question: Message) -> Bool {
  question.to == @process and not @knows_dead(question.from) and match question.body {
    :register(reference, number) => question.from != @process
      and @has_exported(reference)
      and not @has_ended(reference, question.from, number)
    :unregister(_, _) => question.from != @process
    :inquire(handoff) | :recall(handoff) => handoff.from == question.from
      and handoff.to == @process
      and (@refuses(handoff) or @has_released(handoff.reference) or question.body is :recall(_))
      and not @waits_on(handoff)
    :fence(dead) => @is_clear_of(dead)
    :registered(_, _) | :gone(_) | :unregistered(_, _) | :settled(_) | :fenced(_) => false
  }
}

// What a tracker is waiting for.

// Whether this process has no registration, drop or copy of a reference that's still open.
internal spec fn Tracker.is_quiet_about(self, reference: Reference) -> Bool {
  not @received.is_registering(reference)
    and not @leaving.has(reference)
    and not @sent.has_copy_of(reference)
}

internal spec fn Tracker.is_quiet(self) -> Bool {
  @deaths.has_all_fences() and every reference: Reference { @is_quiet_about(reference) }
}

internal spec fn Tracker.waits_for(self, process: ProcessId) -> Bool {
  (process != @process and @has_holder(process))
    or @has_recipient(process)
    or @awaits_owner(process)
    or (process != @process and @waits_for_the_dead() and @deaths.awaits_survivor(process))
}

internal spec fn Tracker.waits_for_the_dead(self) -> Bool {
  any dead: ProcessId {
    @knows_dead(dead) and (@has_holder(dead) or @has_recipient(dead))
  }
}

internal spec fn Tracker.has_holder(self, process: ProcessId) -> Bool {
  any reference: Reference { @lists(reference, process, 1) }
}

internal spec fn Tracker.has_recipient(self, process: ProcessId) -> Bool {
  any handoff: Handoff { @protects(handoff) and handoff.to == process }
}

internal spec fn Tracker.awaits_owner(self, process: ProcessId) -> Bool {
  any reference: Reference {
    reference.owner == process and (@received.is_registering(reference) or @leaving.has(reference))
  }
}
