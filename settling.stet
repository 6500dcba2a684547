// What each call of a Tracker does so that a dropped object is in fact released. None of this is
// compiled.

part of remoterefs

// What a tracker may keep.

// Between calls, a tracker keeps nothing without a reason. A new one is tidy, and every call leaves
// it so, though the steps within a call needn't.
internal spec fn Tracker.is_tidy(self) -> Bool {
  (every reference: Reference {
    not @keeps_unheld(reference)
      and not @keeps_unused(reference)
      and not @lists_itself_in_vain(reference)
      and not @waits_in_vain(reference)
  }) and if @deaths.has_all_fences() { @keeps_nothing_for_the_dead() }
}

internal spec fn Tracker.keeps_unheld(self, reference: Reference) -> Bool {
  @objects.get(reference) is some(list) and list.is_empty()
}

internal spec fn Tracker.keeps_unused(self, reference: Reference) -> Bool {
  @needs(reference)
    and @hold_count(reference) == 0
    and not @sent.has_copy_of(reference)
    and not @received.is_registering(reference)
}

internal spec fn Tracker.lists_itself_in_vain(self, reference: Reference) -> Bool {
  @listed_number(reference, @process) is some(number)
    and @holdings.get(reference)?.registration != number
}

// Whether this process is waiting for an owner that will never answer.
internal spec fn Tracker.waits_in_vain(self, reference: Reference) -> Bool {
  (@received.is_registering(reference) or @leaving.has(reference))
    and not @reports_to_owner(reference)
}

internal spec fn Tracker.keeps_nothing_for_the_dead(self) -> Bool {
  @protects_no_copy_to_the_dead() and every reference: Reference { @lists_no_dead(reference) }
}

internal spec fn Tracker.protects_no_copy_to_the_dead(self) -> Bool {
  every handoff: Handoff {
    if @protects(handoff) { not @knows_dead(handoff.to) }
  }
}

internal spec fn Tracker.lists_no_dead(self, reference: Reference) -> Bool {
  every holder: ProcessId {
    if @knows_dead(holder) { @listed_number(reference, holder) is none }
  }
}

// Questions and answers.

// Whether this is one of the tracker's own questions, and it's still waiting for the answer.
internal spec fn Tracker.awaits(self, question: Message) -> Bool {
  question.from == @process and not @knows_dead(question.to) and match question.body {
    :register(reference, number) => question.to == reference.owner
      and @received.is_registering(reference)
      and @holdings.get(reference)?.registration == number
    :unregister(reference, number) =>
      question.to == reference.owner and @leaving.get(reference) == number
    :inquire(handoff) =>
      question.to == handoff.to and @protects(handoff) and not @sent.is_recalled(handoff)
    :recall(handoff) =>
      question.to == handoff.to and @protects(handoff) and @sent.is_recalled(handoff)
    :fence(dead) =>
      question.to != @process and @deaths.awaits(Fence { survivor: question.to, dead })
    :registered(_, _) | :gone(_) | :unregistered(_, _) | :settled(_) | :fenced(_) => false
  }
}

// A limited retry leaves just the open questions in line, once each. One that was in line already
// has either been asked, or moved up by the limit.
internal spec fn takes_turns(was: Tracker, now: Tracker, limit: Int, effects: Effects) -> Bool {
  every question: Message {
    now.turns.count_of(question) == (if now.awaits(question) { 1 } else { 0 })
      and if now.awaits(question) and was.place_of(question) is some(before) {
        effects.messages.has(question)
          or (now.place_of(question) is some(after) and after <= before - limit)
      }
  }
}

internal spec fn Tracker.answer_to(self, question: Message) -> Message? {
  possible_answer(
    question,
    is_released: question.body is :register(reference, _) and @has_released(reference),
  )
}

internal spec fn is_answer(message: Message, question: Message) -> Bool {
  possible_answer(question, is_released: false) == message
    or possible_answer(question, is_released: true) == message
}

spec fn possible_answer(question: Message, is_released: Bool) -> Message? {
  body: Body = match question.body {
    :register(reference, _) if is_released => :gone(reference)
    :register(reference, number) => :registered(reference, number)
    :unregister(reference, number) => :unregistered(reference, number)
    :inquire(handoff) | :recall(handoff) => :settled(handoff)
    :fence(dead) => :fenced(dead)
    :registered(_, _) | :gone(_) | :unregistered(_, _) | :settled(_) | :fenced(_) => return none
  }

  Message { from: question.to, to: question.from, body }
}

internal spec fn Tracker.is_misdelivered(self, message: Message) -> Bool {
  message.to != @process
    or (message.body is :inquire(handoff) | :recall(handoff) and handoff.to != @process)
}

// The questions that a tracker has to answer as soon as it's asked.
internal spec fn Tracker.must_answer(self, question: Message) -> Bool {
  question.to == @process and not @knows_dead(question.from) and match question.body {
    :register(reference, number) => question.from != @process
      and @has_exported(reference)
      and not @has_ended(reference, question.from, number)
    :unregister(_, _) => question.from != @process
    :inquire(handoff) | :recall(handoff) => handoff.from == question.from
      and handoff.to == @process
      and (@refuses(handoff) or @has_released(handoff.reference) or question.body is :recall(_))
      and not @waits_on(handoff)
    :fence(dead) => @is_clear_of(dead)
    :registered(_, _) | :gone(_) | :unregistered(_, _) | :settled(_) | :fenced(_) => false
  }
}

// Whether this process has no registration, drop or copy of a reference that's still open.
internal spec fn Tracker.is_quiet_about(self, reference: Reference) -> Bool {
  not @received.is_registering(reference)
    and not @leaving.has(reference)
    and not @sent.has_copy_of(reference)
}

internal spec fn Tracker.is_quiet(self) -> Bool {
  @deaths.has_all_fences() and every reference: Reference { @is_quiet_about(reference) }
}

internal spec fn Tracker.waits_for(self, process: ProcessId) -> Bool {
  (process != @process and @has_holder(process))
    or @has_recipient(process)
    or @awaits_owner(process)
    or (process != @process and @waits_for_the_dead() and @deaths.awaits_survivor(process))
}

internal spec fn Tracker.waits_for_the_dead(self) -> Bool {
  any dead: ProcessId {
    @knows_dead(dead) and (@has_holder(dead) or @has_recipient(dead))
  }
}

internal spec fn Tracker.has_holder(self, process: ProcessId) -> Bool {
  any reference: Reference { @lists(reference, process, 1) }
}

internal spec fn Tracker.has_recipient(self, process: ProcessId) -> Bool {
  any handoff: Handoff { @protects(handoff) and handoff.to == process }
}

internal spec fn Tracker.awaits_owner(self, process: ProcessId) -> Bool {
  any reference: Reference {
    reference.owner == process and (@received.is_registering(reference) or @leaving.has(reference))
  }
}

// Whether a report has no new death, and no survivor that could still be added.
internal spec fn Tracker.has_heard_it_all(self, dead: [ProcessId], survivors: [ProcessId]) -> Bool {
  every process in dead {
    @knows_dead(process)
      and every survivor in survivors { not @can_add(Fence { survivor, dead: process }) }
  }
}

internal spec fn Tracker.believes_retired(self, retired: [ProcessId]) -> Bool {
  every process in retired {
    process != @process and (@knows_dead(process) or not @depends_on(process))
  }
}

// Whether this tracker's own books show that a process hasn't finished.
internal spec fn Tracker.depends_on(self, process: ProcessId) -> Bool {
  @has_holder(process) or any handoff: Handoff { @waits_on(handoff) and handoff.from == process }
}

// What each call promises about drops.

internal spec fn remembers_drops(was: Tracker, now: Tracker) -> Bool {
  every reference: Reference {
    every holder: ProcessId {
      every number: Serial {
        if was.is_stale(reference, holder, number) { now.is_stale(reference, holder, number) }
      }
    }
  }
}

internal spec fn accounts_for_drops(was: Tracker, now: Tracker, cause: Cause) -> Bool {
  (every reference: Reference {
    if was.has_exported(reference) { now.has_exported(reference) }
  })
    and owes_until_answered(was, now, cause)
    and lists_only_as_asked(was, now, cause)
}

// A process owes a drop from when it accepts a copy until the owner confirms that drop.
internal spec fn owes_until_answered(was: Tracker, now: Tracker, cause: Cause) -> Bool {
  (every reference: Reference {
    if now.owes_drop(reference, 1) and not was.owes_drop(reference, 1) {
      now.has_exported(reference) or (cause is :handoff(handoff) and handoff.reference == reference)
    }
  })
    and every reference: Reference {
      every number: Serial {
        if was.owes_drop(reference, number)
            and not now.owes_drop(reference, number)
            and now.reports_to_owner(reference) {
          cause is :message(message)
            and message.from == reference.owner
            and message.body is :unregistered(dropped, ended)
            and dropped == reference
            and ended >= number
        }
      }
    }
}

// An owner only begins or ends another process's registration when that process asks.
internal spec fn lists_only_as_asked(was: Tracker, now: Tracker, cause: Cause) -> Bool {
  (every reference: Reference {
    every holder: ProcessId {
      if now.listed_number(reference, holder) is some(number)
          and was.listed_number(reference, holder) != number {
        holder == now.process or cause == now.hearing(holder, :register(reference, number))
      }
    }
  })
    and every reference: Reference {
      every holder: ProcessId {
        every number: Serial {
          if now.has_ended(reference, holder, number)
              and not was.has_ended(reference, holder, number) {
            holder == now.process or is_drop_of(cause, reference, holder, number)
          }
        }
      }
    }
}

// What's true of a message at the time that it's sent.
internal spec fn Tracker.stands_by(self, message: Message, cause: Cause) -> Bool {
  match message.body {
    :register(reference, number) | :unregister(reference, number) => message.to == reference.owner
      and if @reports_to_owner(reference) { @owes_drop(reference, number) }
    :unregistered(reference, number) => cause
        == @hearing(message.to, :unregister(reference, number))
      and if @has_exported(reference) { @is_stale(reference, message.to, number) }
    :inquire(handoff) =>
      handoff.from == @process and handoff.to == message.to and cause is :retrying
    :recall(handoff) => handoff.from == @process
      and handoff.to == message.to
      and (cause is :retrying or cause == :recalling(handoff))
    :registered(_, _) | :gone(_) | :settled(_) | :fence(_) | :fenced(_) => true
  }
}

// The terms that these use.

// Whether an owner knows that this registration is over.
internal spec fn Tracker.is_stale(
  self,
  reference: Reference,
  holder: ProcessId,
  number: Serial,
) -> Bool {
  @knows_dead(holder) or @has_released(reference) or @has_ended(reference, holder, number)
}

internal spec fn Tracker.has_ended(
  self,
  reference: Reference,
  holder: ProcessId,
  number: Serial,
) -> Bool {
  @objects.get(reference) is some(list) and list.has_ended(holder, number)
}

internal spec fn Tracker.listed_number(self, reference: Reference, holder: ProcessId) -> Serial? {
  (try @objects.get(reference)).number_of(holder)
}

// Whether this process has yet to get a drop through that would end this registration.
internal spec fn Tracker.owes_drop(self, reference: Reference, number: Serial) -> Bool {
  (@holdings.get(reference) is some(holding) and holding.registration >= number)
    or (@leaving.get(reference) is some(ended) and ended >= number)
}

internal spec fn Tracker.reports_to_owner(self, reference: Reference) -> Bool {
  reference.owner != @process and not @knows_dead(reference.owner)
}
