// What each call of a Tracker does so that a dropped object is in fact released. None of this is
// compiled.

part of remoterefs

// What a tracker may keep.

// Between calls, a tracker keeps nothing without a reason. A new one is tidy, and every call leaves
// it so, though the steps within a call needn't.
internal spec fn Tracker.is_tidy(self) -> Bool {
  (every reference: Reference {
    not @keeps_unheld(reference)
      and not @keeps_unused(reference)
      and not @lists_itself_in_vain(reference)
      and not @waits_in_vain(reference)
  }) and if @deaths.has_all_fences() { @keeps_nothing_for_the_dead() }
}

internal spec fn Tracker.keeps_unheld(self, reference: Reference) -> Bool {
  @objects.get(reference) is some(list) and list.is_empty()
}

internal spec fn Tracker.keeps_unused(self, reference: Reference) -> Bool {
  @needs(reference)
    and @hold_count(reference) == 0
    and not @sent.has_copy_of(reference)
    and not @received.is_registering(reference)
}

internal spec fn Tracker.lists_itself_in_vain(self, reference: Reference) -> Bool {
  @listed_number(reference, @process) is some(number)
    and @holdings.get(reference)?.registration != number
}

// Whether this process is waiting for an owner that will never answer.
internal spec fn Tracker.waits_in_vain(self, reference: Reference) -> Bool {
  (@received.is_registering(reference) or @leaving.has(reference))
    and not @reports_to_owner(reference)
}

internal spec fn Tracker.keeps_nothing_for_the_dead(self) -> Bool {
  @protects_no_copy_to_the_dead() and every reference: Reference { @lists_no_dead(reference) }
}

internal spec fn Tracker.protects_no_copy_to_the_dead(self) -> Bool {
  every handoff: Handoff {
    if @protects(handoff) { not @knows_dead(handoff.to) }
  }
}

internal spec fn Tracker.lists_no_dead(self, reference: Reference) -> Bool {
  every holder: ProcessId {
    if @knows_dead(holder) { @listed_number(reference, holder) is none }
  }
}

// What each call promises about drops.

internal spec fn remembers_drops(was: Tracker, now: Tracker) -> Bool {
  every reference: Reference {
    every holder: ProcessId {
      every number: Serial {
        if was.is_stale(reference, holder, number) { now.is_stale(reference, holder, number) }
      }
    }
  }
}

internal spec fn accounts_for_drops(was: Tracker, now: Tracker, cause: Cause) -> Bool {
  (every reference: Reference {
    if was.has_exported(reference) { now.has_exported(reference) }
  })
    and owes_until_answered(was, now, cause)
    and lists_only_as_asked(was, now, cause)
}

// A process owes a drop from when it accepts a copy until the owner confirms that drop.
internal spec fn owes_until_answered(was: Tracker, now: Tracker, cause: Cause) -> Bool {
  (every reference: Reference {
    if now.owes_drop(reference, 1) and not was.owes_drop(reference, 1) {
      now.has_exported(reference) or (cause is :handoff(handoff) and handoff.reference == reference)
    }
  })
    and every reference: Reference {
      every number: Serial {
        if was.owes_drop(reference, number)
            and not now.owes_drop(reference, number)
            and now.reports_to_owner(reference) {
          cause is :message(message)
            and message.from == reference.owner
            and message.body is :unregistered(dropped, ended)
            and dropped == reference
            and ended >= number
        }
      }
    }
}

// An owner only begins or ends another process's registration when that process asks.
internal spec fn lists_only_as_asked(was: Tracker, now: Tracker, cause: Cause) -> Bool {
  (every reference: Reference {
    every holder: ProcessId {
      if now.listed_number(reference, holder) is some(number)
          and was.listed_number(reference, holder) != number {
        holder == now.process or cause == now.hearing(holder, :register(reference, number))
      }
    }
  })
    and every reference: Reference {
      every holder: ProcessId {
        every number: Serial {
          if now.has_ended(reference, holder, number)
              and not was.has_ended(reference, holder, number) {
            holder == now.process or is_drop_of(cause, reference, holder, number)
          }
        }
      }
    }
}

// What's true of a message at the time that it's sent.
internal spec fn Tracker.stands_by(self, message: Message, cause: Cause) -> Bool {
  match message.body {
    :register(reference, number) | :unregister(reference, number) => message.to == reference.owner
      and if @reports_to_owner(reference) { @owes_drop(reference, number) }
    :unregistered(reference, number) => cause
        == @hearing(message.to, :unregister(reference, number))
      and if @has_exported(reference) { @is_stale(reference, message.to, number) }
    :inquire(handoff) =>
      handoff.from == @process and handoff.to == message.to and cause is :retrying
    :recall(handoff) => handoff.from == @process
      and handoff.to == message.to
      and (cause is :retrying or cause == :recalling(handoff))
    :registered(_, _) | :gone(_) | :settled(_) | :fence(_) | :fenced(_) => true
  }
}

// The terms that these use.

// Whether an owner knows that this registration is over.
internal spec fn Tracker.is_stale(
  self,
  reference: Reference,
  holder: ProcessId,
  number: Serial,
) -> Bool {
  @knows_dead(holder) or @has_released(reference) or @has_ended(reference, holder, number)
}

internal spec fn Tracker.has_ended(
  self,
  reference: Reference,
  holder: ProcessId,
  number: Serial,
) -> Bool {
  @objects.get(reference) is some(list) and list.has_ended(holder, number)
}

internal spec fn Tracker.listed_number(self, reference: Reference, holder: ProcessId) -> Serial? {
  (try @objects.get(reference)).number_of(holder)
}

// Whether this process has yet to get a drop through that would end this registration.
internal spec fn Tracker.owes_drop(self, reference: Reference, number: Serial) -> Bool {
  (@holdings.get(reference) is some(holding) and holding.registration >= number)
    or (@leaving.get(reference) is some(ended) and ended >= number)
}

internal spec fn Tracker.reports_to_owner(self, reference: Reference) -> Bool {
  reference.owner != @process and not @knows_dead(reference.owner)
}
