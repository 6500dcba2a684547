// What each call of a Tracker promises the other processes. None of this is compiled. proved.stet
// shows that these promises add up to the rules in SPEC.md.

part of remoterefs

// What a tracker was told, which decides the changes that it may make.
internal type Cause =
  | nothing
  | sending
  | recalling(Handoff)
  | retrying
  | handoff(Handoff)
  | message(Message)
  | deaths
  | retiring
  | retirements

spec fn Tracker.hearing(self, from: ProcessId, body: Body) -> Cause {
  :message(Message { from, to: @process, body })
}

// A whole call's promises.
internal spec fn keeps_promises(
  was: Tracker,
  now: Tracker,
  cause: Cause,
  effects: Effects,
) -> Bool {
  changes_safely(was, now, cause)
    and accounts_for_drops(was, now, cause)
    and spends_copies_as_asked(was, now, cause)
    and lists_void_as_told(was, cause, effects)
    and (every message in effects.messages {
      now.may_say(message, cause) and now.stands_by(message, cause)
    })
    and every reference: Reference {
      effects.released.count_of(reference)
        == now.release_count(reference) - was.release_count(reference)
    }
}

// The promises of a step within a call, which adds to the effects so far.
spec fn is_safe_step(was: Tracker, now: Tracker, earlier: Effects, effects: Effects) -> Bool {
  is_safe_step_for(:nothing, was, now, earlier, effects)
}

spec fn is_safe_step_for(
  cause: Cause,
  was: Tracker,
  now: Tracker,
  earlier: Effects,
  effects: Effects,
) -> Bool {
  changes_safely(was, now, cause)
    and accounts_for_drops(was, now, cause)
    and spends_copies_as_asked(was, now, cause)
    and keeps_holds(was, now)
    and effects.void == earlier.void
    and (every message in effects.messages {
      earlier.messages.has(message)
        or (now.may_say(message, cause) and now.stands_by(message, cause))
    })
    and every reference: Reference {
      effects.released.count_of(reference) - earlier.released.count_of(reference)
        == now.release_count(reference) - was.release_count(reference)
    }
}

internal spec fn lists_void_as_told(was: Tracker, cause: Cause, effects: Effects) -> Bool {
  every reference: Reference {
    effects.void.count_of(reference) == if was.learns_is_void(reference, cause) { 1 } else { 0 }
  }
}

// Whether this is a live owner's word that an object is gone, to a process that's still
// registering.
internal spec fn Tracker.learns_is_void(self, reference: Reference, cause: Cause) -> Bool {
  cause == @hearing(reference.owner, :gone(reference))
    and not @knows_dead(reference.owner)
    and @source(reference) is not none
}

// Only the user takes and drops holds.
internal spec fn keeps_holds(was: Tracker, now: Tracker) -> Bool {
  every reference: Reference { now.hold_count(reference) == was.hold_count(reference) }
}

internal spec fn changes_holds(
  was: Tracker,
  now: Tracker,
  changed: Reference,
  change: Int,
) -> Bool {
  now.hold_count(changed) == was.hold_count(changed) + change and every other: Reference {
    other == changed or now.hold_count(other) == was.hold_count(other)
  }
}

// What each message tells its reader. Questions promise nothing.
internal spec fn Tracker.may_say(self, message: Message, cause: Cause) -> Bool {
  message.from == @process and match message.body {
    :registered(reference, number) => cause is :message(_) and @lists(reference, message.to, number)
    :gone(reference) => @has_released(reference)
    :unregister(reference, number) => @has_left(reference, number)
    :settled(handoff) => handoff.to == @process and @has_settled_copy(handoff)
    :fenced(dead) => @is_clear_of(dead)
    :register(_, _) | :unregistered(_, _) | :inquire(_) | :recall(_) | :fence(_) => true
  }
}

internal spec fn changes_safely(was: Tracker, now: Tracker, cause: Cause) -> Bool {
  now.process == was.process
    and keeps_its_word(was, now)
    and keeps_protecting(was, now, cause)
    and keeps_holders(was, now, cause)
    and needs_only_as_given(was, now, cause)
    and waits_for_owner(was, now, cause)
    and waits_for_fences(was, now, cause)
    and retires_for_good(was, now, cause)
}

// Only its user retires a process, which then exports nothing more.
internal spec fn retires_for_good(was: Tracker, now: Tracker, cause: Cause) -> Bool {
  now.retiring == (was.retiring or cause is :retiring)
    and if was.retiring { now.next_object == was.next_object }
}

// What a process has said stays true, which is why a late message does no harm.
internal spec fn keeps_its_word(was: Tracker, now: Tracker) -> Bool {
  (every reference: Reference {
    every number: Serial {
      if was.has_left(reference, number) { now.has_left(reference, number) }
    }
  })
    and (every handoff: Handoff {
      if was.has_settled_copy(handoff) { now.has_settled_copy(handoff) }
    })
    and (every dead: ProcessId {
      if was.is_clear_of(dead) { now.is_clear_of(dead) }
    })
    and (every reference: Reference {
      if was.has_released(reference) { now.has_released(reference) }
    })
}

// A sender protects a copy until its recipient says that it's settled, is written off or retires.
internal spec fn keeps_protecting(was: Tracker, now: Tracker, cause: Cause) -> Bool {
  every handoff: Handoff {
    if was.protects(handoff) and not now.protects(handoff) {
      now.writes_off(handoff.to)
        or cause == now.hearing(handoff.to, :settled(handoff))
        or cause is :retirements
    }
  }
}

// An owner lists a registration until a drop arrives that's at least as new, or its holder is
// written off.
internal spec fn keeps_holders(was: Tracker, now: Tracker, cause: Cause) -> Bool {
  every reference: Reference {
    every holder: ProcessId {
      every number: Serial {
        if was.lists(reference, holder, number) and not now.lists(reference, holder, number) {
          holder == now.process
            or now.writes_off(holder)
            or is_drop_of(cause, reference, holder, number)
        }
      }
    }
  }
}

internal spec fn is_drop_of(
  cause: Cause,
  reference: Reference,
  holder: ProcessId,
  number: Serial,
) -> Bool {
  cause is :message(message)
    and message.from == holder
    and message.body is :unregister(dropped, ended)
    and dropped == reference
    and ended >= number
}

// It takes a copy to begin a registration for another process's object.
internal spec fn needs_only_as_given(was: Tracker, now: Tracker, cause: Cause) -> Bool {
  every reference: Reference {
    if now.needs(reference) and not was.needs(reference) {
      reference.owner == now.process
        or (cause is :handoff(handoff) and handoff.reference == reference)
    }
  }
}

// A recipient relies on the copy that began its registration, until the owner answers.
internal spec fn waits_for_owner(was: Tracker, now: Tracker, cause: Cause) -> Bool {
  (every reference: Reference {
    if now.confirmed(reference) is some(number) and was.confirmed(reference) != number {
      reference.owner == now.process
        or now.knows_dead(reference.owner)
        or cause == now.hearing(reference.owner, :registered(reference, number))
        or was.learns_is_void(reference, cause)
    }
  })
    and (every reference: Reference {
      if now.source(reference) is some(handoff) and was.source(reference) != handoff {
        cause == :handoff(handoff) and not was.needs(reference)
      }
    })
}

// A survivor only counts on a fence that it has been told of, or has put up itself.
internal spec fn waits_for_fences(was: Tracker, now: Tracker, cause: Cause) -> Bool {
  cause is :deaths | :retirements
    or ((every process: ProcessId { now.knows_dead(process) == was.knows_dead(process) })
      and (if was.deaths.has_all_fences() { now.deaths.has_all_fences() })
      and deaths.stays_correctable(was.deaths, now.deaths)
      and every fence: Fence {
        if now.counts_on(fence) and not was.counts_on(fence) {
          now.has_put_up(fence)
            or (cause is :message(message)
              and message.from == fence.survivor
              and message.body == :fenced(fence.dead))
        }
      })
}

// A copy's number stays its own, and only its arrival or its sender's recall uses that up.
internal spec fn spends_copies_as_asked(was: Tracker, now: Tracker, cause: Cause) -> Bool {
  every handoff: Handoff {
    (if was.has_numbered(handoff) { now.has_numbered(handoff) })
      and (if now.protects(handoff) { was.protects(handoff) or cause is :sending })
      and (if now.waits_on(handoff) { was.waits_on(handoff) or cause == :handoff(handoff) })
      and (if now.has_recalled(handoff) {
        was.has_recalled(handoff) or cause == :recalling(handoff)
      })
      and if now.has_spent(handoff) and not was.has_spent(handoff) {
        was.copy_spent_by(cause) is some(spent)
          and spent.to == now.process
          and spent.from == handoff.from
          and spent.number == handoff.number
      }
  }
}

// A question about a copy counts as a recall, if its reader is retiring or has released the object.
internal spec fn Tracker.copy_spent_by(self, cause: Cause) -> Handoff? {
  match cause {
    :handoff(handoff) => handoff
    :message(message) => match message.body {
      :recall(handoff) if message.from == handoff.from => handoff
      :inquire(handoff)
        if message.from == handoff.from and (@is_retiring() or @has_released(handoff.reference)) =>
          handoff
      else => none
    }
    else => none
  }
}

// The terms that the promises use.

internal spec fn Tracker.is_retiring(self) -> Bool { @retiring }

internal spec fn Tracker.is_alive(self, reference: Reference) -> Bool { @objects.has(reference) }

internal spec fn Tracker.has_exported(self, reference: Reference) -> Bool {
  reference.owner == @process and reference.object < @next_object
}

internal spec fn Tracker.has_released(self, reference: Reference) -> Bool {
  @has_exported(reference) and not @is_alive(reference)
}

internal spec fn Tracker.release_count(self, reference: Reference) -> Int {
  if @has_released(reference) { 1 } else { 0 }
}

// Whether this process has begun a registration, and not ended it.
internal spec fn Tracker.needs(self, reference: Reference) -> Bool { @holdings.has(reference) }

// The copy whose sender covers for this process while it registers.
internal spec fn Tracker.source(self, reference: Reference) -> Handoff? {
  @received.first_waiting(reference)
}

// The number of this process's registration, once nobody has to cover for it. It may be void.
internal spec fn Tracker.confirmed(self, reference: Reference) -> Serial? {
  if @source(reference) is none { @holdings.get(reference)?.registration } else { none }
}

internal spec fn Tracker.has_left(self, reference: Reference, number: Serial) -> Bool {
  number < @next_registration
    and if @holdings.get(reference) is some(holding) { holding.registration > number }
}

internal spec fn Tracker.protects(self, handoff: Handoff) -> Bool { @sent.has(handoff) }

internal spec fn Tracker.has_numbered(self, handoff: Handoff) -> Bool {
  @sent.has_numbered(handoff)
}

internal spec fn Tracker.has_recalled(self, handoff: Handoff) -> Bool { @sent.is_recalled(handoff) }

internal spec fn Tracker.has_spent(self, handoff: Handoff) -> Bool { @received.is_spent(handoff) }

internal spec fn Tracker.refuses(self, handoff: Handoff) -> Bool {
  @knows_dead(handoff.from) or @has_spent(handoff) or @is_retiring()
}

internal spec fn Tracker.accepts(self, handoff: Handoff) -> Bool {
  handoff.to == @process
    and not @refuses(handoff)
    and (handoff.reference.owner != @process or @is_alive(handoff.reference))
}

internal spec fn Tracker.waits_on(self, handoff: Handoff) -> Bool { @received.is_waiting(handoff) }

internal spec fn Tracker.has_settled_copy(self, handoff: Handoff) -> Bool {
  @refuses(handoff) and not @waits_on(handoff)
}

internal spec fn Tracker.is_clear_of(self, dead: ProcessId) -> Bool {
  @knows_dead(dead) and every handoff: Handoff {
    if @waits_on(handoff) { handoff.from != dead }
  }
}

internal spec fn Tracker.has_put_up(self, fence: Fence) -> Bool {
  fence.survivor == @process and @is_clear_of(fence.dead)
}

internal spec fn Tracker.can_add(self, fence: Fence) -> Bool { @deaths.can_add(fence) }

internal spec fn Tracker.counts_on(self, fence: Fence) -> Bool { @deaths.counts_on(fence) }

internal spec fn Tracker.writes_off(self, process: ProcessId) -> Bool {
  @knows_dead(process) and @deaths.has_all_fences()
}

internal spec fn Tracker.is_new(self, process: ProcessId) -> Bool {
  @process == process
    and not @is_retiring()
    and (every other: ProcessId { not @knows_dead(other) })
    and (every handoff: Handoff {
      not (@protects(handoff) or @has_recalled(handoff) or @has_spent(handoff))
    })
    and every reference: Reference {
      not @owes_drop(reference, 1) and @source(reference) is none and not @has_exported(reference)
    }
}
