// What the steps within a call promise, so that the call can keep its claims in remoterefs.stet.

part of remoterefs

// A step that gives up what's no longer needed, of the tracker's own accord.
spec fn is_cleanup(was: Tracker, now: Tracker, earlier: Effects, effects: Effects) -> Bool {
  is_safe_step(was, now, earlier, effects)
    and tidies_up(was, now)
    and asks_what_it_opens(was, now, earlier, effects)
}

spec fn tidies_up(was: Tracker, now: Tracker) -> Bool {
  only_lets_go(was, now) and identical(now.deaths, was.deaths)
}

// A step within a call that takes on nothing new, and leaves nothing less tidy than it was.
spec fn only_lets_go(was: Tracker, now: Tracker) -> Bool {
  now.process == was.process
    and (every process: ProcessId { now.knows_dead(process) == was.knows_dead(process) })
    and (every handoff: Handoff {
      if now.protects(handoff) { was.protects(handoff) }
    })
    and every reference: Reference {
      (if now.keeps_unheld(reference) { was.keeps_unheld(reference) })
        and (if now.keeps_unused(reference) { was.keeps_unused(reference) })
        and (if now.lists_itself_in_vain(reference) { was.lists_itself_in_vain(reference) })
        and (if now.waits_in_vain(reference) { was.waits_in_vain(reference) })
        and (if now.received.is_registering(reference) { was.received.is_registering(reference) })
        and every holder: ProcessId {
          if now.listed_number(reference, holder) is some(number) {
            was.listed_number(reference, holder) == number
          }
        }
    }
}

// The step that gets the last fence writes off the dead.
spec fn writes_off_in_time(was: Tracker, now: Tracker) -> Bool {
  if now.deaths.has_all_fences() {
    was.deaths.has_all_fences() or now.keeps_nothing_for_the_dead()
  }
}

spec fn are_new_fences(fences: [Fence], was: Deaths, now: Deaths) -> Bool {
  every fence: Fence {
    fences.has(fence) == (now.awaits(fence) and not was.awaits(fence))
  }
}

// A step that takes note of retirements, and leaves what they free to the steps after it.
spec fn only_records(was: Tracker, now: Tracker, retired: [ProcessId]) -> Bool {
  identical(now, Tracker {
    ..was,
    objects: now.objects,
    lent: now.lent,
    received: now.received,
    deaths: now.deaths,
  })
    and (if was.deaths.has_all_fences() { now.deaths.has_all_fences() })
    and deaths.stays_correctable(was.deaths, now.deaths)
    and (every process: ProcessId {
      now.knows_dead(process) == (was.knows_dead(process) or retired.has(process))
    })
    and (every fence: Fence {
      now.deaths.awaits(fence) == (was.deaths.awaits(fence) and not retired.has(fence.survivor))
    })
    and (every handoff: Handoff {
      now.waits_on(handoff) == was.waits_on(handoff)
        and now.has_spent(handoff) == (was.has_spent(handoff) and not retired.has(handoff.from))
    })
    and every reference: Reference {
      now.source(reference) == was.source(reference)
        and now.is_alive(reference) == was.is_alive(reference)
        and now.keeps_unheld(reference) == was.keeps_unheld(reference)
        and every holder: ProcessId {
          now.listed_number(reference, holder) == was.listed_number(reference, holder)
            and every number: Serial {
              if now.has_ended(reference, holder, number) {
                was.has_ended(reference, holder, number)
              }
            }
        }
    }
}

// A tracker's own fence may be the last, and then writing off the dead can open more questions.
spec fn takes_only_own_fences(
  was: Tracker,
  now: Tracker,
  earlier: Effects,
  effects: Effects,
) -> Bool {
  is_safe_step(was, now, earlier, effects)
    and only_lets_go(was, now)
    and writes_off_in_time(was, now)
    and asks_what_it_opens(was, now, earlier, effects)
    and every fence: Fence {
      if now.deaths.awaits(fence) { was.deaths.awaits(fence) }
    }
}

proof fn own_fences_add_up(
  was: Tracker,
  before: Tracker,
  now: Tracker,
  first: Effects,
  earlier: Effects,
  effects: Effects,
) {
  require takes_only_own_fences(was, before, first, earlier)
  require takes_only_own_fences(before, now, earlier, effects)
  claim takes_only_own_fences(was, now, first, effects)
}

proof fn report_stands(
  was: Tracker,
  before: Tracker,
  now: Tracker,
  dead: [ProcessId],
  survivors: [ProcessId],
) {
  require learns_of_deaths(was, before, dead, survivors) and changes_safely(before, now, :nothing)
  require every fence: Fence {
    if now.deaths.awaits(fence) { before.deaths.awaits(fence) }
  }

  claim learns_of_deaths(was, now, dead, survivors)

  prove every fence: Fence {
    if before.deaths.awaits(fence) and not now.deaths.awaits(fence) { now.has_put_up(fence) }
  } by {
    prove now.counts_on(fence) and not before.counts_on(fence)
  }

  prove every fence: Fence {
    if before.has_put_up(fence) { now.has_put_up(fence) }
  }
}

spec fn Tracker.has_taken_own_fences(self) -> Bool {
  every fence: Fence { not @could_take_own(fence) }
}

spec fn Tracker.could_take_own(self, fence: Fence) -> Bool {
  @deaths.awaits(fence) and fence.survivor == @process and @has_fenced(fence.dead)
}

// A step that closes no question, and sends exactly those that it opens.
spec fn asks_what_it_opens(was: Tracker, now: Tracker, earlier: Effects, effects: Effects) -> Bool {
  every message: Message {
    (if was.awaits(message) { now.awaits(message) })
      and effects.messages.has(message)
        == (earlier.messages.has(message) or (now.awaits(message) and not was.awaits(message)))
  }
}

spec fn asks_for_no_fence(earlier: Effects, effects: Effects) -> Bool {
  every message: Message {
    if message.body is :fence(_) {
      effects.messages.has(message) == earlier.messages.has(message)
    }
  }
}

// How far a call has got. Each says that it has added just the questions about what's `done`.

spec fn Tracker.has_asked_to_register(
  self,
  done: [Reference],
  earlier: Effects,
  effects: Effects,
) -> Bool {
  every message: Message {
    is_done = message.body is :register(reference, _) and done.has(reference)
    effects.messages.has(message)
      == (earlier.messages.has(message) or (@awaits(message) and is_done))
  }
}

spec fn Tracker.has_asked_about(self, done: [Handoff], earlier: Effects, effects: Effects) -> Bool {
  every message: Message {
    is_done = message.body is :inquire(handoff) | :recall(handoff) and done.has(handoff)
    effects.messages.has(message)
      == (earlier.messages.has(message) or (@awaits(message) and is_done))
  }
}

spec fn Tracker.has_asked_for(self, done: [Fence], earlier: Effects, effects: Effects) -> Bool {
  every message: Message {
    is_done = message.body is :fence(dead) and done.has(Fence { survivor: message.to, dead })
    is_sent = message.from == @process and message.to != @process and not @knows_dead(message.to)
    effects.messages.has(message) == (earlier.messages.has(message) or (is_sent and is_done))
  }
}
