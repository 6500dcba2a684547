// Why a copy in transit is accepted when it arrives.
//
// Unless it's retiring, a recipient only refuses a live sender's copy if its number is spent. No
// two copies share a number, so it was this copy that spent it, by arriving or by being recalled.
// An owner also spends it when asked about a released object, but then that object was at risk.

part of proved

spec fn World.keeps_copies_good(self) -> Bool {
  (every handoff in @copies { @has_numbered(handoff) })
    and (every handoff in @copies {
      every other in @copies {
        if shares_number(handoff, other) { handoff == other }
      }
    })
    and (every message in @messages {
      match message.body {
        :inquire(handoff) => @copies.has(handoff)
        :recall(handoff) => @copies.has(handoff) and @recalled.has(handoff)
        else => true
      }
    })
    and every _, tracker in @trackers {
      every handoff: Handoff { @explains(tracker, handoff) }
    }
}

spec fn shares_number(handoff: Handoff, other: Handoff) -> Bool {
  handoff.from == other.from and handoff.to == other.to and handoff.number == other.number
}

spec fn World.has_numbered(self, handoff: Handoff) -> Bool {
  @trackers.get(handoff.from) is some(sender) and sender.has_numbered(handoff)
}

// What a tracker believes about a copy really happened.
spec fn World.explains(self, tracker: Tracker, handoff: Handoff) -> Bool {
  (if tracker.protects(handoff) or tracker.waits_on(handoff) { @copies.has(handoff) })
    and (if tracker.has_recalled(handoff) { @recalled.has(handoff) })
    and if handoff.to == tracker.process
        and tracker.has_spent(handoff)
        and not tracker.is_retiring() {
          @has_numbered(handoff) and if @is_in_transit(handoff) { @is_at_risk(handoff.reference) }
        }
}

// What follows from the invariant.

proof fn copy_in_transit_is_protected(world: World, handoff: Handoff) {
  require world.is_consistent() and world.keeps_copies_good() and world.is_in_transit(handoff)
  require not world.is_at_risk(handoff.reference)
  claim world.needs(handoff.from, handoff.reference)
  claim if world.trackers.get(handoff.to) is some(recipient) { not recipient.refuses(handoff) }

  sender_needs_reference(world, handoff)
}

proof fn copy_in_transit_is_good(world: World, handoff: Handoff) {
  require world.is_consistent() and world.keeps_copies_good() and world.is_in_transit(handoff)
  require not world.is_at_risk(handoff.reference)
  claim if world.trackers.get(handoff.to) is some(recipient) { recipient.accepts(handoff) }
  claim world.reported_dead.has(handoff.reference.owner) or world.is_alive(handoff.reference)

  copy_in_transit_is_protected(world, handoff)
  if not world.reported_dead.has(handoff.reference.owner) {
    needed_object_is_alive(world, handoff.from, handoff.reference)
  }
}

// Every step keeps the invariant.

spec fn fits_copies(
  was: Tracker,
  now: Tracker,
  call: Call,
  effects: Effects,
  sent: Handoff?,
) -> Bool {
  remoterefs.spends_copies_as_asked(was, now, cause_of(call))
    and (if sent is some(handoff) {
      handoff.from == now.process and now.has_numbered(handoff) and not was.has_numbered(handoff)
    })
    and (every handoff: Handoff {
      if now.protects(handoff) { was.protects(handoff) or sent == handoff }
    })
    and every message in effects.messages {
      match message.body {
        :inquire(handoff) => now.protects(handoff)
        :recall(handoff) =>
          now.protects(handoff) and (now.has_recalled(handoff) or call == :recall_copy(handoff))
        else => true
      }
    }
}

spec fn is_copy_step(was: World, now: World, step: Step, effects: Effects, sent: Handoff?) -> Bool {
  before = was.trackers.get(step.process) else return false
  after = now.trackers.get(step.process) else return false
  is_step(was, now, step)
    and was.keeps_copies_good()
    and fits_copies(before, after, step.call, effects, sent)
    and (every message in now.messages {
      was.messages.has(message) or effects.messages.has(message)
    })
    and every handoff: Handoff {
      now.copies.has(handoff) == (was.copies.has(handoff) or sent == handoff)
        and now.recalled.has(handoff)
          == (was.recalled.has(handoff) or step.call == :recall_copy(handoff))
    }
}

proof fn belief_is_explained(
  was: World,
  now: World,
  step: Step,
  effects: Effects,
  sent: Handoff?,
  process: ProcessId,
  handoff: Handoff,
) {
  require is_copy_step(was, now, step, effects, sent) and now.trackers.has(process)
  claim now.explains(now.trackers[process], handoff)

  prove was.explains(was.trackers[process], handoff)

  risk_remains(was, now, step, handoff.reference)
  if was.is_in_transit(handoff) and not was.is_at_risk(handoff.reference) {
    copy_in_transit_is_good(was, handoff)
  }

  caller = was.trackers[step.process]
  if not caller.is_retiring() and caller.copy_spent_by(cause_of(step.call)) is some(spent) {
    prove was.copies.has(spent) and was.has_numbered(spent)
  }
}

proof fn copies_stay_good(was: World, now: World, step: Step, effects: Effects, sent: Handoff?) {
  require is_copy_step(was, now, step, effects, sent)
  claim now.keeps_copies_good()

  prove every process, tracker in now.trackers {
    every handoff: Handoff { now.explains(tracker, handoff) }
  } by {
    belief_is_explained(was, now, step, effects, sent, process, handoff)
  }
}

proof fn start_keeps_copies_good(was: World, now: World, process: ProcessId) {
  require was.keeps_copies_good() and is_start(was, now, process)
  claim now.keeps_copies_good()
}
