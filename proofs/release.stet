// Why an object that nobody holds has been released, once the messages have settled.
//
// An owner only lists a process that still owes it a drop. The debt only ends when the owner has
// confirmed that drop, and from then on the registration is stale. A process that's quiet and holds
// nothing owes nothing, so it isn't listed, and an object with no holders has been released.

part of proved

spec fn World.is_accounted_for(self) -> Bool {
  (every _, tracker in @trackers { tracker.is_tidy() })
    and (every message in @messages { @accounts_for_message(message) })
    and (every handoff in @copies { @has_exported(handoff.reference) })
    and every reference: Reference {
      every process: ProcessId { @accounts_for_borrower(process, reference) }
    }
}

spec fn World.accounts_for_message(self, message: Message) -> Bool {
  remoterefs.has_say(message) and match message.body {
    :inquire(handoff) | :recall(handoff) => message.to == handoff.to
    :register(reference, number) => if @may_borrow(message.from, reference) {
      @owes_drop(message.from, reference, number) or @is_stale(message.from, reference, number)
    }
    :unregister(reference, _) => message.to == reference.owner
      and if @may_borrow(message.from, reference) { @has_exported(reference) }
    :unregistered(reference, number) => if @may_borrow(message.to, reference) {
      @is_stale(message.to, reference, number)
    }
    else => true
  }
}

spec fn World.accounts_for_borrower(self, process: ProcessId, reference: Reference) -> Bool {
  (if @owes_drop(process, reference, 1) { @has_exported(reference) })
    and if @may_borrow(process, reference) and @trackers.get(reference.owner) is some(owner) {
      (if owner.listed_number(reference, process) is some(number) {
        @owes_drop(process, reference, number)
      })
        and every number: Serial {
          if owner.has_ended(reference, process, number) {
            @trackers.get(process) is some(borrower) and borrower.has_left(reference, number)
          }
        }
    }
}

// Whether the owner is live, and takes this other process to be so too.
spec fn World.may_borrow(self, process: ProcessId, reference: Reference) -> Bool {
  process != reference.owner
    and not (@trackers.get(reference.owner) is some(owner) and owner.knows_dead(process))
    and not @reported_dead.has(reference.owner)
}

spec fn World.owes_drop(self, process: ProcessId, reference: Reference, number: Serial) -> Bool {
  @trackers.get(process) is some(borrower) and borrower.owes_drop(reference, number)
}

spec fn World.is_stale(self, process: ProcessId, reference: Reference, number: Serial) -> Bool {
  @trackers.get(reference.owner) is some(owner) and owner.is_stale(reference, process, number)
}

// What follows from the invariant.

proof fn settled_list_is_exact(world: World, process: ProcessId, reference: Reference) {
  require world.is_consistent() and world.is_accounted_for() and world.has_settled_object(reference)
  claim world.trackers[reference.owner].lists(reference, process, 1)
    == (world.is_held_by(process, reference) and not world.released.has(reference))
  claim if world.is_held_by(process, reference) and world.released.has(reference) {
    world.notices.has(Notice { process, reference })
  }

  prove not world.reported_dead.has(reference.owner)
  prove world.accounts_for_borrower(process, reference)

  if world.reported_dead.has(process) {
    prove world.trackers[reference.owner].lists_no_dead(reference)
  } else if world.trackers.get(process) is some(tracker) {
    prove tracker.is_quiet_about(reference)
      and not tracker.keeps_unused(reference)
      and not tracker.lists_itself_in_vain(reference)
    if tracker.needs(reference) {
      prove tracker.confirmed(reference) is some(number)
        and (world.is_excused(process, reference) or world.honors(reference, process, number))
    }
  }
}

proof fn unreleased_object_is_held(world: World, reference: Reference) {
  require world.is_consistent() and world.is_accounted_for() and world.has_settled_object(reference)
  require not world.released.has(reference)
  claim any process: ProcessId { world.is_held_by(process, reference) }

  remoterefs.live_object_has_holder(world.trackers[reference.owner], reference)
  prove every process: ProcessId {
    if world.trackers[reference.owner].lists(reference, process, 1) {
      world.is_held_by(process, reference)
    }
  } by {
    settled_list_is_exact(world, process, reference)
  }
}

proof fn registration_is_answered(world: World, process: ProcessId, question: Message) {
  require world.is_consistent() and world.is_accounted_for()
  require world.trackers.get(process) is some(tracker) and tracker.awaits(question)
  require not world.reported_dead.has(process) and not world.reported_dead.has(question.to)
  claim if question.body is :register(_, _) {
    world.trackers.get(question.to) is some(owner) and owner.must_answer(question)
  }

  if question.body is :register(reference, _) {
    prove world.accounts_for_borrower(process, reference)
  }
}

// Every step keeps the invariant.

spec fn is_accounted_step(was: World, now: World, step: Step) -> Bool {
  before = was.trackers.get(step.process) else return false
  after = now.trackers.get(step.process) else return false
  is_step(was, now, step)
    and was.is_accounted_for()
    and after.is_tidy()
    and remoterefs.remembers_drops(before, after)
    and remoterefs.accounts_for_drops(before, after, cause_of(step.call))
    and every message in now.messages {
      was.messages.has(message) or after.stands_by(message, cause_of(step.call))
    }
}

proof fn debt_is_kept(
  was: World,
  now: World,
  step: Step,
  process: ProcessId,
  reference: Reference,
  number: Serial,
) {
  require is_accounted_step(was, now, step)
  claim if was.is_stale(process, reference, number) { now.is_stale(process, reference, number) }
  claim if now.may_borrow(process, reference) and was.owes_drop(process, reference, number) {
    now.owes_drop(process, reference, number) or now.is_stale(process, reference, number)
  }

  if step.call is :receive(message) { prove was.accounts_for_message(message) }
}

proof fn message_is_accounted_for(was: World, now: World, step: Step, message: Message) {
  require is_accounted_step(was, now, step) and now.messages.has(message)
  claim now.accounts_for_message(message)

  if was.messages.has(message) {
    old_message_is_accounted_for(was, now, step, message)
  } else {
    if step.call is :receive(question) { prove was.accounts_for_message(question) }
    if message.body is :unregister(reference, _) {
      debt_is_for_real_object(was, now, step, message.from, reference)
    }
  }
}

proof fn old_message_is_accounted_for(was: World, now: World, step: Step, message: Message) {
  require is_accounted_step(was, now, step) and was.messages.has(message)
  claim now.accounts_for_message(message)

  prove was.accounts_for_message(message)

  if message.body is :register(reference, number) {
    debt_is_kept(was, now, step, message.from, reference, number)
  }
}

proof fn debt_is_for_real_object(
  was: World,
  now: World,
  step: Step,
  process: ProcessId,
  reference: Reference,
) {
  require is_accounted_step(was, now, step)
  claim if now.owes_drop(process, reference, 1) { now.has_exported(reference) }

  prove was.accounts_for_borrower(process, reference)
}

proof fn borrower_is_accounted_for(
  was: World,
  now: World,
  step: Step,
  process: ProcessId,
  reference: Reference,
) {
  require is_accounted_step(was, now, step)
  claim now.accounts_for_borrower(process, reference)

  prove was.accounts_for_borrower(process, reference)

  debt_is_for_real_object(was, now, step, process, reference)
  if step.call is :receive(message) {
    prove was.is_true(message) and was.accounts_for_message(message)
  }

  if now.trackers.get(reference.owner) is some(owner)
      and owner.listed_number(reference, process) is some(number) {
    debt_is_kept(was, now, step, process, reference, number)
  }
}

proof fn stays_accounted_for(was: World, now: World, step: Step) {
  require is_accounted_step(was, now, step)
  claim now.is_accounted_for()

  prove every message in now.messages { now.accounts_for_message(message) } by {
    message_is_accounted_for(was, now, step, message)
  }

  prove every handoff in now.copies { now.has_exported(handoff.reference) } by {
    debt_is_for_real_object(was, now, step, handoff.from, handoff.reference)
  }

  prove every reference: Reference {
    every process: ProcessId { now.accounts_for_borrower(process, reference) }
  } by {
    borrower_is_accounted_for(was, now, step, process, reference)
  }
}

proof fn start_is_accounted_for(was: World, now: World, process: ProcessId) {
  require was.is_accounted_for() and is_start(was, now, process) and now.trackers[process].is_tidy()
  claim now.is_accounted_for()

  prove every reference: Reference {
    every other: ProcessId { now.accounts_for_borrower(other, reference) }
  }
}
