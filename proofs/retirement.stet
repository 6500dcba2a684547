// Why a retiring process finishes, and why nothing depends on it then.
//
// A finished process has released all its objects, and owes no drop and no protection. The other
// invariants say that whoever depends on a process is owed one of those.

part of proved

spec fn World.only_fences_off_the_dead(self) -> Bool {
  if @reports.is_empty() {
    every _, tracker in @trackers { tracker.has_all_fences() }
  }
}

// What follows from the invariants.

proof fn finished_owner_is_unneeded(world: World, process: ProcessId, reference: Reference) {
  require world.is_consistent() and world.is_accounted_for() and world.voids_nothing_good()
  require not world.is_spoiled(reference)
  claim if world.has_finished(reference.owner) { not world.needs(process, reference) }

  prove world.accounts_for_borrower(process, reference)

  if world.has_finished(reference.owner) and world.needs(process, reference) {
    prove world.released.has(reference)
  }
}

proof fn true_report_is_believed(world: World, reader: ProcessId, process: ProcessId) {
  require world.is_consistent() and world.is_accounted_for() and world.keeps_copies_good()
  require world.trackers.has(reader) and not world.reported_dead.has(reader)
  require world.has_finished(process) and process != reader
  claim world.trackers[reader].believes_retired([process])

  tracker = world.trackers[reader]
  if tracker.knows_dead(process) { return }
  prove every reference: Reference { not tracker.lists(reference, process, 1) } by {
    prove world.accounts_for_borrower(process, reference)
  }

  prove every handoff: Handoff {
    if tracker.waits_on(handoff) { handoff.from != process }
  } by {
    prove world.explains(tracker, handoff)
    prove world.is_covered(handoff)
  }
}

proof fn unfinished_process_has_borrower(world: World, process: ProcessId) {
  require world.is_consistent()
    and world.is_accounted_for()
    and world.has_settled_all_objects(process)
  require world.retiring.has(process) and not world.has_finished(process)
  claim world.has_borrower(process)

  tracker = world.trackers[process]
  prove not world.reported_dead.has(process)
  prove every reference: Reference {
    if tracker.is_alive(reference) { world.has_borrower(process) }
  } by {
    prove reference.owner == process
    unreleased_object_is_held(world, reference)
  }
}

// Every step keeps the invariant.

proof fn only_a_death_opens_a_fence(was: World, now: World, step: Step) {
  require is_step(was, now, step) and was.only_fences_off_the_dead()
  require now.reports.is_empty()
    == (was.reports.is_empty() and step.call is not :report_deaths(_, _))
  claim now.only_fences_off_the_dead()
}
