// What follows from having finished.

part of remoterefs

internal proof fn stays_finished(was: Tracker, now: Tracker, cause: Cause) {
  require was.has_finished() and now.is_tidy() and cause is not :handoff(_)
  require changes_safely(was, now, cause) and accounts_for_drops(was, now, cause)
  claim now.has_finished()

  prove every reference: Reference { not now.is_alive(reference) }
  prove every reference: Reference { not now.needs(reference) }
  prove every reference: Reference { not now.leaving.has(reference) }
}

proof fn finishes_when_waiting_for_nobody(tracker: Tracker) {
  require tracker.is_tidy() and tracker.is_retiring()
  claim tracker.has_finished() == every process: ProcessId { not tracker.waits_for(process) }

  if every process: ProcessId { not tracker.waits_for(process) } {
    prove every reference: Reference { tracker.is_quiet_about(reference) } by {
      prove not tracker.waits_for(reference.owner)
      if tracker.sent.copies_of(reference).first() is some(handoff) {
        prove not tracker.waits_for(handoff.to)
      }
    }

    prove every reference: Reference { not tracker.is_alive(reference) } by {
      if tracker.is_alive(reference) { live_object_has_holder(tracker, reference) }
    }
  }
}
