// What follows from having finished.

part of remoterefs

internal proof fn stays_finished(was: Tracker, now: Tracker, cause: Cause) {
  require was.has_finished() and now.is_tidy() and cause is not :handoff(_)
  require changes_safely(was, now, cause) and accounts_for_drops(was, now, cause)
  claim now.has_finished()

  prove every reference: Reference { not now.is_alive(reference) }
  prove every reference: Reference { not now.needs(reference) }
  prove every reference: Reference { not now.leaving.has(reference) } by {
    prove not now.waits_in_vain(reference) and not was.owes_drop(reference, 1)
  }
}
