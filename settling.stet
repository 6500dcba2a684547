// What each call of a Tracker does so that a dropped object is in fact released. None of this is
// compiled.

part of remoterefs

// Whether an owner knows that this registration is over.
internal spec fn Tracker.is_stale(
  self,
  reference: Reference,
  holder: ProcessId,
  number: Serial,
) -> Bool {
  @knows_dead(holder)
    or @release_count(reference) == 1
    or (@objects.get(reference) is some(list) and list.has_ended(holder, number))
}

internal spec fn remembers_drops(was: Tracker, now: Tracker) -> Bool {
  every reference: Reference {
    every holder: ProcessId {
      every number: Serial {
        if was.is_stale(reference, holder, number) { now.is_stale(reference, holder, number) }
      }
    }
  }
}

internal spec fn Tracker.listed_number(self, reference: Reference, holder: ProcessId) -> Serial? {
  (try @objects.get(reference)).number_of(holder)
}
