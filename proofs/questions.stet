// What follows from being tidy, mainly that a tracker with nothing to ask is waiting for nothing.

part of remoterefs

proof fn is_quiet_if_silent(tracker: Tracker, questions: [Message]) {
  require tracker.is_tidy() and tracker.has_taken_own_fences()
  require every message: Message { questions.has(message) == tracker.awaits(message) }
  claim questions.is_empty() == tracker.is_quiet()

  if questions.is_empty() {
    prove every reference: Reference { tracker.is_quiet_about(reference) } by {
      asks_about_own_place(tracker, reference)
      asks_for_fences(tracker)
      asks_about_copies(tracker, reference)
    }
  } else {
    prove tracker.awaits(questions[0])
  }
}

spec fn Tracker.has_nothing_to_ask(self) -> Bool {
  @is_tidy() and every message: Message { not @awaits(message) }
}

spec fn Tracker.asks(self, to: ProcessId, body: Body) -> Bool {
  @awaits(Message { from: @process, to, body })
}

proof fn asks_about_own_place(tracker: Tracker, reference: Reference) {
  require tracker.has_nothing_to_ask()
  claim not tracker.received.is_registering(reference) and not tracker.leaving.has(reference)

  prove not tracker.waits_in_vain(reference)

  if tracker.source(reference) is some(handoff) {
    prove handoff.reference == reference and tracker.waits_on(handoff)
  }

  if tracker.holdings.get(reference) is some(holding) {
    prove not tracker.asks(reference.owner, :register(reference, holding.registration))
  }

  if tracker.leaving.get(reference) is some(number) {
    prove not tracker.asks(reference.owner, :unregister(reference, number))
  }
}

proof fn asks_for_fences(tracker: Tracker) {
  require tracker.has_nothing_to_ask() and tracker.has_taken_own_fences()
  claim tracker.deaths.has_all_fences()

  prove every reference: Reference { not tracker.received.is_registering(reference) } by {
    asks_about_own_place(tracker, reference)
  }

  if tracker.deaths.first_awaited() is some(fence) {
    prove not tracker.asks(fence.survivor, :fence(fence.dead))
  }
}

proof fn asks_about_copies(tracker: Tracker, reference: Reference) {
  require tracker.has_nothing_to_ask() and tracker.deaths.has_all_fences()
  claim not tracker.sent.has_copy_of(reference)

  if tracker.sent.copies_of(reference).first() is some(handoff) {
    prove not tracker.asks(handoff.to, :inquire(handoff))
      and not tracker.asks(handoff.to, :recall(handoff))
  }
}

internal proof fn live_object_has_holder(tracker: Tracker, reference: Reference) {
  require tracker.is_tidy() and tracker.is_alive(reference)
  claim any holder: ProcessId { tracker.lists(reference, holder, 1) }

  prove not tracker.keeps_unheld(reference)
}
