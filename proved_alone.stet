// The rules that are proved for several calls of one tracker alone. Unlike `run`, these assume
// nothing about the other processes.

part of proved

// An owner hears of a drop, and then gets any calls at all, even forged ones.
pub fn run_after_drop(
  edit owner: Tracker,
  reference: Reference,
  holder: ProcessId,
  dropped: Serial,
  calls: [Call],
) {
  proved require owner.has_exported(reference) and holder != owner.process

  // A stale registration never undoes a drop. Only a newer one can list a live holder again.
  claim succeeds
  claim if owner.listed_number(reference, holder) is some(number) {
    number > dropped or owner.knows_dead(holder)
  }

  _ = owner.receive(Message {
    from: holder,
    to: owner.process,
    body: :unregister(reference, dropped),
  })

  for call in calls {
    invariant owner.is_stale(reference, holder, dropped)

    _ = make_call(edit owner, call) catch _ { continue }
  }
}

// A finished process stays finished, whatever calls it gets.
pub fn run_after_finishing(edit tracker: Tracker, calls: [Call]) {
  proved require tracker.has_finished() and tracker.is_tidy()
  claim tracker.has_finished()

  for call in calls {
    spec before = tracker
    _ = make_call(edit tracker, call) catch _ { continue }
    proof remoterefs.stays_finished(before, tracker, cause_of(call))
  }
}

pub data Retries { limited: Effects, full: Effects }

// The same tracker retries with a limit and without one.
pub fn retry_both_ways(tracker: Tracker, limit: Int) -> Retries {
  proved require limit >= 1
  claim succeeds and result.limited.released == result.full.released
  claim succeeds and result.limited.void == result.full.void
  claim succeeds and every message in result.limited.messages { result.full.messages.has(message) }
  claim succeeds and every message in result.full.messages {
    result.limited.messages.has(message) or result.limited.messages.size == limit
  }

  claim succeeds and result.limited.messages.is_empty() == result.full.messages.is_empty()

  var first = copy tracker, second = copy tracker
  limited = first.retry_up_to(limit)
  full = second.retry()
  prove every message: Message { first.awaits(message) == second.awaits(message) }

  // These keep the proof quick.
  prove if limited.messages.first() is some(message) { full.messages.has(message) }
  prove if full.messages.first() is some(message) {
    limited.messages.has(message) or limited.messages.size == limit
  }

  Retries { limited, full }
}

// A question is in line, and the tracker gets any calls at all, even forged ones. Returns the sum
// of the limits of the retries that pass it over, until one asks it or finds that it's closed.
pub fn run_until_asked(edit tracker: Tracker, question: Message, calls: [Call]) -> Int {
  proved require tracker.place_of(question) is not none

  // It only waits for those that were ahead of it, however many new ones come.
  claim (old tracker).place_of(question) is some(place) and result <= place

  var total = 0
  for call in calls {
    invariant (old tracker).place_of(question) is some(first)
      and tracker.place_of(question) is some(place)
      and 0 <= total <= first - place

    (effects, _) = make_call(edit tracker, call) catch _ { continue }
    :retry_up_to(limit) = call else continue
    if effects.messages.has(question) or tracker.place_of(question) is none { break }
    total += limit
  }

  total
}
