// A random run's own record of what has happened, and what follows from it. The books never look at
// a tracker.

import remoterefs { Effects, Handoff, Message, ProcessId, Reference }

pub data Hold { process: ProcessId, reference: Reference }

// A process was told that a reference is void.
pub data Notice { process: ProcessId, reference: Reference }

// The reports of a death left out a process that takes copies without waiting to be told.
pub data Mistake { left_out: ProcessId, dead: ProcessId }

pub data Books {
  // The processes that have died or exited. One that hasn't started is alive.
  departed: Set<ProcessId> = Set(),
  retiring: Set<ProcessId> = Set(),
  mistakes: Set<Mistake> = Set(),
  exported: List<Reference> = [],
  holds: List<Hold> = [],
  copies: List<Handoff> = [],
  accepted: Set<Handoff> = Set(),
  // The copies that were recalled, or asked about at an owner that had released the object.
  given_up: Set<Handoff> = Set(),
  said: Statements = Statements {},
}

// What the trackers have said so far, which the checks hold them to.
pub data Statements {
  messages: Set<Message> = Set(),
  released: Set<Reference> = Set(),
  notices: Set<Notice> = Set(),
  // A process stays here after its exit.
  finished: Set<ProcessId> = Set(),
  // The registration that was open, or began, when each copy was accepted.
  registrations: Map<Handoff, Message> = Map(),
}

pub fn Books.record_export(edit self, reference: Reference) {
  @exported.push(reference)
  @holds.push(Hold { process: reference.owner, reference })
}

pub fn Books.record_acceptance(edit self, handoff: Handoff, registration: Message?) {
  @accepted.add(handoff)
  @holds.push(Hold { process: handoff.to, reference: handoff.reference })
  if registration is some(message) { @said.registrations[handoff] = message }
}

// To an owner that has released the object, a question about a copy is as good as a recall.
pub fn Books.record_question(edit self, handoff: Handoff) {
  if handoff.to == handoff.reference.owner and @is_released(handoff.reference) {
    @given_up.add(handoff)
  }
}

pub fn Books.record_retiring(edit self, process: ProcessId) {
  @retiring.add(process)
  @holds.retain(hold => hold.process != process)
}

pub fn Books.record_departure(edit self, process: ProcessId) {
  @departed.add(process)
  @holds.retain(hold => hold.process != process)
}

pub fn Books.record_effects(edit self, process: ProcessId, effects: Effects) {
  @said.messages.extend(effects.messages)
  @said.released.extend(effects.released)
  for reference in effects.void { @said.notices.add(Notice { process, reference }) }
}

pub fn Books.is_alive(self, process: ProcessId) -> Bool { not @departed.has(process) }

pub fn Books.is_released(self, reference: Reference) -> Bool { @said.released.has(reference) }

pub fn Books.is_in_transit(self, handoff: Handoff) -> Bool {
  @is_alive(handoff.from)
    and @is_alive(handoff.to)
    and not @accepted.has(handoff)
    and not @given_up.has(handoff)
    and not @retiring.has(handoff.to)
}

pub fn Books.copies_in_transit(self) -> List<Handoff> {
  @copies.filter(handoff => @is_in_transit(handoff))
}

// Whether it's a mistake in joining to accept this copy.
pub fn Books.puts_at_risk(self, handoff: Handoff) -> Bool {
  @mistakes.has(Mistake { left_out: handoff.to, dead: handoff.from })
}

// Only these objects may be released early.
pub fn Books.is_at_risk(self, reference: Reference) -> Bool {
  @accepted.any(handoff => handoff.reference == reference and @puts_at_risk(handoff))
}

pub fn Books.awaited_once_settled(self, process: ProcessId) -> List<ProcessId> {
  var awaited = Set<ProcessId>()
  for hold in @holds {
    if hold.reference.owner == process and not @is_released(hold.reference) {
      awaited.add(hold.process)
    }
  }

  in_transit = @copies_in_transit()
  for handoff in in_transit {
    if handoff.reference.owner == process and not @is_released(handoff.reference) {
      awaited.add(handoff.from)
    }
  }

  awaited.swap_remove(process)
  for handoff in in_transit {
    if handoff.from == process { awaited.add(handoff.to) }
  }

  awaited.keys().sorted()
}

// Whether a process is, for all that has been sent, no concern of one that's retiring.
pub fn Books.is_bystander(self, process: ProcessId, worker: ProcessId) -> Bool {
  process != worker
    and not @copies.any(
      handoff => (handoff.to == process
          and (handoff.from == worker or handoff.reference.owner == worker))
        or (handoff.to == worker and handoff.reference.owner == process)
    )
}
