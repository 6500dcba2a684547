// The sender's side of a copy.

import ./by_process { ByProcess }
import ./wire { Handoff, ProcessId, Reference, Serial }

// The copies that a process has sent, and still has to protect by staying registered.
pub type SentCopies {
  next_numbers: Map<ProcessId, Serial>,
  protected: Map<Reference, Set<Handoff>>,
  // The same copies, so that a report of a retirement needn't go through them all.
  by_recipient: ByProcess<Handoff>,
  // The protected copies that the user has given up on.
  recalled: Set<Handoff>,
}
  claim every reference, copies in @protected {
    not copies.is_empty() and every handoff in copies { handoff.reference == reference }
  }
  claim every handoff: Handoff {
    if is_among(@protected, handoff) { @by_recipient.has(handoff.to, handoff) }
  }
  claim every process: ProcessId {
    every handoff: Handoff {
      if @by_recipient.has(process, handoff) { handoff.to == process }
    }
  }

pub fn SentCopies.new() -> SentCopies {
  SentCopies { next_numbers: Map(), protected: Map(), by_recipient: ByProcess(), recalled: Set() }
}

// Whether this number has been given to a copy for the same recipient.
pub spec fn SentCopies.has_numbered(self, handoff: Handoff) -> Bool {
  handoff.number < (@next_numbers.get(handoff.to) else 1)
}

// Numbers a new copy, and starts to protect it.
pub fn SentCopies.add(edit self, reference: Reference, from: ProcessId, to: ProcessId) -> Handoff {
  claim result.reference == reference and result.from == from and result.to == to
  claim @has_numbered(result) and not (old self).has_numbered(result)
  claim every other: Handoff {
    @is_recalled(other) == (old self).is_recalled(other)
      and if (old self).has_numbered(other) { @has_numbered(other) }
  }

  claim every other: Handoff { @has(other) == (other == result or (old self).has(other)) }
  claim every other: Reference {
    @has_copy_of(other) == (other == reference or (old self).has_copy_of(other))
  }

  number = @next_numbers.get(to) else 1
  @next_numbers[to] = wire.serial_after(number)
  handoff = Handoff { reference, from, to, number }
  @protected.get_or_insert(reference, Set()).add(handoff)
  @by_recipient.add(to, handoff)
  handoff
}

// Stops protecting a copy, if it's still protected.
pub fn SentCopies.remove(edit self, handoff: Handoff) {
  claim every other: Handoff { @has(other) == (other != handoff and (old self).has(other)) }
  claim every other: Handoff {
    @has_numbered(other) == (old self).has_numbered(other)
      and if @is_recalled(other) { (old self).is_recalled(other) }
  }

  claim every other: Reference {
    if @has_copy_of(other) { (old self).has_copy_of(other) }
  }

  edit copies = @protected.get(handoff.reference) else return
  if not copies.swap_remove(handoff) { return }
  @recalled.swap_remove(handoff)
  if copies.is_empty() { @protected.swap_remove(handoff.reference) }
  @by_recipient.outdate_one(handoff.to, other => is_among(@protected, other))
}

pub fn SentCopies.mark_recalled(edit self, handoff: Handoff) { @recalled.add(handoff) }

pub fn SentCopies.is_recalled(self, handoff: Handoff) -> Bool { @recalled.has(handoff) }

pub fn SentCopies.has(self, handoff: Handoff) -> Bool { is_among(@protected, handoff) }

fn is_among(protected: Map<Reference, Set<Handoff>>, handoff: Handoff) -> Bool {
  protected.get(handoff.reference) is some(copies) and copies.has(handoff)
}

pub fn SentCopies.has_copy_of(self, reference: Reference) -> Bool { @protected.has(reference) }

pub fn SentCopies.copies_of(self, reference: Reference) -> List<Handoff> {
  copies = @protected.get(reference) else return []
  copies.keys().sorted_by(handoff => (handoff.to, handoff.number))
}

pub fn SentCopies.copies_to(self, recipients: [ProcessId]) -> List<Handoff> {
  claim every handoff: Handoff {
    result.has(handoff) == (recipients.has(handoff.to) and @has(handoff))
  }

  recipients.flat_map(to => @by_recipient.of(to)).filter(handoff => @has(handoff))
}

pub fn SentCopies.all(self) -> List<Handoff> {
  claim every handoff: Handoff { result.has(handoff) == @has(handoff) }

  var all = List<Handoff>()
  for _, copies in @protected {
    invariant every handoff: Handoff {
      all.has(handoff) == (@has(handoff) and not _rest.has(handoff.reference))
    }

    all.append(copies.keys())
  }

  all
}
