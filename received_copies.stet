// The recipient's side of a copy.

import ./seen_numbers { SeenNumbers }
import ./wire { Handoff, ProcessId, Reference }

// The copies that a process has received.
pub type ReceivedCopies {
  // Each sender's copies that can't be accepted any more. A repeat has to be refused, since nobody
  // protects it and its object may be gone.
  spent: Map<ProcessId, SeenNumbers>,
  // The accepted copies whose senders have to wait until the owner confirms a registration.
  waiting: Map<Reference, List<Handoff>>,
  // The same copies, so that a question about one, or about a death, needn't go through them all.
  waiting_from: Map<ProcessId, Set<Handoff>>,
}
  claim every reference, copies in @waiting {
    not copies.is_empty() and every handoff in copies { handoff.reference == reference }
  }
  claim is_by_sender(@waiting_from)
  claim every handoff: Handoff {
    is_indexed(@waiting_from, handoff)
      == (@waiting.get(handoff.reference) is some(copies) and copies.has(handoff))
  }

spec fn is_by_sender(index: Map<ProcessId, Set<Handoff>>) -> Bool {
  every sender, copies in index {
    not copies.is_empty() and every handoff in copies { handoff.from == sender }
  }
}

fn is_indexed(index: Map<ProcessId, Set<Handoff>>, handoff: Handoff) -> Bool {
  index.get(handoff.from) is some(copies) and copies.has(handoff)
}

pub fn ReceivedCopies.new() -> ReceivedCopies {
  ReceivedCopies { spent: Map(), waiting: Map(), waiting_from: Map() }
}

pub fn ReceivedCopies.is_spent(self, handoff: Handoff) -> Bool {
  @spent.get(handoff.from) is some(numbers) and numbers.has(handoff.number)
}

pub fn ReceivedCopies.spend(edit self, handoff: Handoff) {
  claim identical(@waiting, old @waiting)
  claim every other: Handoff {
    @is_spent(other)
      == ((old self).is_spent(other)
        or (other.from == handoff.from and other.number == handoff.number))
  }

  @spent.get_or_insert(handoff.from, SeenNumbers()).add(handoff.number)
}

// Whether the owner has yet to confirm this process's registration.
pub fn ReceivedCopies.is_registering(self, reference: Reference) -> Bool { @waiting.has(reference) }

pub fn ReceivedCopies.registering(self) -> List<Reference> {
  claim every reference: Reference { result.has(reference) == @is_registering(reference) }
  claim every reference in result {
    @first_waiting(reference) is some(handoff)
      and handoff.reference == reference
      and @is_waiting(handoff)
  }

  @waiting.keys()
}

pub spec fn ReceivedCopies.is_waiting(self, handoff: Handoff) -> Bool {
  @waiting.get(handoff.reference) is some(copies) and copies.has(handoff)
}

// The copy that began a registration, until the owner confirms that.
pub spec fn ReceivedCopies.first_waiting(self, reference: Reference) -> Handoff? {
  (try @waiting.get(reference)).first()
}

pub fn ReceivedCopies.add_waiting(edit self, handoff: Handoff) {
  claim identical(@spent, old @spent)
  claim every other: Handoff {
    @is_waiting(other) == (other == handoff or (old self).is_waiting(other))
  }

  claim every reference: Reference {
    if reference == handoff.reference and not (old self).is_registering(reference) {
      @first_waiting(reference) == handoff
    } else {
      @first_waiting(reference) == (old self).first_waiting(reference)
    }
  }

  @waiting.get_or_insert(handoff.reference, []).push(handoff)
  @waiting_from.get_or_insert(handoff.from, Set()).add(handoff)
}

// Returns the copies that were waiting for the registration.
pub fn ReceivedCopies.finish_registering(edit self, reference: Reference) -> List<Handoff> {
  claim identical(@spent, old @spent)
  claim every handoff in result {
    handoff.reference == reference and (old self).is_waiting(handoff)
  }

  claim every other: Handoff {
    @is_waiting(other) == (other.reference != reference and (old self).is_waiting(other))
  }

  claim every other: Reference {
    @first_waiting(other) == if other == reference { none } else { (old self).first_waiting(other) }
  }

  copies = @waiting.swap_remove(reference) else return []
  for at, handoff in copies {
    invariant is_by_sender(@waiting_from)
    invariant every other: Handoff {
      is_indexed(@waiting_from, other)
        == (is_indexed(old @waiting_from, other) and not copies[..at].has(other))
    }

    edit from_sender = @waiting_from.get(handoff.from) else continue
    from_sender.swap_remove(handoff)
    if from_sender.is_empty() { @waiting_from.swap_remove(handoff.from) }
  }

  copies
}

// Whether a copy's sender may stop protecting it. A later registration for the same reference is
// covered by the copy that began that one.
pub fn ReceivedCopies.is_settled(self, handoff: Handoff) -> Bool {
  @is_spent(handoff) and not is_indexed(@waiting_from, handoff)
}

// Whether any accepted copy still depends on this sender's protection.
pub fn ReceivedCopies.relies_on(self, sender: ProcessId) -> Bool {
  claim result == any handoff: Handoff { @is_waiting(handoff) and handoff.from == sender }

  @waiting_from.has(sender)
}

// Frees the numbers of a sender whose copies will all be refused from now on.
pub fn ReceivedCopies.forget_sender(edit self, sender: ProcessId) {
  claim identical(@waiting, old @waiting)
  claim every other: Handoff {
    @is_spent(other) == (other.from != sender and (old self).is_spent(other))
  }

  @spent.swap_remove(sender)
}
