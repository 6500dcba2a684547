// The recipient's side of a copy.

import ./seen_numbers { SeenNumbers }
import ./wire { Handoff, ProcessId, Reference }

// The copies that a process has received.
pub type ReceivedCopies {
  // Each sender's copies that can't be accepted any more. A repeat has to be refused, since nobody
  // protects it and its object may be gone.
  spent: Map<ProcessId, SeenNumbers>,
  // The accepted copies whose senders have to wait until the owner confirms a registration.
  waiting: Map<Reference, List<Handoff>>,
}

pub fn ReceivedCopies.new() -> ReceivedCopies { ReceivedCopies { spent: Map(), waiting: Map() } }

pub fn ReceivedCopies.is_spent(self, handoff: Handoff) -> Bool {
  @spent.get(handoff.from) is some(numbers) and numbers.has(handoff.number)
}

pub fn ReceivedCopies.spend(edit self, handoff: Handoff) {
  @spent.get_or_insert(handoff.from, SeenNumbers()).add(handoff.number)
}

// Whether the owner has yet to confirm this process's registration.
pub fn ReceivedCopies.is_registering(self, reference: Reference) -> Bool { @waiting.has(reference) }

pub fn ReceivedCopies.registering(self) -> List<Reference> { @waiting.keys() }

pub fn ReceivedCopies.add_waiting(edit self, handoff: Handoff) {
  @waiting.get_or_insert(handoff.reference, []).push(handoff)
}

// Returns the copies that were waiting for the registration.
pub fn ReceivedCopies.finish_registering(edit self, reference: Reference) -> List<Handoff> {
  @waiting.swap_remove(reference) else []
}

// Whether a copy's sender may stop protecting it.
pub fn ReceivedCopies.is_settled(self, handoff: Handoff) -> Bool {
  @is_spent(handoff) and not @is_registering(handoff.reference)
}

// Whether any accepted copy still depends on this sender's protection.
pub fn ReceivedCopies.relies_on(self, sender: ProcessId) -> Bool {
  @waiting.any((_, copies) => copies.any(handoff => handoff.from == sender))
}

// Frees the numbers of a sender whose copies will all be refused from now on.
pub fn ReceivedCopies.forget_sender(edit self, sender: ProcessId) { @spent.swap_remove(sender) }
