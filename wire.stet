// The values that travel between processes.

import bytes { Bytes }
import json { Json }

// Names one run of one process. A process that restarts needs a new id, since its numbers start
// again and its peers remember the old ones.
pub type ProcessId = distinct Int

// A process numbers its objects, its registrations and its copies, and never reuses a number.
pub type Serial = Int where it >= 1

// At a billion numbers a second, they last for 292 years.
pub fn serial_after(number: Serial) -> Serial {
  number.checked_add(1) else panic("a process has used 2^63 serial numbers")
}

// Names one exported object. It's only a name: storing one doesn't keep the object alive.
pub data Reference { owner: ProcessId, object: Serial }

pub Reference is Json, Bytes

pub Reference is Shown {
  fn text(self) -> Text { "object {@object} of process {@owner}" }
}

// One copy of a reference, on its way to a process. Send it inside a message of your own.
pub data Handoff {
  reference: Reference,
  from: ProcessId,
  to: ProcessId,
  // Counts the copies between these two processes, so that a repeat can be recognized.
  number: Serial,
}

pub Handoff is Json, Bytes

// Control traffic. Deliver it to the tracker of the process `to`.
pub data Message { from: ProcessId, to: ProcessId, body: Body }

pub Message is Json, Bytes

// Questions, each followed by its answers. A registration has two that are possible, and the two
// questions about a copy share one. Retries repeat a question until an answer arrives.
pub type Body =
  // A holder asks the owner to list it under this number.
  | register(Reference, Serial)
  | registered(Reference, Serial)
  // The owner's answer instead, if it has released the object. That's final, so it needs no number.
  | gone(Reference)
  // A holder asks the owner to end the registration with this number.
  | unregister(Reference, Serial)
  | unregistered(Reference, Serial)
  // A sender asks whether it may stop protecting a copy. The recipient also answers unasked. A
  // recall adds that the copy is to be refused if it hasn't arrived yet.
  | inquire(Handoff)
  | recall(Handoff)
  | settled(Handoff)
  // One survivor asks another to say when it no longer depends on this dead process's protection.
  | fence(ProcessId)
  | fenced(ProcessId)
