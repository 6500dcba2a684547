# Notes

## Open questions
- SPEC.md doesn't say what the network may do. The package assumes the worst: copies and control messages may be lost, repeated, delayed and reordered, though not forged.
- SPEC.md speaks of a "live process", but doesn't say who finds out that one has died. The package never guesses: the user reports deaths, and until then a dead process keeps its objects alive.
- Is a copy still "in transit" when it can no longer be accepted? The package says no. A copy that was recalled, or whose sender was reported dead, stops keeping its object alive, but only once its recipient is sure to refuse it. So does a copy whose recipient was reported dead.
- SPEC.md doesn't say how a process joins. One that starts after a death may be sent a copy that only the dead process knew of, so no tracker can protect it or know to refuse it. Rules 1 and 2 therefore rest on the user, who either names that process in every report of the death, or tells it of the death before its first `receive_copy`. The alternative is that no copy can be used until its owner has answered, which would cost each first copy a round trip.
- Should a broken rule about joining be reported? Today it isn't, and it spreads. The owner ignores a registration for a released object, so the process that took the copy asks for good, as does any that it hands the copy on to. If the first then dies, the second never answers for that death, and no death frees anything while it lives. The alternative is a new message by which an owner says "released", and a new effect that tells the user that a hold is void.
- Does rule 3 have to hold while processes keep dying? Today what the dead were keeping alive is only freed at a moment when the questions about every death have been answered. If a new death is always reported before then, nothing of theirs is freed until a lull, even with no message lost. The alternative is to free each death's share once it and all that it depends on have been answered for, which needs more state and a new proof.

## Rules that must always hold
1. An object is never released while a live process holds it.
2. An object is never released while a copy of its reference is in transit.
3. Once every holder has dropped an object and the messages have settled, it is released.
4. No object is released twice.
5. A stale drop never cancels a newer registration, and a stale registration never undoes a drop.

## Other rules
- An owner is among an object's holders while it holds the object or protects a copy of it. It can `hold` an object again after dropping it, until that's released.
- A recipient that hasn't registered yet isn't in `holders`. The process that protects its copy is.
- Only the owner can ask for `holders`. A released object has none, and its reference is never used again.
- A process may send a copy to itself. The messages about that copy are then addressed to itself too.
- Recalling a copy that has already been accepted does nothing to its recipient's hold.
- A recall that reaches its recipient while that is still registering for the same reference is only answered after a `retry`, unless the copy had arrived.
- A report of a death is final. From then on that process's messages are ignored, and copies to and from it are refused. Reporting it to the same tracker again adds no survivors to wait for, and repeats no question.
- While any survivor hasn't answered, nothing that a dead process was keeping alive is released. Other objects are released as usual. A survivor that's named before it starts is waited for too, until it answers or is reported dead.
- When an owner dies, its objects are never reported released. References to them can still be copied and dropped.
