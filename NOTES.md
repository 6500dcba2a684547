# Notes

## Open questions
- SPEC.md doesn't say what the network may do. The package assumes the worst: copies and control messages may be lost, repeated, delayed and reordered, though not forged.
- SPEC.md speaks of a "live process", but doesn't say who finds out that one has died. The package never guesses: the user reports deaths, and until then a dead process keeps its objects alive.
- Is a copy still "in transit" when it can no longer be accepted? The package says no. A copy that was recalled, or whose sender was reported dead, stops keeping its object alive, but only once its recipient is sure to refuse it. So does a copy whose recipient was reported dead.

## Rules that must always hold
1. An object is never released while a live process holds it.
2. An object is never released while a copy of its reference is in transit.
3. Once every holder has dropped an object and the messages have settled, it is released.
4. No object is released twice.
5. A stale drop never cancels a newer registration, and a stale registration never undoes a drop.
