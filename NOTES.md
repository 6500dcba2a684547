# Notes

## Open questions
- SPEC.md doesn't say what the network may do. The package assumes the worst: copies and control messages may be lost, repeated, delayed and reordered, though not forged.

## Rules that must always hold
1. An object is never released while a live process holds it.
2. An object is never released while a copy of its reference is in transit.
3. Once every holder has dropped an object and the messages have settled, it is released.
4. No object is released twice.
5. A stale drop never cancels a newer registration, and a stale registration never undoes a drop.
