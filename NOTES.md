# Notes

## Open questions
- Should an owner answer about a copy of an object that it has released? It does, since it can't accept that copy, so its sender needn't recall it. That only comes up after a mistake in joining or a false report.

## Rules that must always hold
1. An object is never released while a live process holds it.
2. An object is never released while a copy of its reference is in transit.
3. Once every holder has dropped an object and the messages have settled, it is released.
4. No object is released twice.
5. A stale drop never cancels a newer registration, and a stale registration never undoes a drop.
6. A message from a process with no say in the matter changes nothing.
7. A reference is only called void if its object has been released, and never in a run that keeps README.md's terms.
8. However a process joined, once the messages have settled, every live holder of an object that a live owner released has been told, and that owner has released whatever no live process holds. They do settle, once each copy has been accepted or recalled, or its recipient is retiring.
9. A finished process stays finished, and nothing depends on it. Its exit never gets an object released that's still held or in transit, whatever deaths overlap it.
10. Once the messages have settled, a retiring process has finished, unless a live process holds one of its objects.
11. If nobody dies, a retirement never waits for a bystander.
12. A limited retry never returns more messages than its limit.
13. A limited retry returns no messages only when a retry without a limit would return none.
14. Limited retries never pass over an open question for good, whatever else goes unanswered. So the rules above hold for a user who only ever retries with a limit.
15. Later copies never put off the answer about an earlier one, and no answer comes while its copy still needs protecting.
16. A retiring process has finished just when it's waiting for nobody.
17. A survivor that's named while a death is open is waited for just as if the first report had named it.

They hold on these terms:
- The network may lose, repeat, delay and reorder copies and control messages, though not forge them.
- The user reports deaths. The package never guesses, so a dead process keeps its objects alive until then.
- The user never reports a running process as dead, or an unfinished one as retired. A late or missing report of a retirement may delay a release, but never causes an early one.
- A copy that's sure to be refused isn't in transit. One that was recalled, or whose sender was reported dead, stops keeping its object alive once its recipient is sure to refuse it. So does a copy whose recipient is retiring, or was reported dead.
- A copy can be used without a round trip. So rules 1 and 2 rest on the user, who either names a latecomer to every tracker while a death is open there, or tells it of the death before its first `receive_copy`. A report of a death may leave out a process that has finished.
- While deaths keep overlapping, what the dead held may wait for a lull before rule 3 frees it.

## Other rules
- An owner is among an object's holders while it holds the object or protects a copy of it. It can `hold` an object again after dropping it, until that's released.
- A recipient that hasn't registered yet isn't in `holders`. The process that protects its copy is.
- Only the owner can ask for `holders`. A released object has none, and its reference is never used again.
- A misdelivered message is refused as that, whoever sent it. Otherwise one from a process that's known to be dead is ignored, even if that had no say.
- A process may send a copy to itself. The messages about that copy are then addressed to itself too, and it's waiting for itself while it protects the copy.
- An owner only says that an object is gone if it exported and released it. A registration for any other unknown reference gets no answer.
- The answer that an object is gone ends whichever registration is open for it, even if it was meant for an older one.
- A process that's told of an owner's death or retirement stops registering with it, and never learns that one of its references is void.
- Recalling a copy that has already been accepted does nothing to its recipient's hold.
- A recipient answers a question about a copy, or its recall, in that call, unless it could still accept that copy, or is still waiting on the registration that was open, or began, when it accepted it.
- Only limited retries move the line in which questions wait for their turn. A question keeps its place when `retry` or `recall_copy` repeats it, and one that's new joins at the back, even if it has never been sent.
- A retiring process refuses a copy as `retiring` until its sender has asked about it, and as `spent_copy` from then on. The same goes for an owner that refuses one as `released`.
- A process that retires while it's registering finishes that registration, and then ends it.
- A report of a death or a retirement is final. From then on that process's messages are ignored, and copies to and from it are refused. At each tracker the first report decides whether it died or retired.
- At each tracker, a death is *open* from its first report until the tracker next ends its wait about all deaths. A further report of an open death adds each survivor that no earlier report of it named there, unless that one is known to be dead or retired, and asks it once. Leaving a survivor out never ends the wait for it.
- A report of either kind that adds no death, retirement or survivor changes nothing. One that only adds survivors only asks them.
- While any survivor hasn't answered, nothing that a dead process was keeping alive is released. Other objects are released as usual. A survivor that's named before it starts is waited for too, until it answers or is reported dead or retired.
- When an owner dies, its objects are never reported released. References to them can still be copied and dropped.
