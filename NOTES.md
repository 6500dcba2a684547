# Notes

## Open questions
There are none.

## Rules that must always hold
1. An object is never released while a live process holds it, or a copy of its reference is in transit.
2. Once the messages have settled, a live owner has released every object that no live process holds, however a process joined. No object is released twice.
3. The messages do settle, once each copy has been accepted or recalled, or its recipient is retiring.
4. A stale drop never cancels a newer registration, and a stale registration never undoes a drop.
5. A message from a process with no say in the matter changes nothing.
6. A reference is only called void if its object has been released, and never in a run that keeps README.md's terms. However a process joined, once the messages have settled, every live holder of an object that a live owner released has been told.
7. Later copies never put off the answer about an earlier one, and no answer comes while its copy still needs protecting.
8. A finished process stays finished, and nothing depends on it. Its exit never gets an object released that's still held or in transit, whatever deaths overlap it.
9. A retiring process has finished just when it's waiting for nobody. That's so once the messages have settled, unless a live process holds one of its objects. If nobody dies, it never waits for a bystander.
10. A limited retry never returns more messages than its limit, returns none only when a retry without a limit would, and never passes over an open question for good, whatever else goes unanswered. So all these rules hold for a user who only ever retries with a limit.
11. At each tracker, the first report of a death or a retirement is final. A further report only adds the survivors that it newly names for a death that's still open, unless they're known to be dead or retired. Each is asked once, and waited for just as if the first report had named it. Nothing else changes.

They hold on these terms:
- The network may lose, repeat, delay and reorder copies and control messages, though not forge them.
- The user reports deaths. The package never guesses, so a dead process keeps its objects alive until then.
- The user never reports a running process as dead, or an unfinished one as retired. A late or missing report of a retirement may delay a release, but never causes an early one.
- A copy that's sure to be refused isn't in transit. One that was recalled, or whose sender was reported dead, stops keeping its object alive once its recipient is sure to refuse it. So does a copy whose recipient is retiring, or was reported dead.
- A copy can be used without a round trip. So rule 1 rests on the user, who either names a latecomer to every tracker while a death is open there, or tells it of the death before its first `receive_copy`. A report of a death may leave out a process that has finished.
- While deaths keep overlapping, what the dead held may wait for a lull before rule 2 frees it.

## Other rules
- An owner is among an object's holders while it holds the object or protects a copy of it. It can `hold` an object again after dropping it, until that's released.
- A recipient that hasn't registered yet isn't in `holders`. The process that protects its copy is.
- Only the owner can ask for `holders`, and a released object has none.
- A misdelivered message is refused as that, whoever sent it. Any other from a process that's known to be dead or retired is ignored, even if that had no say. Copies to and from such a process are refused.
- A process may send a copy to itself. The messages about that copy are then addressed to itself too, and it's waiting for itself while it protects the copy.
- An owner only says that an object is gone if it exported and released it. A registration for any other unknown reference gets no answer.
- The answer that an object is gone ends whichever registration is open for it, even if it was meant for an older one.
- A process that's told of an owner's death or retirement stops registering with it, and never learns that one of its references is void.
- Recalling a copy that has already been accepted does nothing to its recipient's hold.
- A recipient answers a question about a copy, or its recall, in that call, unless it could still accept that copy, or is still waiting on the registration that was open, or began, when it accepted it. So an owner answers about a copy of an object that it has released.
- A copy that's refused as `retiring` or `released` is refused as `spent_copy` once its sender has asked about it.
- Only limited retries move the line in which questions wait for their turn. A question keeps its place when `retry` or `recall_copy` repeats it, and one that's new joins at the back, even if it has never been sent.
- A process that retires while it's registering finishes that registration, and then ends it.
- A survivor that's named before it starts is waited for like any other, until it answers or is reported dead or retired.
