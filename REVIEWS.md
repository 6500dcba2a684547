# Reviews

## 2027-01-08, at 986b7ee
I found one bug, in time and memory. No run that kept README.md's terms gave a wrong answer or panicked.

### Bug: a report of deaths takes quadratic time and memory if `survivors` also names the dead
**Input.** A new tracker is told of all the deaths so far, as README.md advises, and is given the whole list of members as `survivors`:
```stet
var tracker = Tracker(ProcessId(0))
members = List.filled_by(20_010, index => ProcessId(index))
effects = tracker.report_deaths(members[10..], members)
```
Nothing forbids or refuses lists that overlap. The project's own random runs name the dead process among the survivors, though only one at a time.

**The right answer** is 180,000 questions, at about the cost of the same call with `members[..10]` as the survivors, since that returns the very same messages. It takes 22 ms.

**What it did.** It returned those messages after 35 s, and used 9.8 GB. With 10,000 dead it took 8 s and 2.5 GB, and with 5,000 it took 1.8 s and 620 MB. At that rate, the 100,000 deaths that tests/backlogs.tests reports at once would need about 250 GB. A user who keeps the two lists apart isn't affected.

### Gaps, for the owner to decide
README.md or NOTES.md allows each of these, and I saw each happen.

1. **A limit can stop deaths from freeing anything, where a plain retry keeps up.** An owner has 10,000 undelivered copies open, and has lent an object to each of 20 workers. One worker dies every 10 ticks, and the owner's first questions arrive just before the survivors are told. After 200 ticks, `retry()` has released all 20 objects, and `retry_up_to(500)` has released none. It releases them 11 ticks later, once the deaths have stopped. Taking turns and waiting for a lull are both documented, but not that the first lengthens the lull that's needed.
2. **A wrong list of survivors can't be corrected.** 0 lends X to 1, which hands it to 2 and dies while 2 is registering. 0 is told, with survivors 0 and 3, and at once again with 0, 2 and 3. The second call succeeds and does nothing, though X is still alive. When 3 answers, X is released while 2 holds it. 2 is then told that it's void.
3. **A false report releases a held object, and its holder isn't told.** In each of these, nothing is listed as void:
   - 0 lends X to 1, and is told that 1 has died.
   - 0 is told that 1 has retired, while 1's registration is on its way. 1 then keeps asking.
   - 2 is told that 0 has died, and then takes a copy of 0's object from 1, which drops it.
4. **A reused id isn't noticed.** 0 lends X to 1 and restarts as 0. Its next export has X's reference, and is released while 1 holds that reference, with no refusal and nothing void.
5. **`waiting_for` doesn't name a silent survivor.** 0 lends X to 1, which dies, and 2 never answers about that. 0 retires. After 100 retries it hasn't finished, and lists only the dead 1. Only its retry's messages show that 2 is the cause.
6. **One bad peer can harm the others.** A copy of an object that never existed, from a peer that then dies, left an unrelated death unfreed after 100 rounds, and its recipient unable to finish. A peer that drops its registration while it should be protecting a copy gets the object released under the recipient.
7. **One lost copy that's never recalled makes its recipient's memory grow with each later copy from that sender.** Ten million loans, each dropped at once, took 282 MB after such a copy, and at most 13 MB without it. README.md says to recall it, but doesn't give this cost.
8. **Deaths are costly in a large cluster.** A latecomer that's told of 10,000 old deaths, with 100 survivors, returns a million messages from a call that has no limit, though it holds nothing. An idle process's death costs an owner of a million objects 60 ms, in the `receive` of the last answer. Reporting the deaths of one object's 40,000 holders one by one took 5 s.

### What else I tried
- README.md's two examples, from a new project that added the package, and the demo.
- 100,000 random runs against a model of my own, with up to 12 processes. They mixed losses, repeats, recalls, copies to oneself, latecomers, retirements and batched reports with repeated names, and a quarter allowed mistakes in joining. The ids included negative ones and the extremes of Int, and each delivered message was checked through JSON or bytes. Each limited retry was compared with a plain one, and checked for passing a question over. Every run settled in two rounds of limited retries.
- Limits from 1 to the largest Int, 100,000 drops drained 1,000 at a time, reports and retries after a backlog of a million had cleared, a million recalled copies to oneself, and a million retiring workers with ids 2^40 apart. None was slow.
