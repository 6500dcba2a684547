# Reviews

## 2027-01-08, at 986b7ee
I found one bug, in time and memory. No run that kept README.md's terms gave a wrong answer or panicked.

### Bug: a report of deaths takes quadratic time and memory if `survivors` also names the dead
**Input.** A new tracker is told of all the deaths so far, as README.md advises, and is given the whole list of members as `survivors`:
```stet
var tracker = Tracker(ProcessId(0))
members = List.filled_by(20_010, index => ProcessId(index))
effects = tracker.report_deaths(members[10..], members)
```
Nothing forbids or refuses lists that overlap. The project's own random runs name the dead process among the survivors, though only one at a time.

**The right answer** is 180,000 questions, at about the cost of the same call with `members[..10]` as the survivors, since that returns the very same messages. It takes 22 ms.

**What it did.** It returned those messages after 35 s, and used 9.8 GB. With 10,000 dead it took 8 s and 2.5 GB, and with 5,000 it took 1.8 s and 620 MB. At that rate, the 100,000 deaths that tests/backlogs.tests reports at once would need about 250 GB. A user who keeps the two lists apart isn't affected.

### Gaps, for the owner to decide
README.md or NOTES.md allows each of these, and I saw each happen.

1. **A limit can stop deaths from freeing anything, where a plain retry keeps up.** An owner has 10,000 undelivered copies open, and has lent an object to each of 20 workers. One worker dies every 10 ticks, and the owner's first questions arrive just before the survivors are told. After 200 ticks, `retry()` has released all 20 objects, and `retry_up_to(500)` has released none. It releases them 11 ticks later, once the deaths have stopped. Taking turns and waiting for a lull are both documented, but not that the first lengthens the lull that's needed.
2. **A wrong list of survivors can't be corrected.** 0 lends X to 1, which hands it to 2 and dies while 2 is registering. 0 is told, with survivors 0 and 3, and at once again with 0, 2 and 3. The second call succeeds and does nothing, though X is still alive. When 3 answers, X is released while 2 holds it. 2 is then told that it's void.
3. **A false report releases a held object, and its holder isn't told.** In each of these, nothing is listed as void:
   - 0 lends X to 1, and is told that 1 has died.
   - 0 is told that 1 has retired, while 1's registration is on its way. 1 then keeps asking.
   - 2 is told that 0 has died, and then takes a copy of 0's object from 1, which drops it.
4. **A reused id isn't noticed.** 0 lends X to 1 and restarts as 0. Its next export has X's reference, and is released while 1 holds that reference, with no refusal and nothing void.
5. **`waiting_for` doesn't name a silent survivor.** 0 lends X to 1, which dies, and 2 never answers about that. 0 retires. After 100 retries it hasn't finished, and lists only the dead 1. Only its retry's messages show that 2 is the cause.
6. **One bad peer can harm the others.** A copy of an object that never existed, from a peer that then dies, left an unrelated death unfreed after 100 rounds, and its recipient unable to finish. A peer that drops its registration while it should be protecting a copy gets the object released under the recipient.
7. **One lost copy that's never recalled makes its recipient's memory grow with each later copy from that sender.** Ten million loans, each dropped at once, took 282 MB after such a copy, and at most 13 MB without it. README.md says to recall it, but doesn't give this cost.
8. **Deaths are costly in a large cluster.** A latecomer that's told of 10,000 old deaths, with 100 survivors, returns a million messages from a call that has no limit, though it holds nothing. An idle process's death costs an owner of a million objects 60 ms, in the `receive` of the last answer. Reporting the deaths of one object's 40,000 holders one by one took 5 s.

### What else I tried
- README.md's two examples, from a new project that added the package, and the demo.
- 100,000 random runs against a model of my own, with up to 12 processes. They mixed losses, repeats, recalls, copies to oneself, latecomers, retirements and batched reports with repeated names, and a quarter allowed mistakes in joining. The ids included negative ones and the extremes of Int, and each delivered message was checked through JSON or bytes. Each limited retry was compared with a plain one, and checked for passing a question over. Every run settled in two rounds of limited retries.
- Limits from 1 to the largest Int, 100,000 drops drained 1,000 at a time, reports and retries after a backlog of a million had cleared, a million recalled copies to oneself, and a million retiring workers with ids 2^40 apart. None was slow.

## 2027-01-08, a second review, at 1552f22
I looked where the first review didn't: at traffic that never stops, long lives, damaged input and a user's release build. I found two bugs, which are related. Both only cause delay, and nothing was released early or twice. The code hasn't changed since the first review, so its bug is still open.

### Bug: a bystander's traffic can keep a retiring process from finishing, for as long as it lasts
**Input.** Nobody dies, and just one message is lost.
1. 0 lends X to 1 and to 3.
2. 1 sends X to 2, which accepts it. Every message is delivered except 2's `settled`, which is lost.
3. 2 drops X, 1 retires, and the messages are delivered.
4. In each round from then on, 3 sends X to 2, which accepts it and drops it. Then every process retries, and all messages are delivered in the order that they were sent.

A service that's passed the same object with each request, and drops it when it's done, acts as 2 does.

**The right answer** is that 1 finishes in a round or two. 2 registered for its copy long ago, and has dropped it, so nothing depends on 1. NOTES.md's rule 11 says "If nobody dies, a retirement never waits for a bystander", and 3 is one, even by the definition in tests/hostile.tests.

**What it did.** After 100,000 rounds 1 hadn't finished, was waiting for 2, and was still among X's holders. 2 was waiting for nobody when the last round ended, but had answered none of 1's questions. Recalling the copy in every round made no difference. 1 finished in the first round in which 3 sent nothing.

It doesn't take rounds in lockstep. I also simulated copies that come at random times, with messages that take 20 to 30 ms, and a retry about once a second. These are the retries that 1 needed, in 100 runs at each rate:

| 3's copies a second | Median | Worst |
|-|-|-|
| 0 | 1 | 1 |
| 100 | 4 | 42 |
| 1,000 | 40 | 226 |
| 5,000 | 237 | 1,177 |

So a worker can wait minutes on a healthy network, and one with a deadline exits unfinished, at the cost of a death. No claim is false: README.md only promises the answer "unless it's still registering for that reference". But it doesn't say that later registrations, for other senders' copies, can put the answer off without end.

### Smaller bug: a recall of a copy that had arrived can still need a retry
**Input.** 0 lends X to 1, which sends it to 2. 2 accepts it and registers, but its `settled` is lost. 2 drops X, and that's confirmed. 1 sends a second copy, which 2 accepts. While 2 is registering, 1's recall of the first copy reaches it. Both drop X, and every message is delivered.

**The right answer** is that X is released. NOTES.md says that such a recall is only answered after a retry "unless the copy had arrived", and this one had.

**What it did.** 1 still protected the first copy, and X was only released after the next round of retries.

### More gaps, for the owner to decide
README.md or NOTES.md allows each of these, and I saw each happen. The numbers go on from the first review's.

9. **One missing report of a retirement can stop later deaths from freeing anything.** 1 finishes and exits. 0 is told that it died, as README.md advises if you aren't sure, and 2 is never told. Then 3 dies holding 0's X, and both are told of that. After 100 rounds X wasn't released, and 0's `waiting_for` listed only 3. README.md says that a missing report "can only delay a release", but not that it may be any dead process's objects, until the report is made.
10. **Draining a backlog with a limit takes quadratic time.** The loop in README.md's "A worker's exit", with its limit of 1,000, spent 0.6 s on 100,000 lost drops, 18 s on 400,000 and 86 s on a million. With a plain retry, a million took 0.5 s. The ticket allows the cost of each call.
11. **A backlog slows every report of a retirement.** Reporting 1,000 idle workers one by one took 11 s at a tracker with a million unanswered drops for another owner, and 31 ms with 10,000.
12. **A recall frees nothing if its recipient never starts.** 0 sends X to a worker that fails to launch, recalls the copy and retires. After 100 rounds X wasn't released, and 0 hadn't finished. README.md says to recall a copy that you give up delivering, but not that such a worker has to be reported dead too.
13. **Nothing tells a holder which references died with their owner.** The report lists none as void, and no call lists what a process holds. A third process that knew of the death accepted a copy of one, with nothing void.
14. **A server's memory grows by about 60 bytes for each worker that it has ever lent to.** After ten million workers had each borrowed one object and retired, it had used 640 MB. No call forgets a peer.

### What else I tried
- A systematic search of what four processes can do with one object in six steps, from three starting points: 7.8 million runs, with losses, repeats, recalls, copies to oneself, retirements, deaths and mixed reports. After each I made the remaining reports and recalled the open copies. Every run settled in two rounds, with the right holders and releases, and stayed so when its old messages were delivered again in reverse. No copy was accepted twice, and every live process could then retire and finish.
- Ten million loans among five processes, with a tenth of the messages lost and limited retries. The count of releases was right, and memory stayed at 13 MB.
- Each kind of message as JSON and as bytes: cut at every length, doubled, and read as another type. All were refused, as was JSON with a missing, repeated, null or out-of-range field. Of four million messages damaged at random, the 22,000 that still read made no tracker panic.
- `stet release` of the package, and of a program in which 100 tasks share one tracker, borrow 1,000 objects each, and retire. Both passed, and that program released all 100,000.
