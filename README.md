# remoterefs
This package tells a process when it can safely release an object that it has lent to other processes, such as an open file or a session. That's hard to know, since a borrower may hand its reference on to a third process before the lender hears of it. Processes may also die, and the network may lose, repeat, delay and reorder anything.

Four terms describe a loan:
- An object's **owner** is the process that exported it. The object stays there, and other processes only have references to it.
- A **hold** is one use of a reference in one process. A process may have several holds, and *drops* each when it's done with it.
- A **copy** is a reference on its way from one process to another, as a `Handoff`. Accepting it gives the recipient one hold.
- A **registration** puts a process on the owner's list of holders. Until a copy's recipient has registered, its sender *protects* the copy by staying on that list. The owner releases the object when the list is empty.

Each process has one `Tracker`, which does no input or output. You tell it about exports, copies, drops and incoming messages, and it takes care of the registrations.

## Lending an object
Add the package to your project with `stet add PATH/TO/THIS/FOLDER local/remoterefs`. This program plays all three processes, which would really each have just their own tracker.

```stet
import local/remoterefs { Effects, ProcessId, Tracker }

const server = ProcessId(1)
const client = ProcessId(2)
const worker = ProcessId(3)

// Carries out a call's effects, and all that follow. This loop stands in for the network.
fn carry_out(first: Effects, edit trackers: Map<ProcessId, Tracker>) {
  var to_do: List<Effects> = [first]
  while to_do.pop() is some(effects) {
    for reference in effects.released { Console.print("release {reference}") }
    for reference in effects.void { Console.print("stop using {reference}") }
    for message in effects.messages { to_do.push(trackers[message.to].receive(message)) }
  }
}

fn main() {
  var trackers = Map.of([server, client, worker], process => (process, Tracker(process)))
  file = trackers[server].export()

  // The server lends the file to the client, which hands it on to the worker.
  for (from, to) in [(server, client), (client, worker)] {
    handoff = trackers[from].send_copy(file, to)

    // The sender may drop its hold at once, since the copy keeps the object alive.
    carry_out(trackers[from].drop(file), edit trackers)

    // The handoff travels inside a message of yours, and its recipient accepts it.
    carry_out(trackers[to].receive_copy(handoff), edit trackers)
    Console.print("held by {trackers[server].holders(file)}")
  }

  carry_out(trackers[worker].drop(file), edit trackers)
}
```
It prints:
```
held by [2]
held by [3]
release object 1 of process 1
```
[demo/main.stet](demo/main.stet) adds delayed and lost messages. Build it with `stet build demo/main.stet -o tmp/demo`, and run `tmp/demo`.

## Your everyday duties
- **Carry out the `Effects` that each call returns.** Send its control `messages`, and give each to its recipient's `receive`. Free the objects in `released`, and stop using any reference in [`void`](#void-references).
- **Pass references only by `send_copy`,** and don't use a copy that `receive_copy` refuses. It's safe to send the same handoff again, since it's only accepted once.
- **Drop each hold when you're done with it,** including the one that `export` gives the owner.
- **Call `retry` or `retry_up_to` on a timer.** A tracker's messages are questions and answers, and a retry repeats the questions that haven't been answered.
- **Recall any copy that you give up delivering,** with `recall_copy`. One that's refused as `retiring` or `released` needs no recall.
- **Give each run of a process its own id.** After a restart, it's a new process.
- **Report each death to every live process,** even one that starts later, and [name all the survivors](#whom-to-name-in-a-report). The package never guesses, so a dead process keeps objects alive until you do. A process that exits counts as dead, unless it has [finished retiring](#a-workers-exit). Never report one that's still running.
- **Authenticate your peers,** and only admit those that you trust to speak for themselves. Check that each message and copy really came from its `from`. A tracker then refuses, as `no_say`, a message that only another process may send: the owner's answers about a reference, the recipient's about a copy, and the sender's questions about one.

## The calls
| Call | What it does |
|-|-|
| `export()` | Returns a `Reference` that it has never returned before, for an object that this process owns and holds once. |
| `send_copy(reference, to)` | Returns a `Handoff`, for you to send to that process. |
| `receive_copy(handoff)` | Takes one hold on `handoff.reference`, which can be used or handed on at once. |
| `hold(reference)`, `drop(reference)` | Take one more hold, or give one up. |
| `receive(message)` | Handles a control message. |
| `retry()` | Repeats whatever hasn't been answered. |
| `retry_up_to(limit)` | Does the same, but returns at most `limit` messages. |
| `recall_copy(handoff)` | Gives up on a copy that may have been lost. |
| `report_deaths(dead, survivors)` | Stops dead processes from keeping objects alive. A further report can add survivors. |
| `retire()` | Gives up all holds, and from then on refuses to export, hold or accept a copy. That's final. |
| `has_finished()` | Says whether this process may exit. It's retiring, and has no unreleased object, protected copy, or unanswered registration or drop. |
| `waiting_for()` | Lists the other holders of its objects, the recipients of the copies that it protects, and the owners that have yet to answer it. While one of those is dead, it adds each other survivor that has yet to answer about any death. |
| `report_retirements(retired)` | Stops waiting for processes that have finished and exited. They then count as dead. |
| `live_objects()`, `holders(reference)` | List an owner's unreleased objects, and the processes that keep one alive. |
| `hold_count(reference)`, `protected_copies(reference)` | Say why this process is keeping an object alive. |
| `knows_dead(process)` | Says whether its death or retirement was reported here. |

A call that's refused fails with a `Refusal`, and changes nothing. `Handoff`, `Message` and `Reference` can be written as JSON or bytes.

## Limits
- **What the dead held is only freed in a lull,** which is a moment when a tracker's questions about every death have been answered. A silent survivor puts that off, and so do deaths that keep overlapping, though no other object is held up. Until the lull, the tracker also remembers each answer about those deaths.
- **A limit on retries lengthens the lull that deaths need,** since a question about a death has to wait its turn. With a large backlog and steady deaths, `retry_up_to` may free nothing that the dead held until the deaths stop, where `retry` would keep up.
- **Draining a large backlog with a small limit takes quadratic time,** since each call goes through the whole backlog. With a limit of 1,000, it took 0.6 s to drain 100,000 lost drops, and 86 s to drain a million.
- **A lost copy that's never recalled makes its recipient's memory grow** with each later copy from that sender. Ten million loans took 282 MB after such a copy, and 13 MB without it. The copy also keeps its object alive.
- **A missing report of a retirement can hold up what any dead process held.** A tracker that isn't told keeps waiting for any answer that the retired process owed it. Nor can it answer a tracker that was told that the process died. The wait can end once you make the report.
- **A recipient that never starts has to be reported dead.** Recalling its copy isn't enough, since a recall needs the recipient's answer.
- **Nothing tells a holder which references died with their owner.** A report of that death lists none as void or released, and they can still be copied and dropped. To find out, ask `knows_dead(reference.owner)` of each one that you hold.
- **A peer that lies about its own part is believed,** and so is an owner about its own objects.
  - It can keep any object alive by registering for it.
  - It can stop deaths from freeing anything, by not answering, or by sending a copy of an object that never existed and then dying.
  - It can hand on a copy that it doesn't protect, or answer about a copy or a death before it has registered. The object may then be released while it, or a process that got the reference from it, still holds that.

## Retrying with a limit
After an outage, `retry` returns every open question at once, which can overflow a send queue. Call `retry_up_to` on your timer instead, with the number of messages that you have room for, as the worker below does.

The limit is for that call alone, and counts all of its messages, to all recipients together. The call returns them all if they fit, and otherwise exactly `limit`. Either way it releases all that `retry` would. A limit below 1 is refused as `limit_too_low`, so skip a tick when you have no room. Other calls still return all their messages.

The questions take turns, so none is crowded out by those that get no answer, or by new ones. With 10,000 open and a limit of 1,000, each is asked within ten ticks. Those for an unreachable process use up their turns too, until it answers or is reported dead.

## Deaths
### Whom to name in a report
Name every process in each call of `report_deaths`, as `dead` or among the `survivors`. The survivors may be your whole list of members, the dead included. You may only leave out a process that the tracker already knows to be dead, one that has finished retiring, or a *latecomer*, which hadn't started when that death was first reported to anyone.

**Tell a latecomer before you give it a copy.** If any report of a death leaves a latecomer out, even a report that's still to be made, call its `report_deaths` for that death before its first `receive_copy`. The simple way is to report all the deaths so far right after `Tracker(id)`, and to name the process in the reports of all other deaths.

It's a *mistake in joining* to leave out a survivor and not add it in time, or to tell a latecomer too late. If that process accepts a copy from the dead one, the object may be released while it's held.

### Correcting a report
If you left a survivor out, report the death again with that survivor named. **Do so at each tracker that had the wrong list,** since trackers don't pass a correction on.

A correction is in time while the death is *open* at that tracker: from its first report until the tracker next ends its wait about all deaths, and frees what the dead held. That can be as soon as those that you did name have answered, or in the first call if it had nobody to wait for. After that a further report changes nothing, and an object that the forgotten survivor holds may have been released. Nor does it change anything for a process that was first reported as retired.

The call asks each newly named survivor once, unless that one is known to be dead or retired, and the tracker waits for it as for the others. One that was named before isn't asked again, and leaving one out never ends the wait for it.

### Void references
A reference is *void* if its owner has already released the object. A process only comes to hold one after a mistake in joining, or a false report of a death or a retirement. The object can't be saved, so stop using the reference.

It's listed in `void` once, when the owner answers this process's registration, even if you've dropped it by then. Remember it, since a further copy is only listed if it takes a new registration. You can still hold, copy and drop it, and each process that registers for it is told in its turn. The owner refuses a copy of it.

## A worker's exit
A process that *retires* before it exits spares the others the cost of a death. It gives up its holds, and keeps running until it has *finished*, which means that nothing depends on it any more.

```stet
import local/remoterefs { Effects, ProcessId, Tracker }

type Cluster { server: Tracker, worker: Tracker }

// Carries out a call's effects, and all that follow. This loop stands in for the network.
fn Cluster.carry_out(edit self, first: Effects) {
  var to_do: List<Effects> = [first]
  while to_do.pop() is some(effects) {
    for reference in effects.released { Console.print("release {reference}") }
    for message in effects.messages {
      edit recipient = if message.to == @server.process { @server } else { @worker }
      to_do.push(recipient.receive(message))
    }
  }
}

fn main() {
  worker = ProcessId(2)
  var cluster = Cluster { server: Tracker(ProcessId(1)), worker: Tracker(worker) }
  file = cluster.server.export()
  handoff = cluster.server.send_copy(file, worker)
  cluster.carry_out(cluster.server.drop(file))
  cluster.carry_out(cluster.worker.receive_copy(handoff))

  // The worker stops using its references, and retires. Say that the network loses its messages.
  _ = cluster.worker.retire()

  // It keeps handling messages and reports, and retrying on its timer, until it has finished.
  while not cluster.worker.has_finished() {
    Console.print("waiting for {cluster.worker.waiting_for()}")
    cluster.carry_out(cluster.worker.retry_up_to(1000))  // The send queue has room for 1,000.
  }

  // Now it exits, and you tell each live process.
  cluster.carry_out(cluster.server.report_retirements([worker]))
  Console.print("process {worker} has retired")
}
```
That prints `waiting for [1]`, `release object 1 of process 1` and `process 2 has retired`.

**A process that exits before it has finished is reported dead,** with `report_deaths`. It can't finish while a live process holds one of its objects, or while it protects a lost copy that you haven't recalled, so you may want a deadline.

**Report each retirement to every live process,** once that process has finished and exited. A late or missing report can [delay releases](#limits), but never causes an early one, and a latecomer needn't hear before it takes copies. If you aren't sure that it finished, report a death, even if others were told that it retired. At each tracker the first report decides which it was.

**Never report an unfinished process as retired.** That can release an object early. A tracker only refuses it, as `unfinished`, if it lists that process as a holder or is still registering for a copy from it.

## How it works
This is reference listing, after Birrell and others' Network Objects. A recipient registers with the owner, and only then tells the sender, which stays registered until it hears. Each registration has a new number, and a drop only ends those up to its own.

When a process dies, what it was keeping alive is kept until every survivor has registered for the copies that came from it, and promised to refuse any more. A finished process keeps nothing alive and accepts no copy, so its retirement needs none of that.

An owner answers a registration for a released object with `gone`, which ends the wait as a confirmation would. A version from before `gone` can't read that message, and should discard it.

## Costs
**Messages.** A first loan and its drop take five control messages. A death takes a question and an answer from each survivor to each other one, and a `retry` if a question comes before its answer is ready. A retirement takes only the messages of its drops and copies.

**Time.** Taking a million objects through three trackers took a second or two. `has_finished` takes constant time, but these calls slow down as a tracker has more to keep track of:
- `retry` goes through all that's unanswered.
- `retry_up_to` does too, whatever its limit. It took about 2 ms for 10,000 questions and half a second for a million, which is up to seven times as long as `retry`.
- The call that ends the wait about a death goes through all of a tracker's objects. So report several deaths together when you can.
- `report_retirements` goes through the unanswered registrations and drops, and those processes' own loans and copies. If it ends the wait about a death, it has that cost too.
- `waiting_for` goes through all of a tracker's objects, copies and questions.

**Memory.** That run of a million objects took about 350 MB. An owner remembers a number for each past holder of a live object, until that holder retires or dies. Each tracker remembers a little about every peer, even a dead one, and `retry_up_to` remembers the order of the open questions until it's next called.

## What's proved
The proofs cover real trackers that start at any time and get any calls in any order, with any loss, repetition or delay. They assume three things:
- Every copy and message was sent by a real tracker.
- No process id is used twice.
- Only a finished process is reported as retired.

Nothing checks the first two at run time, and the last is only checked in part. The promises are also only made to *live* processes, which nobody has reported dead or retired. After one false report, to any tracker, an object that the process holds or owns may be released while it's held, without being listed as void.

[SPEC.md](SPEC.md) makes three promises:
1. **An object is never released while a live process holds it or a copy is in transit.** That's proved of a live owner's object, unless a copy of it was accepted through a [mistake in joining](#whom-to-name-in-a-report). A copy is in transit until it's accepted or recalled, as long as its sender and recipient are live and the recipient isn't retiring.
2. **Once all holders have dropped it and the messages settle, it's released exactly once.** That's proved of a live owner's object, and no object at all is released twice. The messages have settled when every live process has been told of every death and retirement, and its last call was a retry that sent nothing. **That they do settle is only tested.**
3. **A stale drop never cancels a newer registration.** That's proved whatever a tracker is given. Nor does a stale registration undo a drop.

The rest is only outlined here, and the claims give the exact conditions:
- **Copies.** On the terms of the first promise, a copy in transit is accepted whenever it arrives. Even a recalled copy between live processes keeps its object alive until its recipient would refuse it.
- **Holders.** Holds are counted exactly. Once the messages have settled, a live owner's `holders` names just the live processes that hold an unreleased object.
- **Void references.** Only a released object's reference is listed as void. Once the messages have settled, each live process that holds one has been told, if its owner is live.
- **Retries.** `retry` asks exactly the open questions. `retry_up_to` asks as many of them as its limit allows, and passes none over for good.
- **Deaths.** A report starts the wait for just the live survivors that it newly names for a new or open death. The first promise covers a report that's corrected in time.
- **Retirements.** A finished process stays finished, and no live process relies on a copy from it. Once the messages have settled, a live process that's retiring has finished, unless a live process holds one of its objects.
- **Bad input.** A refused call changes nothing, and nor does a message from a process with no say in the matter. The package's own code only panics if a counter overflows, which is checked at run time.

The claims about whole runs are on `run` in [proved.stet](proved.stet), and those about several calls of one tracker are in [proved_alone.stet](proved_alone.stet). Each call has its own in [remoterefs.stet](remoterefs.stet).

## What's only tested
- The messages do settle. Once the network has healed, no copy is in transit, and everyone has heard of the deaths and retirements, two rounds of `retry` are enough, however a process joined. Limited retries make a round once they've had room for each open question.
- Only a retry and `recall_copy` repeat a question.
- If nothing is lost and nobody dies or retires, everything is released without a `retry`, even if copies are recalled.
- If nobody dies, a retiring process finishes while every bystander is unreachable. A bystander is a process that it has sent no copy to, and where neither has been sent an object of the other's.
- A report of retirements releases what the dead held, in that call, if it was the last that the tracker was waiting for.
- A backlog of unanswered questions doesn't slow a loan, `has_finished` or a question about a copy or a death, and a long history of deaths doesn't slow the next report. Other processes' loans and copies don't slow a report of retirements.
- Naming the dead among the survivors, or naming a process again, doesn't multiply the cost of a report of deaths.
- A copy is only accepted once, however late it's repeated.
- A refusal gives the right reason.
- Copies and messages read back as they were written, and so do those that the first version wrote.

The first two are tried in 13,000 random runs with losses, repeats, deaths, latecomers and meddling peers, of which 4,000 allow mistakes in joining and 3,000 allow retirements. Another 2,000 depend on limited retries alone, with no mistakes in joining. The next two are tried in 1,000 and 500 that reorder everything. Those runs are in [tests/hostile.tests](tests/hostile.tests).
