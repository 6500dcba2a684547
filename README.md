# remoterefs
Tracks who holds references to remote objects as they are copied among processes, so that an owner knows when each object can safely be released.

Each process has one `Tracker`, which does no input or output. You tell it what happened, and it returns `Effects`: control `messages` to send, objects that are now `released`, and any references that turn out to be `void`. The network may lose, repeat, delay and reorder anything.

## Using it
Add it to your project with `stet add PATH/TO/THIS/FOLDER local/remoterefs`.

```stet
import local/remoterefs { ProcessId, Tracker }

fn main() {
  var owner = Tracker(ProcessId(1)), client = Tracker(ProcessId(2))

  // The owner lends an object, and drops its own hold. The copy in transit keeps the object alive.
  file = owner.export()
  handoff = owner.send_copy(file, client.process)
  var to_do = Deque<remoterefs.Effects>()
  to_do.push_back(owner.drop(file))

  // The client gets the handoff in a message of yours, uses the object, and drops it.
  to_do.push_back(client.receive_copy(handoff))
  to_do.push_back(client.drop(handoff.reference))

  // Carry out the effects of every call. This loop stands in for the network.
  while to_do.pop_front() is some(effects) {
    for reference in effects.released { Console.print("release {reference}") }
    for reference in effects.void { Console.print("stop using {reference}") }
    for message in effects.messages {
      edit recipient = if message.to == owner.process { owner } else { client }
      to_do.push_back(recipient.receive(message))
    }
  }
}
```
That prints `release object 1 of process 1`. [demo/main.stet](demo/main.stet) adds a third process and a lost message. Build it with `stet build demo/main.stet -o tmp/demo`, and run `tmp/demo`.

| Call | What it does |
|-|-|
| `export()` | Returns the `Reference` for a new object, which this process owns and holds once. |
| `send_copy(reference, to)` | Returns a `Handoff`, for you to send to that process. |
| `receive_copy(handoff)` | Takes one hold on `handoff.reference`, which can be used or handed on at once. |
| `hold(reference)`, `drop(reference)` | Take one more hold, or give one up. |
| `receive(message)` | Handles a control message. |
| `retry()` | Repeats whatever hasn't been answered. |
| `retry_up_to(limit)` | Does the same, but returns at most `limit` messages. |
| `recall_copy(handoff)` | Gives up on a copy that may have been lost. |
| `report_deaths(dead, survivors)` | Stops dead processes from keeping objects alive. A further report can add survivors. |
| `retire()` | Gives up all holds, and from then on refuses to export, hold or accept a copy. That's final. |
| `has_finished()` | Says whether this process may exit. It's retiring, and has no unreleased object, protected copy, or unanswered registration or drop. |
| `waiting_for()` | Lists the other holders of its objects, the recipients of the copies that it protects, and the owners that have yet to answer it. While one of those is dead, it adds each other survivor that has yet to answer about any death. |
| `report_retirements(retired)` | Stops waiting for processes that have finished and exited. They then count as dead. |
| `live_objects()`, `holders(reference)` | List an owner's unreleased objects, and the processes that keep one alive. |
| `hold_count(reference)`, `protected_copies(reference)` | Say why this process is keeping an object alive. |
| `knows_dead(process)` | Says whether its death or retirement was reported here. |

A call that's refused fails with a `Refusal`. `Handoff`, `Message` and `Reference` can be written as JSON or bytes.

### Retrying with a limit
After an outage, `retry` returns every open question at once, which can overflow a send queue. Call `retry_up_to` on your timer instead, with the number of messages that you have room for, as the worker below does.

The limit is for that call alone, and counts all of its messages, to all recipients together. The call returns them all if they fit, and otherwise exactly `limit`. Either way it releases all that `retry` would. A limit below 1 is refused as `limit_too_low`, so skip a tick when you have no room. Other calls still return all their messages.

The questions take turns, so none is crowded out by those that get no answer, or by new ones. With 10,000 open and a limit of 1,000, each is asked within ten ticks. Those for an unreachable process use up their turns too, until it answers or is reported dead.

### Correcting a report of a death
If you left a survivor out, report the death again with that survivor named. **Do so at each tracker that had the wrong list,** since trackers don't pass a correction on.

A correction is in time while the death is *open* at that tracker: from its first report until the tracker next ends its wait about all deaths, and frees what the dead held. That can be as soon as those that you did name have answered, or in the first call if it had nobody to wait for. After that a further report changes nothing, and an object that the forgotten survivor holds may have been released. Nor does it change anything for a process that was first reported as retired.

The call asks each newly named survivor once, unless that one is known to be dead or retired, and the tracker waits for it as for the others. One that was named before isn't asked again, and leaving one out never ends the wait for it.

### A worker's exit
A process that retires before it exits spares the others the cost of a death.

```stet
import local/remoterefs { Effects, ProcessId, Tracker }

type Cluster { server: Tracker, worker: Tracker }

// Carries out a call's effects, and all that follow. This loop stands in for the network.
fn Cluster.carry_out(edit self, first: Effects) {
  var to_do: List<Effects> = [first]
  while to_do.pop() is some(effects) {
    for reference in effects.released { Console.print("release {reference}") }
    for message in effects.messages {
      edit recipient = if message.to == @server.process { @server } else { @worker }
      to_do.push(recipient.receive(message))
    }
  }
}

fn main() {
  worker = ProcessId(2)
  var cluster = Cluster { server: Tracker(ProcessId(1)), worker: Tracker(worker) }
  file = cluster.server.export()
  handoff = cluster.server.send_copy(file, worker)
  cluster.carry_out(cluster.server.drop(file))
  cluster.carry_out(cluster.worker.receive_copy(handoff))

  // The worker stops using its references, and retires. Say that the network loses its messages.
  _ = cluster.worker.retire()

  // It keeps handling messages and reports, and retrying on its timer, until it has finished.
  while not cluster.worker.has_finished() {
    Console.print("waiting for {cluster.worker.waiting_for()}")
    cluster.carry_out(cluster.worker.retry_up_to(1000))  // The send queue has room for 1,000.
  }

  // Now it exits, and you tell each live process.
  cluster.carry_out(cluster.server.report_retirements([worker]))
  Console.print("process {worker} has retired")
}
```
That prints `waiting for [1]`, `release object 1 of process 1` and `process 2 has retired`.

**A process that exits before it has finished is reported dead,** with `report_deaths`. It can't finish while a live process holds one of its objects, or while it protects a lost copy that you haven't recalled, so you may want a deadline.

### Your part
- **Give each run of a process its own id.** A restart is a death or a retirement, and a new process.
- **Pass references only by `send_copy`,** and don't use a copy that `receive_copy` refuses. It's safe to send the same handoff again, since it's only accepted once.
- **Call `retry` or `retry_up_to` on a timer,** and recall any copy that you give up delivering. One that's refused as `retiring` or `released` needs no recall.
- **Report each death to every live process,** even one that starts later. A process that exits unfinished counts as dead. Don't report one that's still running.
- **Report each retirement to every live process,** once that process has finished and exited. A late or missing report can only delay a release, and a latecomer needn't hear before it takes copies. If you aren't sure that it finished, report a death, even if others were told that it retired. At each tracker the first report decides which it was.
- **Never report an unfinished process as retired.** That can release an object early. A tracker only refuses it, as `unfinished`, if it lists that process as a holder or is still registering for a copy from it.
- **Name every process in each report of a death,** as `dead` or among the `survivors`, which may be your whole list of members, the dead included. You may only leave out one that the tracker already knows to be dead, one that has finished, or a *latecomer*, which hadn't started when that death was first reported to anyone.
- **Tell a latecomer before you give it a copy.** If any report of a death leaves a latecomer out, even a report that's still to be made, call its `report_deaths` for that death before its first `receive_copy`. Otherwise it may accept a dead process's copy of an object that's been released. That object can't be saved, and the reference is listed as `void`. The simple way is to report all the deaths so far right after `Tracker(id)`, and to name the process in the reports of all other deaths.
- **Stop using a reference that's listed as `void`.** Its owner has released the object, which only happens after a mistake in joining, or a false report of a death or a retirement. It's listed once, when the owner answers this process's registration, even if you've dropped it by then. Remember it, since a further copy is only listed if it takes a new registration. You can still hold, copy and drop it, and each process that registers for it is told in its turn. The owner refuses a copy of it as `released`, or as `spent_copy` once it has been asked about that copy.
- **Authenticate your peers.** Check that each message and copy really came from its `from`. A tracker then refuses, as `no_say`, a message that only another process may send: the owner's answers about a reference, the recipient's about a copy, and the sender's questions about one.
- **Only admit peers that you trust to speak for themselves.** One that lies about its own part is still believed, and so is an owner about its own objects.
  - It can keep any object alive by registering for it.
  - It can stop deaths from freeing anything, by not answering, or by sending a copy of an object that never existed and then dying.
  - It can hand on a copy that it doesn't protect, or answer about a copy or a death before it has registered. The object may then be released while it, or a process that got the reference from it, still holds that.

## How it works
This is reference listing, after Birrell and others' Network Objects. A recipient registers with the owner, and only then tells the sender, which stays registered until it hears. Each registration has a new number, and a drop only ends those up to its own. When a process dies, what it was keeping alive is kept until every survivor has registered for the copies that came from it, and promised to refuse any more. A finished process keeps nothing alive and accepts no copy, so its retirement needs none of that. An owner answers a registration for a released object with `gone`, which ends the wait as a confirmation would. A version from before `gone` can't read that message, and should discard it.

A first loan and its drop take five control messages. A death takes a question and an answer from each survivor to each other one, and a `retry` if a question comes before its answer is ready. A retirement takes only the messages of its drops and copies. Taking a million objects through three trackers took about a second and 350 MB. `retry` takes time for what's unanswered, and a report of deaths for all of a tracker's objects, so report several together when you can. `retry_up_to` takes time for all that's unanswered too, whatever its limit: about 2 ms for 10,000 questions and half a second for a million, which is up to seven times as long as `retry`. It remembers their order until it's next called. A report of retirements takes time for unanswered registrations and drops, and for those processes' own loans and copies, unless it ends the wait about a death. `has_finished` takes constant time, while `waiting_for` goes through all of a tracker's books. An owner remembers a number for each past holder of a live object, until that holder retires or dies, and each tracker remembers a little about every peer, even a dead one.

What the dead were keeping alive is only freed at a moment when the questions about every death have been answered. If processes exit faster than that, it waits for a lull. Until then a tracker also remembers each answer about those deaths.

## What's proved
[proved.stet](proved.stet) runs real trackers that start at any time, through any calls in any order, with any loss, repetition or delay. It assumes that every copy and message was sent by a real tracker, that no id is used twice, and that only a finished process is reported as retired. Nothing checks the first two at run time, and the last is only checked in part.

A process is *live* if nobody has reported it dead or retired. So one false report, to any tracker, ends the promises about what that process holds and owns. Those objects may then be released while they're held, without being listed as void.

An object is *at risk* if a copy of it is accepted, its sender dies, and some tracker ends its wait about that death with the recipient *left out*: unfinished, not known there to be dead, and named in none of that tracker's reports of that death so far. So a report that's corrected in time puts nothing at risk. It takes a *mistake in joining*: a survivor that you forgot and didn't add in time, or a latecomer that you didn't tell in time. These hold of every other object:
- A live owner never releases an object that a live process holds.
- A live owner never releases an object while a copy is in transit, even to a process that hasn't started, and that copy is accepted whenever it arrives. A copy is *in transit* until it's accepted or recalled, as long as its sender and recipient are live and the recipient isn't retiring.
- Even if a copy was recalled or its sender has died, a live owner keeps the object until the live recipient would refuse that copy. It needn't wait for a recipient that was left out of that death.
- No process lists it as void, unless that process or the owner has gone on making calls after it was reported dead or retired.
- Once its owner has finished, no live process holds it and no copy is in transit, unless the owner has gone on making calls after such a report.

These hold however a process joined:
- No object is released twice.
- A reference is only listed as void if its object has been released.
- A live owner would answer any registration that a live process is waiting on.
- No tracker refuses a message that a tracker addressed to it.
- No live process is still registering for a copy from a finished process, or would accept one.
- No other live process refuses a report that a finished process has retired.
- If no death has been reported, a process only has questions for those that its `waiting_for` lists.

The messages have *settled* when every live process has been told of every death and retirement, and its last call was a retry that sent nothing, with or without a limit. **That they do settle is only tested.** These are proved once they have, however a process joined:
- A live owner has released every object that no live process holds.
- Its `holders` names exactly the live processes that hold each unreleased object.
- If it has released an object that a live process still holds, that process has had it listed as void.
- A live process that's retiring has finished, unless a live process holds one of its objects.

These are proved of one tracker, whatever it's given:
- A message from a process with no say in the matter changes nothing. It's refused, unless that process is known to be dead.
- Deaths and retirements aside, a tracker only takes the owner's word that a registration or a drop is confirmed, the recipient's that a copy is settled, and the sender's that it's recalled.
- A call lists a reference as void just when it brings word that the object is gone, from an owner that isn't known to be dead, to a process that's still registering. It lists it once.
- A drop never cancels a newer registration, or another process's.
- Once an owner has heard a drop of an object that it exported, that registration and the process's older ones change nothing when they arrive, whatever has happened in between.
- An unreleased object always has a holder, so the call that removes the last one releases it.
- `retry` asks exactly the questions that the tracker has open, and sends nothing just when it's waiting for no registration, drop, copy or survivor.
- `retry_up_to` never returns more messages than its limit. It returns only those that `retry` would, once each, and only leaves one out if it has reached the limit. So it returns none just when `retry` would. It releases the same objects, and is refused just when the limit is below 1.
- Limited retries never pass over a question for good. If one leaves N questions open, each that stays open is asked by the time that the later limits add up to N, whatever other calls come between.
- `report_deaths` starts to wait for just the live survivors that it newly names for a new or open death, and stops waiting for no other live process. It sends each of those questions, and repeats none. `report_retirements` starts no such wait, sends no such question, and ends the protection of every copy to a process that it newly names.
- `report_retirements` is refused just when it names the tracker itself, or newly names a listed holder or the sender of a copy that the tracker is registering for.
- A report of either kind that adds no death, retirement or survivor changes nothing, and nor does retiring again.
- A retiring process has no holds, and a finished one stays finished.
- `has_finished` says just what the table above does. A retiring process has finished just when `waiting_for` is empty.
- If `waiting_for` lists a dead process, it lists everyone that the tracker has a question for.
- Each answer closes its question, and a tracker answers these from a live peer at once:
  - a drop
  - a registration for an object that it has released, or one that isn't stale for an unreleased object
  - a recall, or a question about a copy that it would refuse as `spent_copy`, `released` or `retiring`, unless it accepted that very copy and is still registering for it
  - a question about a death that it knows of, unless it's still registering for a copy from that process
- Holds are counted exactly, and no message changes a count.
- `export` never returns a reference that it has returned before.
- `live_objects`, `holders`, `protected_copies` and `waiting_for` list exactly what's in the tracker's books, once each and in order.
- A refused call changes nothing.
- The package's own code only panics if a counter overflows, which is checked at run time.

## What's only tested
- The messages do settle. Once the network has healed, no copy is in transit, and everyone has heard of the deaths and retirements, two rounds of `retry` are enough, however a process joined. Limited retries make a round once they've had room for each open question.
- Only a retry and `recall_copy` repeat a question.
- If nothing is lost and nobody dies or retires, everything is released without a `retry`, even if copies are recalled.
- If nobody dies, a retiring process finishes while every bystander is unreachable.
- A report of retirements releases what the dead held, in that call, if it was the last that the tracker was waiting for.
- A backlog of unanswered questions doesn't slow a loan, `has_finished` or a question about a copy or a death, and a long history of deaths doesn't slow the next report. Other processes' loans and copies don't slow a report of retirements.
- Naming the dead among the survivors, or naming a process again, doesn't multiply the cost of a report of deaths.
- A copy is only accepted once, however late it's repeated.
- A refusal gives the right reason.
- Copies and messages read back as they were written, and so do those that the first version wrote.

The first two are tried in 13,000 random runs with losses, repeats, deaths, latecomers and meddling peers, of which 4,000 allow mistakes in joining and 3,000 allow retirements. Another 2,000 depend on limited retries alone, with no mistakes in joining. The next two are tried in 1,000 and 500 that reorder everything.
