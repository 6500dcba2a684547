// The package's rules, proved for whole runs of real trackers. Users can't import this file.
//
// The rules are the claims of `run`. What they assume and the terms that they use come next, and
// then how a step is taken.

part proved_alone
part proofs/copies, proofs/invariant, proofs/release, proofs/retirement, proofs/void

import ./deaths { Fence }
import ./remoterefs { Cause, Effects, Handoff, Message, ProcessId, Reference, Serial, Tracker }

// One call of one process's tracker.
pub data Step { process: ProcessId, call: Call }

pub type Call =
  | start
  | export
  | hold(Reference)
  | drop(Reference)
  | send_copy(Reference, to: ProcessId)
  | receive_copy(Handoff)
  | recall_copy(Handoff)
  | receive(Message)
  | report_deaths(dead: List<ProcessId>, survivors: List<ProcessId>)
  | retire
  | report_retirements(List<ProcessId>)
  | retry
  | retry_up_to(limit: Int)

// One call of `report_deaths`.
type Report { reader: ProcessId, dead: List<ProcessId>, survivors: List<ProcessId> }

// A call left this tracker waiting for no survivor, so it's too late to correct the reports so far.
type Lull { tracker: Tracker, trackers: Map<ProcessId, Tracker>, reports: List<Report> }

// A process was told that a reference is void.
type Notice { process: ProcessId, reference: Reference }

pub type World {
  // The processes that have started.
  trackers: Map<ProcessId, Tracker> = Map(),
  // All that was ever sent. Nothing is taken out, so it can arrive late, often or never.
  messages: List<Message> = [],
  copies: List<Handoff> = [],
  released: List<Reference> = [],
  notices: List<Notice> = [],
  // The copies that their senders gave up on.
  recalled: List<Handoff> = [],
  retiring: List<ProcessId> = [],
  // Every process that anyone was told is dead or retired. It can still take steps, as if that were
  // a mistake.
  reported_dead: List<ProcessId> = [],
  // Those that did take a step after that.
  outlived: List<ProcessId> = [],
  reports: List<Report> = [],
  lulls: List<Lull> = [],
  // The copies that were accepted, numbered in that order.
  accepted_at: Map<Handoff, Size> = Map(),
  accepted_count: Size = 0,
  written_off: ProofOnly<SpecSet<ProcessId>> = proof_only(SpecSet<ProcessId>()),
}

// Any number of processes start at any time, and make any calls in any order.
pub fn run(steps: [Step]) -> World {
  // An object is never released while a live process holds it.
  claim every process, tracker in result.trackers {
    every reference in result.released {
      result.is_at_risk(reference)
        or result.reported_dead.has(process)
        or result.reported_dead.has(reference.owner)
        or tracker.hold_count(reference) == 0
    }
  }

  // Nor is it released while a copy is in transit, even to a process that hasn't started. That copy
  // is accepted whenever it arrives.
  claim every handoff: Handoff {
    if result.is_in_transit(handoff) and not result.is_at_risk(handoff.reference) {
      (result.reported_dead.has(handoff.reference.owner)
          or not result.released.has(handoff.reference))
        and if result.trackers.get(handoff.to) is some(recipient) { recipient.accepts(handoff) }
    }
  } by {
    copy_in_transit_is_good(result, handoff)
  }

  // Even a recalled copy, or a dead sender's, is safe for as long as it could be accepted.
  claim every handoff in result.copies {
    if result.released.has(handoff.reference) and not result.is_at_risk(handoff.reference) {
      result.reported_dead.has(handoff.to)
        or result.reported_dead.has(handoff.reference.owner)
        or result.is_barred(handoff)
        or (result.trackers.get(handoff.to) is some(recipient) and recipient.refuses(handoff))
    }
  }

  // No live process holds a finished process's object, or is being sent one, even after its exit.
  claim every reference: Reference {
    every process: ProcessId {
      if result.has_finished(reference.owner) and not result.is_spoiled(reference) {
        not result.is_held_by(process, reference)
      }
    }
  } by {
    finished_owner_is_unneeded(result, process, reference)
  }

  claim every handoff: Handoff {
    if result.is_in_transit(handoff) and not result.is_spoiled(handoff.reference) {
      not result.has_finished(handoff.reference.owner)
    }
  } by {
    copy_in_transit_is_protected(result, handoff)
    finished_owner_is_unneeded(result, handoff.from, handoff.reference)
  }

  // The rest hold however a process joined. No object is released twice.
  claim every reference: Reference { result.released.count_of(reference) <= 1 }

  // Once the messages about an object have settled, it has been released unless it's still held.
  claim every reference: Reference {
    if result.has_settled_object(reference) and not result.released.has(reference) {
      any process: ProcessId { result.is_held_by(process, reference) }
    }
  } by {
    unreleased_object_is_held(result, reference)
  }

  // Its owner then lists exactly the live processes that hold it, unless it was released early.
  claim every reference: Reference {
    every process: ProcessId {
      if result.has_settled_object(reference) {
        result.trackers[reference.owner].lists(reference, process, 1)
          == (result.is_held_by(process, reference) and not result.released.has(reference))
      }
    }
  } by {
    settled_list_is_exact(result, process, reference)
  }

  // If it was, each of them has been told.
  claim every reference in result.released {
    every process: ProcessId {
      if result.has_settled_object(reference) and result.is_held_by(process, reference) {
        result.notices.has(Notice { process, reference })
      }
    }
  } by {
    settled_list_is_exact(result, process, reference)
  }

  // A reference is only called void if its object has been released.
  claim every notice in result.notices { result.released.has(notice.reference) }

  // That takes a mistake in joining, or a report of the death of a process that was still running.
  claim every notice in result.notices {
    result.is_at_risk(notice.reference)
      or result.outlived.has(notice.process)
      or result.outlived.has(notice.reference.owner)
  }

  // No tracker refuses a message that another has sent it.
  claim every message in result.messages {
    remoterefs.has_say(message)
      and if result.trackers.get(message.to) is some(reader) { not reader.is_misdelivered(message) }
  }

  // A live process never waits on a registration that its live owner would ignore.
  claim every process, tracker in result.trackers {
    every question: Message {
      if tracker.awaits(question)
          and question.body is :register(_, _)
          and not result.reported_dead.has(process)
          and not result.reported_dead.has(question.to) {
        result.trackers.get(question.to) is some(owner) and owner.must_answer(question)
      }
    }
  } by {
    registration_is_answered(result, process, question)
  }

  // No live process relies on a finished one's copy, or could still accept one.
  claim every handoff in result.copies {
    if result.has_finished(handoff.from) and not result.reported_dead.has(handoff.to) {
      result.trackers.get(handoff.to) is some(recipient) and recipient.has_settled_copy(handoff)
    }
  }

  // No live process refuses a report that another has retired, once that has finished.
  claim every reader, tracker in result.trackers {
    every process: ProcessId {
      if result.has_finished(process)
          and process != reader
          and not result.reported_dead.has(reader) {
        tracker.believes_retired([process])
      }
    }
  } by {
    true_report_is_believed(result, reader, process)
  }

  // Once the messages have settled, a retiring process has finished, unless its object is still
  // held.
  claim every process in result.retiring {
    if result.has_settled_all_objects(process) and not result.has_finished(process) {
      result.has_borrower(process)
    }
  } by {
    unfinished_process_has_borrower(result, process)
  }

  // If nobody dies, a process only ever has a question for those that `waiting_for` lists.
  claim every _, tracker in result.trackers {
    every question: Message {
      if result.reports.is_empty() and tracker.awaits(question) { tracker.waits_for(question.to) }
    }
  }

  var world = World {}
  for step in steps {
    invariant world.keeps_invariants()

    if world.allows(step) { world.take_step(step) }
  }

  proof nothing_is_released_early(world)
  world
}

// All that the proof assumes. Nothing is forged, no id is used twice, and no tracker first hears of
// a process's end as a retirement unless that process has finished.
fn World.allows(self, step: Step) -> Bool {
  if not @trackers.has(step.process) { return step.call is :start }
  match step.call {
    :start => false
    :receive_copy(handoff) => @copies.has(handoff)
    :receive(message) => @messages.has(message)
    :report_retirements(retired) =>
      retired.all(process => @has_finished(process) or @trackers[step.process].knows_dead(process))
    else => true
  }
}

// The terms that the claims use.

spec fn World.is_held_by(self, process: ProcessId, reference: Reference) -> Bool {
  not @reported_dead.has(process)
    and @trackers.get(process) is some(tracker)
    and tracker.hold_count(reference) > 0
}

// This goes by what happened, and not by what any tracker believes.
fn World.is_in_transit(self, handoff: Handoff) -> Bool {
  @copies.has(handoff)
    and not @accepted_at.has(handoff)
    and not @recalled.has(handoff)
    and not @retiring.has(handoff.to)
    and not @reported_dead.has(handoff.from)
    and not @reported_dead.has(handoff.to)
}

// The messages about an object have settled, as one process sees it: that process has written off
// all the dead, and no live process is waiting to hear about the object.
spec fn World.messages_have_settled(self, process: ProcessId, reference: Reference) -> Bool {
  @trackers.get(process) is some(own)
    and (every dead in @reported_dead { own.writes_off(dead) })
    and every other, tracker in @trackers {
      @reported_dead.has(other) or tracker.is_quiet_about(reference)
    }
}

// They have about an object that exists, as its owner sees it.
spec fn World.has_settled_object(self, reference: Reference) -> Bool {
  @has_exported(reference) and @messages_have_settled(reference.owner, reference)
}

spec fn World.has_settled_all_objects(self, process: ProcessId) -> Bool {
  every reference: Reference { @messages_have_settled(process, reference) }
}

// A tracker is quiet when its `retry` has nothing to send, so that's how a user can tell.
pub proof fn quiet_world_has_settled(world: World, process: ProcessId) {
  require every other, tracker in world.trackers {
    world.reported_dead.has(other) or tracker.is_quiet()
  }

  require world.trackers.get(process) is some(own)
    and own.process == process
    and every dead in world.reported_dead { own.knows_dead(dead) }
  claim world.has_settled_all_objects(process)
  claim every reference: Reference {
    if world.trackers[process].has_exported(reference) { world.has_settled_object(reference) }
  }
}

spec fn World.has_exported(self, reference: Reference) -> Bool {
  @trackers.get(reference.owner) is some(owner) and owner.has_exported(reference)
}

spec fn World.has_borrower(self, owner: ProcessId) -> Bool {
  any reference: Reference {
    reference.owner == owner and any process: ProcessId { @is_held_by(process, reference) }
  }
}

fn World.has_finished(self, process: ProcessId) -> Bool { has_finished_among(@trackers, process) }

fn has_finished_among(trackers: Map<ProcessId, Tracker>, process: ProcessId) -> Bool {
  trackers.get(process) is some(tracker) and tracker.has_finished()
}

// Whether README.md's terms about joining were broken for this object. A process accepted a copy of
// it from one that has died, though some tracker, before or since, ended its wait about that death
// with the process left out of all its reports.
fn World.is_at_risk(self, reference: Reference) -> Bool {
  @accepted_at.any((handoff, _) => handoff.reference == reference and @is_barred(handoff))
}

// That, or the owner was still running when it was reported dead or retired.
spec fn World.is_spoiled(self, reference: Reference) -> Bool {
  @is_at_risk(reference) or @outlived.has(reference.owner)
}

fn Report.calls_for(self, fence: Fence) -> Bool {
  @dead.has(fence.dead) and (@survivors.has(fence.survivor) or fence.survivor == @reader)
}

fn has_called_for(reports: [Report], reader: ProcessId, fence: Fence) -> Bool {
  reports.any(report => report.reader == reader and report.calls_for(fence))
}

fn Lull.leaves_out(self, process: ProcessId, dead: ProcessId) -> Bool {
  @tracker.knows_dead(dead)
    and not (has_called_for(@reports, @tracker.process, Fence { survivor: process, dead })
      or @tracker.knows_dead(process)
      or has_finished_among(@trackers, process)
      or has_finished_among(@trackers, dead))
}

fn World.has_left_out(self, process: ProcessId, dead: ProcessId) -> Bool {
  @lulls.any(lull => lull.leaves_out(process, dead))
}

// Whether the recipient has to be told of the sender's death before it's given this copy.
fn World.is_barred(self, handoff: Handoff) -> Bool { @has_left_out(handoff.to, handoff.from) }

// How a step is taken.

// The claims all follow from these, which the parts in proofs/ define.
spec fn World.keeps_invariants(self) -> Bool {
  @is_consistent()
    and @is_accounted_for()
    and @keeps_copies_good()
    // This one is for the rules about void references and a finished owner's objects.
    and @voids_nothing_good()
    // And this for the rule about bystanders.
    and @only_fences_off_the_dead()
}

fn World.take_step(edit self, step: Step) {
  proved require @keeps_invariants() and @allows(step)
  claim @keeps_invariants()

  if step.call is :start {
    @trackers[step.process] = Tracker(step.process)
    proof start_is_consistent(old self, self, step.process)
    proof start_is_accounted_for(old self, self, step.process)
    proof start_keeps_copies_good(old self, self, step.process)
    proof start_voids_nothing_good(old self, self, step.process)
    return
  }

  var tracker = copy @trackers[step.process]
  (effects, sent) = make_call(edit tracker, step.call) catch _ { return }
  @record(step, tracker, effects, sent)
  prove every reference: Reference {
    effects.void.has(reference)
      == (old @trackers)[step.process].learns_is_void(reference, cause_of(step.call))
  }

  prove @has_true_records()
  prove every notice: Notice {
    @notices.has(notice)
      == ((old @notices).has(notice)
        or (notice.process == step.process and effects.void.has(notice.reference)))
  }

  proof if (old self).has_finished(step.process) {
    remoterefs.stays_finished((old @trackers)[step.process], tracker, cause_of(step.call))
  }

  proof stays_consistent(old self, self, step)
  proof stays_accounted_for(old self, self, step)
  proof copies_stay_good(old self, self, step, effects, sent)
  proof nothing_good_is_voided(old self, self, step)
  proof only_a_death_opens_a_fence(old self, self, step)
}

fn make_call(edit tracker: Tracker, call: Call) -> (Effects, Handoff?) {
  claim if fails { identical(tracker, old tracker) }
  claim if succeeds {
    remoterefs.keeps_promises(old tracker, tracker, cause_of(call), result.0)
  }

  claim remoterefs.remembers_drops(old tracker, tracker)
  claim if (old tracker).is_tidy() { tracker.is_tidy() }
  claim if succeeds { fits_call(old tracker, tracker, call) }
  claim if succeeds { fits_copies(old tracker, tracker, call, result.0, result.1) }
  claim if succeeds and result.1 is some(handoff) {
    handoff.from == tracker.process and tracker.protects(handoff)
  }

  claim if succeeds and call is :retry_up_to(limit) {
    limit >= 1 and remoterefs.takes_turns(old tracker, tracker, limit, result.0)
  } else {
    every question: Message {
      tracker.place_of(question) == (old tracker).place_of(question)
    }
  }

  var effects = Effects {}
  match call {
    :start => {}
    :export => _ = tracker.export()
    :hold(reference) => tracker.hold(reference)
    :drop(reference) => effects = tracker.drop(reference)
    :send_copy(reference, to) => return (effects, tracker.send_copy(reference, to))
    :receive_copy(handoff) => effects = tracker.receive_copy(handoff)
    :recall_copy(handoff) => effects = tracker.recall_copy(handoff)
    :receive(message) => effects = tracker.receive(message)
    :report_deaths(dead, survivors) => effects = tracker.report_deaths(dead, survivors)
    :retire => effects = tracker.retire()
    :report_retirements(retired) => effects = tracker.report_retirements(retired)
    :retry => effects = tracker.retry()
    :retry_up_to(limit) => effects = tracker.retry_up_to(limit)
  }

  (effects, none)
}

fn World.record(edit self, step: Step, tracker: Tracker, effects: Effects, sent: Handoff?) {
  if step.call is :report_deaths(dead, survivors) {
    @reported_dead.extend(dead)
    @reports.push(Report { reader: step.process, dead, survivors })
  }

  if step.call is :report_retirements(retired) { @reported_dead.extend(retired) }
  if step.call is :retire { @retiring.push(step.process) }
  if @reported_dead.has(step.process) { @outlived.push(step.process) }
  @trackers[step.process] = tracker
  if tracker.has_all_fences() {
    @lulls.push(Lull { tracker, trackers: @trackers, reports: @reports })
  }

  @messages.extend(effects.messages)
  @released.extend(effects.released)
  @notices.extend(notices_for(step.process, effects.void))
  if sent is some(handoff) { @copies.push(handoff) }
  if step.call is :recall_copy(handoff) { @recalled.push(handoff) }
  if step.call is :receive_copy(handoff) {
    @accepted_count += 1
    @accepted_at[handoff] = @accepted_count
  }

  @written_off = proof_only(
    @written_off.union(SpecSet.of(@reported_dead).filter(dead => tracker.writes_off(dead)))
  )
}

fn notices_for(process: ProcessId, void: [Reference]) -> List<Notice> {
  claim every notice: Notice {
    result.has(notice) == (notice.process == process and void.has(notice.reference))
  }

  void.map(reference => Notice { process, reference })
}
