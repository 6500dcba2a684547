// Why the rules in proved.stet hold.
//
// A process that needs a reference is either on its owner's list, or is registering because of a
// copy that its sender still protects. That sender needs the reference too, and got it earlier. So
// following the senders back has to end at a process that's on the list. Only a mistake in
// joining breaks that chain, and only for the object that it puts at risk.

part of proved

spec fn World.is_consistent(self) -> Bool {
  @has_true_records()
    and @has_true_messages()
    and @has_true_notices()
    and @lists_confirmed_holders()
    and @protects_unsettled_copies()
    and @has_ordered_sources()
    and @counts_on_real_fences()
    and @heeds_every_report()
    and @writes_off_only_the_fenced()
}

spec fn World.has_true_records(self) -> Bool {
  (every process, tracker in @trackers {
    tracker.process == process
      and tracker.is_retiring() == @retiring.has(process)
      and every dead: ProcessId {
        if tracker.knows_dead(dead) { @reported_dead.has(dead) }
      }
  })
    and (every dead: ProcessId {
      if @written_off.has(dead) { @reported_dead.has(dead) }
    })
    and (every process in @retiring { @trackers.has(process) })
    and (every lull in @lulls {
      every dead: ProcessId {
        if lull.tracker.knows_dead(dead) { @reported_dead.has(dead) }
      }
    })
    and (every handoff: Handoff { @time_of(handoff) <= @accepted_count })
    and every reference: Reference {
      @released.count_of(reference)
        == if @trackers.get(reference.owner) is some(owner) {
          owner.release_count(reference)
        } else {
          0
        }
    }
}

spec fn World.has_true_messages(self) -> Bool {
  every message in @messages { @is_true(message) }
}

spec fn World.is_true(self, message: Message) -> Bool {
  @trackers.get(message.from) is some(author) and match message.body {
    :registered(reference, number) => @honors(reference, message.to, number)
    else => author.may_say(message, :nothing)
  }
}

spec fn World.has_true_notices(self) -> Bool {
  every notice in @notices { @warrants(notice) }
}

spec fn World.warrants(self, notice: Notice) -> Bool {
  @released.has(notice.reference)
    and (@is_at_risk(notice.reference)
      or @written_off.has(notice.process)
      or @reported_dead.has(notice.reference.owner))
}

// The owner lists this registration, if it still has to.
spec fn World.honors(self, reference: Reference, process: ProcessId, number: Serial) -> Bool {
  process == reference.owner
    or @written_off.has(process)
    or (@trackers.get(process) is some(holder) and holder.has_left(reference, number))
    or (@trackers.get(reference.owner) is some(owner) and owner.lists(reference, process, number))
}

// Whether a process has had a reason to stop registering, other than being listed.
spec fn World.is_excused(self, process: ProcessId, reference: Reference) -> Bool {
  @reported_dead.has(reference.owner) or @notices.has(Notice { process, reference })
}

spec fn World.lists_confirmed_holders(self) -> Bool {
  every process, tracker in @trackers {
    every reference: Reference {
      if tracker.confirmed(reference) is some(number) {
        @is_excused(process, reference) or @honors(reference, process, number)
      }
    }
  }
}

spec fn World.protects_unsettled_copies(self) -> Bool {
  every handoff in @copies { @is_covered(handoff) }
}

spec fn World.is_covered(self, handoff: Handoff) -> Bool {
  @written_off.has(handoff.to)
    or (@trackers.get(handoff.from) is some(sender) and sender.protects(handoff))
    or (@trackers.get(handoff.to) is some(recipient) and recipient.has_settled_copy(handoff))
}

// This rules out a ring of processes that only cover for each other.
spec fn World.has_ordered_sources(self) -> Bool {
  every process: ProcessId {
    every reference: Reference { @has_ordered_source(process, reference) }
  }
}

spec fn World.has_ordered_source(self, process: ProcessId, reference: Reference) -> Bool {
  if @source(process, reference) is some(handoff) {
    @copies.has(handoff)
      and @accepted_at.has(handoff)
      and if @source(handoff.from, reference) is some(earlier) {
        @is_at_risk(reference) or @written_off.has(process) or @time_of(earlier) < @time_of(handoff)
      }
  }
}

spec fn World.source(self, process: ProcessId, reference: Reference) -> Handoff? {
  (try @trackers.get(process)).source(reference)
}

spec fn World.time_of(self, handoff: Handoff) -> Int { @accepted_at.get(handoff) else 0 }

// A tracker frees nothing on the strength of a fence that a report could still add.
spec fn World.counts_on_real_fences(self) -> Bool {
  every _, tracker in @trackers {
    every fence: Fence {
      if tracker.counts_on(fence) { @is_up(fence) or tracker.can_add(fence) }
    }
  }
}

// So if it ends its wait without that fence, its reports have all left the survivor out.
spec fn World.heeds_every_report(self) -> Bool {
  every process: ProcessId {
    every fence: Fence { @heeds_reports(process, fence) }
  }
}

spec fn World.heeds_reports(self, process: ProcessId, fence: Fence) -> Bool {
  if has_called_for(@reports, process, fence) {
    @trackers.get(process) is some(tracker) and not tracker.can_add(fence)
  }
}

spec fn World.writes_off_only_the_fenced(self) -> Bool {
  every fence: Fence {
    if @written_off.has(fence.dead) { @written_off.has(fence.survivor) or @is_up(fence) }
  }
}

// A process that was left out needs no fence. If it accepts the dead one's copy, that's at risk.
// Nor is one needed if either has finished, since no copy between them is still to be settled.
spec fn World.is_up(self, fence: Fence) -> Bool {
  @has_left_out(fence.survivor, fence.dead)
    or @has_finished(fence.survivor)
    or @has_finished(fence.dead)
    or (@trackers.get(fence.survivor) is some(survivor) and survivor.is_clear_of(fence.dead))
}

spec fn World.is_alive(self, reference: Reference) -> Bool {
  @trackers.get(reference.owner) is some(owner) and owner.is_alive(reference)
}

// Whether a process that hasn't been written off needs a reference.
spec fn World.needs(self, process: ProcessId, reference: Reference) -> Bool {
  not @written_off.has(process)
    and @trackers.get(process) is some(tracker)
    and tracker.needs(reference)
}

// What follows from the invariant.

proof fn sender_needs_reference(world: World, handoff: Handoff) {
  require world.protects_unsettled_copies() and world.writes_off_only_the_fenced()
  require world.copies.has(handoff) and not world.written_off.has(handoff.to)
  require not world.is_barred(handoff)
  require if world.trackers.get(handoff.to) is some(recipient) {
    not recipient.has_settled_copy(handoff)
  }

  claim world.needs(handoff.from, handoff.reference)

  // The recipient hasn't fenced the sender off, so nobody can have written the sender off.
  prove not world.is_up(Fence { survivor: handoff.to, dead: handoff.from })
}

proof fn source_needs_reference(world: World, process: ProcessId, reference: Reference) {
  require world.is_consistent() and not world.written_off.has(process)
  require not world.is_at_risk(reference)
  claim if world.source(process, reference) is some(handoff) {
    world.needs(handoff.from, reference)
  }

  if world.source(process, reference) is some(handoff) {
    prove handoff.reference == reference and world.trackers[process].waits_on(handoff)
    sender_needs_reference(world, handoff)
  }
}

proof fn needed_object_is_alive(world: World, process: ProcessId, reference: Reference) {
  require world.is_consistent() and world.needs(process, reference)
  require not world.reported_dead.has(reference.owner) and not world.is_at_risk(reference)
  claim world.is_alive(reference)
  decreases if world.source(process, reference) is some(handoff) {
    world.time_of(handoff) + 1
  } else {
    0
  }

  if world.source(process, reference) is some(handoff) {
    // The sender got the reference earlier, which is why the recursion ends.
    prove world.has_ordered_source(process, reference)
    source_needs_reference(world, process, reference)
    needed_object_is_alive(world, handoff.from, reference)
  } else {
    prove world.trackers[process].confirmed(reference) is some(number)
      and world.honors(reference, process, number)
  }
}

proof fn nothing_is_released_early(world: World) {
  require world.is_consistent()
  claim every process, tracker in world.trackers {
    every reference in world.released {
      world.is_at_risk(reference)
        or world.reported_dead.has(process)
        or world.reported_dead.has(reference.owner)
        or tracker.hold_count(reference) == 0
    }
  } by {
    if world.needs(process, reference)
        and not world.reported_dead.has(reference.owner)
        and not world.is_at_risk(reference) {
      needed_object_is_alive(world, process, reference)
    }
  }

  claim every handoff in world.copies {
    if not (world.trackers.get(handoff.to) is some(recipient) and recipient.refuses(handoff))
        and not world.is_barred(handoff)
        and not world.is_at_risk(handoff.reference)
        and not world.reported_dead.has(handoff.to)
        and not world.reported_dead.has(handoff.reference.owner) {
      not world.released.has(handoff.reference)
    }
  } by {
    sender_needs_reference(world, handoff)
    needed_object_is_alive(world, handoff.from, handoff.reference)
  }
}

// What one step does.

spec fn cause_of(call: Call) -> Cause {
  match call {
    :send_copy(_, _) => :sending
    :recall_copy(handoff) => :recalling(handoff)
    :retry | :retry_up_to(_) => :retrying
    :receive_copy(handoff) => :handoff(handoff)
    :receive(message) => :message(message)
    :report_deaths(_, _) => :deaths
    :retire => :retiring
    :report_retirements(_) => :retirements
    else => :nothing
  }
}

spec fn fits_call(was: Tracker, now: Tracker, call: Call) -> Bool {
  match call {
    :receive_copy(handoff) => handoff.to == was.process and not was.refuses(handoff)
    :receive(message) => message.to == was.process
    :report_deaths(dead, survivors) => remoterefs.learns_of_deaths(was, now, dead, survivors)
    :report_retirements(retired) => remoterefs.learns_of_retirements(was, now, retired)
    else => true
  }
}

spec fn is_step(was: World, now: World, step: Step) -> Bool {
  before = was.trackers.get(step.process) else return false
  after = now.trackers.get(step.process) else return false
  was.is_consistent()
    and was.allows(step)
    and now.has_true_records()
    and remoterefs.changes_safely(before, after, cause_of(step.call))
    and fits_call(before, after, step.call)
    and (if before.has_finished() { after.has_finished() })
    and (every other: ProcessId {
      other == step.process or identical(now.trackers.get(other), was.trackers.get(other))
    })
    and (every message in now.messages {
      was.messages.has(message) or after.may_say(message, cause_of(step.call))
    })
    and (every notice: Notice {
      now.notices.has(notice)
        == (was.notices.has(notice)
          or (notice.process == step.process
            and before.learns_is_void(notice.reference, cause_of(step.call))))
    })
    and (every handoff in was.copies { now.copies.has(handoff) })
    and (every handoff in now.copies {
      was.copies.has(handoff) or (handoff.from == step.process and after.protects(handoff))
    })
    and (every dead in was.reported_dead { now.reported_dead.has(dead) })
    and (every reader: ProcessId {
      every fence: Fence {
        has_called_for(now.reports, reader, fence)
          == (has_called_for(was.reports, reader, fence)
            or (reader == step.process
              and step.call is :report_deaths(dead, survivors)
              and Report { reader, dead, survivors }.calls_for(fence)))
      }
    })
    and (every fence: Fence {
      now.has_left_out(fence.survivor, fence.dead)
        == (was.has_left_out(fence.survivor, fence.dead)
          or (after.has_all_fences()
            and Lull { tracker: after, trackers: now.trackers, reports: now.reports }.leaves_out(
              fence.survivor, fence.dead,
            )))
    })
    and (every handoff: Handoff {
      now.accepted_at.has(handoff)
        == (was.accepted_at.has(handoff) or cause_of(step.call) == :handoff(handoff))
    })
    and (every dead: ProcessId {
      now.written_off.has(dead) == (was.written_off.has(dead) or after.writes_off(dead))
    })
    and every handoff: Handoff {
      now.time_of(handoff)
        == if cause_of(step.call) == :handoff(handoff) {
          was.accepted_count + 1
        } else {
          was.time_of(handoff)
        }
    }
}

// Every step keeps the invariant.

proof fn stays_honored(
  was: World,
  now: World,
  step: Step,
  reference: Reference,
  process: ProcessId,
  number: Serial,
) {
  require is_step(was, now, step)
  claim if was.honors(reference, process, number) { now.honors(reference, process, number) }

  if step.call is :receive(message) { prove was.is_true(message) }
}

proof fn message_is_true(was: World, now: World, step: Step, message: Message) {
  require is_step(was, now, step) and now.messages.has(message)
  claim now.is_true(message)

  if was.messages.has(message) { prove was.is_true(message) }
  if message.body is :registered(reference, number) {
    stays_honored(was, now, step, reference, message.to, number)
  }
}

proof fn holder_is_listed(
  was: World,
  now: World,
  step: Step,
  process: ProcessId,
  reference: Reference,
) {
  require is_step(was, now, step) and now.trackers.has(process)
  claim if now.trackers[process].confirmed(reference) is some(number) {
    now.is_excused(process, reference) or now.honors(reference, process, number)
  }

  if step.call is :receive(message) { prove was.is_true(message) }
  if now.trackers[process].confirmed(reference) is some(number) {
    stays_honored(was, now, step, reference, process, number)
  }
}

proof fn copy_is_covered(was: World, now: World, step: Step, handoff: Handoff) {
  require is_step(was, now, step) and now.copies.has(handoff)
  claim now.is_covered(handoff)
}

proof fn source_is_ordered(
  was: World,
  now: World,
  step: Step,
  process: ProcessId,
  reference: Reference,
) {
  require is_step(was, now, step)
  claim now.has_ordered_source(process, reference)

  prove was.has_ordered_source(process, reference)

  risk_remains(was, now, step, reference)
  if not was.written_off.has(process) and not was.is_at_risk(reference) {
    source_needs_reference(was, process, reference)
  }

  source_is_old_or_new(was, now, step, process, reference)
  if now.source(process, reference) is some(handoff) {
    source_is_old_or_new(was, now, step, handoff.from, reference)
  }

  if step.call is :receive_copy(handoff)
      and not was.written_off.has(handoff.to)
      and not was.is_barred(handoff) {
    sender_needs_reference(was, handoff)
  }
}

proof fn source_is_old_or_new(
  was: World,
  now: World,
  step: Step,
  process: ProcessId,
  reference: Reference,
) {
  require is_step(was, now, step)
  claim if now.source(process, reference) is some(handoff) {
    if step.call is :receive_copy(accepted) and accepted == handoff {
      process == handoff.to and handoff.reference == reference and not was.needs(process, reference)
    } else {
      was.source(process, reference) == handoff
    }
  }

  if now.source(process, reference) is some(handoff) { prove handoff.reference == reference }
  if was.source(process, reference) is some(handoff) {
    prove was.trackers[process].waits_on(handoff)
  }
}

proof fn risk_remains(was: World, now: World, step: Step, reference: Reference) {
  require is_step(was, now, step)
  claim if was.is_at_risk(reference) { now.is_at_risk(reference) }
  claim if step.call is :receive_copy(handoff) and was.is_barred(handoff) {
    now.is_at_risk(handoff.reference)
  }

  prove every handoff: Handoff {
    if was.is_barred(handoff) { now.is_barred(handoff) }
  }
}

proof fn report_is_heeded(was: World, now: World, step: Step, process: ProcessId, fence: Fence) {
  require is_step(was, now, step)
  claim now.heeds_reports(process, fence)

  prove was.heeds_reports(process, fence)
}

// A report that comes after the wait has ended is too late to undo this.
proof fn uncalled_fence_is_up(was: World, now: World, step: Step, fence: Fence) {
  require is_step(was, now, step) and not has_called_for(now.reports, step.process, fence)
  require now.trackers[step.process].writes_off(fence.dead)
  require not now.trackers[step.process].knows_dead(fence.survivor)
  claim now.is_up(fence)
}

proof fn fence_is_up(was: World, now: World, step: Step, process: ProcessId, fence: Fence) {
  require is_step(was, now, step) and now.trackers.has(process)
  claim if was.is_up(fence) { now.is_up(fence) }
  claim if now.trackers[process].counts_on(fence) {
    now.is_up(fence) or now.trackers[process].can_add(fence)
  }

  prove was.heeds_reports(process, fence)

  if step.call is :receive(message) { prove was.is_true(message) }

  before = was.trackers[step.process]
  after = now.trackers[step.process]
  if process != step.process or not after.counts_on(fence) { return }
  if was.is_up(fence) or now.is_up(fence) { return }
  prove not after.has_put_up(fence)
  prove if before.counts_on(fence) { before.can_add(fence) }
  prove if not before.knows_dead(fence.dead) { before.can_add(fence) }

  // A report could still have added this fence, so none has called for it.
  prove before.can_add(fence) and not has_called_for(now.reports, process, fence)

  // If the wait has ended, its survivor was therefore left out.
  if after.has_all_fences() { uncalled_fence_is_up(was, now, step, fence) }
  prove if step.call is :report_retirements(_) { before.knows_dead(fence.dead) }
}

proof fn notice_is_true(was: World, now: World, step: Step, notice: Notice) {
  require is_step(was, now, step) and now.notices.has(notice)
  claim now.warrants(notice)

  risk_remains(was, now, step, notice.reference)
  if step.call is :receive(message) { prove was.is_true(message) }
  prove was.released.has(notice.reference)
  if was.needs(notice.process, notice.reference)
      and not was.reported_dead.has(notice.reference.owner)
      and not was.is_at_risk(notice.reference) {
    needed_object_is_alive(was, notice.process, notice.reference)
  }

  if was.source(notice.process, notice.reference) is some(handoff) {
    prove handoff.reference == notice.reference and was.trackers[notice.process].waits_on(handoff)
  }
}

proof fn stays_consistent(was: World, now: World, step: Step) {
  require is_step(was, now, step)
  claim now.is_consistent()

  prove every message in now.messages { now.is_true(message) } by {
    message_is_true(was, now, step, message)
  }

  prove every notice in now.notices { now.warrants(notice) } by {
    notice_is_true(was, now, step, notice)
  }

  prove every process, tracker in now.trackers {
    every reference: Reference {
      if tracker.confirmed(reference) is some(number) {
        now.is_excused(process, reference) or now.honors(reference, process, number)
      }
    }
  } by {
    holder_is_listed(was, now, step, process, reference)
  }

  prove every handoff in now.copies { now.is_covered(handoff) } by {
    copy_is_covered(was, now, step, handoff)
  }

  prove every process: ProcessId {
    every reference: Reference { now.has_ordered_source(process, reference) }
  } by {
    source_is_ordered(was, now, step, process, reference)
  }

  prove every process, tracker in now.trackers {
    every fence: Fence {
      if tracker.counts_on(fence) { now.is_up(fence) or tracker.can_add(fence) }
    }
  } by {
    fence_is_up(was, now, step, process, fence)
  }

  prove every process: ProcessId {
    every fence: Fence { now.heeds_reports(process, fence) }
  } by {
    report_is_heeded(was, now, step, process, fence)
  }

  prove every fence: Fence {
    if now.written_off.has(fence.dead) { now.written_off.has(fence.survivor) or now.is_up(fence) }
  }
}

spec fn is_start(was: World, now: World, process: ProcessId) -> Bool {
  not was.trackers.has(process)
    and now.trackers.get(process) is some(tracker)
    and tracker.is_new(process)
    and identical(now, World { ..was, trackers: now.trackers })
    and every other: ProcessId {
      other == process or identical(now.trackers.get(other), was.trackers.get(other))
    }
}

proof fn start_is_consistent(was: World, now: World, process: ProcessId) {
  require was.is_consistent() and is_start(was, now, process)
  claim now.is_consistent()

  prove now.has_true_records()
  prove every message in now.messages { now.is_true(message) } by { prove was.is_true(message) }
  prove now.lists_confirmed_holders()
  prove now.protects_unsettled_copies()
  prove every other: ProcessId {
    every reference: Reference { now.has_ordered_source(other, reference) }
  } by {
    prove was.has_ordered_source(other, reference)
  }

  prove now.counts_on_real_fences()
  prove now.writes_off_only_the_fenced()
}
