// Why nothing is called void in a run that keeps README.md's terms, even if an owner dies while its
// answer to a late registration is on the way.
//
// Nobody needed the object when its live owner released it. Only a copy from a process that needs
// it could change that, so nobody ever registers for it again.

part of proved

spec fn World.voids_nothing_good(self) -> Bool {
  (every reference in @released {
    every process: ProcessId { @is_spoiled(reference) or not @needs(process, reference) }
  })
    and every notice in @notices {
      @is_spoiled(notice.reference) or @outlived.has(notice.process)
    }
}

// Every step keeps the invariant.

spec fn is_void_step(was: World, now: World, step: Step) -> Bool {
  is_step(was, now, step)
    and now.is_consistent()
    and was.voids_nothing_good()
    and every process: ProcessId {
      now.outlived.has(process)
        == (was.outlived.has(process)
          or (process == step.process and now.reported_dead.has(process)))
    }
}

proof fn released_object_stays_unneeded(
  was: World,
  now: World,
  step: Step,
  process: ProcessId,
  reference: Reference,
) {
  require is_void_step(was, now, step) and now.released.has(reference)
  require not now.is_spoiled(reference)
  claim not now.needs(process, reference)

  risk_remains(was, now, step, reference)
  if not now.needs(process, reference) { return }
  if not was.released.has(reference) {
    prove step.process == reference.owner
    needed_object_is_alive(now, process, reference)
  } else if step.call is :receive_copy(handoff)
      and handoff.reference == reference
      and handoff.to == process {
    sender_needs_reference(was, handoff)
  } else {
    prove not was.needs(process, reference)
  }
}

proof fn notice_is_for_spoiled_object(was: World, now: World, step: Step, notice: Notice) {
  require is_void_step(was, now, step) and now.notices.has(notice)
  claim now.is_spoiled(notice.reference) or now.outlived.has(notice.process)

  risk_remains(was, now, step, notice.reference)
  if was.notices.has(notice) { return }
  notice_is_true(was, now, step, notice)
  prove was.trackers[notice.process].needs(notice.reference)
}

proof fn nothing_good_is_voided(was: World, now: World, step: Step) {
  require is_void_step(was, now, step)
  claim now.voids_nothing_good()

  prove every reference in now.released {
    every process: ProcessId {
      now.is_spoiled(reference) or not now.needs(process, reference)
    }
  } by {
    if not now.is_spoiled(reference) {
      released_object_stays_unneeded(was, now, step, process, reference)
    }
  }

  prove every notice in now.notices {
    now.is_spoiled(notice.reference) or now.outlived.has(notice.process)
  } by {
    notice_is_for_spoiled_object(was, now, step, notice)
  }
}

proof fn start_voids_nothing_good(was: World, now: World, process: ProcessId) {
  require was.voids_nothing_good() and is_start(was, now, process)
  claim now.voids_nothing_good()
}
