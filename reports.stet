// What a Tracker's claims say about a report of deaths or retirements: what it changes, and when
// it's ignored or refused. None of this is compiled.

part of remoterefs

// A report of deaths makes a process wait for a fence from each survivor that the report names,
// and for its own, unless it has asked for that one before or the death is closed. Only the death
// of another survivor ends the wait for it.
internal spec fn learns_of_deaths(
  was: Tracker,
  now: Tracker,
  dead: [ProcessId],
  survivors: [ProcessId],
) -> Bool {
  (every process: ProcessId {
    now.knows_dead(process) == (was.knows_dead(process) or dead.has(process))
  })
    and every fence: Fence {
      is_named =
        dead.has(fence.dead) and (survivors.has(fence.survivor) or fence.survivor == now.process)
      is_due = was.deaths.awaits(fence) or (is_named and was.can_add(fence))
      is_moot = now.knows_dead(fence.survivor) or now.writes_off(fence.dead)
      now.can_add(fence) == (was.can_add(fence) and not is_named and not is_moot)
        and if now.deaths.awaits(fence) {
          is_due
        } else {
          not is_due or now.knows_dead(fence.survivor) or now.has_put_up(fence)
        }
    }
}

// A report of retirements ends the protection of the copies to those that it newly names, and makes
// a process wait for no new fence.
internal spec fn learns_of_retirements(was: Tracker, now: Tracker, retired: [ProcessId]) -> Bool {
  (every process: ProcessId {
    now.knows_dead(process) == (was.knows_dead(process) or retired.has(process))
  })
    and (if was.has_all_fences() { now.has_all_fences() })
    and deaths.stays_correctable(was.deaths, now.deaths)
    and (every handoff: Handoff {
      if retired.has(handoff.to) and not was.knows_dead(handoff.to) {
        not now.protects(handoff)
      } else {
        now.protects(handoff) == was.protects(handoff) or now.writes_off(handoff.to)
      }
    })
    and every fence: Fence {
      (if now.deaths.awaits(fence) { was.deaths.awaits(fence) })
        and if now.counts_on(fence) {
          was.counts_on(fence) or now.has_put_up(fence) or not was.knows_dead(fence.dead)
        }
    }
}

// Whether a report has no new death, and no survivor that could still be added.
internal spec fn Tracker.has_heard_it_all(self, dead: [ProcessId], survivors: [ProcessId]) -> Bool {
  every process in dead {
    @knows_dead(process)
      and every survivor in survivors { not @can_add(Fence { survivor, dead: process }) }
  }
}

internal spec fn Tracker.believes_retired(self, retired: [ProcessId]) -> Bool {
  every process in retired {
    process != @process and (@knows_dead(process) or not @depends_on(process))
  }
}

// Whether this tracker's own books show that a process hasn't finished.
internal spec fn Tracker.depends_on(self, process: ProcessId) -> Bool {
  @has_holder(process) or any handoff: Handoff { @waits_on(handoff) and handoff.from == process }
}
