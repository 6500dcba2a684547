// What a process knows about those that have died.
//
// A dead process's holds can't just be canceled, since it may have been protecting a copy whose
// recipient hasn't registered yet. So each survivor first has to *fence it off*: refuse its copies
// from now on, and finish registering for those already accepted.
//
// A death is *new* until its first report, and then *open* while this process waits for fences.
// There's one wait for all deaths. When it ends they're all *closed*, as a retirement is at once.

import ./wire { ProcessId }

pub data Fence { survivor: ProcessId, dead: ProcessId }

// A death that a report can still do something about.
pub type Status = new | open

pub type Deaths {
  dead: Set<ProcessId>,
  // These are kept by survivor, so that a death needn't go through the fences of all the others.
  awaited: Map<ProcessId, Set<Fence>>,
  // The deaths since the wait last ended, to which a further report can still add survivors.
  open: Set<ProcessId>,
  // Their fences that are up, so that such a report doesn't ask for those again.
  confirmed: Set<Fence>,
}
  claim every survivor, fences in @awaited {
    not @dead.has(survivor)
      and not fences.is_empty()
      and every fence in fences { fence.survivor == survivor and @open.has(fence.dead) }
  }
  claim every process in @open { @dead.has(process) and not @awaited.is_empty() }
  claim every fence in @confirmed { @open.has(fence.dead) }

pub fn Deaths.new() -> Deaths {
  Deaths { dead: Set(), awaited: Map(), open: Set(), confirmed: Set() }
}

pub fn Deaths.has(self, process: ProcessId) -> Bool { @dead.has(process) }

// Whether it's too late for a report of this death to change anything.
pub spec fn Deaths.is_closed(self, process: ProcessId) -> Bool {
  @has(process) and not @open.has(process)
}

// Whether a report could still start the wait for a fence.
pub spec fn Deaths.can_add(self, fence: Fence) -> Bool {
  not (@is_closed(fence.dead) or @has(fence.survivor) or @awaits(fence) or @confirmed.has(fence))
}

// Whether this process isn't waiting for a fence that it needs.
pub spec fn Deaths.counts_on(self, fence: Fence) -> Bool {
  @has(fence.dead) and not @has(fence.survivor) and not @awaits(fence)
}

pub spec fn Deaths.awaits(self, fence: Fence) -> Bool {
  @awaited.get(fence.survivor) is some(fences) and fences.has(fence)
}

pub spec fn Deaths.awaits_survivor(self, survivor: ProcessId) -> Bool {
  any fence: Fence { @awaits(fence) and fence.survivor == survivor }
}

pub fn Deaths.has_all_fences(self) -> Bool { @awaited.is_empty() }

pub spec fn Deaths.first_awaited(self) -> Fence? {
  claim if result is some(fence) { @awaits(fence) } else { @has_all_fences() }

  (try @awaited.values().first()).keys().first()
}

// The deaths that a report names, once each and in its order, without those that are closed.
pub fn Deaths.classify(self, dead: [ProcessId]) -> Map<ProcessId, Status> {
  claim @classifies_as(dead, result)

  var statuses = Map<ProcessId, Status>()
  for process in dead {
    if not @has(process) {
      statuses[process] = :new
    } else if @open.has(process) {
      statuses[process] = :open
    }
  }

  statuses
}

pub spec fn Deaths.classifies_as(
  self,
  dead: [ProcessId],
  statuses: Map<ProcessId, Status>,
) -> Bool {
  every process: ProcessId {
    statuses.has(process) == (dead.has(process) and not @is_closed(process))
      and if statuses.get(process) is some(status) { (status is :open) == @has(process) }
  }
}

// The first report of a death. The dead process's own fences will never come, so the survivors'
// take their place in the wait. Returns those.
pub fn Deaths.open_death(edit self, dead: ProcessId, survivors: [ProcessId]) -> List<Fence> {
  proved require not @has(dead)

  // So a new death never ends the wait, even for a moment.
  proved require not survivors.is_empty()
  proved require every survivor in survivors { survivor != dead and not @has(survivor) }
  claim adds_fences(old self, self, dead, survivors, result)
  claim not result.is_empty() and not @has_all_fences()

  @dead.add(dead)
  @open.add(dead)
  @awaited.swap_remove(dead)
  fences = survivors.map(survivor => Fence { survivor, dead })
  start_waiting(edit @awaited, fences)
  prove is_among(@awaited, fences[0])
  fences
}

// A further report of an open death. Starts to wait for the survivors that no earlier one named,
// and returns their fences.
pub fn Deaths.add_survivors(edit self, dead: ProcessId, survivors: [ProcessId]) -> List<Fence> {
  proved require @has(dead) and not @is_closed(dead)
  proved require every survivor in survivors { not @has(survivor) }
  claim adds_fences(old self, self, dead, survivors, result)
  claim if result.is_empty() { identical(self, old self) } else { not @has_all_fences() }

  forgotten = survivors.filter(survivor => not @has_called_for(Fence { survivor, dead }))
  fences = forgotten.map(survivor => Fence { survivor, dead })
  start_waiting(edit @awaited, fences)
  prove if fences.first() is some(first) { is_among(@awaited, first) }
  fences
}

fn Deaths.has_called_for(self, fence: Fence) -> Bool {
  is_among(@awaited, fence) or @confirmed.has(fence)
}

// A report of one death starts the wait for just the fences that could still be added.
pub spec fn adds_fences(
  was: Deaths,
  now: Deaths,
  dead: ProcessId,
  survivors: [ProcessId],
  added: [Fence],
) -> Bool {
  (every other: ProcessId { now.has(other) == (other == dead or was.has(other)) })
    and (every other: ProcessId { now.is_closed(other) == was.is_closed(other) })
    and (every fence: Fence {
      added.has(fence)
        == (fence.dead == dead and survivors.has(fence.survivor) and was.can_add(fence))
    })
    and (every fence: Fence {
      now.awaits(fence) == (added.has(fence) or (was.awaits(fence) and fence.survivor != dead))
    })
    and every fence: Fence {
      now.can_add(fence) == (was.can_add(fence) and not added.has(fence) and fence.survivor != dead)
    }
}

fn is_among(awaited: Map<ProcessId, Set<Fence>>, fence: Fence) -> Bool {
  awaited.get(fence.survivor) is some(fences) and fences.has(fence)
}

spec fn is_by_survivor(awaited: Map<ProcessId, Set<Fence>>) -> Bool {
  every survivor, fences in awaited {
    not fences.is_empty() and every fence in fences { fence.survivor == survivor }
  }
}

fn start_waiting(edit awaited: Map<ProcessId, Set<Fence>>, fences: [Fence]) {
  proved require is_by_survivor(awaited)
  claim is_by_survivor(awaited)
  claim every fence: Fence {
    is_among(awaited, fence) == (is_among(old awaited, fence) or fences.has(fence))
  }

  claim if fences.is_empty() { identical(awaited, old awaited) }

  for at, fence in fences {
    invariant is_by_survivor(awaited)
    invariant every other: Fence {
      is_among(awaited, other) == (is_among(old awaited, other) or fences[..at].has(other))
    }

    invariant if at == 0 { identical(awaited, old awaited) }

    awaited.get_or_insert(fence.survivor, Set()).add(fence)
  }
}

// If that was the last survivor awaited, the wait ends. What the dead held is then freed, so a
// correction would come too late. That's why it closes every death, and forgets their fences.
fn Deaths.stop_waiting_for(edit self, survivor: ProcessId) {
  @awaited.swap_remove(survivor)
  if @awaited.is_empty() {
    @open = Set()
    @confirmed = Set()
  }
}

// Nobody relies on a finished process's protection, so nobody has to fence it off.
pub fn Deaths.add_retired(edit self, retired: ProcessId) {
  claim every other: ProcessId { @has(other) == (other == retired or (old self).has(other)) }
  claim every fence: Fence {
    @awaits(fence) == ((old self).awaits(fence) and fence.survivor != retired)
  }

  claim if (old self).has_all_fences() { @has_all_fences() }
  claim stays_correctable(old self, self)

  @stop_waiting_for(retired)
  @dead.add(retired)
}

// Between reports of deaths, a fence can be added until the wait ends, or either process retires.
pub spec fn stays_correctable(was: Deaths, now: Deaths) -> Bool {
  every fence: Fence {
    is_late = now.has(fence.dead) and (now.has_all_fences() or not was.has(fence.dead))
    now.can_add(fence) == (was.can_add(fence) and not is_late and not now.has(fence.survivor))
  }
}

pub fn Deaths.awaited_survivors(self, except: ProcessId) -> List<ProcessId> {
  claim every survivor: ProcessId {
    result.has(survivor) == (survivor != except and @awaits_survivor(survivor))
  }

  @awaited.keys().filter(survivor => survivor != except)
}

pub fn Deaths.awaited_from(self, survivor: ProcessId) -> List<Fence> {
  claim every fence: Fence {
    result.has(fence) == (fence.survivor == survivor and @awaits(fence))
  }

  fences = @awaited.get(survivor) else return []
  fences.keys()
}

pub fn Deaths.awaited_fences(self) -> List<Fence> {
  claim every fence: Fence { result.has(fence) == @awaits(fence) }

  var all = List<Fence>()
  for _, fences in @awaited {
    invariant every fence: Fence {
      all.has(fence) == (@awaits(fence) and not _rest.has(fence.survivor))
    }

    all.append(fences.keys())
  }

  all
}

// Returns true if that was the last fence awaited. One death's fences aren't enough, since a copy
// may have reached a survivor by way of another dead process.
pub fn Deaths.confirm(edit self, fence: Fence) -> Bool {
  claim identical(@dead, old @dead)
  claim every other: Fence {
    @awaits(other) == (other != fence and (old self).awaits(other))
  }

  claim result == ((old self).awaits(fence) and @has_all_fences())
  claim if result or (old self).has_all_fences() { @has_all_fences() }
  claim every other: Fence {
    other == fence or @counts_on(other) == (old self).counts_on(other)
  }

  claim stays_correctable(old self, self)

  edit fences = @awaited.get(fence.survivor) else return false
  if fences.size == 1 and fences.has(fence) {
    @confirmed.add(fence)
    @stop_waiting_for(fence.survivor)
  } else if fences.swap_remove(fence) {
    @confirmed.add(fence)
  }

  @has_all_fences()
}
