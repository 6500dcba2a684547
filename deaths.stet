// What a process knows about those that have died.
//
// A dead process's holds can't just be canceled, since it may have been protecting a copy whose
// recipient hasn't registered yet. So each survivor first has to *fence it off*: refuse its copies
// from now on, and finish registering for those already accepted.

import ./wire { ProcessId }

pub data Fence { survivor: ProcessId, dead: ProcessId }

pub type Deaths {
  dead: Set<ProcessId>,
  // These are kept by survivor, so that a death needn't go through the fences of all the others.
  awaited: Map<ProcessId, Set<Fence>>,
  // The deaths since the wait last ended, to which a further report can still add survivors.
  open: Set<ProcessId>,
  // Their fences that are up, so that such a report doesn't ask for those again.
  confirmed: Set<Fence>,
}
  claim every survivor, fences in @awaited {
    not @dead.has(survivor)
      and not fences.is_empty()
      and every fence in fences { fence.survivor == survivor and @open.has(fence.dead) }
  }
  claim every process in @open { @dead.has(process) and not @awaited.is_empty() }
  claim every fence in @confirmed { @open.has(fence.dead) }

pub fn Deaths.new() -> Deaths {
  Deaths { dead: Set(), awaited: Map(), open: Set(), confirmed: Set() }
}

pub fn Deaths.has(self, process: ProcessId) -> Bool { @dead.has(process) }

// Whether it's too late for a report of this death to change anything.
pub fn Deaths.is_closed(self, process: ProcessId) -> Bool {
  @has(process) and not @open.has(process)
}

// Whether a report could still start the wait for a fence.
pub spec fn Deaths.can_add(self, fence: Fence) -> Bool {
  not (@is_closed(fence.dead) or @has(fence.survivor) or @awaits(fence) or @confirmed.has(fence))
}

// Whether this process isn't waiting for a fence that it needs.
pub spec fn Deaths.counts_on(self, fence: Fence) -> Bool {
  @has(fence.dead) and not @has(fence.survivor) and not @awaits(fence)
}

pub spec fn Deaths.awaits(self, fence: Fence) -> Bool {
  @awaited.get(fence.survivor) is some(fences) and fences.has(fence)
}

pub spec fn Deaths.awaits_survivor(self, survivor: ProcessId) -> Bool {
  any fence: Fence { @awaits(fence) and fence.survivor == survivor }
}

pub fn Deaths.has_all_fences(self) -> Bool { @awaited.is_empty() }

pub spec fn Deaths.first_awaited(self) -> Fence? {
  claim if result is some(fence) { @awaits(fence) } else { @has_all_fences() }

  (try @awaited.values().first()).keys().first()
}

// Opens a death if it's new, and stops waiting for any of the dead process's own fences. While it's
// open, starts to wait for each survivor that's newly named. Returns those survivors' fences.
pub fn Deaths.add(edit self, dead: ProcessId, survivors: [ProcessId]) -> List<Fence> {
  // So a new death never ends the wait, even for a moment.
  proved require not survivors.is_empty()
  proved require every survivor in survivors { survivor != dead and not @has(survivor) }
  claim every other: ProcessId { @has(other) == (other == dead or (old self).has(other)) }
  claim every fence: Fence {
    result.has(fence)
      == (fence.dead == dead and survivors.has(fence.survivor) and (old self).can_add(fence))
  }

  claim every fence: Fence {
    @awaits(fence) == (result.has(fence) or ((old self).awaits(fence) and fence.survivor != dead))
  }

  claim every fence: Fence {
    @can_add(fence)
      == ((old self).can_add(fence) and not result.has(fence) and fence.survivor != dead)
  }

  claim if result.is_empty() { identical(self, old self) } else { not @has_all_fences() }

  if @is_closed(dead) { return [] }
  if not @has(dead) {
    @dead.add(dead)
    @open.add(dead)
    @awaited.swap_remove(dead)
  }

  var added = List<Fence>()
  for at, survivor in survivors {
    invariant every fence: Fence {
      added.has(fence)
        == (fence.dead == dead
          and survivors[..at].has(fence.survivor)
          and (old self).can_add(fence))
    }

    invariant every fence: Fence {
      @awaits(fence) == (added.has(fence) or ((old self).awaits(fence) and fence.survivor != dead))
    }

    invariant if added.is_empty() and (old self).has(dead) { identical(@awaited, old @awaited) }

    fence = Fence { survivor, dead }
    is_awaited = @awaited.get(survivor) is some(fences) and fences.has(fence)
    if is_awaited or @confirmed.has(fence) { continue }
    @awaited.get_or_insert(survivor, Set()).add(fence)
    added.push(fence)
  }

  prove (old self).has(dead) or added.has(Fence { survivor: survivors[0], dead })
  added
}

// Nobody relies on a finished process's protection, so nobody has to fence it off.
pub fn Deaths.add_retired(edit self, retired: ProcessId) {
  claim every other: ProcessId { @has(other) == (other == retired or (old self).has(other)) }
  claim every fence: Fence {
    @awaits(fence) == ((old self).awaits(fence) and fence.survivor != retired)
  }

  claim if (old self).has_all_fences() { @has_all_fences() }
  claim stays_correctable(old self, self)

  @dead.add(retired)
  @awaited.swap_remove(retired)
  if @awaited.is_empty() { close_all(edit @open, edit @confirmed) }
}

fn close_all(edit open: Set<ProcessId>, edit confirmed: Set<Fence>) {
  open = Set()
  confirmed = Set()
}

// Between reports of deaths, a fence can be added until the wait ends, or either process retires.
pub spec fn stays_correctable(was: Deaths, now: Deaths) -> Bool {
  every fence: Fence {
    is_late = now.has(fence.dead) and (now.has_all_fences() or not was.has(fence.dead))
    now.can_add(fence) == (was.can_add(fence) and not is_late and not now.has(fence.survivor))
  }
}

pub fn Deaths.awaited_survivors(self, except: ProcessId) -> List<ProcessId> {
  claim every survivor: ProcessId {
    result.has(survivor) == (survivor != except and @awaits_survivor(survivor))
  }

  @awaited.keys().filter(survivor => survivor != except)
}

pub fn Deaths.awaited_from(self, survivor: ProcessId) -> List<Fence> {
  claim every fence: Fence {
    result.has(fence) == (fence.survivor == survivor and @awaits(fence))
  }

  fences = @awaited.get(survivor) else return []
  fences.keys()
}

pub fn Deaths.awaited_fences(self) -> List<Fence> {
  claim every fence: Fence { result.has(fence) == @awaits(fence) }

  var all = List<Fence>()
  for _, fences in @awaited {
    invariant every fence: Fence {
      all.has(fence) == (@awaits(fence) and not _rest.has(fence.survivor))
    }

    all.append(fences.keys())
  }

  all
}

// Returns true if that was the last fence awaited. One death's fences aren't enough, since a copy
// may have reached a survivor by way of another dead process.
pub fn Deaths.confirm(edit self, fence: Fence) -> Bool {
  claim identical(@dead, old @dead)
  claim every other: Fence {
    @awaits(other) == (other != fence and (old self).awaits(other))
  }

  claim result == ((old self).awaits(fence) and @has_all_fences())
  claim if result or (old self).has_all_fences() { @has_all_fences() }
  claim every other: Fence {
    other == fence or @counts_on(other) == (old self).counts_on(other)
  }

  claim stays_correctable(old self, self)

  edit fences = @awaited.get(fence.survivor) else return false
  if not fences.swap_remove(fence) { return false }
  if fences.is_empty() { @awaited.swap_remove(fence.survivor) }
  @confirmed.add(fence)
  if @awaited.is_empty() { close_all(edit @open, edit @confirmed) }
  @awaited.is_empty()
}
