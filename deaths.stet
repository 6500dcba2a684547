// What a process knows about those that have died.
//
// A dead process's holds can't just be canceled, since it may have been protecting a copy whose
// recipient hasn't registered yet. So each survivor first has to *fence it off*: refuse its copies
// from now on, and finish registering for those already accepted.

import ./wire { ProcessId }

pub data Fence { survivor: ProcessId, dead: ProcessId }

pub type Deaths {
  dead: Set<ProcessId>,
  // These are kept by survivor, so that a death needn't go through the fences of all the others.
  awaited: Map<ProcessId, Set<Fence>>,
}
  claim every survivor, fences in @awaited {
    not @dead.has(survivor)
      and not fences.is_empty()
      and every fence in fences { fence.survivor == survivor and @dead.has(fence.dead) }
  }

pub fn Deaths.new() -> Deaths { Deaths { dead: Set(), awaited: Map() } }

pub fn Deaths.has(self, process: ProcessId) -> Bool { @dead.has(process) }

// Whether this process has stopped waiting for a fence that it needs.
pub spec fn Deaths.counts_on(self, fence: Fence) -> Bool {
  @has(fence.dead) and not @has(fence.survivor) and not @awaits(fence)
}

pub spec fn Deaths.awaits(self, fence: Fence) -> Bool {
  @awaited.get(fence.survivor) is some(fences) and fences.has(fence)
}

pub spec fn Deaths.awaits_survivor(self, survivor: ProcessId) -> Bool {
  any fence: Fence { @awaits(fence) and fence.survivor == survivor }
}

pub fn Deaths.has_all_fences(self) -> Bool { @awaited.is_empty() }

pub spec fn Deaths.first_awaited(self) -> Fence? {
  claim if result is some(fence) { @awaits(fence) } else { @has_all_fences() }

  (try @awaited.values().first()).keys().first()
}

// Starts to wait for each survivor's fence, and stops waiting for any of the dead process's own.
// Returns the fences that it has started to wait for.
pub fn Deaths.add(edit self, dead: ProcessId, survivors: [ProcessId]) -> List<Fence> {
  claim every other: ProcessId { @has(other) == (other == dead or (old self).has(other)) }
  claim every fence: Fence {
    if @counts_on(fence) and (fence.dead != dead or survivors.has(fence.survivor)) {
      (old self).counts_on(fence)
    }
  }

  claim if (old self).has(dead) {
    identical(self, old self)
  } else {
    every survivor in survivors { @has(survivor) or not @has_all_fences() }
  }

  claim every fence: Fence {
    result.has(fence) == (@awaits(fence) and not (old self).awaits(fence))
      and if (old self).awaits(fence) { @awaits(fence) == (fence.survivor != dead) }
  }

  claim if survivors.is_empty() {
    result.is_empty() and if (old self).has_all_fences() { @has_all_fences() }
  }

  if not @dead.add(dead) { return [] }
  @awaited.swap_remove(dead)
  var added = List<Fence>()
  for survivor in survivors {
    fence = Fence { survivor, dead }
    if not @dead.has(survivor) and @awaited.get_or_insert(survivor, Set()).add(fence) {
      added.push(fence)
    }
  }

  added
}

pub fn Deaths.awaited_survivors(self, except: ProcessId) -> List<ProcessId> {
  claim every survivor: ProcessId {
    result.has(survivor) == (survivor != except and @awaits_survivor(survivor))
  }

  @awaited.keys().filter(survivor => survivor != except)
}

pub fn Deaths.awaited_from(self, survivor: ProcessId) -> List<Fence> {
  claim every fence: Fence {
    result.has(fence) == (fence.survivor == survivor and @awaits(fence))
  }

  fences = @awaited.get(survivor) else return []
  fences.keys()
}

pub fn Deaths.awaited_fences(self) -> List<Fence> {
  claim every fence: Fence { result.has(fence) == @awaits(fence) }

  var all = List<Fence>()
  for _, fences in @awaited {
    invariant every fence: Fence {
      all.has(fence) == (@awaits(fence) and not _rest.has(fence.survivor))
    }

    all.append(fences.keys())
  }

  all
}

// Returns true if that was the last fence awaited. One death's fences aren't enough, since a copy
// may have reached a survivor by way of another dead process.
pub fn Deaths.confirm(edit self, fence: Fence) -> Bool {
  claim identical(@dead, old @dead)
  claim every other: Fence {
    @awaits(other) == (other != fence and (old self).awaits(other))
  }

  claim result == ((old self).awaits(fence) and @has_all_fences())
  claim if result or (old self).has_all_fences() { @has_all_fences() }
  claim every other: Fence {
    other == fence or @counts_on(other) == (old self).counts_on(other)
  }

  edit fences = @awaited.get(fence.survivor) else return false
  fences.swap_remove(fence)
  if fences.is_empty() { @awaited.swap_remove(fence.survivor) }
  @awaited.is_empty()
}
