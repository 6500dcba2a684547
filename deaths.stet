// What a process knows about those that have died.
//
// A dead process's holds can't just be canceled, since it may have been protecting a copy whose
// recipient hasn't registered yet. So each survivor first has to *fence it off*: refuse its copies
// from now on, and finish registering for those already accepted.

import ./wire { ProcessId }

pub data Fence { survivor: ProcessId, dead: ProcessId }

pub type Deaths { dead: Set<ProcessId>, awaited: Set<Fence> }
  claim every fence in @awaited { @dead.has(fence.dead) and not @dead.has(fence.survivor) }

pub fn Deaths.new() -> Deaths { Deaths { dead: Set(), awaited: Set() } }

pub fn Deaths.has(self, process: ProcessId) -> Bool { @dead.has(process) }

// Whether this process has stopped waiting for a fence that it needs.
pub spec fn Deaths.counts_on(self, fence: Fence) -> Bool {
  @has(fence.dead) and not @has(fence.survivor) and not @awaited.has(fence)
}

pub spec fn Deaths.awaits(self, fence: Fence) -> Bool { @awaited.has(fence) }

pub spec fn Deaths.has_all_fences(self) -> Bool { @awaited.is_empty() }

// Starts to wait for each survivor's fence, and stops waiting for any of the dead process's own.
// Returns the fences that it has started to wait for.
pub fn Deaths.add(edit self, dead: ProcessId, survivors: [ProcessId]) -> List<Fence> {
  claim every other: ProcessId { @has(other) == (other == dead or (old self).has(other)) }
  claim every fence: Fence {
    if @counts_on(fence) and (fence.dead != dead or survivors.has(fence.survivor)) {
      (old self).counts_on(fence)
    }
  }

  claim if (old self).has(dead) {
    identical(self, old self)
  } else {
    every survivor in survivors { @has(survivor) or not @has_all_fences() }
  }

  claim every fence: Fence {
    result.has(fence) == (@awaits(fence) and not (old self).awaits(fence))
      and if (old self).awaits(fence) { @awaits(fence) == (fence.survivor != dead) }
  }

  if not @dead.add(dead) { return [] }
  @awaited.retain(fence => fence.survivor != dead)
  var added = List<Fence>()
  for survivor in survivors {
    fence = Fence { survivor, dead }
    if not @dead.has(survivor) and @awaited.add(fence) { added.push(fence) }
  }

  added
}

pub fn Deaths.awaited_fences(self) -> List<Fence> { @awaited.keys() }

// Returns true if that was the last fence awaited. One death's fences aren't enough, since a copy
// may have reached a survivor by way of another dead process.
pub fn Deaths.confirm(edit self, fence: Fence) -> Bool {
  claim identical(@dead, old @dead)
  claim every other: Fence {
    @awaits(other) == (other != fence and (old self).awaits(other))
  }

  claim result == ((old self).awaits(fence) and @has_all_fences())
  claim if result or (old self).has_all_fences() { @has_all_fences() }
  claim every other: Fence {
    other == fence or @counts_on(other) == (old self).counts_on(other)
  }

  @awaited.swap_remove(fence) and @awaited.is_empty()
}
