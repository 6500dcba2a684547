// The owner's side of the protocol, for one object.

import ./deaths { Deaths }
import ./wire { ProcessId, Serial }

// The processes that have registered for an object, and haven't unregistered since.
pub type HolderList {
  // The number of each holder's newest registration.
  active: Map<ProcessId, Serial>,
  // The newest registration that each process has ended. It's kept after the process leaves, or a
  // late duplicate of that registration would list the process again, for good.
  pub readonly ended: Map<ProcessId, Serial>,
}
  // Nobody is listed by a registration that has ended.
  claim every process, number in @active { number > (@ended.get(process) else 0) }

pub fn HolderList.new() -> HolderList { HolderList { active: Map(), ended: Map() } }

pub fn HolderList.is_empty(self) -> Bool { @active.is_empty() }

pub fn HolderList.processes(self) -> List<ProcessId> { @active.keys().sorted() }

// Whether the process is a holder, or has been one.
pub fn HolderList.remembers(self, process: ProcessId) -> Bool {
  @active.has(process) or @ended.has(process)
}

pub spec fn HolderList.number_of(self, process: ProcessId) -> Serial? { @active.get(process) }

// Whether the process is a holder, by this registration or a newer one.
pub fn HolderList.lists(self, process: ProcessId, number: Serial) -> Bool {
  @active.get(process) is some(newest) and newest >= number
}

// Whether the process is known to have ended this registration or a newer one.
pub fn HolderList.has_ended(self, process: ProcessId, number: Serial) -> Bool {
  @ended.get(process) is some(newest) and newest >= number
}

pub fn HolderList.register(edit self, process: ProcessId, number: Serial) {
  // A stale registration changes nothing, and any other is listed.
  claim if (old self).has_ended(process, number) {
    identical(self, old self)
  } else {
    @lists(process, number)
  }

  claim every holder: ProcessId {
    every other: Serial {
      @has_ended(holder, other) == (old self).has_ended(holder, other)
        and if (old self).lists(holder, other) { @lists(holder, other) }
    }
  }

  if @has_ended(process, number) or @lists(process, number) { return }
  @active[process] = number
}

// Ends this registration and all of the process's older ones, even those that haven't arrived yet.
pub fn HolderList.unregister(edit self, process: ProcessId, number: Serial) {
  // A stale drop never cancels a newer registration, or anyone else's.
  claim every holder: ProcessId {
    every newer: Serial {
      if holder != process or newer > number {
        @lists(holder, newer) == (old self).lists(holder, newer)
      }
    }
  }

  claim every holder: ProcessId {
    every other: Serial {
      @has_ended(holder, other)
        == ((old self).has_ended(holder, other) or (holder == process and other <= number))
    }
  }

  claim every holder: ProcessId {
    @number_of(holder) is none or @number_of(holder) == (old self).number_of(holder)
  }

  if not @has_ended(process, number) { @ended[process] = number }
  if @active.get(process) is some(newest) and newest <= number { @active.swap_remove(process) }
}

// Removes all trace of the dead. Their late messages are ignored, so `ended` can forget them too.
pub fn HolderList.forget(edit self, deaths: Deaths) {
  claim every holder: ProcessId {
    @number_of(holder) == if deaths.has(holder) { none } else { (old self).number_of(holder) }
  }

  claim every holder: ProcessId {
    every number: Serial {
      @lists(holder, number) == ((old self).lists(holder, number) and not deaths.has(holder))
        and @has_ended(holder, number)
          == ((old self).has_ended(holder, number) and not deaths.has(holder))
    }
  }

  @active.retain((process, _) => not deaths.has(process))
  @ended.retain((process, _) => not deaths.has(process))
}

// Frees the number of a past holder whose messages will all be ignored from now on.
pub fn HolderList.forget_drops(edit self, process: ProcessId) { @ended.swap_remove(process) }
