import ./wire { ProcessId }

// An index that finds the items that concern one process, without going through all the others. It
// keeps lists, and only sweeps out old items now and then, since sets made loans 25% slower.
pub type ByProcess<Item: Equal + Plain> { entries: Map<ProcessId, Entry<Item>> }

type Entry<Item: Equal + Plain> { items: List<Item> = [], outdated_count: Size = 0 }

pub fn ByProcess.new() -> ByProcess<Item> { ByProcess { entries: Map() } }

pub spec fn ByProcess.has(self, process: ProcessId, item: Item) -> Bool {
  @entries.get(process) is some(entry) and entry.items.has(item)
}

// Some of these may be outdated.
pub fn ByProcess.of(self, process: ProcessId) -> List<Item> {
  claim every item: Item { result.has(item) == @has(process, item) }

  entry = @entries.get(process) else return []
  entry.items
}

pub fn ByProcess.add(edit self, process: ProcessId, item: Item) {
  claim every key: ProcessId {
    every other: Item {
      @has(key, other) == ((old self).has(key, other) or (key == process and other == item))
    }
  }

  @entries.get_or_insert(process, Entry {}).items.push(item)
}

// Notes that one more of a process's items is outdated.
pub fn ByProcess.outdate_one(edit self, process: ProcessId, is_current: pure fn(Item) -> Bool) {
  claim every key: ProcessId {
    every item: Item {
      if @has(key, item) != (old self).has(key, item) {
        not @has(key, item) and not is_current(item)
      }
    }
  }

  edit entry = @entries.get(process) else return
  if entry.outdated_count < entry.items.size / 4 * 3 {
    entry.outdated_count += 1
    return
  }

  entry.items.retain(is_current)
  entry.outdated_count = 0
  if entry.items.is_empty() { @forget(process) }
}

pub fn ByProcess.forget(edit self, process: ProcessId) { @entries.swap_remove(process) }
