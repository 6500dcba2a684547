// Tracks who holds references to remote objects as they are copied among processes, so that an
// owner knows when each object can safely be released.
//
// Each process has one Tracker. It does no input or output: you tell it what happened, and it
// returns what to do.

pub module

import ./holder_list { HolderList }
import ./wire

pub type ProcessId = wire.ProcessId
pub type Reference = wire.Reference
pub type Serial = wire.Serial

// What the caller has to do after a call.
pub data Effects {
  // Objects of this process that nothing refers to any more. Each is only ever returned once.
  released: List<Reference> = [],
}

// Why a call was refused. A refused call changes nothing.
pub type Refusal = not_held(Reference) | not_owner(Reference)

pub Refusal is Shown {
  fn text(self) -> Text {
    match self {
      :not_held(reference) => "this process doesn't hold {reference}"
      :not_owner(reference) => "only its owner knows who holds {reference}"
    }
  }
}

// A reference that this process is registered for. One registration covers all of its holds.
type Holding { count: Size, registration: Serial }

// One process's view of the objects that it owns and the references that it holds.
pub type Tracker {
  pub readonly process: ProcessId,
  // The objects that this process has exported and not yet released. While it holds one itself,
  // it's in that object's list like any other process.
  objects: Map<Reference, HolderList> = Map(),
  next_object: Serial = 1,
  holdings: Map<Reference, Holding> = Map(),
  next_registration: Serial = 1,
}

pub fn Tracker.new(process: ProcessId) -> Tracker { Tracker { process } }

// Starts tracking a new object that this process owns. The process holds it once, and has to `drop`
// it like any other holder.
pub fn Tracker.export(edit self) -> Reference {
  reference = Reference { owner: @process, object: @next_object }
  @next_object += 1
  @objects[reference] = HolderList()
  @add_hold(reference)
  reference
}

// Takes one more hold on a reference that this process holds, for another user in the same process.
// An owner can also take back an object that it has dropped, until that's released.
pub fn Tracker.hold(edit self, reference: Reference) fails Refusal {
  if @hold_count(reference) == 0 and not @objects.has(reference) { fail :not_held(reference) }
  @add_hold(reference)
}

// Gives up one hold.
pub fn Tracker.drop(edit self, reference: Reference) -> Effects fails Refusal {
  if @hold_count(reference) == 0 { fail :not_held(reference) }
  @holdings[reference].count -= 1
  var effects = Effects {}
  @leave_if_unused(reference, edit effects)
  effects
}

// How many holds this process has on a reference, which is how many drops it owes.
pub fn Tracker.hold_count(self, reference: Reference) -> Size {
  @holdings.get(reference)?.count else 0
}

// The objects that this process has exported and not yet released, oldest first.
pub fn Tracker.live_objects(self) -> List<Reference> {
  @objects.keys().sorted_by(reference => reference.object)
}

// The processes that keep one of this process's objects alive, in order of id. There are none once
// it's released.
pub fn Tracker.holders(self, reference: Reference) -> List<ProcessId> fails Refusal {
  if reference.owner != @process { fail :not_owner(reference) }
  list = @objects.get(reference) else return []
  list.processes()
}

fn Tracker.add_hold(edit self, reference: Reference) {
  if edit @holdings.get(reference) is some(holding) {
    holding.count += 1
    return
  }

  registration = @next_registration
  @next_registration += 1
  @holdings[reference] = Holding { count: 1, registration }

  // An owner needs no messages to register with itself.
  if edit @objects.get(reference) is some(list) { list.register(@process, registration) }
}

// Ends this process's registration, if it no longer needs one.
fn Tracker.leave_if_unused(edit self, reference: Reference, edit effects: Effects) {
  if @hold_count(reference) > 0 { return }
  holding = @holdings.swap_remove(reference) else return
  @remove_holder(reference, @process, holding.registration, edit effects)
}

fn Tracker.remove_holder(
  edit self,
  reference: Reference,
  holder: ProcessId,
  number: Serial,
  edit effects: Effects,
) {
  edit list = @objects.get(reference) else return
  list.unregister(holder, number)
  if list.is_empty() {
    @objects.swap_remove(reference)
    effects.released.push(reference)
  }
}
