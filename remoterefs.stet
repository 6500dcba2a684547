// Tracks who holds references to remote objects as they are copied among processes, so that an
// owner knows when each object can safely be released.
//
// Each process has one Tracker. It does no input or output: you tell it what happened, and it
// returns what to do.

pub module

must only panic explicitly

part promises, protocol, reports, settling, waiting
part proofs/finishing, proofs/questions, proofs/steps

import ./by_process { ByProcess }
import ./deaths { Deaths, Fence, Status }
import ./holder_list { HolderList }
import ./received_copies { ReceivedCopies }
import ./sent_copies { SentCopies }
import ./turns { Turns }
import ./wire

pub type Body = wire.Body
pub type Handoff = wire.Handoff
pub type Message = wire.Message
pub type ProcessId = wire.ProcessId
pub type Reference = wire.Reference
pub type Serial = wire.Serial

// What the caller has to do after a call.
pub data Effects {
  // Control traffic to send, in any order.
  messages: List<Message> = [],
  // Objects of this process that nothing refers to any more. Each is only ever returned once.
  released: List<Reference> = [],
  // References that this process accepted, though their owners have released the objects. That
  // takes a mistake in joining, or a false report of a death or a retirement. Stop using them, and
  // drop any holds as usual.
  void: List<Reference> = [],
}

// Why a call was refused. A refused call changes nothing.
pub type Refusal =
  | not_held(Reference)
  | not_owner(Reference)
  | not_sender(Handoff)
  | misdelivered(to: ProcessId)
  | spent_copy(Handoff)
  | dead_process(ProcessId)
  | own_death
  | released(Reference)
  | no_say(from: ProcessId)
  | retiring
  | unfinished(ProcessId)
  | limit_too_low(Int)

pub Refusal is Shown {
  fn text(self) -> Text {
    match self {
      :not_held(reference) => "this process doesn't hold {reference}"
      :not_owner(reference) => "only its owner knows who holds {reference}"
      :not_sender(handoff) => "only process {handoff.from} can recall the copy that it sent"
      :misdelivered(to) => "this was meant for process {to}"
      :spent_copy(handoff) => "this copy of {handoff.reference} was already received or recalled"
      :dead_process(process) => "process {process} was reported dead"
      :own_death => "a process can't be told of its own death"
      :released(reference) => "{reference} has been released, or never existed"
      :no_say(from) => "process {from} has no say in what its message is about"
      :retiring => "this process is retiring"
      :unfinished(process) => "process {process} hasn't finished retiring"
      :limit_too_low(limit) => "a retry's limit has to be at least 1, not {limit}"
    }
  }
}

// A reference that this process is registered for. One registration covers all of its holds.
type Holding { count: Size, registration: Serial }

// One process's view of the objects that it owns and the references that it holds.
pub type Tracker {
  pub readonly process: ProcessId,
  // The objects that this process has exported and not yet released. While it holds one itself,
  // it's in that object's list like any other process.
  objects: Map<Reference, HolderList> = Map(),
  // The objects whose lists remember each other live process, for a report of its retirement.
  lent: ByProcess<Reference> = ByProcess(),
  next_object: Serial = 1,
  holdings: Map<Reference, Holding> = Map(),
  next_registration: Serial = 1,
  // The registrations that this process has ended, until their owners confirm that.
  leaving: Map<Reference, Serial> = Map(),
  sent: SentCopies = SentCopies(),
  received: ReceivedCopies = ReceivedCopies(),
  deaths: Deaths = Deaths(),
  retiring: Bool = false,
  turns: Turns = Turns(),
}
  claim not @deaths.has(@process)
  // The first report of a death always calls for this process's own fence.
  claim every fence: Fence {
    if fence.survivor == @process and @deaths.has(fence.dead) { not @deaths.can_add(fence) }
  }
  // No number is used before its time.
  claim every reference, list in @objects {
    reference.owner == @process
      and reference.object < @next_object
      and not list.has_ended(@process, @next_registration)
  }
  claim every _, holding in @holdings { holding.registration < @next_registration }
  claim every reference, number in @leaving {
    number < @next_registration and not @holdings.has(reference)
  }
  // The index misses nobody.
  claim every reference, list in @objects {
    every holder: ProcessId {
      if list.remembers(holder) {
        holder == @process or @deaths.has(holder) or @lent.has(holder, reference)
      }
    }
  }
  // A retiring process holds nothing.
  claim every _, holding in @holdings { not @retiring or holding.count == 0 }
  // An owner lists itself for as long as it needs its own object.
  claim every reference, holding in @holdings {
    if reference.owner == @process {
      @objects.get(reference) is some(list) and list.lists(@process, holding.registration)
    }
  }
  claim every handoff: Handoff {
    if @sent.has(handoff) { handoff.from == @process }
  }
  // A process stays registered while it protects a copy.
  claim every reference: Reference {
    if @sent.has_copy_of(reference) { @holdings.has(reference) }
  }
  claim every handoff: Handoff {
    if @received.is_waiting(handoff) {
      handoff.to == @process
        and @holdings.has(handoff.reference)
        and (@deaths.has(handoff.from) or @received.is_spent(handoff))
    }
  }
  claim every method { remembers_drops(old self, self) }
  claim every pub method {
    if (old self).is_tidy() { @is_tidy() }
  }

// If any process has been reported dead, follow this with `report_deaths`, before any
// `receive_copy`. The objects that the dead were keeping alive may be gone already.
pub fn Tracker.new(process: ProcessId) -> Tracker {
  claim result.is_new(process) and result.is_tidy()

  Tracker { process }
}

// Starts tracking a new object that this process owns. The process holds it once, and has to `drop`
// it like any other holder.
pub fn Tracker.export(edit self) -> Reference fails Refusal {
  claim fails == (old self).is_retiring()

  claim if fails { identical(self, old self) }
  claim keeps_promises(old self, self, :nothing, Effects {})
  claim if succeeds {
    result.owner == @process and changes_holds(old self, self, result, 1)
  }

  // The reference has never named another object.
  claim if succeeds {
    @is_alive(result) and not (old self).is_alive(result) and (old self).release_count(result) == 0
  }

  if @retiring { fail :retiring }
  reference = Reference { owner: @process, object: @next_object }
  @next_object = wire.serial_after(@next_object)
  @objects[reference] = HolderList()
  @add_hold(reference)
  reference
}

// Takes one more hold on a reference that this process holds, for another user in the same process.
// An owner can also take back an object that it has dropped, until that's released.
pub fn Tracker.hold(edit self, reference: Reference) fails Refusal {
  claim succeeds
    == (not (old self).is_retiring()
      and ((old self).hold_count(reference) > 0 or (old self).is_alive(reference)))

  claim if fails { identical(self, old self) }
  claim keeps_promises(old self, self, :nothing, Effects {})
  claim if succeeds { changes_holds(old self, self, reference, 1) }

  if @hold_count(reference) == 0 and not @objects.has(reference) { fail :not_held(reference) }
  if @retiring { fail :retiring }
  @add_hold(reference)
}

// Gives up one hold.
pub fn Tracker.drop(edit self, reference: Reference) -> Effects fails Refusal {
  claim succeeds == ((old self).hold_count(reference) > 0)

  claim if fails { identical(self, old self) }
  claim if succeeds { keeps_promises(old self, self, :nothing, result) }
  claim if succeeds { changes_holds(old self, self, reference, -1) }

  if @hold_count(reference) == 0 { fail :not_held(reference) }
  @holdings[reference].count -= 1
  var effects = Effects {}
  @leave_if_unused(reference, edit effects)
  effects
}

// Makes a copy of a held reference, for you to send. This process may drop its own hold at once,
// since the copy is protected until its recipient has registered.
pub fn Tracker.send_copy(edit self, reference: Reference, to: ProcessId) -> Handoff fails Refusal {
  claim succeeds == ((old self).hold_count(reference) > 0 and not (old self).knows_dead(to))

  claim if fails { identical(self, old self) }
  claim if succeeds {
    result.reference == reference
      and result.from == @process
      and result.to == to
      and @has_numbered(result)
      and not (old self).has_numbered(result)
      and every other: Handoff {
        @protects(other) == (other == result or (old self).protects(other))
      }
  }

  claim keeps_promises(old self, self, :sending, Effects {})
  claim keeps_holds(old self, self)

  if @hold_count(reference) == 0 { fail :not_held(reference) }
  if @deaths.has(to) { fail :dead_process(to) }
  @sent.add(reference, @process, to)
}

// Accepts a copy, which gives this process one hold on `handoff.reference`. It can use, copy or
// drop that straight away. If the copy is refused, the object may be gone, so don't use it.
pub fn Tracker.receive_copy(edit self, handoff: Handoff) -> Effects fails Refusal {
  claim succeeds == (old self).accepts(handoff)

  claim if fails { identical(self, old self) }
  claim if succeeds { keeps_promises(old self, self, :handoff(handoff), result) }
  claim if succeeds {
    changes_holds(old self, self, handoff.reference, 1) and @refuses(handoff)
  }

  if handoff.to != @process { fail :misdelivered(handoff.to) }
  if @deaths.has(handoff.from) { fail :dead_process(handoff.from) }
  if @received.is_spent(handoff) { fail :spent_copy(handoff) }

  // This takes a forged copy, a mistake in joining or a false report.
  reference = handoff.reference
  if reference.owner == @process and not @objects.has(reference) { fail :released(reference) }
  if @retiring { fail :retiring }

  must_register = reference.owner != @process
    and not @deaths.has(reference.owner)
    and not @holdings.has(reference)
  @received.spend(handoff)
  @add_hold(reference)

  var effects = Effects {}
  if must_register { @request_registration(reference, edit effects) }
  if must_register or @received.is_registering(reference) {
    @received.add_waiting(handoff)
  } else {
    @send(handoff.from, :settled(handoff), edit effects)
  }

  effects
}

// Gives up on a copy that may have been lost, which would otherwise keep its object alive for good.
// That's safe at any time. The recipient keeps the copy if it has arrived, and else will refuse it.
pub fn Tracker.recall_copy(edit self, handoff: Handoff) -> Effects fails Refusal {
  claim succeeds == (handoff.from == @process)

  claim if fails { identical(self, old self) }
  claim if succeeds { keeps_promises(old self, self, :recalling(handoff), result) }
  claim keeps_holds(old self, self)
  claim if succeeds and not @protects(handoff) { result.messages.is_empty() }
  claim if succeeds and @protects(handoff) and not @knows_dead(handoff.to) {
    result.messages is [recall] and recall.body == :recall(handoff) and @awaits(recall)
  }

  if handoff.from != @process { fail :not_sender(handoff) }

  var effects = Effects {}
  if @sent.has(handoff) {
    @sent.mark_recalled(handoff)
    @ask_about(handoff, edit effects)
  }

  effects
}

// Handles a control message. One that's late or repeated does no harm.
pub fn Tracker.receive(edit self, message: Message) -> Effects fails Refusal {
  claim fails
    == (@is_misdelivered(message) or not (has_say(message) or (old self).knows_dead(message.from)))

  // A message from a process with no say in the matter changes nothing.
  claim if not has_say(message) {
    identical(self, old self) and (fails or result == Effects {})
  }

  claim if fails { identical(self, old self) }
  claim if succeeds { keeps_promises(old self, self, :message(message), result) }
  claim keeps_holds(old self, self)

  // A question is answered as soon as it can be, and its answer closes it.
  claim if (old self).must_answer(message) {
    succeeds and (old self).answer_to(message) is some(answer) and result.messages.has(answer)
  }

  claim every question: Message {
    if is_answer(message, question) and (old self).awaits(question) { not @awaits(question) }
  }

  // A drop makes its registration stale, even one that hasn't arrived yet.
  claim if succeeds
      and message.body is :unregister(reference, number)
      and message.from != @process
      and (old self).has_exported(reference) {
    @is_stale(reference, message.from, number)
  }

  // A stale registration never undoes a drop, since it changes nothing at all.
  claim if succeeds
      and message.body is :register(reference, number)
      and (old self).is_stale(reference, message.from, number) {
    identical(self, old self)
  }

  if message.to != @process { fail :misdelivered(message.to) }
  if message.body is :inquire(handoff) | :recall(handoff) and handoff.to != @process {
    fail :misdelivered(handoff.to)
  }

  var effects = Effects {}
  if @deaths.has(message.from) { return effects }
  if not has_say(message) { fail :no_say(message.from) }
  match message.body {
    // An owner changes its own place in a list directly, and never by a message.
    :register(_, _) | :unregister(_, _) if message.from == @process => {}
    :register(reference, number) => @add_holder(reference, message.from, number, edit effects)
    :registered(reference, number) => @confirm_registration(reference, number, edit effects)
    :gone(reference) => @list_as_void(reference, edit effects)
    :unregister(reference, number) => @answer_drop(reference, message.from, number, edit effects)
    :unregistered(reference, number) => @confirm_drop(reference, number)
    :inquire(handoff) => @answer_inquiry(handoff, edit effects)
    :recall(handoff) => @answer_recall(handoff, edit effects)
    :settled(handoff) => @stop_protecting(handoff, edit effects)
    :fence(dead) => @answer_if_fenced(dead, message.from, edit effects)
    :fenced(dead) => @confirm_fence(Fence { survivor: message.from, dead }, edit effects)
  }

  // This keeps the proof quick.
  prove keeps_promises(old self, self, :message(message), effects) by { cases message.body }
  effects
}

// Reports that some processes have died, so that they stop keeping objects alive. Tell every
// survivor, since nothing is freed until they've all answered. Each is asked once, and `retry` asks
// again those that weren't ready.
//
// Between them, the two lists have to name every process that this tracker doesn't already know to
// be dead, unless it has finished retiring. One that's left out may be holding a copy that only a
// dead process was protecting.
//
// The exception is a process that hadn't started when the death was first reported to anyone. It
// may be left out, but then it has to be told of that death before its first `receive_copy`.
//
// To add a survivor that you forgot, report the death again, at each tracker that had the wrong
// list. That's in time until the tracker next ends its wait about all deaths.
pub fn Tracker.report_deaths(edit self, dead: [ProcessId], survivors: [ProcessId]) -> Effects
    fails Refusal {
  claim fails == dead.has(@process)

  claim if fails { identical(self, old self) }
  claim if succeeds { keeps_promises(old self, self, :deaths, result) }
  claim keeps_holds(old self, self)
  claim if succeeds { learns_of_deaths(old self, self, dead, survivors) }

  // A further report changes nothing, unless it adds a survivor to a death that's still open.
  claim if (old self).has_heard_it_all(dead, survivors) {
    identical(self, old self) and succeeds and result == Effects {}
  }

  // It asks for each new fence, and leaves it to `retry` to ask again.
  claim every message: Message {
    if succeeds and message.body is :fence(_) {
      result.messages.has(message) == (@awaits(message) and not (old self).awaits(message))
    }
  }

  if dead.has(@process) { fail :own_death }

  var effects = Effects {}
  statuses = @deaths.classify(dead)
  if statuses.is_empty() { return effects }

  fences = @record_deaths(statuses, survivors)
  prove learns_of_deaths(old self, self, dead, survivors)
  prove if (old self).has_heard_it_all(dead, survivors) { fences.is_empty() } by {
    if fences.first() is some(fence) {
      prove fences.has(fence)
      prove dead.has(fence.dead) and (old self).can_add(fence)
    }
  }

  @request_fences(fences, edit effects)

  // A correction only asks the survivors that it adds. It brings no new dead owner to give up on,
  // and it leaves this process's own fences to `retry`, so that repeating a report frees nothing.
  if not statuses.any((_, status) => status is :new) { return effects }

  @give_up_on_dead_owners(edit effects)
  prove is_safe_step_for(:deaths, old self, self, Effects {}, effects)
  spec before = self
  @take_own_fences(edit effects)
  proof report_stands(old self, before, self, dead, survivors)
  effects
}

// Gives up all of this process's holds, and refuses any new one from now on. Keep the process
// running as usual until `has_finished`, since others may still depend on it.
pub fn Tracker.retire(edit self) -> Effects {
  claim keeps_promises(old self, self, :retiring, result)
  claim every reference: Reference { @hold_count(reference) == 0 }
  claim if (old self).is_retiring() { identical(self, old self) and result == Effects {} }

  var effects = Effects {}
  if @retiring { return effects }

  references = @holdings.keys()
  for at, reference in references {
    invariant keeps_promises(old self, self, :nothing, effects) and remembers_drops(old self, self)
    invariant tidies_up(old self, self)
    invariant every other in references[at..] { @needs(other) }
    invariant every other: Reference { references[at..].has(other) or @hold_count(other) == 0 }

    @holdings[reference].count = 0
    @leave_if_unused(reference, edit effects)
  }

  @retiring = true
  effects
}

// Whether this process is retiring and nothing depends on it any more, so that it may exit.
pub fn Tracker.has_finished(self) -> Bool {
  claim if @is_tidy() {
    result
      == (@is_retiring()
        and every reference: Reference { not @is_alive(reference) and @is_quiet_about(reference) })
  }

  // With no holds, it only keeps a holding for a protected copy or an unanswered registration.
  @retiring and @objects.is_empty() and @holdings.is_empty() and @leaving.is_empty()
}

// The other holders of this process's objects, the recipients of the copies that it protects, and
// the owners that have yet to answer its registrations or drops, in order of id. If one of those
// is dead, it also lists the other survivors that have yet to answer about any death.
pub fn Tracker.waiting_for(self) -> List<ProcessId> {
  claim every process: ProcessId { result.has(process) == @waits_for(process) }

  claim every at in 1..result.size { result[at - 1] < result[at] }

  // The dead can't end the wait, so a list that has one also has everyone who owes an answer.
  claim every question: Message {
    if @awaits(question) and result.any(process => @knows_dead(process)) and @is_tidy() {
      result.has(question.to)
    }
  }

  // Nobody else stands between a retiring process and its exit.
  claim if @is_tidy() and @is_retiring() { result.is_empty() == @has_finished() } by {
    finishes_when_waiting_for_nobody(self)
  }

  var processes = @all_holders()
  processes.swap_remove(@process)
  processes.extend(@sent.all().map(handoff => handoff.to))
  prove every process: ProcessId {
    processes.has(process)
      == ((process != @process and @has_holder(process)) or @has_recipient(process))
  }

  if processes.any(process => @deaths.has(process)) {
    prove @waits_for_the_dead()
    processes.extend(@deaths.awaited_survivors(except: @process))
  }

  prove every process in processes { @waits_for(process) }
  processes.add_all(@awaited_owners())
  prove every process: ProcessId { processes.has(process) == @waits_for(process) }
  processes.keys().sorted()
}

// Reports that some processes have finished retiring, and exited. Tell every live process. From
// then on they count as dead, but nothing depends on them, so no survivor has to be asked.
pub fn Tracker.report_retirements(edit self, retired: [ProcessId]) -> Effects fails Refusal {
  claim succeeds == (old self).believes_retired(retired)

  claim if fails { identical(self, old self) }
  claim if succeeds { keeps_promises(old self, self, :retirements, result) }
  claim keeps_holds(old self, self)
  claim if succeeds { learns_of_retirements(old self, self, retired) }
  claim if succeeds {
    every message in result.messages { message.body is not :fence(_) }
  }

  // The first report stands.
  claim if retired.all(process => (old self).knows_dead(process)) {
    identical(self, old self) and succeeds and result == Effects {}
  }

  newly_retired = @check_retirements(retired)
  var effects = Effects {}
  if newly_retired.is_empty() { return effects }
  prove retired.has(newly_retired[0]) and not @knows_dead(newly_retired[0])

  had_all_fences = @deaths.has_all_fences()
  @record_retirements(newly_retired)
  prove if had_all_fences and (old self).is_tidy() {
    every reference: Reference { @lists_no_dead(reference) }
  }

  @stop_protecting_copies_to(newly_retired, edit effects)
  @give_up_on_dead_owners(edit effects)
  prove is_safe_step_for(:retirements, old self, self, Effects {}, effects)
  prove learns_of_retirements(old self, self, retired)

  // The last fence awaited may have been a retired process's, or this one's own.
  if not had_all_fences and @deaths.has_all_fences() { @write_off_the_dead(edit effects) }
  prove is_safe_step_for(:retirements, old self, self, Effects {}, effects)
  @take_own_fences(edit effects)
  effects
}

// Asks again all that hasn't been answered. Call it on a timer, to make up for lost messages. It
// returns no messages once this process is waiting for nothing.
pub fn Tracker.retry(edit self) -> Effects {
  claim keeps_promises(old self, self, :retrying, result)
  claim keeps_holds(old self, self)

  // It asks exactly the open questions, and its silence means that there's nothing to wait for.
  claim every message: Message { result.messages.has(message) == @awaits(message) }
  claim if (old self).is_tidy() { result.messages.is_empty() == @is_quiet() }

  var effects = Effects {}
  @repeat_questions(edit effects)
  @request_fences(@deaths.awaited_fences(), edit effects)
  @take_own_fences(edit effects)
  proof if (old self).is_tidy() { is_quiet_if_silent(self, effects.messages) }
  effects
}

// Does all that `retry` does, but returns no more than `limit` of its messages. The open questions
// take turns, so those that are left out now are the first to be asked next time.
pub fn Tracker.retry_up_to(edit self, limit: Int) -> Effects fails Refusal {
  claim fails == (limit < 1)

  claim if fails { identical(self, old self) }
  claim if succeeds { keeps_promises(old self, self, :retrying, result) }
  claim keeps_holds(old self, self)

  // It asks only open questions, once each, and only leaves one out for lack of room.
  claim if succeeds { result.messages.size <= limit }
  claim every message: Message {
    if succeeds {
      result.messages.count_of(message) <= if @awaits(message) { 1 } else { 0 }
    }
  }

  claim every message: Message {
    if succeeds and @awaits(message) {
      result.messages.has(message) or result.messages.size == limit
    }
  }

  // So its silence also means that there's nothing to wait for.
  claim if succeeds and (old self).is_tidy() { result.messages.is_empty() == @is_quiet() }

  claim if succeeds { takes_turns(old self, self, limit, result) }

  if limit < 1 { fail :limit_too_low(limit) }

  var effects = @retry()
  effects.messages = @turns.choose(effects.messages, limit)
  effects
}

// How many holds this process has on a reference, which is how many drops it owes.
pub fn Tracker.hold_count(self, reference: Reference) -> Size {
  @holdings.get(reference)?.count else 0
}

// The objects that this process has exported and not yet released, oldest first.
pub fn Tracker.live_objects(self) -> List<Reference> {
  claim every reference: Reference { result.has(reference) == @is_alive(reference) }
  claim every at in 1..result.size { result[at - 1].object < result[at].object }

  @objects.keys().sorted_by(reference => reference.object)
}

// The processes that keep one of this process's objects alive, in order of id. There are none once
// it's released. Until a recipient has registered, the process that protects its copy stands for
// it.
pub fn Tracker.holders(self, reference: Reference) -> List<ProcessId> fails Refusal {
  claim fails == (reference.owner != @process)
  claim if succeeds {
    every process: ProcessId { result.has(process) == @lists(reference, process, 1) }
  }

  claim if succeeds {
    every at in 1..result.size { result[at - 1] < result[at] }
  }

  // An object has a holder until it's released.
  claim if succeeds and @is_tidy() { result.is_empty() == not @is_alive(reference) }

  if reference.owner != @process { fail :not_owner(reference) }
  list = @objects.get(reference) else return []
  list.processes()
}

// The copies of a reference that this process has sent and still protects, by recipient and then
// oldest first. They're why a process that has dropped a reference can still be among its holders.
pub fn Tracker.protected_copies(self, reference: Reference) -> List<Handoff> {
  claim every handoff: Handoff {
    result.count_of(handoff)
      == if handoff.reference == reference and @protects(handoff) { 1 } else { 0 }
  }

  claim every at in 1..result.size {
    result[at - 1].to < result[at].to
      or (result[at - 1].to == result[at].to and result[at - 1].number <= result[at].number)
  }

  @sent.copies_of(reference)
}

// Whether this tracker has been told that a process died or retired.
pub fn Tracker.knows_dead(self, process: ProcessId) -> Bool { @deaths.has(process) }
