// The steps that a Tracker's calls are made of.

part of remoterefs

fn Tracker.send(self, to: ProcessId, body: Body, edit effects: Effects) {
  if not @deaths.has(to) { effects.messages.push(Message { from: @process, to, body }) }
}

// Whether a message comes from a process that may say what it says.
internal fn has_say(message: Message) -> Bool {
  match message.body {
    :registered(reference, _) | :gone(reference) | :unregistered(reference, _) =>
      message.from == reference.owner
    :inquire(handoff) | :recall(handoff) => message.from == handoff.from
    :settled(handoff) => message.from == handoff.to
    // In these a process only speaks for itself.
    :register(_, _) | :unregister(_, _) | :fence(_) | :fenced(_) => true
  }
}

// As a holder.

fn Tracker.add_hold(edit self, reference: Reference) {
  proved require reference.owner != @process or @is_alive(reference)
  proved require not @is_retiring()

  if edit @holdings.get(reference) is some(holding) {
    holding.count += 1
    return
  }

  registration = @next_registration
  @next_registration = wire.serial_after(registration)
  @holdings[reference] = Holding { count: 1, registration }

  // The new registration replaces the old one at the owner, even if the old one's end was lost.
  @leaving.swap_remove(reference)

  // An owner needs no messages to register with itself.
  if edit @objects.get(reference) is some(list) { list.register(@process, registration) }
}

fn Tracker.request_registration(self, reference: Reference, edit effects: Effects) {
  proved require @needs(reference)

  @send(reference.owner, :register(reference, @holdings[reference].registration), edit effects)
}

// An answer with another number is about an older registration.
fn Tracker.confirm_registration(
  edit self,
  reference: Reference,
  number: Serial,
  edit effects: Effects,
) {
  if @holdings.get(reference)?.registration == number {
    @finish_registering(reference, edit effects)
  }
}

// If this process isn't registering, the answer is a repeat, or is to a late repeat of its own.
fn Tracker.list_as_void(edit self, reference: Reference, edit effects: Effects) {
  if not @received.is_registering(reference) { return }
  @finish_registering(reference, edit effects)
  effects.void.push(reference)
}

fn Tracker.finish_registering(edit self, reference: Reference, edit effects: Effects) {
  claim if (old @holdings).get(reference) is some(holding) {
    cause = @hearing(reference.owner, :registered(reference, holding.registration))
    is_safe_step_for(cause, old self, self, old effects, effects)
  }

  claim is_safe_step_for(
    @hearing(reference.owner, :gone(reference)),
    old self,
    self,
    old effects,
    effects,
  )
  claim tidies_up(old self, self) and asks_for_no_fence(old effects, effects)
  claim not @received.is_registering(reference)
  claim if (old self).knows_dead(reference.owner) {
    is_safe_step(old self, self, old effects, effects)
  }

  for handoff in @received.finish_registering(reference) {
    invariant is_safe_step(self, self, old effects, effects)
    invariant asks_for_no_fence(old effects, effects)

    @send(handoff.from, :settled(handoff), edit effects)
  }

  @leave_if_unused(reference, edit effects)
}

fn Tracker.ask_about(self, handoff: Handoff, edit effects: Effects) {
  question: Body = if @sent.is_recalled(handoff) { :recall(handoff) } else { :inquire(handoff) }
  @send(handoff.to, question, edit effects)
}

// If this process would refuse the copy anyway, the question counts as a recall, so that nobody has
// to make one.
fn Tracker.answer_inquiry(edit self, handoff: Handoff, edit effects: Effects) {
  if @would_refuse_anyway(handoff) { @received.spend(handoff) }
  @answer_if_settled(handoff, edit effects)
}

// Both reasons are final, so the copy would be refused whenever it arrived.
fn Tracker.would_refuse_anyway(self, handoff: Handoff) -> Bool {
  @retiring or @is_gone(handoff.reference)
}

fn Tracker.answer_recall(edit self, handoff: Handoff, edit effects: Effects) {
  @received.spend(handoff)
  @answer_if_settled(handoff, edit effects)
}

fn Tracker.answer_if_settled(self, handoff: Handoff, edit effects: Effects) {
  if @received.is_settled(handoff) { @send(handoff.from, :settled(handoff), edit effects) }
}

fn Tracker.stop_protecting(edit self, handoff: Handoff, edit effects: Effects) {
  claim is_safe_step_for(
    @hearing(handoff.to, :settled(handoff)),
    old self,
    self,
    old effects,
    effects,
  )
  claim is_safe_step_for(:retirements, old self, self, old effects, effects)
  claim if (old self).writes_off(handoff.to) { is_safe_step(old self, self, old effects, effects) }
  claim tidies_up(old self, self)
  claim if @knows_dead(handoff.to) { asks_what_it_opens(old self, self, old effects, effects) }
  claim every other: Handoff {
    @protects(other) == (other != handoff and (old self).protects(other))
  }

  @sent.remove(handoff)
  @leave_if_unused(handoff.reference, edit effects)
}

// Ends this process's registration, if it no longer needs one.
fn Tracker.leave_if_unused(edit self, reference: Reference, edit effects: Effects) {
  claim is_cleanup(old self, self, old effects, effects)
  claim not @keeps_unused(reference)
  claim every other: Reference {
    other == reference or @needs(other) == (old self).needs(other)
  }

  if @hold_count(reference) > 0
      or @sent.has_copy_of(reference)
      or @received.is_registering(reference) {
    return
  }

  holding = @holdings.swap_remove(reference) else return
  if reference.owner == @process {
    @remove_holder(reference, @process, holding.registration, edit effects)
  } else if not @deaths.has(reference.owner) {
    @leaving[reference] = holding.registration
    @send(reference.owner, :unregister(reference, holding.registration), edit effects)
  }
}

// An answer with another number is about an older drop.
fn Tracker.confirm_drop(edit self, reference: Reference, number: Serial) {
  if @leaving.get(reference) == number { @leaving.swap_remove(reference) }
}

fn Tracker.awaited_owners(self) -> Set<ProcessId> {
  claim every process: ProcessId { result.has(process) == @awaits_owner(process) }

  var owners = Set<ProcessId>()
  references = @received.registering() + @leaving.keys()
  for at, reference in references {
    invariant every owner in owners { @awaits_owner(owner) }
    invariant every done in references[..at] { owners.has(done.owner) }

    prove @received.is_registering(reference) or @leaving.has(reference)
    owners.add(reference.owner)
  }

  owners
}

fn Tracker.repeat_questions(self, edit effects: Effects) {
  claim is_safe_step_for(:retrying, self, self, old effects, effects)
  claim every message: Message {
    effects.messages.has(message)
      == ((old effects).messages.has(message)
        or (@awaits(message) and message.body is not :fence(_)))
  }

  registering = @received.registering()
  for at, reference in registering {
    invariant is_safe_step_for(:retrying, self, self, old effects, effects)
    invariant @has_asked_to_register(registering[..at], old effects, effects)

    @request_registration(reference, edit effects)
  }

  spec before_drops = effects.messages
  for reference, number in @leaving {
    invariant is_safe_step_for(:retrying, self, self, old effects, effects)
    invariant every message: Message {
      effects.messages.has(message)
        == (before_drops.has(message)
          or (@awaits(message) and message.body is :unregister(asked, _) and not _rest.has(asked)))
    }

    @send(reference.owner, :unregister(reference, number), edit effects)
  }

  spec before_copies = effects
  copies = @sent.all()
  for at, handoff in copies {
    invariant is_safe_step_for(:retrying, self, self, old effects, effects)
    invariant @has_asked_about(copies[..at], before_copies, effects)

    @ask_about(handoff, edit effects)
  }
}

internal fn Tracker.place_of(self, question: Message) -> Int? { @turns.place_of(question) }

// As an owner.

internal fn Tracker.lists(self, reference: Reference, holder: ProcessId, number: Serial) -> Bool {
  @objects.get(reference) is some(list) and list.lists(holder, number)
}

// Whether this process has exported an object, and released it.
fn Tracker.is_gone(self, reference: Reference) -> Bool {
  reference.owner == @process and reference.object < @next_object and not @objects.has(reference)
}

fn Tracker.all_holders(self) -> Set<ProcessId> {
  claim every process: ProcessId { result.has(process) == @has_holder(process) }

  var holders = Set<ProcessId>()
  for _, list in @objects {
    invariant every process in holders { @has_holder(process) }
    invariant every reference: Reference {
      every process: ProcessId {
        if @lists(reference, process, 1) { _rest.has(reference) or holders.has(process) }
      }
    }

    holders.extend(list.processes())
  }

  holders
}

fn Tracker.add_holder(
  edit self,
  reference: Reference,
  holder: ProcessId,
  number: Serial,
  edit effects: Effects,
) {
  proved require holder != @process and not @knows_dead(holder)
  claim is_safe_step_for(
    @hearing(holder, :register(reference, number)),
    old self,
    self,
    old effects,
    effects,
  )
  claim if (old self).is_tidy() { @is_tidy() }
  claim if (old self).is_stale(reference, holder, number) { identical(self, old self) }
  claim if (old self).has_exported(reference)
      and not (old self).has_ended(reference, holder, number) {
    body: Body = if @is_alive(reference) {
      :registered(reference, number)
    } else {
      :gone(reference)
    }

    effects.messages.has(Message { from: @process, to: holder, body })
  }

  edit list = @objects.get(reference) else {
    // This is usually a late repeat, but a process that joined wrongly would wait for good.
    if @is_gone(reference) { @send(holder, :gone(reference), edit effects) }
    return
  }

  if not list.remembers(holder) { @lent.add(holder, reference) }

  // If the registration has ended, this is a late repeat that nobody awaits.
  list.register(holder, number)
  if list.lists(holder, number) { @send(holder, :registered(reference, number), edit effects) }
}

fn Tracker.answer_drop(
  edit self,
  reference: Reference,
  holder: ProcessId,
  number: Serial,
  edit effects: Effects,
) {
  proved require holder != @process

  @remove_holder(reference, holder, number, edit effects)
  @send(holder, :unregistered(reference, number), edit effects)
}

fn Tracker.remove_holder(
  edit self,
  reference: Reference,
  holder: ProcessId,
  number: Serial,
  edit effects: Effects,
) {
  proved require holder != @process or @has_left(reference, number)
  claim is_safe_step_for(
    @hearing(holder, :unregister(reference, number)),
    old self,
    self,
    old effects,
    effects,
  )
  claim if (old self).has_exported(reference) { @is_stale(reference, holder, number) }
  claim tidies_up(old self, self)
  claim asks_what_it_opens(old self, self, old effects, effects)
  claim if @listed_number(reference, holder) is some(listed) { listed > number }

  edit list = @objects.get(reference) else return
  if holder != @process and not list.remembers(holder) { @lent.add(holder, reference) }
  list.unregister(holder, number)

  // This keeps the proof quick.
  prove lists_only_as_asked(old self, self, @hearing(holder, :unregister(reference, number)))
  @release_if_unheld(reference, edit effects)
}

fn Tracker.release_if_unheld(edit self, reference: Reference, edit effects: Effects) {
  claim is_cleanup(old self, self, old effects, effects)
  claim not @keeps_unheld(reference)

  if @objects.get(reference) is some(list) and list.is_empty() {
    for holder, _ in list.ended {
      @lent.outdate_one(holder, other => other != reference and @objects.has(other))
    }

    @objects.swap_remove(reference)
    effects.released.push(reference)
  }
}

// As a survivor.

// Those whose fences a report calls for, once each. This process is always among them.
fn Tracker.living_survivors(
  self,
  dead: Map<ProcessId, Status>,
  survivors: [ProcessId],
) -> List<ProcessId> {
  claim every process: ProcessId {
    result.has(process)
      == (process == @process
        or (survivors.has(process) and not dead.has(process) and not @knows_dead(process)))
  }

  var living =
    Set.of(survivors.filter(process => not dead.has(process) and not @deaths.has(process)))
  living.add(@process)
  living.keys()
}

// Returns the fences that this process has started to wait for.
fn Tracker.record_deaths(
  edit self,
  statuses: Map<ProcessId, Status>,
  survivors: [ProcessId],
) -> List<Fence> {
  proved require not statuses.has(@process) and @deaths.classifies_as(statuses.keys(), statuses)
  claim keeps_promises(old self, self, :deaths, Effects {})
  claim learns_of_deaths(old self, self, statuses.keys(), survivors) and keeps_holds(old self, self)
  claim if result.is_empty() { identical(self, old self) } else { not @deaths.has_all_fences() }
  claim every reference: Reference {
    @received.is_registering(reference) == (old @received).is_registering(reference)
  }

  claim are_new_fences(result, old @deaths, @deaths)

  // Each death is paired with each survivor, so that list is cut down first.
  living = @living_survivors(statuses, survivors)
  dead = statuses.keys()

  var fences = List<Fence>()
  for at, process in dead {
    invariant are_new_fences(fences, old @deaths, @deaths)
    invariant every fence in fences { living.has(fence.survivor) }
    invariant every other in dead { not @deaths.is_closed(other) }
    invariant identical(self, Tracker {
      ..old self,
      deaths: @deaths,
      received: @received,
      lent: @lent,
    })

    invariant keeps_promises(old self, self, :deaths, Effects {})
    invariant learns_of_deaths(old self, self, dead[..at], living)
    invariant if fences.is_empty() {
      identical(self, old self)
    } else {
      not @deaths.has_all_fences()
    }

    invariant every reference: Reference {
      @received.is_registering(reference) == (old @received).is_registering(reference)
    }

    prove not dead[..at].has(process)
    match statuses[process] {
      :new => {
        fences.append(@deaths.open_death(process, living))
        @lent.forget(process)
        @received.forget_sender(process)
      }
      :open => fences.append(@deaths.add_survivors(process, living))
    }
  }

  fences
}

fn Tracker.give_up_on_dead_owners(edit self, edit effects: Effects) {
  claim is_safe_step(old self, self, old effects, effects)
  claim tidies_up(old self, self) and asks_for_no_fence(old effects, effects)
  claim every reference: Reference {
    if @knows_dead(reference.owner) { not @waits_in_vain(reference) }
  }

  registering = @received.registering()
  for at, reference in registering {
    invariant is_safe_step(old self, self, old effects, effects)
    invariant tidies_up(old self, self) and asks_for_no_fence(old effects, effects)
    invariant every done in registering[..at] {
      if @knows_dead(done.owner) { not @received.is_registering(done) }
    }

    if @deaths.has(reference.owner) { @finish_registering(reference, edit effects) }
  }

  @leaving.retain((reference, _) => not @deaths.has(reference.owner))
}

internal fn Tracker.has_all_fences(self) -> Bool { @deaths.has_all_fences() }

fn Tracker.has_fenced(self, dead: ProcessId) -> Bool {
  @deaths.has(dead) and not @received.relies_on(dead)
}

fn Tracker.answer_if_fenced(self, dead: ProcessId, asker: ProcessId, edit effects: Effects) {
  if @has_fenced(dead) { @send(asker, :fenced(dead), edit effects) }
}

fn Tracker.request_fences(self, fences: [Fence], edit effects: Effects) {
  claim is_safe_step(self, self, old effects, effects)
  claim @has_asked_for(fences, old effects, effects)
  claim effects.released == (old effects).released
  claim if fences.is_empty() { effects == old effects }

  for at, fence in fences {
    invariant is_safe_step(self, self, old effects, effects)
    invariant @has_asked_for(fences[..at], old effects, effects)
    invariant if at == 0 { effects == old effects }

    if fence.survivor != @process { @send(fence.survivor, :fence(fence.dead), edit effects) }
  }
}

fn Tracker.take_own_fences(edit self, edit effects: Effects) {
  claim takes_only_own_fences(old self, self, old effects, effects)
  claim @has_taken_own_fences()

  fences = @deaths.awaited_from(@process)
  for at, fence in fences {
    // This is what the lemma below carries from one fence to the next.
    invariant takes_only_own_fences(old self, self, old effects, effects)
    invariant every done in fences[..at] { not @could_take_own(done) }

    spec before = self
    spec earlier = effects
    if @has_fenced(fence.dead) { @confirm_fence(fence, edit effects) }

    // This keeps the proof quick.
    proof own_fences_add_up(old self, before, self, old effects, earlier, effects)
  }
}

fn Tracker.confirm_fence(edit self, fence: Fence, edit effects: Effects) {
  claim is_safe_step_for(
    @hearing(fence.survivor, :fenced(fence.dead)),
    old self,
    self,
    old effects,
    effects,
  )
  claim if (old self).has_put_up(fence) { is_safe_step(old self, self, old effects, effects) }
  claim only_lets_go(old self, self) and writes_off_in_time(old self, self)
  claim if fence.survivor == @process { asks_what_it_opens(old self, self, old effects, effects) }
  claim every other: Fence {
    @deaths.awaits(other) == (other != fence and (old @deaths).awaits(other))
  }

  if @deaths.confirm(fence) { @write_off_the_dead(edit effects) }
}

fn Tracker.write_off_the_dead(edit self, edit effects: Effects) {
  proved require @deaths.has_all_fences()
  claim is_cleanup(old self, self, old effects, effects)
  claim @keeps_nothing_for_the_dead()

  copies = @sent.all()
  for at, handoff in copies {
    invariant is_cleanup(old self, self, old effects, effects)
    invariant every done in copies[..at] {
      if @knows_dead(done.to) { not @protects(done) }
    }

    if @deaths.has(handoff.to) { @stop_protecting(handoff, edit effects) }
  }

  references = @objects.keys()
  for at, reference in references {
    invariant is_cleanup(old self, self, old effects, effects)
    invariant every other: Reference { references[at..].has(other) or @lists_no_dead(other) }

    @unlist_the_dead(reference, edit effects)
  }
}

fn Tracker.unlist_the_dead(edit self, reference: Reference, edit effects: Effects) {
  // This is only a safe step because all the fences are up.
  proved require @deaths.has_all_fences()
  claim is_cleanup(old self, self, old effects, effects)
  claim @lists_no_dead(reference)

  if edit @objects.get(reference) is some(list) { list.forget(@deaths) }
  @release_if_unheld(reference, edit effects)
}

// When others retire.

// The processes that a report newly names, once each.
fn Tracker.check_retirements(self, retired: [ProcessId]) -> List<ProcessId> fails Refusal {
  claim succeeds == @believes_retired(retired)
  claim if succeeds {
    every process: ProcessId {
      result.has(process) == (retired.has(process) and not @knows_dead(process))
    }
  }

  if retired.has(@process) { fail :own_death }

  var named = Set<ProcessId>()
  for at, process in retired {
    invariant @believes_retired(retired[..at])
    invariant every other: ProcessId {
      named.has(other) == (retired[..at].has(other) and not @knows_dead(other))
    }

    is_new = not @deaths.has(process) and named.add(process)
    if is_new and @is_plainly_unfinished(process) { fail :unfinished(process) }
  }

  named.keys()
}

fn Tracker.is_plainly_unfinished(self, process: ProcessId) -> Bool {
  proved require process != @process and not @knows_dead(process)
  claim result == @depends_on(process)

  @received.relies_on(process) or @lent.of(process).any(reference => @lists(reference, process, 1))
}

fn Tracker.record_retirements(edit self, retired: [ProcessId]) {
  proved require not retired.has(@process)
  proved require every process in retired { not @knows_dead(process) and not @has_holder(process) }
  claim keeps_promises(old self, self, :retirements, Effects {}) and keeps_holds(old self, self)
  claim only_records(old self, self, retired)

  for at, process in retired {
    invariant only_records(old self, self, retired[..at]) and remembers_drops(old self, self)

    @deaths.add_retired(process)
    @received.forget_sender(process)
    @forget_past_holder(process)
  }
}

fn Tracker.forget_past_holder(edit self, process: ProcessId) {
  proved require @knows_dead(process)
  claim only_records(old self, self, [])

  for reference in @lent.of(process) {
    invariant only_records(old self, self, []) and remembers_drops(old self, self)

    if edit @objects.get(reference) is some(list) { list.forget_drops(process) }
  }

  @lent.forget(process)
}

fn Tracker.stop_protecting_copies_to(edit self, retired: [ProcessId], edit effects: Effects) {
  claim is_safe_step_for(:retirements, old self, self, old effects, effects)
  claim tidies_up(old self, self) and asks_for_no_fence(old effects, effects)
  claim every handoff: Handoff {
    @protects(handoff) == ((old self).protects(handoff) and not retired.has(handoff.to))
  }

  copies = @sent.copies_to(retired)
  for at, handoff in copies {
    invariant is_safe_step_for(:retirements, old self, self, old effects, effects)
    invariant tidies_up(old self, self) and asks_for_no_fence(old effects, effects)
    invariant every other: Handoff {
      @protects(other) == ((old self).protects(other) and not copies[..at].has(other))
    }

    @stop_protecting(handoff, edit effects)
  }
}
