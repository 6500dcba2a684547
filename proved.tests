// The claims would also hold of a world where nothing ever happens, so these show that things do.

const owner = ProcessId(0)
const ann = ProcessId(1)
const bob = ProcessId(2)
const latecomer = ProcessId(9)
const reference = Reference { owner, object: 1 }
const loan = Handoff { reference, from: owner, to: ann, number: 1 }
const late_copy = Handoff { reference, from: ann, to: latecomer, number: 1 }

// A run in which the proof's assumptions rule out no step.
type Script { steps: List<Step> = [], delivered: Size = 0 }

fn Script.world(self) -> World { run(@steps) }

fn Script.add(edit self, process: ProcessId, calls: [Call]) {
  for call in calls {
    expect @world().allows(Step { process, call })
    @steps.push(Step { process, call })
  }
}

fn Script.deliver_all(edit self) {
  while @world().messages.get(@delivered) is some(message) {
    @add(message.to, [:receive(message)])
    @delivered += 1
  }
}

fn Script.lent_to_ann() -> Script {
  var script = Script {}
  script.add(owner, [:start, :export, :send_copy(reference, ann), :drop(reference)])
  script.add(ann, [:start, :receive_copy(loan)])
  script.deliver_all()
  script
}

test "a run can lend an object, and release it after the borrower's drop" {
  var script = Script.lent_to_ann()
  script.add(ann, [:drop(reference)])
  expect script.world().released == []
  script.deliver_all()
  expect script.world().released == [reference]
}

test "a copy is in transit until it arrives, is recalled or loses its sender" {
  var script = Script.lent_to_ann()
  script.add(ann, [:send_copy(reference, latecomer), :drop(reference), :retry])
  script.add(latecomer, [:start])
  script.deliver_all()
  expect script.world().is_in_transit(late_copy)

  step = each(
    Step { process: latecomer, call: :receive_copy(late_copy) },
    Step { process: ann, call: :recall_copy(late_copy) },
    Step { process: owner, call: :report_deaths([ann], [latecomer]) },
  )
  script.add(step.process, [step.call])
  expect not script.world().is_in_transit(late_copy)
}

test "a latecomer that was left out has to be told before it's given the dead process's copy" {
  var script = Script.lent_to_ann()
  script.add(ann, [:send_copy(reference, latecomer)])
  script.add(owner, [:report_deaths([ann], [owner])])
  expect script.world().released == [reference]

  is_told = each(true, false)
  script.add(latecomer, [:start])
  if is_told { script.add(latecomer, [:report_deaths([ann], [owner])]) }
  script.add(latecomer, [:receive_copy(late_copy)])
  expect script.world().trackers[latecomer].hold_count(reference) == if is_told { 0 } else { 1 }
  expect script.world().is_at_risk(reference) == not is_told
  expect not script.world().is_at_risk(Reference { owner, object: 2 })
}

test "a run can settle with a latecomer that holds a released object, and has been told" {
  var script = Script.lent_to_ann()
  script.add(ann, [:send_copy(reference, latecomer)])
  script.add(owner, [:report_deaths([ann], [owner])])
  script.add(latecomer, [:start, :receive_copy(late_copy)])
  script.deliver_all()
  expect script.world().notices == [Notice { process: latecomer, reference }]

  var trackers = copy script.world().trackers
  expect trackers[latecomer].hold_count(reference) == 1
  for process in [owner, latecomer] { expect trackers[process].retry().messages == [] }
}

test "a process only outlives its death by acting after that's reported" {
  var script = Script.lent_to_ann()
  script.add(owner, [:report_deaths([ann], [owner])])
  expect script.world().outlived == []
  script.add(ann, [:retry])
  expect script.world().outlived == [ann]
}

test "a latecomer that was named can accept the dead process's copy, and then can't be left out" {
  var script = Script.lent_to_ann()
  script.add(ann, [:send_copy(reference, latecomer)])
  script.add(owner, [:report_deaths([ann], [latecomer])])
  script.add(latecomer, [:start, :receive_copy(late_copy)])
  expect script.world().trackers[latecomer].hold_count(reference) == 1
  expect not script.world().is_at_risk(reference)
  script.add(owner, [:report_deaths([ann], [])])
  expect not script.world().is_at_risk(reference)
  script.add(bob, [:start, :report_deaths([ann], [])])
  expect script.world().is_at_risk(reference)
}

test "a forgotten survivor puts nothing at risk if it's named before the wait ends" {
  var script = Script.lent_to_ann()
  script.add(ann, [:send_copy(reference, latecomer)])
  script.add(latecomer, [:start])
  script.add(bob, [:start, :report_deaths([ann], [owner, latecomer])])
  script.add(owner, [:report_deaths([ann], [bob])])
  is_late = each(true, false)
  if is_late { script.deliver_all() }
  script.add(owner, [:report_deaths([ann], [latecomer])])
  script.add(latecomer, [:receive_copy(late_copy)])
  script.deliver_all()
  script.add(latecomer, [:report_deaths([ann], [owner, bob])])
  script.add(owner, [:retry])
  script.deliver_all()
  expect script.world().is_at_risk(reference) == is_late
  expect script.world().trackers[owner].holders(reference) == if is_late { [] } else { [latecomer] }
}

test "a run can report a retirement once the process has finished, and not before" {
  var script = Script.lent_to_ann()
  script.add(ann, [:retire])
  expect not script.world().allows(Step { process: owner, call: :report_retirements([ann]) })
  script.deliver_all()
  script.add(owner, [:report_retirements([ann])])
  expect script.world().trackers[owner].knows_dead(ann) and script.world().released == [reference]
}

test "leaving a process out of a report of a death is no mistake if it has finished" {
  var script = Script.lent_to_ann()
  script.add(ann, [:send_copy(reference, latecomer)])
  script.add(latecomer, [:start, :receive_copy(late_copy), :retire])
  has_finished = each(true, false)
  if has_finished { script.deliver_all() }
  script.add(owner, [:report_deaths([ann], [owner])])
  expect script.world().is_at_risk(reference) == not has_finished
}

test "a run can make up for a lost drop with a limited retry" {
  var script = Script.lent_to_ann()
  script.add(ann, [:drop(reference)])
  script.delivered += 1
  script.add(ann, [:retry_up_to(0)])
  script.deliver_all()
  expect script.world().released == []
  script.add(ann, [:retry_up_to(1)])
  script.deliver_all()
  expect script.world().released == [reference]
}

test "a question waits for as many as are ahead of it, and no new one" {
  var tracker = Tracker(owner)
  _ = tracker.export()
  for _ in 0..6 { _ = tracker.send_copy(reference, ann) }
  question = tracker.retry_up_to(1).messages[0]
  calls: List<Call> = [:send_copy(reference, ann), :retry_up_to(2), :retry, :retry_up_to(3)]
  expect run_until_asked(edit tracker, question, calls + calls) == 5
}
