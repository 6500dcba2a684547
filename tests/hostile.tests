// Processes that all act at once, on a network that loses, repeats and reorders what they send.
//
// Each job has a file in hostile/. steps.tests chooses what happens, cluster.tests makes the calls,
// and books.tests keeps its own record of who holds what. Only checks.tests, and the last lines of
// the tests here, judge the package.

import remoterefs { ProcessId }
import ./hostile/steps { Run }

test "nothing is released early, and in the end everything is released once" {
  seed = each(0..2000)
  var run = Run(seed, founders: 2 + seed % 4, latecomers: each(0, 1, 3))
  for _ in 0..seed % 500 { run.take_any_step() }
  run.wind_down()
}

test "however processes join, the messages settle, and other objects don't suffer" {
  seed = each(0..2000)
  var run = Run(seed, founders: 3 + seed % 4, latecomers: each(1, 3), has_mistakes: true)
  for _ in 0..3 {
    run.strand_copy()
    if run.one_in(2) { run.start_the_rest() }
    for _ in 0..seed % 200 { run.take_any_step() }
  }

  run.wind_down()
}

test "whatever deaths overlap them, retirements finish and release nothing early" {
  seed = each(0..1500)
  var run = Run(seed, founders: 3 + seed % 4, latecomers: each(0, 2))
  for _ in 0..seed % 400 {
    run.take_any_step()
    run.take_retirement_step()
  }

  run.wind_down()
  for process in run.cluster.running() { run.cluster.retire(process) }
  expect run.cluster.trackers.all((_, tracker) => tracker.has_finished())
}

test "limited retries are enough, whatever is lost and whoever dies or retires" {
  seed = each(0..1000)
  var run = Run(seed, founders: 3 + seed % 4, latecomers: each(0, 2), has_limits: true)
  for _ in 0..seed % 400 {
    run.take_any_step()
    if seed % 3 == 0 { run.take_retirement_step() }
  }

  run.wind_down()
}

test "if nobody dies, a process finishes even though every bystander is unreachable" {
  seed = each(0..500)
  var run = Run(seed, founders: 6)
  for _ in 0..4 { run.export() }
  for _ in 0..seed % 150 { run.take_faultless_step() }

  worker = ProcessId(0)
  run.cluster.retire(worker)
  run.deliver_every_copy()
  while run.cluster.books.holds.any(hold => hold.reference.owner == worker) { run.drop() }

  for process in run.cluster.running() {
    if run.cluster.books.is_bystander(process, worker) { run.cluster.cut_off(process) }
  }

  run.cluster.in_flight.clear()
  run.catch_up()
  expect run.cluster.trackers[worker].has_finished()
}

test "if nothing is lost and nobody dies, everything is released without a retry" {
  seed = each(0..500)
  var run = Run(seed, founders: 2 + seed % 4)
  has_recalls = each(false, true)
  for step in 0..seed {
    run.take_faultless_step()
    if has_recalls and step % 8 == 0 and run.choose_copy() is some(handoff) {
      run.cluster.recall_copy(handoff)
    }
  }

  run.deliver_every_copy()
  run.drop_all()
  run.deliver_all()

  edit cluster = run.cluster
  expect cluster.books.said.released == Set.of(cluster.books.exported)
  for process in cluster.running() { expect cluster.trackers[process].retry().messages == [] }
}
