// Times the package on large workloads, and panics if one doesn't release all of its objects.

import remoterefs { Effects, Handoff, Message, ProcessId, Reference, Tracker }

type Cluster {
  trackers: List<Tracker>,
  network: Deque<Message> = Deque(),
  release_count: Int = 0,
  void_count: Int = 0,
}

fn Cluster.new(size: Int) -> Cluster {
  Cluster { trackers: List.filled_by(size, index => Tracker(ProcessId(index))) }
}

fn Cluster.apply(edit self, effects: Effects) {
  for message in effects.messages { @network.push_back(message) }
  @release_count += effects.released.size
  @void_count += effects.void.size
}

fn Cluster.deliver_all(edit self) {
  while @network.pop_front() is some(message) {
    @apply(@trackers[Int(message.to)].receive(message))
  }
}

fn Cluster.receive_copy(edit self, handoff: Handoff) {
  @apply(@trackers[Int(handoff.to)].receive_copy(handoff))
}

fn Cluster.drop(edit self, reference: Reference, process: Int) {
  @apply(@trackers[process].drop(reference))
}

fn Cluster.give_away(edit self, reference: Reference, from: Int, to: Int) {
  @receive_copy(@trackers[from].send_copy(reference, ProcessId(to)))
  @drop(reference, from)
}

// Each object goes from process 0 to 2 by way of 1, and then process 2 dies holding them all.
fn many_objects(count: Int) {
  var cluster = Cluster(3)
  for _ in 0..count {
    reference = cluster.trackers[0].export()
    cluster.give_away(reference, 0, 1)
    cluster.give_away(reference, 1, 2)
    cluster.deliver_all()
  }

  survivors = [ProcessId(0), ProcessId(1)]
  for process in survivors {
    cluster.apply(cluster.trackers[Int(process)].report_deaths([ProcessId(2)], survivors))
  }

  cluster.deliver_all()
  if cluster.release_count != count { panic("an object wasn't released exactly once") }
}

// One object's copies are all in transit at once, and arrive in the opposite order.
fn many_copies(count: Int, recipients: Int) {
  var cluster = Cluster(recipients + 1)
  reference = cluster.trackers[0].export()
  copies = List.filled_by(
    count,
    index => cluster.trackers[0].send_copy(reference, ProcessId(1 + index % recipients)),
  )
  cluster.drop(reference, 0)
  for handoff in reverse copies { cluster.receive_copy(handoff) }
  cluster.deliver_all()
  for handoff in copies { cluster.drop(reference, Int(handoff.to)) }
  cluster.deliver_all()
  if cluster.release_count != 1 { panic("the object wasn't released exactly once") }
}

// Process 1 dies with a copy of each object on its way to 2, which is left out and isn't told.
fn many_void(count: Int) {
  var cluster = Cluster(3), copies = List<Handoff>()
  for _ in 0..count {
    reference = cluster.trackers[0].export()
    cluster.give_away(reference, 0, 1)
    copies.push(cluster.trackers[1].send_copy(reference, ProcessId(2)))
    cluster.deliver_all()
  }

  cluster.apply(cluster.trackers[0].report_deaths([ProcessId(1)], []))
  for handoff in copies { cluster.receive_copy(handoff) }
  cluster.deliver_all()
  if cluster.release_count != count { panic("an object wasn't released exactly once") }
  if cluster.void_count != count { panic("a reference wasn't listed as void exactly once") }
}

// Each worker borrows its share of the objects, is sent a second copy of each that's lost, and
// retires. Their owner is told of them one by one.
fn many_retirements(count: Int, workers: Int) {
  var cluster = Cluster(workers + 1)
  for index in 0..count {
    worker = 1 + index % workers
    reference = cluster.trackers[0].export()
    _ = cluster.trackers[0].send_copy(reference, ProcessId(worker))
    cluster.give_away(reference, 0, worker)
    cluster.deliver_all()
  }

  for worker in 1..=workers {
    cluster.apply(cluster.trackers[worker].retire())
    if cluster.trackers[worker].waiting_for() != [ProcessId(0)] { panic("a worker waited wrongly") }
    cluster.deliver_all()
    if not cluster.trackers[worker].has_finished() { panic("a worker didn't finish") }
    cluster.apply(cluster.trackers[0].report_retirements([ProcessId(worker)]))
  }

  if cluster.release_count != count { panic("an object wasn't released exactly once") }
}

// A worker borrows half of the objects from an owner that stays unreachable, and retires. All of
// its drops are lost, and it retries with a limit until each has had its turn.
fn limited_retries(count: Int, limit: Int) {
  var cluster = Cluster(3)
  for lender in [0, 1] {
    for _ in 0..count / 2 {
      cluster.give_away(cluster.trackers[lender].export(), lender, 2)
      cluster.deliver_all()
    }
  }

  _ = cluster.trackers[2].retire()
  for _ in 0..count / limit {
    var effects = cluster.trackers[2].retry_up_to(limit)
    if effects.messages.size != limit { panic("a retry didn't fill its limit") }
    effects.messages.retain(message => message.to != ProcessId(0))
    cluster.apply(effects)
    cluster.deliver_all()
  }

  if cluster.release_count != count / 2 { panic("an object wasn't released exactly once") }
}

// Each report names every member as a survivor, though only ten are left, and is made twice.
fn many_deaths(count: Int, batch_size: Int) {
  var tracker = Tracker(ProcessId(0)), question_count = 0
  for first in 10..10 + count by batch_size {
    members = List.filled_by(first + batch_size, index => ProcessId(index))
    for _ in 0..2 {
      question_count += tracker.report_deaths(members[first..], members).messages.size
    }
  }

  if question_count != 9 * count { panic("a survivor wasn't asked once about each death") }
}

fn timed<E>(name: Str, work: fn() fails E) fails E {
  start = Clock.monotonic()
  work()
  Console.print("{name}: {(Clock.monotonic() - start).ms()} ms")
}

fn main() {
  timed("1,000,000 objects, each copied twice", () => many_objects(1_000_000))
  timed("1,000,000 copies to one process", () => many_copies(1_000_000, 1))
  timed("100,000 holders of one object", () => many_copies(100_000, 100_000))
  timed("1,000,000 void references", () => many_void(1_000_000))
  timed("a retirement with 1,000,000 objects", () => many_retirements(1_000_000, 1))
  timed("100,000 retirements with 10 each", () => many_retirements(1_000_000, 100_000))
  timed("1,000,000 drops, 100,000 to a retry", () => limited_retries(1_000_000, 100_000))
  timed("200,000 deaths, all named as survivors", () => many_deaths(200_000, 100_000))
}
