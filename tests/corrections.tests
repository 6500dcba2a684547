// Reporting a death again, with survivors that the first report left out.

import random
import remoterefs { Effects, Message, ProcessId, Tracker }
import ./network { Network, ann, bob, cal, is_same_but_for_order, owner, x }

const everyone = [owner, bob, cal]

fn question(to: ProcessId, dead: ProcessId) -> Message {
  Message { from: owner, to, body: :fence(dead) }
}

// Ann dies while Bob is registering, and the owner's report forgets him. Returns his registration.
fn forget_bob(edit network: Network) -> List<Message> {
  network.pass(ann, x, to: bob)
  registration = network.intercept()
  network.stop(ann)
  network.report_deaths(owner, [ann], [owner, cal])
  registration
}

test "a corrected report keeps the object for the survivor that was forgotten" {
  var network = Network.lent_to_ann()
  registration = forget_bob(edit network)
  expect network.report_deaths(owner, [ann], everyone) == [question(bob, ann)]
  for process in [bob, cal] { network.report_deaths(process, [ann], everyone) }
  network.deliver_all()
  expect network.report_deaths(owner, [ann], everyone) == []
  expect network.report_deaths(owner, [ann], [owner]) == []
  expect network.released == []

  network.deliver(registration)
  network.retry()
  expect network.holders(x) == [bob] and network.void == []
  network.drop(bob, x)
  network.deliver_all()
  expect network.released == [x]
}

test "it's too late to correct a report once the wait has ended, or that of a retirement" {
  var network = Network.lent_to_ann()
  retired = ProcessId(4)
  network.report_retirements(owner, [retired])
  registration = forget_bob(edit network)
  expect network.trackers[owner].report_deaths([retired], everyone) == Effects {}
  network.report_deaths(cal, [ann], everyone)
  network.deliver_all()
  expect network.released == [x]

  expect network.trackers[owner].report_deaths([ann], everyone) == Effects {}
  expect network.trackers[owner].retry() == Effects {}
  network.deliver(registration)
  network.deliver_all()
  expect network.void == [x]
}

test "a correction is in time if it comes with the death of the last survivor awaited" {
  var network = Network.lent_to_ann()
  _ = forget_bob(edit network)
  questions = network.report_deaths(owner, each([ann, cal], [cal, ann]), everyone)
  expect is_same_but_for_order(questions, [question(bob, ann), question(bob, cal)])
  expect network.released == []
}

test "a death is still open while the tracker only waits for its own registration" {
  var network = Network.lent_to_ann()
  y = network.lend(cal, ann)
  network.pass(ann, y, to: owner)
  expect network.report_deaths(owner, [ann], []) == []
  expect network.report_deaths(owner, [ann], [bob]) == [question(bob, ann)]
}

// What a tracker that holds nothing has to ask, by the rules in NOTES.md.
type Model {
  departed: List<ProcessId> = [],
  open: List<ProcessId> = [],
  asked: List<Message> = [],
  unanswered: List<Message> = [],
}

fn Model.report_deaths(edit self, dead: [ProcessId], survivors: [ProcessId]) -> List<Message> {
  @open.extend(dead.filter(process => not @departed.has(process)))
  @departed.extend(dead)

  var questions = List<Message>()
  for process in dead.filter(named => @open.has(named)) {
    for to in survivors.filter(named => named != owner and not @departed.has(named)) {
      if not @asked.has(question(to, process)) { questions.push_unique(question(to, process)) }
    }
  }

  @asked.extend(questions)
  @unanswered.extend(questions)
  questions
}

fn Model.end_call(edit self) {
  @unanswered.retain(asked => not @departed.has(asked.to))
  if @unanswered.is_empty() { @open.clear() }
}

fn draw_processes(edit rng: random.Rng, first: Int, max_count: Int) -> List<ProcessId> {
  List.filled_by(rng.below(max_count + 1), _ => ProcessId(first + rng.below(8)))
}

test "whatever reports and answers come, each survivor that's named in time is asked once" {
  var rng = random.new(u64(each(0..3000))), tracker = Tracker(owner), model = Model {}
  for _ in 0..30 {
    match rng.below(10) {
      0..=3 => {
        dead =
          draw_processes(edit rng, 1, max_count: 1) + model.departed.filter(_ => rng.below(2) == 0)
        survivors = draw_processes(edit rng, 0, max_count: 4)
        questions = tracker.report_deaths(dead, survivors).messages
        expect is_same_but_for_order(questions, model.report_deaths(dead, survivors))
      }
      4 => {
        retired = draw_processes(edit rng, 1, max_count: 2)
        _ = tracker.report_retirements(retired)
        model.departed.extend(retired)
      }
      else => {
        // Some answers are to a question that was never asked.
        stray = question(ProcessId(1 + rng.below(8)), ProcessId(1 + rng.below(8)))
        asked = rng.choice(model.unanswered + [stray]) else stray
        :fence(dead) = asked.body else panic("the model only asks about deaths")
        _ = tracker.receive(Message { from: asked.to, to: owner, body: :fenced(dead) })
        model.unanswered.retain(other => other != asked)
      }
    }

    model.end_call()
    expect is_same_but_for_order(tracker.retry().messages, model.unanswered)
  }
}
