// One process, with objects that it never lends.

import remoterefs { ProcessId, Tracker }

const owner = ProcessId(0)

test "an object is released by its last drop" {
  var tracker = Tracker(owner)
  reference = tracker.export()
  tracker.hold(reference)
  expect tracker.hold_count(reference) == 2
  expect tracker.drop(reference).released == []
  expect tracker.holders(reference) == [owner]
  expect tracker.drop(reference).released == [reference]
  expect tracker.holders(reference) == []
}

test "a released object can't be dropped or held, and its name isn't reused" {
  var tracker = Tracker(owner)
  reference = tracker.export()
  _ = tracker.drop(reference)
  expect tracker.drop(reference) fails :not_held(_)
  expect tracker.hold(reference) fails :not_held(_)
  expect tracker.export() != reference
}

test "live objects are listed oldest first" {
  var tracker = Tracker(owner)
  references = List.filled_by(4, _ => tracker.export())
  _ = tracker.drop(references[0])
  expect tracker.live_objects() == references[1..]
}

test "only an object's owner can list its holders" {
  var tracker = Tracker(owner)
  expect Tracker(ProcessId(1)).holders(tracker.export()) fails :not_owner(_)
}
