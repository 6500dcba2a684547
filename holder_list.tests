const ann = ProcessId(1)
const bob = ProcessId(2)

test "holders are listed in order until they unregister" {
  var list = HolderList()
  list.register(bob, 1)
  list.register(ann, 7)
  expect list.processes() == [ann, bob]
  list.unregister(ann, 7)
  expect list.processes() == [bob]
  list.unregister(bob, 1)
  expect list.is_empty()
}

test "a stale drop doesn't cancel a newer registration" {
  var list = HolderList()
  list.register(ann, 1)
  list.register(ann, 2)
  list.unregister(ann, 1)
  expect list.processes() == [ann]
}

test "a stale registration doesn't undo a drop" {
  var list = HolderList()
  list.register(ann, 1)
  list.unregister(ann, 1)
  list.register(ann, 1)
  expect list.is_empty()
}

type SmallNumber = Int where 1 <= it <= 4
type Arrival = register(SmallNumber) | unregister(SmallNumber)

test "only the highest numbers count, in whatever order they arrive" (arrivals: List<Arrival>) {
  var list = HolderList(), highest_begun = 0, highest_ended = 0
  for arrival in arrivals {
    match arrival {
      :register(number) => {
        list.register(ann, number)
        highest_begun = max(highest_begun, number)
      }
      :unregister(number) => {
        list.unregister(ann, number)
        highest_ended = max(highest_ended, number)
      }
    }

    expect list.processes().has(ann) == (highest_begun > highest_ended)
  }
}

test "the dead leave no trace" {
  var list = HolderList(), deaths = Deaths()
  list.unregister(ann, 1)
  list.register(ann, 2)
  list.register(bob, 1)
  _ = deaths.open_death(ann, [bob])
  list.forget(deaths)
  expect list.processes() == [bob] and list.ended.is_empty()
}
