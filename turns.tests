import ./wire { ProcessId }

fn questions(numbers: [Int]) -> List<Message> {
  numbers.map(number => Message {
    from: ProcessId(0),
    to: ProcessId(1),
    body: :fence(ProcessId(number)),
  })
}

test "a new question joins behind those in line, and an answered one is forgotten" {
  var turns = Turns()
  expect turns.choose(questions([1, 2, 3, 4]), 1) == questions([1])
  expect turns.choose(questions([5, 4, 3, 1]), 1) == questions([3])
  expect turns.line == questions([4, 1, 5, 3])
  expect turns.choose([], 1) == [] and turns.line == []
}
