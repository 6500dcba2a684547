type SmallNumber = Int where 1 <= it <= 8

test "it agrees with a plain list" (numbers: List<SmallNumber>) {
  var seen = SeenNumbers()
  for number in numbers { seen.add(number) }
  for number in 1..=9 {
    expect seen.has(number) == numbers.any(added => added == number)
  }
}

test "nothing is stored once the gaps are filled" {
  var seen = SeenNumbers()
  for number in reverse 1..1000 { seen.add(number) }
  seen.add(5)
  expect seen.ahead.is_empty()
}
