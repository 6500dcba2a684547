const ann = ProcessId(1)

test "outdated items never pile up, and the current ones stay" {
  var index = ByProcess<Int>()
  for item in 0..100 { index.add(ann, item) }
  for left in reverse 0..100 {
    index.outdate_one(ann, item => item < left)
    expect index.of(ann).count(item => item < left) == left
    expect index.of(ann).size <= 4 * left
  }

  expect index.entries.is_empty()
}
