import ./wire { Serial }

// A set of serial numbers that arrive roughly in order. It only uses memory for those that have
// overtaken a missing one.
pub type SeenNumbers { first_missing: Serial, ahead: Set<Serial> }

pub fn SeenNumbers.new() -> SeenNumbers { SeenNumbers { first_missing: 1, ahead: Set() } }

pub fn SeenNumbers.has(self, number: Serial) -> Bool {
  number < @first_missing or @ahead.has(number)
}

pub fn SeenNumbers.add(edit self, number: Serial) {
  claim every other: Serial { @has(other) == (other == number or (old self).has(other)) }

  if @has(number) { return }
  @ahead.add(number)
  while @ahead.swap_remove(@first_missing) { @first_missing = wire.serial_after(@first_missing) }
}
