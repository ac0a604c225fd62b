// How far apart two codes are.

// One position of a code or a reading: a character's code point, or `unreadable`.
pub type Symbol = u32

// No character has this code point.
pub const unreadable: Symbol = 0xffff_ffff

// A reading contradicts a code where it has a different symbol. An unreadable one never does.
pub spec fn is_wrong_at(reading: [Symbol], code: [Symbol], at: Int) -> Bool {
  0 <= at < min(reading.size, code.size) and reading[at] != unreadable and reading[at] != code[at]
}

// The number of wrong symbols in the positions before `end`.
pub spec fn wrong_before(reading: [Symbol], code: [Symbol], end: Int) -> Int {
  claim 0 <= result <= max(end, 0)
  claim (result == 0) == every at in 0..end { not is_wrong_at(reading, code, at) }

  if end <= 0 { return 0 }
  wrong_before(reading, code, end - 1) + Int(is_wrong_at(reading, code, end - 1))
}

// Between two codes, this is the number of positions in which they differ.
pub spec fn wrong_symbols(reading: [Symbol], code: [Symbol]) -> Int {
  wrong_before(reading, code, reading.size)
}

pub fn count_wrong(reading: [Symbol], code: [Symbol]) -> Size {
  require reading.size == code.size
  claim result == wrong_symbols(reading, code)

  var wrong: Size = 0
  for at, symbol in reading { wrong += Int(symbol != unreadable and symbol != code[at]) }
  wrong
}

pub spec fn unreadable_symbols(reading: [Symbol]) -> Int {
  reading.count(symbol => symbol == unreadable)
}

pub fn count_unreadable(reading: [Symbol]) -> Size {
  claim result == unreadable_symbols(reading)
  claim (result == 0) == is_readable(reading)

  reading.count(symbol => symbol == unreadable)
}

pub spec fn is_readable(symbols: [Symbol]) -> Bool {
  every symbol in symbols { symbol != unreadable }
}

// Wherever two codes differ, a reading contradicts one of them or is unreadable.
pub proof fn triangle_inequality(reading: [Symbol], a: [Symbol], b: [Symbol]) {
  require reading.size == a.size == b.size
  claim wrong_symbols(a, b)
    <= wrong_symbols(reading, a) + wrong_symbols(reading, b) + unreadable_symbols(reading)
}

// If the second reading is only wrong where the first is, it has no more wrong symbols.
pub proof fn no_more_wrong(
  reading: [Symbol],
  code: [Symbol],
  new_reading: [Symbol],
  new_code: [Symbol],
  end: Int,
) {
  require every at in 0..end {
    if is_wrong_at(new_reading, new_code, at) { is_wrong_at(reading, code, at) }
  }

  claim wrong_before(new_reading, new_code, end) <= wrong_before(reading, code, end)
}
