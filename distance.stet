// How far apart two codes are.

// One position of a code or a reading: a character's code point, or `unreadable`.
pub type Symbol = u32

// No character has this code point.
pub const unreadable: Symbol = 0xffff_ffff

// Counts the positions at which a reading contradicts a code. An unreadable one never does.
pub fn count_wrong(reading: [Symbol], code: [Symbol]) -> Size {
  require reading.size == code.size

  var wrong: Size = 0
  for at, symbol in reading { wrong += Int(symbol != unreadable and symbol != code[at]) }
  wrong
}

pub fn count_unreadable(reading: [Symbol]) -> Size { reading.count(symbol => symbol == unreadable) }
