// How far apart two codes are.

// One position of a code or a reading.
pub type Symbol = u32

// Counts the positions at which a reading contradicts a code.
pub fn count_wrong(reading: [Symbol], code: [Symbol]) -> Size {
  require reading.size == code.size

  var wrong: Size = 0
  for at, symbol in reading { wrong += Int(symbol != code[at]) }
  wrong
}
