// A short summary of a code, which rules out most far-off codes in a few vector instructions.
import ./distance { Symbol, unreadable, wrong_before, wrong_symbols }

const lanes = 16

// A byte for each of the last 16 positions, since it's the first ones that codes tend to share.
// It's 0 if the position is unreadable, or the code is too short to have it.
pub type Sketch { bytes: [u8; lanes] }

pub fn Sketch.new(symbols: [Symbol]) -> Sketch {
  claim result.summarizes(symbols)

  var bytes = [u8(0); lanes]
  for lane in 0..lanes { bytes[lane] = byte_at(symbols, symbols.size - lanes + lane) }
  Sketch { bytes }
}

fn byte_at(symbols: [Symbol], at: Int) -> u8 {
  require at < symbols.size

  if at < 0 or symbols[at] == unreadable { 0 } else { u8(symbols[at] % 255 + 1) }
}

// The reading that this sketch was made from has at least this many wrong symbols for the code.
pub fn Sketch.least_wrong(self, code: Sketch) -> u8 {
  claim result == @differences(code, lanes)

  var wrong: u8 = 0
  for lane in 0..lanes {
    wrong += u8((@bytes[lane] != 0) & (@bytes[lane] != code.bytes[lane]))
  }

  wrong
}

pub spec fn Sketch.summarizes(self, symbols: [Symbol]) -> Bool {
  every lane in 0..lanes {
    at = symbols.size - lanes + lane
    @bytes[lane] == if at < 0 or symbols[at] == unreadable { 0 } else { symbols[at] % 255 + 1 }
  }
}

// What `least_wrong` finds in the lanes before `end`.
spec fn Sketch.differences(self, code: Sketch, end: Int) -> Int {
  require end <= lanes
  claim 0 <= result <= max(end, 0)

  if end <= 0 { return 0 }
  @differences(code, end - 1) + Int(@bytes[end - 1] != 0 and @bytes[end - 1] != code.bytes[end - 1])
}

pub proof fn never_overstates(seen: Sketch, reading: [Symbol], stored: Sketch, code: [Symbol]) {
  require seen.summarizes(reading), stored.summarizes(code), reading.size == code.size
  claim seen.least_wrong(stored) <= wrong_symbols(reading, code)

  lanes_never_overstate(seen, reading, stored, code, lanes)
}

proof fn lanes_never_overstate(
  seen: Sketch,
  reading: [Symbol],
  stored: Sketch,
  code: [Symbol],
  end: Int,
) {
  require seen.summarizes(reading), stored.summarizes(code), reading.size == code.size
  require 0 <= end <= lanes
  claim seen.differences(stored, end) <= wrong_before(reading, code, reading.size - lanes + end)

  if end > 0 { lanes_never_overstate(seen, reading, stored, code, end - 1) }
}
