// A short summary of a code, which rules out most far-off codes in a few vector instructions.
import ./distance { Symbol, unreadable }

const lanes = 16

// A byte for each of the last 16 positions, since it's the first ones that codes tend to share.
// It's 0 if the position is unreadable, or the code is too short to have it.
pub type Sketch { bytes: [u8; lanes] }

pub fn Sketch.new(symbols: [Symbol]) -> Sketch {
  var bytes = [u8(0); lanes]
  for lane in 0..lanes { bytes[lane] = byte_at(symbols, symbols.size - lanes + lane) }
  Sketch { bytes }
}

fn byte_at(symbols: [Symbol], at: Int) -> u8 {
  if at < 0 or symbols[at] == unreadable { 0 } else { u8(symbols[at] % 255 + 1) }
}

// The reading that this sketch was made from has at least this many wrong symbols for the code.
pub fn Sketch.least_wrong(self, code: Sketch) -> u8 {
  var wrong: u8 = 0
  for lane in 0..lanes {
    wrong += u8((@bytes[lane] != 0) & (@bytes[lane] != code.bytes[lane]))
  }

  wrong
}
