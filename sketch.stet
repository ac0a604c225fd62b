// A short summary of a code, which rules out most far-off codes in a few vector instructions.
import ./distance { Symbol, wrong_symbols }
import ./segments { Layout, Segment, misses_are_wrong_symbols }

pub const lane_count = 16

// A byte for each segment of a layout that has 16, which we call lanes. Every position is in one,
// so it doesn't matter where codes vary. The byte is 0 if the lane has an unreadable position.
pub type Sketch { bytes: [u8; lane_count] }

pub fn Sketch.new(lanes: Layout, symbols: [Symbol]) -> Sketch {
  require lanes.count == lane_count, symbols.size == lanes.segment_at.size
  claim result.summarizes(lanes, symbols)

  var bytes = [u8(0); lane_count]
  for lane, segment in lanes.split(symbols) { bytes[lane] = byte_of(segment) }
  Sketch { bytes }
}

fn byte_of(segment: Segment) -> u8 {
  if segment.is_readable { u8(segment.hash % 255 + 1) } else { 0 }
}

// The reading that this sketch was made from has at least this many wrong symbols for the code.
pub fn Sketch.least_wrong(self, code: Sketch) -> u8 {
  claim result == @differences(code, lane_count).size

  var wrong: u8 = 0
  for lane in 0..lane_count {
    (seen, stored) = (@bytes[lane], code.bytes[lane])
    wrong += u8((seen != 0) & (stored != 0) & (seen != stored))
  }

  wrong
}

pub spec fn Sketch.summarizes(self, lanes: Layout, symbols: [Symbol]) -> Bool {
  every lane in 0..lane_count { @bytes[lane] == byte_of(lanes.segment(symbols, lane)) }
}

// The lanes before `end` in which both sketches are readable, and differ.
spec fn Sketch.differences(self, code: Sketch, end: Int) -> [Size] {
  require end <= lane_count
  claim result.size <= max(end, 0) and result.all_distinct(lane => lane)
  claim every lane in result { lane < end and @differs_in(code, lane) }

  if end <= 0 { return [] }
  @differences(code, end - 1) + if @differs_in(code, end - 1) { [Size(end - 1)] } else { [] }
}

spec fn Sketch.differs_in(self, code: Sketch, lane: Int) -> Bool {
  require 0 <= lane < lane_count

  @bytes[lane] != 0 and code.bytes[lane] != 0 and @bytes[lane] != code.bytes[lane]
}

pub proof fn never_overstates(
  lanes: Layout,
  seen: Sketch,
  reading: [Symbol],
  stored: Sketch,
  code: [Symbol],
) {
  require stored.summarizes(lanes, code), reading.size == code.size
  claim if seen.summarizes(lanes, reading) {
    seen.least_wrong(stored) <= wrong_symbols(reading, code)
  }

  if seen.summarizes(lanes, reading) {
    misses_are_wrong_symbols(lanes, reading, code, seen.differences(stored, lane_count))
  }
}
