// Splits a code's positions into segments, and sums up each segment in a hash.
//
// A wrong symbol spoils only one segment. So if a reading has at most n wrong symbols, then of any
// n + 1 readable segments, at least one has the same hash as the code's.
import ./distance { Symbol, unreadable }

// Says which of `count` segments each position belongs to.
pub data Layout { count: Size, segment_at: List<Size> }
  where every segment in segment_at { segment < count }

pub data Segment { hash: u64, is_readable: Bool }

// Deals the positions out in turn, so that a prefix that all codes share doesn't fill a segment.
pub fn Layout.interleaved(length: Size, count: Size) -> Layout {
  require count >= 1

  Layout { count, segment_at: List.filled_by(length, at => at % count) }
}

pub fn Layout.split(self, symbols: [Symbol]) -> List<Segment> {
  require symbols.size == @segment_at.size

  var segments = List.filled_by(@count, number => Segment.empty(number))
  for at, symbol in symbols {
    number = @segment_at[at]
    segments[number] = segments[number].extended(symbol)
  }

  segments
}

// Each segment starts from a different hash, so that they can all share one table.
fn Segment.empty(number: Size) -> Segment { Segment { hash: u64(number), is_readable: true } }

fn Segment.extended(self, symbol: Symbol) -> Segment {
  Segment {
    hash: @hash *% 0x9e37_79b9_7f4a_7c15 +% u64(symbol),
    is_readable: @is_readable and symbol != unreadable,
  }
}
