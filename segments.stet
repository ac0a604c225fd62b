// Splits a code's positions into segments, and sums up each segment in a hash.
//
// A wrong symbol spoils only one segment. So if a reading has at most n wrong symbols, then of any
// n + 1 readable segments, at least one has the same hash as the code's.
import ./distance { Symbol, unreadable }

// Says which of `count` segments each position belongs to.
pub data Layout { count: Size, segment_at: List<Size> }
  where every segment in segment_at { segment < count }

pub data Segment { hash: u64, is_readable: Bool }

// Shares out the positions so that every segment tells these codes apart about equally well. A
// fixed layout could give one segment nothing but a common prefix or hyphens, and then an insert
// would have to look at every code. The choice only affects speed.
pub fn Layout.balanced(length: Size, count: Size, codes: [List<Symbol>]) -> Layout {
  require count >= 1

  information = List.filled_by(length, at => information_at(codes, at))
  var segment_at = List.filled(length, Size(0)), totals = List.filled(count, 0.0)
  for at in List.filled_by(length, at => Size(at)).sorted_by(at => -information[at]) {
    poorest = totals.find_min_by(total => total) else panic("a layout has at least one segment")
    segment_at[at] = poorest
    totals[poorest] += information[at]
  }

  Layout { count, segment_at }
}

// How well a position tells codes apart: the negative logarithm of the chance that two of them have
// the same symbol there.
fn information_at(codes: [List<Symbol>], at: Size) -> F64 {
  if codes.is_empty() { return 0.0 }

  var counts = Map<Symbol, Int>()
  for code in codes { counts.increment(code[at]) }

  var chance = 0.0
  for _, count in counts { chance += (F64(count) / F64(codes.size)).powi(2) }
  -chance.ln()
}

pub fn Layout.split(self, symbols: [Symbol]) -> List<Segment> {
  require symbols.size == @segment_at.size

  var segments = List.filled_by(@count, number => Segment.empty(number))
  for at, symbol in symbols {
    number = @segment_at[at]
    segments[number] = segments[number].extended(symbol)
  }

  segments
}

// Each segment starts from a different hash, so that they can all share one table.
fn Segment.empty(number: Size) -> Segment { Segment { hash: u64(number), is_readable: true } }

fn Segment.extended(self, symbol: Symbol) -> Segment {
  Segment {
    hash: @hash *% 0x9e37_79b9_7f4a_7c15 +% u64(symbol),
    is_readable: @is_readable and symbol != unreadable,
  }
}
