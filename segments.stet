// Splits a code's positions into segments, and sums up each segment in a hash.
//
// A wrong symbol spoils only one segment. So if a reading has at most n wrong symbols, then of any
// n + 1 readable segments, at least one has the same hash as the code's.
import bitset { BitSet }
import random
import ./distance {
  Symbol, is_wrong_at, unreadable, unreadable_symbols, wrong_before, wrong_symbols,
}

// Says which of `count` segments each position belongs to.
pub data Layout { count: Size, segment_at: List<Size> }
  where count >= 1 and every segment in segment_at { segment < count }

pub data Segment { hash: u64, is_readable: Bool }

// Shares out the positions so that few of these codes have a segment in common. A fixed layout
// could give one segment nothing but a common prefix or hyphens, and then an insert would have to
// look at every code. The choice only affects speed.
//
// Each position goes to the segment where it tells the most pairs of codes apart. Judging positions
// one at a time wouldn't do, since those that vary only in a rare format would seem of little use.
pub fn Layout.balanced(length: Size, count: Size, codes: [List<Symbol>]) -> Layout {
  require count >= 1
  proved require every code in codes { code.size == length }
  claim result.count == count and result.segment_at.size == length

  differing = differing_pairs(length, codes)
  variety = differing.map(pairs => pairs.count())
  var shares = List.filled_by(count, _ => Share { size: 0, alike: BitSet().complement(codes.size) })
  var segment_at = List.filled(length, Size(0))
  for at in List.filled_by(length, at => Size(at)).sorted_by(at => -variety[at]) {
    // Ties spread out the positions that don't vary, since they may do so in later codes.
    best = shares.find_min_by(share => (-share.alike.count_shared(differing[at]), share.size))
      else panic("a layout has at least one segment")
    segment_at[at] = best
    shares[best].size += 1
    shares[best].alike.remove_all(differing[at])
  }

  Layout { count, segment_at }
}

// How many positions a segment has so far, and the pairs of codes that they don't tell apart.
type Share { size: Int, alike: BitSet }

// Pairs each code with a random one, and returns for each position the pairs that differ there. A
// pair's number is the id of its first code.
fn differing_pairs(length: Size, codes: [List<Symbol>]) -> List<BitSet> {
  proved require every code in codes { code.size == length }
  claim result.size == length

  var differing = List.filled(length, BitSet()), rng = random.new(1)
  for id, code in codes {
    other = codes[rng.below(codes.size)]
    for at in 0..length {
      if code[at] != other[at] { differing[at].add(id) }
    }
  }

  differing
}

pub fn Layout.split(self, symbols: [Symbol]) -> List<Segment> {
  require symbols.size == @segment_at.size
  claim result.size == @count
  claim every number, segment in result { segment == @segment(symbols, number) }

  // An unreadable position spoils only one segment.
  claim result.count(segment => segment.is_readable) >= @count - unreadable_symbols(symbols)

  var segments = List.filled_by(@count, number => Segment.empty(number))
  for at, symbol in symbols {
    invariant segments.count(segment => segment.is_readable)
      >= @count - unreadable_symbols(symbols[..at])

    number = @segment_at[at]
    segments[number] = segments[number].extended(symbol)
  }

  segments
}

// Each segment starts from a different hash, so that they can all share one table.
fn Segment.empty(number: Size) -> Segment { Segment { hash: u64(number), is_readable: true } }

fn Segment.extended(self, symbol: Symbol) -> Segment {
  Segment {
    hash: @hash *% 0x9e37_79b9_7f4a_7c15 +% u64(symbol),
    is_readable: @is_readable and symbol != unreadable,
  }
}

pub spec fn Layout.segment(self, symbols: [Symbol], number: Size) -> Segment {
  @segment_before(symbols, number, symbols.size)
}

// The part of a segment that's in the positions before `end`.
spec fn Layout.segment_before(self, symbols: [Symbol], number: Size, end: Int) -> Segment {
  if end <= 0 { return Segment.empty(number) }
  before = @segment_before(symbols, number, end - 1)
  if end <= symbols.size and @segment_at.get(end - 1) == number {
    before.extended(symbols[end - 1])
  } else {
    before
  }
}

// Whether a segment is readable, and yet doesn't have the code's hash.
pub spec fn Layout.misses(self, reading: [Symbol], code: [Symbol], number: Size) -> Bool {
  @segment(reading, number).is_readable
    and @segment(reading, number).hash != @segment(code, number).hash
}

spec fn Layout.misses_before(
  self,
  reading: [Symbol],
  code: [Symbol],
  number: Size,
  end: Int,
) -> Bool {
  seen = @segment_before(reading, number, end)
  seen.is_readable and seen.hash != @segment_before(code, number, end).hash
}

// The pigeonhole principle: each segment that misses has a wrong symbol of its own.
pub proof fn misses_are_wrong_symbols(
  layout: Layout,
  reading: [Symbol],
  code: [Symbol],
  numbers: [Size],
) {
  require reading.size == code.size, numbers.all_distinct(number => number)
  require every number in numbers { layout.misses(reading, code, number) }
  claim numbers.size <= wrong_symbols(reading, code)

  misses_so_far(layout, reading, code, numbers, reading.size)
}

proof fn misses_so_far(
  layout: Layout,
  reading: [Symbol],
  code: [Symbol],
  numbers: [Size],
  end: Int,
) {
  require reading.size == code.size,
    0 <= end <= reading.size,
    numbers.all_distinct(number => number)
  require every number in numbers { layout.misses_before(reading, code, number, end) }
  claim numbers.size <= wrong_before(reading, code, end)
  decreases end

  if end == 0 {
    prove if numbers.size > 0 { layout.misses_before(reading, code, numbers[0], 0) }
  } else if is_wrong_at(reading, code, end - 1)
      and numbers.find_where(number => layout.segment_at.get(end - 1) == number) is some(spoiled) {
    misses_so_far(layout, reading, code, numbers.without(spoiled), end - 1)
  } else {
    misses_so_far(layout, reading, code, numbers, end - 1)
  }
}
