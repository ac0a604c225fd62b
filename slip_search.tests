import random
import ./distance { unreadable }

fn symbols(text: Str) -> List<Symbol> {
  text.bytes.map(byte => if byte == '?' { unreadable } else { u32(byte) })
}

fn slips_among_three(reading: Str) -> List<Size> {
  var index = Index.new(length: 4, segment_count: 3)
  for code in ["ABCD", "BCDA", "AABB"] { index.add(symbols(code)) }
  find_slips(index, symbols(reading))
}

test slips_among_three {
  "BACD"   => [0]
  "ABDC"   => [0]
  "BADC"   => []
  "XBCD"   => []
  "ABC"    => [0]
  "BCD"    => [0, 1]
  "AAB"    => [2]
  "XABCD"  => [0]
  "ABCDA"  => [0, 1]
  "AAABB"  => [2]
  "B?CD"   => [0]
  "A?B"    => [2]
  "AB?CD"  => [0]
  "???"    => [0, 1, 2]
  "AB"     => []
  "ABCDXX" => []
  ""       => []
}

// Many of these readings have too many marks for the index, so they're compared with each code.
test "a smudged reading gets the codes that undoing some slip fits" (seed: u64) {
  var rng = random.new(seed)
  length = 3 + rng.below(6)
  var index = Index.new(length, segment_count: 3)
  for _ in 0..40 { index.add(List.filled_by(length, _ => u32(rng.below(3)))) }
  for _ in 0..20 {
    reading = List.filled_by(length - 2 + rng.below(5), _ => [0, 1, unreadable][rng.below(3)])
    var expected = Set<Size>()
    for at in 0..=length {
      if undo_slip(reading, length, at) is some(undone) { expected.extend(index.within(undone, 0)) }
    }

    expect find_slips(index, reading) == expected.keys().sorted()
  }
}
