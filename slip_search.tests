import ./distance { unreadable }

fn symbols(text: Str) -> List<Symbol> {
  text.bytes.map(byte => if byte == '?' { unreadable } else { u32(byte) })
}

fn slips_among_three(reading: Str) -> List<Size> {
  var index = Index.new(length: 4, segment_count: 3)
  for code in ["ABCD", "BCDA", "AABB"] { index.add(symbols(code)) }
  find_slips(index, symbols(reading))
}

test slips_among_three {
  "BACD"   => [0]
  "ABDC"   => [0]
  "BADC"   => []
  "XBCD"   => []
  "ABC"    => [0]
  "BCD"    => [0, 1]
  "AAB"    => [2]
  "XABCD"  => [0]
  "ABCDA"  => [0, 1]
  "AAABB"  => [2]
  "B?CD"   => [0]
  "A?B"    => [2]
  "AB?CD"  => [0]
  "???"    => [0, 1, 2]
  "AB"     => []
  "ABCDXX" => []
  ""       => []
}
