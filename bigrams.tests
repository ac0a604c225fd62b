fn bit_count(characters: Str) -> Int {
  symbols = characters.bytes.map(byte => u32(byte))
  Set.of(symbols.flat_map(first => symbols.map(second => bit_of(first, second)))).size
}

test "bigrams of digits, or of capital letters, each have a bit of their own" {
  characters = each("0123456789", "ABCDEFGHIJKLMNOPQRSTUVWXYZ")
  expect bit_count(characters) == characters.size * characters.size
}

test "an ASCII bigram never shares a bit with its swap" {
  for first in 0..128 {
    for second in 0..first {
      expect bit_of(u32(first), u32(second)) != bit_of(u32(second), u32(first))
    }
  }
}
