// Remembers what's left of each stored code when one of its characters is dropped.
//
// To find the codes that a short reading was dropped from takes a search for every position. A new
// code has as many drops, so this saves a number of searches that's the square of the length.
import ./distance { Symbol }
import ./slips { shortened }

// It keeps only hashes, so it can take a reading for a drop by mistake, but never misses one.
pub type Drops { hashes: Set<u64> }

pub fn Drops.new() -> Drops { Drops { hashes: Set() } }

pub fn Drops.add(edit self, code: [Symbol]) {
  claim @covers(code) and @keeps(old self)

  for at in 0..code.size { @hashes.add(hash(shortened(code, at))) }
}

pub fn Drops.may_have(self, reading: [Symbol]) -> Bool {
  claim result == @has_hash_of(reading)

  @hashes.has(hash(reading))
}

fn hash(symbols: [Symbol]) -> u64 {
  claim result == hash_of(symbols)

  var total: u64 = 0
  for symbol in symbols { total = mix(total, symbol) }
  total
}

fn mix(total: u64, symbol: Symbol) -> u64 { total *% 0x9e37_79b9_7f4a_7c15 +% u64(symbol) }

// The claims above are written in terms of these definitions.

spec fn hash_of(symbols: [Symbol]) -> u64 {
  last = symbols.last() else return 0
  mix(hash_of(symbols[..symbols.size - 1]), last)
}

pub spec fn Drops.has_hash_of(self, reading: [Symbol]) -> Bool { @hashes.has(hash_of(reading)) }

pub spec fn Drops.covers(self, code: [Symbol]) -> Bool {
  every at in 0..code.size { @has_hash_of(code.without(at)) }
}

pub spec fn Drops.keeps(self, before: Drops) -> Bool {
  every each: u64 {
    if before.hashes.has(each) { @hashes.has(each) }
  }
}
