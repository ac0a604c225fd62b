// Remembers what's left of each stored code when one of its characters is dropped.
//
// To find the codes that a short reading was dropped from takes a search for every position. A new
// code has as many drops, so this saves a number of searches that's the square of the length.
import ./distance { Symbol }
import ./fixed_text { FixedText }

// It keeps only hashes, so it can take a reading for a drop by mistake, but never misses one.
//
// A hash leaves out the fixed text. So all of a code's drops in one stretch of that text have the
// same hash, and take the room and the time of one.
pub type Drops { hashes: Set<u64>, fixed_text: FixedText }

pub fn Drops.new() -> Drops { Drops { hashes: Set(), fixed_text: FixedText.empty() } }

// Adds a code's drops. `older` has all the codes that were added before it.
pub fn Drops.add(edit self, code: [Symbol], older: [List<Symbol>]) {
  proved require every other in older { other.size == code.size }
  claim @covers(code)
  claim every other in older {
    if (old self).covers(other) { @covers(other) }
  }

  // Doing this each time that the size doubles adds only a constant cost to the average insert.
  if older.size.count_ones() == 1 {
    fixed_text = FixedText.of(code.size, older)
    if fixed_text != @fixed_text {
      @fixed_text = fixed_text
      @hashes.clear()
      for other in older { @add_hashes(other) }
    }
  }

  @add_hashes(code)
}

fn Drops.add_hashes(edit self, code: [Symbol]) {
  claim @covers(code) and @keeps(old self)

  hashes = drop_hashes(@fixed_text, code)
  for at, hash in hashes {
    if at == 0 or hash != hashes[at - 1] { @hashes.add(hash) }
  }
}

// Says for each position whether dropping it may leave the same as a drop of a stored code does.
pub fn Drops.may_share(self, code: [Symbol]) -> List<Bool> {
  claim result.size == code.size
  claim every at in 0..code.size { result[at] == @has_hash_of(code.without(at)) }

  hashes = drop_hashes(@fixed_text, code)
  var shared = List.filled(code.size, false)
  for at, hash in hashes {
    shared[at] = if at > 0 and hash == hashes[at - 1] { shared[at - 1] } else { @hashes.has(hash) }
  }

  shared
}

// Returns the hash of each of the code's drops. Each differs from the one before in one position.
fn drop_hashes(fixed_text: FixedText, code: [Symbol]) -> List<u64> {
  claim result.size == code.size
  claim every at in 0..code.size { result[at] == hash_of(fixed_text, code.without(at)) }

  var hash: u64 = 0
  for at in 0..code.size - 1 {
    invariant code.is_empty() or hash == u64.wrap(sum_before(fixed_text, code.without(0), at))

    hash = hash +% term(fixed_text, at, code[at + 1])
  }

  var hashes = List.filled(code.size, hash)
  for at in 0..code.size - 1 {
    invariant code.is_empty() or hash == hash_of(fixed_text, code.without(at))
    invariant every done in 0..min(at + 1, code.size) {
      hashes[done] == hash_of(fixed_text, code.without(done))
    }

    proof one_term_changes(fixed_text, code.without(at), code.without(at + 1), at, code.size - 1)
    hash = hash -% term(fixed_text, at, code[at + 1]) +% term(fixed_text, at, code[at])
    hashes[at + 1] = hash
  }

  hashes
}

// What a symbol adds to a drop's hash. In the code, it was at this position or at the next.
fn term(fixed_text: FixedText, at: Size, symbol: Symbol) -> u64 {
  if fixed_text.has(at, symbol) or fixed_text.has(at + 1, symbol) { return 0 }

  // Scrambled once, a term is nearly a sum of a part for the position and a part for the symbol. So
  // drops with the same symbols in another order would often share a hash, which drops.tests
  // notices.
  scrambled(scrambled((u64(at + 1) <<% 32) | u64(symbol)))
}

fn scrambled(bits: u64) -> u64 {
  product = bits *% 0x9e37_79b9_7f4a_7c15
  product ^ (product >> 32)
}

// If two readings differ in just one position, their sums differ in just that term.
proof fn one_term_changes(fixed_text: FixedText, a: [Symbol], b: [Symbol], at: Size, end: Int) {
  require at < a.size == b.size, 0 <= end <= a.size
  require every other in 0..a.size { other == at or a[other] == b[other] }
  claim sum_before(fixed_text, b, end) - sum_before(fixed_text, a, end)
    == if end <= at {
      0
    } else {
      term_of(fixed_text, at, b[at]) - term_of(fixed_text, at, a[at])
    }

  decreases end

  if end > 0 { one_term_changes(fixed_text, a, b, at, end - 1) }
}

// The claims above are written in terms of these definitions.

spec fn hash_of(fixed_text: FixedText, reading: [Symbol]) -> u64 {
  u64.wrap(sum_before(fixed_text, reading, reading.size))
}

// The sum of the terms for the positions before `end`.
spec fn sum_before(fixed_text: FixedText, reading: [Symbol], end: Int) -> Int {
  if end <= 0 or end > reading.size { return 0 }
  sum_before(fixed_text, reading, end - 1) + term_of(fixed_text, end - 1, reading[end - 1])
}

// No proof depends on how a term is worked out, and looking into that slows them down.
spec fn term_of(fixed_text: FixedText, at: Int, symbol: Symbol) -> Int {
  opaque
  if Size.of(at) is some(position) { Int(term(fixed_text, position, symbol)) } else { 0 }
}

pub spec fn Drops.has_hash_of(self, reading: [Symbol]) -> Bool {
  @hashes.has(hash_of(@fixed_text, reading))
}

pub spec fn Drops.covers(self, code: [Symbol]) -> Bool {
  every at in 0..code.size { @has_hash_of(code.without(at)) }
}

spec fn Drops.keeps(self, before: Drops) -> Bool {
  identical(@fixed_text, before.fixed_text) and every each: u64 {
    if before.hashes.has(each) { @hashes.has(each) }
  }
}
