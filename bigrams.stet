// Remembers the stored codes' bigrams at each position. A bigram is two symbols side by side.
//
// A swap in a code's fixed text makes a bigram that no stored code has there, so it needs no
// search.
import bitset { BitSet }
import ./distance { Symbol }

// Bigrams may share a bit, so it can take one for a stored one by mistake, but never misses one.
pub type Bigrams { bits_at: List<BitSet> }

pub fn Bigrams.new() -> Bigrams { Bigrams { bits_at: [] } }

pub fn Bigrams.add(edit self, code: [Symbol]) {
  claim @covers(code) and @keeps(old self)

  @bits_at.grow_to(code.size, BitSet())
  for at in 0..code.size - 1 { @bits_at[at].add(bit_of(code[at], code[at + 1])) }
}

// Whether a stored code may have `first` at this position, and `second` at the next.
pub fn Bigrams.may_have(self, at: Size, first: Symbol, second: Symbol) -> Bool {
  at < @bits_at.size and @bits_at[at].has(bit_of(first, second))
}

// Any numbers here give the same answers, and only change how often bigrams share a bit. With 1024
// bits, a position takes 128 bytes. With 37, no two bigrams of digits share a bit, nor any two of
// capital letters. Nor does an ASCII bigram share one with its swap, which is what's asked about.
fn bit_of(first: Symbol, second: Symbol) -> Size { (37 * Int(first) + second) % 1024 }

// The claims above are written in terms of these definitions.

pub spec fn Bigrams.covers(self, code: [Symbol]) -> Bool {
  every at in 0..code.size - 1 {
    at < @bits_at.size and @bits_at[at].has(bit_of(code[at], code[at + 1]))
  }
}

pub spec fn Bigrams.keeps(self, before: Bigrams) -> Bool {
  before.bits_at.size <= @bits_at.size and every at, bits in before.bits_at {
    every bit: Int {
      if bits.has(bit) { @bits_at[at].has(bit) }
    }
  }
}
