// The symbols that most codes have in common, such as a prefix. This is a guess that only affects
// speed, so odd codes and other formats needn't have them.
import ./distance { Symbol, count_unreadable, count_wrong, unreadable }

const sample_size = 64

// A position that varies has `unreadable`, which no code does.
pub type FixedText { symbols: List<Symbol> }

pub fn FixedText.empty() -> FixedText { FixedText { symbols: [] } }

// A symbol is fixed if every sampled code in the usual format has it there. It isn't enough that
// most do, since the codes may all be small changes to one template, and differ in nothing else.
pub fn FixedText.of(length: Size, codes: [List<Symbol>]) -> FixedText {
  proved require every code in codes { code.size == length }

  var sample = List<[Symbol]>()
  stride = codes.size / sample_size + 1
  for id in stride / 2..codes.size by stride {
    invariant every code in sample { code.size == length }

    sample.push(codes[id])
  }

  common = List.filled_by(length, at => majority(sample.map(code => code[at])) else unreadable)
  common_count = length - count_unreadable(common)
  usual = sample.filter(code => 2 * count_wrong(common, code) <= common_count)
  FixedText {
    symbols: List.filled_by(length, at => {
      if usual.all(code => code[at] == common[at]) { common[at] } else { unreadable }
    }),
  }
}

// Returns the symbol that makes up more than half of the list, if there is one.
fn majority(take symbols: List<Symbol>) -> Symbol? {
  symbols.sort()
  middle = try symbols.get(symbols.size / 2)
  if 2 * symbols.count(symbol => symbol == middle) > symbols.size { middle } else { none }
}

pub fn FixedText.has(self, at: Int, symbol: Symbol) -> Bool {
  0 <= at < @symbols.size and @symbols[at] == symbol
}
