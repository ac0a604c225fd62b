import random

data Tally {
  shared: Int = 0,        // Drops that an older code has too.
  missed: Int = 0,        // Those of them that `may_share` ruled out, which it never should.
  false_alarms: Int = 0,  // Codes that it wrongly said share a drop, and so cost needless searches.
}

// Adds the codes, and compares what `may_share` says of each with a plain set of the older drops.
fn tally_of(codes: [List<Symbol>]) -> Tally {
  var drops = Drops.new(), stored = Set<List<Symbol>>(), tally = Tally {}
  for id, code in codes {
    own = List.filled_by(code.size, at => code[..at] + code[at + 1..])
    may_share = drops.may_share(code)
    shares = own.map(drop => stored.has(drop))
    for at, is_shared in shares {
      tally.shared += Int(is_shared)
      tally.missed += Int(is_shared and not may_share[at])
    }

    tally.false_alarms += Int(may_share != shares)

    drops.add(code, codes[..id])
    stored.extend(own)
  }

  tally
}

// Leaving out such a template as fixed text would lose much of what tells its codes apart.
test "codes that each differ from a template in a few places seldom raise a false alarm" {
  var rng = random.new(1)
  (variety, changes) = (each(2, 4, 10), each(4, 8))
  template = List.filled_by(40, _ => u32(rng.below(variety)))
  codes = List.filled_by(1000, _ => {
    var code = copy template
    for _ in 0..changes {
      at = rng.below(code.size)
      code[at] = (template[at] + 1 + u32(rng.below(variety - 1))) % u32(variety)
    }

    code
  })

  tally = tally_of(codes)
  expect tally.false_alarms <= 10 and tally.missed == 0
}

test "no drop is missed when the fixed text changes" {
  var rng = random.new(u64(each(0..10)))
  var codes = List<List<Symbol>>()
  for count in [20, 100, 400] {
    text = List.filled_by(12, _ => u32(rng.below(32)))
    for _ in 0..count {
      var code = text + List.filled_by(8, _ => u32(rng.below(32)))

      // Some codes are an older one with a symbol moved, so the two share a drop.
      if not codes.is_empty() and rng.below(10) == 0 {
        code = copy codes[rng.below(codes.size)]
        moved = code.remove(rng.below(code.size))
        code.insert(rng.below(code.size + 1), moved)
      }

      codes.push(code)
    }
  }

  tally = tally_of(codes)
  expect tally.shared > 0 and tally.missed == 0
}
