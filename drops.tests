import random

// Adds the codes, and returns how many of them were wrongly said to share a drop with an older one.
// Each of those costs a search for every position, or for every two.
fn false_alarms(codes: [List<Symbol>]) -> Int {
  var drops = Drops.new(), stored = Set<List<Symbol>>(), alarms = 0
  for id, code in codes {
    own = List.filled_by(code.size, at => code[..at] + code[at + 1..])
    may_share = drops.may_share(code)
    shares = own.map(drop => stored.has(drop))
    for at, is_shared in shares { expect may_share[at] or not is_shared }
    alarms += Int(may_share != shares)

    drops.add(code, codes[..id])
    stored.extend(own)
  }

  alarms
}

// Leaving out such a template as fixed text would lose much of what tells its codes apart.
test "codes that each differ from a template in a few places seldom raise a false alarm" {
  var rng = random.new(1)
  (variety, changes) = (each(2, 4, 10), each(4, 8))
  template = List.filled_by(40, _ => u32(rng.below(variety)))
  codes = List.filled_by(1000, _ => {
    var code = copy template
    for _ in 0..changes {
      at = rng.below(code.size)
      code[at] = (template[at] + 1 + u32(rng.below(variety - 1))) % u32(variety)
    }

    code
  })

  expect false_alarms(codes) <= 10
}

test "no drop is missed when the fixed text changes" {
  var rng = random.new(u64(each(0..10)))
  var codes = List<List<Symbol>>()
  for count in [20, 100, 400] {
    text = List.filled_by(12, _ => u32(rng.below(32)))
    for _ in 0..count {
      var code = text + List.filled_by(8, _ => u32(rng.below(32)))

      // Some codes are an older one with a symbol moved, so the two share a drop.
      if not codes.is_empty() and rng.below(10) == 0 {
        code = copy codes[rng.below(codes.size)]
        moved = code.remove(rng.below(code.size))
        code.insert(rng.below(code.size + 1), moved)
      }

      codes.push(code)
    }
  }

  _ = false_alarms(codes)
}
