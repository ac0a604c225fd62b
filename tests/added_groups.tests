// Adds a group to small maps, and compares each with a map that was made with that group, on every
// possible code and reading.
import codemap { CodeMap }
import random
import ./helpers { all_texts, reloaded }

const length = 4

// Has up to four codes, of which the second is retired.
fn sparse_map(typed: Bool, seed: Int) -> CodeMap<Int> {
  var map = CodeMap<Int>.new(length, 3, typed: typed), rng = random.new(u64(seed))
  codes = all_texts("ABCD", length)
  for number in 0..4 {
    code = codes[rng.below(codes.size)]
    {
      if number == 1 { map.insert_retired(code) } else { map.insert(code, number) }
    } catch _ {}
  }

  map
}

test "a map answers as if it had been made with an added group, or as before if that's refused" {
  typed = each(false, true)
  var map = sparse_map(typed, seed: each(0..40))
  with_group = CodeMap<Int>.new(length, 3, ["BA"], typed: typed)
  var expected = reloaded(map, into: CodeMap<Int>.new(length, 3, typed: typed))
  if reloaded(map, into: with_group) fails :too_close(_) {
    expect map.add_look_alikes("BA") fails :too_close(_)
  } else if reloaded(map, into: with_group) fails :confusable(_) {
    expect map.add_look_alikes("BA") fails :confusable(_)
  } else {
    expected = reloaded(map, into: with_group)
    map.add_look_alikes("BA")
  }

  expect map.entries() == expected.entries() and map.size == expected.size
  for size in length - 1..=length + 1 {
    for text in all_texts("ABCD?", size) {
      expect map.lookup(text) == expected.lookup(text)
      expect map.refusal(text) == expected.refusal(text) and map.get(text) == expected.get(text)
    }
  }
}
