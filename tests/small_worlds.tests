// Fills a small map until no more codes fit, and then tries every possible reading of every code.
import codemap { CodeMap }
import ./helpers { all_texts, wrong_symbols }

const length = 5

// Every third code is retired. A live code's value is the code itself.
fn full_map(min_distance: Size) -> CodeMap<Text> {
  var map = CodeMap<Text>.new(length, min_distance), stored = 0
  for code in all_texts("ABC", length) {
    map.insert(code, code) catch _ { continue }
    stored += 1
    if stored % 3 == 0 { _ = map.retire(code) }
  }

  map
}

test "a full map's codes are all far enough apart, and leave room for no other" {
  min_distance = each(1..=length)
  map = full_map(min_distance)
  entries = map.entries()
  for text in all_texts("ABC", length) {
    close = entries.count(entry => wrong_symbols(text, entry.code) < min_distance)
    expect if entries.any(entry => entry.code == text) { close == 1 } else { close >= 1 }
  }
}

test "no slight misreading gets another code's entry, or misses its own" {
  min_distance = each(1..=length)
  map = full_map(min_distance)
  entries = map.entries()
  for reading in all_texts("ABC?", length) {
    found = map.lookup(reading)
    for own in entries {
      if 2 * wrong_symbols(reading, own.code) >= min_distance { continue }
      expect match found {
        :exact(entry) | :corrected(entry) => entry.value == own.code and own.value is not none
        :retired(code) => code == own.code and own.value is none
        :candidates(codes) => reading.has('?') and codes.any(other => other.code == own.code)
        :unknown | :wrong_length(_) => false
      }
    }
  }
}

test "light damage is always corrected, even if unreadable positions count as wrong" {
  min_distance = each(1..=length)
  map = full_map(min_distance)
  entries = map.entries()
  for reading in all_texts("ABC?", length) {
    for own in entries {
      if 2 * (wrong_symbols(reading, own.code) + reading.count("?")) >= min_distance { continue }
      expect match map.lookup(reading) {
        :exact(entry) | :corrected(entry) => entry.value == own.code
        :retired(code) => code == own.code
        :candidates(_) | :unknown | :wrong_length(_) => false
      }
    }
  }
}

test "a smudged label that was never stored gets no entry, if its code would be accepted" {
  var map = CodeMap<Text>.new(length, each(1..=length))
  map.insert("AAAAA", "the only code")
  strangers = all_texts("AB", length).filter(code => map.refusal(code) is none)
  for reading in all_texts("AB?", length) {
    if strangers.any(code => wrong_symbols(reading, code) == 0) {
      expect map.lookup(reading) is :candidates(_) | :unknown
    }
  }
}
