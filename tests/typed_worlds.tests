// Fills small typed maps until no more codes fit, and tries every possible code and reading.
import codemap { CodeMap }
import random
import ./helpers { all_texts, wrong_symbols }

const length = 5

// Every text that one typing slip can make of the code.
fn slips_of(code: Str) -> List<Text> {
  var slips = List<Text>()
  for at in 0..length - 1 {
    slips.push("{code[..at]}{Char(code[at + 1])}{Char(code[at])}{code[at + 2..]}")
  }

  for at in 0..length { slips.push("{code[..at]}{code[at + 1..]}") }
  for at in 0..=length {
    for added in "ABC".chars { slips.push("{code[..at]}{added}{code[at..]}") }
  }

  slips.filter(slip => slip != code)
}

// Each seed gives the codes in a different order, and so fills the map differently.
fn shuffled_codes(seed: Int) -> List<Text> {
  var codes = all_texts("ABC", length), rng = random.new(u64(seed))
  rng.shuffle(edit codes)
  codes
}

test "a code is refused just when it's too close to a stored one, or shares a reading with one" {
  min_distance = each(3..=length)
  codes = shuffled_codes(each(0..10))
  var map = CodeMap<Int>.new(length, min_distance, typed: true)
  var stored = List<(Text, Set<Text>)>()
  for code in codes {
    explained = slips_of(code) + codes.filter(text => 2 * wrong_symbols(text, code) < min_distance)
    if stored.any(((other, _)) => wrong_symbols(code, other) < min_distance) {
      expect map.insert(code, 0) fails :too_close(_)
    } else if stored.first_where(((_, its)) => explained.any(text => its.has(text)))
        is some(first) {
      expect map.refusal(code) is :confusable(rival) and rival.code == first.0
    } else {
      map.insert(code, 0)
      stored.push((code, Set.of(explained)))
    }
  }
}

// Every third code is retired. A live code's value is the code itself.
fn full_map(min_distance: Size, seed: Int) -> CodeMap<Text> {
  var map = CodeMap<Text>.new(length, min_distance, typed: true), stored = 0
  for code in shuffled_codes(seed) {
    map.insert(code, code) catch _ { continue }
    stored += 1
    if stored % 3 == 0 { _ = map.retire(code) }
  }

  map
}

// The text with each choice of its positions marked as unreadable, including none.
fn smudges_of(text: Str) -> List<Text> {
  var readings: List<Text> = [""]
  for character in text.chars {
    readings = readings.flat_map(start => ["{start}{character}", "{start}?"])
  }

  readings
}

test "no typing slip or slight misreading gets another code's entry, or misses its own" {
  min_distance = each(3..=length)
  map = full_map(min_distance, seed: each(0..5))
  codes = all_texts("ABC", length)
  for own in map.entries() {
    slight = codes.filter(text => 2 * wrong_symbols(text, own.code) < min_distance)
    for reading in (slips_of(own.code) + slight).flat_map(text => smudges_of(text)) {
      expect match map.lookup(reading) {
        :exact(entry) | :corrected(entry) => entry.value == own.code and own.value is not none
        :retired(code) => code == own.code and own.value is none
        :candidates(list) => reading.has('?') and list.count(other => other.code == own.code) == 1
        :unknown | :wrong_length(_) => false
      }
    }
  }
}

test "a smudged label that was never stored gets no entry, if its code would be accepted" {
  var map = CodeMap<Text>.new(length, each(3..=length), typed: true)
  map.insert(each("AAAAA", "ABCAB", "AABBC"), "the only code")
  for stranger in all_texts("ABC", length) {
    if map.refusal(stranger) is not none { continue }
    for reading in smudges_of(stranger) { expect map.lookup(reading) is :candidates(_) | :unknown }
  }
}
