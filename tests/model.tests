// Compares the package with a plain list of texts, written from SPEC.md and NOTES.md alone.
import codemap { CodeMap, Lookup, Refusal }
import random

// The characters 0, O and o look alike, and ? marks an unreadable position.
const characters = ["A", "B", "C", "0", "O", "o", "Ł"]
const look_alikes: List<Str> = ["0O", "oO"]

data Stored { code: Text, value: Int? }
data Model { length: Size, min_distance: Size, stored: List<Stored> = [] }

fn plain(text: Str) -> List<Char> { text.replace("O", "0").replace("o", "0").char_list() }

fn wrong_symbols(reading: Str, code: Str) -> Int {
  (seen, actual) = (plain(reading), plain(code))
  var wrong = 0
  for at, character in seen {
    if character != '?' and character != actual[at] { wrong += 1 }
  }

  wrong
}

fn Model.refusal(self, code: Str) -> Text? {
  if code.char_count() != @length { return "wrong length" }
  if code.has('?') { return "unreadable" }
  for distance in 0..@min_distance {
    if @stored.first_where(other => wrong_symbols(code, other.code) == distance) is some(other) {
      return "{distance} from {other.code}, retired: {other.value is none}"
    }
  }

  none
}

fn Model.position(self, code: Str) -> Int? {
  @stored.find_where(other => plain(other.code) == plain(code))
}

fn Model.lookup(self, reading: Str) -> Text {
  if reading.char_count() != @length { return "wrong length" }
  unread = reading.count("?")
  likely = @stored.filter(other => 2 * wrong_symbols(reading, other.code) < @min_distance)
  if likely is [only] and wrong_symbols(reading, only.code) + unread < @min_distance {
    if only.value is none { return "retired {only.code}" }
    kind = if plain(reading) == plain(only.code) { "exact" } else { "corrected" }
    return "{kind} {line(only.code, only.value, wrong_symbols(reading, only.code))}"
  }

  var lines = List<Text>()
  for wrong in 0..=@length {
    if 2 * wrong >= @min_distance and wrong + unread >= @min_distance { break }
    for other in @stored {
      if wrong_symbols(reading, other.code) == wrong {
        lines.push(line(other.code, other.value, wrong))
      }
    }
  }

  if lines.is_empty() { "unknown" } else { "one of {lines}" }
}

fn line(code: Str, value: Int?, wrong: Int) -> Text {
  "{code}={value.map(number => "{number}") else "retired"} [{wrong}]"
}

fn lookup_text(found: Lookup<Int>) -> Text {
  match found {
    :exact(entry) => "exact {line(entry.code, entry.value, entry.wrong)}"
    :corrected(entry) => "corrected {line(entry.code, entry.value, entry.wrong)}"
    :retired(code) => "retired {code}"
    :candidates(codes) => "one of {codes.map(each => line(each.code, each.value, each.wrong))}"
    :unknown => "unknown"
    :wrong_length(_) => "wrong length"
  }
}

fn refusal_text(refusal: Refusal) -> Text {
  match refusal {
    :wrong_length(_) => "wrong length"
    :unreadable => "unreadable"
    :too_close(other) => "{other.distance} from {other.code}, retired: {other.is_retired}"
    :confusable(other) => "confusable with {other.code}, retired: {other.is_retired}"
  }
}

// Most texts are a stored code with some damage, since a random one is seldom near anything.
fn draw_text(edit rng: random.Rng, model: Model) -> Text {
  var parts = List.filled_by(model.length, _ => "{characters[rng.below(characters.size)]}")
  if not model.stored.is_empty() and rng.below(4) > 0 {
    parts = model.stored[rng.below(model.stored.size)].code.char_list().map(c => "{c}")
  }

  may_smudge = rng.below(2) == 0
  for _ in 0..rng.below(model.min_distance + 3) {
    is_smudge = may_smudge and rng.below(2) == 0
    character = if is_smudge { "?" } else { characters[rng.below(characters.size)] }
    parts[rng.below(parts.size)] = character
  }

  // A tear or a blot can hide any number of positions, however small the distance is.
  if rng.below(8) == 0 {
    start = rng.below(parts.size)
    for at in start..=start + rng.below(parts.size - start) { parts[at] = "?" }
  }

  match rng.below(40) {
    0 => parts.push("A")
    1 => _ = parts.pop()
    else => {}
  }

  parts.join("")
}

type Length = Int where 1 <= it <= 40

test "the map agrees with a plain list" (length: Length, seed: u64) {
  var rng = random.new(seed)
  min_distance = 1 + rng.below(if rng.below(4) == 0 { length } else { min(length, 5) })
  var map = CodeMap<Int>.new(length, min_distance, look_alikes)
  var model = Model { length, min_distance }
  for step in 0..60 {
    text = draw_text(edit rng, model)
    position = model.position(text)
    live_value = if position is some(at) { model.stored[at].value } else { none }
    expect lookup_text(map.lookup(text)) == model.lookup(text)
    expect map.get(text) == live_value
    expect map.refusal(text).map(refusal_text) == model.refusal(text)

    if rng.below(4) == 0 {
      expect map.retire(text) == live_value
      if position is some(at) { model.stored[at].value = none }
    } else if live_value is not none and rng.below(2) == 0 {
      // Edits repeat a few values, so that one can't pass by finding an equal value elsewhere.
      changed = -rng.below(2)
      if edit map.get(text) is some(value) { value = changed }
      if position is some(at) { model.stored[at].value = changed }
    } else {
      value: Int? = if rng.below(8) == 0 { none } else { step }
      expect store(edit map, text, value) == model.refusal(text)
      if model.refusal(text) is none { model.stored.push(Stored { code: text, value }) }
    }

    expect map.size == model.stored.count(each => each.value is not none)
  }

  expect map.entries().map(entry => Stored { code: entry.code, value: entry.value }) == model.stored
}

// Returns the refusal, if there was one.
fn store(edit map: CodeMap<Int>, code: Str, value: Int?) -> Text? {
  {
    if value is some(number) { map.insert(code, number) } else { map.insert_retired(code) }
  } catch refusal {
    return refusal_text(refusal)
  }

  none
}
