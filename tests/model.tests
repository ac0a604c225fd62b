// Compares the package with a plain list of texts, written from the documented rules alone.
import codemap { CodeMap, GroupError, Lookup, Refusal }
import random
import ./helpers { reloaded }

// The characters 0, O and o look alike from the start, and ? marks an unreadable position.
const characters = ["A", "B", "C", "0", "O", "o", "Ł"]
const look_alikes: List<Str> = ["0O", "oO"]

data Stored { code: Text, value: Int? }

// Each of the `groups` has all the characters that are alike, so none is in two of them.
data Model {
  length: Size,
  min_distance: Size,
  is_typed: Bool,
  groups: List<Text> = ["0Oo"],
  stored: List<Stored> = [],
}

// Writes each look-alike as the first character of its group.
fn Model.plain(self, text: Str) -> List<Char> {
  text.char_list().map(character => {
    for group in @groups {
      if group.char_list().has(character) { return group.char_list()[0] }
    }

    character
  })
}

fn Model.wrong_symbols(self, reading: Str, code: Str) -> Int {
  (seen, actual) = (@plain(reading), @plain(code))
  var wrong = 0
  for at, character in seen {
    if character != '?' and character != actual[at] { wrong += 1 }
  }

  wrong
}

// Every text that one typing slip can make of the code, with its look-alikes written plainly.
fn Model.slips_of(self, code: Str) -> List<Text> {
  parts = @plain(code).map(character => "{character}")
  additions = @plain("ABC0Ł")
  var slips = List<Text>()
  for at in 0..=parts.size {
    (before, after) = (parts[..at].join(""), parts[at..])
    for added in additions { slips.push("{before}{added}{after.join("")}") }
    if after.size >= 1 { slips.push("{before}{after[1..].join("")}") }
    if after.size >= 2 and after[0] != after[1] {
      slips.push("{before}{after[1]}{after[0]}{after[2..].join("")}")
    }
  }

  slips
}

fn Model.fits(self, reading: Str, text: Str) -> Bool {
  reading.char_count() == text.char_count() and @wrong_symbols(reading, text) == 0
}

fn Model.is_slip(self, reading: Str, code: Str) -> Bool {
  @is_typed and @slips_of(code).any(slip => @fits(reading, slip))
}

fn Model.is_slight(self, reading: Str, code: Str) -> Bool {
  reading.char_count() == @length and 2 * @wrong_symbols(reading, code) < @min_distance
}

fn Model.is_within_reach(self, reading: Str, code: Str) -> Bool {
  reading.char_count() == @length
    and @wrong_symbols(reading, code) + reading.count("?") < @min_distance
}

// The codes are the minimum distance apart, so no reading is a slight misreading of both.
fn Model.share_a_reading(self, a: Str, b: Str) -> Bool {
  (slips_of_a, slips_of_b) = (@slips_of(a), @slips_of(b))
  Set.of(slips_of_a).has_any(Set.of(slips_of_b))
    or slips_of_a.any(slip => @is_slight(slip, b))
    or slips_of_b.any(slip => @is_slight(slip, a))
}

fn Model.refusal(self, code: Str) -> Text? {
  if code.char_count() != @length { return "wrong length" }
  if code.has('?') { return "unreadable" }
  for distance in 0..@min_distance {
    if @stored.first_where(other => @wrong_symbols(code, other.code) == distance) is some(other) {
      return "{distance} from {other.code}, retired: {other.value is none}"
    }
  }

  if not @is_typed { return none }
  other = try @stored.first_where(each => @share_a_reading(code, each.code))
  "confusable with {other.code}, retired: {other.value is none}"
}

fn Model.position(self, code: Str) -> Int? {
  @stored.find_where(other => @plain(other.code) == @plain(code))
}

fn Model.lookup(self, reading: Str) -> Text {
  slipped = @stored.filter(other => @is_slip(reading, other.code))
  if reading.char_count() != @length and slipped.is_empty() { return "wrong length" }
  if not reading.has('?') and slipped is [only] { return @settled(reading, only, 1) }

  likely = @stored.filter(other => @is_slight(reading, other.code))
  if likely is [only]
      and @is_within_reach(reading, only.code)
      and (slipped.is_empty() or slipped == likely) {
    return @settled(reading, only, @reported_wrong(reading, only, slipped))
  }

  remaining = @stored.filter(
    other => likely.has(other) or slipped.has(other) or @is_within_reach(reading, other.code)
  )
  var lines = List<Text>()
  for wrong in 0..=@length {
    for other in remaining {
      if @reported_wrong(reading, other, slipped) == wrong {
        lines.push(line(other.code, other.value, wrong))
      }
    }
  }

  if lines.is_empty() { "unknown" } else { "one of {lines}" }
}

fn Model.reported_wrong(self, reading: Str, stored: Stored, slipped: [Stored]) -> Int {
  if slipped.has(stored) and not @fits(reading, stored.code) { return 1 }
  @wrong_symbols(reading, stored.code)
}

fn Model.settled(self, reading: Str, only: Stored, wrong: Int) -> Text {
  if only.value is none { return "retired {only.code}" }
  kind = if @plain(reading) == @plain(only.code) { "exact" } else { "corrected" }
  "{kind} {line(only.code, only.value, wrong)}"
}

// Becomes the model that was made with this group too, unless that one would refuse a stored code.
// Returns the reason, if there is one.
fn Model.add_look_alikes(edit self, group: Str) -> Text? {
  if group.has('?') { return "mark" }

  var joined = "{group}", groups = List<Text>()
  for other in @groups {
    if other.chars.any(each => group.char_list().has(each)) {
      joined.add(other)
    } else {
      groups.push(other)
    }
  }

  var remade = Model { ..self, groups: groups + [joined], stored: [] }
  for each in @stored {
    if remade.refusal(each.code) is some(reason) {
      return "{each.code}, retired: {each.value is none}, would be {reason}"
    }

    remade.stored.push(each)
  }

  self = remade
  none
}

fn Model.look_alikes(self) -> List<Text> {
  groups = @groups.map(group => Set.of(group.char_list()).keys().sorted())
  groups.filter(group => group.size >= 2).sorted().map(group => Text.from_chars(group))
}

fn line(code: Str, value: Int?, wrong: Int) -> Text {
  "{code}={value.map(number => "{number}") else "retired"} [{wrong}]"
}

fn lookup_text(found: Lookup<Int>) -> Text {
  match found {
    :exact(entry) => "exact {line(entry.code, entry.value, entry.wrong)}"
    :corrected(entry) => "corrected {line(entry.code, entry.value, entry.wrong)}"
    :retired(code) => "retired {code}"
    :candidates(codes) => "one of {codes.map(each => line(each.code, each.value, each.wrong))}"
    :unknown => "unknown"
    :wrong_length(_) => "wrong length"
  }
}

fn refusal_text(refusal: Refusal) -> Text {
  match refusal {
    :wrong_length(_) => "wrong length"
    :unreadable => "unreadable"
    :too_close(other) => "{other.distance} from {other.code}, retired: {other.is_retired}"
    :confusable(other) => "confusable with {other.code}, retired: {other.is_retired}"
  }
}

fn problem_text(problem: GroupError) -> Text {
  (newer, relation, older) = match problem {
    :mark_is_look_alike => return "mark"
    :too_close(pair) => (pair.newer, "{pair.distance} from", pair.older)
    :confusable(pair) => (pair.newer, "confusable with", pair.older)
  }

  reason = "{relation} {older.code}, retired: {older.is_retired}"
  "{newer.code}, retired: {newer.is_retired}, would be {reason}"
}

// Most texts are a stored code with some damage, since a random one is seldom near anything.
fn draw_text(edit rng: random.Rng, model: Model) -> Text {
  var parts = List.filled_by(model.length, _ => "{characters[rng.below(characters.size)]}")
  if not model.stored.is_empty() and rng.below(4) > 0 {
    parts = model.stored[rng.below(model.stored.size)].code.char_list().map(c => "{c}")
  }

  // One slip makes a reading to correct, and two often make a code to refuse.
  slips = if model.is_typed { rng.below(3) } else { 0 }
  for _ in 0..slips { add_slip(edit rng, edit parts) }

  may_smudge = rng.below(2) == 0
  for _ in 0..rng.below(if slips > 0 { 3 } else { model.min_distance + 3 }) {
    is_smudge = may_smudge and rng.below(2) == 0
    character = if is_smudge { "?" } else { characters[rng.below(characters.size)] }
    parts[rng.below(parts.size)] = character
  }

  // A tear or a blot can hide any number of positions, however small the distance is.
  if rng.below(8) == 0 {
    start = rng.below(parts.size)
    for at in start..=start + rng.below(parts.size - start) { parts[at] = "?" }
  }

  match rng.below(40) {
    0 => parts.push("A")
    1 => _ = parts.pop()
    else => {}
  }

  parts.join("")
}

fn add_slip(edit rng: random.Rng, edit parts: List<Text>) {
  match rng.below(3) {
    0 => _ = parts.remove(rng.below(parts.size))
    1 => parts.insert(rng.below(parts.size + 1), characters[rng.below(characters.size)])
    else => {
      at = rng.below(parts.size - 1)
      parts.swap(at, at + 1)
    }
  }
}

type Length = Int where 1 <= it <= 40

// The model lists every slip of every code, which is slow for long ones.
type TypedLength = Int where 3 <= it <= 12

test "the map agrees with a plain list" (length: Length, seed: u64) {
  var rng = random.new(seed)
  min_distance = 1 + rng.below(if rng.below(4) == 0 { length } else { min(length, 5) })
  compare(edit rng, Model { length, min_distance, is_typed: false })
}

test "a typed map agrees with a plain list" (length: TypedLength, seed: u64) {
  var rng = random.new(seed)
  min_distance = 3 + rng.below(if rng.below(4) == 0 { length - 2 } else { min(length - 2, 2) })
  compare(edit rng, Model { length, min_distance, is_typed: true })
}

// Groups leave fewer distinct characters, so these runs are in addition to the ones above.
test "a map that gains look-alikes agrees with a plain list" (length: TypedLength, seed: u64) {
  var rng = random.new(seed)
  is_typed = rng.below(2) == 0
  min_distance = if is_typed { 3 + rng.below(length - 2) } else { 1 + rng.below(length) }
  compare(edit rng, Model { length, min_distance, is_typed }, adds_groups: true)
}

// The model is never saved, so it notices whatever the map loses on the way.
test "a map that's often saved and loaded agrees with a plain list" (
  length: TypedLength,
  seed: u64,
) {
  var rng = random.new(seed)
  is_typed = rng.below(2) == 0
  min_distance = if is_typed { 3 + rng.below(length - 2) } else { 1 + rng.below(length) }
  compare(edit rng, Model { length, min_distance, is_typed }, adds_groups: true, reloads: true)
}

fn draw_group(edit rng: random.Rng) -> Text {
  group = List.filled_by(rng.below(4), _ => characters[rng.below(characters.size)]).join("")
  if rng.below(10) == 0 { "{group}?" } else { group }
}

fn compare(
  edit rng: random.Rng,
  take model: Model,
  adds_groups: Bool = false,
  reloads: Bool = false,
) {
  var map = CodeMap<Int>.new(model.length, model.min_distance, look_alikes, typed: model.is_typed)
  for step in 0..60 {
    if adds_groups and rng.below(8) == 0 {
      group = draw_group(edit rng)
      expect add_group(edit map, group) == model.add_look_alikes(group)
    }

    if reloads and rng.below(8) == 0 {
      groups = map.look_alikes()
      empty = CodeMap<Int>.new(model.length, model.min_distance, groups, typed: model.is_typed)
      map = reloaded(map, into: empty)
    }

    text = draw_text(edit rng, model)
    position = model.position(text)
    live_value = if position is some(at) { model.stored[at].value } else { none }
    expect lookup_text(map.lookup(text)) == model.lookup(text)
    expect map.get(text) == live_value
    expect map.refusal(text).map(refusal_text) == model.refusal(text)

    if rng.below(4) == 0 {
      expect map.retire(text) == live_value
      if position is some(at) { model.stored[at].value = none }
    } else if live_value is not none and rng.below(2) == 0 {
      // Edits repeat a few values, so that one can't pass by finding an equal value elsewhere.
      changed = -rng.below(2)
      if edit map.get(text) is some(value) { value = changed }
      if position is some(at) { model.stored[at].value = changed }
    } else {
      value: Int? = if rng.below(8) == 0 { none } else { step }
      expect store(edit map, text, value) == model.refusal(text)
      if model.refusal(text) is none { model.stored.push(Stored { code: text, value }) }
    }

    expect map.size == model.stored.count(each => each.value is not none)
    expect map.look_alikes() == model.look_alikes()
  }

  expect map.entries().map(entry => Stored { code: entry.code, value: entry.value }) == model.stored
}

// Returns the refusal, if there was one.
fn store(edit map: CodeMap<Int>, code: Str, value: Int?) -> Text? {
  {
    if value is some(number) { map.insert(code, number) } else { map.insert_retired(code) }
  } catch refusal {
    return refusal_text(refusal)
  }

  none
}

// Returns the reason that the group was refused, if it was.
fn add_group(edit map: CodeMap<Int>, group: Str) -> Text? {
  map.add_look_alikes(group) catch problem { return problem_text(problem) }
  none
}
