// Fills maps with random codes of several shapes, times them, and checks each answer. The argument
// is the number of codes in each map.
import codemap { CodeMap, Lookup }
import random

const alphabet = "0123456789ABCDEFGHJKMNPQRSTVWXYZ"
const long_text = "WAREHOUSE-07/AISLE-12/RETURNS/2027/PARCEL/"

// In a pattern, # stands for a random character, and % for a random digit.
const shapes: List<(Text, Size)> = [
  ("########", 3),
  ("INV-2027-########", 3),
  ("###-###-###", 4),
  ("####-####-####", 5),
]

const typed_shapes: List<(Text, Size)> = [
  ("##########", 3),
  ("INV-2027-##########", 3),
  ("####-####-####", 5),
]

// These are timed instead if a second argument says "slow".
const slow_typed_shapes: List<(Text, Size)> = [
  ("{long_text}##########", 3),
  ("%%%%%%%%%%", 3),
  ("{long_text}%%%%%%%%%%", 3),
]

type Slip = swap | drop | addition

fn random_code(edit rng: random.Rng, pattern: Str) -> Text {
  var code = ""
  for byte in pattern.bytes {
    code.push_char(Char(match byte {
      '#' => alphabet[rng.below(alphabet.size)]
      '%' => alphabet[rng.below(10)]
      else => byte
    }))
  }

  code
}

// Inserts random codes until the map has `count`. Each code's value is its place in the order.
fn fill(edit map: CodeMap<Int>, edit rng: random.Rng, pattern: Str, count: Size) {
  while map.size < count {
    map.insert(random_code(edit rng, pattern), map.size) catch :too_close(_) | :confusable(_) {}
  }
}

// Replaces `count` different positions with `character`.
fn damaged(edit rng: random.Rng, code: Str, count: Size, character: Char) -> Text {
  require code.is_ascii(), count <= code.size

  var characters = code.char_list(), positions = List.filled_by(code.size, at => at)
  rng.shuffle(edit positions)
  for at in positions[..count] { characters[at] = character }
  characters.map(each => "{each}").join("")
}

fn mistyped(edit rng: random.Rng, code: Str, slip: Slip) -> Text {
  require code.size >= 2

  var characters = code.char_list()
  at = rng.below(characters.size - 1)
  match slip {
    :swap => characters.swap(at, at + 1)
    :drop => _ = characters.remove(at)
    :addition => characters.insert(at, '!')
  }

  characters.map(each => "{each}").join("")
}

fn leads_to(found: Lookup<Int>, number: Int) -> Bool {
  match found {
    :exact(entry) | :corrected(entry) => entry.value == number
    :candidates(codes) => codes.any(candidate => candidate.value == number)
    :retired(_) | :unknown | :wrong_length(_) => false
  }
}

// Returns the mean time of a lookup, for readings of the map's first codes.
fn time_lookups(map: CodeMap<Int>, readings: [Text]) -> Text {
  start = Clock.monotonic()
  for number, reading in readings {
    if not leads_to(map.lookup(reading), number) { panic("a reading lost its entry") }
  }

  micros = F64((Clock.monotonic() - start).micros()) / F64(readings.size)
  "{micros.to_fixed(1)}us"
}

fn measure(pattern: Str, min_distance: Size, count: Size, typed: Bool) {
  var rng = random.new(1), map = CodeMap<Int>.new(pattern.size, min_distance, typed: typed)
  start = Clock.monotonic()
  fill(edit map, edit rng, pattern, count)

  kind = if typed { ", typed" } else { "" }
  Console.print("{pattern}, {min_distance} apart{kind}: filled in {Clock.monotonic() - start}")

  codes = map.entries().first_items(500).map(entry => "{entry.code}")
  Console.print("  exact: {time_lookups(map, codes)}")
  for (name, positions, character) in [
    ("wrong", (min_distance - 1) / 2, '!'),
    ("unreadable", 1, '?'),
    ("unreadable", min_distance, '?'),
  ] {
    readings = codes.map(code => damaged(edit rng, code, positions, character))
    Console.print("  {positions} {name}: {time_lookups(map, readings)}")
  }

  if typed {
    for slip in Slip.all {
      readings = codes.map(code => mistyped(edit rng, code, slip))
      Console.print("  1 {slip.name}: {time_lookups(map, readings)}")
    }
  }

  measure_added_group(edit map)
}

// No random character is an O, so this group can't bring two of them together.
fn measure_added_group(edit map: CodeMap<Int>) {
  start = Clock.monotonic()
  map.add_look_alikes("O0")
  Console.print("  adding O0: {Clock.monotonic() - start}")

  readings = map.entries().map(entry => entry.code.replace("0", "O"))
  Console.print("  exact, with O for 0: {time_lookups(map, readings.first_items(500))}")
  for number, reading in readings {
    if not (map.lookup(reading) is :exact(entry) and entry.value == number) {
      panic("a reading with a look-alike isn't exact")
    }
  }
}

fn measure_all(patterns: [(Text, Size)], count: Size, typed: Bool) {
  for (pattern, min_distance) in patterns { measure(pattern, min_distance, count, typed) }
}

fn main() -> u8 {
  arguments = Env.args()
  is_slow = arguments is [_, choice] and "{choice}" == "slow"
  if (arguments.size == 1 or is_slow)
      and arguments[0].to_int() is some(count)
      and 1 <= count <= 1_000_000 {
    if is_slow {
      measure_all(slow_typed_shapes, count, typed: true)
    } else {
      measure_all(shapes, count, typed: false)
      measure_all(typed_shapes, count, typed: true)
    }

    return 0
  }

  Log.line("give the number of codes, from 1 to 1000000, and then perhaps the word slow")
  2
}
