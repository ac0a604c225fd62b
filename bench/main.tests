// The calls whose work test/work.py counts. The index should answer each without a scan.
type Call = exact | misread | smudged | half_smudged | unknown | get | insert | retire

const calls_per_run = 100

// Fills a map with `count` codes, and then makes one kind of call on many of them. With no call,
// it does all the rest, so the difference in work is that of the calls.
fn run(shape: Size, count: Size, call: Call?) {
  (pattern, min_distance) = shapes[shape]
  var rng = random.new(1), map = CodeMap<Int>.new(pattern.size, min_distance)
  fill(edit map, edit rng, pattern, count)

  // The codes come from all over the map, or a search from one end could stop early and seem quick.
  codes = map.entries().map(entry => "{entry.code}")
  for step in 0..calls_per_run {
    number = step * count / calls_per_run
    code = codes[number]
    misread = damaged(edit rng, code, (min_distance - 1) / 2, '!')
    smudged = damaged(edit rng, code, 1, '?')
    half_smudged = damaged(edit rng, code, min_distance / 2, '?')
    unknown = damaged(edit rng, code, min_distance, '!')
    expect match call {
      some(:exact) => leads_to(map.lookup(code), number)
      some(:misread) => leads_to(map.lookup(misread), number)
      some(:smudged) => leads_to(map.lookup(smudged), number)
      some(:half_smudged) => leads_to(map.lookup(half_smudged), number)
      some(:unknown) => map.lookup(unknown) is :unknown
      some(:get) => map.get(code) == number
      some(:insert) => is_accepted(edit map, random_code(edit rng, pattern))
      some(:retire) => map.retire(code) == number
      none => true
    }
  }
}

fn is_accepted(edit map: CodeMap<Int>, code: Str) -> Bool {
  map.insert(code, 0) catch _ { return false }
  true
}

// A typed map's calls that involve slips.
type TypedCall = swap | drop | addition | smudged_drop | refusal

// Does what `run` does, for a typed map.
fn run_typed(count: Size, call: TypedCall?) {
  (pattern, min_distance) = typed_shapes[0]
  var rng = random.new(1), map = CodeMap<Int>.new(pattern.size, min_distance, typed: true)
  fill(edit map, edit rng, pattern, count)
  codes = map.entries().map(entry => "{entry.code}")
  for step in 0..calls_per_run {
    number = step * count / calls_per_run
    code = codes[number]
    swap = mistyped(edit rng, code, :swap)
    drop = mistyped(edit rng, code, :drop)
    addition = mistyped(edit rng, code, :addition)
    smudged_drop = damaged(edit rng, drop, 1, '?')
    expect match call {
      some(:swap) => leads_to(map.lookup(swap), number)
      some(:drop) => leads_to(map.lookup(drop), number)
      some(:addition) => leads_to(map.lookup(addition), number)
      some(:smudged_drop) => leads_to(map.lookup(smudged_drop), number)
      some(:refusal) => map.refusal("{code[1..]}!") is :confusable(_)
      none => true
    }
  }
}

// Fills a typed map with `count` codes. It may then add a group, and may look up many of the codes,
// with the new look-alike if there is one.
fn run_with_group(count: Size, adds_group: Bool, looks_up: Bool) {
  (pattern, min_distance) = typed_shapes[0]
  var rng = random.new(1), map = CodeMap<Int>.new(pattern.size, min_distance, typed: true)
  fill(edit map, edit rng, pattern, count)
  if adds_group { map.add_look_alikes("O0") }
  readings = map.entries().map(entry => entry.code.replace("0", if adds_group { "O" } else { "0" }))
  for step in 0..calls_per_run {
    number = step * count / calls_per_run
    expect not looks_up or (map.lookup(readings[number]) is :exact(entry) and entry.value == number)
  }
}

// Fills a map with `count` codes, whose format changes halfway.
fn fill_in_two_formats(count: Size) {
  var rng = random.new(1), map = CodeMap<Int>.new(length: 22, min_distance: 3)
  fill(edit map, edit rng, "WAREHOUSE-07-#########", count / 2)
  fill(edit map, edit rng, "##-##-##-##/PALLETS-07", count)
}

// Returns a map at distance 3 that has `count` random codes.
fn filled(pattern: Str, count: Size, typed: Bool) -> CodeMap<Int> {
  var rng = random.new(1), map = CodeMap<Int>.new(pattern.size, 3, typed: typed)
  fill(edit map, edit rng, pattern, count)
  map
}

// Fills a map with codes of ten random characters. They may have the long text before or after
// them.
fn fill_with_long_text(count: Size, is_prefix: Bool, typed: Bool, has_text: Bool) {
  text = if has_text { long_text } else { "" }
  _ = filled(if is_prefix { "{text}##########" } else { "##########{text}" }, count, typed)
}

// Returns a pattern of ten random characters or digits, and the same with 42 fixed characters in up
// to three places. Those are made of one symbol, as padding is, or of a few, or of many.
fn draw_patterns(edit rng: random.Rng) -> (Text, Text) {
  var parts: List<Text> = List.filled(10, if rng.below(2) == 0 { "#" } else { "%" })
  bare = parts.join("")
  variety = [1, 2, 10, alphabet.size][rng.below(4)]
  pieces = 1 + rng.below(3)
  for _ in 0..pieces {
    text = Text.from_chars(List.filled_by(42 / pieces, _ => Char(alphabet[rng.below(variety)])))
    parts.insert([0, parts.size, rng.below(parts.size)][rng.below(3)], text)
  }

  (bare, parts.join(""))
}

// Fills a map with codes of a drawn pattern. A few odd ones, perhaps even the first, share no text
// with the rest.
fn fill_with_drawn_text(count: Size, seed: Int, typed: Bool, has_text: Bool) {
  var rng = random.new(u64(seed))
  (bare, with_text) = draw_patterns(edit rng)
  odd_ones = List.filled_by(rng.below(4), _ => rng.below(2) * rng.below(count))
  pattern = if has_text { with_text } else { bare }
  var map = CodeMap<Int>.new(pattern.size, 3 + rng.below(3), typed: typed)
  for number in 0..count {
    shape = if odd_ones.has(number) { "#".repeat(pattern.size) } else { pattern }
    map.insert(random_code(edit rng, shape), number) catch _ {}
  }
}

// Fills a map with codes that have the long text as a prefix, and may look one up with its fourth
// to sixth characters unreadable.
fn run_with_smudged_text(count: Size, typed: Bool, looks_up: Bool) {
  map = filled("{long_text}##########", count, typed)
  code = map.entries()[count / 2].code
  if looks_up {
    found = map.lookup("{code[..3]}???{code[6..]}")
    expect found is :candidates(_) and leads_to(found, count / 2)
  }
}

test "each call whose work is counted gives the right answer" {
  run(each(0..shapes.size), calls_per_run, each(Call.all))
}

test "so does each call on a typed map" { run_typed(calls_per_run, each(TypedCall.all)) }

test "so does each lookup, before and after a group is added" {
  run_with_group(calls_per_run, each(false, true), looks_up: true)
}
