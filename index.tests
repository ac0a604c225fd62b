import random
import ./distance { unreadable }

type Length = Int where 1 <= it <= 20

// The codes aren't kept apart here, so buckets are crowded and most searches find several.
test "a search finds just the codes that a plain comparison does" (length: Length, seed: u64) {
  var rng = random.new(seed)
  segment_count = 1 + rng.below(length)
  var index = Index.new(length, segment_count)
  for _ in 0..70 {
    index.add(List.filled_by(length, _ => u32(rng.below(2))))

    var reading = copy index.codes[rng.below(index.codes.size)]
    for _ in 0..rng.below(length) {
      reading[rng.below(length)] = [0, 1, unreadable][rng.below(3)]
    }

    max_wrong = rng.below(segment_count + 1)
    var expected = List<Size>()
    for id, code in index.codes {
      if count_wrong(reading, code) <= max_wrong { expected.push(id) }
    }

    expect index.within(reading, max_wrong) == expected
  }
}

// In a pattern, # stands for one of 32 symbols.
fn random_code(edit rng: random.Rng, pattern: Str) -> List<Symbol> {
  pattern.bytes.map(byte => if byte == '#' { u32(rng.below(32)) } else { u32(byte) })
}

test "prefixes and hyphens don't crowd a bucket" {
  (pattern, segment_count) = each(("##-##-##", 3), ("###-###-###", 4), ("INV-2027-######", 3))
  var rng = random.new(1), index = Index.new(pattern.size, segment_count)
  for _ in 0..1000 { index.add(random_code(edit rng, pattern)) }
  expect index.buckets.all((_, postings) => postings.size <= 12)
}

// Adds a random code for each pattern, and returns the mean size of the buckets that they join. An
// insert's search has to go through those buckets.
fn Index.fill(edit self, edit rng: random.Rng, patterns: [Text]) -> Int {
  var total = 0
  for pattern in patterns {
    code = random_code(edit rng, pattern)
    total += @layout.split(code).sum(segment => @bucket(segment.hash).size)
    @add(code)
  }

  total / (patterns.size * @layout.count)
}

fn mean_bucket_size(edit rng: random.Rng, patterns: [Text], segment_count: Size) -> Int {
  var index = Index.new(patterns[0].size, segment_count)
  index.fill(edit rng, patterns)
}

fn batch(pattern: Text, count: Size) -> List<Text> { List.filled(count, pattern) }

test "codes in a less common format don't crowd a bucket" {
  var rng = random.new(1)
  var patterns = batch("00000000########", 6400) + batch("########00000000", 1600)
  rng.shuffle(edit patterns)
  expect mean_bucket_size(edit rng, patterns, segment_count: 3) <= 5
}

// Returns a pattern that has `varying` random symbols, in up to three runs, among fixed letters.
fn draw_pattern(edit rng: random.Rng, length: Size, varying: Size) -> Text {
  var parts = List.filled_by(length - varying, _ => "{Char(u8('A' + rng.below(26)))}")
  (first, second) = (rng.below(varying + 1), rng.below(varying + 1))
  for run in [min(first, second), (first - second).abs(), varying - max(first, second)] {
    parts.insert(rng.below(parts.size + 1), "#".repeat(run))
  }

  parts.join("")
}

// Returns a pattern for each of several thousand codes, in two to four formats, one after another.
// Each format has enough random symbols to give every segment three, so no bucket has to be
// crowded.
fn draw_batches(edit rng: random.Rng, segment_count: Size) -> List<Text> {
  varying = 3 * segment_count + rng.below(segment_count)
  length = varying + rng.below(4 * varying)
  var patterns = batch(draw_pattern(edit rng, length, varying), 4096 + rng.below(1000))
  later_formats = 1 + rng.below(3)
  for _ in 0..later_formats {
    pattern = draw_pattern(edit rng, length, varying)
    patterns.append(batch(pattern, (500 + rng.below(2500)) / later_formats))
  }

  patterns
}

test "buckets stay small for any mix of formats" {
  var rng = random.new(u64(each(0..40)))
  segment_count = 2 + rng.below(5)
  var patterns = draw_batches(edit rng, segment_count)
  rng.shuffle(edit patterns)
  expect mean_bucket_size(edit rng, patterns, segment_count) <= 2
}

test "a change of format between two doublings doesn't crowd a bucket" {
  var rng = random.new(1)
  patterns = batch("WAREHOUSE-07-#########", 4096) + batch("##-##-##-##/PALLETS-07", 4000)
  expect mean_bucket_size(edit rng, patterns, segment_count: 3) <= 16
}

test "buckets stay small when any formats follow one another" {
  var rng = random.new(u64(each(0..40)))
  segment_count = 2 + rng.below(5)
  patterns = draw_batches(edit rng, segment_count)
  expect mean_bucket_size(edit rng, patterns, segment_count) <= 16
}

// The map never doubles here. If nothing else mended the layout, the mean would be over 100.
test "the index recovers each time that a new format fixes all of a segment" {
  var rng = random.new(u64(each(0..10)))
  segment_count = 2 + rng.below(3)
  length = 12 * segment_count + rng.below(10)
  var index = Index.new(length, segment_count)
  _ = index.fill(edit rng, batch("#".repeat(length), 4096))
  for _ in 0..2 {
    fixed = rng.below(segment_count)
    pattern =
      index.layout.segment_at.map(number => if number == fixed { "0" } else { "#" }).join("")
    expect index.fill(edit rng, batch(pattern, 2000)) <= 60
  }
}

// Adds a random code for each pattern. Of the pairs of codes that share a bucket, returns the
// percentage that their sketches can't rule out. A search has to fetch and compare those in full.
fn percent_fetched(edit rng: random.Rng, patterns: [Text], segment_count: Size) -> Int {
  var index = Index.new(patterns[0].size, segment_count), pairs = 0, fetched = 0
  _ = index.fill(edit rng, patterns)
  for _, postings in index.buckets {
    for at, posting in postings {
      pairs += at
      fetched += postings[..at].count(
        other => posting.sketch.least_wrong(other.sketch) < segment_count
      )
    }
  }

  100 * fetched / pairs
}

test "a long suffix doesn't blind the sketches" {
  var rng = random.new(1)
  expect percent_fetched(edit rng, batch("########/WAREHOUSE-07", 1000), segment_count: 3) <= 5
}

test "sketches rule out most of a bucket, wherever the codes vary" {
  var rng = random.new(u64(each(0..100)))
  segment_count = 3 + rng.below(4)
  varying = 2 * segment_count + rng.below(segment_count)
  length = varying + rng.below(60)
  var patterns = List<Text>()
  for _ in 0..=rng.below(2) {
    patterns.append(batch(draw_pattern(edit rng, length, varying), 1000))
  }

  rng.shuffle(edit patterns)
  expect percent_fetched(edit rng, patterns, segment_count) <= 5
}
