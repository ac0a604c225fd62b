// Finds the stored codes that are close to a reading, by comparing it with just those that share
// one of its segments.
import ./distance { Symbol, count_wrong, unreadable_symbols, wrong_symbols }
import ./segments { Layout, Segment, misses_are_wrong_symbols }
import ./sketch { Sketch, lane_count, never_overstates }

// A code's id is its position in `codes`. Codes are never removed, so an id never changes.
pub type Index {
  pub readonly codes: List<List<Symbol>>,
  layout: Layout,
  lanes: Layout,  // Says which positions go into each byte of a sketch.
  buckets: Buckets,
  crowding: F64,        // The number of pairs of postings that share a bucket.
  crowding_limit: F64,  // Past this, the layout no longer suits the codes.
}
  claim every code in @codes { code.size == @layout.segment_at.size }
  claim @lanes.count == lane_count and @lanes.segment_at.size == @layout.segment_at.size
  claim postings_are_true(@buckets, @lanes, @codes)
  claim every id, code in @codes { is_filed(@buckets, @layout, code, id) }

// For each hash, the codes that have such a segment.
type Buckets = Map<u64, List<Posting>>

// With the sketch at hand, a search seldom has to fetch the code from elsewhere in memory.
type Posting { id: Size, sketch: Sketch }

// A search is quick if it allows fewer wrong symbols than the reading has readable segments.
pub fn Index.new(length: Size, segment_count: Size) -> Index {
  require segment_count >= 1
  claim result.codes.is_empty() and result.length() == length
  claim result.segment_count() == segment_count

  Index {
    codes: [],
    layout: Layout.balanced(length, segment_count, []),
    lanes: Layout.balanced(length, lane_count, []),
    buckets: Map(),
    crowding: 0.0,
    crowding_limit: 0.0,
  }
}

pub fn Index.length(self) -> Size { @layout.segment_at.size }

pub fn Index.add(edit self, take code: List<Symbol>) {
  require code.size == @length()
  claim @codes == old @codes + [old code] and @length() == (old self).length()
  claim @segment_count() == (old self).segment_count()

  @codes.push(code)
  @crowding += file(edit @buckets, @layout, @lanes, @codes, @codes.size - 1)

  // Doing this each time that the size doubles adds only a constant cost to the average insert.
  // Codes in a new format can't wait for that, since they may all share a segment.
  if @codes.size.count_ones() == 1 or @crowding > @crowding_limit { @rebalance() }
}

fn Index.rebalance(edit self) {
  claim @codes == old @codes and @length() == (old self).length()
  claim @segment_count() == (old self).segment_count()

  length = @length()
  @layout = Layout.balanced(length, @layout.count, @codes)
  @lanes = Layout.balanced(length, lane_count, @codes)
  @buckets.clear()
  @crowding = 0.0
  for id in 0..@codes.size {
    invariant every done in 0..id { is_filed(@buckets, @layout, @codes[done], done) }

    @crowding += file(edit @buckets, @layout, @lanes, @codes, id)
  }

  // Twice as many codes of the same kind make 4 times the pairs, so they stay under this limit. If
  // no layout helps, the limit soon outgrows the crowding. The second term keeps a few pairs from
  // setting off a rebalance that costs far more than they do.
  @crowding_limit = 6.0 * @crowding + 16.0 * F64(@codes.size) * F64(@layout.count)
}

// Posts a code in the bucket for each of its segments, and returns how many postings it joined.
fn file(
  edit buckets: Buckets,
  layout: Layout,
  lanes: Layout,
  codes: [List<Symbol>],
  id: Size,
) -> F64 {
  require id < codes.size, codes[id].size == layout.segment_at.size
  proved require lanes.count == lane_count, lanes.segment_at.size == layout.segment_at.size
  claim is_filed(buckets, layout, codes[id], id) and keeps_postings(old buckets, buckets)
  claim if postings_are_true(old buckets, lanes, codes) { postings_are_true(buckets, lanes, codes) }

  posting = Posting { id, sketch: Sketch.new(lanes, codes[id]) }
  var joined = 0.0
  for segment in layout.split(codes[id]) {
    joined += F64(post(edit buckets, segment.hash, posting))
  }

  joined
}

// Returns how many postings the bucket already had.
fn post(edit buckets: Buckets, hash: u64, posting: Posting) -> Size {
  claim every other: u64 {
    postings_at(buckets, other)
      == postings_at(old buckets, other) + if other == hash { [posting] } else { [] }
  }

  claim is_posted(buckets, hash, posting.id) and keeps_postings(old buckets, buckets)

  edit postings = buckets.get_or_insert(hash, [])
  postings.push(posting)
  postings.size - 1
}

// Returns the ids of the codes from which the reading has at most `max_wrong` wrong symbols, in
// increasing order.
pub fn Index.within(self, reading: [Symbol], max_wrong: Size) -> List<Size> {
  require reading.size == @length()
  claim @lists_within(result, reading, max_wrong)

  // It only falls back on a scan if there's enough damage to spoil every segment.
  claim before Index.scan { max_wrong + unreadable_symbols(reading) >= @segment_count() }
  claim Index.scan.calls.size <= 1

  if @search(reading, max_wrong) is some(ids) { return ids }

  // The sizes are always equal, but an importer can't prove that in a closure (slow/import.sh).
  @scan(code => code.size == reading.size and count_wrong(reading, code) <= max_wrong)
}

// Does the job of `within` if it can without a scan, and otherwise returns none.
pub fn Index.search(self, reading: [Symbol], max_wrong: Size) -> List<Size>? {
  require reading.size == @length()
  claim if result is some(ids) {
    @lists_within(ids, reading, max_wrong)
  } else {
    max_wrong + unreadable_symbols(reading) >= @segment_count()
  }

  segments = @layout.split(reading)
  readable = @readable_by_rarity(segments)
  if readable.size <= max_wrong { return none }

  chosen = readable[..max_wrong + 1]
  sketch = Sketch.new(@lanes, reading)
  var found = List<Size>()
  for step, number in chosen {
    invariant every id in found { @is_within(id, reading, max_wrong) }

    // A close code that hasn't turned up yet has missed every segment so far.
    invariant every id, code in @codes {
      if @is_within(id, reading, max_wrong) and not found.has(id) {
        every done in 0..step { @layout.misses(reading, code, chosen[done]) }
      }
    }

    found.append(@search_bucket(segments[number].hash, reading, sketch, max_wrong))
  }

  // To miss them all would take more than `max_wrong` wrong symbols.
  prove every id, code in @codes {
    if @is_within(id, reading, max_wrong) { found.has(id) }
  } by {
    if not found.has(id) { misses_are_wrong_symbols(@layout, reading, code, chosen) }
  }

  found.sort()
  found.dedup()
  found
}

fn Index.search_bucket(
  self,
  hash: u64,
  reading: [Symbol],
  sketch: Sketch,
  max_wrong: Size,
) -> List<Size> {
  require reading.size == @length()
  claim every id in result { @is_within(id, reading, max_wrong) }
  claim if sketch.summarizes(@lanes, reading) {
    every id in 0..@codes.size {
      if is_posted(@buckets, hash, id) and @is_within(id, reading, max_wrong) { result.has(id) }
    }
  }

  var found = List<Size>()
  for posting in @bucket(hash) {
    proof never_overstates(@lanes, sketch, reading, posting.sketch, @codes[posting.id])
    if sketch.least_wrong(posting.sketch) > max_wrong { continue }
    if count_wrong(reading, @codes[posting.id]) <= max_wrong { found.push(posting.id) }
  }

  found
}

// Returns the numbers of the readable segments, starting with the one that the fewest codes share.
fn Index.readable_by_rarity(self, segments: [Segment]) -> List<Size> {
  claim result.all_distinct(number => number)
  claim every number in result { number < segments.size and segments[number].is_readable }
  claim result.size == segments.count(segment => segment.is_readable)

  var numbers = List<Size>()
  for number, segment in segments {
    invariant numbers.all_distinct(each => each)

    if segment.is_readable { numbers.push(number) }
  }

  numbers.sorted_by(number => @bucket(segments[number].hash).size)
}

fn Index.bucket(self, hash: u64) -> [Posting] {
  claim result == postings_at(@buckets, hash)

  if @buckets.get(hash) is some(postings) { postings } else { [] }
}

// Looks at every code, and returns the ids of those that are wanted, in increasing order.
pub fn Index.scan(self, is_wanted: pure fn([Symbol]) -> Bool) -> List<Size> {
  claim is_increasing(result) and every id in result { id < @codes.size }
  claim every id, code in @codes { result.has(id) == is_wanted(code) }

  var found = List<Size>()
  for id, code in @codes {
    if is_wanted(code) { found.push(id) }
  }

  found
}

// The claims above are written in terms of these definitions.

pub spec fn Index.segment_count(self) -> Int { @layout.count }

pub spec fn Index.is_within(self, id: Int, reading: [Symbol], max_wrong: Int) -> Bool {
  0 <= id < @codes.size and wrong_symbols(reading, @codes[id]) <= max_wrong
}

// The ids are those of the codes that are close enough to the reading, and no others.
pub spec fn Index.lists_within(self, ids: [Size], reading: [Symbol], max_wrong: Int) -> Bool {
  is_increasing(ids)
    and (every id in ids { @is_within(id, reading, max_wrong) })
    and every id in 0..@codes.size {
      if @is_within(id, reading, max_wrong) { ids.has(id) }
    }
}

pub spec fn is_increasing(ids: [Size]) -> Bool {
  every later in 0..ids.size {
    every earlier in 0..later { ids[earlier] < ids[later] }
  }
}

spec fn postings_at(buckets: Buckets, hash: u64) -> [Posting] {
  if buckets.get(hash) is some(postings) { postings } else { [] }
}

spec fn is_posted(buckets: Buckets, hash: u64, id: Int) -> Bool {
  any posting in postings_at(buckets, hash) { posting.id == id }
}

// The code is in the bucket for each of its segments.
spec fn is_filed(buckets: Buckets, layout: Layout, code: [Symbol], id: Int) -> Bool {
  every number in 0..layout.count { is_posted(buckets, layout.segment(code, number).hash, id) }
}

// Each posting has the id of a stored code, and that code's sketch. Keep this and `summarizes` out
// of any `proved require`, or an importer can't prove that it doesn't panic (slow/import.sh).
spec fn postings_are_true(buckets: Buckets, lanes: Layout, codes: [List<Symbol>]) -> Bool {
  every hash: u64 {
    every posting in postings_at(buckets, hash) {
      posting.id < codes.size and posting.sketch.summarizes(lanes, codes[posting.id])
    }
  }
}

spec fn keeps_postings(before: Buckets, after: Buckets) -> Bool {
  every hash: u64 {
    every id: Int {
      if is_posted(before, hash, id) { is_posted(after, hash, id) }
    }
  }
}
