// Finds the stored codes that are close to a reading, by comparing it with just those that share
// one of its segments.
import ./distance { Symbol, count_wrong }
import ./segments { Layout, Segment }
import ./sketch { Sketch }

// A code's id is its position in `codes`. Codes are never removed, so an id never changes.
pub type Index { pub readonly codes: List<List<Symbol>>, layout: Layout, buckets: Buckets }

// For each hash, the codes that have such a segment.
type Buckets = Map<u64, List<Posting>>

// With the sketch at hand, a search seldom has to fetch the code from elsewhere in memory.
type Posting { id: Size, sketch: Sketch }

// A search is quick if it allows fewer wrong symbols than the reading has readable segments.
pub fn Index.new(length: Size, segment_count: Size) -> Index {
  require segment_count >= 1

  Index { codes: [], layout: Layout.balanced(length, segment_count, []), buckets: Map() }
}

pub fn Index.add(edit self, take code: List<Symbol>) {
  file(edit @buckets, @layout, code, @codes.size)
  @codes.push(code)

  // Doing this each time that the size doubles adds only a constant cost to the average insert.
  if @codes.size.count_ones() == 1 { @rebalance() }
}

fn Index.rebalance(edit self) {
  @layout = Layout.balanced(@layout.segment_at.size, @layout.count, @codes)
  @buckets.clear()
  for id, code in @codes { file(edit @buckets, @layout, code, id) }
}

fn file(edit buckets: Buckets, layout: Layout, code: [Symbol], id: Size) {
  posting = Posting { id, sketch: Sketch.new(code) }
  for segment in layout.split(code) { buckets.get_or_insert(segment.hash, []).push(posting) }
}

// Returns the ids of the codes from which the reading has at most `max_wrong` wrong symbols, in
// increasing order.
pub fn Index.within(self, reading: [Symbol], max_wrong: Size) -> List<Size> {
  segments = @layout.split(reading)
  readable = @readable_by_rarity(segments)
  if readable.size <= max_wrong { return @scan(reading, max_wrong) }

  sketch = Sketch.new(reading)
  var found = List<Size>()
  for number in readable[..max_wrong + 1] {
    for posting in @bucket(segments[number].hash) {
      if sketch.least_wrong(posting.sketch) > max_wrong { continue }
      if count_wrong(reading, @codes[posting.id]) <= max_wrong { found.push(posting.id) }
    }
  }

  found.sort()
  found.dedup()
  found
}

// Returns the numbers of the readable segments, starting with the one that the fewest codes share.
fn Index.readable_by_rarity(self, segments: [Segment]) -> List<Size> {
  var numbers = List<Size>()
  for number, segment in segments {
    if segment.is_readable { numbers.push(number) }
  }

  numbers.sorted_by(number => @bucket(segments[number].hash).size)
}

fn Index.bucket(self, hash: u64) -> [Posting] {
  if @buckets.get(hash) is some(postings) { postings } else { [] }
}

// Does the job of `within` by looking at every code.
fn Index.scan(self, reading: [Symbol], max_wrong: Size) -> List<Size> {
  var found = List<Size>()
  for id, code in @codes {
    if count_wrong(reading, code) <= max_wrong { found.push(id) }
  }

  found
}
