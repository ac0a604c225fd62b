// Finds the stored codes that are close to a reading.
import ./distance { Symbol, count_wrong }

// A code's id is its position in `codes`. Codes are never removed, so an id never changes.
pub type Index { pub readonly codes: List<List<Symbol>> }

pub fn Index.new() -> Index { Index { codes: [] } }

pub fn Index.add(edit self, take code: List<Symbol>) { @codes.push(code) }

// Returns the ids of the codes from which the reading has at most `max_wrong` wrong symbols, in
// increasing order.
pub fn Index.within(self, reading: [Symbol], max_wrong: Size) -> List<Size> {
  var found = List<Size>()
  for id, code in @codes {
    if count_wrong(reading, code) <= max_wrong { found.push(id) }
  }

  found
}
