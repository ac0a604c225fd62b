// Finds the stored codes that a typing slip links to a reading, or to a new code.
import ./distance { Symbol, unreadable_symbols }
import ./drops { Drops }
import ./index { Index, is_increasing }
import ./slips { count_typed_wrong, is_slip, shortened, swapped, undo_slip }

// Returns the ids of the codes that the reading is one typing slip from, in increasing order.
pub fn find_slips(index: Index, reading: [Symbol]) -> List<Size> {
  claim is_increasing(result) and every id in result { id < index.codes.size }
  claim every id, code in index.codes { result.has(id) == is_slip(reading, code) }

  // A dropped character spoils one segment, as an unreadable position does.
  claim before Index.scan { unreadable_symbols(reading) + 1 >= index.segment_count() }

  var found = List<Size>()
  for at in 0..index.length() + 1 {
    if undo_slip(reading, index.length(), at) is some(undone) {
      found.append(index.within(undone, 0))
    }
  }

  found.sort()
  found.dedup()
  found
}

// Returns the oldest stored code that would explain some reading that this code explains too. The
// code has to be at least `min_distance` from them all.
//
// It's enough to try this code's own drops and swaps. Two codes that share an addition also share a
// drop, and a swap in a stored code can as well be made in this one.
pub fn oldest_confusable(index: Index, drops: Drops, code: [Symbol], min_distance: Size) -> Size? {
  require code.size == index.length()

  var found = List<Size>()
  for at in 0..code.size {
    // Dropping any of a run of equal symbols leaves the same reading.
    if at > 0 and code[at] == code[at - 1] { continue }
    reading = shortened(code, at)
    if drops.may_have(reading) { found.append(find_slips(index, reading)) }
  }

  // From a distance of 5, a swap can be corrected as two wrong symbols, so it's already safe.
  if min_distance < 5 {
    for at in 0..code.size - 1 { found.append(find_explaining(index, swapped(code, at))) }
  }

  found.min()
}

// Returns the codes from which the reading has at most one wrong symbol, or one swap.
fn find_explaining(index: Index, reading: [Symbol]) -> List<Size> {
  require reading.size == index.length()

  index.within(reading, 2).filter(id => count_typed_wrong(reading, index.codes[id]) <= 1)
}
