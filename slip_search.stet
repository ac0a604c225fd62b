// Finds the stored codes that a reading is one typing slip from.
import ./distance { Symbol, unreadable_symbols }
import ./index { Index, is_increasing }
import ./slips { is_slip, undo_slip }

// Returns the ids of the codes that the reading is one typing slip from, in increasing order.
pub fn find_slips(index: Index, reading: [Symbol]) -> List<Size> {
  claim is_increasing(result) and every id in result { id < index.codes.size }
  claim every id, code in index.codes { result.has(id) == is_slip(reading, code) }

  // A dropped character spoils one segment, as an unreadable position does.
  claim before Index.scan { unreadable_symbols(reading) + 1 >= index.segment_count() }

  var found = List<Size>()
  for at in 0..index.length() + 1 {
    if undo_slip(reading, index.length(), at) is some(undone) {
      found.append(index.within(undone, 0))
    }
  }

  found.sort()
  found.dedup()
  found
}
