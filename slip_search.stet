// Finds the stored codes that a typing slip links to a reading, or to a new code.
import ./bigrams { Bigrams }
import ./distance { Symbol, is_readable, unreadable_symbols, wrong_symbols }
import ./drops { Drops }
import ./index { Index, is_increasing }
import ./slips {
  are_confusable, count_typed_wrong, explains_drop, explains_swap, has_slip, is_one_off, is_slip,
  is_slip_at, other_swaps_are_drops, own_slips_suffice, shares_swap, short_slip_is_a_drop,
  shortened, swap_is_two_wrong, swapped, undo_slip,
}

// What a typed map remembers of its codes, so that `oldest_confusable` can skip the searches for
// most of a new code's drops and swaps. It may call for a needless search, but never skips a needed
// one.
pub type SlipFilter { drops: Drops, bigrams: Bigrams }

pub fn SlipFilter.new() -> SlipFilter { SlipFilter { drops: Drops.new(), bigrams: Bigrams.new() } }

// `older` has all the codes that were added before this one.
pub fn SlipFilter.add(edit self, code: [Symbol], older: [List<Symbol>]) {
  proved require every other in older { other.size == code.size }
  claim @covers(code)
  claim every other in older {
    if (old self).covers(other) { @covers(other) }
  }

  @drops.add(code, older)
  @bigrams.add(code)
}

// Returns the ids of the codes that the reading is one typing slip from, in increasing order.
pub fn find_slips(index: Index, reading: [Symbol]) -> List<Size> {
  claim is_increasing(result) and every id in result { id < index.codes.size }
  claim every id, code in index.codes { result.has(id) == is_slip(reading, code) }

  // A dropped character spoils one segment, as an unreadable position does.
  claim before Index.scan { unreadable_symbols(reading) + 1 >= index.segment_count() }
  claim Index.scan.calls.size <= 1

  var found = List<Size>()
  for at in 0..index.length() + 1 {
    invariant every id in found { id < index.codes.size }
    invariant every id, code in index.codes {
      found.has(id) == any done in 0..at { is_slip_at(reading, code, done) }
    }

    if undo_slip(reading, index.length(), at) is some(undone) {
      // If one position takes a scan, many may, so a single scan does the job for them all.
      fitting = index.search(undone, 0) else return index.scan(code => has_slip(reading, code))
      found.append(fitting)
    }
  }

  found.sort()
  found.dedup()
  found
}

// Returns the oldest stored code that would explain some reading that this code explains too. The
// code has to be at least `min_distance` from them all.
//
// It's enough to try this code's own drops and swaps. Two codes that share an addition also share a
// drop, and a swap in a stored code can as well be made in this one. A swap only has to be tried
// if some stored code has those two symbols there, in that order.
pub fn oldest_confusable(
  index: Index,
  filter: SlipFilter,
  code: [Symbol],
  min_distance: Size,
) -> Size? {
  require code.size == index.length()
  claim if result is some(id) { id < index.codes.size }
  claim if can_search(index, filter, code, min_distance) {
    (if result is some(id) { are_confusable(code, index.codes[id], min_distance) })
      and every older in 0..(result else index.codes.size) {
        not are_confusable(code, index.codes[older], min_distance)
      }
  }

  claim if is_readable(code) and index.segment_count() >= 3 { Index.scan never called }

  var found = find_explaining_drops(index, filter.drops, code)

  // From a distance of 5, a swap can be corrected as two wrong symbols, so it's already safe.
  if min_distance < 5 {
    found.append(find_explaining_swaps(index, filter.bigrams, code))
  }

  prove if can_search(index, filter, code, min_distance) {
    every id, other in index.codes { found.has(id) == are_confusable(code, other, min_distance) }
  } by {
    prove every id, other in index.codes {
      found.has(id) == are_confusable(code, other, min_distance)
    } by {
      own_slips_suffice(code, other, min_distance)
      prove every at in 0..code.size - 1 {
        if explains_swap(code, other, at) and min_distance < 5 { found.has(id) }
      } by {
        other_swaps_are_drops(code, other, at)
      }
    }
  }

  found.min()
}

fn find_explaining_drops(index: Index, drops: Drops, code: [Symbol]) -> List<Size> {
  claim every id in result { id < index.codes.size }
  claim every id, other in index.codes {
    if is_readable(code) and code.size == other.size and drops.covers(other) {
      result.has(id) == any at in 0..code.size { explains_drop(code, other, at) }
    }
  }

  claim if is_readable(code) and index.segment_count() >= 3 { Index.scan never called }

  may_share = drops.may_share(code)
  var found = List<Size>()
  for at in 0..code.size {
    invariant every id, other in index.codes {
      if is_readable(code) and code.size == other.size and drops.covers(other) {
        found.has(id) == any done in 0..at { explains_drop(code, other, done) }
      }
    }

    // Dropping any of a run of equal symbols leaves the same reading.
    if at > 0 and code[at] == code[at - 1] {
      prove code.without(at) == code.without(at - 1)
      continue
    }

    prove every other in index.codes {
      if is_readable(code)
          and code.size == other.size
          and drops.covers(other)
          and explains_drop(code, other, at) {
        may_share[at]
      }
    } by {
      short_slip_is_a_drop(code.without(at), other)
    }

    if may_share[at] { found.append(find_slips(index, shortened(code, at))) }
  }

  found
}

fn find_explaining_swaps(index: Index, bigrams: Bigrams, code: [Symbol]) -> List<Size> {
  require code.size == index.length()
  claim every id in result { id < index.codes.size }
  claim every id, other in index.codes {
    if result.has(id) {
      any at in 0..code.size - 1 { explains_swap(code, other, at) }
    }
  }

  claim every id, other in index.codes {
    if bigrams.covers(other) and any at in 0..code.size - 1 { shares_swap(code, other, at) } {
      result.has(id)
    }
  }

  claim if is_readable(code) and index.segment_count() >= 3 { Index.scan never called }

  var found = List<Size>()
  for at in 0..code.size - 1 {
    if code[at] != code[at + 1] and bigrams.may_have(at, code[at + 1], code[at]) {
      found.append(find_one_off(index, swapped(code, at)))
    }
  }

  found
}

// Returns the codes from which the reading has at most one wrong symbol, or one swap.
fn find_one_off(index: Index, reading: [Symbol]) -> List<Size> {
  require reading.size == index.length()
  claim every id in result { id < index.codes.size }
  claim every id, code in index.codes { result.has(id) == is_one_off(reading, code) }
  claim if is_readable(reading) and index.segment_count() >= 3 { Index.scan never called }

  close = index.within(reading, 2)
  prove every id, code in index.codes {
    if is_one_off(reading, code) { close.has(id) }
  } by {
    swap_is_two_wrong(reading, code)
  }

  // With a `filter` here, an importer can't prove this function's claims (slow/import.sh).
  var found = List<Size>()
  for id in close {
    if count_typed_wrong(reading, index.codes[id]) <= 1 { found.push(id) }
  }

  found
}

// The claims above are written in terms of these definitions.

pub spec fn SlipFilter.covers(self, code: [Symbol]) -> Bool {
  @drops.covers(code) and @bigrams.covers(code)
}

// The code keeps its distance from the stored ones, and the filter knows them all.
pub spec fn can_search(
  index: Index,
  filter: SlipFilter,
  code: [Symbol],
  min_distance: Int,
) -> Bool {
  is_readable(code) and min_distance >= 3 and every other in index.codes {
    is_readable(other) and filter.covers(other) and wrong_symbols(code, other) >= min_distance
  }
}
