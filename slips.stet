// Typing slips: two neighbors swapped, one character dropped, or one character added.

part slip_proofs

import ./distance {
  Symbol, count_wrong, is_readable, triangle_inequality, unreadable, unreadable_symbols,
  wrong_before, wrong_symbols,
}

// Exchanges the symbols at `at` and `at + 1`.
pub fn swapped(symbols: [Symbol], at: Size) -> List<Symbol> {
  require at + 1 < symbols.size
  claim result == with_swap(symbols, at)
  claim unreadable_symbols(result) == unreadable_symbols(symbols)

  var changed = copy symbols
  changed.swap(at, at + 1)
  changed
}

pub fn shortened(symbols: [Symbol], at: Size) -> List<Symbol> {
  require at < symbols.size
  claim result == symbols.without(at)
  claim unreadable_symbols(result) <= unreadable_symbols(symbols)

  var changed = copy symbols
  changed.remove(at)
  changed
}

// Returns what a code of this length has to fit, if the reading came from it by a slip at `at`. The
// reading's length says which kind of slip that was. Returns none if there can't be one.
pub fn undo_slip(reading: [Symbol], length: Size, at: Size) -> List<Symbol>? {
  claim if result is some(undone) {
    undone.size == length and unreadable_symbols(undone) <= unreadable_symbols(reading) + 1
  }

  claim every code: List<Symbol> {
    if code.size == length {
      is_slip_at(reading, code, at) == (result is some(undone) and wrong_symbols(undone, code) == 0)
    }
  }

  if reading.size == length and at + 1 < length { return swapped(reading, at) }
  if reading.size == length + 1 and at <= length { return shortened(reading, at) }
  if reading.size + 1 != length or at >= length { return none }

  var widened = copy reading
  widened.insert(at, unreadable)
  widened
}

// Whether the reading is one typing slip from the code. It has to fit on both sides of the slip.
pub fn has_slip(reading: [Symbol], code: [Symbol]) -> Bool {
  claim result == is_slip(reading, code)

  // Counting is quicker, and rules out nearly every code.
  if reading.size == code.size {
    return count_wrong(reading, code) <= 2 and has_swap(reading, code)
  }

  (head, tail) = (fitting_head(reading, code), fitting_tail(reading, code))
  if reading.size + 1 == code.size { return head + tail >= reading.size }
  reading.size == code.size + 1 and head + tail >= code.size
}

// Whether the reading is the code with two neighbors swapped.
fn has_swap(reading: [Symbol], code: [Symbol]) -> Bool {
  require reading.size == code.size
  claim result == is_slip(reading, code)

  (head, tail) = (fitting_head(reading, code), fitting_tail(reading, code))
  for at in max(code.size - tail - 2, 0)..min(head + 1, code.size - 1) {
    if may_be(reading[at], code[at + 1]) and may_be(reading[at + 1], code[at]) { return true }
  }

  false
}

// How many of the reading's symbols fit the code, from the start.
fn fitting_head(reading: [Symbol], code: [Symbol]) -> Size {
  claim result <= min(reading.size, code.size)
  claim every at in 0..result { fits(reading[at], code[at]) }
  claim result == min(reading.size, code.size) or not fits(reading[result], code[result])

  limit = min(reading.size, code.size)
  for at in 0..limit {
    if not may_be(reading[at], code[at]) { return at }
  }

  limit
}

// How many fit from the end, if the two ends are lined up.
fn fitting_tail(reading: [Symbol], code: [Symbol]) -> Size {
  claim result <= min(reading.size, code.size)
  claim every at in reading.size - result..reading.size {
    fits(reading[at], code[at + code.size - reading.size])
  }

  claim result == min(reading.size, code.size)
    or not fits(reading[reading.size - 1 - result], code[code.size - 1 - result])

  limit = min(reading.size, code.size)
  for back in 0..limit {
    if not may_be(reading[reading.size - 1 - back], code[code.size - 1 - back]) { return back }
  }

  limit
}

fn may_be(seen: Symbol, actual: Symbol) -> Bool { seen == actual or seen == unreadable }

// Counts the wrong symbols as a typed map reports them, where a lone swap counts as one.
pub fn count_typed_wrong(reading: [Symbol], code: [Symbol]) -> Size {
  require reading.size == code.size
  claim result
    == if wrong_symbols(reading, code) > 0 and is_slip(reading, code) {
      1
    } else {
      wrong_symbols(reading, code)
    }

  wrong = count_wrong(reading, code)
  if wrong == 2 and has_swap(reading, code) { 1 } else { wrong }
}

// The claims about slips are written in terms of these definitions.

// In a typed map, some reading with no unreadable position would be explained by both codes.
pub spec fn are_confusable(a: [Symbol], b: [Symbol], min_distance: Int) -> Bool {
  opaque
  any reading: Reading { is_shared(reading, a, b, min_distance) }
}

// Unlike a List, this can be of any length.
spec data Reading { symbols: [Symbol] }

spec fn is_shared(reading: Reading, a: [Symbol], b: [Symbol], min_distance: Int) -> Bool {
  is_readable(reading.symbols)
    and explains(a, reading.symbols, min_distance)
    and explains(b, reading.symbols, min_distance)
}

pub spec fn explains(code: [Symbol], reading: [Symbol], min_distance: Int) -> Bool {
  (reading.size == code.size and 2 * wrong_symbols(reading, code) < min_distance)
    or is_slip(reading, code)
}

// The reading is one typing slip from the code, if its unreadable positions hide the right symbols.
// A swap of two equal symbols counts, though it changes nothing.
pub spec fn is_slip(reading: [Symbol], code: [Symbol]) -> Bool {
  opaque
  any at in 0..=code.size { is_slip_at(reading, code, at) }
}

pub spec fn is_slip_at(reading: [Symbol], code: [Symbol], at: Int) -> Bool {
  is_swap_at(reading, code, at)
    or is_drop_at(reading, code, at)
    or is_addition_at(reading, code, at)
}

// The code's symbols at `at` and `at + 1` were typed in the wrong order.
spec fn is_swap_at(reading: [Symbol], code: [Symbol], at: Int) -> Bool {
  reading.size == code.size
    and 0 <= at < code.size - 1
    and fits(reading[at], code[at + 1])
    and fits(reading[at + 1], code[at])
    and every other in 0..code.size { at <= other <= at + 1 or fits(reading[other], code[other]) }
}

// The code's symbol at `at` was left out.
spec fn is_drop_at(reading: [Symbol], code: [Symbol], at: Int) -> Bool {
  reading.size == code.size - 1
    and 0 <= at < code.size
    and (every before in 0..at { fits(reading[before], code[before]) })
    and every after in at..reading.size { fits(reading[after], code[after + 1]) }
}

// The reading's symbol at `at` is one too many.
spec fn is_addition_at(reading: [Symbol], code: [Symbol], at: Int) -> Bool {
  reading.size == code.size + 1
    and 0 <= at < reading.size
    and (every before in 0..at { fits(reading[before], code[before]) })
    and every after in at..code.size { fits(reading[after + 1], code[after]) }
}

pub spec fn with_swap(symbols: [Symbol], at: Int) -> [Symbol] {
  require 0 <= at < symbols.size - 1

  symbols.with_item_at(at, symbols[at + 1]).with_item_at(at + 1, symbols[at])
}

spec fn fits(seen: Symbol, actual: Symbol) -> Bool { seen == unreadable or seen == actual }
