// Why trying a code's own drops and swaps finds every code that it's confusable with.

part of slips

// The other code explains one of the first code's drops.
pub spec fn explains_drop(code: [Symbol], other: [Symbol], at: Int) -> Bool {
  0 <= at < code.size and is_slip(code.without(at), other)
}

// The reading has at most one wrong symbol, or is one typing slip from the code. That's just what a
// code explains at a minimum distance of 3 or 4. From 5 on, swaps need no search of their own.
pub spec fn is_one_off(reading: [Symbol], code: [Symbol]) -> Bool {
  (reading.size == code.size and wrong_symbols(reading, code) <= 1) or is_slip(reading, code)
}

// One of the first code's swaps is one wrong symbol or one swap from the other code.
pub spec fn explains_swap(code: [Symbol], other: [Symbol], at: Int) -> Bool {
  0 <= at < code.size - 1 and is_one_off(with_swap(code, at), other)
}

// The swap changes the code, and the other code explains it and has the two symbols as it left
// them.
pub spec fn shares_swap(code: [Symbol], other: [Symbol], at: Int) -> Bool {
  explains_swap(code, other, at)
    and at + 1 < other.size
    and code[at] != code[at + 1]
    and other[at] == code[at + 1]
    and other[at + 1] == code[at]
}

pub spec fn explains_own_slip(code: [Symbol], other: [Symbol], min_distance: Int) -> Bool {
  (any at in 0..code.size { explains_drop(code, other, at) })
    or (min_distance < 5 and any at in 0..code.size - 1 { explains_swap(code, other, at) })
}

pub proof fn own_slips_suffice(code: [Symbol], other: [Symbol], min_distance: Int) {
  require code.size == other.size, is_readable(code), is_readable(other)
  require 3 <= min_distance <= wrong_symbols(code, other)
  claim are_confusable(code, other, min_distance) == explains_own_slip(code, other, min_distance)

  prove every reading: Reading {
    if is_shared(reading, code, other, min_distance) {
      explains_own_slip(code, other, min_distance)
    }
  } by {
    shared_reading_is_found(reading.symbols, code, other, min_distance)
  }

  // The other way round, the drop is itself a reading that both codes explain.
  prove every at in 0..code.size {
    if explains_drop(code, other, at) { are_confusable(code, other, min_distance) }
  }

  // So is the swap.
  prove every at in 0..code.size - 1 {
    if explains_swap(code, other, at) { are_confusable(code, other, min_distance) }
  } by {
    prove is_slip_at(with_swap(code, at), code, at)
  }
}

// A code that explains a swap, but doesn't have its two symbols, is two overlapping swaps away.
// That moves one symbol by two places, so the codes share a drop too.
pub proof fn other_swaps_are_drops(code: [Symbol], other: [Symbol], at: Int) {
  require code.size == other.size, is_readable(code), is_readable(other)
  require wrong_symbols(code, other) >= 3, explains_swap(code, other, at)
  claim shares_swap(code, other, at)
    or explains_drop(code, other, at)
    or explains_drop(code, other, at + 1)

  reading = with_swap(code, at)
  swap_is_two_wrong(reading, other)
  prove if code[at] == code[at + 1] { reading == code }
  swap_mends_two_at_most(code, other, at, code.size)
  prove every second in 0..=other.size {
    if is_slip_at(reading, other, second) {
      shares_swap(code, other, at)
        or explains_drop(code, other, at)
        or explains_drop(code, other, at + 1)
    }
  }
}

// A swap only lowers the wrong symbols where it brings the other code's own.
proof fn swap_mends_two_at_most(code: [Symbol], other: [Symbol], at: Int, end: Int) {
  require code.size == other.size, is_readable(code), 0 <= at < code.size - 1, 0 <= end <= code.size
  claim wrong_before(code, other, end)
    <= wrong_before(with_swap(code, at), other, end)
      + Int(at < end and other[at] == code[at + 1])
      + Int(at + 1 < end and other[at + 1] == code[at])
  decreases end

  if end > 0 { swap_mends_two_at_most(code, other, at, end - 1) }
}

pub proof fn shared_reading_confuses(
  reading: [Symbol],
  a: [Symbol],
  b: [Symbol],
  min_distance: Int,
) {
  require is_readable(reading),
    explains(a, reading, min_distance),
    explains(b, reading, min_distance)
  claim are_confusable(a, b, min_distance) and are_confusable(b, a, min_distance)
}

// If a lightly damaged reading of one code may be a swap of another, both explain that swap.
pub proof fn smudged_swap_confuses(
  reading: [Symbol],
  own: [Symbol],
  other: [Symbol],
  min_distance: Int,
) {
  require reading.size == own.size == other.size, is_readable(other), is_slip(reading, other)
  require 2 * (wrong_symbols(reading, own) + unreadable_symbols(reading)) < min_distance
  claim are_confusable(own, other, min_distance) and are_confusable(other, own, min_distance)

  prove every at in 0..=other.size {
    if is_slip_at(reading, other, at) {
      are_confusable(own, other, min_distance) and are_confusable(other, own, min_distance)
    }
  } by {
    swap = with_swap(other, at)
    prove wrong_symbols(reading, swap) == 0 and is_slip_at(swap, other, at)
    triangle_inequality(reading, swap, own)
  }
}

proof fn shared_reading_is_found(reading: [Symbol], a: [Symbol], b: [Symbol], min_distance: Int) {
  require a.size == b.size, is_readable(a), is_readable(b), is_readable(reading)
  require 3 <= min_distance <= wrong_symbols(a, b)
  require explains(a, reading, min_distance), explains(b, reading, min_distance)
  claim explains_own_slip(a, b, min_distance)

  if reading.size < a.size {
    prove every at in 0..=a.size {
      if is_slip_at(reading, a, at) { explains_drop(a, b, at) }
    } by {
      prove reading == a.without(at)
    }
  } else if reading.size > a.size {
    prove every at in 0..=a.size {
      if is_slip_at(reading, a, at) { explains_own_slip(a, b, min_distance) }
    } by {
      prove every other_at in 0..=b.size {
        if is_slip_at(reading, b, other_at) { explains_own_slip(a, b, min_distance) }
      } by {
        shared_addition_is_shared_drop(reading, a, at, b, other_at)
      }
    }
  } else {
    triangle_inequality(reading, a, b)
    swap_is_two_wrong(reading, a)
    swap_is_two_wrong(reading, b)
    prove min_distance < 5
    prove every at in 0..=a.size {
      if is_slip_at(reading, a, at) { explains_swap(a, b, at) }
    } by {
      prove reading == with_swap(a, at)
    }

    prove every at in 0..=b.size {
      if is_slip_at(reading, b, at) and wrong_symbols(reading, a) <= 1 { explains_swap(a, b, at) }
    } by {
      swap_changes_sides(reading, a, b, at)
    }
  }
}

proof fn shared_addition_is_shared_drop(
  reading: [Symbol],
  a: [Symbol],
  a_at: Int,
  b: [Symbol],
  b_at: Int,
) {
  require is_readable(reading), wrong_symbols(a, b) > 0
  require is_addition_at(reading, a, a_at), is_addition_at(reading, b, b_at)
  claim explains_drop(a, b, if a_at < b_at { b_at - 1 } else { b_at })

  if a_at < b_at {
    prove is_slip_at(a.without(b_at - 1), b, a_at)
  } else {
    prove is_slip_at(a.without(b_at), b, a_at - 1)
  }
}

pub proof fn short_slip_is_a_drop(reading: [Symbol], code: [Symbol]) {
  require is_readable(reading), reading.size < code.size, is_slip(reading, code)
  claim any at in 0..code.size { reading == code.without(at) }
}

pub proof fn swap_is_two_wrong(reading: [Symbol], code: [Symbol]) {
  require reading.size == code.size
  claim if is_slip(reading, code) { wrong_symbols(reading, code) <= 2 }
}

// The reading is a swap of b. Making that swap in a leaves a as far from b as it was from the
// reading.
proof fn swap_changes_sides(reading: [Symbol], a: [Symbol], b: [Symbol], at: Int) {
  require a.size == b.size, is_readable(reading), is_readable(a), is_swap_at(reading, b, at)
  claim wrong_symbols(with_swap(a, at), b) == wrong_symbols(reading, a)

  swap_changes_sides_before(reading, a, b, at, a.size)
}

proof fn swap_changes_sides_before(reading: [Symbol], a: [Symbol], b: [Symbol], at: Int, end: Int) {
  require a.size == b.size, is_readable(reading), is_readable(a), is_swap_at(reading, b, at)
  require 0 <= end <= a.size, end != at + 1
  claim wrong_before(with_swap(a, at), b, end) == wrong_before(reading, a, end)
  decreases end

  if end == at + 2 {
    swap_changes_sides_before(reading, a, b, at, at)
  } else if end > 0 {
    swap_changes_sides_before(reading, a, b, at, end - 1)
  }
}
