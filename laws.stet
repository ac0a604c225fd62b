// What a user can count on, beyond the claims on CodeMap and on each of its calls. A law that has
// to edit a map can't be a `proof fn`, so it's an `internal fn` that's proved but never called.

part of codemap

// ---- Lookups ----

// These laws are worded without the rule for settling on a code, so they wouldn't share a mistake
// in that rule.

// Even if unreadable positions are counted as wrong symbols, a reading with fewer than half the
// minimum distance in them finds its own entry, and nobody is asked to choose from a list.
pub proof fn light_damage_is_always_corrected(map: CodeMap<Int>, reading: Str, own: Size) {
  require own < map.spellings.size, map.has_right_length(reading)
  require 2 * (map.wrong_for(reading, own) + map.unread_in(reading)) < map.scheme.min_distance
  claim map.answers_with(map.lookup(reading), own)

  prove every other in 0..map.spellings.size {
    other == own or not map.is_slight_misreading(reading, other)
  } by {
    triangle_inequality(
      map.scheme.symbols_of(reading),
      map.index.codes[own],
      map.index.codes[other],
    )
  }

  prove every other in 0..map.spellings.size {
    other == own or not map.is_typing_slip(reading, other)
  } by {
    if map.is_typing_slip(reading, other) {
      smudged_swap_confuses(
        map.scheme.symbols_of(reading),
        map.index.codes[own],
        map.index.codes[other],
        map.scheme.min_distance,
      )
    }
  }
}

// Say that a label was printed with a code that the map would accept, but was never stored. However
// much of it is unreadable, it isn't taken for a stored code if the rest is read correctly.
pub proof fn smudged_stranger_gets_no_entry(map: CodeMap<Int>, reading: Str, stranger: Str) {
  require map.has_room_for(stranger), map.has_right_length(reading)
  require wrong_symbols(map.scheme.symbols_of(reading), map.scheme.symbols_of(stranger)) == 0
  claim map.lookup(reading) is :candidates(_) | :unknown

  prove every id in 0..map.spellings.size { not map.is_within_reach(reading, id) } by {
    triangle_inequality(
      map.scheme.symbols_of(reading),
      map.scheme.symbols_of(stranger),
      map.index.codes[id],
    )
  }
}

// A reading that resembles no stored code is never offered one, and only such a reading is unknown.
pub proof fn unknown_means_near_no_code(map: CodeMap<Int>, reading: Str) {
  claim (map.lookup(reading) is :unknown)
    == (map.has_right_length(reading)
      and every id in 0..map.spellings.size { not map.is_candidate(reading, id) })
}

// Say that someone made one slip in typing a stored code. They get that code's own answer, so a
// retired code's slip never gets a live entry. If some positions are unreadable as well, they may
// get a list that has it, but never another code's entry.
pub proof fn typing_slip_finds_its_own_code(
  map: CodeMap<Int>,
  own: Size,
  at: Size,
  typed: [Symbol],
  reading: Str,
) {
  require map.scheme.is_typed, own < map.spellings.size
  require is_mistyped(map.scheme.symbols_of(map.spellings[own]), at, typed)
  require map.scheme.symbols_of(reading).size == typed.size
  require wrong_symbols(map.scheme.symbols_of(reading), typed) == 0
  claim map.answers_with(map.lookup(reading), own)
    or (map.unread_in(reading) > 0 and map.offers(map.lookup(reading), own))
  claim every other in 0..map.spellings.size {
    other == own or not map.answers_with(map.lookup(reading), other)
  }

  prove is_slip_at(map.scheme.symbols_of(reading), map.index.codes[own], at)
}

// This makes each slip from the code, so it wouldn't share a mistake in how `is_slip` spots one.
spec fn is_mistyped(code: [Symbol], at: Size, typed: [Symbol]) -> Bool {
  (at + 1 < code.size and typed == code[..at] + [code[at + 1], code[at]] + code[at + 2..])
    or (at < code.size and typed == code[..at] + code[at + 1..])
    or (at <= code.size and at < typed.size and typed == code[..at] + [typed[at]] + code[at..])
}

// ---- Getting a value ----

// `get` lends a place, so it can't have claims of its own.
pub proof fn get_finds_the_stored_value(map: CodeMap<Int>, code: Str) {
  claim every id, value in map.values {
    if map.spells(code, id) { map.get(code) == value }
  }

  claim map.get(code) is none or any id in 0..map.values.size { map.spells(code, id) }
}

// `get` lends a place, so it can't claim this itself.
internal fn edit_through_get(edit map: CodeMap<Int>, code: Str, changed: Int) {
  claim map.replaces_value(old map, code, changed)

  if edit map.get(code) is some(value) { value = changed }
}

// ---- Look-alikes ----

// A group that shares no character with another group gets a symbol that no other character has.
pub proof fn separate_groups_stay_separate(
  map: CodeMap<Int>,
  groups: [Str],
  own: Size,
  member: Char,
  outsider: Char,
) {
  require map.scheme.look_alikes.follows(groups), own < groups.size
  require characters_of(groups[own]).has(member), not characters_of(groups[own]).has(outsider)
  require every other, group in groups {
    other == own
      or every character in characters_of(group) { not characters_of(groups[own]).has(character) }
  }

  claim map.scheme.symbol(member) != map.scheme.symbol(outsider)
}

// Adding a group gives the settings that `new` claims for the earlier groups and that one together.
pub proof fn added_group_is_like_a_declared_one(
  before: CodeMap<Int>,
  after: CodeMap<Int>,
  groups: [Str],
  group: Str,
) {
  require before.scheme.look_alikes.follows(groups), after.scheme.adds_to(before.scheme, group)
  claim after.scheme.has_settings(
    before.scheme.length,
    before.scheme.min_distance,
    groups + [group],
    before.scheme.unreadable_mark,
    before.scheme.is_typed,
  )

  prove every side: List<Char> {
    if no_group_straddles(groups + [group], side) { after.scheme.look_alikes.separates(side) }
  }
}

// A code that explained a reading still does once a group has been added.
pub proof fn group_keeps_explanation(
  before: CodeMap<Int>,
  after: CodeMap<Int>,
  group: Str,
  reading: Str,
  own: Size,
) {
  require after.adds_group_to(before, group), before.is_explained(reading, own)
  claim after.is_explained(reading, own)
  claim (after.unread_in(reading) == 0) == (before.unread_in(reading) == 0)

  (seen, code) = (before.scheme.symbols_of(reading), before.index.codes[own])
  (new_seen, new_code) = (after.scheme.symbols_of(reading), after.index.codes[own])
  prove every at in 0..seen.size {
    (new_seen[at] == distance.unreadable) == (seen[at] == distance.unreadable)
  }

  prove every at in 0..seen.size {
    every other in 0..code.size {
      if seen[at] == code[other] { new_seen[at] == new_code[other] }
    }
  }

  if before.is_slight_misreading(reading, own) {
    no_more_wrong(seen, code, new_seen, new_code, seen.size)
  } else {
    prove every at in 0..=code.size {
      if is_slip_at(seen, code, at) { is_slip_at(new_seen, new_code, at) }
    }
  }
}

// The labels are already printed. Whatever group someone tries to add, a reading that a code
// explained still gets that code's answer, or if it's smudged, perhaps a list that has the code.
internal fn add_group_after_printing(edit map: CodeMap<Int>, group: Str, reading: Str, own: Size) {
  proved require map.is_explained(reading, own)
  claim map.answers_with(map.lookup(reading), own)
    or ((old map).unread_in(reading) > 0 and map.offers(map.lookup(reading), own))

  map.add_look_alikes(group) catch _ { return }
  proof group_keeps_explanation(old map, map, group, reading, own)
}

// A map that's made with another's listed groups has just that map's look-alikes.
pub proof fn listing_loses_nothing(saved: CodeMap<Int>, groups: [Str], loaded: CodeMap<Int>) {
  require saved.scheme.is_listed_in(groups), loaded.scheme.look_alikes.follows(groups)
  claim loaded.scheme.look_alikes.matches(saved.scheme.look_alikes)

  prove every a: Char {
    every b: Char {
      loaded.scheme.look_alikes.are_alike(a, b) == saved.scheme.look_alikes.are_alike(a, b)
    }
  } by {
    if groups.find_where(group => characters_of(group).has(a)) is some(own) {
      prove no_group_straddles(groups, groups[own].char_list())
    } else {
      prove is_undeclared(groups, a)
    }
  }
}
