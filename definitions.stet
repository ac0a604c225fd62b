// The terms that the claims in codemap.stet and laws.stet are written in. None of this is ever run.
// Don't merge one with the code that it checks, or one mistake would change both.

part of codemap

// ---- Comparing a text with a stored code ----

// How many of a reading's symbols contradict a stored code.
pub spec fn CodeMap.wrong_for(self, reading: Str, id: Int) -> Int {
  require 0 <= id < @spellings.size

  wrong_symbols(@scheme.symbols_of(reading), @scheme.symbols_of(@spellings[id]))
}

pub spec fn CodeMap.has_right_length(self, text: Str) -> Bool {
  @scheme.symbols_of(text).size == @scheme.length
}

// The text has the wrong length, and these are the two lengths.
pub spec fn CodeMap.is_wrong_length(self, text: Str, lengths: WrongLength) -> Bool {
  not @has_right_length(text)
    and lengths.expected == @scheme.length
    and lengths.found == characters_of(text).size
}

// How many of a reading's positions are unreadable.
pub spec fn CodeMap.unread_in(self, reading: Str) -> Int {
  unreadable_symbols(@scheme.symbols_of(reading))
}

// The text is this stored code, apart from look-alikes.
pub spec fn CodeMap.spells(self, text: Str, id: Int) -> Bool {
  0 <= id < @spellings.size and @scheme.symbols_of(text) == @scheme.symbols_of(@spellings[id])
}

// ---- Storing a code ----

spec fn are_apart(codes: [List<Symbol>], min_distance: Int) -> Bool {
  every a in 0..codes.size {
    every b in 0..codes.size { a == b or wrong_symbols(codes[a], codes[b]) >= min_distance }
  }
}

spec fn are_unconfusable(codes: [List<Symbol>], min_distance: Int) -> Bool {
  every later in 0..codes.size {
    every earlier in 0..later {
      not are_confusable(codes[later], codes[earlier], min_distance)
    }
  }
}

pub spec fn CodeMap.has_room_for(self, code: Str) -> Bool {
  @keeps_distance(code) and every id in 0..@spellings.size { not @is_confusable(code, id) }
}

// The map is typed, and both codes would explain some reading with no unreadable position.
pub spec fn CodeMap.is_confusable(self, code: Str, id: Int) -> Bool {
  0 <= id < @spellings.size
    and @scheme.is_typed
    and are_confusable(@scheme.symbols_of(code), @index.codes[id], @scheme.min_distance)
}

// The code is well formed, and at least the minimum distance from every stored one.
pub spec fn CodeMap.keeps_distance(self, code: Str) -> Bool {
  @scheme.symbols_of(code).size == @scheme.length
    and is_readable(@scheme.symbols_of(code))
    and every id in 0..@spellings.size { @wrong_for(code, id) >= @scheme.min_distance }
}

// The refusal gives the first thing that's wrong with the code.
pub spec fn CodeMap.is_reason(self, refusal: Refusal, code: Str) -> Bool {
  match refusal {
    :wrong_length(lengths) => @is_wrong_length(code, lengths)
    :unreadable => @has_right_length(code) and @unread_in(code) > 0
    :too_close(neighbor) => @has_right_length(code)
      and @unread_in(code) == 0
      and neighbor.distance < @scheme.min_distance
      and any id in 0..@spellings.size {
        @is_nearest(code, id)
          and neighbor.code == @spellings[id]
          and neighbor.distance == @wrong_for(code, id)
          and neighbor.is_retired == (@values[id] is none)
      }
    :confusable(rival) => @keeps_distance(code) and any id in 0..@spellings.size {
      @is_confusable(code, id)
        and (every older in 0..id { not @is_confusable(code, older) })
        and rival.code == @spellings[id]
        and rival.is_retired == (@values[id] is none)
    }
  }
}

// No stored code is nearer to the text than this one, and no older one is as near.
spec fn CodeMap.is_nearest(self, text: Str, id: Int) -> Bool {
  require 0 <= id < @spellings.size

  (every other in 0..@spellings.size { @wrong_for(text, id) <= @wrong_for(text, other) })
    and every older in 0..id { @wrong_for(text, id) < @wrong_for(text, older) }
}

// ---- Adding a group of look-alikes ----

// With the group added, the stored codes would still be far enough apart, and not confusable.
pub spec fn CodeMap.has_room_for_group(self, group: Str) -> Bool {
  every newer in 0..@spellings.size {
    every older in 0..newer { @could_coexist(group, @spellings[older], @spellings[newer]) }
  }
}

spec fn CodeMap.could_coexist(self, group: Str, older: Str, newer: Str) -> Bool {
  @distance_with(group, older, newer) >= @scheme.min_distance
    and not @are_confusable_with(group, older, newer)
}

spec fn CodeMap.distance_with(self, group: Str, older: Str, newer: Str) -> Int {
  wrong_symbols(@scheme.symbols_with(group, newer), @scheme.symbols_with(group, older))
}

spec fn CodeMap.are_confusable_with(self, group: Str, older: Str, newer: Str) -> Bool {
  (a, b) = (@scheme.symbols_with(group, newer), @scheme.symbols_with(group, older))
  @scheme.is_typed and are_confusable(a, b, @scheme.min_distance)
}

// The failure names two stored codes that the group would make too alike, and says how.
pub spec fn CodeMap.is_clash(self, problem: GroupError, group: Str) -> Bool {
  match problem {
    :mark_is_look_alike => false
    :too_close(pair) => @has_pair(pair.older, pair.newer)
      and pair.distance == @distance_with(group, pair.older.code, pair.newer.code)
      and pair.distance < @scheme.min_distance
    :confusable(pair) => @has_pair(pair.older, pair.newer)
      and @distance_with(group, pair.older.code, pair.newer.code) >= @scheme.min_distance
      and @are_confusable_with(group, pair.older.code, pair.newer.code)
  }
}

spec fn CodeMap.has_pair(self, older: StoredCode, newer: StoredCode) -> Bool {
  any later in 0..@spellings.size {
    @is_stored_at(newer, later) and any earlier in 0..later { @is_stored_at(older, earlier) }
  }
}

spec fn CodeMap.is_stored_at(self, stored: StoredCode, id: Int) -> Bool {
  0 <= id < @spellings.size
    and stored.code == @spellings[id]
    and stored.is_retired == (@values[id] is none)
}

// ---- How a call changes a map ----

// This map is the earlier one with one more code.
pub spec fn CodeMap.adds_to(self, before: CodeMap<T>, code: Str, value: T?) -> Bool {
  identical(@scheme, before.scheme)
    and @spellings == before.spellings + [code]
    and identical(@values, before.values + [value])
}

// This map is the earlier one with one more group of look-alikes, and the very same entries.
pub spec fn CodeMap.adds_group_to(self, before: CodeMap<T>, group: Str) -> Bool {
  @scheme.adds_to(before.scheme, group)
    and @spellings == before.spellings
    and identical(@values, before.values)
    and @size == before.size
}

// This map is the earlier one, except that if the code is live, it has this value.
pub spec fn CodeMap.replaces_value(self, before: CodeMap<T>, code: Str, value: T) -> Bool {
  identical(@scheme, before.scheme)
    and @spellings == before.spellings
    and every id, earlier in before.values {
      identical(
        @values[id],
        if @spells(code, id) and earlier is not none { some(value) } else { earlier },
      )
    }
}

// This map has all the codes that the earlier one had, and those that were retired still are.
pub spec fn CodeMap.remembers(self, before: CodeMap<T>) -> Bool {
  @scheme.keeps_format(before.scheme)
    and before.spellings.is_prefix_of(@spellings)
    and every id, value in before.values {
      if value is none { @values[id] is none }
    }
}

// ---- Which codes a reading may stand for ----

// The reading has fewer than half the minimum distance in wrong symbols for this code, and any
// number of unreadable positions.
pub spec fn CodeMap.is_slight_misreading(self, reading: Str, id: Int) -> Bool {
  0 <= id < @spellings.size
    and @scheme.symbols_of(reading).size == @scheme.length
    and 2 * @wrong_for(reading, id) < @scheme.min_distance
}

// The reading has fewer than the minimum distance in wrong and unreadable positions together.
pub spec fn CodeMap.is_within_reach(self, reading: Str, id: Int) -> Bool {
  0 <= id < @spellings.size
    and @has_right_length(reading)
    and @wrong_for(reading, id) + @unread_in(reading) < @scheme.min_distance
}

// The map is typed, and the reading is one typing slip from this code.
pub spec fn CodeMap.is_typing_slip(self, reading: Str, id: Int) -> Bool {
  0 <= id < @spellings.size
    and @scheme.is_typed
    and is_slip(@scheme.symbols_of(reading), @index.codes[id])
}

// This code explains the reading.
pub spec fn CodeMap.is_explained(self, reading: Str, id: Int) -> Bool {
  @is_slight_misreading(reading, id) or @is_typing_slip(reading, id)
}

pub spec fn CodeMap.is_near(self, reading: Str, id: Int) -> Bool {
  @is_slight_misreading(reading, id) or @is_within_reach(reading, id)
}

// The code is one of "the remaining candidates" for the reading.
pub spec fn CodeMap.is_candidate(self, reading: Str, id: Int) -> Bool {
  @is_near(reading, id) or @is_typing_slip(reading, id)
}

// This code explains the reading, and no other does. If the reading has unreadable positions, it's
// also a slight misreading of this code, and within reach of it.
pub spec fn CodeMap.singles_out(self, reading: Str, id: Int) -> Bool {
  (@unread_in(reading) == 0
      or (@is_slight_misreading(reading, id) and @is_within_reach(reading, id)))
    and @is_explained(reading, id)
    and every other in 0..@spellings.size { other == id or not @is_explained(reading, other) }
}

// ---- What a lookup's answer says ----

// The number of wrong symbols that an answer gives for this code. A typing slip counts as one,
// unless the reading fits as it is. Only a slip can have the wrong length.
pub spec fn CodeMap.damage(self, reading: [Symbol], id: Int) -> Int {
  require 0 <= id < @spellings.size

  if reading.size != @scheme.length { return 1 }
  wrong = wrong_symbols(reading, @index.codes[id])
  if @scheme.is_typed and wrong > 0 and is_slip(reading, @index.codes[id]) { 1 } else { wrong }
}

// The answer is this code with its own value, or says that it's retired if it is.
pub spec fn CodeMap.answers_with(self, found: Lookup<T>, id: Int) -> Bool {
  require 0 <= id < @spellings.size

  match found {
    :exact(entry) | :corrected(entry) =>
      entry.code == @spellings[id] and @values[id] is some(value) and identical(entry.value, value)
    :retired(code) => code == @spellings[id] and @values[id] is none
    :candidates(_) | :unknown | :wrong_length(_) => false
  }
}

// The answer is a list of candidates, and this code is among them.
pub spec fn CodeMap.offers(self, found: Lookup<T>, id: Int) -> Bool {
  require 0 <= id < @spellings.size

  found is :candidates(codes) and any each in codes {
    each.code == @spellings[id] and identical(each.value, @values[id])
  }
}

// Each candidate is a stored code with its own value and count of wrong symbols, and none is listed
// twice. Those with the fewest wrong symbols come first, and then the oldest.
pub spec fn CodeMap.are_ranked(self, codes: [Candidate<T>], reading: [Symbol]) -> Bool {
  (every each in codes {
    any id in 0..@spellings.size { @describes(each, reading, id) }
  })
    and codes.all_distinct(each => each.code)
    and every later in 0..codes.size {
      every earlier in 0..later { @ranks_before(codes[earlier], codes[later]) }
    }
}

spec fn CodeMap.describes(self, candidate: Candidate<T>, reading: [Symbol], id: Int) -> Bool {
  0 <= id < @spellings.size
    and candidate.code == @spellings[id]
    and identical(candidate.value, @values[id])
    and candidate.wrong == @damage(reading, id)
}

spec fn CodeMap.ranks_before(self, a: Candidate<T>, b: Candidate<T>) -> Bool {
  a.wrong < b.wrong or (a.wrong == b.wrong and @is_older(a.code, b.code))
}

spec fn CodeMap.is_older(self, a: Str, b: Str) -> Bool {
  any later in 0..@spellings.size {
    @spellings[later] == b and any earlier in 0..later { @spellings[earlier] == a }
  }
}
