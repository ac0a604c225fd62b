// A map of fixed-length codes that keeps every pair a minimum distance apart, so that a misread
// code can be corrected to the only entry it could be.
//
// This file has the public types and calls, and what each claims. Of its parts:
// - lookup.stet works out a lookup's answer.
// - messages.stet words the failures.
// - laws.stet has what a user can count on beyond those claims.
// - definitions.stet defines the terms that the claims use.

pub module

part definitions, laws, lookup, messages

must not panic

import ./distance {
  Symbol, count_unreadable, count_wrong, is_readable, no_more_wrong, triangle_inequality,
  unreadable_symbols, wrong_symbols,
}
import ./index { Index, is_increasing }
import ./look_alikes { characters_of, is_undeclared, no_group_straddles }
import ./scheme { Scheme }
import ./slip_search { SlipFilter, can_search, find_slips, oldest_confusable }
import ./slips {
  are_confusable, count_typed_wrong, is_slip, is_slip_at, shared_reading_confuses,
  smudged_swap_confuses,
}

// A code has the same position, its id, in `spellings`, `values` and the index.
pub type CodeMap<T: Owned> {
  scheme: Scheme,
  index: Index,
  slip_filter: SlipFilter,  // This stays empty unless the map is typed.
  spellings: List<Text>,
  values: List<T?>,         // A retired code's value is none.
  pub readonly size: Size,  // The number of live codes.
}
  claim @values.size == @spellings.size == @index.codes.size and @index.length() == @scheme.length
  claim @index.segment_count() == @scheme.min_distance
  claim @size == @values.count(value => value is not none)
  claim every id, code in @index.codes {
    code == @scheme.symbols_of(@spellings[id]) and is_readable(code)
  }

  claim if @scheme.is_typed {
    every code in @index.codes { @slip_filter.covers(code) }
  }

  // Every two stored codes, live or retired, differ in at least the chosen number of positions.
  claim are_apart(@index.codes, @scheme.min_distance)

  // In a typed map, no two of them explain the same reading, unless it has an unreadable position.
  claim if @scheme.is_typed { are_unconfusable(@index.codes, @scheme.min_distance) }

  // No code is ever forgotten or brought back. `get` lends only a live code's value.
  claim every pub method except [get] { @remembers(old self) }

  // The settings only change when a group of look-alikes is added.
  claim every pub method except [get, add_look_alikes] { identical(@scheme, old @scheme) }

  // Only a lookup ever scans all the codes.
  claim every pub method except [get, lookup] { Index.scan never called }

// These types have to be declared in this module. If one moved to a private module, an alias here
// would do for Stet's callers, but a wrapper for another language could no longer pass it on
// (test/wrapper.sh).

// Why a map couldn't be made.
pub type SchemeError = distance_out_of_range | mark_is_look_alike | distance_too_small_for_typing

// Why a code can't be stored.
pub type Refusal = wrong_length(WrongLength) | unreadable | too_close(Neighbor) | confusable(Rival)

// Both lengths are in characters.
pub data WrongLength { expected: Size, found: Size }

// The stored code that's nearest to a refused one. Its distance is 0 if they're the same code.
pub data Neighbor { code: Text, distance: Size, is_retired: Bool }

// In a typed map, the oldest stored code that a typing slip could confuse with a refused one.
pub data Rival { code: Text, is_retired: Bool }

// Why a group of look-alikes can't be added to a map.
pub type GroupError = mark_is_look_alike | too_close(ClosePair) | confusable(ConfusablePair)

// Two stored codes that would differ in too few positions, or in none.
pub data ClosePair { older: StoredCode, newer: StoredCode, distance: Size }

// In a typed map, two stored codes that a typing slip could then confuse.
pub data ConfusablePair { older: StoredCode, newer: StoredCode }

pub data StoredCode { code: Text, is_retired: Bool }

// What a reading turned out to be. It borrows from the map.
pub type Lookup<T: Owned> =
  // The reading is this entry's code, apart from look-alikes.
  | exact(Match<T>)
  // The reading is damaged, and this is the only entry that it could be.
  | corrected(Match<T>)
  // The only code that the reading could be is this one, which has been retired.
  | retired(Str)
  // The reading is too damaged to be sure. These are the codes that it may be, with the fewest
  // wrong symbols first, and then the oldest. Even if there's only one, someone should confirm it.
  | candidates(List<Candidate<T>>)
  // No stored code is near the reading.
  | unknown
  | wrong_length(WrongLength)

// `code` is spelled as it was stored, and `wrong` counts the reading's symbols that contradict it.
// In a typed map, a typing slip counts as one.
pub data Match<T: Owned> { code: Str, value: read T, wrong: Size }

// Like a Match, but the code may be retired, and then its value is none.
pub data Candidate<T: Owned> { code: Str, value: read T?, wrong: Size }

// A stored code, whose value is none if it's retired.
pub data Entry<T: Owned> { code: Str, value: read T? }

// Makes an empty map for codes of `length` characters, any two of which have to differ in at least
// `min_distance` positions.
//
// Each text in `look_alikes` lists characters that count as the same symbol, as in ["0Oo", "1Il"].
// In a reading, the character `unreadable` marks a position that couldn't be read.
//
// A `typed` map also allows for one typing slip: two neighbors swapped, a character dropped or one
// added. It needs a minimum distance of at least 3.
pub fn CodeMap.new(
  length: Size,
  min_distance: Size,
  look_alikes: [Str] = [],
  unreadable: Char = '?',
  typed: Bool = false,
) -> CodeMap<T> fails SchemeError {
  claim succeeds
    == (1 <= min_distance <= length
      and (min_distance >= 3 or not typed)
      and is_undeclared(look_alikes, unreadable))
  claim if succeeds {
    result.scheme.has_settings(length, min_distance, look_alikes, unreadable, typed)
  }

  claim if succeeds { result.spellings.is_empty() }

  if typed and min_distance < 3 { fail :distance_too_small_for_typing }
  if not (1 <= min_distance <= length) { fail :distance_out_of_range }
  if look_alikes.any(group => group.char_list().has(unreadable)) { fail :mark_is_look_alike }
  CodeMap<T>.empty(Scheme.new(length, min_distance, look_alikes, unreadable, typed))
}

fn CodeMap.empty(scheme: Scheme) -> CodeMap<T> {
  CodeMap {
    scheme,
    index: Index.new(scheme.length, scheme.min_distance),
    slip_filter: SlipFilter.new(),
    spellings: [],
    values: [],
    size: 0,
  }
}

// Makes the characters in `group` count as the same from now on, in the stored codes as well as in
// new ones. It fails if that would leave two stored codes too alike, and then nothing changes. It
// takes about as long as filling the map did.
pub fn CodeMap.add_look_alikes(edit self, group: Str) fails GroupError {
  claim succeeds == (not @scheme.has_mark_in(group) and (old self).has_room_for_group(group))
  claim if succeeds { @adds_group_to(old self, group) } else { identical(self, old self) }
  claim if (old @scheme).is_united(group) {
    fails == @scheme.has_mark_in(group) and identical(self, old self)
  }

  claim if fails problem {
    if @scheme.has_mark_in(group) {
      problem is :mark_is_look_alike
    } else {
      @is_clash(problem, group)
    }
  }

  symbols = @scheme.symbols(group)
  if count_unreadable(symbols) > 0 { fail :mark_is_look_alike }
  if symbols.all(symbol => symbol == symbols[0]) {
    prove every id, code in @spellings { @scheme.symbols_with(group, code) == @index.codes[id] }
    return
  }

  CodeMap { scheme, index, slip_filter, .. } = take @reindexed(group)
  @scheme = scheme
  @index = index
  @slip_filter = slip_filter
}

// Stores every code again in a new map that has the group, which checks each against the older
// ones. The values stay here, so the codes are all retired there.
fn CodeMap.reindexed(self, group: Str) -> CodeMap<T> fails GroupError {
  claim succeeds == @has_room_for_group(group)
  claim if succeeds {
    result.scheme.adds_to(@scheme, group) and result.spellings == @spellings
  }

  claim if fails problem { @is_clash(problem, group) }
  claim Index.scan never called

  scheme = @scheme.with_group(group)
  var rebuilt = CodeMap<T>.empty(scheme)
  for id, code in @spellings {
    invariant identical(rebuilt.scheme, scheme) and rebuilt.spellings == @spellings[..id]

    prove scheme.symbols_of(code).size == @index.codes[id].size
    prove is_readable(scheme.symbols_of(code))
    rebuilt.insert_retired(code) catch refusal {
      newer = @stored(code)
      match refusal {
        :too_close(near) =>
          fail :too_close(ClosePair { older: @stored(near.code), newer, distance: near.distance })
        :confusable(rival) => fail :confusable(ConfusablePair { older: @stored(rival.code), newer })
        :wrong_length(_) | :unreadable => panic("a stored code is well formed")
      }
    }
  }

  rebuilt
}

fn CodeMap.stored(self, code: Str) -> StoredCode {
  StoredCode { code, is_retired: @live_id_of(code) is none }
}

// Stores a value under a new code. If the code is refused, nothing changes.
pub fn CodeMap.insert(edit self, code: Str, take value: T) fails Refusal {
  claim succeeds == (old self).has_room_for(code)
  claim if succeeds { @adds_to(old self, code, some(old value)) } else { identical(self, old self) }
  claim if fails reason { @is_reason(reason, code) }

  @store(code, value)
}

// Stores a new code that's retired from the start, as when you load a map that you saved.
pub fn CodeMap.insert_retired(edit self, code: Str) fails Refusal {
  claim succeeds == (old self).has_room_for(code)
  claim if succeeds { @adds_to(old self, code, none) } else { identical(self, old self) }
  claim if fails reason { @is_reason(reason, code) }

  @store(code, none)
}

fn CodeMap.store(edit self, code: Str, take value: T?) fails Refusal {
  claim succeeds == (old self).has_room_for(code)
  claim if succeeds { @adds_to(old self, code, old value) } else { identical(self, old self) }
  claim if fails reason { @is_reason(reason, code) }

  if @refusal(code) is some(reason) { fail reason }
  symbols = @scheme.symbols(code)
  if @scheme.is_typed { @slip_filter.add(symbols, older: @index.codes) }
  @index.add(symbols)
  @spellings.push(code)
  if value is not none { @size += 1 }
  @values.push(value)
}

// Says why `insert` would refuse a code, or returns none if it would accept it.
pub fn CodeMap.refusal(self, code: Str) -> Refusal? {
  claim (result is none) == @has_room_for(code)
  claim if result is some(reason) { @is_reason(reason, code) }
  claim Index.scan never called

  symbols = @scheme.symbols(code)
  if symbols.size != @scheme.length {
    return :wrong_length(WrongLength { expected: @scheme.length, found: symbols.size })
  }

  if count_unreadable(symbols) > 0 { return :unreadable }

  too_close = @index.within(symbols, @scheme.min_distance - 1)
  if too_close.min_by(id => @wrong(symbols, id)) is some(nearest) {
    return :too_close(Neighbor {
      code: @spellings[nearest],
      distance: @wrong(symbols, nearest),
      is_retired: @values[nearest] is none,
    })
  }

  if not @scheme.is_typed { return none }
  prove @keeps_distance(code) and can_search(@index, @slip_filter, symbols, @scheme.min_distance)
  rival = try oldest_confusable(@index, @slip_filter, symbols, @scheme.min_distance)
  :confusable(Rival { code: @spellings[rival], is_retired: @values[rival] is none })
}

// Returns a live code's value, which you can change in place. It corrects nothing.
pub fn CodeMap.get(self, code: Str) -> edit T? { try @values[try @live_id_of(code)] }

// Takes a live code out of use for good, and returns its value. The code goes on keeping others at
// a distance. Like `get`, this corrects nothing, and returns none for any other text.
pub fn CodeMap.retire(edit self, code: Str) -> T? {
  claim identical(result, (old self).get(code))
  claim identical(@scheme, old @scheme) and @spellings == old @spellings
  claim every id, value in @values {
    if @spells(code, id) { value is none } else { identical(value, (old @values)[id]) }
  }

  id = try @id_of(code)
  value = try @values[id].take()
  @size -= 1
  value
}

// Lists every code, oldest first. Save the retired ones too, or they'll lose their protection.
pub fn CodeMap.entries(self) -> List<Entry<T>> {
  claim result.size == @spellings.size
  claim every id, entry in result {
    entry.code == @spellings[id] and identical(entry.value, @values[id])
  }

  List.filled_by(@spellings.size, id => Entry { code: @spellings[id], value: @values[id] })
}

// Lists the groups of look-alikes, declared or added, in the form that `new` takes. Save them with
// the entries. Groups that have joined are listed as one. Each has at least two characters, in code
// point order, and the groups are in the order of their first characters.
pub fn CodeMap.look_alikes(self) -> List<Text> {
  claim @scheme.is_listed_in(result)

  @scheme.groups()
}

// Works out which entry a typed or scanned code stands for.
pub fn CodeMap.lookup(self, reading: Str) -> Lookup<T> {
  from self

  // A slight misreading, or a typing slip in a typed map, never gets another code's entry. It gets
  // its own, or if it also has unreadable positions, perhaps a list that has its own.
  claim every id in 0..@spellings.size {
    if @is_explained(reading, id) {
      @answers_with(result, id)
        or (not is_readable(@scheme.symbols_of(reading)) and @offers(result, id))
    }
  }

  // No worse reading is taken for a code, and only a flawless one is called exact.
  claim every id in 0..@spellings.size {
    if @answers_with(result, id) {
      @is_explained(reading, id)
        and (result is :retired(_) or (result is :exact(_)) == @spells(reading, id))
    }
  }

  // It settles on a code exactly when the reading singles that code out.
  claim every id in 0..@spellings.size { @answers_with(result, id) == @singles_out(reading, id) }

  // It makes up no entry, and counts the wrong symbols correctly.
  claim if result is :exact(_) | :corrected(_) | :retired(_) {
    any id in 0..@spellings.size { @answers_with(result, id) }
  }

  claim if result is :exact(entry) | :corrected(entry) {
    every id in 0..@spellings.size {
      if @answers_with(result, id) { entry.wrong == @damage(@scheme.symbols_of(reading), id) }
    }
  }

  // Otherwise it lists the remaining candidates, if there are any.
  claim if result is :unknown | :wrong_length(_) {
    every id in 0..@spellings.size { not @is_candidate(reading, id) }
  }

  claim if result is :candidates(codes) {
    not codes.is_empty()
      and (every id in 0..@spellings.size { @offers(result, id) == @is_candidate(reading, id) })
      and @are_ranked(codes, @scheme.symbols_of(reading))
  }

  // A reading is turned away for its length just when that's wrong, and no typing slip explains it.
  claim match result {
    :wrong_length(lengths) => @is_wrong_length(reading, lengths)
    else => @has_right_length(reading)
      or any id in 0..@spellings.size { @is_typing_slip(reading, id) }
  }

  // It uses the index, unless more than half the minimum distance is unreadable.
  claim before Index.scan { 2 * @unread_in(reading) > @scheme.min_distance }

  // However much is unreadable, it goes through all the codes once at most, and once more for
  // slips.
  claim Index.scan.calls.size <= if @scheme.is_typed { 2 } else { 1 }

  proof one_code_explains(self, reading)
  symbols = @scheme.symbols(reading)
  match @verdict(reading, symbols) {
    :only(id) => @answer(symbols, id)
    :remaining(ids) if not ids.is_empty() => @shortlist(symbols, ids)
    :remaining(_) if symbols.size == @scheme.length => :unknown
    :remaining(_) => :wrong_length(WrongLength { expected: @scheme.length, found: symbols.size })
  }
}

// An importing program can't use the map's claims to show that the index in `get` is in range. This
// function's claim follows from its own index, so that's enough for `get` there too.
fn CodeMap.live_id_of(self, code: Str) -> Size? {
  claim if result is some(id) { id < @values.size }

  id = try @id_of(code)
  if @values[id] is none { none } else { id }
}

fn CodeMap.id_of(self, code: Str) -> Size? {
  claim if result is some(id) { id < @values.size }
  claim every id in 0..@values.size { (result == id) == @spells(code, id) }
  claim Index.scan never called

  symbols = @scheme.symbols(code)
  if symbols.size != @scheme.length or count_unreadable(symbols) > 0 { return none }
  @index.within(symbols, 0).first()
}

fn CodeMap.wrong(self, reading: [Symbol], id: Size) -> Size {
  require id < @spellings.size, reading.size == @scheme.length

  count_wrong(reading, @index.codes[id])
}
