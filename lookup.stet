// How `CodeMap.lookup` works out its answer.

part of codemap

// The one code that a reading singles out, or else the remaining candidates, if any, oldest first.
type Verdict = only(Size) | remaining(List<Size>)

// `symbols` are those of the reading, whose text is only for the claims. If a `proved require` said
// so, an importer couldn't prove that it doesn't panic (slow/import.sh).
fn CodeMap.verdict(self, reading: Str, symbols: [Symbol]) -> Verdict {
  claim match result {
    :only(id) => id < @spellings.size
    :remaining(ids) => is_increasing(ids) and every id in ids { id < @spellings.size }
  }

  claim if symbols == @scheme.symbols_of(reading) { @is_verdict_on(result, reading) }

  proof one_code_explains(self, reading)
  unread = count_unreadable(symbols)
  slipped = @slipped(symbols)

  // Without unreadable positions, no second code can explain the reading.
  if unread == 0 and slipped.first() is some(id) { return :only(id) }
  if symbols.size != @scheme.length { return :remaining(slipped) }

  // Unreadable positions don't lower the number of wrong symbols that we allow for. If they did, a
  // smudged reading with one wrong symbol could be corrected into another code that fits the rest.
  likely = @index.within(symbols, @scheme.correctable())
  proof rivals_prevent_settling(self, reading, likely, slipped)

  // With more damage, it could as well be a code that fits beside this one but isn't in the map.
  if likely is [id]
      and @wrong(symbols, id) + unread < @scheme.min_distance
      and slipped.all(other => other == id) {
    return :only(id)
  }

  // Both kinds of nearness limit the wrong symbols, so the larger limit takes in both.
  reach = @scheme.min_distance - 1 - unread
  near = if reach > @scheme.correctable() { @index.within(symbols, reach) } else { likely }
  :remaining(union(near, slipped))
}

// In a typed map, returns the ids of the codes that the reading is one typing slip from.
fn CodeMap.slipped(self, reading: [Symbol]) -> List<Size> {
  claim is_increasing(result) and every id in result { id < @spellings.size }
  claim every id, code in @index.codes {
    result.has(id) == (@scheme.is_typed and is_slip(reading, code))
  }

  if @scheme.is_typed { find_slips(@index, reading) } else { [] }
}

fn union(take ids: List<Size>, more: [Size]) -> List<Size> {
  claim if is_increasing(old ids) { is_increasing(result) }
  claim every id: Size { result.has(id) == ((old ids).has(id) or more.has(id)) }

  if more.is_empty() { return ids }
  ids.extend(more)
  ids.sort()
  ids.dedup()
  ids
}

// The answer for a reading that can only be this code.
fn CodeMap.answer(self, reading: [Symbol], id: Size) -> Lookup<T> {
  from self
  require id < @spellings.size
  claim result is :exact(_) | :corrected(_) | :retired(_)
  claim every other in 0..@spellings.size { @answers_with(result, other) == (other == id) }
  claim result is :retired(_) or (result is :exact(_)) == (reading == @index.codes[id])
  claim if result is :exact(entry) | :corrected(entry) { entry.wrong == @damage(reading, id) }

  value = @values[id] else return :retired(@spellings[id])
  found = Match { code: @spellings[id], value, wrong: @reported_wrong(reading, id) }
  if reading == @index.codes[id] { :exact(found) } else { :corrected(found) }
}

fn CodeMap.shortlist(self, reading: [Symbol], ids: [Size]) -> Lookup<T> {
  from self
  proved require every id in ids { id < @spellings.size }
  proved require is_increasing(ids)
  claim every id in 0..@spellings.size { @offers(result, id) == ids.has(id) }
  claim result is :candidates(codes) and codes.size == ids.size and @are_ranked(codes, reading)

  ranked = ids.sorted_by(id => @reported_wrong(reading, id))
  :candidates(ranked.map(id => @candidate(reading, id)))
}

fn CodeMap.candidate(self, reading: [Symbol], id: Size) -> Candidate<T> {
  from self
  require id < @spellings.size

  Candidate { code: @spellings[id], value: @values[id], wrong: @reported_wrong(reading, id) }
}

// A reading of the wrong length only ever gets codes that it's one typing slip from.
fn CodeMap.reported_wrong(self, reading: [Symbol], id: Size) -> Size {
  require id < @spellings.size
  claim result == @damage(reading, id)

  if reading.size != @scheme.length { return 1 }
  if @scheme.is_typed { count_typed_wrong(reading, @index.codes[id]) } else { @wrong(reading, id) }
}

// If a reading has no unreadable position, a code that explains it is the only one that does.
proof fn one_code_explains<T: Owned>(map: CodeMap<T>, reading: Str) {
  claim every own in 0..map.spellings.size {
    if map.unread_in(reading) == 0 and map.is_explained(reading, own) {
      map.singles_out(reading, own)
    }
  }

  prove every own in 0..map.spellings.size {
    every other in 0..own {
      map.unread_in(reading) > 0
        or not (map.is_explained(reading, own) and map.is_explained(reading, other))
    }
  } by {
    (seen, a, b) = (map.scheme.symbols_of(reading), map.index.codes[own], map.index.codes[other])
    if is_readable(seen) and map.is_explained(reading, own) and map.is_explained(reading, other) {
      if map.scheme.is_typed {
        shared_reading_confuses(seen, a, b, map.scheme.min_distance)
      } else {
        triangle_inequality(seen, a, b)
      }
    }
  }
}

// A code isn't singled out if a second one is likely, or is a typing slip from the reading.
proof fn rivals_prevent_settling<T: Owned>(
  map: CodeMap<T>,
  reading: Str,
  likely: [Size],
  slipped: [Size],
) {
  require is_increasing(likely)
  claim every own in 0..map.spellings.size {
    if map.singles_out(reading, own)
        and (every id in likely { map.is_slight_misreading(reading, id) })
        and every id in slipped { map.is_typing_slip(reading, id) } {
      likely.size <= 1 and slipped.all(other => other == own)
    }
  }

  prove if likely.size > 1 { likely[0] != likely[1] }
}

spec fn CodeMap.is_verdict_on(self, verdict: Verdict, reading: Str) -> Bool {
  match verdict {
    :only(id) => @singles_out(reading, id)
    :remaining(ids) => every id in 0..@spellings.size {
      not @singles_out(reading, id) and ids.has(id) == @is_candidate(reading, id)
    }
  }
}
