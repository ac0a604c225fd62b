# Notes

## Open questions about the spec
- **Is an unreadable position a wrong symbol?** We take it that it isn't. A reading with few enough
  wrong symbols never gets another code's entry, however many positions are unreadable. The price
  is that it may get a list of candidates, with its own code among them, where a decoder that counts
  two unreadable positions as one wrong symbol would pick an entry, and sometimes the wrong one.
  If it is a wrong symbol, rule 3 still holds.
- **How far does "never corrected into a live one" go?** As far as correction does: to readings with
  fewer than half the minimum distance in wrong symbols. A worse reading of a retired code can be
  the very same text as a slight misreading of a live one, which the spec says has to be corrected.
- **Which codes are "the remaining candidates"?** Those from which the reading has fewer than half
  the minimum distance in wrong symbols, and those from which it has fewer than the minimum distance
  in wrong and unreadable positions together.
- **Should a reading with both a slip and a smudge be corrected?** It is, if it singles out a code.
  But it may be a label that was never stored. At distance 3, with AAAAAA stored, CCCAAA read as
  ?CAAAA is corrected to AAAAAA. The alternative is a list of one candidate whenever twice the wrong
  symbols plus the unreadable ones reach the minimum distance. That's safer, but more readings
  would need someone to confirm them.
- **Is a letter with a combining accent one symbol?** We take it as two, in look-alike groups as
  well. So if "eé" and "aá" are written with combining accents, the groups share a character, and
  e counts as a. The alternatives are to normalize all text, or to refuse such a group.

## Rules that must always hold
1. Every two stored codes, live or retired, differ in at least the chosen number of positions.
   Look-alike symbols don't count as a difference.
2. A well-formed code that's far enough from all the others is accepted, and a refused code changes
   nothing.
3. A reading with fewer than half that many wrong symbols always finds its own entry.
4. Unreadable positions never turn such a reading into someone else's entry. At worst, it gets a
   list of candidates that has its own.
5. A retired code stays retired and keeps its distance, and such a reading of it never gets a live
   entry.
6. Adding, editing or retiring one code leaves every other code's value as it was.
7. Unreadable positions alone never turn a code that would be accepted, but isn't stored, into a
   stored one.
8. No call panics.
9. A search for close codes uses the index, unless the reading's unreadable positions are more than
   half the minimum distance.
10. Fixed text in codes, a mix of formats or a change of format doesn't make a search go through
    most of the map, as long as each format has enough positions that vary.

## Other rules that a user would notice
- A symbol is one Unicode code point, and any but the mark may be in a code. Nothing is trimmed or
  normalized, a hyphen takes a position like any other symbol, and case matters unless the two cases
  are declared as look-alikes.
- Look-alike groups that share a character become one group.
- A code is always reported as it was spelled when it was stored.
- Inserting a code again is refused, at a distance of 0. It doesn't replace the value.
- If several codes are equally near, the oldest is the one that a refusal names, and comes first
  among candidates.
- A dropped or added character isn't corrected. The reading just has the wrong length.
