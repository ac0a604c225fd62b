# Notes

## Open questions about the spec
None.

## Rules that must always hold
A *typing slip* is exactly one of these, judged apart from look-alikes: two neighbors swapped, one
character dropped, or any one character added anywhere. Only a typed map allows for them. A code
*explains* a reading that has the right length and fewer than half the minimum distance in wrong
symbols, or, in a typed map, one that's one typing slip from it.

1. Every two stored codes, live or retired, differ in at least the chosen number of positions.
   Look-alike symbols don't count as a difference. No two of them explain the same reading, unless
   it has an unreadable position.
2. A well-formed code that can be stored without breaking rule 1 is accepted, and a refused code
   changes nothing.
3. A reading with fewer than half that many wrong symbols always finds its own entry. In a typed
   map, so does a reading with one typing slip.
4. Unreadable positions never turn such a reading into someone else's entry. At worst, it gets a
   list of candidates that has its own.
5. A retired code stays retired and keeps its distance, and such a reading of it never gets a live
   entry.
6. Adding, editing or retiring one code leaves every other code's value as it was.
7. Unreadable positions alone never turn a code that would be accepted, but isn't stored, into a
   stored one.
8. No call panics.
9. A search for close codes or typing slips uses the index, unless the reading's unreadable
   positions are more than half the minimum distance. Even then, a lookup goes through all the codes
   at most once, and in a typed map once more.
10. Fixed text in codes, a mix of formats or a change of format doesn't make a search go through
    most of the map, as long as each format has enough positions that vary. Nor does fixed text that
    the codes share slow the filling of a typed map much more than that of any other.
11. A group of look-alikes can be added just when it doesn't have the unreadable mark, and the
    stored codes would still keep rule 1. The map then answers every call as if it had been made
    with that group. There's no way to force a group that's refused.
12. Adding a group leaves every entry's spelling, value and place in the order as they were, and
    whether it's retired. A group that's refused changes nothing.
13. A new map that's given a map's settings, its listed groups and its entries accepts every entry,
    and then answers every call as that map does.

## Other rules that a user would notice
- An unreadable position isn't a wrong symbol. So a smudged reading may get a list of candidates,
  with its own code among them, where another decoder would pick an entry.
- A retired code is protected as far as correction reaches, which is to the readings that it
  explains. A worse reading of it can be corrected to a live code.
- "The remaining candidates" are the codes that explain the reading, and those from which it has
  fewer than the minimum distance in wrong and unreadable positions together.
- A wrong symbol together with an unreadable position is still corrected when it singles out a code.
  At distance 3, with AAAAAA stored, the unstored CCCAAA read as ?CAAAA is corrected to AAAAAA.
- A symbol is one Unicode code point, and any but the mark may be in a code. Nothing is trimmed or
  normalized, so a combining accent is a symbol of its own. A hyphen takes a position like any other
  symbol, and case matters unless the two cases are declared as look-alikes.
- Look-alike groups that share a character become one group, even if one is added later.
- Adding a group that's empty, or whose characters are all alike already, succeeds and changes
  nothing. But the unreadable mark is refused even on its own, as it is when a map is made.
- The mark is the first reason given for refusing a group. If several pairs of codes would clash,
  the failure names the oldest code that a map with the group would have refused, and the code that
  its refusal would have named.
- A code is always reported as it was spelled when it was stored.
- Inserting a code again is refused, at a distance of 0. It doesn't replace the value.
- If several codes are equally near, the oldest is the one that a refusal names, and comes first
  among candidates.
- Unless the map is typed, a dropped or added character isn't corrected. The reading just has the
  wrong length.

In a typed map:
- The minimum distance is at least 3. If a smaller one is asked for, that's the reason that's given,
  whatever else is wrong with the settings.
- A code that would explain the same reading as a stored one has a refusal of its own, which names
  the oldest such code and says whether it's retired. The other refusals come first, and a swap
  still counts as two positions in them.
- Slips don't combine with each other or with wrong symbols.
- An unreadable mark may hide any one character, even an added one. With a mark, a typing slip alone
  never settles the answer, and nothing does if a second code explains the reading.
- A code that's one typing slip from the reading is reported and ranked as having one wrong symbol,
  unless it fits at the right length with none.
