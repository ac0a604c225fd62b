# Notes

## Open questions about the spec
None.

## Rules that must always hold
README.md defines a *typing slip*, and what it means for a code to *explain* a reading.

1. Every two stored codes, live or retired, differ in at least the chosen number of positions, apart
   from look-alikes. No two of them explain the same reading, unless it has an unreadable position.
2. A well-formed code, or a group of look-alikes without the unreadable mark, is accepted just when
   the map would still keep rule 1. One that's refused changes nothing, and can't be forced.
3. A reading that a code explains never gets another code's entry. It gets its own, or is reported
   as retired if its code is. With unreadable positions, at worst it gets candidates that include
   its own code.
4. Unreadable positions alone never turn a code that would be accepted, but isn't stored, into a
   stored one.
5. Every code keeps its spelling and its place in the order, and a retired one stays retired. Only
   editing or retiring a code changes its value.
6. A map's answers depend only on its settings, its look-alikes and its entries. So a map that gains
   a group answers as if it had been made with it, and a new map that's given a map's settings,
   listed groups and entries accepts them all, and answers as that map does.
7. No call panics.
8. A search for close codes or typing slips uses the index, unless the reading's unreadable
   positions are more than half the minimum distance. Even then, a lookup goes through all the codes
   at most once, and in a typed map once more.
9. Fixed text in codes, a mix of formats or a change of format doesn't make a search go through most
   of the map, as long as each format has enough positions that vary. Nor does fixed text that the
   codes share slow the filling of a typed map much more than that of any other.

## Other rules that a user would notice
- Any character but the mark may be in a code, and nothing is trimmed. A hyphen or a space takes a
  position, and case matters unless the two cases are declared as look-alikes.
- A code is always reported as it was spelled when it was stored.
- Inserting a code again is refused, at a distance of 0. It doesn't replace the value.
- If several codes are equally near, a refusal names the oldest.
- A swap counts as two positions in the distance between codes, even in a typed map.
- If several settings are bad, the reason that's given is the first of these: a typed map's distance
  is below 3, the distance is out of range, or the mark is a look-alike.
- Adding a group that's empty, or whose characters are all alike already, succeeds and changes
  nothing. But the unreadable mark is refused even on its own, as it is when a map is made.
- The mark is the first reason given for refusing a group. If several pairs of codes would clash,
  the failure names the oldest code that a map with the group would have refused, and the code that
  its refusal would have named.
