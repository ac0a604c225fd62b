# codemap
This package is a map for fixed-length codes, such as labels that people type or scanners read. It
keeps every two codes a minimum distance apart, so that a misread code can be corrected to the only
entry it could be.

Add it to a Stet program with `stet add path/to/codemap local/codemap`, and use it like this:

```stet
import local/codemap { CodeMap }

fn main() {
  // Any two codes differ in at least 3 positions, so one wrong symbol can always be corrected.
  var bins = CodeMap<Text>.new(length: 6, min_distance: 3, look_alikes: ["0O", "1Il"])
  bins.insert("K70M1X", "bolts")
  bins.insert("K70R5W", "washers")

  // Prints "the code differs from K70M1X in only 2 positions".
  bins.insert("K7OM2Z", "hinges") catch refusal { Console.print("{refusal}") }

  // O counts as 0, ? is unreadable, and Y is wrong. Prints "bolts, corrected to K70M1X".
  match bins.lookup("K7OM?Y") {
    :exact(bin) => Console.print(bin.value)
    :corrected(bin) => Console.print("{bin.value}, corrected to {bin.code}")
    :retired(code) => Console.print("{code} is no longer in use")
    :candidates(choices) => Console.print("please check: {choices.map(choice => choice.code)}")
    :unknown | :wrong_length(_) => Console.print("please try again")
  }
}
```

demo/main.stet is a longer example, which you can run with `stet run demo/main.stet`.

## Calls
| Call | What it does |
|-|-|
| `CodeMap<T>.new(length, min_distance, look_alikes, unreadable, typed)` | Makes an empty map. Each text in `look_alikes` is a group of characters that count as the same, and groups that share a character become one. `unreadable` is the *mark* for an unreadable position, `'?'` by default. By default there are no groups, and the map isn't typed (see below). It fails unless the distance is from 1 to the length, or from 3 in a typed map, and the mark isn't a look-alike. |
| `insert(code, value)` | Stores a value. It fails with a `Refusal` if the code has the wrong length, has the mark, or is too close to a stored code, and then names the nearest one. |
| `refusal(code)` | Says why `insert` would fail, without inserting. |
| `lookup(reading)` | Works out which entry a typed or scanned code stands for. |
| `get(code)` | Returns a live code's value, which you can change in place. It corrects nothing. |
| `retire(code)` | Takes a live code out of use for good, and returns its value. The code still keeps others at a distance. It corrects nothing. |
| `insert_retired(code)` | Stores a code that's already retired. |
| `entries()` | Lists every code, oldest first. A retired one has no value. |
| `add_look_alikes(group)` | Adds a group of look-alikes, which counts in the stored codes too. It fails with a `GroupError` if the group has the mark, or would make two stored codes too alike, and then names the two. |
| `look_alikes()` | Lists the groups as they now stand, in the form that `new` takes. Each has at least two characters, with no repeats, in code point order, and the groups are in the order of their first characters. |
| `size` | Holds the number of live codes. |

## What a lookup returns
A code *explains* a reading of the right length whose wrong symbols number fewer than half the
minimum distance. Look-alikes and unreadable positions aren't wrong symbols. A reading of the right
length is *within reach* of a code if its wrong and unreadable positions together are fewer than the
minimum distance.

| Answer | When |
|-|-|
| `:exact` | The reading is a live code, apart from look-alikes. |
| `:corrected` | Just one code explains the reading, and it's live. If the reading has marks, it's also within reach of that code. |
| `:retired` | One of those two holds, except that the code is retired. |
| `:candidates` | The reading is too damaged to be sure. The list has each code, live or retired, that explains it or has it within reach, with the fewest wrong symbols first, and then the oldest. Have someone confirm it, even if there's only one. |
| `:unknown` | No code explains the reading or has it within reach. |
| `:wrong_length` | The reading has too many or too few characters, and no code explains it. |

### Codes that people type
A *typing slip* is two neighbors swapped, one character dropped, or any one character added. In a
map that's made with `typed: true`, a code also explains a reading that's one slip from it, apart
from look-alikes. So 213456, 12456 and 1233456 are all corrected to 123456. A slip is reported and
ranked as one wrong symbol, unless the reading fits the code as it is.

A mark may hide any one character, even an added one. If a reading has a mark, a slip alone never
settles the answer, and only makes its code a candidate.

A typed map also refuses a code as `:confusable` if both it and a stored code, live or retired,
would explain some reading with no mark, and names the oldest such code. With 123456 stored, it
refuses 234567, since 23456 could be either. So it holds fewer codes. Of all six-digit codes, tried
in a random order at distance 3, it took 3,554 where another map took 4,171.

## Saving and loading
Save a map's `look_alikes()` and all of its `entries()`, including the retired ones. To load it,
make a map with those groups and the same other settings, and store the entries in the same order:

```stet
import json { Json }
import local/codemap { CodeMap }

data SavedBin { code: Text, contents: Text? }
data SavedBins { look_alikes: List<Text>, bins: List<SavedBin> }

SavedBins is Json

fn save(bins: CodeMap<Text>) -> Text {
  json.encode(SavedBins {
    look_alikes: bins.look_alikes(),
    bins: bins.entries().map(bin => SavedBin { code: bin.code, contents: bin.value }),
  })
}

fn load(text: Str) -> CodeMap<Text> {
  saved = json.decode<SavedBins>(text)
  var bins = CodeMap<Text>.new(length: 6, min_distance: 3, look_alikes: saved.look_alikes)
  for bin in saved.bins {
    match bin.contents {
      some(contents) => bins.insert(bin.code, contents)
      none => bins.insert_retired(bin.code)
    }
  }

  bins
}

fn main() {
  var bins = CodeMap<Text>.new(length: 6, min_distance: 3)
  bins.insert("555AAA", "bolts")
  bins.add_look_alikes("5S")

  // Prints "the code is the same as 555AAA".
  var loaded = load(save(bins))
  loaded.insert("SSSAAA", "nuts") catch refusal { Console.print("{refusal}") }
}
```

## What to watch for
- **Too much damage can give a wrong entry,** even if the reading's own code is retired. So choose a
  distance of more than twice the wrong symbols that you expect. Unless the map is typed, a swap is
  two of them. Even a typed map doesn't allow for two slips, or a slip and a wrong symbol. A label
  that was never stored can be corrected to a stored one with fewer wrong symbols, if it also has
  marks.
- **Candidates and refusals give away stored codes.** Ten marks in a reading of 12 characters listed
  all 1,000 codes of a map. If codes are vouchers, those answers aren't for strangers.
- **Don't skip a code that's refused on loading,** since its label can then get another entry. A
  typed map may refuse some entries of one that wasn't typed. With 123456 loaded into it and 213450
  refused, 213450 read as 213456 is corrected to 123456.
- **Nothing warns you if you load a map without its groups.** It then accepts codes that look like
  stored ones, and can correct a reading to the wrong entry.
- **Declare the look-alikes that you can foresee when you make the map.** A later group is refused
  if it would make two stored codes too close or confusable, and retiring one doesn't help. That's
  likely in a large map whose codes use both characters: 20,000 random codes of 8 characters out of
  32, at distance 3, refused "5S". A group can't be taken away.
- **A symbol is one Unicode code point, and nothing is normalized.** If the groups "eé" and "aá" are
  written with combining accents, they share the accent, so e counts as a. Normalize groups, codes
  and readings yourself if they may have accents.

## What's proved
The claims are in codemap.stet and laws.stet. They cover the index too, and prove these things:
- Every two stored codes, live or retired, differ in at least the minimum distance, apart from
  look-alikes. No two of them explain the same reading, unless it has a mark.
- A code or a group is accepted exactly when it's well formed and keeps those rules. A refusal
  changes nothing, and its reason and the codes that it names are true.
- `lookup` answers just as "What a lookup returns" says, with the right values, counts and order.
- A reading that a code explains never gets another code's entry. It gets its own code's answer, or
  if it has marks, at worst a list with that code. It needs no list if its wrong and unreadable
  positions together are fewer than half the minimum distance. This doesn't protect a more damaged
  reading.
- Marks alone never turn a code that would be accepted, but isn't stored, into a stored one.
- No call forgets a code or brings a retired one back, and only editing or retiring a code changes
  its value. `get` and `entries` return what's stored.
- Two characters are alike just when a chain of groups links them, whether those were declared or
  added. A code that explained a reading still does after a group is added. A map that's made with
  the listed groups has the same characters alike.
- No call panics, though one can run out of memory.
- Every search uses the index, except perhaps a lookup whose marks are more than half the minimum
  distance. That scans all the codes at most once, or twice in a typed map. The proofs don't limit
  how many codes a search of the index compares.

The proofs are checked for maps of Int values, and assume that Stet's own libraries work as they
say. A program that imports the package proves again that it can't panic with its own types, which
takes about a minute at first.

These things are only tested:
- A map that gains a group gives the very same answers as one that was made with it. One that's
  saved and loaded accepts every entry, and gives the same answers as before.
- The messages are worded correctly, bad settings get the right reason, the right pair is named if a
  group makes several clash, and the listed groups are in order with no repeats.
- The index saves work. With random codes of a few shapes, a map 32 times as large takes at most 4
  times the work for a call. Searches stay small with fixed text anywhere, or with up to four
  formats.
- In a typed map, adding a group takes at most 1.25 times the work of filling it, and a lookup then
  takes at most 1.25 times what it did. Fixed text of 42 characters slows its filling at most 1.25
  times as much as an untyped map's, and a lookup with three marks there takes at most 4 times the
  work.

## Speed
The index splits each code into as many segments as the minimum distance, and compares only codes
that share one. It chooses the segments to suit the codes, and again each time that the map doubles
or new codes share them far more often. That one insert takes longer.

These times are for a million random codes, whose characters are out of 32 unless they're digits.
The typed maps have distance 3. For your own times, build bench/main.stet with `stet build`, and
give it a number of codes, followed by `slow` for the last three rows.

| Map | Filling | A lookup |
|-|-|-|
| Not typed, 8 to 12 characters, distance 3 to 5 | 4 to 13 s, at most 400 MB | 1 to 9 µs |
| Typed, 10 characters | 11 s, 600 MB | 3 to 7 µs |
| The same after a prefix of 42 characters | 16 s, 900 MB | 18 to 25 µs |
| Typed, 10 digits | 71 s | 4 to 32 µs |
| The same after that prefix | 77 s | 14 to 36 µs |

Each of those typed maps took 1 to 3 s to fill with 200,000 codes. Some things are slower:
- If marks touch about half the segments or more, a lookup compares every code, which took 7 to 15
  ms. A typed map does so again for slips, which took about 30 ms, or 60 to 80 ms with the prefix.
- With a small alphabet, or a distance that's large for the length, filling takes quadratic time.
  Trying 500,000 codes of 12 digits at distance 5 took 15 s, and 20,000 of 64 bits at distance 16
  took 8 s.
- Codes that all differ from one template in just a few places fill a map slowly. Trying 200,000
  codes of 40 zeros, each with 3 positions changed, took 6 s, or 60 s if typed. Codes that are
  chosen to share segments can make a search slow too.
- Fixed text of 42 characters, wherever it is, makes filling take up to about 1.7 times as long. In
  a typed map, an even mix of two formats with different long texts took about 2.5 times as long.
- In a typed map, the time of an insert or a lookup can grow as the square of the length, to about
  half a second at 10,000 characters.
- Adding a group takes about as long as filling the map did, and about twice the map's memory while
  it runs. A group that adds nothing returns at once.
