# codemap
A map of fixed-length codes that keeps every pair a minimum distance apart, so that a misread code
can be corrected to the only entry it could be. Use it for labels that people type or scanners read.

Add it to a Stet program with `stet add path/to/codemap local/codemap`, and then:

```stet
import local/codemap { CodeMap }

fn main() {
  // Any two codes differ in at least 3 positions, so one wrong symbol can always be corrected.
  var bins = CodeMap<Text>.new(length: 6, min_distance: 3, look_alikes: ["0O", "1Il"])
  bins.insert("K70M1X", "bolts")
  bins.insert("K70R5W", "washers")

  // Prints "the code differs from K70M1X in only 2 positions".
  bins.insert("K7OM2Z", "hinges") catch refusal { Console.print("{refusal}") }

  // O counts as 0, ? is unreadable, and Y is wrong. Prints "bolts, corrected to K70M1X".
  match bins.lookup("K7OM?Y") {
    :exact(bin) => Console.print(bin.value)
    :corrected(bin) => Console.print("{bin.value}, corrected to {bin.code}")
    :retired(code) => Console.print("{code} is no longer in use")
    :candidates(choices) => Console.print("please check: {choices.map(choice => choice.code)}")
    :unknown | :wrong_length(_) => Console.print("please try again")
  }
}
```

demo/main.stet is a longer example. Build it with `stet build demo/main.stet -o tmp/demo`.

## Codes that people type
People also swap two neighbors, drop a character or type one too many. A *typed map* puts any one
such *typing slip* right:

```stet
import local/codemap { CodeMap }

fn main() {
  var orders = CodeMap<Text>.new(length: 6, min_distance: 3, typed: true)
  orders.insert("123456", "a kettle")

  // 23456 could be either. Prints "a typing slip could confuse the code with 123456".
  orders.insert("234567", "a toaster") catch refusal { Console.print("{refusal}") }

  // Prints "a kettle, corrected to 123456" three times.
  for reading in ["213456", "12456", "1233456"] {
    if orders.lookup(reading) is :corrected(order) {
      Console.print("{order.value}, corrected to {order.code}")
    }
  }
}
```

A typed map holds somewhat fewer codes, since it refuses any that a slip could confuse with a stored
one. Trying every six-digit code in a random order at distance 3, it took 3,554 where another map
took 4,171. Two slips, or a slip and a wrong symbol, can still reach a wrong entry.

## Adding look-alikes later
If you find out which characters get mixed up after the labels are printed, add them to the map:

```stet
import local/codemap { CodeMap }

fn main() {
  var bins = CodeMap<Text>.new(length: 6, min_distance: 3)
  bins.insert("K5B8M2", "bolts")
  bins.insert("K5B7XZ", "nuts")

  // Prints "bolts, labeled K5B8M2".
  bins.add_look_alikes("5S")
  if bins.lookup("KSB8M2") is :exact(bin) { Console.print("{bin.value}, labeled {bin.code}") }

  // Prints "the group would make K5B8M2 and K5B7XZ differ in only 2 positions".
  bins.add_look_alikes("2Z") catch problem { Console.print("{problem}") }
}
```

**A group is refused if it would leave two stored codes too alike,** and then nothing changes.
Retiring one of them doesn't help, since it keeps its distance. This is likely in a large map whose
codes use both characters: 20,000 random codes of 8 characters out of 32, at distance 3, refused
"5S". So declare the look-alikes that you can foresee when you make the map. A group can't be taken
away.

## Saving and loading
Save a map's `look_alikes()` and all of its `entries()`, including the retired ones. To load it,
make a map with those groups and the same other settings, and store the entries in the same order:

```stet
import json { Json }
import local/codemap { CodeMap }

data SavedBin { code: Text, contents: Text? }
data SavedBins { look_alikes: List<Text>, bins: List<SavedBin> }

SavedBins is Json

fn save(bins: CodeMap<Text>) -> Text {
  json.encode(SavedBins {
    look_alikes: bins.look_alikes(),
    bins: bins.entries().map(bin => SavedBin { code: bin.code, contents: bin.value }),
  })
}

fn load(text: Str) -> CodeMap<Text> {
  saved = json.decode<SavedBins>(text)
  var bins = CodeMap<Text>.new(length: 6, min_distance: 3, look_alikes: saved.look_alikes)
  for bin in saved.bins {
    match bin.contents {
      some(contents) => bins.insert(bin.code, contents)
      none => bins.insert_retired(bin.code)
    }
  }

  bins
}

fn main() {
  var bins = CodeMap<Text>.new(length: 6, min_distance: 3)
  bins.insert("555AAA", "bolts")
  bins.add_look_alikes("5S")

  // Prints "the code is the same as 555AAA".
  var loaded = load(save(bins))
  loaded.insert("SSSAAA", "nuts") catch refusal { Console.print("{refusal}") }
}
```

**Nothing warns you if you load a map without its groups.** It then accepts codes that look like
stored ones, and can correct a reading to the wrong entry. A typed map may refuse some of the
entries of one that wasn't typed.

## Calls
| Call | What it does |
|-|-|
| `CodeMap<T>.new(length, min_distance, look_alikes, unreadable, typed)` | Makes an empty map. Each text in `look_alikes` lists characters that count as the same, and there are none by default. `unreadable` is the character that marks an unreadable position, `'?'` by default. `typed` makes a typed map, and is off by default. It fails unless the distance is from 1 to the length, or from 3 in a typed map, and the mark isn't a look-alike. |
| `insert(code, value)` | Stores a value. It fails with a `Refusal` if the code has the wrong length, has the mark, or is too close to a stored code, and then names the nearest one. Failing those, a typed map refuses a code as `:confusable` if some reading with no unreadable position would be explained (see below) by both it and a stored code, live or retired, and names the oldest such code. |
| `refusal(code)` | Says why `insert` would fail, without inserting. |
| `lookup(reading)` | Works out which entry a typed or scanned code stands for. |
| `get(code)` | Returns a live code's value, which you can change in place. It corrects nothing. |
| `retire(code)` | Takes a live code out of use for good, and returns its value. It corrects nothing. |
| `entries()` | Lists every code, oldest first. A retired one has no value. |
| `insert_retired(code)` | Stores a code that's already retired. |
| `add_look_alikes(group)` | Makes the group's characters count as the same from now on, in the stored codes too. It joins any earlier groups that it shares a character with. It fails with a `GroupError` if the group has the mark, or if two stored codes, live or retired, would be `:too_close` or, in a typed map, `:confusable`, and then names the two. |
| `look_alikes()` | Lists the groups as they now stand, declared or added, in the form that `new` takes. Groups that have joined are listed as one. Each has at least two characters, with no repeats, in code point order, and the groups are in the order of their first characters. |
| `size` | The number of live codes. |

A symbol is one Unicode code point, and nothing is normalized. **A combining accent is a symbol of
its own,** so it joins look-alike groups that share it. If "eé" and "aá" are written with combining
accents, e counts as a. Normalize groups, codes and readings yourself if they may have accents.

## What a lookup returns
A reading is a *slight misreading* of a code if its wrong symbols number fewer than half the minimum
distance. Look-alikes and unreadable positions aren't wrong symbols. It's *near* a code if it's a
slight misreading of it, or if its wrong and unreadable positions together are fewer than the
minimum distance.

| Answer | When |
|-|-|
| `:exact` | The reading is a live code, apart from look-alikes. |
| `:corrected` | It's a slight misreading of just one code, which is live, and its wrong and unreadable positions together are fewer than the minimum distance. |
| `:retired` | Either of those, but the code is retired. |
| `:candidates` | It's near some codes, but too damaged to be sure. The best fit comes first, and retired codes are listed too. Have someone confirm it, even if there's only one. |
| `:unknown` | It's near no code. |
| `:wrong_length` | It has too many or too few characters. |

A code *explains* a slight misreading of it. In a typed map, it also explains a reading that's one
typing slip from it, apart from look-alikes. A mark may hide any one character, even an added one.
A reading that no typing slip explains gets the answer above. Otherwise:
- With no unreadable position, it's `:corrected` to its code, or is `:retired`.
- With one, a slip alone never settles the answer. It's only `:corrected` or `:retired` if the table
  says so and no other code explains it. If not, the `:candidates` are the codes that it's near and
  those that explain it, even if it has the wrong length.
- A slip is reported and ranked as one wrong symbol, unless the reading fits the code as it is.

A reading with more wrong symbols than are allowed for can look just like a slight misreading of
another code, and is then corrected to it. So choose a distance of more than twice the wrong symbols
that you expect. Unless the map is typed, a swap is two of them. A label that was never stored can
be corrected to a stored one with fewer wrong symbols, if it also has unreadable positions.

## What's proved
*Slight misreading*, *near* and *explains* are defined in the section above.

About storing codes:
- Every two stored codes, live or retired, differ in at least the chosen number of positions.
  Look-alikes don't count as a difference.
- In a typed map, no two of them explain the same reading, unless it has an unreadable position.
- A code is accepted exactly when it has the right length, has no mark, and would keep those rules.
  A refused code changes nothing. The refusal gives the true reason. If the code is too close, it
  names the nearest stored code, and if it's confusable, the oldest that it could be confused with.
- Two characters count as the same just when they're in one look-alike group, or in groups that are
  linked by shared characters. So separate groups stay separate.
- No call forgets a code or brings a retired one back, and inserting or retiring one code leaves the
  others' values alone. `get` and `entries` return what's stored, and an edit made through `get`
  changes just that code's value.

About lookups:
- A slight misreading with no unreadable position always gets its own entry, or `:retired` if its
  code is retired. So does a reading whose wrong and unreadable positions together are fewer than
  half the minimum distance.
- In a typed map, so does a reading with one typing slip and no unreadable position.
- However many positions are unreadable, a reading that a code explains never gets another code's
  entry. At worst, it gets a list of candidates that has its own code.
- The answer is `:exact`, `:corrected` or `:retired` exactly when just one code explains the reading.
  A reading with unreadable positions also has to be a slight misreading of that code, with fewer
  than the minimum distance in wrong and unreadable positions together.
- Otherwise, the candidates are just the stored codes that the reading is near or that explain it,
  each once and with its own value. The fewest wrong symbols come first, and then the oldest code.
  If there are none, the answer is `:unknown`, or `:wrong_length` if the length is wrong.
- The counts of wrong symbols in every answer are right.
- A code that was never stored, but would be accepted, isn't taken for a stored one however much of
  it is unreadable, as long as the rest is read correctly.

None of this protects a reading that's too damaged for its own code to explain it. That can be
corrected to another entry, even if its own code is retired.

About adding look-alikes:
- A group is accepted exactly when it has no mark, and wouldn't make two stored codes too close or,
  in a typed map, confusable. The failure gives a true reason. Unless that's the mark, it names two
  such codes, and says whether they're retired.
- The map then has the look-alikes of one that was made with the group, and keeps its other
  settings. So all that's proved here holds with the group, for old codes as well as new ones.
- Every entry keeps its spelling, its value, its place in the order and whether it's retired. A
  group that's refused, or whose characters are all alike already, changes nothing.
- If a code explained a reading before, the reading still gets that code's entry, or `:retired`. If
  it has unreadable positions, it may get a list of candidates that has the code instead.

About listing look-alikes:
- Each listed group has at least two characters, and just those that are like its first. Every
  character that's like another is in one. A map that's made with the list has the very same
  characters alike.

About how calls run:
- No call panics, though one can run out of memory.
- Every search uses the index (see Speed), except perhaps a lookup whose unreadable positions are
  more than half the minimum distance. That doesn't limit how many codes a search compares.
- A lookup scans all the codes at most once, or twice in a typed map.

The proofs cover the index too, and are checked for maps of Int values. A program that imports the
package proves again that it can't panic with its own types, which takes about a minute at first.
The proofs assume that Stet's own libraries, such as its lists, maps and sorts, work as they say.

These are only tested:
- That the index saves work. With random codes of four shapes, a map 32 times as large may take at
  most 4 times the work to insert, get, retire or look up a code. The same goes for filling a typed
  map of one shape, and looking up slips in it. Other tests check that a search has few codes to
  compare when they have fixed text anywhere, or come in up to four formats, mixed or in turn. Codes
  that are chosen to share segments can still make a search slow.
- That a map with an added group gives the very same answers as one that was made with it. This is
  compared on every code and reading in small maps, and with a plain model.
- That adding a group to a typed map takes at most 1.25 times the work of filling it, and that a
  lookup then takes at most 1.25 times the work that it did before.
- That a map that's saved and loaded accepts every entry and gives the same answers. This is
  compared with a plain model that's never saved. So are the order of the listed groups and their
  characters, and that none is repeated.
- That 42 characters of fixed text, anywhere in the codes, slow the filling of a typed map at most
  1.25 times as much as that of an untyped one, going by the work that's done.
- That with three marks in a long prefix, a typed lookup takes at most 4 times the work of an
  untyped one.
- The wording of messages, which reason is given for bad settings, and which pair is named if a
  group would make several clash.

## Speed
The index splits each code into as many segments as the minimum distance. Two codes that are too
close have to share a segment, so only codes that do are compared. The segments are chosen to suit
the stored codes, so that prefixes, suffixes, hyphens and a mix of formats do little harm. They're
chosen again each time that the map doubles, or when new codes begin to share them far more often.
That one insert takes longer.

With a million random codes of 8 to 12 varying characters out of 32, at distances of 3 to 5, filling
the map took 4 to 13 s and at most 400 MB, and a lookup took 1 to 9 µs. If unreadable positions
touch about half the segments or more, the lookup compares every code, which took 7 to 15 ms. To
time your machine, build bench/main.stet in the same way as the demo, and give it a number of codes.

The index helps less when a segment has few possible values, as with a small alphabet or a distance
that's large for the length. Filling a large map then takes quadratic time. Trying 500,000 random
codes of 12 digits at distance 5 took 15 s, and 20,000 of 64 bits at distance 16 took 8 s.

A typed map searches the index once for each position where a slip could be, and keeps a hash of
each code with each character dropped. An insert skips nearly all of that for fixed text. These are
typed maps of random codes at distance 3, with and without a prefix of 42 characters:

| Codes | Filling 200,000 | Filling a million | A lookup among a million |
|-|-|-|-|
| 10 characters out of 32 | 1.2 s | 11 s | 3 to 7 µs |
| The same after the prefix | 1.7 s | 16 s | 18 to 25 µs |
| 10 digits | 1.9 s | 71 s | 4 to 32 µs |
| The same after the prefix | 2.8 s | 77 s | 14 to 36 µs |

To time the last three, give the benchmark `slow` after the number of codes.

A million of the first kind took 600 MB, or 900 MB with the prefix. A lookup that has to compare
every code does so once more for slips, which took about 30 ms, or 60 to 80 ms with the prefix. The
time of an insert or a lookup can grow as the square of the length, to about half a second at 10,000
characters.

Fixed text of that size, wherever it is, made a typed map take up to about 1.7 times as long to
fill, much as it does any other map. A few odd codes do no harm. An even mix of two formats with
different long texts took about 2.5 times as long, since the map only learns the text of the usual
one.

Adding a group builds a second index beside the first, so it takes about as long as filling the map
did, and about twice the map's memory while it runs. For the first of those typed maps, that was
1.2 s for 200,000 codes, and 10 s and 1.1 GB for a million. Other calls are then as quick as in a
map that was made with the group. A group that adds nothing returns at once.
