# Reviews

## 2027-01-09, at 2454b39: no bug found
Everything was tried through programs that import the package.

- **Answers.** 300,000 random calls on 2,000 maps matched a brute-force model written for this
  review, including messages, ties and the pair that a refused group names. The maps were typed or
  not, of lengths 1 to 33, and gained groups between inserts, retirements and lookups. Codes had
  NUL, spaces, emoji and combining accents, and the mark varied.
- **Importing.** README.md's three examples print what they say. Maps of optionals (a stored `none`
  stays live), `()`, NaN, texts and other maps work, and a program that has them all passes
  `stet release` under `must not panic`. A copy of a map doesn't share an added group, and a saved
  map loads again with its group.
- **Speed.** 20 kinds of code, such as serial numbers with check digits, dated, sorted, padded, UUID,
  DNA and 50 formats together, filled maps of up to 200,000 in at most 7 s, typed or not. Adding a
  group took about as long. 200 random mixes of 2 to 16 formats took at most 8 s each.
- **Extremes.** A million typed codes, readings that are all marks, codes of 10,000 characters, a
  reading of 20 MB and 40,000 groups gave no panic, and no call took over 10 s.

### For the owner to decide
These are gaps that README.md or NOTES.md names. Each was seen, at length 6 and distance 3 unless it
says otherwise.

1. **A group is often refused just where it's needed, and there's no way round.** With 55AAAA and
   SSBAAA stored, "5S" is refused, even once SSBAAA is retired. So 55AAAA read as SSAAAA goes on being
   corrected to SSBAAA while that's live. One such pair blocks the group for the whole map, and only
   the first pair is named. Of ten maps of random codes out of 32 characters, "5S" was refused by all
   with 1,000 codes of length 6, by 8 with 20,000 of length 8, and by 3 with 200,000 of length 10.
   This is the open question in NOTES.md.
2. **Loading a map without its added groups gives no warning, and no call lists them.** Store 555AAA,
   add "5S", and load the entries without the group. SSSAAA is now accepted, and 555AAA read as
   SS5AAA is corrected to it. A later load with the group refuses SSSAAA, whose label is printed.
3. **A call adds only one group, and rebuilds the index.** Making case not matter for 22 letters took
   24 s in a typed map of 200,000 codes of length 10, which had filled in 1 s.
4. **A long code with a small alphabet and a large distance fills slowly.** Trying 40,000 codes of 64
   bits at distance 16 took 10 s, and README.md says that the time is quadratic.

The ticket for typed maps already accepted these, though each gives a wrong entry with no warning:
- With AAAAAA retired and AAABBB live, AAAAAA read as AAAABB is corrected to the live code.
- With AAAAAA stored, the unstored CCCAAA read as ?CAAAA is corrected to it.
- In a typed map with 123456 and 213499, the first with a swap and a wrong symbol, 213496, is
  corrected to the second.
- If "eé" and "aá" are added with combining accents, baaa is exact for beee, in a map of length 4.

## 2027-01-09, second review, at f8e08af: no bug found
This looked where the review above didn't, again through programs that import the package.

- **Other targets.** A package that wraps this one was built for Python, JavaScript and wasm. On
  each, 40,000 calls gave the answers of a brute-force model written for this review. They had
  lengths up to 65, distances above 16, characters that a sketch can't tell apart, U+FEFF, U+10FFFF,
  an emoji as the mark, and long codes built to have equal hashes.
- **Everyday callers.** Editing or retiring the entry that a lookup found stays quick in a large map.
  A map of maps of its own type works, as does an importer with its own index.stet. 20,000 inserts
  from tasks that share a map, with a group added among them, kept the distance.
- **Releases.** `stet release` passes for the package, for README.md's first example, and under
  `must not panic` for the demo and for a program that saves and loads a map. So do `stet prove deps`
  in an importer, and slow/import.sh.
- **Speed.** 19 more kinds of code, such as batches with a shared prefix, a varying part that moves,
  repeated text, skewed characters and timestamps, were tried with up to 400,000 codes. They filled
  in at most 4.5 s, or 34 s if typed. No lookup with one wrong, unreadable or dropped character took
  1 ms.

### For the owner to decide
README.md names or implies each of these. All are at distance 3, unless they say otherwise.

1. **A large typed map of digits is slow to fill, and fixed text makes it slower.** Trying a million
   random codes of 10 digits took 5 s untyped and 32 s typed. After "INV-2027-" it took 49 s typed,
   and after a URL of 42 characters 95 s, against 7 s untyped. Loading the map means filling it again.
   README.md says that prefixes "do little harm", and gives typed times only for 32 characters.
2. **Codes that differ from one template in just a few places are slow.** Trying 200,000 codes of 40
   zeros, each with 3 random positions changed, took 6 s, or 60 s typed, and stored under 75,000.
3. **A few marks can make one typed lookup take seconds.** With a million codes that are that URL and
   10 random characters, a reading that began with "???" took 1.8 s, against 27 ms untyped. All of
   its varying characters were readable.
4. **A reading of marks lists every code, with its value.** With 1,000 codes of length 12 at distance
   5, "??????????ZZ" got all 1,000 as candidates. A refusal's message also spells out a stored code.
   README.md doesn't warn against showing these to strangers, which matters if codes are vouchers.
5. **A map whose labels are printed can't simply become typed.** Of a full map's 4,183 six-digit
   codes, a typed map refused 1,677. If they're skipped, their labels can get other entries. With
   123456 loaded and 213450 refused, 213450 read as 213456 is corrected to 123456.

Two small things, which harm no answer:
- One message writes its numbers in two ways: "the code has 1,024 symbols, not 1025".
- A wrapper's `export fn` that fails with `SchemeError` doesn't build for Python, since that type is
  declared in a private module. One that fails with `Refusal` does.
