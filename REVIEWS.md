# Reviews

## 2027-01-09, at 2454b39: no bug found
Everything was tried through programs that import the package.

- **Answers.** 300,000 random calls on 2,000 maps matched a brute-force model written for this
  review, including messages, ties and the pair that a refused group names. The maps were typed or
  not, of lengths 1 to 33, and gained groups between inserts, retirements and lookups. Codes had
  NUL, spaces, emoji and combining accents, and the mark varied.
- **Importing.** README.md's three examples print what they say. Maps of optionals (a stored `none`
  stays live), `()`, NaN, texts and other maps work, and a program that has them all passes
  `stet release` under `must not panic`. A copy of a map doesn't share an added group, and a saved
  map loads again with its group.
- **Speed.** 20 kinds of code, such as serial numbers with check digits, dated, sorted, padded, UUID,
  DNA and 50 formats together, filled maps of up to 200,000 in at most 7 s, typed or not. Adding a
  group took about as long. 200 random mixes of 2 to 16 formats took at most 8 s each.
- **Extremes.** A million typed codes, readings that are all marks, codes of 10,000 characters, a
  reading of 20 MB and 40,000 groups gave no panic, and no call took over 10 s.

### For the owner to decide
These are gaps that README.md or NOTES.md names. Each was seen, at length 6 and distance 3 unless it
says otherwise.

1. **A group is often refused just where it's needed, and there's no way round.** With 55AAAA and
   SSBAAA stored, "5S" is refused, even once SSBAAA is retired. So 55AAAA read as SSAAAA goes on being
   corrected to SSBAAA while that's live. One such pair blocks the group for the whole map, and only
   the first pair is named. Of ten maps of random codes out of 32 characters, "5S" was refused by all
   with 1,000 codes of length 6, by 8 with 20,000 of length 8, and by 3 with 200,000 of length 10.
   This is the open question in NOTES.md.
2. **Loading a map without its added groups gives no warning, and no call lists them.** Store 555AAA,
   add "5S", and load the entries without the group. SSSAAA is now accepted, and 555AAA read as
   SS5AAA is corrected to it. A later load with the group refuses SSSAAA, whose label is printed.
3. **A call adds only one group, and rebuilds the index.** Making case not matter for 22 letters took
   24 s in a typed map of 200,000 codes of length 10, which had filled in 1 s.
4. **A long code with a small alphabet and a large distance fills slowly.** Trying 40,000 codes of 64
   bits at distance 16 took 10 s, and README.md says that the time is quadratic.

The ticket for typed maps already accepted these, though each gives a wrong entry with no warning:
- With AAAAAA retired and AAABBB live, AAAAAA read as AAAABB is corrected to the live code.
- With AAAAAA stored, the unstored CCCAAA read as ?CAAAA is corrected to it.
- In a typed map with 123456 and 213499, the first with a swap and a wrong symbol, 213496, is
  corrected to the second.
- If "eé" and "aá" are added with combining accents, baaa is exact for beee, in a map of length 4.
