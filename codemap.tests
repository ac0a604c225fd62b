// Examples of each call, by topic. Those in tests/ compare whole maps with plain models.
import ./tests/helpers { reloaded }

// ---- Helpers ----

fn parts() -> CodeMap<Text> {
  var map = CodeMap<Text>.new(length: 6, min_distance: 3)
  map.insert("AAAAAA", "bolt")
  map.insert("AAABBB", "nut")
  map
}

fn bolts() -> CodeMap<Text> {
  var map = CodeMap<Text>.new(length: 6, min_distance: 3)
  map.insert("K5B8M2", "bolts")
  map
}

fn typed_map(codes: [Str], min_distance: Size = 3) -> CodeMap<Int> {
  var map = CodeMap<Int>.new(codes[0].size, min_distance, typed: true)
  for number, code in codes { map.insert(code, number + 1) }
  map
}

// Writes a lookup's result on one line, with each code's count of wrong symbols in brackets.
fn described<T: Owned + Shown>(found: Lookup<T>) -> Text {
  match found {
    :exact(entry) => "exact {entry.code}={entry.value} [{entry.wrong}]"
    :corrected(entry) => "corrected {entry.code}={entry.value} [{entry.wrong}]"
    :retired(code) => "retired {code}"
    :candidates(codes) => codes.map(described_candidate).join(" or ")
    :unknown => "unknown"
    :wrong_length(lengths) => "{lengths}"
  }
}

fn described_candidate<T: Owned + Shown>(candidate: Candidate<T>) -> Text {
  value = candidate.value else return "retired {candidate.code} [{candidate.wrong}]"
  "{candidate.code}={value} [{candidate.wrong}]"
}

fn refusal_text<T: Owned>(map: CodeMap<T>, code: Str) -> Text? {
  map.refusal(code).map(why => "{why}")
}

fn settings_problem(min_distance: Size, look_alikes: [Str], typed: Bool = false) -> Text? {
  _ = CodeMap<Int>.new(4, min_distance, look_alikes, typed: typed) catch problem {
    return "{problem}"
  }

  none
}

fn group_problem<T: Owned>(edit map: CodeMap<T>, group: Str) -> Text? {
  map.add_look_alikes(group) catch problem { return "{problem}" }
  none
}

// ---- Settings ----

test "the minimum distance has to fit in a code" {
  expect CodeMap<Int>.new(4, each(0, 5)) fails :distance_out_of_range
  expect CodeMap<Int>.new(0, 0) fails :distance_out_of_range
  expect CodeMap<Int>.new(4, each(1, 4)).size == 0
}

test "a typed map needs a distance of at least 3" {
  expect CodeMap<Int>.new(8, each(0, 1, 2), typed: true) fails :distance_too_small_for_typing
  expect CodeMap<Int>.new(8, each(3, 8), typed: true) succeeds
  expect CodeMap<Int>.new(2, 3, typed: true) fails :distance_out_of_range
  expect settings_problem(2, [], typed: true)
    == "a typed map needs a minimum distance of at least 3, since a swap changes 2 positions"
}

test "the mark can't be a look-alike" {
  expect CodeMap<Int>.new(4, 3, look_alikes: ["0O", "7?"]) fails :mark_is_look_alike
  expect CodeMap<Int>.new(4, 3, look_alikes: ["7?"], unreadable: '_') succeeds
}

test "bad settings say what's wrong" {
  expect settings_problem(5, []) == "the minimum distance has to be from 1 to the length of a code"
  expect settings_problem(3, ["7?"]) == "the mark for an unreadable position can't be a look-alike"
}

test "of several bad settings, the distance is the reason that's given" {
  expect CodeMap<Int>.new(1, 2, ["7?"], typed: true) fails :distance_too_small_for_typing
  expect CodeMap<Int>.new(4, 5, ["7?"]) fails :distance_out_of_range
}

test "another mark frees the question mark for use in codes" {
  var map = CodeMap<Int>.new(length: 3, min_distance: 3, unreadable: '_')
  map.insert("A??", 1)
  expect described(map.lookup("A??")) == "exact A??=1 [0]"
  expect described(map.lookup("_??")) == "corrected A??=1 [0]"
}

// ---- Storing and getting codes ----

test "a code is accepted at the minimum distance, and refused below it" {
  var map = parts()
  expect map.insert("CCAAAA", "pin") fails :too_close(Neighbor { code: "AAAAAA", distance: 2, .. })
  expect map.insert("AAAAAA", "pin") fails :too_close(Neighbor { code: "AAAAAA", distance: 0, .. })
  expect map.size == 2 and map.get("AAAAAA") == "bolt" and map.get("CCAAAA") is none
  map.insert("CCCAAA", "pin")
  expect map.size == 3 and map.get("CCCAAA") == "pin"
}

test "a refusal names the nearest code, or the oldest of the nearest" {
  expect parts().refusal("AAAABB") is :too_close(Neighbor { code: "AAABBB", distance: 1, .. })
  expect parts().refusal("AAAABC") is :too_close(Neighbor { code: "AAAAAA", distance: 2, .. })
}

test "length is counted in characters" {
  var map = CodeMap<Int>.new(length: 2, min_distance: 2)
  map.insert("é字", 1)
  expect map.insert("é", 2) fails :wrong_length(WrongLength { expected: 2, found: 1 })
  expect map.insert("e字", 2) fails :too_close(Neighbor { code: "é字", distance: 1, .. })
}

test "a code with an unreadable position can't be stored, and isn't a pattern for get" {
  var map = parts()
  expect map.insert("CCCCC?", "pin") fails :unreadable
  expect refusal_text(map, "CCCCC?") == "the code has a position that's marked as unreadable"
  expect map.get("AAAAA?") is none
}

test "a refusal says what's wrong" {
  expect refusal_text(parts(), "A") == "the code has 1 symbol, not 6"
  expect refusal_text(parts(), "AAABBB") == "the code is the same as AAABBB"
  expect refusal_text(parts(), "CAABBB") == "the code differs from AAABBB in only 1 position"
}

test "a message writes each large number with commas" {
  var map = CodeMap<Int>.new(length: 1025, min_distance: 1025)
  expect refusal_text(map, "A".repeat(1024)) == "the code has 1,024 symbols, not 1,025"
  expect described(map.lookup("A")) == "the code has 1 symbol, not 1,025"

  map.insert("A".repeat(1025), 1)
  expect refusal_text(map, "A".pad_end(1025, 'B')) is some(text)
    and text.ends_with("in only 1,024 positions")
}

test "get finds only the very code, and can change its value" {
  var map = parts()
  expect map.get("AAAAAA") == "bolt" and map.get("AAABBB") == "nut"
  expect map.get(each("AAAAAB", "AAAAA", "AAAAAAA", "")) is none
  if edit map.get("AAABBB") is some(name) { name.add("s") }
  expect map.get("AAABBB") == "nuts"
}

test "a code whose value is none is live" {
  var map = CodeMap<Int?>.new(length: 6, min_distance: 3)
  map.insert("AAAAAA", none)
  expect map.size == 1
  expect map.lookup("AAAAAA") is :exact(found) and found.value is none
  expect map.lookup("AAAAAB") is :corrected(found) and found.code == "AAAAAA"

  expect map.retire("AAAAAA") is some(none)
  expect map.size == 0 and map.lookup("AAAAAA") is :retired("AAAAAA")
}

test "a copy of a map shares nothing with the original" {
  var original = typed_map(["512346"])
  var changed = copy original
  changed.add_look_alikes("5S")
  expect changed.retire("S12346") == 1
  changed.insert("987987", 2)
  expect described(changed.lookup("S12346")) == "retired 512346"

  expect original.size == 1 and original.entries().size == 1 and original.look_alikes().is_empty()
  expect described(original.lookup("S12346")) == "corrected 512346=1 [1]"
  expect original.insert("987987", 2) succeeds
}

// ---- Lookups ----

fn look_up_part(reading: Str) -> Text { described(parts().lookup(reading)) }

test look_up_part {
  "AAAAAA"  => "exact AAAAAA=bolt [0]"
  "AAAAAB"  => "corrected AAAAAA=bolt [1]"
  "AAAABB"  => "corrected AAABBB=nut [1]"
  "XAABBB"  => "corrected AAABBB=nut [1]"
  "XXAAAA"  => "AAAAAA=bolt [2]"
  "AAAABC"  => "AAAAAA=bolt [2] or AAABBB=nut [2]"
  "?AA?AA"  => "corrected AAAAAA=bolt [0]"
  "?XABBB"  => "corrected AAABBB=nut [1]"
  "???BBB"  => "AAABBB=nut [0]"
  "AAA??B"  => "AAABBB=nut [0] or AAAAAA=bolt [1]"
  "??????"  => "AAAAAA=bolt [0] or AAABBB=nut [0]"
  "?XXAAA"  => "unknown"
  "XXXAAA"  => "unknown"
  "AAAAAAA" => "the code has 7 symbols, not 6"
  ""        => "the code has 0 symbols, not 6"
}

test "a reading that's halfway between two codes isn't corrected to either" {
  var map = CodeMap<Int>.new(length: 4, min_distance: 4)
  map.insert("AAAA", 1)
  map.insert("BBBB", 2)
  expect described(map.lookup("AABB")) == "AAAA=1 [2] or BBBB=2 [2]"
  expect described(map.lookup("BBAC")) == "BBBB=2 [2] or AAAA=1 [3]"
}

test "a lone code is corrected to only while the damage is less than the distance" {
  length = 40
  min_distance = each(1, 2, 3, 8, 15, 30, 40)
  var map = CodeMap<Int>.new(length, min_distance)
  map.insert("A".repeat(length), 1)
  for unread in 1..=length {
    for wrong in 0..=length - unread {
      found = map.lookup("?".repeat(unread) + "X".repeat(wrong).pad_end(length - unread, 'A'))
      match (2 * wrong < min_distance, wrong + unread < min_distance) {
        (true, true) => expect found is :corrected(_)
        (true, false) | (false, true) => expect found is :candidates([_])
        (false, false) => expect found is :unknown
      }
    }
  }
}

test "case matters, and a space isn't trimmed" {
  var map = CodeMap<Int>.new(length: 6, min_distance: 3)
  map.insert("K70M1X", 1)
  expect described(map.lookup("k70M1X")) == "corrected K70M1X=1 [1]"
  expect map.lookup("k70m1x") is :unknown
  expect map.lookup("K70M1X ") is :wrong_length(WrongLength { expected: 6, found: 7 })

  typed = typed_map(["K70M1X"])
  expect described(typed.lookup("K70M1X ")) == "corrected K70M1X=1 [1]"
  expect typed.get("K70M1X ") is none
}

test "an empty map knows no reading" {
  expect CodeMap<Int>.new(length: 2, min_distance: 1).lookup("AB") is :unknown
}

// ---- Retiring ----

test "retire hands back the value once, and only for the very code" {
  var map = parts()
  expect map.retire(each("AAAAAB", "AAAAA?", "AAAAA")) is none and map.size == 2
  expect map.retire("AAAAAA") == "bolt"
  expect map.retire("AAAAAA") is none
  expect map.size == 1 and map.get("AAAAAA") is none and map.get("AAABBB") == "nut"
}

test "a retired code can't be used again, and keeps others away" {
  var map = parts()
  _ = map.retire("AAAAAA")
  expect refusal_text(map, "AAAAAA") == "the code is the same as the retired code AAAAAA"
  expect map.insert("CCAAAA", "pin") fails :too_close(Neighbor {
    code: "AAAAAA",
    distance: 2,
    is_retired: true,
  })
}

test "a reading of a retired code isn't corrected into the live one beside it" {
  var map = parts()
  _ = map.retire("AAAAAA")
  expect described(map.lookup(each("AAAAAA", "AAAAAB", "?AAAAA"))) == "retired AAAAAA"

  // With one wrong symbol and two smudges, all that's left of it fits the live code.
  expect described(map.lookup("AAA??B")) == "AAABBB=nut [0] or retired AAAAAA [1]"
}

test "a code that starts out retired has to keep its distance too" {
  var map = parts()
  expect map.insert_retired("CAABBB") fails :too_close(Neighbor { code: "AAABBB", .. })
  expect map.entries().size == 2
}

// ---- Look-alikes that are declared with the map ----

test "look-alikes add no distance between codes" {
  var map = CodeMap<Int>.new(length: 4, min_distance: 3, look_alikes: ["0O", "1Il"])
  map.insert("O1AA", 1)
  expect map.insert("0lAA", 2) fails :too_close(Neighbor { code: "O1AA", distance: 0, .. })
  expect map.insert("0IBB", 2) fails :too_close(Neighbor { code: "O1AA", distance: 2, .. })
  expect map.insert("I0BA", 2) succeeds
}

test "a look-alike isn't a wrong symbol, and the code comes back as it was stored" {
  var map = CodeMap<Int>.new(length: 4, min_distance: 3, look_alikes: ["0OО", "1Il"])
  map.insert("O1AA", 1)
  expect map.get("0lAA") == 1
  expect described(map.lookup("ОIAA")) == "exact O1AA=1 [0]"  // This has a Cyrillic O.
  expect described(map.lookup("0lAX")) == "corrected O1AA=1 [1]"
}

test "a combining accent is a symbol of its own, so it joins the groups that share it" {
  var map = CodeMap<Int>.new(length: 4, min_distance: 3, look_alikes: ["ee\u{301}", "aa\u{301}"])
  expect map.look_alikes() == ["ae\u{301}"]

  map.insert("beee", 1)
  expect described(map.lookup("baaa")) == "exact beee=1 [0]"
  expect map.insert("be\u{301}ee", 2) fails :wrong_length(WrongLength { expected: 4, found: 5 })
}

// ---- Look-alikes that are added later ----

test "an added group counts in the codes that are already stored" {
  var map = bolts()
  expect described(map.lookup("KSB8M2")) == "corrected K5B8M2=bolts [1]"
  expect map.get("KSB8M2") is none
  expect described(map.lookup("KS88M2")) == "K5B8M2=bolts [2]"

  map.add_look_alikes("5S")
  expect described(map.lookup("KSB8M2")) == "exact K5B8M2=bolts [0]"
  expect map.get("KSB8M2") == "bolts"
  expect described(map.lookup("KS88M2")) == "corrected K5B8M2=bolts [1]"

  map.add_look_alikes("8B")
  expect described(map.lookup("KS88M2")) == "exact K5B8M2=bolts [0]"
}

test "an added group counts in new codes" {
  var map = bolts()
  expect map.refusal("KSB8XY") is none

  map.add_look_alikes("5S")
  expect map.insert("KSB8XY", "pins") fails :too_close(Neighbor { code: "K5B8M2", distance: 2, .. })
  expect map.insert("KSB8M2", "pins") fails :too_close(Neighbor { code: "K5B8M2", distance: 0, .. })
  map.insert("WSTX4N", "nuts")
  expect described(map.lookup("W5TX4N")) == "exact WSTX4N=nuts [0]"
}

test "an added group joins the earlier ones that it shares a character with" {
  var map = CodeMap<Int>.new(length: 6, min_distance: 3, look_alikes: ["0O"])
  map.insert("K0DM0X", 1)

  map.add_look_alikes("OQ")
  expect described(map.lookup("KQDMQX")) == "exact K0DM0X=1 [0]"
  expect described(map.lookup("KQQMQX")) == "corrected K0DM0X=1 [1]"

  map.add_look_alikes("DQ")
  expect described(map.lookup(each("KQQMQX", "KD0MOX"))) == "exact K0DM0X=1 [0]"
}

test "adding a group keeps each entry, and counts in retired codes and in retiring" {
  var map = bolts()
  map.insert("W7TX4N", "nuts")
  _ = map.retire("K5B8M2")

  map.add_look_alikes("5S")
  map.add_look_alikes("8B")
  expect described(map.lookup("KS8BM2")) == "retired K5B8M2"
  expect map.entries().map(entry => entry.code) == ["K5B8M2", "W7TX4N"]
  expect map.entries()[0].value is none and map.entries()[1].value == "nuts" and map.size == 1

  map.add_look_alikes("7T")
  expect map.retire("WT7X4N") == "nuts"
}

test "a group with the mark is refused, and one that adds nothing is accepted" {
  var map = bolts()
  expect map.add_look_alikes(each("5S?", "?")) fails :mark_is_look_alike
  expect group_problem(edit map, "5S?") == settings_problem(3, ["5S?"])
  for group in ["", "5", "SS"] { map.add_look_alikes(group) }
  expect described(map.lookup("KSB8M2")) == "corrected K5B8M2=bolts [1]"

  map.add_look_alikes("5S")
  map.add_look_alikes("S5")
  expect described(map.lookup("KSB8M2")) == "exact K5B8M2=bolts [0]"
}

test "an added group can't have the map's own mark, but may have a question mark" {
  var map = CodeMap<Int>.new(length: 3, min_distance: 3, unreadable: '_')
  map.insert("A7?", 1)
  expect map.add_look_alikes("-_") fails :mark_is_look_alike
  map.add_look_alikes("7?")
  expect described(map.lookup("A?7")) == "exact A7?=1 [0]"
}

test "a group that would bring two codes too close is refused, and changes nothing" {
  var map = bolts()
  map.insert("KSB8XY", "nuts")
  expect map.add_look_alikes("5S") fails :too_close(ClosePair {
    older: StoredCode { code: "K5B8M2", is_retired: false },
    newer: StoredCode { code: "KSB8XY", is_retired: false },
    distance: 2,
  })

  expect described(map.lookup("KSB8M2")) == "corrected K5B8M2=bolts [1]"
  expect map.get("K5B8XY") is none and map.get("KSB8XY") == "nuts" and map.size == 2

  // Nothing of the refused group comes in with a later one.
  map.add_look_alikes("5Z")
  expect map.get("KZB8M2") == "bolts" and map.get("KSB8M2") is none
}

test "a group is refused if the earlier groups that it joins would bring two codes too close" {
  var map = CodeMap<Int>.new(length: 3, min_distance: 3, look_alikes: ["0O", "DQ"])
  map.insert("0AA", 1)
  map.insert("DBB", 2)
  expect map.add_look_alikes("OQ") fails :too_close(ClosePair { distance: 2, .. })
}

test "a refused group says in how few positions two codes would differ" {
  var map = CodeMap<Int>.new(length: 6, min_distance: 3)
  map.insert("55AAAA", 1)
  map.insert("SSBAAA", 2)
  expect group_problem(edit map, "5S")
    == "the group would make 55AAAA and SSBAAA differ in only 1 position"
}

test "retired codes stop a group too, and the failure says which they are" {
  var map = parts()
  expect group_problem(edit map, "AB") == "the group would make AAAAAA and AAABBB the same"
  _ = map.retire("AAABBB")
  expect group_problem(edit map, "AB")
    == "the group would make AAAAAA and the retired code AAABBB the same"

  var spent = bolts()
  _ = spent.retire("K5B8M2")
  spent.insert_retired("KSB8XY")
  expect group_problem(edit spent, "5S")
    == "the group would make the retired code K5B8M2 and the retired code KSB8XY differ in only 2 positions"
}

test "of several clashes, the one that's named is the first that storing the codes would meet" {
  var map = CodeMap<Int>.new(length: 3, min_distance: 3)
  for code in ["5AA", "B5B", "CSC", "SDD"] { map.insert(code, 0) }
  expect group_problem(edit map, "5S")
    == "the group would make B5B and CSC differ in only 2 positions"
}

// ---- Typing slips: the codes and groups that a typed map refuses ----

test "a typed map refuses a code that shares a reading with a stored one" {
  var map = typed_map(["123456"])
  code = each("213450", "214356", "234567")
  expect map.refusal(code) is :confusable(Rival { code: "123456", is_retired: false })
  expect map.insert(code, 2) fails :confusable(Rival { code: "123456", is_retired: false })
  expect map.insert_retired(code) fails :confusable(Rival { code: "123456", is_retired: false })
  expect map.entries().size == 1
  expect map.insert("987654", 2) succeeds
}

test "a code that's too close is refused for that, even if an older one is confusable with it" {
  map = typed_map(["123456", "234599"])
  expect map.refusal("123499") is :too_close(Neighbor { code: "123456", distance: 2, .. })
  expect map.refusal("213456") is :too_close(Neighbor { code: "123456", distance: 2, .. })
  expect map.refusal("234569") is :too_close(Neighbor { code: "234599", distance: 1, .. })
}

test "a refusal names the oldest of the confusable codes" {
  codes = each(["123456", "345678"], ["345678", "123456"])
  expect typed_map(codes).refusal("234567") is :confusable(rival) and rival.code == codes[0]
}

test "a refusal says which code is confusable, and whether it's retired" {
  var map = typed_map(["123456"])
  expect refusal_text(map, "234567") == "a typing slip could confuse the code with 123456"
  _ = map.retire("123456")
  expect map.refusal("234567") is :confusable(Rival { code: "123456", is_retired: true })
  expect refusal_text(map, "234567")
    == "a typing slip could confuse the code with the retired code 123456"
}

test "a shared drop is refused at any distance" {
  expect typed_map(["12345678"], min_distance: 5).refusal("23456789") is :confusable(_)
}

test "a typed map refuses a group that would let a slip confuse two codes" {
  var map = typed_map(["512346", "S23467"])
  expect map.add_look_alikes("5S") fails :confusable(ConfusablePair {
    older: StoredCode { code: "512346", is_retired: false },
    newer: StoredCode { code: "S23467", is_retired: false },
  })

  expect group_problem(edit map, "5S")
    == "the group would let a typing slip confuse 512346 and S23467"
  expect described(map.lookup("52346")) == "corrected 512346=1 [1]"
  expect described(map.lookup("S2346")) == "corrected S23467=2 [1]"

  var untyped = CodeMap<Int>.new(length: 6, min_distance: 3)
  untyped.insert("512346", 1)
  untyped.insert("S23467", 2)
  expect untyped.add_look_alikes("5S") succeeds
}

// ---- Typing slips: lookups ----

fn look_up_typed(reading: Str) -> Text { described(typed_map(["123456"]).lookup(reading)) }

test look_up_typed {
  "123456"   => "exact 123456=1 [0]"
  "213456"   => "corrected 123456=1 [1]"
  "123465"   => "corrected 123456=1 [1]"
  "12456"    => "corrected 123456=1 [1]"
  "23456"    => "corrected 123456=1 [1]"
  "1233456"  => "corrected 123456=1 [1]"
  "1234569"  => "corrected 123456=1 [1]"
  "123956"   => "corrected 123456=1 [1]"
  "1234"     => "the code has 4 symbols, not 6"
  "12956"    => "the code has 5 symbols, not 6"
  "1?956"    => "the code has 5 symbols, not 6"
  "12345678" => "the code has 8 symbols, not 6"
  ""         => "the code has 0 symbols, not 6"
  "213465"   => "unknown"
  "213459"   => "unknown"
  "321456"   => "123456=1 [2]"
  "21345?"   => "123456=1 [1]"
  "1?456"    => "123456=1 [1]"
  "123?456"  => "123456=1 [1]"
  "???????"  => "123456=1 [1]"
  "12?456"   => "corrected 123456=1 [0]"
  "2?3456"   => "corrected 123456=1 [1]"
}

test "a swap counts as one wrong symbol, even where two could be corrected" {
  map = typed_map(["12345678"], min_distance: 5)
  expect described(map.lookup(each("21345678", "2134567?"))) == "corrected 12345678=1 [1]"
  expect described(map.lookup("12345600")) == "corrected 12345678=1 [2]"
}

test "a smudged reading isn't corrected to one code if it may be another's typing slip" {
  expect described(typed_map(["123456", "213499"]).lookup("2134?6"))
    == "123456=1 [1] or 213499=2 [1]"
  expect described(typed_map(["213499", "123456"]).lookup("2134?6"))
    == "213499=1 [1] or 123456=2 [1]"
}

test "a retired code's typing slip is reported as retired" {
  var map = typed_map(["123456"])
  _ = map.retire("123456")
  expect described(map.lookup(each("213456", "12345", "1123456"))) == "retired 123456"
}

test "get and retire correct no typing slip" {
  var map = typed_map(["123456"])
  slip = each("213456", "12456", "1233456")
  expect map.get(slip) is none and map.retire(slip) is none and map.size == 1
}

test "a map that isn't typed knows nothing of typing slips" {
  var map = CodeMap<Int>.new(length: 6, min_distance: 3)
  map.insert("123456", 1)
  map.insert("213450", 2)
  expect described(map.lookup("213456")) == "corrected 213450=2 [1]"
  expect described(map.lookup("12456")) == "the code has 5 symbols, not 6"

  var other = CodeMap<Int>.new(length: 6, min_distance: 3)
  other.insert("123456", 1)
  other.insert("213499", 2)
  expect described(other.lookup("2134?6")) == "corrected 213499=2 [1]"
}

test "typing slips are judged apart from look-alikes" {
  var map = CodeMap<Int>.new(length: 7, min_distance: 3, look_alikes: ["0O", "1Il"], typed: true)
  map.insert("K70-M1X", 1)
  expect described(map.lookup(each("K7OMlX", "7KO-MIX"))) == "corrected K70-M1X=1 [1]"
  expect described(map.lookup(each("K7O-MlX", "K70-M1X"))) == "exact K70-M1X=1 [0]"
}

test "an added group counts in typing slips" {
  var map = typed_map(["512346"])
  expect map.lookup("S1246") is :wrong_length(_) and map.refusal("S23467") is none

  map.add_look_alikes("5S")
  expect described(map.lookup(each("S1246", "1S2346", "S123466"))) == "corrected 512346=1 [1]"
  expect map.insert("S23467", 2) fails :confusable(Rival { code: "512346", is_retired: false })
}

// ---- Typing slips: fixed text and long codes ----

fn look_up_invoice(reading: Str) -> Text { described(typed_map(["INV-123456"]).lookup(reading)) }

test look_up_invoice {
  "NIV-123456"  => "corrected INV-123456=1 [1]"
  "IN-123456"   => "corrected INV-123456=1 [1]"
  "INVV-123456" => "corrected INV-123456=1 [1]"
  "INV1-23456"  => "corrected INV-123456=1 [1]"
  "NIV-???456"  => "INV-123456=1 [1]"
}

test "slips in fixed text count, before and after a code in another format is stored" {
  var map = typed_map(["INV-123456"])
  expect map.refusal(each("NV-1234567", "NIV-1234X6"))
    is :confusable(Rival { code: "INV-123456", .. })

  map.insert("987654-RET", 2)
  expect described(map.lookup(each("987654-RTE", "987654RET"))) == "corrected 987654-RET=2 [1]"
  expect map.refusal("X987654-RE") is :confusable(Rival { code: "987654-RET", .. })
}

// With a search for every pair of positions, each of these inserts would take many seconds.
test "a typed map takes long codes" {
  (run, rest) = ("0".repeat(1000), "123456789".repeat(100))
  map = typed_map(["{run}{rest}", "{rest}{run}"])
  expect map.refusal("{run[1..]}{rest}X") is :confusable(rival) and rival.code == "{run}{rest}"
  expect map.lookup("{rest[1..]}{run}") is :corrected(found) and found.value == 2
}

// ---- Listing look-alikes, saving and loading ----

test "a map lists its groups as they now stand" {
  var map = CodeMap<Int>.new(length: 6, min_distance: 3, look_alikes: ["O0", "lI1", "x"])
  expect map.look_alikes() == ["0O", "1Il"]

  map.insert("55AAAA", 1)
  map.insert("SSBAAA", 2)
  map.add_look_alikes("QO")
  map.add_look_alikes("B8")
  expect map.look_alikes() == ["0OQ", "1Il", "8B"]

  expect map.add_look_alikes("5S") fails :too_close(_)
  expect map.add_look_alikes("2?") fails :mark_is_look_alike
  expect map.look_alikes() == ["0OQ", "1Il", "8B"]

  map.add_look_alikes("8l")
  expect map.look_alikes() == ["0OQ", "18BIl"]
}

test "groups are listed in code point order, with no repeats" {
  map = CodeMap<Int>.new(length: 6, min_distance: 3, look_alikes: ["😀Ａ😀", "", "xx", "éZa"])
  expect map.look_alikes() == ["Zaé", "Ａ😀"]
}

test "a map that's rebuilt from its entries still has its retired codes" {
  var map = parts()
  _ = map.retire("AAAAAA")

  rebuilt = reloaded(map, into: CodeMap<Text>.new(length: 6, min_distance: 3))
  expect rebuilt.size == 1 and rebuilt.get("AAABBB") == "nut"
  expect rebuilt.entries().map(entry => entry.code) == ["AAAAAA", "AAABBB"]
  expect described(rebuilt.lookup("AAAAAB")) == "retired AAAAAA"
}

test "a map that's saved and loaded keeps an added group" {
  var map = CodeMap<Int>.new(length: 6, min_distance: 3)
  expect map.look_alikes().is_empty()
  map.insert("555AAA", 1)
  map.add_look_alikes("5S")
  expect map.look_alikes() == ["5S"]

  var loaded = reloaded(map, into: CodeMap<Int>.new(6, 3, map.look_alikes()))
  expect loaded.insert("SSSAAA", 2) fails :too_close(Neighbor { code: "555AAA", distance: 0, .. })
  expect described(loaded.lookup("SS5AAA")) == "exact 555AAA=1 [0]"
}

test "a typed map with another mark is loaded with its group and its retired code" {
  var map = CodeMap<Int>.new(length: 6, min_distance: 3, unreadable: '_', typed: true)
  map.insert("12345?", 1)
  map.insert_retired("987654")
  map.add_look_alikes("7?")

  empty = CodeMap<Int>.new(6, 3, map.look_alikes(), unreadable: '_', typed: true)
  loaded = reloaded(map, into: empty)
  expect loaded.look_alikes() == ["7?"] and loaded.size == 1
  expect described(loaded.lookup("213457")) == "corrected 12345?=1 [1]"
  expect described(loaded.lookup("98?54")) == "retired 987654"
  expect described(loaded.lookup("9_654")) == "retired 987654 [1]"
}
