fn parts() -> CodeMap<Text> {
  var map = CodeMap<Text>.new(length: 6, min_distance: 3)
  map.insert("AAAAAA", "bolt")
  map.insert("AAABBB", "nut")
  map
}

test "the minimum distance has to fit in a code" {
  expect CodeMap<Int>.new(4, each(0, 5)) fails :distance_out_of_range
  expect CodeMap<Int>.new(0, 0) fails :distance_out_of_range
  expect CodeMap<Int>.new(4, each(1, 4)).size == 0
}

test "get finds only the very code, and can change its value" {
  var map = parts()
  expect map.get("AAAAAA") == "bolt" and map.get("AAABBB") == "nut"
  expect map.get(each("AAAAAB", "AAAAA", "AAAAAAA", "")) is none
  if edit map.get("AAABBB") is some(name) { name.add("s") }
  expect map.get("AAABBB") == "nuts"
}

test "a code is accepted at the minimum distance, and refused below it" {
  var map = parts()
  expect map.insert("CCAAAA", "pin") fails :too_close(Neighbor { code: "AAAAAA", distance: 2 })
  expect map.insert("AAAAAA", "pin") fails :too_close(Neighbor { code: "AAAAAA", distance: 0 })
  expect map.size == 2 and map.get("AAAAAA") == "bolt" and map.get("CCAAAA") is none
  map.insert("CCCAAA", "pin")
  expect map.size == 3 and map.get("CCCAAA") == "pin"
}

test "a refusal names the nearest code, or the oldest of the nearest" {
  expect parts().refusal("AAAABB") is :too_close(Neighbor { code: "AAABBB", distance: 1 })
  expect parts().refusal("AAAABC") is :too_close(Neighbor { code: "AAAAAA", distance: 2 })
}

test "length is counted in characters" {
  var map = CodeMap<Int>.new(length: 2, min_distance: 2)
  map.insert("é字", 1)
  expect map.insert("é", 2) fails :wrong_length(WrongLength { expected: 2, found: 1 })
  expect map.insert("e字", 2) fails :too_close(Neighbor { code: "é字", distance: 1 })
}

fn refusal_text(map: CodeMap<Text>, code: Str) -> Text? { map.refusal(code).map(why => "{why}") }

test "a refusal says what's wrong" {
  expect refusal_text(parts(), "A") == "the code has 1 symbol, not 6"
  expect refusal_text(parts(), "AAABBB") == "the code is the same as AAABBB"
  expect refusal_text(parts(), "CAABBB") == "the code differs from AAABBB in only 1 position"
}
