import ./distance { count_wrong }

fn least_wrong(reading: [Symbol], code: [Symbol]) -> u8 {
  Sketch.new(reading).least_wrong(Sketch.new(code))
}

test "a sketch never overstates the wrong symbols" (pairs: List<(Symbol, Symbol)>) {
  (reading, code) = (pairs.map(pair => pair.0), pairs.map(pair => pair.1))
  expect least_wrong(reading, code) <= count_wrong(reading, code)
}

test "a sketch sees every wrong symbol in the last 16 positions of an ASCII code" {
  expect least_wrong([0, 65, unreadable, 66], [1, 65, 67, 127]) == 2
  expect least_wrong(List.filled(20, u32(65)), List.filled(20, u32(66))) == 16
}
