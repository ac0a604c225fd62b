import ./distance { count_wrong, unreadable }

fn least_wrong(reading: [Symbol], code: [Symbol]) -> u8 {
  lanes = Layout.balanced(code.size, lane_count, [])
  Sketch.new(lanes, reading).least_wrong(Sketch.new(lanes, code))
}

test "a sketch never overstates the wrong symbols" (positions: List<(Symbol, Symbol)>) {
  (reading, code) = (positions.map(each => each.0), positions.map(each => each.1))
  expect least_wrong(reading, code) <= count_wrong(reading, code)
}

test "a sketch counts the lanes in which an ASCII code has a wrong symbol" {
  expect least_wrong([0, 65, unreadable, 66], [1, 65, 67, 127]) == 2
  expect least_wrong(List.filled(20, u32(65)), List.filled(20, u32(66))) == 16
}

test "a sketch sees a wrong symbol anywhere in a long code" {
  code = List.filled(50, u32(65))
  var reading = copy code
  reading[each(0..50)] = 66
  expect least_wrong(reading, code) == 1
}
