fn are_alike(groups: [Str], a: Char, b: Char) -> Bool {
  look_alikes = LookAlikes.new(groups)
  look_alikes.leader(a) == look_alikes.leader(b)
}

test "a later group can join two earlier ones" {
  expect not are_alike(["0O", "QD"], '0', 'D')
  expect are_alike(["0O", "QD", "OQ"], '0', 'D')
}

test "empty and repeated groups are harmless" {
  expect are_alike(["", "1", "1l1", "l1"], '1', 'l')
  expect not are_alike(["", "1", "1l1", "l1"], '1', 'I')
}

type Letter = a | b | c | d | e | f | g | h
type Group = List<Letter> where it.size <= 3

fn Letter.char(self) -> Char { Char(@name[0]) }

test "two characters are alike just when a chain of groups links them" (groups: List<Group>) {
  spelled = groups.map(group => group.map(letter => letter.name).join(""))
  look_alikes = LookAlikes.new(spelled.map(text => text[..]))
  for start in Letter.all {
    var linked = Set.of([start])
    for _ in Letter.all {
      for group in groups {
        if group.any(letter => linked.has(letter)) { linked.extend(group) }
      }
    }

    for other in Letter.all {
      is_alike = look_alikes.leader(start.char()) == look_alikes.leader(other.char())
      expect is_alike == linked.has(other)
    }
  }
}
