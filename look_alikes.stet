// Characters that count as the same symbol, such as 0 and O.

// Each group of look-alikes has one leader, which stands for all of them.
pub type LookAlikes { leaders: Map<Char, Char> }

// Each text lists characters that look alike. Groups that share a character become one group.
pub fn LookAlikes.new(groups: [Str]) -> LookAlikes {
  var look_alikes = LookAlikes { leaders: Map() }
  for group in groups { look_alikes.join_all(group.char_list()) }
  look_alikes
}

// A character that's in no group is its own leader.
pub fn LookAlikes.leader(self, character: Char) -> Char { @leaders.get(character) else character }

fn LookAlikes.join_all(edit self, group: [Char]) {
  for character in group { @join(group[0], character) }
}

// Moves the second character's whole group into the first one's.
fn LookAlikes.join(edit self, first: Char, second: Char) {
  kept = @leader(first)
  replaced = @leader(second)
  for _, edit leader in @leaders {
    if leader == replaced { leader = kept }
  }

  @leaders[replaced] = kept
}
