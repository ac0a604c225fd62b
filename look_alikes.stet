// Characters that count as the same symbol, such as 0 and O.

// Each group of look-alikes has one leader, which stands for all of them.
pub type LookAlikes { leaders: Map<Char, Char> }
  claim every character: Char { @leader(@leader(character)) == @leader(character) }

// Each text lists characters that look alike. Groups that share a character become one group.
pub fn LookAlikes.new(groups: [Str]) -> LookAlikes {
  claim result.follows(groups)

  var look_alikes = LookAlikes { leaders: Map() }
  for at, group in groups {
    invariant every done in 0..at { look_alikes.unites(characters_of(groups[done])) }
    invariant every side: List<Char> {
      if no_group_straddles(groups, side) { look_alikes.separates(side) }
    }

    look_alikes.join_all(group.char_list())
  }

  look_alikes
}

// A character that's in no group is its own leader.
pub fn LookAlikes.leader(self, character: Char) -> Char { @leaders.get(character) else character }

// Lists the groups that have two characters or more. Each is in code point order, and they're in
// the order of their first characters.
pub fn LookAlikes.groups(self) -> List<Text> {
  claim @is_listed_in(result)

  var members = @leaders.keys() + @leaders.values()
  members.sort()
  members.dedup()
  prove every character: Char {
    @leader(character) == character or (members.has(character) and members.has(@leader(character)))
  }

  by_leader = members.group_by(character => @leader(character))
  prove every leader, group in by_leader {
    every character: Char {
      group.has(character) == (members.has(character) and @leader(character) == leader)
    }
  }

  groups = by_leader.values().filter(group => group.size >= 2)
  prove every group in groups { @is_whole(group) }
  prove every a: Char {
    every b: Char {
      if a != b and @are_alike(a, b) {
        any group in groups { group.has(a) and group.has(b) }
      }
    }
  } by {
    prove by_leader.get(@leader(a)) is some(group)
      and group.has(a)
      and group.has(b)
      and group.size >= 2
  }

  groups.map(text_of)
}

fn text_of(characters: [Char]) -> Text {
  claim characters_of(result) == characters

  Text.from_chars(characters)
}

// Adds a group, which joins any earlier ones that it shares a character with.
pub fn LookAlikes.join_all(edit self, group: [Char]) {
  claim every character: Char {
    @leader(character) == (old self).leader_with(group, character)
  }

  for at, character in group {
    invariant every other: Char { @leader(other) == (old self).leader_with(group[..at], other) }

    @join(group[0], character)
  }
}

// Moves the second character's whole group into the first one's.
fn LookAlikes.join(edit self, first: Char, second: Char) {
  claim every character: Char {
    @leader(character)
      == (old self).leader(if (old self).are_alike(character, second) { first } else { character })
  }

  kept = @leader(first)
  replaced = @leader(second)
  for _, edit leader in @leaders {
    if leader == replaced { leader = kept }
  }

  @leaders[replaced] = kept
}

// The claims above are written in terms of these definitions.

pub spec fn characters_of(text: Str) -> [Char] { text.chars.remaining() }

pub spec fn LookAlikes.are_alike(self, a: Char, b: Char) -> Bool { @leader(a) == @leader(b) }

// The characters of each group are alike, and one that's in no group is like no other. If the
// characters can be split in two without splitting a group, none is like one on the other side. So
// two characters are alike just when a chain of groups links them.
pub spec fn LookAlikes.follows(self, groups: [Str]) -> Bool {
  (every group in groups { @unites(characters_of(group)) })
    and (every loner: Char {
      if is_undeclared(groups, loner) { @is_alone(loner) }
    })
    and every side: List<Char> {
      if no_group_straddles(groups, side) { @separates(side) }
    }
}

// Each group has just the characters that are like its first, and any character that's like another
// is in one of them.
pub spec fn LookAlikes.is_listed_in(self, groups: [Str]) -> Bool {
  (every group in groups { @is_whole(characters_of(group)) }) and every character: Char {
    if is_undeclared(groups, character) { @is_alone(character) }
  }
}

spec fn LookAlikes.is_whole(self, group: [Char]) -> Bool {
  group.size >= 2
    and every character: Char { group.has(character) == @are_alike(group[0], character) }
}

pub spec fn LookAlikes.matches(self, other: LookAlikes) -> Bool {
  every a: Char {
    every b: Char { @are_alike(a, b) == other.are_alike(a, b) }
  }
}

pub spec fn is_undeclared(groups: [Str], character: Char) -> Bool {
  every group in groups { not characters_of(group).has(character) }
}

// Two characters are alike just if they were before, or if each was like one in the group.
pub spec fn LookAlikes.adds_to(self, before: LookAlikes, group: [Char]) -> Bool {
  every a: Char {
    every b: Char {
      @are_alike(a, b)
        == (before.are_alike(a, b) or (before.links(group, a) and before.links(group, b)))
    }
  }
}

// The leader that a character would have if the group were added.
pub spec fn LookAlikes.leader_with(self, group: [Char], character: Char) -> Char {
  @leader(if @links(group, character) { group[0] } else { character })
}

spec fn LookAlikes.links(self, group: [Char], character: Char) -> Bool {
  any member in group { @are_alike(member, character) }
}

pub spec fn LookAlikes.unites(self, group: [Char]) -> Bool {
  every character in group { @are_alike(group[0], character) }
}

spec fn LookAlikes.is_alone(self, loner: Char) -> Bool {
  every other: Char { other == loner or not @are_alike(loner, other) }
}

// No character in `side` is like one outside it.
pub spec fn LookAlikes.separates(self, side: [Char]) -> Bool {
  every a: Char {
    every b: Char {
      if @are_alike(a, b) { side.has(a) == side.has(b) }
    }
  }
}

// The group has a character in `side`, and one outside it.
spec fn straddles(group: [Char], side: [Char]) -> Bool {
  (any character in group { side.has(character) })
    and any character in group { not side.has(character) }
}

pub spec fn no_group_straddles(groups: [Str], side: [Char]) -> Bool {
  every group in groups { not straddles(characters_of(group), side) }
}
