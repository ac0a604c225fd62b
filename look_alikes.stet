// Characters that count as the same symbol, such as 0 and O.

// Each group of look-alikes has one leader, which stands for all of them.
pub type LookAlikes { leaders: Map<Char, Char> }
  claim every character: Char { @leader(@leader(character)) == @leader(character) }

// Each text lists characters that look alike. Groups that share a character become one group.
pub fn LookAlikes.new(groups: [Str]) -> LookAlikes {
  claim result.follows(groups)

  var look_alikes = LookAlikes { leaders: Map() }
  for at, group in groups {
    invariant every done in 0..at { look_alikes.unites(characters_of(groups[done])) }

    look_alikes.join_all(group.char_list())
  }

  look_alikes
}

// A character that's in no group is its own leader.
pub fn LookAlikes.leader(self, character: Char) -> Char { @leaders.get(character) else character }

fn LookAlikes.join_all(edit self, group: [Char]) {
  claim @unites(group) and @extends(old self)
  claim every loner: Char {
    if (old self).is_alone(loner) and not group.has(loner) { @is_alone(loner) }
  }

  for character in group { @join(group[0], character) }
}

// Moves the second character's whole group into the first one's.
fn LookAlikes.join(edit self, first: Char, second: Char) {
  claim every character: Char {
    @leader(character)
      == (old self).leader(if (old self).are_alike(character, second) { first } else { character })
  }

  kept = @leader(first)
  replaced = @leader(second)
  for _, edit leader in @leaders {
    if leader == replaced { leader = kept }
  }

  @leaders[replaced] = kept
}

// The claims above are written in terms of these definitions.

pub spec fn characters_of(text: Str) -> [Char] { text.chars.remaining() }

pub spec fn LookAlikes.are_alike(self, a: Char, b: Char) -> Bool { @leader(a) == @leader(b) }

// The characters of each group are alike, and one that's in no group is like no other.
pub spec fn LookAlikes.follows(self, groups: [Str]) -> Bool {
  (every group in groups { @unites(characters_of(group)) }) and every loner: Char {
    if is_undeclared(groups, loner) { @is_alone(loner) }
  }
}

pub spec fn is_undeclared(groups: [Str], character: Char) -> Bool {
  every group in groups { not characters_of(group).has(character) }
}

spec fn LookAlikes.unites(self, group: [Char]) -> Bool {
  every character in group { @are_alike(group[0], character) }
}

spec fn LookAlikes.is_alone(self, loner: Char) -> Bool {
  every other: Char { other == loner or not @are_alike(loner, other) }
}

// Characters that were alike still are.
spec fn LookAlikes.extends(self, before: LookAlikes) -> Bool {
  every a: Char {
    every b: Char {
      if before.are_alike(a, b) { @are_alike(a, b) }
    }
  }
}
