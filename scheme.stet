// The settings that all of a map's codes share, and how they turn text into symbols.
import ./distance { Symbol, unreadable }
import ./look_alikes { LookAlikes, characters_of }

pub type Scheme {
  pub readonly length: Size,
  pub readonly min_distance: Size,
  pub readonly is_typed: Bool,  // Whether the map allows for typing slips.
  pub readonly look_alikes: LookAlikes,
  pub readonly unreadable_mark: Char,
} where 1 <= min_distance <= length and (min_distance >= 3 or not is_typed)

// `CodeMap.new` checks the settings first, and says what's wrong with bad ones.
pub fn Scheme.new(
  length: Size,
  min_distance: Size,
  groups: [Str],
  unreadable_mark: Char,
  is_typed: Bool,
) -> Scheme {
  require 1 <= min_distance <= length, min_distance >= 3 or not is_typed
  claim result.has_settings(length, min_distance, groups, unreadable_mark, is_typed)

  Scheme { length, min_distance, is_typed, look_alikes: LookAlikes.new(groups), unreadable_mark }
}

// Returns the same settings with one more group of look-alikes, which mustn't have the mark.
pub fn Scheme.with_group(self, group: Str) -> Scheme {
  claim result.adds_to(self, group)
  claim every text: Text { result.symbols_of(text) == @symbols_with(group, text) }

  var widened = self
  widened.look_alikes.join_all(group.char_list())
  widened
}

pub fn Scheme.groups(self) -> List<Text> {
  claim @is_listed_in(result)

  @look_alikes.groups()
}

// Returns a symbol for each character of the text. Look-alikes get the same one.
pub fn Scheme.symbols(self, text: Str) -> List<Symbol> {
  claim result == @symbols_of(text)

  text.char_list().map(character => @symbol(character))
}

pub fn Scheme.symbol(self, character: Char) -> Symbol {
  claim (result == unreadable) == (character == @unreadable_mark)
  claim if result != unreadable { result == u32(@look_alikes.leader(character)) }

  if character == @unreadable_mark { unreadable } else { u32(@look_alikes.leader(character)) }
}

// The most wrong symbols that are still fewer than half the minimum distance.
pub fn Scheme.correctable(self) -> Size {
  claim 2 * result < @min_distance <= 2 * (result + 1)

  (@min_distance - 1) / 2
}

// The claims above are written in terms of these definitions.

pub spec fn Scheme.is_listed_in(self, groups: [Str]) -> Bool { @look_alikes.is_listed_in(groups) }

pub spec fn Scheme.symbols_of(self, text: Str) -> [Symbol] {
  characters_of(text).map(character => @symbol(character))
}

// The symbols that a text would have if the group were added.
pub spec fn Scheme.symbols_with(self, group: Str, text: Str) -> [Symbol] {
  characters_of(text).map(character => @symbol_with(group, character))
}

spec fn Scheme.symbol_with(self, group: Str, character: Char) -> Symbol {
  if character == @unreadable_mark { return unreadable }
  u32(@look_alikes.leader_with(characters_of(group), character))
}

pub spec fn Scheme.has_settings(
  self,
  length: Int,
  min_distance: Int,
  groups: [Str],
  mark: Char,
  is_typed: Bool,
) -> Bool {
  @length == length
    and @min_distance == min_distance
    and @look_alikes.follows(groups)
    and @unreadable_mark == mark
    and @is_typed == is_typed
}

// These are the earlier settings, with one more group of look-alikes.
pub spec fn Scheme.adds_to(self, before: Scheme, group: Str) -> Bool {
  @keeps_format(before) and @look_alikes.adds_to(before.look_alikes, characters_of(group))
}

// The settings are the same, apart from look-alikes.
pub spec fn Scheme.keeps_format(self, before: Scheme) -> Bool {
  @length == before.length
    and @min_distance == before.min_distance
    and @unreadable_mark == before.unreadable_mark
    and @is_typed == before.is_typed
}

// The group's characters are all alike already.
pub spec fn Scheme.is_united(self, group: Str) -> Bool { @look_alikes.unites(characters_of(group)) }

pub spec fn Scheme.has_mark_in(self, text: Str) -> Bool {
  characters_of(text).has(@unreadable_mark)
}
