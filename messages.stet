// The message that each failure prints as.

part of codemap

pub SchemeError is Shown {
  fn text(self) -> Text {
    match self {
      :distance_out_of_range => "the minimum distance has to be from 1 to the length of a code"
      :mark_is_look_alike => "the mark for an unreadable position can't be a look-alike"
      :distance_too_small_for_typing =>
        "a typed map needs a minimum distance of at least 3, since a swap changes 2 positions"
    }
  }
}

pub WrongLength is Shown {
  fn text(self) -> Text {
    "the code has {@found.with_noun("symbol", "symbols")}, not {@expected.with_commas()}"
  }
}

pub Refusal is Shown {
  fn text(self) -> Text {
    match self {
      :wrong_length(lengths) => "{lengths}"
      :unreadable => "the code has a position that's marked as unreadable"
      :too_close(neighbor) => {
        name = code_name(neighbor.code, neighbor.is_retired)
        if neighbor.distance == 0 { return "the code is the same as {name}" }
        positions = neighbor.distance.with_noun("position", "positions")
        "the code differs from {name} in only {positions}"
      }
      :confusable(rival) =>
        "a typing slip could confuse the code with {code_name(rival.code, rival.is_retired)}"
    }
  }
}

pub GroupError is Shown {
  fn text(self) -> Text {
    match self {
      :mark_is_look_alike => "{SchemeError.mark_is_look_alike}"
      :too_close(pair) => {
        names = pair_name(pair.older, pair.newer)
        if pair.distance == 0 { return "the group would make {names} the same" }
        positions = pair.distance.with_noun("position", "positions")
        "the group would make {names} differ in only {positions}"
      }
      :confusable(pair) =>
        "the group would let a typing slip confuse {pair_name(pair.older, pair.newer)}"
    }
  }
}

fn pair_name(older: StoredCode, newer: StoredCode) -> Text {
  "{code_name(older.code, older.is_retired)} and {code_name(newer.code, newer.is_retired)}"
}

fn code_name(code: Str, is_retired: Bool) -> Text {
  if is_retired { "the retired code {code}" } else { code }
}
