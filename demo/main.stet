// A stockroom labels its bins, and then makes sense of what a worn scanner reads from them.
import codemap { Candidate, CodeMap }

fn label_bin(edit bins: CodeMap<Text>, label: Str, contents: Str) {
  bins.insert(label, contents) catch refusal {
    Console.print("can't use {label} for {contents}: {refusal}")
  }
}

fn explain(bins: CodeMap<Text>, reading: Str) -> Text {
  match bins.lookup(reading) {
    :exact(bin) => "{bin.value}"
    :corrected(bin) => "{bin.value}, corrected to {bin.code}"
    :retired(label) => "the old label {label}, which is no longer in use"
    :candidates(choices) => "please check whether it's {choices.map(describe).join(" or ")}"
    :unknown => "not one of ours"
    :wrong_length(lengths) => "{lengths}"
  }
}

fn describe(choice: Candidate<Text>) -> Text {
  if choice.value is some(contents) {
    "{choice.code} ({contents})"
  } else {
    "{choice.code} (retired)"
  }
}

fn main() {
  var bins = CodeMap<Text>.new(length: 6, min_distance: 3, look_alikes: ["0O", "1Il", "5S"])
  label_bin(edit bins, "K70M1X", "bolts")
  label_bin(edit bins, "K70R5W", "washers")
  label_bin(edit bins, "T42PQ9", "rivets")
  label_bin(edit bins, "K7OM2Z", "hinges")

  _ = bins.retire("T42PQ9")
  label_bin(edit bins, "T42PQ8", "hinges")

  for reading in ["K7OMlX", "K7QM1X", "?70R?W", "K70???", "T42PO9", "ZZZZZZ", "K70M1"] {
    Console.print("{reading}: {explain(bins, reading)}")
  }
}
