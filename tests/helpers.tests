// Helpers that several test files share. They use only the package's public calls.
import codemap { CodeMap }

// Every text of this size that can be made of the characters.
pub fn all_texts(characters: Str, size: Size) -> List<Text> {
  var texts: List<Text> = [""]
  for _ in 0..size {
    texts = texts.flat_map(start => characters.char_list().map(last => "{start}{last}"))
  }

  texts
}

// The tests' own count, for ASCII codes with no look-alikes. Don't use the package's count here, or
// a mistake in that would be in the tests too.
pub fn wrong_symbols(reading: Str, code: Str) -> Int {
  var wrong = 0
  for at, byte in reading.bytes { wrong += Int(byte != '?' and byte != code[at]) }
  wrong
}

// Stores a map's entries in a new one, as a program that loads a saved map does. It fails if any
// is refused.
pub fn reloaded<T: Owned + Copy>(saved: CodeMap<T>, take into: CodeMap<T>) -> CodeMap<T> {
  for entry in saved.entries() {
    match entry.value {
      some(value) => into.insert(entry.code, value)
      none => into.insert_retired(entry.code)
    }
  }

  into
}
