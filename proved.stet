// Laws about calls that edit a map. This isn't a `pub module`, so users can't import it.
import ./codemap { CodeMap }

// `get` lends a place, so it can't claim this itself.
pub fn edit_through_get(edit map: CodeMap<Int>, code: Str, changed: Int) {
  claim map.replaces_value(old map, code, changed)

  if edit map.get(code) is some(value) { value = changed }
}
