// Laws about calls that edit a map. This isn't a `pub module`, so users can't import it.
import ./codemap { CodeMap, group_keeps_explanation }

// `get` lends a place, so it can't claim this itself.
pub fn edit_through_get(edit map: CodeMap<Int>, code: Str, changed: Int) {
  claim map.replaces_value(old map, code, changed)

  if edit map.get(code) is some(value) { value = changed }
}

// The labels are already printed. Whatever group someone tries to add, a reading that a code
// explained still gets that code's answer, or if it's smudged, perhaps a list that has the code.
pub fn add_group_after_printing(edit map: CodeMap<Int>, group: Str, reading: Str, own: Size) {
  proved require map.is_explained(reading, own)
  claim map.answers_with(map.lookup(reading), own)
    or ((old map).unread_in(reading) > 0 and map.offers(map.lookup(reading), own))

  map.add_look_alikes(group) catch _ { return }
  proof group_keeps_explanation(old map, map, group, reading, own)
}
