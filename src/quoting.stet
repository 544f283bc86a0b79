// How a value is shown in the report of a repair, and by `conflicts`.
import json
import ./record { Value }

// A JSON string. JSON lets through some characters that a terminal acts on, so those are escaped
// too.
pub fn quoted(value: Value?) -> Text {
  text = value else return "a deletion"
  var shown = ""
  for char in json.encode(text).chars {
    code = Int(char)
    if char.is_unsafe_to_print() and code <= 0xffff {
      shown.add("\\u{code.hex(4)}")
    } else {
      shown.push_char(char)
    }
  }

  shown
}
