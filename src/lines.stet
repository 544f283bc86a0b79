// What makes a good line for `load`. It's a key, a tab and a value, as `list` prints them.
import io
import ./edits { Change }
import ./record { RecordKey, Value }
import ./refusal { Refused }

table BadLine | reason: Str {
  malformed   | "expected a key, a tab and a value, in UTF-8"
  nul_in_key  | "a key can't hold a NUL"
}

// Reads standard input if there's no file. One bad line refuses them all.
pub fn read_changes(file: Path?) -> List<Change> {
  var changes = List<Change>(), line_number = 0
  io.reader_or_stdin(file).each_line(line => {
    line_number += 1
    found = parse(line) catch bad { fail Refused { reason: "line {line_number}: {bad.reason}" } }
    if found is some(change) { changes.push(change) }
  })

  changes
}

// Returns none for an empty line. The value may hold more tabs.
fn parse(line: [u8]) -> Change? {
  text = without_byte_order_marks(line).utf8() else fail BadLine.malformed
  if text.is_empty() { return none }
  (before_tab, some(after_tab)) = text.cut('\t') else fail BadLine.malformed
  key = RecordKey.of(before_tab) else fail BadLine.malformed
  value = Value.of(after_tab) else fail BadLine.malformed

  // No argument could name such a key. It's still a RecordKey, since older stores may have one.
  if key.has('\u{0}') { fail BadLine.nul_in_key }
  Change { key, value }
}

// A spreadsheet's export starts with a byte-order mark, so in joined files any line may.
fn without_byte_order_marks(line: [u8]) -> [u8] {
  var rest = line
  while rest.strip_prefix("\u{feff}") is some(after) { rest = after }
  rest
}

test "a line is a change, is empty or is bad" {
  expect parse("\u{feff}a\tb\tc") == Change { key: "a", value: "b\tc" }
  expect parse(each("", "\u{feff}\u{feff}")) is none
  expect parse("a\u{0}\tb") fails :nul_in_key
  for line in ["a", "\tb", "a\tb\rc", "a\u{0}"] { expect parse(line) fails :malformed }
}
