pub fn plain_record(take key: RecordKey, revision: Revision, take value: Value?) -> Record {
  Record.plain(key, Edit { revision, value })
}

fn well(revision: Revision, take value: Value?) -> Record { plain_record("well", revision, value) }

test "the higher revision wins, even if it's a deletion" {
  expect well(2, "dry").supersedes(well(1, "working"))
  expect well(2, none).supersedes(well(1, "working"))
  expect not well(1, "working").supersedes(well(2, none))
}

test "in a tie, a value beats a deletion, and the value that sorts last beats the other" {
  expect well(2, "").supersedes(well(2, none))
  expect well(2, "working").supersedes(well(2, "dry"))
  expect not well(2, "dry").supersedes(well(2, "dry"))
}

test "a tie goes by bytes, and not by length, number or case" {
  (first, last) = each(("broken", "dry"), ("10", "9"), ("Wet", "dry"), ("zone", "à"), ("a", "ab"))
  expect well(2, last).supersedes(well(2, first))
  expect not well(2, first).supersedes(well(2, last))
}

test "a key or a value that would break a line is refused" {
  expect RecordKey.of(each("", "a\tb", "a\nb", "a\r")) is none
  expect Value.of(each("a\nb", "a\r")) is none
  expect Value.of(each("", "a\tb")) is not none
}
