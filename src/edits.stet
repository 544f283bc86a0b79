// An office's own changes to its register.
import ./record { Record, RecordKey, Value }
import ./tree { Tree }

// An edit with no value deletes the record.
pub data Edit { key: RecordKey, value: Value? }

// Input that can't be used. Nothing has been changed.
pub data Refused { reason: Text }

// Returns the record to save, or none if it already has this value.
fn revised(held: Record?, change: Edit) -> Record? {
  claim if succeeds { (result is none) == (held?.value == change.value) }

  // An edit always wins over the copy that it replaced, so that copy can't come back by a repair.
  claim if succeeds and result is some(record) {
    record.key == change.key
      and record.value == change.value
      and (if held is some(before) { record.supersedes(before) })
  }

  before = held else return Record { key: change.key, revision: 1, value: try change.value }

  if before.value == change.value { return none }
  revision = before.revision.checked_add(1)
    else fail Refused { reason: "{change.key} has run out of revisions" }
  Record { key: change.key, revision, value: change.value }
}

// Makes all the edits in one commit, and returns how many of them changed a record.
pub fn apply(edit tree: Tree, take changes: List<Edit>) -> Size {
  claim Tree.write.calls.size <= 1

  changes.sort_by(change => change.key[..])
  var records = List<Record>()
  for at, change in changes {
    if at > 0 and changes[at - 1].key == change.key {
      fail Refused { reason: "the key {change.key} appears twice" }
    }

    if revised(tree.get(change.key), change) is some(record) { records.push(record) }
  }

  tree.write(records)
  records.size
}

// Reads a line as `list` prints it. The value may hold more tabs.
pub fn parse_line(line: [u8]) -> Edit? {
  (key, value) = (try line.utf8()).cut('\t')
  Edit { key: try RecordKey.of(key), value: try Value.of(try value) }
}

test "a revision count never wraps around" {
  held = Record { key: "a", revision: Int.max_value(), value: "dry" }
  expect revised(held, Edit { key: "a", value: "working" }) fails Refused { .. }
}
