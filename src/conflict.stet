// Which of a record's edits stand, and which have been replaced.
//
// A record always travels whole, so one list of replaced edits serves its winner and all that it
// keeps.
import ./record { Record, Revision, Stamp, Value, Version }
import ./summary { hash_edit }

pub fn stamp(key: Str, version: Version) -> Stamp {
  Stamp { revision: version.revision, digest: hash_edit(key, version.revision, version.value).high }
}

// The record after an office's own edit.
pub fn overwrite(held: Record, value: Value?) -> Record {
  require held.revision < Int.max_value()

  var replaced = copy held.replaced
  replaced.push(stamp(held.key, held.winner()))
  Record { key: held.key, revision: held.revision + 1, value, replaced, depth: held.depth + 1 }
}
