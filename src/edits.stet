// An office's own changes to its register.
import ./conflict { absorbs }
import ./model { Nodes, find, is_sound_tree, register }
import ./record { Edit, Record, RecordKey, Value }
import ./refusal { Refused }
import ./tree { Tree, builds_on_what_was_found, is_stored }

// What a user asks for. It makes an edit, unless the record has that value already. A change with
// no value deletes the record.
pub data Change { key: RecordKey, value: Value? }

// Returns the record to save, or none if it already has this value.
fn revised(held: Record?, change: Change) -> Record? {
  require held is none or held?.key == change.key

  claim if succeeds { (result is none) == (held?.winner.value == change.value) }

  // An edit always wins over the copy that it replaced, so that copy can't come back by a repair.
  claim if succeeds and result is some(record) {
    record.key == change.key
      and record.winner.value == change.value
      and (if held is some(before) { record.supersedes(before) and absorbs(record, before) })
  }

  before = held else return Record.plain(change.key, Edit { revision: 1, value: try change.value })

  if before.winner.value == change.value { return none }
  check_revisions_left(before)
  conflict.overwrite(before, change.value)
}

fn check_revisions_left(record: Record) {
  if record.winner.revision == Int.max_value() {
    fail Refused { reason: "{record.key} has run out of revisions" }
  }
}

// Replaces a record's winner and all that it keeps. Returns false if it keeps nothing.
pub fn settle(edit tree: Tree, change: Change) -> Bool {
  claim Tree.write.calls.size <= 1
  claim if succeeds { result == Tree.write returned _ }
  claim before Tree.write(_, saved) {
    every record in saved {
      beats_what_was_found(record) and builds_on_what_was_found(record)
    }
  }

  // It settles just the records that keep an edit, and leaves every other record alone.
  claim every nodes: Nodes {
    held = register(nodes, old tree.root)
    after = register(nodes, tree.root)
    if succeeds and is_stored(nodes, old tree.root) {
      is_sound_tree(nodes, tree.root)
        and result == (find(held, change.key) is some(before) and not before.kept.is_empty())
        and (if result {
          is_edited(after, held, [change])
            and find(after, change.key) is some(settled)
            and settled.kept.is_empty()
        } else {
          after == held
        })
    }
  }

  held = tree.get(change.key) else return false
  if held.kept.is_empty() { return false }
  check_revisions_left(held)
  tree.write([conflict.settle(held, change.value)])
  true
}

// Makes all the changes in one commit, and returns how many of them made an edit.
pub fn apply(edit tree: Tree, take changes: List<Change>) -> Size {
  claim Tree.write.calls.size <= 1

  // What's saved beats the store's own copy, even a deleted one, so no exchange brings that back.
  claim before Tree.write(_, saved) {
    every record in saved {
      beats_what_was_found(record) and builds_on_what_was_found(record)
    }
  }

  // Each edited key has its new value, and every other key has what it had.
  claim every nodes: Nodes {
    if succeeds and is_stored(nodes, old tree.root) {
      is_sound_tree(nodes, tree.root)
        and is_edited(register(nodes, tree.root), register(nodes, old tree.root), changes)
    }
  }

  changes.sort_by(change => change.key[..])
  var records = List<Record>()
  for at, change in changes {
    invariant tree.root == old tree.root
    invariant every nodes: Nodes {
      if is_stored(nodes, tree.root) {
        are_revisions(records, register(nodes, tree.root), changes[..at])
      }
    }

    invariant every j in 0..at {
      every i in 0..j { changes[i].key < changes[j].key }
    }

    if at > 0 and changes[at - 1].key == change.key {
      fail Refused { reason: "the key {change.key} appears twice" }
    }

    if revised(tree.get(change.key), change) is some(record) { records.push(record) }
  }

  tree.write(records)
  prove every nodes: Nodes {
    if is_stored(nodes, old tree.root) {
      is_edited(register(nodes, tree.root), register(nodes, old tree.root), changes)
    }
  } by {
    revisions_make_edits(
      register(nodes, tree.root),
      register(nodes, old tree.root),
      records,
      changes,
    )
  }

  records.size
}

spec fn beats_what_was_found(record: Record) -> Bool {
  any Tree.get(_, key) returned found {
    key == record.key and (if found is some(held) { record.supersedes(held) })
  }
}

spec fn is_edited(after: [Record], held: [Record], changes: [Change]) -> Bool {
  (every change in changes { find(after, change.key)?.winner.value == change.value })
    and (every key: Text {
      changes.any(change => change.key == key) or find(after, key) == find(held, key)
    })
}

spec fn are_revisions(records: [Record], held: [Record], changes: [Change]) -> Bool {
  (every record in records {
    any change in changes {
      change.key == record.key and change.value == record.winner.value
    }
  })
    and (every change in changes {
      find(held, change.key)?.winner.value == change.value
        or any record in records { record.key == change.key }
    })
}

proof fn revisions_make_edits(
  after: [Record],
  held: [Record],
  records: [Record],
  changes: [Change],
) {
  require model.in_order(held),
    model.is_merge(after, held, records),
    are_revisions(records, held, changes)
  require every j in 0..changes.size {
    every i in 0..j { changes[i].key < changes[j].key }
  }

  claim is_edited(after, held, changes)

  prove every change in changes { find(after, change.key)?.winner.value == change.value } by {
    model.find_after_merge(after, held, records, change.key)
  }
}

test "a revision count never wraps around" {
  held = Record.plain("a", Edit { revision: Int.max_value(), value: "dry" })
  expect revised(held, Change { key: "a", value: "working" }) fails Refused { .. }
}
