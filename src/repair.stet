// Taking in the records that another office has sent.
import printf
import ./conflict { absorbs, merge }
import ./model { Nodes, find, in_order, is_merge, is_sound_tree, register }
import ./quoting { quoted }
import ./record { Edit, Record }
import ./tree { Tree, builds_on_what_was_found, is_stored }

// A record that has arrived, the copy that this office held at the time, and the one that it now
// holds.
pub data Arrival { ours: Record?, theirs: Record, merged: Record }

pub fn Arrival.new(take ours: Record?, take theirs: Record) -> Arrival {
  claim result.ours == ours and result.theirs == theirs and absorbs(result.merged, theirs)
  claim if ours is some(held) { absorbs(result.merged, held) }
  claim result.merged.winner == theirs.winner or result.merged.winner == ours?.winner

  merged = if ours is some(held) { merge(held, theirs) } else { copy theirs }
  Arrival { ours, theirs, merged }
}

// Just learning what an edit has replaced isn't a repair.
pub fn Arrival.is_repair(self) -> Bool {
  if @ours is some(ours) { not @merged.has_same_edits(ours) } else { true }
}

// One of the records has absorbed this one.
pub spec fn has_absorbed(records: [Record], record: Record) -> Bool {
  any after in records { absorbs(after, record) }
}

// One of the records has this one's key and its winner.
pub spec fn has_winner(records: [Record], record: Record) -> Bool {
  any other in records { other.key == record.key and other.winner == record.winner }
}

// `after` has absorbed each record that was held or has arrived, and has no winner but theirs.
pub spec fn is_union_of(after: [Record], held: [Record], arrived: [Record]) -> Bool {
  in_order(after)
    and (every record in held { has_absorbed(after, record) })
    and (every record in arrived { has_absorbed(after, record) })
    and (every record in after { has_winner(held, record) or has_winner(arrived, record) })
}

// Merges the records into the store, in one commit. Returns an arrival for each key, in order.
pub fn receive(edit tree: Tree, records: [Record]) -> List<Arrival> {
  // Whatever arrives, a record is only saved if its key was looked up, and it absorbs what was
  // found.
  claim before Tree.write(_, saved) {
    every record in saved { builds_on_what_was_found(record) }
  }

  claim Tree.write.calls.size <= 1
  claim if succeeds { Tree.write returned _ }

  // Every edit that's new is saved, and none that's late or repeated undoes an edit.
  claim every nodes: Nodes {
    if succeeds and is_stored(nodes, old tree.root) {
      is_sound_tree(nodes, tree.root)
        and is_union_of(register(nodes, tree.root), register(nodes, old tree.root), records)
    }
  }

  incoming = one_for_each_key(records)
  var arrivals = List<Arrival>(), changed = List<Record>()
  for done, theirs in incoming {
    invariant tree.root == old tree.root
    invariant every nodes: Nodes {
      if is_stored(nodes, tree.root) {
        are_the_changes(changed, register(nodes, tree.root), incoming[..done])
      }
    }

    arrival = Arrival(tree.get(theirs.key), theirs)
    if arrival.ours != arrival.merged { changed.push(arrival.merged) }
    arrivals.push(arrival)
  }

  tree.write(changed)
  prove every nodes: Nodes {
    if is_stored(nodes, old tree.root) {
      is_union_of(register(nodes, tree.root), register(nodes, old tree.root), records)
    }
  } by {
    changes_give_union(
      register(nodes, tree.root),
      register(nodes, old tree.root),
      changed,
      incoming,
      records,
    )
  }

  arrivals
}

spec fn are_the_changes(changed: [Record], held: [Record], arrived: [Record]) -> Bool {
  (every record in changed { has_winner(held, record) or has_winner(arrived, record) })
    and (every record in changed {
      every before in held { before.key != record.key or absorbs(record, before) }
    })
    and (every record in arrived { has_absorbed(changed, record) or has_absorbed(held, record) })
}

proof fn changes_give_union(
  after: [Record],
  held: [Record],
  changed: [Record],
  incoming: [Record],
  arrived: [Record],
) {
  require in_order(held), is_merge(after, held, changed)
  require are_the_changes(changed, held, incoming), is_union_of(incoming, [], arrived)

  claim is_union_of(after, held, arrived)

  prove every record in held { has_absorbed(after, record) }
  prove every record in incoming { has_absorbed(after, record) } by {
    absorbed_twice(after, held, record)
  }
}

proof fn absorbed_twice(after: [Record], between: [Record], record: Record) {
  require every each in between { has_absorbed(after, each) }

  claim if has_absorbed(between, record) { has_absorbed(after, record) }
}

fn one_for_each_key(records: [Record]) -> List<Record> {
  claim is_union_of(result, [], records)

  sorted = records.sorted_by(record => record.key[..])
  var merged = List<Record>()
  for done, record in sorted {
    invariant is_union_of(merged, [], sorted[..done])

    last = merged.size - 1
    if last >= 0 and merged[last].key == record.key {
      merged[last] = merge(merged[last], record)
    } else {
      merged.push(record)
    }
  }

  merged
}

// The report's lines for this arrival. There are none if it was old news.
pub fn Arrival.report(self) -> List<Text> {
  if not @is_repair() { return [] }
  key = printf.replace_control_chars(@merged.key)
  before = quoted(@ours?.winner.value)
  after = quoted(@merged.winner.value)
  kept_before: [Edit] = if @ours is some(ours) { ours.kept } else { [] }
  newly_kept = @merged.kept.filter(loser => not kept_before.has(loser))
  if not newly_kept.is_empty() {
    return newly_kept.map(loser => "conflict {key}: {after} wins over {quoted(loser.value)}")
  }

  if @merged.kept.is_empty() and not kept_before.is_empty() { return ["settled {key}: {after}"] }
  match (@ours?.winner.value is not none, @merged.winner.value is not none) {
    (false, true) => ["added {key}: {after}"]
    (true, true) => ["updated {key}: {after}, was {before}"]
    (true, false) => ["deleted {key}: was {before}"]
    (false, false) => ["deleted {key}"]
  }
}
