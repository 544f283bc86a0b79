// Taking in the records that another office has sent.
import json
import printf
import ./model { Nodes, find, in_order, is_merge, is_sound_tree, register }
import ./record { Record, Value }
import ./tree { Tree, beats_what_was_found, is_stored }

// A record that has arrived, and the copy that this office held at the time.
pub data Arrival { ours: Record?, theirs: Record }

pub fn Arrival.is_repair(self) -> Bool {
  if @ours is some(ours) { @theirs.supersedes(ours) } else { true }
}

// Both offices made the same revision, with different results.
pub fn Arrival.is_conflict(self) -> Bool {
  @ours is some(ours) and ours.revision == @theirs.revision and ours.value != @theirs.value
}

// One of the records is this one, or a copy that beats it.
pub spec fn has_as_new(records: [Record], record: Record) -> Bool {
  any kept in records { kept.key == record.key and not record.supersedes(kept) }
}

// `after` has the newest copy of each record that was held or has arrived, and nothing else.
pub spec fn is_newest_of(after: [Record], held: [Record], arrived: [Record]) -> Bool {
  in_order(after)
    and (every record in held { has_as_new(after, record) })
    and (every record in arrived { has_as_new(after, record) })
    and (every record in after { held.has(record) or arrived.has(record) })
}

// Saves the records that are new or newer, in one commit. Returns an arrival for each key, in
// order.
pub fn receive(edit tree: Tree, records: [Record]) -> List<Arrival> {
  // Whatever arrives, a record is only saved if its key was looked up, and it beats what was found.
  claim before Tree.write(_, saved) {
    every record in saved { beats_what_was_found(record) }
  }

  claim Tree.write.calls.size <= 1
  claim if succeeds { Tree.write returned _ }

  // Every record that's newer is saved, and none that's late or repeated undoes an edit.
  claim every nodes: Nodes {
    if succeeds and is_stored(nodes, old tree.root) {
      is_sound_tree(nodes, tree.root)
        and is_newest_of(register(nodes, tree.root), register(nodes, old tree.root), records)
    }
  }

  best = best_of_each_key(records)
  var arrivals = List<Arrival>(), repairs = List<Record>()
  for done, theirs in best {
    invariant tree.root == old tree.root
    invariant every nodes: Nodes {
      if is_stored(nodes, tree.root) {
        are_the_repairs(repairs, register(nodes, tree.root), best[..done])
      }
    }

    arrival = Arrival { ours: tree.get(theirs.key), theirs }
    if arrival.is_repair() { repairs.push(theirs) }
    arrivals.push(arrival)
  }

  tree.write(repairs)
  prove every nodes: Nodes {
    if is_stored(nodes, old tree.root) {
      is_newest_of(register(nodes, tree.root), register(nodes, old tree.root), records)
    }
  } by {
    repairs_give_newest(
      register(nodes, tree.root),
      register(nodes, old tree.root),
      repairs,
      best,
      records,
    )
  }

  arrivals
}

spec fn are_the_repairs(repairs: [Record], held: [Record], arrived: [Record]) -> Bool {
  (every record in repairs { arrived.has(record) and not has_as_new(held, record) })
    and (every record in arrived { repairs.has(record) or has_as_new(held, record) })
}

proof fn repairs_give_newest(
  after: [Record],
  held: [Record],
  repairs: [Record],
  best: [Record],
  arrived: [Record],
) {
  require in_order(held), in_order(best), is_merge(after, held, repairs)
  require are_the_repairs(repairs, held, best), is_newest_of(best, [], arrived)

  claim is_newest_of(after, held, arrived)
}

fn best_of_each_key(records: [Record]) -> List<Record> {
  claim is_newest_of(result, [], records)

  var best = copy records
  best.sort_with((a, b) => comes_first(a, b))
  proof first_of_each_key_is_newest(best)
  best.dedup_by(record => record.key[..])
  best
}

fn comes_first(a: Record, b: Record) -> Bool {
  if a.key == b.key { a.supersedes(b) } else { a.key < b.key }
}

proof fn first_of_each_key_is_newest(records: [Record]) {
  require records.sorted((a, b) => comes_first(a, b))

  claim is_newest_of(records.deduped_by(record => record.key[..]), [], records)

  if records.size > 0 { first_of_each_key_is_newest(records[..records.size - 1]) }
}

// The report's line for this arrival, or none if it was old news.
pub fn Arrival.report(self) -> Text? {
  key = printf.replace_control_chars(@theirs.key)
  before = quoted(@ours?.value)
  after = quoted(@theirs.value)
  if @is_conflict() {
    (winner, loser) = if @is_repair() { (after, before) } else { (before, after) }
    return "conflict {key}: {winner} wins over {loser}"
  }

  if not @is_repair() { return none }
  match (@ours?.value is not none, @theirs.value is not none) {
    (false, true) => "added {key}: {after}"
    (true, true) => "updated {key}: {after}, was {before}"
    (true, false) => "deleted {key}: was {before}"
    (false, false) => "deleted {key}"
  }
}

// A JSON string. JSON lets through some characters that a terminal acts on, so those are escaped
// too.
fn quoted(value: Value?) -> Text {
  text = value else return "a deletion"
  var shown = ""
  for char in json.encode(text).chars {
    code = Int(char)
    if char.is_unsafe_to_print() and code <= 0xffff {
      shown.add("\\u{code.hex(4)}")
    } else {
      shown.push_char(char)
    }
  }

  shown
}
