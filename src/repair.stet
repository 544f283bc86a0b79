// Taking in the records that another office has sent.
import json
import printf
import ./record { Record, Value }
import ./tree { Tree }

// A record that has arrived, and the copy that this office held at the time.
pub data Arrival { ours: Record?, theirs: Record }

pub fn Arrival.is_repair(self) -> Bool {
  if @ours is some(ours) { @theirs.supersedes(ours) } else { true }
}

// Both offices made the same revision, with different results.
pub fn Arrival.is_conflict(self) -> Bool {
  @ours is some(ours) and ours.revision == @theirs.revision and ours.value != @theirs.value
}

// Saves the records that are new or newer, in one commit. Returns an arrival for each key, in
// order.
pub fn receive(edit tree: Tree, records: [Record]) -> List<Arrival> {
  // Whatever arrives, a record is only saved if its key was looked up, and it beats what was found.
  claim before Tree.write(_, saved) {
    every record in saved { beats_what_was_found(record) }
  }

  claim Tree.write.calls.size <= 1
  claim if succeeds { Tree.write returned _ }

  var arrivals = List<Arrival>(), repairs = List<Record>()
  for theirs in best_of_each_key(records) {
    arrival = Arrival { ours: tree.get(theirs.key), theirs }
    if arrival.is_repair() { repairs.push(theirs) }
    arrivals.push(arrival)
  }

  tree.write(repairs)
  arrivals
}

spec fn beats_what_was_found(record: Record) -> Bool {
  any Tree.get(_, key) returned found {
    key == record.key and (if found is some(held) { record.supersedes(held) })
  }
}

fn best_of_each_key(records: [Record]) -> List<Record> {
  var best = copy records
  best.sort_with((a, b) => if a.key == b.key { a.supersedes(b) } else { a.key < b.key })
  best.dedup_by(record => record.key[..])
  best
}

// The report's line for this arrival, or none if it was old news.
pub fn Arrival.report(self) -> Text? {
  key = printf.replace_control_chars(@theirs.key)
  before = quoted(@ours?.value)
  after = quoted(@theirs.value)
  if @is_conflict() {
    (winner, loser) = if @is_repair() { (after, before) } else { (before, after) }
    return "conflict {key}: {winner} wins over {loser}"
  }

  if not @is_repair() { return none }
  match (@ours?.value is not none, @theirs.value is not none) {
    (false, true) => "added {key}: {after}"
    (true, true) => "updated {key}: {after}, was {before}"
    (true, false) => "deleted {key}: was {before}"
    (false, false) => "deleted {key}"
  }
}

fn quoted(value: Value?) -> Text {
  if value is some(text) { json.encode(text) } else { "a deletion" }
}
