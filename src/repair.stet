// Taking in the records that another office has sent.
import json
import printf
import ./conflict { merge }
import ./record { Record, Value, Version }
import ./tree { Tree }

// A record that has arrived, the copy that this office held at the time, and the one that it now
// holds.
pub data Arrival { ours: Record?, theirs: Record, merged: Record }

pub fn Arrival.new(take ours: Record?, take theirs: Record) -> Arrival {
  merged = if ours is some(held) { merge(held, theirs) } else { copy theirs }
  Arrival { ours, theirs, merged }
}

// Just learning what an edit has replaced isn't a repair.
pub fn Arrival.is_repair(self) -> Bool {
  if @ours is some(ours) { not @merged.has_same_edits(ours) } else { true }
}

// Merges the records into the store, in one commit. Returns an arrival for each key, in order.
pub fn receive(edit tree: Tree, records: [Record]) -> List<Arrival> {
  claim Tree.write.calls.size <= 1
  claim if succeeds { Tree.write returned _ }

  var arrivals = List<Arrival>(), changed = List<Record>()
  for theirs in one_for_each_key(records) {
    arrival = Arrival(tree.get(theirs.key), theirs)
    if arrival.ours != arrival.merged { changed.push(arrival.merged) }
    arrivals.push(arrival)
  }

  tree.write(changed)
  arrivals
}

fn one_for_each_key(records: [Record]) -> List<Record> {
  var merged = List<Record>()
  for record in records.sorted_by(each => each.key[..]) {
    last = merged.size - 1
    if last >= 0 and merged[last].key == record.key {
      merged[last] = merge(merged[last], record)
    } else {
      merged.push(record)
    }
  }

  merged
}

// The report's lines for this arrival. There are none if it was old news.
pub fn Arrival.report(self) -> List<Text> {
  if not @is_repair() { return [] }
  key = printf.replace_control_chars(@merged.key)
  before = quoted(@ours?.value)
  after = quoted(@merged.value)
  kept_before: [Version] = if @ours is some(ours) { ours.kept } else { [] }
  newly_kept = @merged.kept.filter(loser => not kept_before.has(loser))
  if not newly_kept.is_empty() {
    return newly_kept.map(loser => "conflict {key}: {after} wins over {quoted(loser.value)}")
  }

  if @merged.kept.is_empty() and not kept_before.is_empty() { return ["settled {key}: {after}"] }
  match (@ours?.value is not none, @merged.value is not none) {
    (false, true) => ["added {key}: {after}"]
    (true, true) => ["updated {key}: {after}, was {before}"]
    (true, false) => ["deleted {key}: was {before}"]
    (false, false) => ["deleted {key}"]
  }
}

// A JSON string. JSON lets through some characters that a terminal acts on, so those are escaped
// too.
pub fn quoted(value: Value?) -> Text {
  text = value else return "a deletion"
  var shown = ""
  for char in json.encode(text).chars {
    code = Int(char)
    if char.is_unsafe_to_print() and code <= 0xffff {
      shown.add("\\u{code.hex(4)}")
    } else {
      shown.push_char(char)
    }
  }

  shown
}
