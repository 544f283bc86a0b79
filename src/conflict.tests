// An edit as an earlier release passes it on.
fn earlier(revision: Revision, take value: Value?) -> Record {
  Record { key: "well", revision, value }
}

// A record that was first "working", and was then given each value in turn.
fn after(values: [Value?]) -> Record {
  var record = earlier(1, "working")
  for value in values { record = overwrite(record, value) }
  record
}

// The winner and then the kept edits, as in "3 repaired, 2 dry".
fn Record.text(self) -> Text {
  ([@winner()] + @kept)
    .map(version => "{version.revision} {version.value else "deleted"}")
    .join(", ")
}

fn met(a: Record, b: Record) -> Text {
  expect merge(a, b) == merge(b, a)
  merge(a, b).text()
}

test "an edit that loses without being replaced is kept" {
  expect met(after(["dry", "repaired"]), after(["contaminated"])) == "3 repaired, 2 contaminated"
  expect met(after(["dry"]), after([none])) == "2 dry, 2 deleted"
}

test "catching up is never a conflict" {
  values: List<Value?> = ["dry", none, "working", "dry"]
  expect met(after(values), after(values[..each(0..=4)])) == "5 dry"
  expect met(after(["wet", "dry", "low"]), after([none, "dry"])) == "4 low"
}

test "of two edits with the same value, the higher revision replaces the lower for good" {
  value = each<Value?>("dry", none)
  (higher, lower) = (after(["low", value]), after([value]))
  expect merge(higher, lower).kept.is_empty()
  expect met(overwrite(merge(higher, lower), "mended"), lower) == "4 mended"

  losers = merge(merge(after(["a", "b", "c"]), lower), higher)
  expect losers.kept == [higher.winner()]
}

test "a kept edit outlasts a later one, unless that has its value or has replaced it" {
  disputed = merge(after(["dry", "repaired"]), after(["contaminated"]))
  expect overwrite(disputed, none).text() == "4 deleted, 2 contaminated"
  expect met(overwrite(disputed, "contaminated"), disputed) == "4 contaminated"
  expect met(disputed, after(["contaminated", "flushed"])) == "3 repaired, 3 flushed"
}

test "an earlier release's edit replaces every lower revision, except one that's kept" {
  disputed = merge(after(["dry", "repaired"]), after(["contaminated"]))
  expect met(disputed, earlier(5, "new")) == "5 new, 2 contaminated"
  expect met(disputed, earlier(3, "new")) == "3 repaired, 3 new, 2 contaminated"
  expect met(disputed, earlier(2, "new")) == "3 repaired, 2 new, 2 contaminated"

  // An edit on top of it replaces the same ones.
  later = overwrite(earlier(3, "new"), "newer")
  expect met(later, after(["contaminated"])) == "4 newer"
  expect met(later, after(["dry", "repaired"])) == "4 newer, 3 repaired"

  // An office that has dropped the edit keeps it after all, so that the two agree.
  dropped = merge(after(["contaminated"]), earlier(5, "new"))
  expect dropped.text() == "5 new" and met(dropped, disputed) == "5 new, 2 contaminated"
}
