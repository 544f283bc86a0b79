import random { Rng }
import ./record { plain_record }

// An edit as an earlier release passes it on.
fn earlier(revision: Revision, take value: Value?) -> Record {
  plain_record("well", revision, value)
}

// A record that was first "working", and was then given each value in turn.
fn after(values: [Value?]) -> Record {
  var record = earlier(1, "working")
  for value in values { record = overwrite(record, value) }
  record
}

// The winner and then the kept edits, as in "3 repaired, 2 dry".
fn Record.text(self) -> Text {
  ([@winner] + @kept).map(each => "{each.revision} {each.value else "deleted"}").join(", ")
}

fn met(a: Record, b: Record) -> Text {
  expect merge(a, b) == merge(b, a)
  merge(a, b).text()
}

test "an edit that loses without being replaced is kept" {
  expect met(after(["dry", "repaired"]), after(["contaminated"])) == "3 repaired, 2 contaminated"
  expect met(after(["dry"]), after([none])) == "2 dry, 2 deleted"
}

test "catching up is never a conflict" {
  values: List<Value?> = ["dry", none, "working", "dry"]
  expect met(after(values), after(values[..each(0..=4)])) == "5 dry"
  expect met(after(["wet", "dry", "low"]), after([none, "dry"])) == "4 low"
}

test "of two edits with the same value, the higher revision replaces the lower for good" {
  value = each<Value?>("dry", none)
  (higher, lower) = (after(["low", value]), after([value]))
  expect merge(higher, lower).kept.is_empty()
  expect met(overwrite(merge(higher, lower), "mended"), lower) == "4 mended"

  losers = merge(merge(after(["a", "b", "c"]), lower), higher)
  expect losers.kept == [higher.winner]
}

test "a kept edit outlasts a later one, unless that has its value or has replaced it" {
  disputed = merge(after(["dry", "repaired"]), after(["contaminated"]))
  expect overwrite(disputed, none).text() == "4 deleted, 2 contaminated"
  expect met(overwrite(disputed, "contaminated"), disputed) == "4 contaminated"
  expect met(disputed, after(["contaminated", "flushed"])) == "3 repaired, 3 flushed"
}

test "an earlier release's edit replaces every lower revision, except one that's kept" {
  disputed = merge(after(["dry", "repaired"]), after(["contaminated"]))
  expect met(disputed, earlier(5, "new")) == "5 new, 2 contaminated"
  expect met(disputed, earlier(3, "new")) == "3 repaired, 3 new, 2 contaminated"
  expect met(disputed, earlier(2, "new")) == "3 repaired, 2 new, 2 contaminated"

  // An edit on top of it replaces the same ones.
  later = overwrite(earlier(3, "new"), "newer")
  expect met(later, after(["contaminated"])) == "4 newer"
  expect met(later, after(["dry", "repaired"])) == "4 newer, 3 repaired"

  // An office that has dropped the edit keeps it after all, so that the two agree.
  dropped = merge(after(["contaminated"]), earlier(5, "new"))
  expect dropped.text() == "5 new" and met(dropped, disputed) == "5 new, 2 contaminated"
}

// The model follows the rules on conflicts in NOTES.md. Unlike the code, it gives each edit its own
// list of the whole edits that it replaced.
data Known {
  itself: Edit,
  replaced: List<Edit> = [],
  replaces_below: Int = 0,
  is_kept: Bool = false,
}

fn Known.inherit(edit self, other: Known) {
  for an_edit in other.replaced { @replaced.push_unique(an_edit) }
  @replaces_below = max(@replaces_below, other.replaces_below)
}

fn Known.replace(edit self, other: Known) {
  @inherit(other)
  @replaced.push_unique(other.itself)
}

// An office's edits are in this order, so its winner is last.
fn strength(an_edit: Edit) -> (Int, Bool, Text) {
  (an_edit.revision, an_edit.value is not none, copy (an_edit.value else ""))
}

fn model_edit(held: [Known], take value: Value?, is_settlement: Bool) -> List<Known> {
  shown = held[held.size - 1]
  var made = Known { itself: Edit { revision: shown.itself.revision + 1, value } }
  var standing = List<Known>()
  for known in held {
    if known == shown or is_settlement or known.itself.value == made.itself.value {
      made.replace(known)
    } else {
      standing.push(known)
    }
  }

  standing + [made]
}

fn model_meet(ours: [Known], theirs: [Known]) -> List<Known> {
  var all = List<Known>()
  for known in (ours + theirs).sorted_by(each => strength(each.itself)) {
    if all.last()?.itself != known.itself { all.push(known) }
    edit same = all[all.size - 1]
    same.inherit(known)
    same.is_kept = same.is_kept or known.is_kept
  }

  var unreplaced = List<Known>()
  while not all.is_empty() {
    known = all.remove(0)
    if all.find_where(later => later.replaced.has(known.itself)) is some(at) {
      all[at].replace(known)
    } else if not known.is_kept
        and all.find_where(later => known.itself.revision < later.replaces_below) is some(at) {
      all[at].inherit(known)
    } else {
      unreplaced.push(known)
    }
  }

  var standing = List<Known>()
  while not unreplaced.is_empty() {
    known = unreplaced.remove(0)
    match unreplaced.find_where(later => later.itself.value == known.itself.value) {
      some(at) => unreplaced[at].replace(known)
      none => standing.push(Known { ..known, is_kept: not unreplaced.is_empty() })
    }
  }

  standing
}

// One office's copy of the record, or one that's on its way.
data Replica { record: Record, model: List<Known> }

fn from_earlier(an_edit: Edit) -> Replica {
  Replica {
    record: earlier(an_edit.revision, an_edit.value),
    model: [Known { itself: an_edit, replaces_below: an_edit.revision }],
  }
}

fn Replica.meet(self, other: Replica) -> Replica {
  Replica { record: merge(@record, other.record), model: model_meet(@model, other.model) }
}

fn Record.edits(self) -> List<Edit> { [@winner] + @kept }

fn random_value(edit rng: Rng) -> Value? {
  values: List<Value?> = [none, "", "broken", "dry", "low", "working"]
  values[rng.below(values.size)]
}

test "offices that edit, settle and meet in any order agree with the model" (
  seed: u32,
  has_earlier_offices: Bool,
) {
  var rng = random.new(seed), offices = List.filled(4, from_earlier(after([]).winner))
  var posted = copy offices, settled = List.filled(4, List<Edit>())
  for _ in 0..100 {
    at = rng.below(4)
    held = copy offices[at]
    value = random_value(edit rng)
    late = copy posted[rng.below(posted.size)]
    match rng.below(8) {
      0 | 1 => if value != held.record.winner.value {
        offices[at] = Replica {
          record: overwrite(held.record, value),
          model: model_edit(held.model, value, false),
        }
      }
      2 => if not held.record.kept.is_empty() {
        settled[at].append(held.record.edits())
        offices[at] = Replica {
          record: settle(held.record, value),
          model: model_edit(held.model, value, true),
        }
      }
      3 if has_earlier_offices => {
        made = Edit { revision: late.record.winner.revision + 1, value }
        offices[at] =
          held.meet(from_earlier(if rng.below(2) == 0 { made } else { late.record.winner }))
      }
      4 | 5 => offices[at] = held.meet(late)
      else => {
        // One copy goes out and the merge comes back, which has to be enough.
        other = rng.below(4)
        strongest = [held.record.winner, offices[other].record.winner].max_by(strength)
        offices[at] = held.meet(offices[other])
        offices[other] = offices[other].meet(offices[at])
        expect offices[at].record == offices[other].record
        expect offices[at].record.winner == strongest
      }
    }

    posted.push(offices[at])
    for index, office in offices {
      expect office.record.edits() == office.model.reversed().map(known => copy known.itself)
      expect not office.record.edits().any(each => settled[index].has(each))
    }
  }
}
