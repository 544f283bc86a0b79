// Which of a record's edits stand, and which have been replaced.
//
// A record always travels whole, so one list of replaced edits serves its winner and all that it
// keeps.
import ./record { Edit, Record, RecordKey, Revision, Stamp, Value }
import ./summary { hash_edit }

pub fn stamp(key: Str, an_edit: Edit) -> Stamp {
  Stamp { revision: an_edit.revision, digest: hash_edit(key, an_edit).high }
}

// The edit is the record's winner, or is kept with it.
pub spec fn holds(record: Record, an_edit: Edit) -> Bool {
  record.winner == an_edit or record.kept.has(an_edit)
}

spec fn has_replaced(record: Record, an_edit: Edit) -> Bool {
  record.replaced.has(stamp(record.key, an_edit))
}

// Nothing is lost or forgotten between the two. Each edit is still held or is noted as replaced,
// except that a winner may be dropped for an earlier release's higher revision.
pub spec fn absorbs(after: Record, before: Record) -> Bool {
  after.key == before.key
    and not before.supersedes(after)
    and after.floor >= before.floor
    and (every known in before.replaced { after.replaced.has(known) })
    and (every loser in before.kept { after.kept.has(loser) or has_replaced(after, loser) })
    and (holds(after, before.winner)
      or has_replaced(after, before.winner)
      or before.winner.revision < after.floor)
}

// The record after an office's own edit.
pub fn overwrite(held: Record, take value: Value?) -> Record {
  require held.winner.revision < Int.max_value()

  claim result.winner.revision == held.winner.revision + 1 and result.winner.value == value
  claim absorbs(result, held), has_replaced(result, held.winner), result.floor == held.floor

  // No conflict is made, and a kept edit outlasts this one unless a later edit has its value.
  claim every loser in result.kept { held.kept.has(loser) and loser.value != value }
  claim every loser in held.kept {
    result.kept.has(loser) or loser.value == value or any later in held.kept {
      later.revision > loser.revision and later.value == loser.value
    }
  }

  winner = Edit { revision: held.winner.revision + 1, value }
  replaced = held.replaced + [stamp(held.key, held.winner)]
  assemble(held.key, winner, held.kept, replaced, held.floor)
}

// The record after a settlement, which also replaces all that's kept.
pub fn settle(held: Record, take value: Value?) -> Record {
  require held.winner.revision < Int.max_value()

  claim result.winner.revision == held.winner.revision + 1
    and result.winner.value == value
    and result.kept.is_empty()
  claim absorbs(result, held), result.floor == held.floor
  claim has_replaced(result, held.winner), every loser in held.kept { has_replaced(result, loser) }

  winner = Edit { revision: held.winner.revision + 1, value }
  settled = ([held.winner] + held.kept).map(each => stamp(held.key, each))
  assemble(held.key, winner, [], held.replaced + settled, held.floor)
}

// The record after two copies of it have met.
pub fn merge(a: Record, b: Record) -> Record {
  require a.key == b.key

  claim result.winner == a.winner or result.winner == b.winner
  claim absorbs(result, a), absorbs(result, b), result.floor == max(a.floor, b.floor)

  // A loser is kept if, and only if, it stands and no higher revision that stands has its value.
  claim every loser: Edit {
    result.kept.has(loser)
      == (loser != result.winner and stands(a, b, loser) and not is_repeated(a, b, loser))
  }

  (stronger, weaker) = if b.supersedes(a) { (b, a) } else { (a, b) }
  winner = stronger.winner
  rivals = rivals_of(stronger, weaker)
  prove stands(a, b, winner)
  prove every each: Edit { stands(a, b, each) == stands(stronger, weaker, each) }
  prove every each in rivals { stands(a, b, each) }
  prove every each: Edit {
    if is_outdone(each, winner, rivals) { is_repeated(a, b, each) }
  }

  prove every each: Edit {
    if is_repeated(a, b, each) { is_outdone(each, winner, rivals) }
  }

  assemble(a.key, winner, rivals, a.replaced + b.replaced, max(a.floor, b.floor))
}

// The edits that stand, other than the stronger copy's winner.
fn rivals_of(stronger: Record, weaker: Record) -> List<Edit> {
  proved require stronger.key == weaker.key and not weaker.supersedes(stronger)

  claim every rival in result { rival != stronger.winner and stands(stronger, weaker, rival) }

  claim every rival: Edit {
    if rival != stronger.winner and stands(stronger, weaker, rival) { result.has(rival) }
  }

  // A winner below the floor isn't noted as replaced, since another office may already keep it.
  var losers = stronger.kept + weaker.kept
  if stronger.supersedes(weaker) and weaker.winner.revision >= stronger.floor {
    losers.push(weaker.winner)
  }

  losers.filter(loser => {
    found = stamp(stronger.key, loser)
    not stronger.replaced.has(found) and not weaker.replaced.has(found)
  })
}

// One of the copies holds the edit, and nothing that either knows of has replaced it.
spec fn stands(a: Record, b: Record, an_edit: Edit) -> Bool {
  is_kept = a.kept.has(an_edit) or b.kept.has(an_edit)
  (holds(a, an_edit) or holds(b, an_edit))
    and not has_replaced(a, an_edit)
    and not has_replaced(b, an_edit)
    and (is_kept or an_edit.revision >= max(a.floor, b.floor))
}

spec fn is_repeated(a: Record, b: Record, an_edit: Edit) -> Bool {
  any later: Edit {
    stands(a, b, later) and later.revision > an_edit.revision and later.value == an_edit.value
  }
}

// Whichever office does the merging, the same edit wins and the same ones are kept.
pub proof fn offices_merge_alike(a: Record, b: Record, an_edit: Edit) {
  require a.key == b.key

  claim if merge(a, b) returns here and merge(b, a) returns there {
    here.winner == there.winner and here.kept.has(an_edit) == there.kept.has(an_edit)
  }
}

// No copy, however late, brings back an edit that an office has settled or otherwise replaced.
pub proof fn replaced_edits_stay_away(ours: Record, late: Record, an_edit: Edit) {
  require ours.key == late.key, has_replaced(ours, an_edit)

  claim if merge(ours, late) returns after {
    not holds(after, an_edit) and has_replaced(after, an_edit)
  }
}

// The copy that another office has, if it says that this one has also replaced these edits. Some
// may be too new for that, if this office has since restored a backup.
pub fn with_replaced(held: Record, stamps: [Stamp]) -> Record {
  Record {
    ..held,
    replaced: held.replaced + stamps.filter(each => each.revision < held.winner.revision),
  }
}

// Keeps the winner's rivals, except that of two edits with the same value, the higher revision
// replaces the lower.
fn assemble(
  take key: RecordKey,
  take winner: Edit,
  rivals: [Edit],
  take replaced: List<Stamp>,
  floor: Revision,
) -> Record {
  claim result.key == key and result.winner == winner and result.floor == floor
  claim every known in old replaced { result.replaced.has(known) }
  claim every rival in rivals { result.kept.has(rival) or has_replaced(result, rival) }
  claim every rival: Edit {
    result.kept.has(rival) == (rivals.has(rival) and not is_outdone(rival, winner, rivals))
  }

  var kept = List<Edit>()
  for done, rival in rivals {
    invariant every each in rivals[..done] { kept.has(each) or replaced.has(stamp(key, each)) }
    invariant every each: Edit {
      kept.has(each) == (rivals[..done].has(each) and not is_outdone(each, winner, rivals))
    }

    if is_outdone(rival, winner, rivals) {
      replaced.push(stamp(key, rival))
    } else {
      kept.push(rival)
    }
  }

  kept.sort_with((a, b) => a.beats(b))
  kept.dedup()
  replaced.sort()
  replaced.dedup()
  Record { key, winner, kept, replaced, floor }
}

fn is_outdone(rival: Edit, winner: Edit, rivals: [Edit]) -> Bool {
  repeats(winner, rival) or rivals.any(other => repeats(other, rival))
}

fn repeats(later: Edit, earlier: Edit) -> Bool {
  later.revision > earlier.revision and later.value == earlier.value
}
