// Which of a record's edits stand, and which have been replaced.
//
// A record always travels whole, so one list of replaced edits serves its winner and all that it
// keeps.
import ./record { Record, RecordKey, Revision, Stamp, Value, Version }
import ./summary { hash_edit }

pub fn stamp(key: Str, version: Version) -> Stamp {
  Stamp { revision: version.revision, digest: hash_edit(key, version.revision, version.value).high }
}

// The record after an office's own edit.
pub fn overwrite(held: Record, take value: Value?) -> Record {
  require held.revision < Int.max_value()

  winner = Version { revision: held.revision + 1, value }
  replaced = held.replaced + [stamp(held.key, held.winner())]
  assemble(held.key, winner, held.kept, replaced, held.floor())
}

// The record after a settlement, which also replaces all that's kept.
pub fn settle(held: Record, take value: Value?) -> Record {
  require held.revision < Int.max_value()

  winner = Version { revision: held.revision + 1, value }
  settled = ([held.winner()] + held.kept).map(version => stamp(held.key, version))
  assemble(held.key, winner, [], held.replaced + settled, held.floor())
}

// The record after two copies of it have met.
pub fn merge(a: Record, b: Record) -> Record {
  require a.key == b.key

  (winner, loser) = if b.supersedes(a) {
    (b.winner(), a.winner())
  } else {
    (a.winner(), b.winner())
  }

  floor = max(a.floor(), b.floor())

  // A loser below the floor isn't noted as replaced, since another office may already keep it.
  var rivals = a.kept + b.kept
  if loser.revision >= floor and loser != winner { rivals.push(loser) }

  replaced = a.replaced + b.replaced
  rivals.retain(rival => not replaced.has(stamp(a.key, rival)))
  assemble(a.key, winner, rivals, replaced, floor)
}

// The copy that another office has, if it says that this one has also replaced these edits. Some
// may be too new for that, if this office has since restored a backup.
pub fn with_replaced(held: Record, stamps: [Stamp]) -> Record {
  Record { ..held, replaced: held.replaced + stamps.filter(each => each.revision < held.revision) }
}

// Keeps the winner's rivals, except that of two edits with the same value, the higher revision
// replaces the lower.
fn assemble(
  take key: RecordKey,
  take winner: Version,
  rivals: [Version],
  take replaced: List<Stamp>,
  floor: Revision,
) -> Record {
  var kept = List<Version>()
  for rival in rivals {
    if repeats(winner, rival) or rivals.any(other => repeats(other, rival)) {
      replaced.push(stamp(key, rival))
    } else {
      kept.push(rival)
    }
  }

  kept.sort_with((a, b) => a.beats(b))
  kept.dedup()
  replaced.sort()
  replaced.dedup()
  Version { revision, value } = take winner
  Record { key, revision, value, kept, replaced, depth: revision - floor }
}

fn repeats(later: Version, earlier: Version) -> Bool {
  later.revision > earlier.revision and later.value == earlier.value
}
