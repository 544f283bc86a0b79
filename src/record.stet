// A record of the register, and the rule that chooses between two copies of one.

// Records are listed and loaded as lines of KEY, a tab and VALUE, so neither may break a line.
pub type RecordKey = Text where is_key(it), "can't be empty, or hold a tab or a line break"
pub type Value = Text where is_one_line(it), "can't hold a line break"
pub type Revision = Int where it >= 1

// One edit of a record. Equal ones are the same edit, wherever they were made.
pub data Edit { revision: Revision, value: Value? }

// Enough to recognize an edit without holding its value.
pub data Stamp { revision: Revision, digest: u64 }

Stamp is Ordered

// A deleted record stays, with no value, so that its deletion reaches the other offices.
pub data Record {
  key: RecordKey,
  winner: Edit,
  // The edits that lost to it without being replaced, strongest first.
  kept: List<Edit> = [],
  // The edits that it or those have replaced.
  replaced: List<Stamp> = [],
  // An earlier release's edit doesn't say what it replaced, so it's taken to replace every lower
  // revision that isn't kept. This is the highest revision of such an edit, or else 1.
  floor: Revision,
} where is_possible(winner, kept, replaced, floor)

pub fn is_possible(winner: Edit, kept: [Edit], replaced: [Stamp], floor: Revision) -> Bool {
  floor <= winner.revision
    and (replaced.all(stamp => stamp.revision < winner.revision))
    and (kept.all(loser => winner.beats(loser)))
    and (every at in 1..kept.size { kept[at - 1].beats(kept[at]) })
}

// A record that's just its winner, as a new one is, and any that an earlier release holds.
pub fn Record.plain(take key: RecordKey, take winner: Edit) -> Record {
  Record { key, floor: winner.revision, winner }
}

pub fn Record.is_plain(self) -> Bool {
  @kept.is_empty() and @replaced.is_empty() and @floor == @winner.revision
}

pub fn Record.has_same_edits(self, other: Record) -> Bool {
  @winner == other.winner and @kept == other.kept
}

fn is_one_line(text: Str) -> Bool { not text.has('\n') and not text.has('\r') }

fn is_key(text: Str) -> Bool {
  not text.is_empty() and not text.has('\t') and is_one_line(text)
}

pub fn Record.supersedes(self, other: Record) -> Bool { @winner.beats(other.winner) }

// Says whether this edit wins over the other. Ties are broken by the values alone, so that every
// office makes the same choice.
pub fn Edit.beats(self, other: Edit) -> Bool {
  claim if @revision != other.revision { result == (@revision > other.revision) }

  // In a tie, a value beats a deletion, and the value that sorts last beats the other.
  claim if @revision == other.revision {
    result == (@value is some(ours) and (if other.value is some(theirs) { theirs < ours }))
  }

  if @revision != other.revision { return @revision > other.revision }
  value = @value else return false
  other_value = other.value else return true
  value > other_value
}

// Of two different edits exactly one wins, so two offices can neither swap them nor both show their
// own.
pub proof fn exactly_one_edit_wins(a: Edit, b: Edit) {
  claim if a == b { not a.beats(b) } else { a.beats(b) != b.beats(a) }
}

// The winner among three offices doesn't depend on which two meet first.
pub proof fn winning_is_transitive(a: Edit, b: Edit, c: Edit) {
  claim if a.beats(b) and b.beats(c) { a.beats(c) }
}
