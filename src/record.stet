// A record of the register, and the rule that chooses between two copies of one.

// Records are listed and loaded as lines of KEY, a tab and VALUE, so neither may break a line.
pub type RecordKey = Text where is_key(it), "can't be empty, or hold a tab or a line break"
pub type Value = Text where is_one_line(it), "can't hold a line break"
pub type Revision = Int where it >= 1

// A deleted record stays, with no value, so that its deletion reaches the other offices.
pub data Record { key: RecordKey, revision: Revision, value: Value? }

fn is_one_line(text: Str) -> Bool { not text.has('\n') and not text.has('\r') }

fn is_key(text: Str) -> Bool {
  not text.is_empty() and not text.has('\t') and is_one_line(text)
}

// Says whether this copy of a record replaces the other. Ties are broken by the values alone, so
// that every office makes the same choice.
pub fn Record.supersedes(self, other: Record) -> Bool {
  claim if @revision != other.revision { result == (@revision > other.revision) }

  // In a tie, a value beats a deletion, and the value that sorts last beats the other.
  claim if @revision == other.revision {
    result == (@value is some(ours) and (if other.value is some(theirs) { theirs < ours }))
  }

  if @revision != other.revision { return @revision > other.revision }
  value = @value else return false
  other_value = other.value else return true
  value > other_value
}

// Of two different copies exactly one wins, so two offices can neither swap them nor both keep
// their own.
pub proof fn exactly_one_copy_wins(a: Record, b: Record) {
  require a.key == b.key

  claim if a == b { not a.supersedes(b) } else { a.supersedes(b) != b.supersedes(a) }
}

// The winner among three offices doesn't depend on which two meet first.
pub proof fn winning_is_transitive(a: Record, b: Record, c: Record) {
  claim if a.supersedes(b) and b.supersedes(c) { a.supersedes(c) }
}
