// The count and checksum of a set of records.
//
// A checksum is the sum of the hashes of its records' edits, both winning and kept. Sums can be
// added in any grouping, which is why the shape of a tree doesn't matter, and subtracted, which
// gives a range from two prefixes.
import sha256 { Sha256 }
import ./layout { Layout }
import ./record { Edit, Record }

// Each half is summed by itself, modulo 2^64.
pub data Checksum { high: u64 = 0, low: u64 = 0 }

// The kept edits are summed apart, since an earlier release compares only the winners.
pub data Summary { count: Size = 0, winners: Checksum = Checksum {}, kept: Checksum = Checksum {} }

// What offices compare.
pub data Fingerprint { count: Size = 0, checksum: Checksum = Checksum {} }

// The first 16 bytes of a SHA-256. No key holds a tab, so no two edits give it the same input.
pub fn hash_edit(key: Str, an_edit: Edit) -> Checksum {
  var hasher = Sha256.new()
  hasher.add(u64(an_edit.revision).be_bytes())
  hasher.add(key)
  if an_edit.value is some(text) {
    hasher.add("\t")
    hasher.add(text)
  }

  digest = hasher.digest()
  Checksum { high: digest.load_be64(0), low: digest.load_be64(8) }
}

// The hash of the record's winner.
pub fn hash(record: Record) -> Checksum { hash_edit(record.key, record.winner) }

pub fn hash_kept(record: Record) -> Checksum {
  spec hashes = record.kept.map(loser => hash_edit(record.key, loser))
  claim result.high == hashes.sum(each => each.high) % (1 << 64)
  claim result.low == hashes.sum(each => each.low) % (1 << 64)

  var sum = Checksum {}
  for loser in record.kept { sum = sum.plus(hash_edit(record.key, loser)) }

  sum
}

pub fn summarize_one(record: Record) -> Summary {
  Summary { count: 1, winners: hash(record), kept: hash_kept(record) }
}

// What it means for a summary to be right. It mentions only the records, and no pages.
pub spec fn Summary.describes(self, records: [Record]) -> Bool {
  @count == records.size
    and @winners.high == records.sum(record => hash(record).high) % (1 << 64)
    and @winners.low == records.sum(record => hash(record).low) % (1 << 64)
    and @kept.high == records.sum(record => hash_kept(record).high) % (1 << 64)
    and @kept.low == records.sum(record => hash_kept(record).low) % (1 << 64)
}

// An earlier release's checksum is of the winners alone, and this one's is of every edit.
pub spec fn Fingerprint.describes(self, records: [Record], layout: Layout) -> Bool {
  high = records.sum(record => hash(record).high)
  low = records.sum(record => hash(record).low)
  kept_high = if layout is :current { records.sum(record => hash_kept(record).high) } else { 0 }
  kept_low = if layout is :current { records.sum(record => hash_kept(record).low) } else { 0 }
  @count == records.size
    and @checksum.high == (high + kept_high) % (1 << 64)
    and @checksum.low == (low + kept_low) % (1 << 64)
}

pub fn Summary.fingerprint(self, layout: Layout) -> Fingerprint {
  checksum = match layout {
    :earlier => @winners
    :current => @winners.plus(@kept)
  }

  Fingerprint { count: @count, checksum }
}

pub proof fn fingerprint_is_right(summary: Summary, records: [Record], layout: Layout) {
  require summary.describes(records)

  claim summary.fingerprint(layout).describes(records, layout)
}

pub fn summarize(records: [Record]) -> Summary {
  claim result.describes(records)

  var total = Summary {}
  for record in records { total = total.plus(summarize_one(record)) }

  total
}

// The summaries of the first 0, 1, 2 and so on of the records, up to all of them.
pub fn summarize_prefixes(records: [Record]) -> List<Summary> {
  claim describe_prefixes(result, records)

  var prefixes: List<Summary> = [Summary {}]
  for done, record in records { prefixes.push(prefixes[done].plus(summarize_one(record))) }

  prefixes
}

pub spec fn describe_prefixes(prefixes: [Summary], records: [Record]) -> Bool {
  prefixes.size == records.size + 1
    and every size in 0..prefixes.size { prefixes[size].describes(records[..size]) }
}

pub fn Summary.plus(self, other: Summary) -> Summary {
  Summary {
    count: @count + other.count,
    winners: @winners.plus(other.winners),
    kept: @kept.plus(other.kept),
  }
}

pub fn Summary.minus(self, part: Summary) -> Summary {
  require part.count <= @count

  Summary {
    count: @count - part.count,
    winners: @winners.minus(part.winners),
    kept: @kept.minus(part.kept),
  }
}

fn Checksum.plus(self, other: Checksum) -> Checksum {
  Checksum { high: @high +% other.high, low: @low +% other.low }
}

fn Checksum.minus(self, part: Checksum) -> Checksum {
  Checksum { high: @high -% part.high, low: @low -% part.low }
}

pub fn Summary.has_kept(self) -> Bool { @kept != Checksum {} }

pub fn Checksum.hex(self) -> Text { "{@high.hex(16)}{@low.hex(16)}" }

// Wherever some records are cut in two, the summaries of the parts add up to that of the whole.
pub proof fn parts_add_up(a: Summary, b: Summary, left: [Record], right: [Record]) {
  require a.describes(left), b.describes(right)

  claim a.plus(b).describes(left + right)
}

// Taking a prefix's summary from the whole's leaves that of the rest.
pub proof fn prefix_comes_off(whole: Summary, prefix: Summary, left: [Record], right: [Record]) {
  require whole.describes(left + right), prefix.describes(left)

  claim whole.minus(prefix).describes(right)
}
