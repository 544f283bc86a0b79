// The count and checksum of a set of records.
//
// A checksum is the sum of its records' hashes. Sums can be added in any grouping, which is why the
// shape of a tree doesn't matter, and subtracted, which gives a range from two prefixes.
import sha256 { Sha256 }
import ./record { Record }

// Each half is summed by itself, modulo 2^64.
pub data Checksum { high: u64 = 0, low: u64 = 0 }
pub data Summary { count: Size = 0, checksum: Checksum = Checksum {} }

// The first 16 bytes of a SHA-256. No key holds a tab, so no two records give it the same input.
pub fn hash(record: Record) -> Checksum {
  var hasher = Sha256.new()
  hasher.add(u64(record.revision).be_bytes())
  hasher.add(record.key)
  if record.value is some(value) {
    hasher.add("\t")
    hasher.add(value)
  }

  digest = hasher.digest()
  Checksum { high: digest.load_be64(0), low: digest.load_be64(8) }
}

// What it means for a summary to be right. It mentions only the records, and no pages.
pub spec fn Summary.describes(self, records: [Record]) -> Bool {
  @count == records.size
    and @checksum.high == records.sum(record => hash(record).high) % (1 << 64)
    and @checksum.low == records.sum(record => hash(record).low) % (1 << 64)
}

pub fn summarize(records: [Record]) -> Summary {
  claim result.describes(records)

  var total = Summary {}
  for record in records {
    total = total.plus(Summary { count: 1, checksum: hash(record) })
  }

  total
}

// The summaries of the first 0, 1, 2 and so on of the records, up to all of them.
pub fn summarize_prefixes(records: [Record]) -> List<Summary> {
  claim describe_prefixes(result, records)

  var prefixes: List<Summary> = [Summary {}]
  for done, record in records {
    prefixes.push(prefixes[done].plus(Summary { count: 1, checksum: hash(record) }))
  }

  prefixes
}

pub spec fn describe_prefixes(prefixes: [Summary], records: [Record]) -> Bool {
  prefixes.size == records.size + 1
    and every size in 0..prefixes.size { prefixes[size].describes(records[..size]) }
}

pub fn Summary.plus(self, other: Summary) -> Summary {
  Summary {
    count: @count + other.count,
    checksum: Checksum {
      high: @checksum.high +% other.checksum.high,
      low: @checksum.low +% other.checksum.low,
    },
  }
}

pub fn Summary.minus(self, part: Summary) -> Summary {
  require part.count <= @count

  Summary {
    count: @count - part.count,
    checksum: Checksum {
      high: @checksum.high -% part.checksum.high,
      low: @checksum.low -% part.checksum.low,
    },
  }
}

pub fn Checksum.hex(self) -> Text { "{@high.hex(16)}{@low.hex(16)}" }

// Wherever some records are cut in two, the summaries of the parts add up to that of the whole.
pub proof fn parts_add_up(a: Summary, b: Summary, left: [Record], right: [Record]) {
  require a.describes(left), b.describes(right)

  claim a.plus(b).describes(left + right)
}

// Taking a prefix's summary from the whole's leaves that of the rest.
pub proof fn prefix_comes_off(whole: Summary, prefix: Summary, left: [Record], right: [Record]) {
  require whole.describes(left + right), prefix.describes(left)

  claim whole.minus(prefix).describes(right)
}
