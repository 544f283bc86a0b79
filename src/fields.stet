// The fields that pages and messages are made of. Numbers are varints, and text follows its size.
import cursor { Cursor }
import leb128
import ./record { Edit, Record, RecordKey, Revision, Stamp, Value, is_possible }
import ./summary { Checksum, Summary }

must only panic explicitly

pub data Malformed {}

const checksum_size = 16

// This starts an entry that has more fields than an earlier release knows. It stands where that
// release expects a number above zero, so the entry can't be misread.
pub const extension_flag: u8 = 0
pub const flag_size = 1

// Reads the flag, if it's next.
pub fn read_extension_flag(edit input: Cursor) -> Bool {
  if input.rest.first() != extension_flag { return false }
  _ = input.u8()
  true
}

pub fn number_size(number: u64) -> Size { max(1, Int(number.bit_width()).ceil_div(7)) }

pub fn text_size(text: Str) -> Int { number_size(u64(text.size)) + text.size }

pub fn put_text(edit out: List<u8>, text: [u8]) {
  leb128.put(edit out, u64(text.size))
  out.extend(text)
}

pub fn to_key(bytes: [u8]) -> RecordKey {
  text = bytes.utf8() else fail Malformed {}
  key = RecordKey.of(text) else fail Malformed {}
  key
}

pub fn read_revision(edit input: Cursor) -> Revision {
  number = Int.of(input.varint()) else fail Malformed {}
  revision = Revision.of(number) else fail Malformed {}
  revision
}

// An edit is its revision, and then 0 for a deletion, or else one more than the value's size, and
// the value.
pub fn put_edit(edit out: List<u8>, an_edit: Edit) {
  leb128.put(edit out, u64(an_edit.revision))
  text = an_edit.value else return out.push(0)
  leb128.put(edit out, u64(text.size + 1))
  out.extend(text)
}

fn edit_size(an_edit: Edit) -> Int {
  revision_size = number_size(u64(an_edit.revision))
  text = an_edit.value else return revision_size + 1
  revision_size + number_size(u64(text.size + 1)) + text.size
}

pub fn read_edit(edit input: Cursor) -> Edit {
  revision = read_revision(edit input)
  marker = input.varint_size()
  if marker == 0 { return Edit { revision, value: none } }
  text = input.bytes(marker - 1).utf8() else fail Malformed {}
  value = Value.of(text) else fail Malformed {}
  Edit { revision, value }
}

pub fn put_stamps(edit out: List<u8>, stamps: [Stamp]) {
  leb128.put(edit out, u64(stamps.size))
  for stamp in stamps {
    leb128.put(edit out, u64(stamp.revision))
    out.put_be64(stamp.digest)
  }
}

pub fn read_stamps(edit input: Cursor) -> List<Stamp> {
  var stamps = List<Stamp>()
  for _ in 0..input.varint_size() {
    stamps.push(Stamp { revision: read_revision(edit input), digest: input.be64() })
  }

  stamps
}

// A record's body is all but its key. A plain record's is just its winner. Any other's is the flag,
// the winner, how far the floor is below it, and the kept and the replaced edits, each after their
// count.
pub fn put_body(edit out: List<u8>, record: Record) {
  if record.is_plain() { return put_edit(edit out, record.winner) }
  out.push(extension_flag)
  put_edit(edit out, record.winner)
  leb128.put(edit out, u64(record.winner.revision - record.floor))
  leb128.put(edit out, u64(record.kept.size))
  for loser in record.kept { put_edit(edit out, loser) }
  put_stamps(edit out, record.replaced)
}

pub fn body_size(record: Record) -> Int {
  if record.is_plain() { return edit_size(record.winner) }
  var body = List<u8>()
  put_body(edit body, record)
  body.size
}

pub fn read_plain_body(edit input: Cursor, take key: RecordKey) -> Record {
  Record.plain(key, read_edit(edit input))
}

pub fn read_body(edit input: Cursor, take key: RecordKey) -> Record {
  if not read_extension_flag(edit input) { return read_plain_body(edit input, key) }
  winner = read_edit(edit input)
  floor = Revision.of(i128(winner.revision) - input.varint()) else fail Malformed {}
  var kept = List<Edit>()
  for _ in 0..input.varint_size() { kept.push(read_edit(edit input)) }
  replaced = read_stamps(edit input)
  if not is_possible(winner, kept, replaced, floor) { fail Malformed {} }
  Record { key, winner, kept, replaced, floor }
}

pub fn put_checksum(edit out: List<u8>, checksum: Checksum) {
  out.put_be64(checksum.high)
  out.put_be64(checksum.low)
}

pub fn read_checksum(edit input: Cursor) -> Checksum {
  high = input.be64()
  Checksum { high, low: input.be64() }
}

// A summary ends with the kept edits' checksum only if there are any. Whatever holds the summary
// says whether that follows.
pub fn put_summary(edit out: List<u8>, summary: Summary) {
  leb128.put(edit out, u64(summary.count))
  put_checksum(edit out, summary.winners)
  if summary.has_kept() { put_checksum(edit out, summary.kept) }
}

pub fn summary_size(summary: Summary) -> Int {
  number_size(u64(summary.count)) + checksum_size * if summary.has_kept() { 2 } else { 1 }
}

pub fn read_summary(edit input: Cursor, has_kept: Bool) -> Summary {
  count = input.varint_size()
  winners = read_checksum(edit input)
  Summary { count, winners, kept: if has_kept { read_checksum(edit input) } else { Checksum {} } }
}
