// The fields that pages and messages are made of. Numbers are varints, and text follows its size.
import cursor { Cursor }
import leb128
import ./record { Record, RecordKey, Revision, Value }
import ./summary { Checksum, Summary }

must only panic explicitly

pub data Malformed {}

const checksum_size = 16

pub fn number_size(number: u64) -> Size { max(1, Int(number.bit_width()).ceil_div(7)) }

pub fn text_size(text: Str) -> Int { number_size(u64(text.size)) + text.size }

pub fn put_text(edit out: List<u8>, text: [u8]) {
  leb128.put(edit out, u64(text.size))
  out.extend(text)
}

pub fn to_key(bytes: [u8]) -> RecordKey {
  text = bytes.utf8() else fail Malformed {}
  key = RecordKey.of(text) else fail Malformed {}
  key
}

pub fn read_revision(edit input: Cursor) -> Revision {
  number = Int.of(input.varint()) else fail Malformed {}
  revision = Revision.of(number) else fail Malformed {}
  revision
}

// A record's body is all but its key: the revision, and then 0 for a deletion, or else one more
// than the value's size, and the value.
pub fn put_body(edit out: List<u8>, record: Record) {
  leb128.put(edit out, u64(record.revision))
  value = record.value else return out.push(0)
  leb128.put(edit out, u64(value.size + 1))
  out.extend(value)
}

pub fn body_size(record: Record) -> Int {
  revision_size = number_size(u64(record.revision))
  value = record.value else return revision_size + 1
  revision_size + number_size(u64(value.size + 1)) + value.size
}

pub fn read_body(edit input: Cursor, take key: RecordKey) -> Record {
  revision = read_revision(edit input)
  marker = input.varint_size()
  if marker == 0 { return Record { key, revision, value: none } }
  text = input.bytes(marker - 1).utf8() else fail Malformed {}
  value = Value.of(text) else fail Malformed {}
  Record { key, revision, value }
}

pub fn put_checksum(edit out: List<u8>, checksum: Checksum) {
  out.put_be64(checksum.high)
  out.put_be64(checksum.low)
}

pub fn read_checksum(edit input: Cursor) -> Checksum {
  high = input.be64()
  Checksum { high, low: input.be64() }
}

pub fn put_summary(edit out: List<u8>, summary: Summary) {
  leb128.put(edit out, u64(summary.count))
  put_checksum(edit out, summary.checksum)
}

pub fn summary_size(summary: Summary) -> Int { number_size(u64(summary.count)) + checksum_size }

pub fn read_summary(edit input: Cursor) -> Summary {
  count = input.varint_size()
  Summary { count, checksum: read_checksum(edit input) }
}
