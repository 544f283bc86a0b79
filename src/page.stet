// The layout of a store's page file. Page 0 is the header. Every other page holds the number of the
// next page in its chain (4 bytes, 0 at the end), the size of its payload (2), the payload, padding
// and a CRC (4).
import bytes { Bytes }
import cursor
import ./damage { Damaged }
import ./fields
import ./summary { Summary }

pub const min_size = 128
pub const default_size = 4096

pub type PageSize = Int
  where min_size <= it <= 65_536 and it.is_power_of_two(),
    "must be a power of two from 128 to 65536"

pub type PageNumber = u32 where it > 0

pub data Header {
  page_size: PageSize,
  page_count: PageNumber = 1,
  first_free: PageNumber? = none,
  root: PageNumber? = none,
  // No branch has the root's summary, so it's kept here.
  root_summary: Summary? = none,
}

// The root's summary follows the other fields, where the first release writes zeros and reads
// nothing.
Header is Bytes {
  is_saved = true
  skip root_summary
}

pub data Page { next: PageNumber?, payload: List<u8> }

// Each commit writes this, so that an earlier release refuses the whole store, and not just the
// pages that it can't read.
const magic = "rangetree 2\n"
const earlier_magic = "rangetree 1\n"
const payload_offset = 6

pub fn capacity(page_size: PageSize) -> Size { page_size - payload_offset - damage.seal_size }

pub fn damaged(number: PageNumber, problem: Str) -> Damaged {
  Damaged { problem: "page {number} {problem}" }
}

// Where the CRC is, within the page at this offset in the file.
pub fn crc_position(offset: Size, page_size: PageSize) -> Size {
  (if offset == 0 { min_size } else { page_size }) - damage.seal_size
}

// The header is sealed within the smallest page size, so that it can be read before that's known.
pub fn Header.encode(self) -> List<u8> {
  var contents = concat([magic, bytes.encode(self)])
  if @root_summary is some(summary) { fields.put_summary(edit contents, summary) }
  contents.grow_to(min_size - damage.seal_size, 0)
  var image = damage.seal(contents)
  image.grow_to(@page_size, 0)
  image
}

pub fn Header.decode(image: [u8]) -> Header? {
  contents = try damage.unseal(try image.slice(0, min_size))
  body = try (contents.strip_prefix(magic) else contents.strip_prefix(earlier_magic))
  var at = 0, header = try bytes.try_decode_at<Header>(body, edit at), rest = cursor.new(body[at..])

  // With no kept edits, the padding reads as their checksum.
  summary = fields.read_summary(edit rest, has_kept: true) catch _ { return none }
  if summary.count > 0 { header.root_summary = summary }
  header
}

pub fn Page.encode(self, number: PageNumber, page_size: PageSize) -> List<u8> {
  require @payload.size <= capacity(page_size)

  var contents = List<u8>()
  contents.reserve(page_size)
  contents.put_le32(if @next is some(next) { next } else { 0 })
  contents.put_le16(u16(@payload.size))
  contents.extend(@payload)
  contents.grow_to(page_size - damage.seal_size, 0)
  damage.seal(contents, number)
}

pub fn Page.decode(image: [u8], number: PageNumber) -> Page? {
  contents = try damage.unseal(image, number)
  payload = try contents.slice(payload_offset, payload_offset + Int(try contents.le16(4)))
  Page { next: PageNumber.of(try contents.le32(0)), payload }
}
