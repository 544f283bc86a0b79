// The messages that offices exchange: a magic number, some items and a CRC. Each message can be
// answered by itself, so they may arrive in any order.
import cursor { Cursor }
import io
import leb128
import ./damage
import ./fields { Malformed }
import ./key_range { KeyRange }
import ./layout { Layout }
import ./record { Record, RecordKey, Revision, Stamp }
import ./summary { Checksum, Fingerprint }

// Enough about a record to tell whether another copy is older, newer or the same.
pub data Entry { key: RecordKey, revision: Revision, checksum: Checksum }

pub type Item =
  | summary(KeyRange, Fingerprint)    // The sender's count and checksum for a range.
  | inventory(KeyRange, List<Entry>)  // An entry for each record that the sender has in a range.
  | request(RecordKey)                // The sender needs this record.
  | record(Record)                    // The receiver lacks this record, or has another copy.
  | replaced(RecordKey, List<Stamp>)  // The receiver's copy has also replaced these edits.

const magic_size = 3

// This release begins its messages in the earlier layout with this mark. To an earlier release it's
// an inventory of an empty range, which needs no reply.
const mark: [u8; 7] = [1, 0, 0, 1, 0, 0, 0]

// Which release wrote a message, and so how much its records say.
pub type Kind =
  | earlier  // An earlier release wrote it, and knew only each record's winner.
  | marked   // This release wrote it in the earlier layout, which left out all but the winners.
  | current  // This release wrote it in its own layout, so its records are whole.

pub data Message { kind: Kind, items: List<Item> }

fn layout_of(contents: [u8]) -> Layout? {
  for layout in Layout.all {
    if contents.starts_with(layout.magic) { return layout }
  }

  none
}

// Each item starts with its tag's position here.
type Tag = summary | inventory | request | record | replaced

// Writes one message. A key is written as the number of bytes that it shares with the one before,
// and then the rest.
type Writer { layout: Layout, empty_size: Size, bytes: List<u8>, last_key: Text = "" }

fn Writer.new(layout: Layout) -> Writer {
  var bytes = copy layout.magic.bytes
  if layout is :earlier { bytes.extend(mark) }
  Writer { layout, empty_size: bytes.size, bytes }
}

fn Writer.put_key(edit self, key: Str) {
  var common = 0
  while common < min(key.size, @last_key.size) and key[common] == @last_key[common] { common += 1 }
  leb128.put(edit @bytes, u64(common))
  fields.put_text(edit @bytes, key.bytes[common..])
  @last_key = key
}

fn Writer.put_range(edit self, range: KeyRange) {
  @put_key(range.start)
  @bytes.push(if range.end is none { 0 } else { 1 })
  if range.end is some(end) { @put_key(end) }
}

fn Writer.put_tag(edit self, tag: Tag) { @bytes.push(u8(Int(tag))) }

fn Writer.put_item(edit self, item: Item) {
  match item {
    :summary(range, fingerprint) => {
      @put_tag(:summary)
      @put_range(range)
      leb128.put(edit @bytes, u64(fingerprint.count))
      fields.put_checksum(edit @bytes, fingerprint.checksum)
    }
    :inventory(range, entries) => {
      @put_tag(:inventory)
      @put_range(range)
      leb128.put(edit @bytes, u64(entries.size))
      for entry in entries {
        @put_key(entry.key)
        leb128.put(edit @bytes, u64(entry.revision))
        fields.put_checksum(edit @bytes, entry.checksum)
      }
    }
    :request(key) => {
      @put_tag(:request)
      @put_key(key)
    }
    :record(record) => {
      @put_tag(:record)
      @put_key(record.key)
      match @layout {
        :earlier => fields.put_edit(edit @bytes, record.winner)
        :current => fields.put_body(edit @bytes, record)
      }
    }
    :replaced(key, stamps) => {
      @put_tag(:replaced)
      @put_key(key)
      fields.put_stamps(edit @bytes, stamps)
    }
  }
}

// Packs items into messages of at most `max_size` bytes. An item that's larger goes alone.
pub type Packer {
  pub readonly layout: Layout,
  max_size: Size,
  finished: List<List<u8>> = [],
  current: Writer,
}

pub fn Packer.new(max_size: Size, layout: Layout = :current) -> Packer {
  Packer { layout, max_size, current: Writer(layout) }
}

pub fn Packer.add(edit self, item: Item) {
  size_before = @current.bytes.size
  @current.put_item(item)
  if size_before > @current.empty_size and @current.bytes.size + damage.seal_size > @max_size {
    @current.bytes.truncate(size_before)
    @end_message()
    @current.put_item(item)
  }
}

fn Packer.end_message(edit self) {
  full = replace(edit @current, Writer(@layout))
  @finished.push(damage.seal(full.bytes))
}

pub fn Packer.finish(take self) -> List<List<u8>> {
  if @current.bytes.size > @current.empty_size { @end_message() }
  @finished
}

// Returns none unless the whole message is intact.
pub fn decode(message: [u8]) -> Message? {
  claim never panics

  contents = try damage.unseal(message)
  layout = try layout_of(contents)
  rest = try contents.strip_prefix(layout.magic)
  (kind, body) = match (layout, rest.strip_prefix(mark)) {
    (:earlier, none) => (Kind.earlier, rest)
    (:earlier, some(after_mark)) => (Kind.marked, after_mark)
    (:current, _) => (Kind.current, rest)
  }

  var reader = Reader { layout, input: cursor.new(body) }, items = List<Item>()
  while not reader.input.is_at_end() {
    item = reader.item() catch _ { return none }
    items.push(item)
  }

  Message { kind, items }
}

// Like `decode`. A damaged file may be larger than memory, so it's checked before it's loaded.
pub fn decode_file(file: io.File) -> Message? {
  start = try file.read_exact(0, magic_size)
  if layout_of(start) is none or not damage.is_sealed(file) { return none }
  decode(file.read_all())
}

type Reader { layout: Layout, input: Cursor, last_key: List<u8> = [] }

// A range's bound is written as a key is, but needn't be a valid one.
fn Reader.bound(edit self) -> Text {
  common = @input.varint_size()
  if common > @last_key.size { fail Malformed {} }
  @last_key.truncate(common)
  @last_key.extend(@input.length_prefixed())
  text = @last_key.utf8() else fail Malformed {}
  text
}

fn Reader.key(edit self) -> RecordKey { fields.to_key(@bound()) }

fn Reader.range(edit self) -> KeyRange {
  start = @bound()
  has_end = @input.u8()
  if has_end == 0 { return KeyRange { start } }
  end = @bound()
  if has_end != 1 or end < start { fail Malformed {} }
  KeyRange { start, end }
}

fn Reader.fingerprint(edit self) -> Fingerprint {
  count = @input.varint_size()
  Fingerprint { count, checksum: fields.read_checksum(edit @input) }
}

fn Reader.entries(edit self) -> List<Entry> {
  var entries = List<Entry>()
  for _ in 0..@input.varint_size() {
    key = @key()
    revision = fields.read_revision(edit @input)
    entries.push(Entry { key, revision, checksum: fields.read_checksum(edit @input) })
  }

  entries
}

fn Reader.item(edit self) -> Item {
  tag = Tag.all.get(@input.u8()) else fail Malformed {}
  match tag {
    :summary => :summary(@range(), @fingerprint())
    :inventory => :inventory(@range(), @entries())
    :request => :request(@key())
    :record => {
      key = @key()
      match @layout {
        :earlier => :record(fields.read_plain_body(edit @input, key))
        :current => :record(fields.read_body(edit @input, key))
      }
    }
    :replaced if @layout is :earlier => fail Malformed {}
    :replaced => :replaced(@key(), fields.read_stamps(edit @input))
  }
}
