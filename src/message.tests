import codec
import ./record { Edit, Stamp, plain_record }

fn pack(items: [Item], max_size: Size, layout: Layout = :current) -> List<List<u8>> {
  var packer = Packer(max_size, layout)
  for item in items { packer.add(item) }
  packer.finish()
}

// The message as an earlier release would have written it, with its magic number and no mark. The
// items' bytes are left as they are, so this suits an offer, or any message in the earlier layout.
pub fn as_earlier_release(message: [u8]) -> List<u8> {
  body = message[3..message.size - damage.seal_size]
  damage.seal(concat(["RT1", body.strip_prefix([1, 0, 0, 1, 0, 0, 0]) else body]))
}

// Two of these keys share half of a character.
fn sample() -> List<Item> {
  checksum = Checksum { high: 1, low: 2 }
  [
    :summary(KeyRange { end: "é" }, Fingerprint { count: 300, checksum }),
    :inventory(KeyRange { start: "é" }, [Entry { key: "ê1", revision: 2, checksum }]),
    :request("ê2"),
    :record(plain_record("ê3", 1, "dry")),
    :record(plain_record("ê4", 200, none)),
  ]
}

// The sample as the first release wrote it: the magic number, an item on each line, and the CRC.
// Offices upgrade at different times, so a new layout needs a new magic number.
const first_release_hex = """
  525431
  00 0000 01 0002c3a9 ac02 00000000000000010000000000000002
  01 0200 00 01 0102aa31 02 00000000000000010000000000000002
  02 020132
  03 020133 01 04647279
  03 020134 c801 00
  25e485d2
  """

test "every kind of item is read and written as the first release did, but for the mark" {
  message = try codec.from_hex(first_release_hex.words().list().join(""))
  expect decode(message) == Message { kind: :earlier, items: sample() }

  marked =
    damage.seal(concat(["RT1", [u8(1), 0, 0, 1, 0, 0, 0], (try damage.unseal(message))[3..]]))
  expect pack(sample(), 1000, :earlier) == [marked]
  expect as_earlier_release(marked) == message
  expect decode(marked) == Message { kind: :marked, items: sample() }
}

test "anywhere else, the mark is what an earlier release takes it for: no keys in an empty range" {
  nothing = Item.inventory(KeyRange { end: "" }, [])
  expect decode(damage.seal(concat(["RT2", mark]))) == Message { kind: :current, items: [nothing] }
  expect decode(damage.seal(concat(["RT1\u{2}\u{0}\u{1}a", mark])))
    == Message { kind: :earlier, items: [:request("a"), nothing] }
}

fn disputed() -> Record {
  Record {
    key: "ê5",
    winner: Edit { revision: 3, value: "dry" },
    kept: [Edit { revision: 3, value: none }, Edit { revision: 2, value: "wet" }],
    replaced: [Stamp { revision: 1, digest: 7 }],
    floor: 1,
  }
}

// The magic number and the key, the winner and how far the floor is below it, and then the kept and
// the replaced edits.
test "a record's kept and replaced edits are written as this release first did" {
  contents = try codec.from_hex(
    "52543203" + "0003c3aa35" + "00030464727902" + "0203000204776574" + "01010000000000000007"
  )
  expect pack([:record(disputed())], 1000) == [damage.seal(contents)]
}

test "word of replaced edits is only read in this release's layout" {
  item = Item.replaced("a", [Stamp { revision: 1, digest: 7 }])
  contents = try codec.from_hex("52543204" + "000161" + "01010000000000000007")
  expect pack([item], 1000) == [damage.seal(contents)]
  expect decode(damage.seal(contents.replace("RT2", "RT1"))) is none
}

test "the earlier layout has only a record's winner" (record: Record) {
  winner = Record { ..record, kept: [], replaced: [], floor: record.winner.revision }
  expect decode(pack([:record(record)], 1000, :earlier)[0])
    == Message { kind: :marked, items: [:record(winner)] }
}

test "a record that no office could hold is refused" {
  var contents = copy try damage.unseal(pack([:record(disputed())], 1000)[0])
  (at, byte) = each<(Int, u8)>(
    (2, '1'),  // It's in the earlier layout.
    (15, 3),   // It goes back before the first revision.
    (17, 4),   // A kept edit beats the winner.
    (17, 1),   // The kept edits are out of order.
    (25, 3),   // It has replaced an edit that isn't older.
  )
  contents[at] = byte
  expect decode(damage.seal(contents)) is none
}

test "items read back in order, from messages that keep to the size" (
  more: List<Item>,
  max_size: u8,
) {
  items = sample() + more
  var read_back = List<Item>()
  for message in pack(items, max_size) {
    decoded = try decode(message)?.items
    expect decoded.size == 1 or (decoded.size > 1 and message.size <= max_size)
    read_back.append(decoded)
  }

  expect read_back == items
}

test "every message of a batch is in the batch's layout" {
  (layout, kind) = each<(Layout, Kind)>((:earlier, :marked), (:current, :current))
  expect pack(sample(), 1, layout).map(message => decode(message)?.kind == kind) == [true; 5]
}

test "the mark counts toward a message's size, and is never sent alone" {
  items: List<Item> = [:request("a"), :request("b")]
  expect pack(items, 22, :earlier).map(message => message.size) == [22]
  expect pack(items, each(0, 14, 21), :earlier).map(message => message.size) == [18, 18]
}

test "with nothing to say, there's no message" { expect pack([], 100, each(Layout.all)).is_empty() }

test "a message with a changed byte or a lost end is refused" {
  message = pack(sample(), 1000)[0]
  for at in 0..message.size {
    expect decode(message[..at]) is none
    var changed = copy message
    changed[at] ^= 0x10
    expect decode(changed) is none
  }
}

test "a message with a later layout's magic number is refused, and not misread" {
  var contents = copy try damage.unseal(pack(sample(), 1000)[0])
  contents[2] = '3'
  expect decode(damage.seal(contents)) is none
}

test "nonsense under a valid CRC is refused, or reads as valid items" {
  message = pack(sample() + [:record(disputed())], 1000, each(Layout.all))[0]
  for at in 0..message.size - damage.seal_size {
    for byte in [u8(0), 1, 2, 4, '\t', '\n', 0x7f, 0x80, 0xff] {
      var changed = copy message[..message.size - damage.seal_size]
      changed[at] = byte
      found = decode(damage.seal(changed)) else continue
      layout: Layout = if found.kind is :current { :current } else { :earlier }
      kind: Kind = if layout is :earlier { :marked } else { :current }
      expect decode(pack(found.items, 1000, layout)[0]) == Message { ..found, kind }
    }
  }
}
