import random { Rng }
import system { FakeDisk }
import ./pager
import ./verify { verify }

with Fs, Disk, FileInfo, FileControl = FakeDisk.new()

test separator {
  "WP-0199", "WP-0200" => "WP-02"
  "a", "abc"           => "ab"
  "é", "êta"           => "ê"
}

fn open_office(folder: Path, page_size: Int, records: [Record]) -> Tree {
  pager.create(folder, page_size)
  var office = tree.open(folder, :writing)
  office.write(records)
  office
}

fn records_of(edit office: Tree) -> List<Record> {
  var records = List<Record>()
  office.each_record(KeyRange {}, record => records.push(record))
  records
}

test "a summary that's off in its count, or in either half of its checksum, gets a reply" {
  records = List.filled_by(each(0, 1, 9), at => Record { key: "{at}", revision: 1, value: "dry" })
  var office = open_office("hq", 128, records)
  var theirs = office.summary(KeyRange {}), out = Packer(1000)
  match each(0..3) {
    0 => theirs.count ^= 1
    1 => theirs.checksum.high ^= 1
    else => theirs.checksum.low ^= 1
  }

  _ = answer(edit office, [:summary(KeyRange {}, theirs)], 8, edit out)
  expect out.finish().size == 1
}

fn random_copy(edit rng: Rng, key: Str) -> Record? {
  if rng.below(4) == 0 { return none }
  values: List<Text?> = [none, "", "dry", "working"]
  Record { key, revision: 1 + rng.below(2), value: values[rng.below(4)] }
}

// The two registers may be anything from nearly the same to quite different.
fn random_registers(edit rng: Rng) -> List<List<Record>> {
  keys = List.filled_by(rng.below(120), number => "{number}").sorted()
  differs_one_in = 1 << rng.below(6)
  var registers: List<List<Record>> = [[], []]
  for key in keys {
    common = random_copy(edit rng, key)
    for edit register in registers {
      own = if rng.below(differs_one_in) == 0 { random_copy(edit rng, key) } else { copy common }
      if own is some(record) { register.push(record) }
    }
  }

  if rng.below(8) == 0 { registers[rng.below(2)].clear() }
  registers
}

// The model: for each key, the copy with the highest revision, and then the last value.
fn newest_of(registers: [List<Record>]) -> List<Record> {
  all = (registers[0] + registers[1]).sorted_by(record => {
    (copy record.key, record.revision, record.value is not none, copy (record.value else ""))
  })

  var newest = Map<Text, Record>()
  for record in all { newest[record.key] = record }
  newest.values()
}

data Letter { to: Size, bytes: List<u8> }

// Runs an exchange to its end, with the messages in a random order, and returns every item that was
// delivered, with its receiver. An unreliable link loses some messages and repeats others.
fn exchange(
  edit offices: List<Tree>,
  edit rng: Rng,
  is_reliable: Bool = true,
) -> List<(Size, Item)> {
  parts = 2 + rng.below(8)
  max_size = 1 << rng.below(12)
  var opening = Packer(max_size)
  offer(edit offices[0], KeyRange {}, edit opening)

  var in_transit = opening.finish().map(bytes => Letter { to: 1, bytes })
  var delivered = List<(Size, Item)>()
  while not in_transit.is_empty() {
    letter = in_transit.swap_remove(rng.below(in_transit.size))
    if not is_reliable and rng.below(8) == 0 { continue }
    if not is_reliable and rng.below(8) == 0 { in_transit.push(letter) }

    items = message.decode(letter.bytes) else panic("a message reads back")
    var out = Packer(max_size)
    _ = answer(edit offices[letter.to], items, parts, edit out)
    for bytes in out.finish() { in_transit.push(Letter { to: 1 - letter.to, bytes }) }
    for item in items { delivered.push((letter.to, item)) }
  }

  delivered
}

fn open_both(registers: [List<Record>]) -> List<Tree> {
  [open_office("field", 128, registers[0]), open_office("hq", 512, registers[1])]
}

test "an exchange leaves both offices with the newest of everything" (seed: u16) {
  var rng = random.new(seed)
  registers = random_registers(edit rng)
  var offices = open_both(registers)
  if each(false, true) { _ = exchange(edit offices, edit rng, is_reliable: false) }
  _ = exchange(edit offices, edit rng)

  for edit office in offices {
    expect records_of(edit office) == newest_of(registers)
    expect verify(edit office) succeeds
  }

  // Now that they agree, the opening summary gets no reply.
  expect exchange(edit offices, edit rng).size == 1
}

test "what agrees is never sent" (seed: u16) {
  var rng = random.new(seed)
  registers = random_registers(edit rng)
  var offices = open_both(registers), agreed = List<KeyRange>(), sent = List<Record>()
  for (receiver, item) in exchange(edit offices, edit rng) {
    match item {
      :summary(range, _) | :inventory(range, _) => {
        // Once a range is found to agree, no part of it is mentioned again.
        expect not agreed.any(earlier => earlier.has(range.start) or range.has(earlier.start))
        sides = registers.map(register => register.filter(record => range.has(record.key)))
        if sides[0] == sides[1] {
          expect item is :summary(_, _)
          agreed.push(range)
        }
      }
      :request(key) => expect not agreed.any(range => range.has(key))
      :record(record) => {
        expect not registers[receiver].has(record) and not sent.has(record)
        sent.push(record)
      }
    }
  }
}
