import random { Rng }
import system { FakeDisk }
import ./conflict
import ./edits { Change }
import ./mail { Mail }
import ./message { as_earlier_release }
import ./pager
import ./record { Edit, Stamp, plain_record }
import ./verify { verify }

with Fs, Disk, FileInfo, FileControl = FakeDisk.new()

test separator {
  "WP-0199", "WP-0200" => "WP-02"
  "a", "abc"           => "ab"
  "é", "êta"           => "ê"
}

fn open_office(folder: Path, page_size: Int, records: [Record]) -> Tree {
  pager.create(folder, page_size)
  var office = tree.open(folder, :writing)
  office.write(records)
  office
}

fn records_of(edit office: Tree) -> List<Record> {
  var records = List<Record>()
  office.each_record(KeyRange {}, record => records.push(record))
  records
}

fn plain(record: Record) -> Record { Record.plain(record.key, record.winner) }

fn kept_by(edit office: Tree) -> List<List<Edit>> {
  records_of(edit office).map(record => copy record.kept)
}

fn winners_of(edit office: Tree) -> List<Record> { records_of(edit office).map(plain) }

fn replies_to(edit office: Tree, kind: Kind, take items: List<Item>) -> List<List<u8>> {
  answer(edit office, Message { kind, items }, Tuning { parts: 8, message_size: 1000 }).replies
}

test "a summary that's off in its count, or in either half of its checksum, gets a reply" {
  records = List.filled_by(each(0, 1, 9), at => plain_record("{at}", 1, "dry"))
  var office = open_office("hq", 128, records)
  var theirs = office.summary(KeyRange {}).fingerprint(:current)
  match each(0..3) {
    0 => theirs.count ^= 1
    1 => theirs.checksum.high ^= 1
    else => theirs.checksum.low ^= 1
  }

  expect replies_to(edit office, :current, [:summary(KeyRange {}, theirs)]).size == 1
}

test "word of replaced edits is saved with no reply, unless they're too new for the record" {
  held = plain_record("a", 2, "dry")
  stamps = List.filled_by(3, at => Stamp { revision: at + 1, digest: 7 })
  var office = open_office("hq", 128, [held])
  replies = replies_to(edit office, :current, [:replaced("a", stamps), :replaced("b", stamps)])
  expect records_of(edit office) == [Record { ..held, replaced: [stamps[0]] }]
  expect replies.is_empty()
}

fn random_value(edit rng: Rng) -> Text? {
  values: List<Text?> = [none, "", "broken", "dry", "working"]
  values[rng.below(values.size)]
}

fn random_copy(edit rng: Rng, key: Str) -> Record? {
  if rng.below(4) == 0 { return none }
  plain_record(key, 1 + rng.below(2), random_value(edit rng))
}

fn random_key(edit rng: Rng) -> Text { "{rng.below(1 << rng.below(8))}" }

fn random_range(edit rng: Rng) -> KeyRange {
  ends = [random_key(edit rng), random_key(edit rng)].sorted()
  KeyRange {
    start: if rng.below(3) == 0 { "" } else { ends[0] },
    end: if rng.below(3) == 0 { none } else { ends[1] },
  }
}

// The two registers may be anything from nearly the same to quite different.
fn random_registers(edit rng: Rng) -> List<List<Record>> {
  keys = List.filled_by(rng.below(120), number => "{number}").sorted()
  differs_one_in = 1 << rng.below(6)
  var registers: List<List<Record>> = [[], []]
  for key in keys {
    common = random_copy(edit rng, key)
    for edit register in registers {
      own = if rng.below(differs_one_in) == 0 { random_copy(edit rng, key) } else { copy common }
      if own is some(record) { register.push(record) }
    }
  }

  if rng.below(8) == 0 { registers[rng.below(2)].clear() }
  registers
}

// The model: for each key, the copy with the highest revision, and then the last value.
fn newest_of(registers: [List<Record>]) -> List<Record> {
  all = registers.flat_map(records => records).sorted_by(record => {
    Edit { revision, value } = record.winner
    (copy record.key, revision, value is not none, copy (value else ""))
  })

  var newest = Map<Text, Record>()
  for record in all { newest[record.key] = record }
  newest.values()
}

// The registers' records are plain, so each replaces every lower revision, and only ties are kept.
fn merge_of(registers: [List<Record>]) -> List<Record> {
  all = registers.flat_map(records => records)
  newest_of(registers).map(newest => {
    rivals = all.filter(record => record.key == newest.key).map(record => copy record.winner)
    tied = rivals.filter(rival => rival.revision == newest.winner.revision)
    Record { ..newest, kept: tied.filter(rival => rival.value != newest.winner.value) }
  })
}

// Runs an exchange to its end, with the messages in a random order, and returns every item that was
// delivered, with its receiver. An unreliable link loses some messages and repeats others. The
// first office opens it in `layout`. If that's the earlier one, it acts as an earlier release until
// it has answered `upgrades_after` messages.
fn exchange(
  edit offices: List<Tree>,
  edit rng: Rng,
  is_reliable: Bool = true,
  range: KeyRange = KeyRange {},
  layout: Layout = :current,
  upgrades_after: Size? = none,
) -> List<(Size, Item)> {
  tuning = Tuning { parts: 2 + rng.below(8), message_size: 1 << rng.below(12) }
  var opening = Packer(tuning.message_size, layout)
  offer(edit offices[0], range, edit opening)

  offers = opening.finish()
  var mail = Mail {}, delivered = List<(Size, Item)>(), answered = 0
  mail.post(0, 1, if layout is :earlier { offers.map(as_earlier_release) } else { offers })
  while not mail.is_empty() {
    var letter = mail.take_any(edit rng)
    if not is_reliable and rng.below(8) == 0 { continue }
    if not is_reliable and rng.below(8) == 0 { mail.repeat(letter) }

    has_upgraded = layout is :current or (upgrades_after is some(count) and answered >= count)
    is_earlier = letter.to == 0 and not has_upgraded
    if letter.to == 0 { answered += 1 }

    // An earlier release neither sees the mark nor writes it.
    if is_earlier { letter.contents = as_earlier_release(letter.contents) }
    received = letter.message()
    replies = answer(edit offices[letter.to], received, tuning).replies
    mail.reply(letter, if is_earlier { replies.map(as_earlier_release) } else { replies })
    for item in received.items { delivered.push((letter.to, item)) }
  }

  delivered
}

fn open_both(registers: [List<Record>]) -> List<Tree> {
  [open_office("field", 128, registers[0]), open_office("hq", 512, registers[1])]
}

test "an exchange leaves both offices with the newest of everything" (seed: u16) {
  var rng = random.new(seed)
  registers = random_registers(edit rng)
  var offices = open_both(registers)
  if each(false, true) { _ = exchange(edit offices, edit rng, is_reliable: false) }
  _ = exchange(edit offices, edit rng)

  for edit office in offices {
    expect records_of(edit office) == merge_of(registers)
    expect verify(edit office) succeeds
  }

  // Now that they agree, the opening summary gets no reply.
  expect exchange(edit offices, edit rng).size == 1
}

test "an offer of a range repairs all of that range, and nothing outside it" (seed: u16) {
  var rng = random.new(seed)
  registers = random_registers(edit rng)
  range = random_range(edit rng)
  var offices = open_both(registers)
  _ = exchange(edit offices, edit rng, range: range)

  repairs = merge_of(registers).filter(record => range.start <= record.key < (range.end else "~"))
  for at, edit office in offices {
    others = registers[at].filter(record => not repairs.any(repair => repair.key == record.key))
    expect records_of(edit office) == (others + repairs).sorted_by(record => record.key[..])
  }
}

// As `random_registers`, but some records keep an edit, in either register or in both.
fn disputed_registers(edit rng: Rng) -> List<List<Record>> {
  var registers = random_registers(edit rng)
  for edit register in registers {
    for edit record in register {
      if record.key.ends_with("7") != (rng.below(16) == 0) {
        record = conflict.merge(record, plain_record(record.key, record.winner.revision, "capped"))
      }
    }
  }

  registers
}

test "an exchange in the earlier layout gives both offices the same winners, and then rests" (
  seed: u16,
) {
  var rng = random.new(seed)
  registers = disputed_registers(edit rng)
  var offices = open_both(registers)
  _ = exchange(edit offices, edit rng, layout: :earlier)
  for at, edit office in offices {
    expect winners_of(edit office) == newest_of(registers).map(plain)

    // Only an edit with the same value can have replaced one that was kept.
    for before in registers[at] {
      after = try office.get(before.key)
      for loser in before.kept {
        expect ([after.winner] + after.kept).any(each => each.value == loser.value)
      }
    }
  }

  expect exchange(edit offices, edit rng, layout: :earlier).size == 1
}

test "whenever its opener upgrades, an exchange ends with the same winners in just its range" (
  seed: u16,
) {
  var rng = random.new(seed)
  registers = disputed_registers(edit rng)
  range = each(KeyRange {}, random_range(edit rng))
  upgrades_after = rng.below(1 << rng.below(5))
  var offices = open_both(registers)
  delivered =
    exchange(edit offices, edit rng, range: range, layout: :earlier, upgrades_after: upgrades_after)
  for (_, item) in delivered {
    expect match item {
      :summary(part, _) | :inventory(part, _) => {
        range.start <= part.start and (part.end else "~") <= (range.end else "~")
      }
      :request(key) | :replaced(key, _) => range.has(key)
      :record(record) => range.has(record.key)
    }
  }

  for at, edit office in offices {
    expect winners_of(edit office).filter(record => range.has(record.key))
      == newest_of(registers).filter(record => range.has(record.key)).map(plain)
    expect records_of(edit office).filter(record => not range.has(record.key))
      == registers[at].filter(record => not range.has(record.key))
  }
}

test "a marked message neither sends nor asks for a record whose winner both offices hold" {
  held = Record { ..plain_record("a", 2, "dry"), kept: [Edit { revision: 1, value: "wet" }] }

  range = KeyRange { start: "a", end: "a\u{0}" }
  entry = Entry { key: "a", revision: 2, checksum: summary.hash(held) }
  var office = open_office("hq", 128, [held, Record { ..held, key: "a\u{0}" }])
  item = each<Item>(:record(plain(held)), :inventory(range, [entry]))
  expect (try message.decode(replies_to(edit office, :marked, [item])[0])).items
    == [:summary(range, summarize_one(held).fingerprint(:current))]
}

test "what agrees is never sent" (seed: u16, has_conflicts: Bool) {
  var rng = random.new(seed)
  registers = if has_conflicts { disputed_registers(edit rng) } else { random_registers(edit rng) }
  layout = each(Layout.all)
  compared = if layout is :current { copy registers } else { registers.map(all => all.map(plain)) }
  var offices = open_both(registers), agreed = List<KeyRange>(), sent = List<Record>()
  offered = each(KeyRange {}, random_range(edit rng))
  for (receiver, item) in exchange(edit offices, edit rng, range: offered, layout: layout) {
    match item {
      :summary(range, _) | :inventory(range, _) => {
        // Once a range is found to agree, no part of it is mentioned again.
        expect not agreed.any(earlier => earlier.has(range.start) or range.has(earlier.start))
        sides = compared.map(register => register.filter(record => range.has(record.key)))
        if sides[0] == sides[1] {
          expect item is :summary(_, _)
          agreed.push(range)
        }
      }
      :request(key) => expect not agreed.any(range => range.has(key))
      :replaced(key, stamps) => {
        held = try registers[receiver].first_where(record => record.key == key)
        expect not stamps.any(stamp => held.replaced.has(stamp))
      }
      :record(record) => {
        expect not (compared[receiver] + sent).any(
          other => other.key == record.key and other.has_same_edits(record)
        )
        sent.push(record)
      }
    }
  }
}

// An exchange that has been opened, and the newest records that either office then had in its
// range.
data Opened { offices: (Size, Size), owed: List<Record> }

// Three offices that edit their records while several exchanges run between them.
type BusyOffices {
  offices: List<Tree>,
  models: List<List<Record>>,
  mail: Mail = Mail {},
  opened: List<Opened> = [],
  settled: List<(Size, Record)> = [],  // Each office that has settled a record, and what it held.
}

fn BusyOffices.make_edit(edit self, edit rng: Rng) {
  (at, key, value) = (rng.below(3), random_key(edit rng), random_value(edit rng))
  _ = edits.apply(edit @offices[at], [Change { key, value }])

  held = @models[at].first_where(record => record.key == key)
  if held?.winner.value == value { return }
  edited = plain_record(key, (held?.winner.revision else 0) + 1, value)
  @models[at] = newest_of([@models[at], [edited]])
}

fn BusyOffices.settle_one(edit self, edit rng: Rng) {
  (at, value) = (rng.below(3), random_value(edit rng))
  disputed = records_of(edit @offices[at]).filter(record => not record.kept.is_empty())
  held = rng.choice(disputed) else return
  expect edits.settle(edit @offices[at], Change { key: held.key, value })

  settlement = plain_record(held.key, held.winner.revision + 1, value)
  @models[at] = newest_of([@models[at], [settlement]])
  @settled.push((at, copy held))
}

fn BusyOffices.make_offer(edit self, edit rng: Rng) {
  sender = rng.below(3)
  to = (sender + 1 + rng.below(2)) % 3
  range = random_range(edit rng)
  var out = Packer(1000)
  offer(edit @offices[sender], range, edit out)
  @mail.post(sender, to, out.finish())

  owed = newest_of([@models[sender], @models[to]]).filter(record => range.has(record.key))
  @opened.push(Opened { offices: (sender, to), owed })
}

// Delivers any one of the messages, and may leave it to be delivered again.
fn BusyOffices.deliver(edit self, edit rng: Rng) {
  letter = @mail.take_any(edit rng)
  if rng.below(8) == 0 { @mail.repeat(letter) }

  received = letter.message()
  tuning = Tuning { message_size: 64 << rng.below(6), parts: 2 + rng.below(8) }
  @mail.reply(letter, answer(edit @offices[letter.to], received, tuning).replies)

  arrived =
    received.items.filter_map(item => if item is :record(record) { plain(record) } else { none })
  if not arrived.is_empty() {
    @models[letter.to] = newest_of([@models[letter.to], arrived])
  }

  expect winners_of(edit @offices[letter.to]) == @models[letter.to]
  for (at, before) in @settled {
    now = @offices[at].get(before.key) else panic("a record is never removed")
    expect not now.kept.any(loser => loser == before.winner or before.kept.has(loser))
  }
}

test "three offices that edit while messages are on their way lose nothing" (
  seed: u16,
  loses_messages: Bool,
) {
  var rng = random.new(seed), models = random_registers(edit rng)
  models.push(models[0].filter(_ => rng.below(8) > 0))
  var busy = BusyOffices { offices: open_both(models), models }
  busy.offices.push(open_office("remote", 256, busy.models[2]))

  for _ in 0..60 {
    match rng.below(11) {
      0 => busy.make_offer(edit rng)
      1..=3 => busy.make_edit(edit rng)
      4 if loses_messages => busy.mail.lose_last()
      5 => busy.settle_one(edit rng)
      else => if not busy.mail.is_empty() { busy.deliver(edit rng) }
    }
  }

  while not busy.mail.is_empty() { busy.deliver(edit rng) }

  // Whatever else went on, each exchange gave both offices what it owed them, or something newer.
  if not loses_messages {
    for opened in busy.opened {
      for at in [opened.offices.0, opened.offices.1] {
        expect newest_of([busy.models[at], opened.owed]) == busy.models[at]
      }
    }
  }

  // Once the edits stop, three exchanges around the ring bring every office up to date.
  for _ in 0..3 {
    _ = exchange(edit busy.offices, edit rng)
    expect kept_by(edit busy.offices[0]) == kept_by(edit busy.offices[1])
    first = busy.offices.remove(0)
    busy.offices.push(first)
  }

  for edit office in busy.offices {
    expect winners_of(edit office) == newest_of(busy.models)
    expect verify(edit office) succeeds
  }
}
