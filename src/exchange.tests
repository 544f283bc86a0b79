import random { Rng }
import system { FakeDisk, FakeStdout }
import ./edits { Edit }
import ./message { as_earlier_release }
import ./pager
import ./record { Record }

with Fs, Disk, FileInfo, FileControl = FakeDisk.new()
with Stdout, Console = FakeStdout.new()

test "no message replaces another that's waiting, and a repeated one makes no second file" {
  messages = List.filled_by(1000, number => "message {number}".into_bytes())
  io.make_folders("outbox")
  var outbox = Outbox { folder: "outbox" }
  post(edit outbox, messages[..510])
  post(edit outbox, messages[490..])

  names = io.list_names("outbox")
  expect names.size == messages.size and names.all(name => is_message_name(name))
  expect names.map(name => io.read("outbox/{name}")).sorted() == messages.sorted()
}

const well_count = 12

fn well(number: Int) -> Text { "WP-{number.zero_pad(2)}" }

fn folder(office: Size) -> Path { "office-{office}" }

data Letter { from: Size, to: Size, contents: List<u8> }

// Three offices of this release. No two edits have the same value, so the model is just the values
// that nobody has yet written over or settled.
type Agency { in_transit: List<Letter> = [], standing: Set<(Text, Text?)> = Set() }

// Each office has none, some or all of the wells, as an earlier release stored them.
fn Agency.new(edit rng: Rng) -> Agency {
  var agency = Agency {}
  for at in 0..3 {
    share = rng.below(4)
    keys = List.filled_by(well_count, well).filter(_ => rng.below(2) < share)
    pager.create(folder(at), 256)
    var office = tree.open(folder(at), :writing)
    office.write(keys.map(key => Record { key, revision: 1, value: "working" }))
    for key in keys { agency.standing.add((key, "working")) }
  }

  agency
}

fn Agency.offer(edit self, from: Size, to: Size, range: KeyRange = KeyRange {}) {
  @in_transit.push(Letter { from, to, contents: opening_messages(folder(from), range)[0] })
}

fn Agency.deliver(edit self, edit rng: Rng) {
  letter = @in_transit.swap_remove(rng.below(@in_transit.size))
  received = message.decode(letter.contents) else panic("a message reads back")
  tuning = Tuning { parts: 2 + rng.below(12), message_size: 1 << rng.below(10) }
  var repairs = 0
  session.run(folder(letter.to), :writing, (edit office, edit output) => {
    for contents in respond(edit office, received, tuning, "", edit repairs, edit output) {
      @in_transit.push(Letter { from: letter.to, to: letter.from, contents })
    }
  })
}

fn Agency.finish(edit self, edit rng: Rng) {
  while not @in_transit.is_empty() { @deliver(edit rng) }
}

fn Agency.make_edit(edit self, edit rng: Rng, value: Str) {
  (at, key) = (rng.below(3), well(rng.below(well_count)))
  var office = tree.open(folder(at), :writing)
  @standing.add((key, value))
  if office.get(key) is some(held) {
    _ = @standing.swap_remove((key, held.value))
    if rng.below(2) == 0 and edits.settle(edit office, Edit { key, value }) {
      for loser in held.kept { _ = @standing.swap_remove((key, loser.value)) }
      return
    }
  }

  _ = edits.apply(edit office, [Edit { key, value }])
}

test "whenever offers from before an upgrade arrive, just the edits that nobody replaced are left" (
  seed: u16,
) {
  var rng = random.new(seed), agency = Agency(edit rng)
  for from in 0..3 {
    start = well(rng.below(2) * rng.below(well_count))
    agency.offer(from, (from + 1 + rng.below(2)) % 3, KeyRange { start })
  }

  for edit letter in agency.in_transit { letter.contents = as_earlier_release(letter.contents) }

  for step in 0..80 {
    from = rng.below(3)
    match rng.below(16) {
      0 => agency.offer(from, (from + 1) % 3)
      1 => _ = agency.in_transit.pop()
      2 => if rng.choice(agency.in_transit) is some(letter) { agency.in_transit.push(copy letter) }
      3..=9 => agency.make_edit(edit rng, "edit {step}")
      else => if not agency.in_transit.is_empty() { agency.deliver(edit rng) }
    }
  }

  agency.finish(edit rng)
  for from in 0..3 {
    agency.offer(from, (from + 1) % 3)
    agency.finish(edit rng)
  }

  for at in 0..3 {
    var office = tree.open(folder(at), :reading), held = Set<(Text, Text?)>()
    office.each_record(KeyRange {}, record => {
      for version in [record.winner()] + record.kept { held.add((record.key, version.value)) }
    })

    expect agency.standing.difference(held) == Set()
    expect held.difference(agency.standing) == Set()
  }
}
