import random { Rng }
import system { FakeDisk, FakeStdout }
import ./edits { Change }
import ./mail { Mail }
import ./message { as_earlier_release }
import ./pager
import ./record { plain_record }

with Fs, Disk, FileInfo, FileControl = FakeDisk.new()
with Stdout, Console = FakeStdout.new()

test "no message replaces another that's waiting, and a repeated one makes no second file" {
  messages = List.filled_by(1000, number => "message {number}".into_bytes())
  io.make_folders("outbox")
  var outbox = Outbox { folder: "outbox" }
  post(edit outbox, messages[..510])
  post(edit outbox, messages[490..])

  names = io.list_names("outbox")
  expect names.size == messages.size and names.all(name => is_message_name(name))
  expect names.map(name => io.read("outbox/{name}")).sorted() == messages.sorted()
}

const well_count = 12

fn well(number: Int) -> Text { "WP-{number.zero_pad(2)}" }

fn folder(office: Size) -> Path { "office-{office}" }

// Three offices of this release. No two edits have the same value, so the model is just the values
// that nobody has yet written over or settled.
type UpgradedOffices { mail: Mail = Mail {}, standing: Set<(Text, Text?)> = Set() }

// Each office has none, some or all of the wells, as an earlier release stored them.
fn UpgradedOffices.new(edit rng: Rng) -> UpgradedOffices {
  var offices = UpgradedOffices {}
  for at in 0..3 {
    share = rng.below(4)
    keys = List.filled_by(well_count, well).filter(_ => rng.below(2) < share)
    pager.create(folder(at), 256)
    var office = tree.open(folder(at), :writing)
    office.write(keys.map(key => plain_record(key, 1, "working")))
    for key in keys { offices.standing.add((key, "working")) }
  }

  offices
}

fn UpgradedOffices.offer(edit self, from: Size, to: Size, range: KeyRange = KeyRange {}) {
  @mail.post(from, to, opening_messages(folder(from), range))
}

fn UpgradedOffices.deliver(edit self, edit rng: Rng) {
  letter = @mail.take_any(edit rng)
  tuning = Tuning { parts: 2 + rng.below(12), message_size: 1 << rng.below(10) }
  var repairs = 0
  session.run(folder(letter.to), :writing, (edit office, edit output) => {
    @mail.reply(
      letter,
      respond(edit office, letter.message(), tuning, "", edit repairs, edit output),
    )
  })
}

fn UpgradedOffices.finish(edit self, edit rng: Rng) {
  while not @mail.is_empty() { @deliver(edit rng) }
}

fn UpgradedOffices.make_edit(edit self, edit rng: Rng, value: Str) {
  (at, key) = (rng.below(3), well(rng.below(well_count)))
  var office = tree.open(folder(at), :writing)
  @standing.add((key, value))
  if office.get(key) is some(held) {
    _ = @standing.swap_remove((key, held.winner.value))
    if rng.below(2) == 0 and edits.settle(edit office, Change { key, value }) {
      for loser in held.kept { _ = @standing.swap_remove((key, loser.value)) }
      return
    }
  }

  _ = edits.apply(edit office, [Change { key, value }])
}

test "whenever offers from before an upgrade arrive, just the edits that nobody replaced are left" (
  seed: u16,
) {
  var rng = random.new(seed), offices = UpgradedOffices(edit rng)
  for from in 0..3 {
    start = well(rng.below(2) * rng.below(well_count))
    offices.offer(from, (from + 1 + rng.below(2)) % 3, KeyRange { start })
  }

  for edit letter in offices.mail.letters { letter.contents = as_earlier_release(letter.contents) }

  for step in 0..80 {
    from = rng.below(3)
    match rng.below(16) {
      0 => offices.offer(from, (from + 1) % 3)
      1 => offices.mail.lose_last()
      2 => if rng.choice(offices.mail.letters) is some(letter) { offices.mail.repeat(copy letter) }
      3..=9 => offices.make_edit(edit rng, "edit {step}")
      else => if not offices.mail.is_empty() { offices.deliver(edit rng) }
    }
  }

  offices.finish(edit rng)
  for from in 0..3 {
    offices.offer(from, (from + 1) % 3)
    offices.finish(edit rng)
  }

  for at in 0..3 {
    var office = tree.open(folder(at), :reading), held = Set<(Text, Text?)>()
    office.each_record(KeyRange {}, record => {
      for an_edit in [record.winner] + record.kept { held.add((record.key, an_edit.value)) }
    })

    expect offices.standing.difference(held) == Set()
    expect held.difference(offices.standing) == Set()
  }
}
