import file_details
import io
import random { Rng }
import system { FakeDisk, FakeLog }
import ./damage { Damaged }
import ./journal
import ./record { Edit, Stamp, Value, plain_record }
import ./summary { summarize }
import ./verify

with Fs, Disk, FileInfo, FileControl = FakeDisk.new(), Log = FakeLog.new()

// Some keys are prefixes of others, and some are longer than a small page.
fn random_key(edit rng: Rng) -> Text {
  number = rng.below(300)
  if number % 37 == 0 { "{number}{"é".repeat(100)}" } else { "{number}" }
}

fn random_batch(edit rng: Rng) -> List<Record> {
  keys = Set.of(List.filled_by(rng.below(1 << rng.below(8)), _ => random_key(edit rng)))
  keys.keys().sorted().map(key => {
    size = rng.below(1 << rng.below(10))
    revision = 1 + rng.below(3)
    value: Value? = if size == 1 { none } else { "v".repeat(size) }
    if revision == 1 or rng.below(4) > 0 { return plain_record(key, revision, value) }
    kept: List<Edit> = [Edit { revision: 1, value: "dry" }]
    replaced: List<Stamp> = [Stamp { revision: 1, digest: 7 }]
    Record { key, winner: Edit { revision, value }, kept, replaced, floor: revision - 1 }
  })
}

fn random_range(edit rng: Rng) -> KeyRange {
  ends = [random_key(edit rng), random_key(edit rng)].sorted()
  KeyRange {
    start: if rng.below(4) == 0 { "" } else { ends[0] },
    end: if rng.below(4) == 0 { none } else { ends[1] },
  }
}

fn Tree.list(edit self, range: KeyRange) -> List<Record> {
  var records = List<Record>()
  @each_record(range, record => records.push(record))
  records
}

fn stored_records() -> List<Record> {
  var tree = open("store", :reading)
  tree.list(KeyRange {})
}

fn wells(count: Size) -> List<Record> {
  List.filled_by(count, at => plain_record("WP-{at.zero_pad(4)}", 1, "working"))
}

test "the tree agrees with a plain map" (seed: u16, has_small_pages: Bool) {
  var rng = random.new(seed), model = Map<Text, Record>()
  pager.create("store", if has_small_pages { 128 } else { 512 })
  for _ in 0..3 {
    var tree = open("store", :writing)
    for _ in 0..3 {
      batch = random_batch(edit rng)
      tree.write(batch)
      for record in batch { model[record.key] = record }

      all = model.values().sorted_by(record => record.key[..])
      expect tree.list(KeyRange {}) == all
      expect verify.verify(edit tree).records
        == all.count(record => record.winner.value is not none)
      expect verify.verify(edit tree).used_pages >= node.fewest_pages(all, tree.pager.capacity())

      key = random_key(edit rng)
      expect tree.get(key) == model.get(key)

      range = random_range(edit rng)
      inside = all.filter(record => range.start <= record.key < (range.end else "~"))
      expect tree.list(range) == inside
      expect tree.summary(range) == summarize(inside)

      position = rng.below(all.size + 1)
      onward = all.filter(record => record.key >= range.start).map(record => copy record.key)
      expect tree.key_at(range.start, position) == onward.get(position)
    }
  }
}

test "trees of different shapes agree on every range" {
  records = wells(40)
  pager.create("flat", 4096)
  pager.create("tall", 128)
  var flat = open("flat", :writing), tall = open("tall", :writing)
  flat.write(records)
  for record in reverse records { tall.write([record]) }
  expect flat.pager.header.page_count == 2 and tall.pager.header.page_count > 12

  bounds = [""] + records.flat_map(record => ["{record.key}", "{record.key}+"])
  for at, start in bounds {
    for end in bounds[at..] {
      range = KeyRange { start, end }
      expect flat.summary(range) == tall.summary(range)
    }
  }
}

test "a range's summary reads only the paths to its ends" {
  pager.create("store", 512)
  var tree = open("store", :writing)
  tree.write(wells(2000))
  expect tree.summary(KeyRange { start: "WP-0010", end: "WP-1990" }).count == 1980
  expect tree.cache.size() == 5 and tree.pager.header.page_count > 60
}

test "keys that are longer than a page still make a short tree" {
  pager.create("store", 128)
  var tree = open("store", :writing)
  for record in reverse wells(32) {
    tree.write([Record { ..record, key: record.key + "x".repeat(200) }])
  }

  expect verify.verify(edit tree).levels <= 6
}

test "a leaf whose write was dropped is reported" {
  pager.create("store", 128)
  var tree = open("store", :writing)
  tree.write(wells(50))
  first_leaf = copy io.read("store/pages")[128..256]
  tree.write([plain_record("WP-0000", 2, "dry")])
  _ = take tree

  io.open_to_write("store/pages").write_at(128, first_leaf)
  var reopened = open("store", :reading)
  expect reopened.get("WP-0000") fails Damaged {
    problem: "page 1 doesn't match the summary in its branch",
  }
}

test "a header whose write was dropped is reported" {
  pager.create("store", 128)
  var tree = open("store", :writing)
  tree.write(wells(6))
  header = copy io.read("store/pages")[..128]
  tree.write(wells(7)[6..])
  _ = take tree

  io.open_to_write("store/pages").write_at(0, header)
  expect stored_records() fails Damaged { .. }
}

test "whichever page of a commit is dropped, the store is as it was, new, or damaged" (seed: u16) {
  var rng = random.new(seed), before = List<Record>()
  pager.create("store", 128)

  // Values that shrink free their pages, so some commits move the root without growing the file.
  for _ in 0..6 {
    old_file = io.read("store/pages")
    key = "WP-{rng.below(4)}"
    var tree = open("store", :writing)
    tree.write([plain_record(key, 1, "v".repeat(rng.below(1 << (5 + rng.below(5)))))])
    after = tree.list(KeyRange {})
    _ = take tree

    new_file = io.read("store/pages")
    for at in 0..old_file.size by 128 {
      Fs.files["store/pages"] =
        concat([new_file[..at], old_file[at..at + 128], new_file[at + 128..]])
      found = stored_records() catch Damaged { .. } { continue }
      expect found == before or found == after
    }

    Fs.files["store/pages"] = new_file
    before = after
  }
}

fn write_to_store(records: [Record]) {
  var tree = open("store", :writing)
  tree.write(records)
}

// The page file can't be written, so the commit stays in the journal.
fn write_to_journal(records: [Record]) {
  file_details.chmod("store/pages", 0o444)
  write_to_store(records)
  file_details.chmod("store/pages", 0o644)
}

fn verified_records() -> List<Record> {
  var tree = open("store", :reading)
  _ = verify.verify(edit tree)
  tree.list(KeyRange {})
}

// No two revisions are the same, so every edit gives the store contents that it never had.
fn random_edit(edit rng: Rng, revision: Int) -> Record {
  value = "v".repeat(rng.below(1 << rng.below(10)))
  plain_record("WP-{rng.below(40).zero_pad(4)}", revision, value)
}

fn is_refused() -> Bool {
  _ = open("store", :reading) catch Damaged(e) { return e.problem.contains("doesn't belong") }
  false
}

// The first release's headers have no summary, so most edits leave them as they were.
fn drop_summary_from_header() {
  header = Header.decode(io.read("store/pages")) else panic("the header is intact")
  io.open_to_write("store/pages").write_at(0, Header { ..header, root_summary: none }.encode())
}

data LeftJournal {
  contents: List<u8>,
  made_from: List<u8>,
  written: List<List<u8>>,  // The pages of each commit that it carries.
  records: List<Record>,
}

// A crash leaves each page as it was, or as one of the commits wrote it.
fn LeftJournal.could_leave(self, file: [u8]) -> Bool {
  page_size = @written[0].size
  own = @written + @made_from.chunks(page_size).map(image => copy image)
  file.size >= @made_from.size and file.chunks(page_size).all(image => own.has(copy image))
}

test "a journal applies to the page file that it was made from, and to no other" (
  seed: u16,
  are_backups_old: Bool,
) {
  var rng = random.new(seed), backups = List<List<u8>>(), journals = List<LeftJournal>()
  for page_size in [128, 512] {
    pager.create("store", page_size)
    backups.push(io.read("store/pages"))
    write_to_store(wells(30))
    backups.push(io.read("store/pages"))
    io.remove("store/pages")
  }

  // Each round starts from any backup, so the store's history forks.
  for round in 1..=5 {
    made_from = copy backups[rng.below(backups.size)]
    io.save("store/pages", made_from)
    var written = List<List<u8>>()
    for carried in 0..=rng.below(2) {
      write_to_journal([random_edit(edit rng, 10 * round + carried)])
      saved = journal.load("store") else panic("a journal was left")
      written.append(saved.pages.values())
      contents = io.read("store/journal")
      journals.push(LeftJournal { contents, made_from, written, records: stored_records() })
    }

    io.remove("store/journal")
    write_to_store([random_edit(edit rng, 10 * round + 2)])
    if are_backups_old { drop_summary_from_header() }
    backups.push(io.read("store/pages"))
  }

  for left in journals {
    io.save("store/journal", left.contents)
    for backup in backups {
      io.save("store/pages", backup)
      if left.could_leave(backup) {
        expect verified_records() == left.records
      } else {
        expect is_refused()
      }
    }
  }
}

test "a journal never damages a store that has the same records in other pages" (seed: u16) {
  var rng = random.new(seed), files = List<List<u8>>()
  for _ in 0..2 {
    io.remove_tree("store")
    pager.create("store", 128)
    write_to_store(wells(40))
    var keys = ["WP-0003", "WP-0017", "WP-0038"]
    rng.shuffle(edit keys)
    for key in keys { write_to_store([plain_record(key, 2, "v".repeat(60))]) }

    files.push(io.read("store/pages"))
  }

  write_to_journal([random_edit(edit rng, 3)])
  expected = stored_records()
  io.save("store/pages", files[0])
  expect is_refused() or verified_records() == expected
}

test "a store's own journal applies, however many commits in a row are cut short" (seed: u16) {
  var rng = random.new(seed)
  pager.create("store", 128 << (3 * rng.below(3)))
  write_to_store(wells(30))
  Disk.garbles_torn_writes = rng.below(2) == 0

  // The contents that the store may have. A commit that has failed may still have been saved.
  var possible: List<List<Record>> = [wells(30)]
  for revision in 2..20 {
    change = random_edit(edit rng, revision)
    others = stored_records().filter(record => record.key != change.key)
    possible.push((others + [change]).sorted_by(record => record.key[..]))
    match rng.below(3) {
      0 => Disk.power_loss_after = rng.below(16)
      1 => Disk.failing_changes = [rng.below(16)]
      else => Disk.syncs_before_failure = rng.below(4)
    }

    {
      write_to_store([change])
      possible.remove_range(0, possible.size - 1)
    } catch io.Error { .. } {}

    Disk.failing_changes = []
    Disk.syncs_before_failure = none
    if Disk.power_loss_after >= 0 or rng.below(4) == 0 { Disk.restart(rng.below(100)) }
    expect possible.has(verified_records())
  }
}

fn compact_store() {
  var tree = open("store", :writing)
  tree.compact()
}

fn file_size(store: Str) -> Size { Fs.files["{store}/pages"].size }

// Compacts the store, and checks the rules for that. `rival` is the size of another with its
// records.
fn check_compacting(rival: Size) {
  records = stored_records()
  found = open("store", :reading).pager.header
  compact_store()
  expect verified_records() == records

  header = open("store", :reading).pager.header
  expect header.page_size == found.page_size and header.first_free is none
  expect header.page_count <= found.page_count and file_size("store") * 100 <= rival * 105

  packed = io.read("store/pages")
  compact_store()
  expect io.read("store/pages") == packed
}

test "compacting keeps every record, and takes little more room than any writes would" (seed: u16) {
  var rng = random.new(seed)
  page_size = 128 << rng.below(4)
  pager.create("store", page_size)
  for _ in 0..3 {
    for _ in 0..rng.below(4) { write_to_store(random_batch(edit rng)) }

    io.remove_tree("rival")
    pager.create("rival", page_size)
    var rival = open("rival", :writing)
    for batch in stored_records().chunks(1 << (2 + rng.below(8))) { rival.write(batch) }
    check_compacting(file_size("rival"))
  }
}

// Two records fill a page, and after the first, the keys are short and long by turns.
fn alternating_keys(pairs: Size) -> List<Record> {
  List.filled_by(1 + 2 * pairs, at => {
    (key_size, value_size) = if at > 0 and at % 2 == 0 { (200, 0) } else { (0, 200) }
    plain_record(at.zero_pad(4) + "k".repeat(key_size), 1, "v".repeat(value_size))
  })
}

test "compacting doesn't grow a store whose full leaves would begin with long keys" {
  records = alternating_keys(each(3, 50))
  pager.create("store", 512)

  // The first record gets a leaf to itself, so the other leaves begin with short keys.
  write_to_store([plain_record(records[0].key, 1, "v".repeat(400))] + records[1..])
  write_to_store(records[..1])
  size = file_size("store")

  expect Int(build(records, 512, :full(1)).draft.header.page_count) * 512 > size
  check_compacting(size)
}

test "compacting gives ordinary records nodes of one page, all full but the last" {
  pager.create("store", 512)
  for batch in wells(600).chunks(20) { write_to_store(batch) }
  compact_store()

  // A leaf holds 29 of them, and a branch 17 links.
  var tree = open("store", :reading)
  expect verify.verify(edit tree)
    == verify.Totals { records: 600, levels: 3, used_pages: 21 + 2 + 1 }
}

test "a write that follows a failed compact is all or nothing, even if the power then fails" {
  pager.create("store", 128)
  for batch in wells(12).chunks(4) { write_to_store(batch) }
  if each(false, true) { write_to_journal(wells(13)[12..]) }
  before = stored_records()

  Disk.failing_changes = [each(0..20)]
  compact_store() catch io.Error { .. } {}
  Disk.failing_changes = []

  change = plain_record("WP-9999", 1, "dry")
  Disk.power_loss_after = each(0..8)
  write_to_store([change]) catch io.Error { .. } {}
  Disk.restart(each(0..8))
  expect verified_records() == before or verified_records() == before + [change]
}
