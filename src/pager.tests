import file_details
import system { FakeDisk, FakeLog }
import ./chain { add_chain }
import ./summary { Checksum }

with Fs, Disk, FileInfo, FileControl = FakeDisk.new()

fn save_root(contents: [u8]) {
  var store = open("store", :writing)
  if store.header.root is some(root) { store.free_chain(root) }
  root = add_chain(edit store, contents)
  store.commit(root, none)
}

fn read_root() -> List<u8>? {
  store = open("store", :reading)
  store.read_chain(try store.header.root).contents
}

fn sample(size: Size) -> List<u8> { List.filled_by(size, at => u8((at + size) % 251)) }

test "contents of any size read back" {
  page_size = each(128, 65_536)
  capacity = page.capacity(page_size)
  contents = sample(each(1, capacity, capacity + 1, 3 * capacity))
  create("store", page_size)
  save_root(contents)
  expect read_root() == contents
}

test "freed pages are used again" {
  create("store", 128)
  for size in [1000, 1, 500, 1000] {
    save_root(sample(size))
    expect read_root() == sample(size) and Fs.files["store/pages"].size == 10 * 128
  }
}

test "the largest header fits in the smallest page" {
  last = u32.max_value()
  checksum = Checksum { high: u64.max_value(), low: u64.max_value() }
  header = Header {
    page_size: each(128, 65_536),
    page_count: last,
    first_free: last,
    root: last,
    root_summary: Summary { count: 1 << 56, winners: checksum, kept: checksum },
  }

  expect Header.decode(header.encode()) == header
}

test "a store is never created over another, or over its journal" {
  Fs.files[each("store/pages", "store/journal")] = [1]
  expect create("store", 128) fails io.Error { reason: :exists, .. }
}

test "a power loss leaves the old contents or the new" {
  create("store", 128)
  save_root(sample(200))
  Disk.power_loss_after = each(0..16)
  is_saved = {
    save_root(sample(400))
    true
  } catch _ {
    false
  }

  Disk.restart(each(0..6))
  expect read_root() == sample(400) or (not is_saved and read_root() == sample(200))
}

test "a commit that can't be copied into place is kept, and the next one finishes it"
    with Log = FakeLog.new() {
  create("store", 128)
  Fs.free_bytes = 15_000  // There's room for the journal, but not for a second copy of its pages.
  save_root(sample(10_000))
  expect Fs.files.has("store/journal") and read_root() == sample(10_000)
  expect Log.lines.any(line => line.contains("saved, but only in the journal"))

  Fs.free_bytes = 100_000
  var store = open("store", :writing)
  store.commit(store.header.root, none)
  _ = take store
  expect not Fs.files.has("store/journal") and read_root() == sample(10_000)
}

test "a change to any byte of the page file is reported" {
  create("store", 128)
  save_root(sample(10))
  for at in 0..256 {
    Fs.files["store/pages"][at] ^= 1
    expect read_root() fails Damaged { .. }
    Fs.files["store/pages"][at] ^= 1
  }
}

test "a page file with a later layout's magic number is refused, and not misread" {
  contents = copy try damage.unseal(Header { page_size: 128 }.encode())
  Fs.files["store/pages"] = damage.seal(contents.replace("rangetree 2", "rangetree 3"))
  expect read_root() fails Damaged { problem: "the header is unreadable" }
}

test "a page that was written in the wrong place is reported" {
  create("store", 128)
  save_root(sample(200))
  io.open_to_write("store/pages").write_at(128, io.read("store/pages")[256..])
  expect read_root() fails Damaged { problem: "page 1 fails its CRC" }
}

test "a page file that has been cut short is reported" {
  create("store", 128)
  save_root(sample(200))
  size = each(0, 127, 128, 256, 383)
  Fs.files["store/pages"].truncate(size)
  expect read_root() fails Damaged { .. }
}

test "a chain that loops, or leads out of the file, is reported" {
  create("store", 128)
  save_root(sample(10))
  image = Page { next: PageNumber.of(each(1, 2)), payload: [1] }.encode(1, 128)
  io.open_to_write("store/pages").write_at(128, image)
  expect read_root() fails Damaged { .. }
}

test "a page that's in use is never handed out as free" {
  create("store", 128)
  save_root(sample(10))
  var store = open("store", :writing)
  store.header.first_free = store.header.root
  expect add_chain(edit store, [1]) fails Damaged { problem: "page 1 is both free and in use" }
}

// There's room for the journal, but not for a second copy of its pages.
fn leave_journal() {
  create("store", 128)
  Fs.free_bytes = 15_000
  save_root(sample(10_000))
}

fn tidy_store() {
  var store = open("store", :writing)
  store.tidy()
}

test "tidying leaves just the page file, and other people's files" with Log = FakeLog.new() {
  leave_journal()
  Fs.free_bytes = 100_000
  size = Fs.files.values().sum(contents => contents.size)
  unfinished = "380681e886cb2118.saving~"
  for name in ["pages", "journal"] { Fs.files["store/.{name}.{unfinished}"] = sample(7) }
  others: List<Text> = ["pages.new", ".pages.a.b", ".pages.old.{unfinished}", ".a.{unfinished}"]
  for name in others { Fs.files["store/{name}"] = sample(1) }
  expect open("store", :reading).size_on_disk() == size + 14

  tidy_store()
  expect io.list_names("store") == (others + ["pages"]).sorted() and read_root() == sample(10_000)
  expect open("store", :reading).size_on_disk() == Fs.files["store/pages"].size
}

test "tidying that runs out of space leaves the store no larger" with Log = FakeLog.new() {
  leave_journal()
  size = open("store", :reading).size_on_disk()
  Fs.free_bytes += 1000
  expect tidy_store() fails io.Error { reason: :full, .. }
  expect open("store", :reading).size_on_disk() <= size and read_root() == sample(10_000)
}

test "tidying keeps the journal's commit, whichever change fails" with Log = FakeLog.new() {
  create("store", 128)
  file_details.chmod("store/pages", 0o444)
  save_root(sample(200))
  file_details.chmod("store/pages", 0o644)
  Disk.failing_changes = [each(0..10)]
  tidy_store() catch io.Error { .. } {}
  expect read_root() == sample(200)

  Disk.restart(each(0..4))
  expect read_root() == sample(200)
}
