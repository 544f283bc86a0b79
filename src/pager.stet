// An open store, seen as chains of pages. Changes to them are gathered, and committed together.
import file_trees
import io
import ./chain { Pages }
import ./damage { Damaged }
import ./draft { Draft }
import ./journal { Journal }
import ./locking { lock_to_read, lock_to_write }
import ./page { Header, Page, PageNumber, PageSize }
import ./summary { Summary }

pub type Access = reading | writing

pub type Pager {
  folder: Path,
  access: Access,
  _lock: io.Lock,
  file: io.File,
  pub readonly header: Header,
  // Every page that may not be in the file yet. This starts as the journal that an interrupted run
  // left, so readers see that run's commit without writing, and the next commit carries it along.
  pending: Journal,
}

// Makes an empty store, and fails if the folder already has one.
pub fn create(folder: Path, page_size: PageSize) {
  io.make_folders(folder)
  _lock = lock_to_write(folder)
  journal_path = journal.journal_path(folder)
  if io.exists(journal_path) { fail io.error(journal_path, :exists) }
  io.save_new(journal.pages_path(folder), Header { page_size }.encode())
}

// Waits until no other run is writing the store, and for `:writing`, until none is reading it.
pub fn open(folder: Path, access: Access) -> Pager {
  lock = if access is :reading { lock_to_read(folder) } else { lock_to_write(folder) }
  file = io.open(journal.pages_path(folder))
  pending = journal.load(folder) else journal.empty(file.size())
  image = read_image(file, pending, 0, page.min_size)
    else fail Damaged { problem: "the header is cut off" }
  header = Header.decode(image) else fail Damaged { problem: "the header is unreadable" }
  if has_foreign_page(file, pending, header.page_size) {
    fail Damaged {
      problem: "the journal doesn't belong to the page file beside it, and can be removed: "
        + "{journal.journal_path(folder).display()}",
    }
  }

  if file.size() > Int(header.page_count) * header.page_size {
    fail Damaged { problem: "the page file is longer than its header says" }
  }

  Pager { folder, access, _lock: lock, file, header, pending }
}

// Whether the journal would replace a page that it wasn't made from, as after a restore. The header
// alone won't do, since files with the same header can differ in their other pages. A page that
// fails its CRC shows nothing, since a crash may have torn it.
fn has_foreign_page(file: io.File, pending: Journal, page_size: PageSize) -> Bool {
  versions = pending.versions else return false
  for offset, known in versions {
    at = page.crc_position(offset, page_size)
    sealed = file.read_exact(offset, at + damage.seal_size) else continue
    is_intact = damage.unseal(sealed, u32(offset / page_size)) is not none
    if is_intact and not known.has(sealed.load_le32(at)) { return true }
  }

  false
}

fn read_image(file: io.File, pending: Journal, offset: Size, size: Size) -> List<u8>? {
  if pending.pages.get(offset) is some(image) { return copy image }
  file.read_exact(offset, size)
}

fn Pager.offset(self, number: PageNumber) -> Size { Int(number) * @header.page_size }

fn Pager.read_page(self, number: PageNumber) -> Page {
  if number >= @header.page_count { fail page.damaged(number, "is beyond the last page") }
  image = read_image(@file, @pending, @offset(number), @header.page_size)
    else fail page.damaged(number, "is cut off")
  found = Page.decode(image, number) else fail page.damaged(number, "fails its CRC")
  found
}

pub data Chain { pages: List<PageNumber> = [], contents: List<u8> = [] }

pub fn Pager.read_chain(self, first: PageNumber) -> Chain {
  var chain = Chain {}, next: PageNumber? = first
  while next is some(number) {
    if chain.pages.size >= @header.page_count {
      fail page.damaged(first, "starts an endless chain")
    }

    found = @read_page(number)
    chain.pages.push(number)
    chain.contents.extend(found.payload)
    next = found.next
  }

  chain
}

// The free pages form a chain of their own. The last one freed is the first to be used again, so a
// chain that's freed and then added keeps its place in the file.
pub fn Pager.free_chain(edit self, first: PageNumber) {
  chain = @read_chain(first)
  for number in reverse chain.pages {
    @write_page(number, Page { next: @header.first_free, payload: [] })
    @header.first_free = number
  }
}

pub Pager is Pages {
  fn capacity(self) -> Size { page.capacity(@header.page_size) }

  fn allocate(edit self) -> PageNumber {
    if @header.first_free is some(free) {
      found = @read_page(free)
      if not found.payload.is_empty() { fail page.damaged(free, "is both free and in use") }
      @header.first_free = found.next
      return free
    }

    number = @header.page_count
    @header.page_count = PageNumber.of(Int(number) + 1) else fail @file.error(:too_large)
    number
  }

  fn write_page(edit self, number: PageNumber, contents: Page) {
    @pending.pages[@offset(number)] = contents.encode(number, @header.page_size)
  }
}

// Makes all the changes so far durable, together. If this fails, they're all saved or none are.
pub fn Pager.commit(edit self, root: PageNumber?, root_summary: Summary?) {
  require @access is :writing

  // The page file is only changed once the same pages have been saved in the journal.
  claim before Journal.checkpoint(copied, target) {
    any Journal.save(saved, folder) returned _ { identical(saved, copied) and folder == target }
  }

  // Unless nothing has changed, one journal is saved, with every changed page and the new root.
  spec changed = old @pending.pages
  claim if succeeds and not (changed.is_empty() and root == old @header.root) {
    Journal.save returned _
  }

  claim before Journal.save(saved, _) {
    not Journal.save called
      and saved.pages.get(0) == Header { ..old @header, root, root_summary }.encode()
      and every offset, image in changed { offset == 0 or saved.pages.get(offset) == image }
  }

  claim never uses files except [files.read, Journal.save, Journal.checkpoint]

  if @pending.pages.is_empty() and root == @header.root { return }
  @header.root = root
  @header.root_summary = root_summary
  @pending.pages[0] = @header.encode()
  @note_versions()
  @pending.save(@folder)

  // The change is now committed, so trouble from here on mustn't be reported as its failure.
  @pending.checkpoint(@folder) catch e {
    Log.line("rangetree: saved, but only in the journal until the next change: {e}")
    return
  }

  @pending = journal.empty(@offset(@header.page_count))
}

// Ties the journal to this page file. Pages beyond its base size are left out, since a crash can
// leave anything there.
fn Pager.note_versions(edit self) {
  edit versions = @pending.versions else return
  for offset, image in @pending.pages {
    if offset >= @pending.base_size { continue }
    at = page.crc_position(offset, @header.page_size)
    if not versions.has(offset) {
      replaced = @file.read_exact(offset + at, damage.seal_size)
        else fail Damaged { problem: "the page file is cut off" }
      versions[offset] = [replaced.load_le32(0)]
    }

    versions[offset].push_unique(image.load_le32(at))
  }
}

// The bytes in the store's own files.
pub fn Pager.size_on_disk(self) -> Int {
  paths = [journal.pages_path(@folder), journal.journal_path(@folder)] + @unfinished_saves()
  paths.sum(path => io.stat(path)?.size else 0)
}

fn Pager.unfinished_saves(self) -> List<Path> {
  names = io.list_names(@folder).filter(name => is_unfinished_save(name))
  names.map(name => "{@folder}/{name}")
}

// `io.save` writes to a hidden file, which stays if the run is killed. That's named after the file
// that's being saved, as in .pages.380681e886cb2118.saving~
fn is_unfinished_save(name: Str) -> Bool {
  ["", saved, _run_id, _suffix] = name.split('.').list() else return false
  saved is "pages" | "journal" and file_trees.is_unfinished(name)
}

// Clears up after interrupted runs, so that the page file is the whole store.
pub fn Pager.tidy(edit self) {
  require @access is :writing

  for path in @unfinished_saves() { io.remove(path) }

  // Such a run may have saved or removed its journal without making that durable.
  io.sync(@folder)
  if @pending.pages.is_empty() { return }
  @pending.checkpoint(@folder) catch e {
    // The journal still has the pages that were added, so their space can be given back.
    if io.exists(journal.journal_path(@folder)) {
      io.open_to_write(journal.pages_path(@folder), create: false).resize(@pending.base_size)
    }

    fail e
  }

  @pending = journal.empty(@offset(@header.page_count))
}

// Puts the draft in place of the page file. There must be no journal, since it wouldn't belong to
// the new file. Afterwards, drop the pager and open the store again.
pub fn Pager.replace_file(self, draft: Draft, root: PageNumber?, root_summary: Summary?) {
  require @access is :writing, @pending.pages.is_empty()

  draft.save(journal.pages_path(@folder), root, root_summary)
}
