// The journal, through which every change reaches a store's page file.
//
// A change is committed at the moment that its journal is saved. Its pages are then copied into
// place, and the journal is removed. While a journal exists, its pages count in place of the
// file's.
import bytes { Bytes }
import io
import ./damage { Damaged }

pub data Journal {
  // The size of the page file before these changes. Every page beyond it is in `pages`.
  base_size: Size,
  // Each changed page, by its offset in the file.
  pages: Map<Size, List<u8>> = Map(),
  // For each of those below `base_size`, the CRC of every version that the page file may hold after
  // a crash: the one that it had, and one for each commit that this journal carries. It's none if
  // an earlier release began the journal.
  versions: Map<Size, List<u32>>? = none,
}

Journal is Bytes { is_saved = true }

pub fn pages_path(folder: Path) -> Path { "{folder}/pages" }

pub fn journal_path(folder: Path) -> Path { "{folder}/journal" }

pub fn empty(base_size: Size) -> Journal { Journal { base_size, versions: Map<Size, List<u32>>() } }

// Returns the journal that an interrupted run left behind, if there is one.
pub fn load(folder: Path) -> Journal? {
  sealed = io.read(journal_path(folder)) catch io.Error { reason: :missing, .. } { return none }
  contents = damage.unseal(sealed) else fail Damaged { problem: "the journal fails its CRC" }
  journal = bytes.try_decode<Journal>(contents)
    else fail Damaged { problem: "the journal is malformed" }
  journal
}

pub fn Journal.save(self, folder: Path) {
  claim if succeeds {
    io.save(journal_path(folder), damage.seal(bytes.encode(self)), durable: true) returned _
  }

  io.save(journal_path(folder), damage.seal(bytes.encode(self)))
}

// Copies a saved journal's pages into place, and removes it. This is safe to repeat.
pub fn Journal.checkpoint(self, folder: Path) {
  // The journal isn't removed until every one of its pages has been written in its place, and the
  // file has been synced.
  claim before io.remove(_, _) {
    io.File.sync returned _
      and every offset, image in @pages { io.File.write_at(at: offset, data: image) returned _ }
  }

  // Nothing else is written, no write follows the sync, and no cut follows a write.
  claim before io.File.write_at(_, offset, image) {
    @pages.get(offset) == image and not io.File.sync called
  }

  claim before io.File.resize(_, size) { size == @base_size and not io.File.write_at called }
  claim never uses files except [
    io.open_to_write,
    io.File.resize,
    io.File.write_at,
    io.File.sync,
    io.remove,
  ]

  file = io.open_to_write(pages_path(folder), create: false)

  // Space that the file gained before a failed sync can stay unwritable until it's cut off.
  file.resize(@base_size)
  offsets = @pages.keys().sorted()
  for done, offset in offsets {
    invariant every at, image in @pages {
      if offsets[..done].has(at) { io.File.write_at(at: at, data: image) returned _ }
    }

    file.write_at(offset, @pages[offset])
  }

  file.sync()
  io.remove(journal_path(folder))
}
