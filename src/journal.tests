import system { FakeDisk }

fn disk_with_pages() -> FakeDisk {
  var disk = FakeDisk.new()
  disk.files["store/pages"] = "aabb".bytes
  disk
}

with Fs, Disk, FileInfo, FileControl = disk_with_pages()

fn sample() -> Journal {
  var journal = Journal { base_size: 4 }
  journal.pages[4] = "CC".bytes
  journal.pages[0] = "AA".bytes
  journal
}

test "a saved journal reads back, until a checkpoint moves its pages into place" {
  sample().save("store")
  expect load("store") == sample()
  expect io.read_text("store/pages") == "aabb"

  sample().checkpoint("store")
  expect load("store") is none
  expect io.read_text("store/pages") == "AAbbCC"
}

test "a checkpoint that's repeated after a failed sync survives a power loss" {
  var journal = sample()
  journal.pages[6] = List.filled(10_000, u8('D'))
  journal.save("store")
  Disk.failing_syncs = 1
  expect journal.checkpoint("store") fails io.Error { .. }
  expect load("store") == journal

  journal.checkpoint("store")
  Disk.restart(each(0..4))
  expect io.read_text("store/pages") == "AAbbCC" + "D".repeat(10_000)
}

test "a damaged journal is reported, and never skipped" {
  sample().save("store")
  Fs.files["store/journal"][3] ^= 1
  expect load("store") fails Damaged { problem: "the journal fails its CRC" }
}
