import file_details
import io
import system { FakeDisk, FakeStdout }
import tasks

with Fs, Disk, FileInfo, FileControl = FakeDisk.new()
with Stdout, Console = FakeStdout.new()

fn pause(ms: Int) { _ = tasks.sleep(Duration.from_ms(ms)) }

fn replace_page_file(pages: [u8]) {
  io.remove("hq/pages")
  io.save("hq/pages", pages)
}

// What's done under `flock hq` at the start.
type Upkeep = nothing | backup | restore | remove_and_restore

type Ms = Int where 20 <= it <= 200
data Change { starts: Ms, lasts: Ms, compacts: Bool }
type Changes = List<Change> where 1 <= it.size <= 3

fn Upkeep.run(self) {
  if self is :nothing { return }
  _lock = io.lock("hq/")
  pages = io.read("hq/pages")
  if self is :remove_and_restore { io.remove("hq/pages") }
  names = io.list_names("hq")
  pause(300)
  expect io.list_names("hq") == names
  if self is not :backup { replace_page_file(pages) }
}

test "however long readers keep coming, each change gets its turn" (
  reading: Ms,
  changes: Changes,
  upkeep: Upkeep,
  is_write_protected: Bool,
) {
  pager.create("hq", 128)
  if is_write_protected { file_details.chmod("hq/pages", 0o444) }

  // Each change may wait for one round of readers, and a waiter may take a while to notice its
  // turn.
  allowed_ms = 500 + changes.sum(change => reading + change.lasts + 200)
  deadline = Clock.monotonic() + Duration.from_ms(allowed_ms)
  _ = tasks.map_index(4 + changes.size, task => match task {
    0 => upkeep.run()
    1..=3 => {
      pause(task * reading / 3)
      while Clock.monotonic() < deadline {
        run("hq", :reading, (edit _, edit _) => pause(reading + 7 * task))
      }
    }
    else => {
      change = changes[task - 4]
      pause(change.starts)
      run("hq", :writing, (edit _, edit _) => {
        expect Clock.monotonic() < deadline
        pause(change.lasts)
        if change.compacts { replace_page_file(io.read("hq/pages")) }
      })
    }
  })
}

test "readers run together, and flock holds off both them and changes" {
  pager.create("hq", 128)
  run("hq", :reading, (edit _, edit _) => run("hq", :reading, (edit _, edit _) => {}))

  access = each(Access.all)
  upkeep = each<Upkeep>(:backup, :restore, :remove_and_restore)
  started = Clock.monotonic()
  _ = tasks.map_index(2, task => {
    if task == 0 { return upkeep.run() }
    pause(20)
    run("hq", access, (edit _, edit _) => { expect Clock.monotonic() - started >= 300ms })
  })
}

test "a change still gets its turn if the folder is cleared out while it waits, and leaves nothing" {
  pager.create("hq", 128)
  deadline = Clock.monotonic() + 1s
  _ = tasks.map_index(4, task => {
    pause(30 * task)
    match task {
      0 | 1 => while Clock.monotonic() < deadline {
        run("hq", :reading, (edit _, edit _) => pause(200))
      }
      2 => run("hq", :writing, (edit _, edit _) => { expect Clock.monotonic() < deadline })
      else => for name in io.list_names("hq") {
        if name != "pages" { io.remove("hq/{name}") }
      }
    }
  })

  expect io.list_names("hq") == ["pages"]
}

test "a run of changes keeps the store for as long as it waited, and then lets go after each" {
  pager.create("hq", 128)
  _ = tasks.map_index(2, task => {
    if task == 0 { return run("hq", :reading, (edit _, edit _) => pause(260)) }
    pause(10)
    var printed = List<Size>()
    change_for_each("hq", [1, 2, 3, 4, 5], (item, edit _, edit output) => {
      printed.push(Stdout.out.count(byte => byte == '\n'))
      output.add_line("{item}")
      pause(100)
    })

    expect printed == [0, 0, 0, 3, 4] and Stdout.out == "1\n2\n3\n4\n5\n".bytes
  })
}

test "a reader needs no permission to write, even where a killed change has left its gate" {
  pager.create("hq", 128)
  if each(false, true) { io.make_folders("hq/.change-waiting") }
  for name in io.list_names("hq") { file_details.chmod("hq/{name}", 0o555) }
  file_details.chmod("hq", 0o555)
  expect run("hq", :reading, (edit _, edit _) => {}) succeeds
}
