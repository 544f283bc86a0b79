// The tests in command_tests/ run the real main on a simulated machine, with these helpers.
import file_details
import tasks
import server/scenarios {
  CommandResult, check_all_or_nothing, check_concurrent, read_file_bytes, remove_file, run_command,
  write_file,
}
import ./message { Item, Packer }

pub fn well_lines(count: Size, state: Str) -> Text {
  List.filled_by(count, at => "WP-{at.zero_pad(2)}\t{state}\n").join("")
}

// Runs a command that has to succeed, and returns what it printed.
pub fn output(arguments: Str, input: Str = "") -> Text {
  outcome = run_command(arguments, input: input)
  expect outcome.stderr == "" and outcome.exit_code == 0
  outcome.stdout
}

pub fn run_all(commands: [Text]) {
  for command in commands { _ = output(command) }
}

pub fn failure(exit_code: u8, message: Str) -> CommandResult {
  CommandResult { exit_code, stderr: "rangetree: {message}\n" }
}

pub fn contents_of(path: Str) -> List<u8> { read_file_bytes(path) else panic("{path} exists") }

pub fn files_in(folder: Str) -> Map<Text, List<u8>> {
  var files = scenarios.main_host().edit_disk(disk => copy disk.files)
  files.retain((path, _) => path.starts_with("{folder}/"))
  files
}

pub fn set_mode(path: Str, mode: u16) {
  scenarios.main_host().edit_disk(disk => {
    with Fs, Disk, FileInfo, FileControl = edit disk {
      file_details.chmod(system.any_path(path), mode) catch e { panic("{e}") }
    }
  })
}

// Runs a change while the page file of field is write-protected, so that it stays in the journal.
pub fn leave_journal(command: Str) {
  set_mode("field/pages", 0o444)
  outcome = run_command(command)
  expect outcome.exit_code == 0 and outcome.stderr.contains("only in the journal")
  set_mode("field/pages", 0o644)
}

pub fn with_no_store(scene: fn()) { scenarios.run(main, autostart: false, scene) }

// Starts with a store named field, which has 20 records in several small pages.
pub fn with_store(scene: fn()) {
  with_no_store(() => {
    _ = output("init field --page-size 128")
    _ = output("load field -", well_lines(20, "working"))
    scene()
  })
}

test "records can be put, read, listed and deleted" with scenarios {
  with_store(() => {
    expect output("put field WP-01 '-1.29,36.82 dry'") == ""
    expect output("get field WP-01") == "-1.29,36.82 dry\n"
    expect output("delete field WP-02") == ""
    expect output("list field --from WP-01 --to WP-04")
      == "WP-01\t-1.29,36.82 dry\nWP-03\tworking\n"
    expect output("verify field") == "ok: 19 records, 1 deleted, 2 levels, 5 pages, 0 free\n"

    for command in ["get", "delete"] {
      for key in ["WP-02", "WP-99"] {
        expect run_command("{command} field {key}") == failure(1, "no record has the key {key}")
      }
    }
  })
}

test "offices that load the same lines have the same summary" with scenarios {
  with_store(() => {
    _ = output("init hq")
    expect output("summary hq") == "0 {"0".repeat(32)}\n"
    expect output("load hq -", well_lines(5, "working")) == "5 changed, 0 unchanged\n"
    expect output("load hq -", well_lines(20, "working")) == "15 changed, 5 unchanged\n"
    expect output("summary hq") == output("summary field")

    _ = output("put hq WP-10 dry")
    expect output("summary hq") != output("summary field")
    expect output("summary hq --to WP-10") == output("summary field --to WP-10")
  })
}

pub const bom = "\u{feff}"  // A byte-order mark.

test "damage has an exit code of its own" with scenarios {
  with_store(() => {
    var pages = contents_of("field/pages")
    pages[140] ^= 1
    write_file("field/pages", pages)
    for arguments in ["verify field", "get field WP-00", "put field WP-00 dry"] {
      expect run_command(arguments) == failure(4, "the store is damaged: page 1 fails its CRC")
    }
  })
}

test "a page file that's longer than its header says is damaged" with scenarios {
  extra_bytes = each(1, 128, 256)
  with_store(() => {
    write_file("field/pages", contents_of("field/pages") + List.filled(extra_bytes, u8(0)))
    for arguments in ["verify field", "list field"] {
      expect run_command(arguments)
        == failure(4, "the store is damaged: the page file is longer than its header says")
    }
  })
}

test "a listing that meets damage still prints the records before it" with scenarios {
  with_store(() => {
    var pages = contents_of("field/pages")
    pages[270] ^= 1
    write_file("field/pages", pages)
    expect run_command("list field") == CommandResult {
      ..failure(4, "the store is damaged: page 2 fails its CRC"),
      stdout: well_lines(7, "working"),
    }
  })
}

test "a journal beside a restored backup is refused, and can be removed" with scenarios {
  with_store(() => {
    backup = contents_of("field/pages")
    for at in 0..5 { _ = output("put field WP-0{at} dry") }
    leave_journal("put field WP-19 dry")
    write_file("field/pages", backup)

    run_all(["init hq", "offer hq to-field"])
    files = scenarios.main_host().edit_disk(disk => copy disk.files)
    for command in [
      "put field WP-19 mended",
      "delete field WP-19",
      "load field -",
      "settle field WP-19 mended",
      "get field WP-19",
      "list field",
      "conflicts field",
      "summary field",
      "verify field",
      "compact field",
      "offer field to-hq",
      "answer field to-field to-hq",
      "sync field hq",
      "sync hq field",
    ] {
      expect run_command(command) == failure(
        4,
        "the store is damaged: the journal doesn't belong to the page file beside it, "
          + "and can be removed: field/journal",
      )
      expect scenarios.main_host().edit_disk(disk => disk.files == files)
    }

    remove_file("field/journal")
    expect output("list field") == well_lines(20, "working")
    expect output("verify field").starts_with("ok: 20 records")
  })
}

// `verify` only prints its totals if every stored summary equals the recomputed one.
pub const field_state: List<Text> = ["verify field", "list field", "summary field"]

test "whatever fails, a load that splits pages and the root is all or nothing" with scenarios {
  with_store(() => {
    lines = well_lines(22, "needs a new pump")
    check_all_or_nothing("load field -", input: lines, reads: field_state)
  })
}

test "whatever fails, a put that frees pages is all or nothing" with scenarios {
  with_store(() => {
    _ = output("put field WP-05 {"x".repeat(300)}")
    check_all_or_nothing("put field WP-05 dry", reads: field_state)
  })
}

test "whatever fails, a deletion is all or nothing" with scenarios {
  with_store(() => check_all_or_nothing("delete field WP-05", reads: field_state))
}

test "two commands at once act as if one ran after the other" with scenarios {
  commands = ["put field WP-01 dry", "delete field WP-19", "list field"]
  (first, second) = each((0, 1), (0, 2), (2, 1))
  with_store(() => check_concurrent(commands[first], commands[second], reads: field_state))
}

test "several writers at once lose no edit" with scenarios {
  with_store(() => {
    _ = simulate(only: [], () => tasks.map_index(3, at => output("put field new-{at} dry")))
    expect output("list field --from new") == "new-0\tdry\nnew-1\tdry\nnew-2\tdry\n"
    expect output("verify field").starts_with("ok: 23 records")
  })
}

// Adds a store named hq, with other pages than field's. Each office then makes its own edits.
pub fn with_two_offices(scene: fn()) {
  with_store(() => {
    _ = output("init hq")
    _ = output("load hq -", well_lines(20, "working"))
    run_all(["put field WP-03 dry", "delete field WP-07", "put hq WP-20 new"])
    run_all(["put field WP-12 broken", "put hq WP-12 mended"])
    scene()
  })
}

pub const hq_turn = "answer hq to-hq to-field"
pub const field_turn = "answer field to-field to-hq"

pub fn finish_exchange() {
  loop {
    reports = [output(hq_turn), output(field_turn)]
    if reports.all(report => report.contains("sent 0 messages")) { return }
  }
}

fn expect_all_repaired() {
  expected = well_lines(20, "working")
    .replace("WP-03\tworking", "WP-03\tdry")
    .replace("WP-07\tworking\n", "")
    .replace("WP-12\tworking", "WP-12\tmended")
  for office in ["field", "hq"] {
    expect output("list {office}") == expected + "WP-20\tnew\n"
    expect output("verify {office}").starts_with("ok: 20 records, 1 deleted")
  }

  expect output("summary field") == output("summary hq")
}

test "offices take turns, and each reports its repairs and its bytes" with scenarios {
  with_two_offices(() => {
    var transcript = output("offer field to-hq")
    for turn in [hq_turn, field_turn, hq_turn, field_turn, hq_turn] { transcript += output(turn) }
    expect transcript
      == """
        sent 1 message (28 bytes)
        0 repairs, received 1 message (28 bytes), sent 1 message (201 bytes)
        0 repairs, received 1 message (201 bytes), sent 1 message (244 bytes)
        0 repairs, received 1 message (244 bytes), sent 1 message (55 bytes)
        conflict WP-12: "mended" wins over "broken"
        added WP-20: "new"
        2 repairs, received 1 message (55 bytes), sent 1 message (86 bytes)
        updated WP-03: "dry", was "working"
        deleted WP-07: was "working"
        conflict WP-12: "mended" wins over "broken"
        3 repairs, received 1 message (86 bytes), sent 0 messages (0 bytes)
        """
        + "\n"
    expect_all_repaired()

    _ = output("offer field to-hq")
    expect output(hq_turn)
      == "0 repairs, received 1 message (28 bytes), sent 0 messages (0 bytes)\n"
  })
}

// No item fits in one byte, so each part's summary is a message of its own.
test "a range that disagrees is divided into as many parts as --parts says" with scenarios {
  parts = each(2, 3, 7, 9, 20)
  with_two_offices(() => {
    _ = output("offer field to-hq")
    expect output("{hq_turn} --parts {parts} --message-size 1").contains("sent {parts} messages")
    expect run_command("{field_turn} --parts 1").exit_code == 2
  })
}

test "by default, a message has at most 65536 bytes" with scenarios {
  (size, sent) = each((65_514, "1 message (65536 bytes)"), (65_515, "2 messages (65544 bytes)"))
  with_no_store(() => {
    run_all(["init field", "init hq", "offer field to-hq"])
    _ = output("load hq -", "a\tx\nb\t{"x".repeat(size)}")
    expect output(hq_turn) == "0 repairs, received 1 message (28 bytes), sent {sent}\n"
  })
}

test "an offer of a range repairs only that range" with scenarios {
  with_two_offices(() => {
    outside = ["list hq --to WP-04", "list field --from WP-12"]
    before = outside.map(command => output(command))
    _ = output("offer field to-hq --from WP-04 --to WP-12")
    finish_exchange()
    expect run_command("get hq WP-07").exit_code == 1
    expect outside.map(command => output(command)) == before
  })
}

pub fn message_of(items: [Item]) -> List<u8> {
  var out = Packer(65_536)
  for item in items { out.add(item) }
  copy out.finish()[0]
}

test "whatever fails in a turn, running it again finishes the exchange" with scenarios {
  with_two_offices(() => {
    run_all(["offer field to-hq", hq_turn, field_turn, hq_turn])

    // This turn both saves repairs and sends records.
    _ = simulate(() => run_command(field_turn))
    _ = output("verify field")
    finish_exchange()
    expect_all_repaired()
  })
}

test "an edit during a turn is kept, and reaches the other office" with scenarios {
  with_two_offices(() => {
    run_all(["offer field to-hq", hq_turn, field_turn, hq_turn])
    commands = [field_turn, field_turn, "put field WP-13 dry"]
    _ = simulate(only: [], () => tasks.map_index(3, at => output(commands[at])))

    _ = output("offer field to-hq")
    finish_exchange()
    expect output("list hq --from WP-12 --to WP-14") == "WP-12\tmended\nWP-13\tdry\n"
    expect output("list hq") == output("list field")
  })
}

// 614 is the sum of the bytes that the offices sent when they took turns, above.
test "sync makes the same exchange in one command" with scenarios {
  with_two_offices(() => {
    expect output("sync field hq").lines() == [
      `field: conflict WP-12: "mended" wins over "broken"`,
      `field: added WP-20: "new"`,
      `hq: updated WP-03: "dry", was "working"`,
      `hq: deleted WP-07: was "working"`,
      `hq: conflict WP-12: "mended" wins over "broken"`,
      "5 repairs, exchanged 5 messages (614 bytes) in 5 turns",
    ]
    expect_all_repaired()
    expect output("sync hq field") == "0 repairs, exchanged 1 message (28 bytes) in 1 turn\n"
  })
}

test "sync follows --parts and --message-size" with scenarios {
  (options, traffic) = each(
    ("--parts 2", "8 messages (864 bytes) in 8 turns"),
    ("--parts 21", "4 messages (603 bytes) in 4 turns"),
    ("--message-size 1", "20 messages (782 bytes) in 5 turns"),
  )
  with_two_offices(() => {
    expect output("sync field hq {options}").lines().last() == "5 repairs, exchanged {traffic}"
    expect_all_repaired()
  })
}

test "an office that was out of touch doesn't bring back a deleted record" with scenarios {
  with_two_offices(() => {
    _ = output("init remote --page-size 256")
    _ = output("sync remote hq --message-size 100")
    expect output("list remote") == output("list hq")

    run_all(["sync field hq", "sync remote hq"])
    expect_all_repaired()
    expect output("list remote") == output("list hq")

    // Putting it again on purpose does.
    run_all(["put remote WP-07 redrilled", "sync remote hq"])
    expect output("get hq WP-07") == "redrilled\n"
  })
}

test "syncs in opposite directions can run at once" with scenarios {
  with_two_offices(() => {
    commands = ["sync field hq", "sync hq field"]
    _ = simulate(only: [], () => tasks.map_index(2, at => output(commands[at])))
    expect_all_repaired()
  })
}

// Three offices that all have WP-1. Out of touch, hq then repairs it, and field finds it
// contaminated.
pub fn with_dispute(scene: fn()) {
  with_no_store(() => {
    for office in ["hq", "field", "remote"] {
      run_all(["init {office}", "put {office} WP-1 working"])
    }

    run_all(["put hq WP-1 dry", "put hq WP-1 repaired", "put field WP-1 contaminated"])
    scene()
  })
}

// What a sync prints before its totals.
pub fn synced(offices: Str) -> List<Text> {
  report = output("sync {offices}")
  lines = report.lines()
  lines[..lines.size - 1].map(line => "{line}")
}

pub const dispute = `conflict WP-1: "repaired" wins over "contaminated"`
pub const dispute_listed = "WP-1\t\"repaired\"\t\"contaminated\"\n"
