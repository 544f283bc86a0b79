// The tests in command_tests/ run the real main on a simulated machine, with these helpers.
import file_details
import tasks
import server/scenarios {
  CommandResult, check_all_or_nothing, check_concurrent, read_file_bytes, remove_file, run_command,
  write_file,
}
import ./message { Item, Packer, as_earlier_release }
import ./record { Record }
import ./summary { Fingerprint }

pub fn well_lines(count: Size, state: Str) -> Text {
  List.filled_by(count, at => "WP-{at.zero_pad(2)}\t{state}\n").join("")
}

// Runs a command that has to succeed, and returns what it printed.
pub fn output(arguments: Str, input: Str = "") -> Text {
  outcome = run_command(arguments, input: input)
  expect outcome.stderr == "" and outcome.exit_code == 0
  outcome.stdout
}

pub fn run_all(commands: [Text]) {
  for command in commands { _ = output(command) }
}

pub fn failure(exit_code: u8, message: Str) -> CommandResult {
  CommandResult { exit_code, stderr: "rangetree: {message}\n" }
}

pub fn contents_of(path: Str) -> List<u8> { read_file_bytes(path) else panic("{path} exists") }

pub fn files_in(folder: Str) -> Map<Text, List<u8>> {
  var files = scenarios.main_host().edit_disk(disk => copy disk.files)
  files.retain((path, _) => path.starts_with("{folder}/"))
  files
}

fn set_mode(path: Str, mode: u16) {
  scenarios.main_host().edit_disk(disk => {
    with Fs, Disk, FileInfo, FileControl = edit disk {
      file_details.chmod(system.any_path(path), mode) catch e { panic("{e}") }
    }
  })
}

// Runs a change while the page file of field is write-protected, so that it stays in the journal.
pub fn leave_journal(command: Str) {
  set_mode("field/pages", 0o444)
  outcome = run_command(command)
  expect outcome.exit_code == 0 and outcome.stderr.contains("only in the journal")
  set_mode("field/pages", 0o644)
}

pub fn with_no_store(scene: fn()) { scenarios.run(main, autostart: false, scene) }

// Starts with a store named field, which has 20 records in several small pages.
pub fn with_store(scene: fn()) {
  with_no_store(() => {
    _ = output("init field --page-size 128")
    _ = output("load field -", well_lines(20, "working"))
    scene()
  })
}

test "records can be put, read, listed and deleted" with scenarios {
  with_store(() => {
    expect output("put field WP-01 '-1.29,36.82 dry'") == ""
    expect output("get field WP-01") == "-1.29,36.82 dry\n"
    expect output("delete field WP-02") == ""
    expect output("list field --from WP-01 --to WP-04")
      == "WP-01\t-1.29,36.82 dry\nWP-03\tworking\n"
    expect output("verify field") == "ok: 19 records, 1 deleted, 2 levels, 5 pages, 0 free\n"

    for command in ["get", "delete"] {
      for key in ["WP-02", "WP-99"] {
        expect run_command("{command} field {key}") == failure(1, "no record has the key {key}")
      }
    }
  })
}

test "offices that load the same lines have the same summary" with scenarios {
  with_store(() => {
    _ = output("init hq")
    expect output("summary hq") == "0 {"0".repeat(32)}\n"
    expect output("load hq -", well_lines(5, "working")) == "5 changed, 0 unchanged\n"
    expect output("load hq -", well_lines(20, "working")) == "15 changed, 5 unchanged\n"
    expect output("summary hq") == output("summary field")

    _ = output("put hq WP-10 dry")
    expect output("summary hq") != output("summary field")
    expect output("summary hq --to WP-10") == output("summary field --to WP-10")
  })
}

pub const bom = "\u{feff}"  // A byte-order mark.

test "damage has an exit code of its own" with scenarios {
  with_store(() => {
    var pages = contents_of("field/pages")
    pages[140] ^= 1
    write_file("field/pages", pages)
    for arguments in ["verify field", "get field WP-00", "put field WP-00 dry"] {
      expect run_command(arguments) == failure(4, "the store is damaged: page 1 fails its CRC")
    }
  })
}

test "a page file that's longer than its header says is damaged" with scenarios {
  extra_bytes = each(1, 128, 256)
  with_store(() => {
    write_file("field/pages", contents_of("field/pages") + List.filled(extra_bytes, u8(0)))
    for arguments in ["verify field", "list field"] {
      expect run_command(arguments)
        == failure(4, "the store is damaged: the page file is longer than its header says")
    }
  })
}

test "a listing that meets damage still prints the records before it" with scenarios {
  with_store(() => {
    var pages = contents_of("field/pages")
    pages[270] ^= 1
    write_file("field/pages", pages)
    expect run_command("list field") == CommandResult {
      ..failure(4, "the store is damaged: page 2 fails its CRC"),
      stdout: well_lines(7, "working"),
    }
  })
}

test "a journal beside a restored backup is refused, and can be removed" with scenarios {
  with_store(() => {
    backup = contents_of("field/pages")
    for at in 0..5 { _ = output("put field WP-0{at} dry") }
    leave_journal("put field WP-19 dry")
    write_file("field/pages", backup)

    run_all(["init hq", "offer hq to-field"])
    files = scenarios.main_host().edit_disk(disk => copy disk.files)
    for command in [
      "put field WP-19 mended",
      "delete field WP-19",
      "load field -",
      "settle field WP-19 mended",
      "get field WP-19",
      "list field",
      "conflicts field",
      "summary field",
      "verify field",
      "compact field",
      "offer field to-hq",
      "answer field to-field to-hq",
      "sync field hq",
      "sync hq field",
    ] {
      expect run_command(command) == failure(
        4,
        "the store is damaged: the journal doesn't belong to the page file beside it, "
          + "and can be removed: field/journal",
      )
      expect scenarios.main_host().edit_disk(disk => disk.files == files)
    }

    remove_file("field/journal")
    expect output("list field") == well_lines(20, "working")
    expect output("verify field").starts_with("ok: 20 records")
  })
}

// `verify` only prints its totals if every stored summary equals the recomputed one.
pub const field_state: List<Text> = ["verify field", "list field", "summary field"]

test "whatever fails, a load that splits pages and the root is all or nothing" with scenarios {
  with_store(() => {
    lines = well_lines(22, "needs a new pump")
    check_all_or_nothing("load field -", input: lines, reads: field_state)
  })
}

test "whatever fails, a put that frees pages is all or nothing" with scenarios {
  with_store(() => {
    _ = output("put field WP-05 {"x".repeat(300)}")
    check_all_or_nothing("put field WP-05 dry", reads: field_state)
  })
}

test "whatever fails, a deletion is all or nothing" with scenarios {
  with_store(() => check_all_or_nothing("delete field WP-05", reads: field_state))
}

test "two commands at once act as if one ran after the other" with scenarios {
  commands = ["put field WP-01 dry", "delete field WP-19", "list field"]
  (first, second) = each((0, 1), (0, 2), (2, 1))
  with_store(() => check_concurrent(commands[first], commands[second], reads: field_state))
}

test "several writers at once lose no edit" with scenarios {
  with_store(() => {
    _ = simulate(only: [], () => tasks.map_index(3, at => output("put field new-{at} dry")))
    expect output("list field --from new") == "new-0\tdry\nnew-1\tdry\nnew-2\tdry\n"
    expect output("verify field").starts_with("ok: 23 records")
  })
}

// Adds a store named hq, with other pages than field's. Each office then makes its own edits.
fn with_two_offices(scene: fn()) {
  with_store(() => {
    _ = output("init hq")
    _ = output("load hq -", well_lines(20, "working"))
    run_all(["put field WP-03 dry", "delete field WP-07", "put hq WP-20 new"])
    run_all(["put field WP-12 broken", "put hq WP-12 mended"])
    scene()
  })
}

const hq_turn = "answer hq to-hq to-field"
pub const field_turn = "answer field to-field to-hq"

pub fn finish_exchange() {
  loop {
    reports = [output(hq_turn), output(field_turn)]
    if reports.all(report => report.contains("sent 0 messages")) { return }
  }
}

fn expect_all_repaired() {
  expected = well_lines(20, "working")
    .replace("WP-03\tworking", "WP-03\tdry")
    .replace("WP-07\tworking\n", "")
    .replace("WP-12\tworking", "WP-12\tmended")
  for office in ["field", "hq"] {
    expect output("list {office}") == expected + "WP-20\tnew\n"
    expect output("verify {office}").starts_with("ok: 20 records, 1 deleted")
  }

  expect output("summary field") == output("summary hq")
}

test "offices take turns, and each reports its repairs and its bytes" with scenarios {
  with_two_offices(() => {
    var transcript = output("offer field to-hq")
    for turn in [hq_turn, field_turn, hq_turn, field_turn, hq_turn] { transcript += output(turn) }
    expect transcript
      == """
        sent 1 message (28 bytes)
        0 repairs, received 1 message (28 bytes), sent 1 message (201 bytes)
        0 repairs, received 1 message (201 bytes), sent 1 message (244 bytes)
        0 repairs, received 1 message (244 bytes), sent 1 message (55 bytes)
        conflict WP-12: "mended" wins over "broken"
        added WP-20: "new"
        2 repairs, received 1 message (55 bytes), sent 1 message (86 bytes)
        updated WP-03: "dry", was "working"
        deleted WP-07: was "working"
        conflict WP-12: "mended" wins over "broken"
        3 repairs, received 1 message (86 bytes), sent 0 messages (0 bytes)
        """
        + "\n"
    expect_all_repaired()

    _ = output("offer field to-hq")
    expect output(hq_turn)
      == "0 repairs, received 1 message (28 bytes), sent 0 messages (0 bytes)\n"
  })
}

// No item fits in one byte, so each part's summary is a message of its own.
test "a range that disagrees is divided into as many parts as --parts says" with scenarios {
  parts = each(2, 3, 7, 9, 20)
  with_two_offices(() => {
    _ = output("offer field to-hq")
    expect output("{hq_turn} --parts {parts} --message-size 1").contains("sent {parts} messages")
    expect run_command("{field_turn} --parts 1").exit_code == 2
  })
}

test "by default, a message has at most 65536 bytes" with scenarios {
  (size, sent) = each((65_514, "1 message (65536 bytes)"), (65_515, "2 messages (65544 bytes)"))
  with_no_store(() => {
    run_all(["init field", "init hq", "offer field to-hq"])
    _ = output("load hq -", "a\tx\nb\t{"x".repeat(size)}")
    expect output(hq_turn) == "0 repairs, received 1 message (28 bytes), sent {sent}\n"
  })
}

test "an offer of a range repairs only that range" with scenarios {
  with_two_offices(() => {
    outside = ["list hq --to WP-04", "list field --from WP-12"]
    before = outside.map(command => output(command))
    _ = output("offer field to-hq --from WP-04 --to WP-12")
    finish_exchange()
    expect run_command("get hq WP-07").exit_code == 1
    expect outside.map(command => output(command)) == before
  })
}

test "a damaged message is reported and kept, and the others are answered" with scenarios {
  with_two_offices(() => {
    _ = output("offer field to-hq")
    for name in ["0.msg", ".arriving.msg", "notes.txt"] { write_file("to-hq/{name}", "RT1") }
    outcome = run_command(hq_turn)
    expect outcome.exit_code == 4 and outcome.stdout.contains("sent 1 message")
    expect outcome.stderr == "rangetree: damaged, and left in the inbox: 0.msg\n"
    expect read_file_bytes("to-hq/0.msg") is not none
  })
}

test "a folder that's named like a message doesn't hold up the real ones" with scenarios {
  with_two_offices(() => {
    _ = output("offer field to-hq")
    write_file("to-hq/0.msg/attachment", "")
    expect run_command(hq_turn) == CommandResult {
      ..failure(3, "to-hq/0.msg: it's a folder"),
      stdout: "0 repairs, received 1 message (28 bytes), sent 1 message (201 bytes)\n",
    }
  })
}

test "whatever else is in the inbox, every good message is answered" with scenarios {
  // These sort before, among and after the messages.
  path = "to-field/{each("0", "8", "z")}.msg"
  fault = each(0..4)
  with_no_store(() => {
    run_all(["init field", "init hq", "offer field to-hq"])
    _ = output("load hq -", well_lines(8, "working"))
    _ = output("{hq_turn} --message-size 1")

    match fault {
      0 => write_file(path, "RT1")
      1 => write_file("{path}/attachment", "")
      2 => {
        write_file(path, message_of([:request("WP-00")]))
        scenarios.main_host().edit_disk(disk => disk.denied.push(path))
      }
      else => scenarios.main_host().edit_disk(disk => {
        with Fs, Disk, FileInfo, FileControl = edit disk {
          file_details.make_symlink("gone", system.any_path(path)) catch e { panic("{e}") }
        }
      })
    }

    outcome = run_command(field_turn)
    expect output("list field") == well_lines(8, "working")
    expect outcome.stdout.contains("8 repairs")
    expect outcome.exit_code == if fault == 0 { 4 } else { 3 }
    expect outcome.stderr.contains(path.trim_prefix("to-field/"))
  })
}

test "a damaged message gives exit code 4, even if another can't be read" with scenarios {
  with_store(() => {
    write_file("mixed/a.msg/note.txt", "a folder\n")
    write_file("mixed/b.msg", "junk")
    expect run_command("answer field mixed out") == CommandResult {
      exit_code: 4,
      stdout: "0 repairs, received 1 message (4 bytes), sent 0 messages (0 bytes)\n",
      stderr: "rangetree: mixed/a.msg: it's a folder\n"
        + "rangetree: damaged, and left in the inbox: b.msg\n",
    }
  })
}

test "a write-protected inbox is answered in full" with scenarios {
  with_no_store(() => {
    run_all(["init field", "init hq", "offer field to-hq"])
    _ = output("load hq -", well_lines(4, "working"))
    expect output("{hq_turn} --message-size 1").ends_with("sent 4 messages (96 bytes)\n")

    set_mode("to-field", 0o555)
    outcome = run_command(field_turn)
    expect output("list field") == well_lines(4, "working")
    expect outcome.exit_code == 3
    expect outcome.stdout.lines().last()
      == "4 repairs, received 4 messages (96 bytes), sent 0 messages (0 bytes)"
    expect outcome.stderr
      == files_in("to-field")
        .keys()
        .sorted()
        .map(path => "rangetree: answered, but can't be removed: {path}: access is denied\n")
        .join("")
  })
}

pub fn message_of(items: [Item]) -> List<u8> {
  var out = Packer(65_536)
  for item in items { out.add(item) }
  copy out.finish()[0]
}

fn traffic(files: [List<u8>]) -> Text {
  "{files.size.with_noun("message", "messages")} ({files.sum(contents => contents.size)} bytes)"
}

type InboxEntry = good | damaged | folder | denied
type Inbox = List<InboxEntry> where 1 <= it.size <= 6

test "whatever an inbox holds, each entry is answered or named, and the totals count them all" (
  entries: Inbox,
  is_read_only: Bool,
) with scenarios {
  with_no_store(() => {
    _ = output("init field")
    var received = List<List<u8>>(), listing = ""
    for at, entry in entries {
      path = "to-field/{at}.msg"
      sound = message_of([:record(Record { key: "WP-{at}", revision: 1, value: "dry" })])
      match entry {
        :good => {
          write_file(path, sound)
          listing += "WP-{at}\tdry\n"
        }
        :damaged => write_file(path, sound[..sound.size - 1])
        :folder => write_file("{path}/attachment", "")
        :denied => {
          write_file(path, sound)
          set_mode(path, 0)
        }
      }

      if entry is :good | :damaged { received.push(contents_of(path)) }
    }

    if is_read_only { set_mode("to-field", 0o555) }
    outcome = run_command(field_turn)
    expect output("list field") == listing

    repairs = listing.lines().size.with_noun("repair", "repairs")
    expect outcome.stdout.lines().last()
      == "{repairs}, received {traffic(received)}, sent 0 messages (0 bytes)"

    left = files_in("to-field").keys()
    for at, entry in entries {
      is_left = is_read_only or entry is not :good
      expect left.any(path => path.contains("{at}.msg")) == is_left
      expect outcome.stderr.contains("{at}.msg") == is_left
    }

    expect outcome.exit_code
      == if entries.has(:damaged) { 4 } else if left.is_empty() { 0 } else { 3 }
  })
}

test "two copies of a message count their one reply once" with scenarios {
  offer = message_of([:summary(KeyRange { start: "WP-1" }, Fingerprint {})])
  (contents, sent) =
    each((offer, "1 message (43 bytes)"), (as_earlier_release(offer), "1 message (50 bytes)"))
  with_no_store(() => {
    _ = output("init hq")
    _ = output("load hq -", "WP-1\tworking\nWP-2\tdry\nWP-3\ta{bom}b\n")
    for name in ["a", "b"] { write_file("copies/{name}.msg", contents) }
    expect output("answer hq copies out")
      == "0 repairs, received 2 messages (64 bytes), sent {sent}\n"
    expect traffic(files_in("out").values()) == sent
  })
}

// The store has WP-00 and WP-01, and either question about one is answered with that record.
type Well = Int where 0 <= it <= 2
type Question = request(Well) | losing_copy(Well)
type Questions = List<Question> where 1 <= it.size <= 3
type Messages = List<Questions> where it.size <= 4

fn Question.item(self) -> Item {
  match self {
    :request(well) => :request("WP-0{well}")
    :losing_copy(well) => :record(Record { key: "WP-0{well}", revision: 1, value: "dry" })
  }
}

test "a turn reports as sent just the files that it wrote, and counts each file received" (
  messages: Messages,
  are_replies_split: Bool,
) with scenarios {
  with_no_store(() => {
    _ = output("init hq")
    _ = output("load hq -", well_lines(2, "working"))
    write_file("to-hq/notes.txt", "")
    received = messages.map(questions => message_of(questions.map(question => question.item())))
    for at, contents in received { write_file("to-hq/{at}.msg", contents) }

    report = output(if are_replies_split { "{hq_turn} --message-size 1" } else { hq_turn })
    sent = files_in("to-field").values()
    expect report.ends_with("received {traffic(received)}, sent {traffic(sent)}\n")
  })
}

test "a missing or damaged store is reported even if there's nothing to answer" with scenarios {
  with_store(() => {
    write_file("quiet/note.txt", "no messages\n")
    expect run_command("answer nowhere quiet out") == failure(3, "nowhere/: no such file or folder")

    write_file("field/pages", "")
    expect run_command("answer field quiet out")
      == failure(4, "the store is damaged: the header is cut off")
  })
}

test "an office can't reply into its own inbox" with scenarios {
  with_store(() => {
    _ = output("offer field box")
    expect run_command("answer field box ./box/")
      == failure(2, "the inbox can't also be the outbox")
  })
}

test "whatever fails in a turn, running it again finishes the exchange" with scenarios {
  with_two_offices(() => {
    run_all(["offer field to-hq", hq_turn, field_turn, hq_turn])

    // This turn both saves repairs and sends records.
    _ = simulate(() => run_command(field_turn))
    _ = output("verify field")
    finish_exchange()
    expect_all_repaired()
  })
}

test "an edit during a turn is kept, and reaches the other office" with scenarios {
  with_two_offices(() => {
    run_all(["offer field to-hq", hq_turn, field_turn, hq_turn])
    commands = [field_turn, field_turn, "put field WP-13 dry"]
    _ = simulate(only: [], () => tasks.map_index(3, at => output(commands[at])))

    _ = output("offer field to-hq")
    finish_exchange()
    expect output("list hq --from WP-12 --to WP-14") == "WP-12\tmended\nWP-13\tdry\n"
    expect output("list hq") == output("list field")
  })
}

// 614 is the sum of the bytes that the offices sent when they took turns, above.
test "sync makes the same exchange in one command" with scenarios {
  with_two_offices(() => {
    expect output("sync field hq").lines() == [
      `field: conflict WP-12: "mended" wins over "broken"`,
      `field: added WP-20: "new"`,
      `hq: updated WP-03: "dry", was "working"`,
      `hq: deleted WP-07: was "working"`,
      `hq: conflict WP-12: "mended" wins over "broken"`,
      "5 repairs, exchanged 5 messages (614 bytes) in 5 turns",
    ]
    expect_all_repaired()
    expect output("sync hq field") == "0 repairs, exchanged 1 message (28 bytes) in 1 turn\n"
  })
}

test "sync follows --parts and --message-size" with scenarios {
  (options, traffic) = each(
    ("--parts 2", "8 messages (864 bytes) in 8 turns"),
    ("--parts 21", "4 messages (603 bytes) in 4 turns"),
    ("--message-size 1", "20 messages (782 bytes) in 5 turns"),
  )
  with_two_offices(() => {
    expect output("sync field hq {options}").lines().last() == "5 repairs, exchanged {traffic}"
    expect_all_repaired()
  })
}

test "an office that was out of touch doesn't bring back a deleted record" with scenarios {
  with_two_offices(() => {
    _ = output("init remote --page-size 256")
    _ = output("sync remote hq --message-size 100")
    expect output("list remote") == output("list hq")

    run_all(["sync field hq", "sync remote hq"])
    expect_all_repaired()
    expect output("list remote") == output("list hq")

    // Putting it again on purpose does.
    run_all(["put remote WP-07 redrilled", "sync remote hq"])
    expect output("get hq WP-07") == "redrilled\n"
  })
}

test "syncs in opposite directions can run at once" with scenarios {
  with_two_offices(() => {
    commands = ["sync field hq", "sync hq field"]
    _ = simulate(only: [], () => tasks.map_index(2, at => output(commands[at])))
    expect_all_repaired()
  })
}

// The size of the message that brings an empty office up to date.
fn bytes_to_send(office: Str) -> Size {
  write_file("ask/all.msg", message_of([:summary(KeyRange {}, Fingerprint {})]))
  before = files_in("sent")
  _ = output("answer {office} ask sent")
  files_in("sent").filter_map((path, sent) => if before.has(path) { none } else { sent.size }).sum()
}

test "a record's first replaced edit adds 13 bytes when it's sent, and each other 9"
    with scenarios {
  with_no_store(() => {
    _ = output("init hq")
    sizes = List.filled_by(4, at => {
      _ = output("put hq WP-1 {"{at}".repeat(50)}")
      bytes_to_send("hq")
    })

    expect sizes == [66, 79, 88, 97]
  })
}

// Three offices that all have WP-1. Out of touch, hq then repairs it, and field finds it
// contaminated.
pub fn with_dispute(scene: fn()) {
  with_no_store(() => {
    for office in ["hq", "field", "remote"] {
      run_all(["init {office}", "put {office} WP-1 working"])
    }

    run_all(["put hq WP-1 dry", "put hq WP-1 repaired", "put field WP-1 contaminated"])
    scene()
  })
}

// What a sync prints before its totals.
pub fn synced(offices: Str) -> List<Text> {
  report = output("sync {offices}")
  lines = report.lines()
  lines[..lines.size - 1].map(line => "{line}")
}

pub const dispute = `conflict WP-1: "repaired" wins over "contaminated"`
pub const dispute_listed = "WP-1\t\"repaired\"\t\"contaminated\"\n"

test "the edit that loses is kept by both offices, and reaches a third" with scenarios {
  with_dispute(() => {
    expect output("conflicts hq") == ""
    expect synced(each("hq field", "field hq")) == ["field: {dispute}", "hq: {dispute}"]
    expect synced("field remote") == ["remote: {dispute}"]
    for office in ["hq", "field", "remote"] {
      expect output("conflicts {office}") == dispute_listed
      expect output("get {office} WP-1") == "repaired\n"
      expect output("list {office}") == "WP-1\trepaired\n"
      expect output("summary {office}") == output("summary hq")
    }

    expect output("sync hq remote") == "0 repairs, exchanged 1 message (28 bytes) in 1 turn\n"
  })
}

test "catching up through another office is no conflict, but a kept edit changes the checksum"
    with scenarios {
  with_dispute(() => {
    expect synced("hq remote") == [`remote: updated WP-1: "repaired", was "working"`]
    run_all(["init new", "put new WP-1 working", "put new WP-1 dry"])
    expect synced("remote new") == [`new: updated WP-1: "repaired", was "dry"`]

    _ = output("sync hq field")
    expect output("summary hq") != output("summary remote")
      and output("summary hq").starts_with("1 ")
  })
}

test "both offices learn that the higher of two equal values has replaced the lower"
    with scenarios {
  with_dispute(() => {
    run_all(["put hq WP-1 contaminated", "sync field remote"])
    expect synced(each("hq field", "field hq"))
      == [`field: updated WP-1: "contaminated", was "contaminated"`]

    _ = output("put hq WP-1 flushed")
    expect synced("hq remote") == [`remote: updated WP-1: "flushed", was "contaminated"`]
  })
}

test "a kept edit outlasts put, delete and load, until one gives the record its value"
    with scenarios {
  with_dispute(() => {
    run_all(["sync hq field", "put hq WP-1 repaired", "put hq WP-1 low", "delete hq WP-1"])
    expect output("conflicts hq") == "WP-1\ta deletion\t\"contaminated\"\n"
    _ = output("load hq -", "WP-1\trepaired")
    expect output("conflicts hq") == dispute_listed

    _ = output("load hq -", "WP-1\tcontaminated")
    expect output("conflicts hq") == ""
    expect synced("hq field") == [`field: settled WP-1: "contaminated"`]
  })
}

test "conflicts are listed in key order, with the strongest loser first, within the bounds"
    with scenarios {
  with_dispute(() => {
    run_all(["delete remote WP-1", "put hq WP-0 a", "put field WP-0 b", "put hq WP-2 c"])
    run_all(["sync hq field", "sync hq remote"])
    first = "WP-0\t\"b\"\t\"a\"\n"
    rest = dispute_listed + "WP-1\t\"repaired\"\ta deletion\n"
    expect output("conflicts hq") == first + rest
    expect output("conflicts hq --from WP-1") == rest and output("conflicts hq --to WP-1") == first
    expect output("conflicts hq --from WP-2") == ""
    expect run_command("conflicts hq --from b --to a").exit_code == 2
  })
}

test "a settlement ends the conflict at every office" with scenarios {
  (argument, shown) = each(
    ("repaired", `"repaired"`),
    ("contaminated", `"contaminated"`),
    ("-1.29,36.82", `"-1.29,36.82"`),
    ("''", `""`),
    ("-- --delete", `"--delete"`),
    ("--delete", "a deletion"),
  )
  with_dispute(() => {
    run_all(["sync hq field", "sync hq remote"])
    expect output("settle field WP-1 {argument}") == ""
    expect synced("hq field") == ["hq: settled WP-1: {shown}"]
    expect synced("hq remote") == ["remote: settled WP-1: {shown}"]
    for office in ["hq", "field", "remote"] { expect output("conflicts {office}") == "" }
  })
}

test "an edit that the settling office hadn't seen still conflicts" with scenarios {
  with_dispute(() => {
    run_all(["sync hq field", "put remote WP-1 low", "settle hq WP-1 flushed", "sync hq remote"])
    expect output("conflicts hq") == "WP-1\t\"flushed\"\t\"low\"\n"
  })
}

test "two settlements conflict, unless they're the same" with scenarios {
  (value, listed) = each(("flushed", ""), ("capped", "WP-1\t\"flushed\"\t\"capped\"\n"))
  with_dispute(() => {
    run_all(["sync hq field", "settle hq WP-1 flushed", "settle field WP-1 {value}"])
    _ = output("sync hq field")
    expect output("conflicts hq") == listed and output("conflicts field") == listed
  })
}

test "settle changes nothing without a conflict, or without just one of a value and --delete"
    with scenarios {
  with_dispute(() => {
    _ = output("sync hq field")
    before = [files_in("hq"), files_in("remote")]
    for key in ["WP-1", "WP-2"] {
      expect run_command("settle remote {key} dry") == failure(1, "no conflict for the key {key}")
    }

    for arguments in ["hq WP-1", "hq WP-1 dry --delete", "hq WP-1 --delete dry", "remote WP-1"] {
      expect run_command("settle {arguments}")
        == failure(2, "settle needs either a value or --delete")
    }

    expect run_command("settle hq WP-1 'a\nb'") == failure(2, "a value can't hold a line break")
    expect [files_in("hq"), files_in("remote")] == before
  })
}

const dispute_state: List<Text> = ["verify hq", "list hq", "conflicts hq", "summary hq"]

test "whatever fails, a settlement is all or nothing" with scenarios {
  with_dispute(() => {
    _ = output("sync hq field")
    check_all_or_nothing("settle hq WP-1 flushed", reads: dispute_state)
  })
}

test "a settlement and another command at once act as if one ran after the other" with scenarios {
  other = each("settle hq WP-1 --delete", "put hq WP-1 contaminated", "answer hq late out")
  with_dispute(() => {
    _ = output("sync hq field")
    write_file("late/a.msg", message_of([
      :record(Record { key: "WP-1", revision: 2, value: "low" }),
    ]))
    check_concurrent("settle hq WP-1 flushed", other, reads: dispute_state)
  })
}
