// The tests in command_tests/ run the real main on a simulated machine, with these helpers.
import file_details
import server/scenarios { CommandResult, read_file_bytes, run_command }
import ./message { Item, Packer }

pub fn with_no_store(scene: fn()) { scenarios.run(main, autostart: false, scene) }

// Starts with a store named field, which has 20 records in several small pages.
pub fn with_store(scene: fn()) {
  with_no_store(() => {
    _ = output("init field --page-size 128")
    _ = output("load field -", well_lines(20, "working"))
    scene()
  })
}

// Adds a store named hq, with other pages than field's. Each office then makes its own edits.
pub fn with_two_offices(scene: fn()) {
  with_store(() => {
    _ = output("init hq")
    _ = output("load hq -", well_lines(20, "working"))
    run_all(["put field WP-03 dry", "delete field WP-07", "put hq WP-20 new"])
    run_all(["put field WP-12 broken", "put hq WP-12 mended"])
    scene()
  })
}

// Three offices that all have WP-1. Out of touch, hq then repairs it, and field finds it
// contaminated.
pub fn with_dispute(scene: fn()) {
  with_no_store(() => {
    for office in ["hq", "field", "remote"] {
      run_all(["init {office}", "put {office} WP-1 working"])
    }

    run_all(["put hq WP-1 dry", "put hq WP-1 repaired", "put field WP-1 contaminated"])
    scene()
  })
}

pub const dispute = `conflict WP-1: "repaired" wins over "contaminated"`
pub const dispute_listed = "WP-1\t\"repaired\"\t\"contaminated\"\n"

// Runs a command that has to succeed, and returns what it printed.
pub fn output(arguments: Str, input: Str = "") -> Text {
  outcome = run_command(arguments, input: input)
  expect outcome.stderr == "" and outcome.exit_code == 0
  outcome.stdout
}

pub fn run_all(commands: [Text]) {
  for command in commands { _ = output(command) }
}

pub fn failure(exit_code: u8, message: Str) -> CommandResult {
  CommandResult { exit_code, stderr: "rangetree: {message}\n" }
}

// `verify` only prints its totals if every stored summary equals the recomputed one.
pub const field_state: List<Text> = ["verify field", "list field", "summary field"]

pub const hq_turn = "answer hq to-hq to-field"
pub const field_turn = "answer field to-field to-hq"

pub fn finish_exchange() {
  loop {
    reports = [output(hq_turn), output(field_turn)]
    if reports.all(report => report.contains("sent 0 messages")) { return }
  }
}

// What a sync prints before its totals.
pub fn synced(offices: Str) -> List<Text> {
  report = output("sync {offices}")
  lines = report.lines()
  lines[..lines.size - 1].map(line => "{line}")
}

// Runs a change while the page file of field is write-protected, so that it stays in the journal.
pub fn leave_journal(command: Str) {
  set_mode("field/pages", 0o444)
  outcome = run_command(command)
  expect outcome.exit_code == 0 and outcome.stderr.contains("only in the journal")
  set_mode("field/pages", 0o644)
}

pub fn contents_of(path: Str) -> List<u8> { read_file_bytes(path) else panic("{path} exists") }

pub fn files_in(folder: Str) -> Map<Text, List<u8>> {
  var files = scenarios.main_host().edit_disk(disk => copy disk.files)
  files.retain((path, _) => path.starts_with("{folder}/"))
  files
}

pub fn set_mode(path: Str, mode: u16) {
  scenarios.main_host().edit_disk(disk => {
    with Fs, Disk, FileInfo, FileControl = edit disk {
      file_details.chmod(system.any_path(path), mode) catch e { panic("{e}") }
    }
  })
}

pub fn well_lines(count: Size, state: Str) -> Text {
  List.filled_by(count, at => "WP-{at.zero_pad(2)}\t{state}\n").join("")
}

pub const bom = "\u{feff}"  // A byte-order mark.

pub fn message_of(items: [Item]) -> List<u8> {
  var out = Packer(65_536)
  for item in items { out.add(item) }
  copy out.finish()[0]
}
