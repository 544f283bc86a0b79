// These tests run the real main on a simulated machine.
import tasks
import server/scenarios {
  CommandResult, check_all_or_nothing, check_concurrent, read_file_bytes, run_command, write_file,
}

fn well_lines(count: Size, state: Str) -> Text {
  List.filled_by(count, at => "WP-{at.zero_pad(2)}\t{state}\n").join("")
}

// Runs a command that has to succeed, and returns what it printed.
fn output(arguments: Str, input: Str = "") -> Text {
  outcome = run_command(arguments, input: input)
  expect outcome.stderr == "" and outcome.exit_code == 0
  outcome.stdout
}

fn failure(exit_code: u8, message: Str) -> CommandResult {
  CommandResult { exit_code, stderr: "rangetree: {message}\n" }
}

// Starts with a store named field, which has 20 records in several small pages.
fn with_store(scene: fn()) {
  scenarios.run(main, autostart: false, () => {
    _ = output("init field --page-size 128")
    _ = output("load field -", well_lines(20, "working"))
    scene()
  })
}

test "records can be put, read, listed and deleted" with scenarios {
  with_store(() => {
    expect output("put field WP-01 '-1.29,36.82 dry'") == ""
    expect output("get field WP-01") == "-1.29,36.82 dry\n"
    expect output("delete field WP-02") == ""
    expect output("list field --from WP-01 --to WP-04")
      == "WP-01\t-1.29,36.82 dry\nWP-03\tworking\n"
    expect output("verify field") == "ok: 19 records, 1 deleted, 2 levels, 4 pages, 0 free\n"

    for command in ["get", "delete"] {
      for key in ["WP-02", "WP-99"] {
        expect run_command("{command} field {key}") == failure(1, "no record has the key {key}")
      }
    }
  })
}

test "offices that load the same lines have the same summary" with scenarios {
  with_store(() => {
    _ = output("init hq")
    expect output("summary hq") == "0 {"0".repeat(32)}\n"
    expect output("load hq -", well_lines(5, "working")) == "5 changed, 0 unchanged\n"
    expect output("load hq -", well_lines(20, "working")) == "15 changed, 5 unchanged\n"
    expect output("summary hq") == output("summary field")

    _ = output("put hq WP-10 dry")
    expect output("summary hq") != output("summary field")
    expect output("summary hq --to WP-10") == output("summary field --to WP-10")
  })
}

test "a load takes CR LF, blank lines, empty values and more columns" with scenarios {
  with_store(() => {
    _ = output("load field -", "B\tpuits\tà sec\r\n\r\nA\t")
    expect output("list field --to C") == "A\t\nB\tpuits\tà sec\n"
  })
}

test "bad input changes nothing" with scenarios {
  with_store(() => {
    before = output("summary field")
    expect run_command("load field -", input: "a\t1\nb\n")
      == failure(2, "line 2: expected a key, a tab and a value, in UTF-8")
    expect run_command("load field -", input: "a\t1\nb\t2\na\t3\n")
      == failure(2, "the key a appears twice")
    expect run_command("put field a 'b\nc'") == failure(2, "a value can't hold a line break")
    for arguments in ["put field '' a", "list field --from b --to a", "init x --page-size 200"] {
      expect run_command(arguments).exit_code == 2
    }

    expect run_command("init field").exit_code == 3
    expect run_command("put nowhere a b").exit_code == 3
    expect output("summary field") == before
  })
}

test "damage has an exit code of its own" with scenarios {
  with_store(() => {
    var pages = read_file_bytes("field/pages") else panic("the store has a page file")
    pages[140] ^= 1
    write_file("field/pages", pages)
    for arguments in ["verify field", "get field WP-00", "put field WP-00 dry"] {
      expect run_command(arguments) == failure(4, "the store is damaged: page 1 fails its CRC")
    }
  })
}

// `verify` only prints its totals if every stored summary equals the recomputed one.
const field_state: List<Text> = ["verify field", "list field", "summary field"]

test "whatever fails, a load that splits pages and the root is all or nothing" with scenarios {
  with_store(() => {
    lines = well_lines(22, "needs a new pump")
    check_all_or_nothing("load field -", input: lines, reads: field_state)
  })
}

test "whatever fails, a put that frees pages is all or nothing" with scenarios {
  with_store(() => {
    _ = output("put field WP-05 {"x".repeat(300)}")
    check_all_or_nothing("put field WP-05 dry", reads: field_state)
  })
}

test "whatever fails, a deletion is all or nothing" with scenarios {
  with_store(() => check_all_or_nothing("delete field WP-05", reads: field_state))
}

test "two commands at once act as if one ran after the other" with scenarios {
  commands = ["put field WP-01 dry", "delete field WP-19", "list field"]
  (first, second) = each((0, 1), (0, 2), (2, 1))
  with_store(() => check_concurrent(commands[first], commands[second], reads: field_state))
}

test "several writers at once lose no edit" with scenarios {
  with_store(() => {
    _ = simulate(only: [], () => tasks.map_index(3, at => output("put field new-{at} dry")))
    expect output("list field --from new") == "new-0\tdry\nnew-1\tdry\nnew-2\tdry\n"
    expect output("verify field").starts_with("ok: 23 records")
  })
}
