// What's taken from the command line as a key, a value or an option, and what's refused.
import system
import server/scenarios { CommandResult, run_command, write_file }
import /src/main {
  bom, contents_of, failure, files_in, output, run_all, well_lines, with_dispute, with_no_store,
  with_store,
}

test "bad input changes nothing" with scenarios {
  with_store(() => {
    before = output("summary field")
    expect run_command("load field -", input: "a\t1\nb\n")
      == failure(2, "line 2: expected a key, a tab and a value, in UTF-8")
    expect run_command("load field -", input: "a\t1\nb\t2\na\t3\n")
      == failure(2, "the key a appears twice")
    expect run_command("put field a 'b\nc'") == failure(2, "a value can't hold a line break")
    for arguments in ["put field '' a", "list field --from b --to a", "init x --page-size 200"] {
      expect run_command(arguments).exit_code == 2
    }

    expect run_command("init field").exit_code == 3
    expect run_command("put nowhere a b").exit_code == 3
    expect output("summary field") == before
  })
}

test "a key, a value or a bound that isn't UTF-8 is refused, as it is in a load" with scenarios {
  latin_1 = system.decode_file_name(concat(["Ou", [u8(0xe9)]]))
  with_store(() => {
    before = output("summary field")
    for command in [
      "put field ? dry",
      "put field WP-01 ?",
      "get field ?",
      "delete field ?",
      "settle field ? dry",
      "settle field WP-01 ?",
      "list field --from ?",
      "offer field box --to ?",
    ] {
      expect run_command(command.replace("?", latin_1)) == failure(2, `Ou\x{e9} isn't UTF-8`)
    }

    expect output("summary field") == before
  })
}

// The runtime uses this character to stand for a byte that isn't UTF-8, so it escapes a real one.
test "an argument means the same as the same bytes in a load" with scenarios {
  text = "z\u{10fee9}"
  argument = system.decode_file_name(text)
  with_store(() => {
    _ = output("put field {argument} {argument}")
    expect output("load field -", "{text}\t{text}") == "0 changed, 1 unchanged\n"
    expect output("get field {argument}") == "{text}\n"
    expect output("list field --from {argument}") == "{text}\t{text}\n"
  })
}

test "a key that's typed keeps its byte-order mark, so a lookalike can be deleted" with scenarios {
  with_store(() => {
    _ = output("put field {bom}WP-03 dry")
    expect output("get field {bom}WP-03") == "dry\n" and output("get field WP-03") == "working\n"
    _ = output("delete field {bom}WP-03")
    expect output("list field") == well_lines(20, "working")
  })
}

fn option_refused(word: Str) -> CommandResult {
  failure(2, "{word} looks like an option. If it's the value, put -- before it")
}

test "a mistyped option doesn't become the value" with scenarios {
  with_no_store(() => {
    run_all(["init hq", "put hq WP-15 -1.29,36.82"])
    write_file("late/a.msg", "RT1\u{3}\u{0}\u{5}WP-15\u{1}\u{4}dry\u{1d}9,D")
    expect output("answer hq late out").lines() == [
      `conflict WP-15: "dry" wins over "-1.29,36.82"`,
      "1 repair, received 1 message (20 bytes), sent 0 messages (0 bytes)",
    ]

    for (command, word) in [("settle", "--delet"), ("put", "--delete"), ("put", "--help")] {
      expect run_command("{command} hq WP-15 {word}") == option_refused(word)
    }

    expect output("put hq WP-15 -- -d") == ""
    expect output("conflicts hq") == "WP-15\t\"-d\"\t\"-1.29,36.82\"\n"
  })
}

table Start   | text: Str | is_option: Bool {
  long        | "--x"     | true
  dashes      | "---"     | true
  long_number | "--1"     | true
  help        | "--help"  | true
  short_help  | "-h"      | true
  lower       | "-a"      | true
  upper       | "-Z"      | true
  number      | "-1"      | false
  accent      | "-é"      | false
  sign        | "-_"      | false
  space       | "- "      | false
  word        | "a-"      | false
}

table Ending | text: Str {
  nothing    | ""
  letters    | "elete"
  joined     | "=x"
  dashes     | "--"
}

test "put and settle save just the value that was typed, or refuse it and change nothing" (
  ending: Ending,
  settles: Bool,
  place: u8,
) with scenarios {
  (arguments, is_escaped) = [
    ("hq WP-1 ?", false),
    ("hq WP-1 ? --", false),
    ("hq WP-1 -- ?", true),
    ("hq -- WP-1 ?", true),
    ("-- hq WP-1 ?", true),
  ][place % 5]
  command = if settles { "settle {arguments}" } else { "put {arguments}" }
  with_dispute(() => {
    _ = output("sync hq field")
    before = contents_of("hq/pages")
    for start in Start.all {
      word = "{start.text}{ending.text}"
      outcome = run_command(command.replace("?", "'{word}'"))
      if start.is_option and not is_escaped {
        expect outcome == option_refused(word) and files_in("hq").values() == [before]
      } else {
        expect outcome == (CommandResult {}) and output("get hq WP-1") == "{word}\n"
        write_file("hq/pages", before)
      }
    }
  })
}

test "a lone dash is a value, and help and --delete work in their own places" with scenarios {
  with_dispute(() => {
    run_all(["sync hq field", "put hq WP-1 -"])
    for arguments in ["--help", "-h hq WP-1", "hq --help -x", "hq WP-1 dry --help"] {
      for command in ["put", "settle"] {
        expect output("{command} {arguments}").starts_with("usage: rangetree {command} ")
      }
    }

    expect run_command("settle hq --delete WP-1 -f") == option_refused("-f")
    expect output("get hq WP-1") == "-\n"
    _ = output("settle {each("--delete hq WP-1", "hq --delete WP-1", "hq WP-1 --delete --")}")
    expect output("list hq") == ""
  })
}
