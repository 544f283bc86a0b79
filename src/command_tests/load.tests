// Which lines a load takes, and which it refuses.
import server/scenarios { run_command, write_file }
import /src/main {
  bom, failure, field_turn, files_in, message_of, output, run_all, with_no_store, with_store,
}
import /src/record { plain_record }

test "a load takes CR LF, blank lines, empty values and more columns" with scenarios {
  with_store(() => {
    _ = output("load field -", "B\tpuits\tà sec\r\n\r\nA\t")
    expect output("list field --to C") == "A\t\nB\tpuits\tà sec\n"
  })
}

test "a load drops the byte-order marks of files that were joined" with scenarios {
  with_no_store(() => {
    _ = output("init hq")
    joined = "?WP-1\tworking\r\n?\r\n??WP-2\tdry\r\n?WP-3\ta?b\r\n".replace("?", bom)
    expect output("load hq -", joined) == "3 changed, 0 unchanged\n"

    write_file("twice.tsv", "WP-1\tdry\n{bom}WP-1\tbroken\n")
    expect run_command("load hq twice.tsv") == failure(2, "the key WP-1 appears twice")
    expect output("list hq") == "WP-1\tworking\nWP-2\tdry\nWP-3\ta{bom}b\n"
  })
}

table Line   | text: Str {
  first      | "WP-1\tdry"
  second     | "WP-2\tworking"
  boms_later | "WP-\u{feff}3\u{feff}\t\u{feff}dry\u{feff}"
  empty      | ""
  no_key     | "\tdry"
}

type BomCount = Int where 0 <= it <= 3
type LinesAfterBoms = List<(BomCount, Line)> where it.size <= 4

test "marks at the start of its lines make no difference to a load" (
  lines: LinesAfterBoms,
  has_cr: Bool,
) with scenarios {
  ending = if has_cr { "\r\n" } else { "\n" }
  plain = lines.map(((_, line)) => "{line.text}{ending}").join("")
  with_boms = lines.map(((count, line)) => "{bom.repeat(count)}{line.text}{ending}").join("")
  with_no_store(() => {
    run_all(["init plain", "init joined"])
    outcome = run_command("load joined -", input: with_boms)
    expect outcome == run_command("load plain -", input: plain)

    loaded = lines.map(((_, line)) => "{line.text}\n").filter(text => text != "\n")
    expect output("list joined")
      == if outcome.exit_code == 0 { loaded.sorted().join("") } else { "" }
  })
}

test "a load refuses a key with a NUL, but not such a value" with scenarios {
  key = each("??WP-9", "WP?9", "WP-9?", "{bom}?").replace("?", "\u{0}")
  with_store(() => {
    before = files_in("field")
    expect run_command("load field -", input: "WP-15\tbroken\n{key}\tdry\n")
      == failure(2, "line 2: a key can't hold a NUL")
    expect files_in("field") == before

    _ = output("load field -", "WP-15\t{key}\n")
    expect output("get field WP-15") == "{key}\n"
  })
}

test "a message or a store that already has a key with a NUL still reads" with scenarios {
  with_store(() => {
    record = plain_record("\u{0}WP-9", 1, "dry")
    write_file("to-field/a.msg", message_of([:record(record)]))
    run_all([field_turn, "compact field", "init hq", "sync hq field"])
    expect output("list hq --to WP") == "\u{0}WP-9\tdry\n"
  })
}
