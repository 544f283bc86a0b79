// Putting, reading and deleting records, even as the machine fails or other commands run.
import tasks
import server/scenarios { check_all_or_nothing, check_concurrent, run_command }
import /src/main { failure, field_state, output, well_lines, with_store }

test "records can be put, read, listed and deleted" with scenarios {
  with_store(() => {
    expect output("put field WP-01 '-1.29,36.82 dry'") == ""
    expect output("get field WP-01") == "-1.29,36.82 dry\n"
    expect output("delete field WP-02") == ""
    expect output("list field --from WP-01 --to WP-04")
      == "WP-01\t-1.29,36.82 dry\nWP-03\tworking\n"
    expect output("verify field") == "ok: 19 records, 1 deleted, 2 levels, 5 pages, 0 free\n"

    for command in ["get", "delete"] {
      for key in ["WP-02", "WP-99"] {
        expect run_command("{command} field {key}") == failure(1, "no record has the key {key}")
      }
    }
  })
}

test "offices that load the same lines have the same summary" with scenarios {
  with_store(() => {
    _ = output("init hq")
    expect output("summary hq") == "0 {"0".repeat(32)}\n"
    expect output("load hq -", well_lines(5, "working")) == "5 changed, 0 unchanged\n"
    expect output("load hq -", well_lines(20, "working")) == "15 changed, 5 unchanged\n"
    expect output("summary hq") == output("summary field")

    _ = output("put hq WP-10 dry")
    expect output("summary hq") != output("summary field")
    expect output("summary hq --to WP-10") == output("summary field --to WP-10")
  })
}

test "whatever fails, a load that splits pages and the root is all or nothing" with scenarios {
  with_store(() => {
    lines = well_lines(22, "needs a new pump")
    check_all_or_nothing("load field -", input: lines, reads: field_state)
  })
}

test "whatever fails, a put that frees pages is all or nothing" with scenarios {
  with_store(() => {
    _ = output("put field WP-05 {"x".repeat(300)}")
    check_all_or_nothing("put field WP-05 dry", reads: field_state)
  })
}

test "whatever fails, a deletion is all or nothing" with scenarios {
  with_store(() => check_all_or_nothing("delete field WP-05", reads: field_state))
}

test "two commands at once act as if one ran after the other" with scenarios {
  commands = ["put field WP-01 dry", "delete field WP-19", "list field"]
  (first, second) = each((0, 1), (0, 2), (2, 1))
  with_store(() => check_concurrent(commands[first], commands[second], reads: field_state))
}

test "several writers at once lose no edit" with scenarios {
  with_store(() => {
    _ = simulate(only: [], () => tasks.map_index(3, at => output("put field new-{at} dry")))
    expect output("list field --from new") == "new-0\tdry\nnew-1\tdry\nnew-2\tdry\n"
    expect output("verify field").starts_with("ok: 23 records")
  })
}
