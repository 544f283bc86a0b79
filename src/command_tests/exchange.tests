// Whole exchanges between offices, by turns or by `sync`.
import tasks
import server/scenarios { run_command }
import /src/main {
  field_turn, finish_exchange, hq_turn, output, run_all, well_lines, with_no_store,
  with_two_offices,
}

fn expect_all_repaired() {
  expected = well_lines(20, "working")
    .replace("WP-03\tworking", "WP-03\tdry")
    .replace("WP-07\tworking\n", "")
    .replace("WP-12\tworking", "WP-12\tmended")
  for office in ["field", "hq"] {
    expect output("list {office}") == expected + "WP-20\tnew\n"
    expect output("verify {office}").starts_with("ok: 20 records, 1 deleted")
  }

  expect output("summary field") == output("summary hq")
}

test "offices take turns, and each reports its repairs and its bytes" with scenarios {
  with_two_offices(() => {
    var transcript = output("offer field to-hq")
    for turn in [hq_turn, field_turn, hq_turn, field_turn, hq_turn] { transcript += output(turn) }
    expect transcript
      == """
        sent 1 message (28 bytes)
        0 repairs, received 1 message (28 bytes), sent 1 message (201 bytes)
        0 repairs, received 1 message (201 bytes), sent 1 message (244 bytes)
        0 repairs, received 1 message (244 bytes), sent 1 message (55 bytes)
        conflict WP-12: "mended" wins over "broken"
        added WP-20: "new"
        2 repairs, received 1 message (55 bytes), sent 1 message (86 bytes)
        updated WP-03: "dry", was "working"
        deleted WP-07: was "working"
        conflict WP-12: "mended" wins over "broken"
        3 repairs, received 1 message (86 bytes), sent 0 messages (0 bytes)
        """
        + "\n"
    expect_all_repaired()

    _ = output("offer field to-hq")
    expect output(hq_turn)
      == "0 repairs, received 1 message (28 bytes), sent 0 messages (0 bytes)\n"
  })
}

// No item fits in one byte, so each part's summary is a message of its own.
test "a range that disagrees is divided into as many parts as --parts says" with scenarios {
  parts = each(2, 3, 7, 9, 20)
  with_two_offices(() => {
    _ = output("offer field to-hq")
    expect output("{hq_turn} --parts {parts} --message-size 1").contains("sent {parts} messages")
    expect run_command("{field_turn} --parts 1").exit_code == 2
  })
}

test "by default, a message has at most 65536 bytes" with scenarios {
  (size, sent) = each((65_514, "1 message (65536 bytes)"), (65_515, "2 messages (65544 bytes)"))
  with_no_store(() => {
    run_all(["init field", "init hq", "offer field to-hq"])
    _ = output("load hq -", "a\tx\nb\t{"x".repeat(size)}")
    expect output(hq_turn) == "0 repairs, received 1 message (28 bytes), sent {sent}\n"
  })
}

test "an offer of a range repairs only that range" with scenarios {
  with_two_offices(() => {
    outside = ["list hq --to WP-04", "list field --from WP-12"]
    before = outside.map(command => output(command))
    _ = output("offer field to-hq --from WP-04 --to WP-12")
    finish_exchange()
    expect run_command("get hq WP-07").exit_code == 1
    expect outside.map(command => output(command)) == before
  })
}

test "whatever fails in a turn, running it again finishes the exchange" with scenarios {
  with_two_offices(() => {
    run_all(["offer field to-hq", hq_turn, field_turn, hq_turn])

    // This turn both saves repairs and sends records.
    _ = simulate(() => run_command(field_turn))
    _ = output("verify field")
    finish_exchange()
    expect_all_repaired()
  })
}

test "an edit during a turn is kept, and reaches the other office" with scenarios {
  with_two_offices(() => {
    run_all(["offer field to-hq", hq_turn, field_turn, hq_turn])
    commands = [field_turn, field_turn, "put field WP-13 dry"]
    _ = simulate(only: [], () => tasks.map_index(3, at => output(commands[at])))

    _ = output("offer field to-hq")
    finish_exchange()
    expect output("list hq --from WP-12 --to WP-14") == "WP-12\tmended\nWP-13\tdry\n"
    expect output("list hq") == output("list field")
  })
}

// 614 is the sum of the bytes that the offices sent when they took turns, above.
test "sync makes the same exchange in one command" with scenarios {
  with_two_offices(() => {
    expect output("sync field hq").lines() == [
      `field: conflict WP-12: "mended" wins over "broken"`,
      `field: added WP-20: "new"`,
      `hq: updated WP-03: "dry", was "working"`,
      `hq: deleted WP-07: was "working"`,
      `hq: conflict WP-12: "mended" wins over "broken"`,
      "5 repairs, exchanged 5 messages (614 bytes) in 5 turns",
    ]
    expect_all_repaired()
    expect output("sync hq field") == "0 repairs, exchanged 1 message (28 bytes) in 1 turn\n"
  })
}

test "sync follows --parts and --message-size" with scenarios {
  (options, traffic) = each(
    ("--parts 2", "8 messages (864 bytes) in 8 turns"),
    ("--parts 21", "4 messages (603 bytes) in 4 turns"),
    ("--message-size 1", "20 messages (782 bytes) in 5 turns"),
  )
  with_two_offices(() => {
    expect output("sync field hq {options}").lines().last() == "5 repairs, exchanged {traffic}"
    expect_all_repaired()
  })
}

test "an office that was out of touch doesn't bring back a deleted record" with scenarios {
  with_two_offices(() => {
    _ = output("init remote --page-size 256")
    _ = output("sync remote hq --message-size 100")
    expect output("list remote") == output("list hq")

    run_all(["sync field hq", "sync remote hq"])
    expect_all_repaired()
    expect output("list remote") == output("list hq")

    // Putting it again on purpose does.
    run_all(["put remote WP-07 redrilled", "sync remote hq"])
    expect output("get hq WP-07") == "redrilled\n"
  })
}

test "syncs in opposite directions can run at once" with scenarios {
  with_two_offices(() => {
    commands = ["sync field hq", "sync hq field"]
    _ = simulate(only: [], () => tasks.map_index(2, at => output(commands[at])))
    expect_all_repaired()
  })
}
