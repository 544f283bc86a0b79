// What `answer` does with each entry of its inbox, and what it counts.
import file_details
import system
import server/scenarios { CommandResult, read_file_bytes, run_command, write_file }
import /src/key_range { KeyRange }
import /src/main {
  bom, contents_of, failure, field_turn, files_in, hq_turn, message_of, output, run_all, set_mode,
  well_lines, with_no_store, with_store, with_two_offices,
}
import /src/message { Item, as_earlier_release }
import /src/record { plain_record }
import /src/summary { Fingerprint }

test "a damaged message is reported and kept, and the others are answered" with scenarios {
  with_two_offices(() => {
    _ = output("offer field to-hq")
    for name in ["0.msg", ".arriving.msg", "notes.txt"] { write_file("to-hq/{name}", "RT1") }
    outcome = run_command(hq_turn)
    expect outcome.exit_code == 4 and outcome.stdout.contains("sent 1 message")
    expect outcome.stderr == "rangetree: damaged, and left in the inbox: 0.msg\n"
    expect read_file_bytes("to-hq/0.msg") is not none
  })
}

test "a folder that's named like a message doesn't hold up the real ones" with scenarios {
  with_two_offices(() => {
    _ = output("offer field to-hq")
    write_file("to-hq/0.msg/attachment", "")
    expect run_command(hq_turn) == CommandResult {
      ..failure(3, "to-hq/0.msg: it's a folder"),
      stdout: "0 repairs, received 1 message (28 bytes), sent 1 message (201 bytes)\n",
    }
  })
}

test "whatever else is in the inbox, every good message is answered" with scenarios {
  // These sort before, among and after the messages.
  path = "to-field/{each("0", "8", "z")}.msg"
  fault = each(0..4)
  with_no_store(() => {
    run_all(["init field", "init hq", "offer field to-hq"])
    _ = output("load hq -", well_lines(8, "working"))
    _ = output("{hq_turn} --message-size 1")

    match fault {
      0 => write_file(path, "RT1")
      1 => write_file("{path}/attachment", "")
      2 => {
        write_file(path, message_of([:request("WP-00")]))
        scenarios.main_host().edit_disk(disk => disk.denied.push(path))
      }
      else => scenarios.main_host().edit_disk(disk => {
        with Fs, Disk, FileInfo, FileControl = edit disk {
          file_details.make_symlink("gone", system.any_path(path)) catch e { panic("{e}") }
        }
      })
    }

    outcome = run_command(field_turn)
    expect output("list field") == well_lines(8, "working")
    expect outcome.stdout.contains("8 repairs")
    expect outcome.exit_code == if fault == 0 { 4 } else { 3 }
    expect outcome.stderr.contains(path.trim_prefix("to-field/"))
  })
}

test "a damaged message gives exit code 4, even if another can't be read" with scenarios {
  with_store(() => {
    write_file("mixed/a.msg/note.txt", "a folder\n")
    write_file("mixed/b.msg", "junk")
    expect run_command("answer field mixed out") == CommandResult {
      exit_code: 4,
      stdout: "0 repairs, received 1 message (4 bytes), sent 0 messages (0 bytes)\n",
      stderr: "rangetree: mixed/a.msg: it's a folder\n"
        + "rangetree: damaged, and left in the inbox: b.msg\n",
    }
  })
}

test "a write-protected inbox is answered in full" with scenarios {
  with_no_store(() => {
    run_all(["init field", "init hq", "offer field to-hq"])
    _ = output("load hq -", well_lines(4, "working"))
    expect output("{hq_turn} --message-size 1").ends_with("sent 4 messages (96 bytes)\n")

    set_mode("to-field", 0o555)
    outcome = run_command(field_turn)
    expect output("list field") == well_lines(4, "working")
    expect outcome.exit_code == 3
    expect outcome.stdout.lines().last()
      == "4 repairs, received 4 messages (96 bytes), sent 0 messages (0 bytes)"
    expect outcome.stderr
      == files_in("to-field")
        .keys()
        .sorted()
        .map(path => "rangetree: answered, but can't be removed: {path}: access is denied\n")
        .join("")
  })
}

fn traffic(files: [List<u8>]) -> Text {
  "{files.size.with_noun("message", "messages")} ({files.sum(contents => contents.size)} bytes)"
}

type InboxEntry = good | damaged | folder | denied
type Inbox = List<InboxEntry> where 1 <= it.size <= 6

test "whatever an inbox holds, each entry is answered or named, and the totals count them all" (
  entries: Inbox,
  is_read_only: Bool,
) with scenarios {
  with_no_store(() => {
    _ = output("init field")
    var received = List<List<u8>>(), listing = ""
    for at, entry in entries {
      path = "to-field/{at}.msg"
      sound = message_of([:record(plain_record("WP-{at}", 1, "dry"))])
      match entry {
        :good => {
          write_file(path, sound)
          listing += "WP-{at}\tdry\n"
        }
        :damaged => write_file(path, sound[..sound.size - 1])
        :folder => write_file("{path}/attachment", "")
        :denied => {
          write_file(path, sound)
          set_mode(path, 0)
        }
      }

      if entry is :good | :damaged { received.push(contents_of(path)) }
    }

    if is_read_only { set_mode("to-field", 0o555) }
    outcome = run_command(field_turn)
    expect output("list field") == listing

    repairs = listing.lines().size.with_noun("repair", "repairs")
    expect outcome.stdout.lines().last()
      == "{repairs}, received {traffic(received)}, sent 0 messages (0 bytes)"

    left = files_in("to-field").keys()
    for at, entry in entries {
      is_left = is_read_only or entry is not :good
      expect left.any(path => path.contains("{at}.msg")) == is_left
      expect outcome.stderr.contains("{at}.msg") == is_left
    }

    expect outcome.exit_code
      == if entries.has(:damaged) { 4 } else if left.is_empty() { 0 } else { 3 }
  })
}

test "two copies of a message count their one reply once" with scenarios {
  offer = message_of([:summary(KeyRange { start: "WP-1" }, Fingerprint {})])
  (contents, sent) =
    each((offer, "1 message (43 bytes)"), (as_earlier_release(offer), "1 message (50 bytes)"))
  with_no_store(() => {
    _ = output("init hq")
    _ = output("load hq -", "WP-1\tworking\nWP-2\tdry\nWP-3\ta{bom}b\n")
    for name in ["a", "b"] { write_file("copies/{name}.msg", contents) }
    expect output("answer hq copies out")
      == "0 repairs, received 2 messages (64 bytes), sent {sent}\n"
    expect traffic(files_in("out").values()) == sent
  })
}

// The store has WP-00 and WP-01, and either question about one is answered with that record.
type Well = Int where 0 <= it <= 2
type Question = request(Well) | losing_copy(Well)
type Questions = List<Question> where 1 <= it.size <= 3
type Messages = List<Questions> where it.size <= 4

fn Question.item(self) -> Item {
  match self {
    :request(well) => :request("WP-0{well}")
    :losing_copy(well) => :record(plain_record("WP-0{well}", 1, "dry"))
  }
}

test "a turn reports as sent just the files that it wrote, and counts each file received" (
  messages: Messages,
  are_replies_split: Bool,
) with scenarios {
  with_no_store(() => {
    _ = output("init hq")
    _ = output("load hq -", well_lines(2, "working"))
    write_file("to-hq/notes.txt", "")
    received = messages.map(questions => message_of(questions.map(question => question.item())))
    for at, contents in received { write_file("to-hq/{at}.msg", contents) }

    report = output(if are_replies_split { "{hq_turn} --message-size 1" } else { hq_turn })
    sent = files_in("to-field").values()
    expect report.ends_with("received {traffic(received)}, sent {traffic(sent)}\n")
  })
}

test "a missing or damaged store is reported even if there's nothing to answer" with scenarios {
  with_store(() => {
    write_file("quiet/note.txt", "no messages\n")
    expect run_command("answer nowhere quiet out") == failure(3, "nowhere/: no such file or folder")

    write_file("field/pages", "")
    expect run_command("answer field quiet out")
      == failure(4, "the store is damaged: the header is cut off")
  })
}

test "an office can't reply into its own inbox" with scenarios {
  with_store(() => {
    _ = output("offer field box")
    expect run_command("answer field box ./box/")
      == failure(2, "the inbox can't also be the outbox")
  })
}
