// Stores whose files don't hold what was written to them.
import server/scenarios { CommandResult, remove_file, run_command, write_file }
import /src/main { contents_of, failure, leave_journal, output, run_all, well_lines, with_store }

test "damage has an exit code of its own" with scenarios {
  with_store(() => {
    var pages = contents_of("field/pages")
    pages[140] ^= 1
    write_file("field/pages", pages)
    for arguments in ["verify field", "get field WP-00", "put field WP-00 dry"] {
      expect run_command(arguments) == failure(4, "the store is damaged: page 1 fails its CRC")
    }
  })
}

test "a page file that's longer than its header says is damaged" with scenarios {
  extra_bytes = each(1, 128, 256)
  with_store(() => {
    write_file("field/pages", contents_of("field/pages") + List.filled(extra_bytes, u8(0)))
    for arguments in ["verify field", "list field"] {
      expect run_command(arguments)
        == failure(4, "the store is damaged: the page file is longer than its header says")
    }
  })
}

test "a listing that meets damage still prints the records before it" with scenarios {
  with_store(() => {
    var pages = contents_of("field/pages")
    pages[270] ^= 1
    write_file("field/pages", pages)
    expect run_command("list field") == CommandResult {
      ..failure(4, "the store is damaged: page 2 fails its CRC"),
      stdout: well_lines(7, "working"),
    }
  })
}

test "a journal beside a restored backup is refused, and can be removed" with scenarios {
  with_store(() => {
    backup = contents_of("field/pages")
    for at in 0..5 { _ = output("put field WP-0{at} dry") }
    leave_journal("put field WP-19 dry")
    write_file("field/pages", backup)

    run_all(["init hq", "offer hq to-field"])
    files = scenarios.main_host().edit_disk(disk => copy disk.files)
    for command in [
      "put field WP-19 mended",
      "delete field WP-19",
      "load field -",
      "settle field WP-19 mended",
      "get field WP-19",
      "list field",
      "conflicts field",
      "summary field",
      "verify field",
      "compact field",
      "offer field to-hq",
      "answer field to-field to-hq",
      "sync field hq",
      "sync hq field",
    ] {
      expect run_command(command) == failure(
        4,
        "the store is damaged: the journal doesn't belong to the page file beside it, "
          + "and can be removed: field/journal",
      )
      expect scenarios.main_host().edit_disk(disk => disk.files == files)
    }

    remove_file("field/journal")
    expect output("list field") == well_lines(20, "working")
    expect output("verify field").starts_with("ok: 20 records")
  })
}
