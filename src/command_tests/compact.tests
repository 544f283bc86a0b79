// Giving back disk space.
import server/scenarios { check_all_or_nothing, check_concurrent, run_command, write_file }
import /src/main {
  contents_of, dispute, failure, field_state, files_in, leave_journal, output, run_all, synced,
  with_dispute, with_no_store, with_store,
}

test "compact gives back the pages of a value that has shrunk" with scenarios {
  with_no_store(() => {
    _ = output("init hq")
    expect output("compact hq") == "4096 bytes, was 4096\n"
    expect output("load hq -", "WP-1\t{"x".repeat(10_000)}\nWP-2\tworking\n")
      == "2 changed, 0 unchanged\n"
    _ = output("put hq WP-1 dry")
    expect output("compact hq") == "8192 bytes, was 24576\n"
    expect output("verify hq") == "ok: 2 records, 0 deleted, 1 level, 1 page, 0 free\n"
    expect output("list hq") == "WP-1\tdry\nWP-2\tworking\n"
    expect output("compact hq") == "8192 bytes, was 8192\n"
    expect run_command("compact nowhere") == failure(3, "nowhere/: no such file or folder")
  })
}

// The store named field has free pages, half-empty leaves and a deletion. With a journal, its last
// change has added pages that are only there.
fn with_slack(has_journal: Bool, scene: fn()) {
  with_store(() => {
    run_all(["put field WP-05 {"x".repeat(300)}", "put field WP-05 dry", "delete field WP-12"])
    if has_journal { leave_journal("put field WP-19 {"x".repeat(600)}") }
    scene()
  })
}

fn size_of(folder: Str) -> Int { files_in(folder).values().sum(contents => contents.size) }

test "compact counts the store's files, and leaves the others alone" with scenarios {
  with_slack(each(false, true), () => {
    write_file("field/.journal.380681e886cb2118.saving~", "what a killed load had written")
    listing = output("list field")
    before = size_of("field")
    for name in ["inbox/a.msg", "inbox/pages", "pages.new", ".notes"] {
      write_file("field/{name}", "not the store's")
    }

    var others = files_in("field")
    others.retain((_, contents) => contents == "not the store's".bytes)
    report = output("compact field")
    packed = contents_of("field/pages")
    expect report == "{packed.size} bytes, was {before}\n" and packed.size < before
    others["field/pages"] = packed
    expect files_in("field") == others and output("list field") == listing
  })
}

test "compact changes nothing in a damaged store, even if only a free page is" with scenarios {
  with_slack(false, () => {
    sound = contents_of("field/pages")
    expect not output("verify field").ends_with(" 0 free\n")
    for at in 20..sound.size by 128 {
      var pages = copy sound
      pages[at] ^= 1
      write_file("field/pages", pages)
      expect run_command("compact field").exit_code == 4
      expect files_in("field").values() == [pages]
    }
  })
}

fn set_free_bytes(free_bytes: Size) {
  scenarios.main_host().edit_disk(disk => { disk.free_bytes = free_bytes })
}

test "with too little disk space, compact exits with 3 and leaves the store no larger"
    with scenarios {
  free_bytes = each(0, 100, 300)
  with_slack(each(false, true), () => {
    state = field_state.map(command => output(command))
    before = size_of("field")
    set_free_bytes(free_bytes)
    outcome = run_command("compact field")
    expect outcome.exit_code == 3 and outcome.stdout == ""
    expect size_of("field") <= before and field_state.map(command => output(command)) == state
  })
}

test "compact needs room for just the packed store, and none if there's nothing to gain"
    with scenarios {
  with_slack(false, () => {
    set_free_bytes(640)  // That's the header, three leaves and their branch.
    expect output("compact field").starts_with("640 bytes, was ")
    set_free_bytes(0)
    expect output("compact field") == "640 bytes, was 640\n"
  })
}

test "whatever fails, compacting is all or nothing" with scenarios {
  with_slack(each(false, true), () => check_all_or_nothing("compact field", reads: field_state))
}

test "compact and another command at once act as if one ran after the other" with scenarios {
  other = each("put field WP-01 dry", "list field", "compact field")
  with_slack(false, () => check_concurrent("compact field", other, reads: field_state))
}

test "no other office can tell that a store was compacted" with scenarios {
  with_dispute(() => {
    run_all(["put hq WP-2 {"x".repeat(5000)}", "delete hq WP-2", "sync hq field"])
    reads = ["list hq", "conflicts hq", "summary hq", "sync hq field"]
    before = reads.map(command => output(command))
    expect output("compact hq").starts_with("8192 bytes") and size_of("hq") == 8192
    expect reads.map(command => output(command)) == before

    // This is only catching up if hq still knows what it has replaced.
    expect synced("hq remote") == ["remote: {dispute}", "remote: deleted WP-2"]
  })
}

test "a journal is refused beside a backup from the other side of a compact" with scenarios {
  is_backup_packed = each(false, true)
  with_slack(false, () => {
    loose = contents_of("field/pages")
    _ = output("compact field")
    packed = contents_of("field/pages")
    write_file("field/pages", if is_backup_packed { loose } else { packed })
    leave_journal("put field WP-19 dry")
    write_file("field/pages", if is_backup_packed { packed } else { loose })
    expect run_command("list field").stderr.contains("doesn't belong")
  })
}
