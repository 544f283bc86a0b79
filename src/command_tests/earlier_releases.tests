// Stores and messages from earlier releases, and exchanges that an upgrade overtakes.
import server/scenarios { read_file_bytes, remove_file, run_command, write_file }
import /src/main {
  contents_of, dispute, dispute_listed, failure, field_turn, files_in, finish_exchange,
  leave_journal, message_of, output, run_all, synced, well_lines, with_dispute, with_no_store,
  with_store,
}
import /src/message { as_earlier_release }

// The first release wrote these files, and offices may still hold others like them, so never write
// them again to make a test pass. The journal has a put of WP-03 that isn't in the page file yet,
// and the message is this store's offer.
const first_pages: [u8] = embed "first_release/pages"
const first_journal: [u8] = embed "first_release/journal"
const first_offer: [u8] = embed "first_release/offer.msg"

test "a store that the first release wrote still reads" with scenarios {
  with_no_store(() => {
    write_file("field/pages", first_pages)
    expect output("verify field") == "ok: 39 records, 1 deleted, 3 levels, 13 pages, 4 free\n"
    expect output("summary field") == "40 0b4eac33e5ad055fb4bf976be024e321\n"
    expect output("list field")
      == well_lines(40, "working")
        .replace("WP-05\tworking", "WP-05\t{"é".repeat(100)}")
        .replace("WP-07\tworking\n", "")
        .replace("WP-08\tworking", "WP-08\t")
  })
}

test "a commit that the first release left in its journal is offered and kept" with scenarios {
  with_no_store(() => {
    write_file("field/pages", first_pages)
    write_file("field/journal", first_journal)
    _ = output("offer field to-hq")
    offered = message.decode(files_in("to-hq").values()[0])
    expect offered?.kind == :current and offered?.items == message.decode(first_offer)?.items

    _ = output("put field WP-39 {"x".repeat(200)}")
    expect read_file_bytes("field/journal") is none
    expect not contents_of("field/pages").starts_with("rangetree 1")
    expect output("get field WP-03") == "dry\n"
    expect output("verify field") == "ok: 39 records, 1 deleted, 3 levels, 15 pages, 2 free\n"
  })
}

// Nothing says what the page file held before the first release's journal, so nothing is refused.
test "a journal that carries the first release's commit applies after a power loss" with scenarios {
  with_no_store(() => {
    write_file("field/pages", first_pages)
    write_file("field/journal", first_journal)
    _ = output("load field -")

    // Those pages were in place but not synced when the next commit began, and are then lost.
    write_file("field/journal", first_journal)
    leave_journal("put field WP-39 broken")
    write_file("field/pages", first_pages)
    expect output("get field WP-03") == "dry\n" and output("get field WP-39") == "broken\n"
    expect output("verify field").starts_with("ok: 39 records")
  })
}

test "a store that the first release wrote is compacted, with its journal" with scenarios {
  with_no_store(() => {
    write_file("field/pages", first_pages)
    write_file("field/journal", first_journal)
    before = ["list field", "summary field"].map(command => output(command))
    expect output("compact field").ends_with(" was {first_pages.size + first_journal.size}\n")
    expect ["list field", "summary field"].map(command => output(command)) == before
    expect output("verify field").ends_with(" 0 free\n") and files_in("field").size == 1
  })
}

test "an earlier release's offer is answered in its layout" with scenarios {
  with_store(() => {
    write_file("to-field/offer.msg", first_offer)
    expect output("{field_turn} --message-size 1").contains("sent 8 messages")
    expect files_in("to-hq").values().all(reply => reply.starts_with("RT1"))
  })
}

test "an earlier release's edits are kept and settled, and a late one doesn't come back"
    with scenarios {
  with_no_store(() => {
    _ = output("init hq")
    _ = output("load hq -", "WP-15\tdry\nWP-16\tbroken\tpump\nWP-17\tworking\n")
    write_file(
      "earlier/a.msg",
      "RT1\u{3}\u{0}\u{5}WP-15\u{1}\u{8}working\u{3}\u{4}\u{1}6\u{1}\tlow flow"
        + "\u{3}\u{4}\u{1}7\u{2}\u{4}drygXZ\u{10}",
    )
    expect output("answer hq earlier out").lines() == [
      `conflict WP-15: "working" wins over "dry"`,
      `conflict WP-16: "low flow" wins over "broken\tpump"`,
      `updated WP-17: "dry", was "working"`,
      "3 repairs, received 1 message (47 bytes), sent 0 messages (0 bytes)",
    ]

    _ = output("delete hq WP-16")
    expect output("conflicts hq")
      == "WP-15\t\"working\"\t\"dry\"\nWP-16\ta deletion\t\"broken\\tpump\"\n"
    expect output("settle hq WP-15 working") == ""

    write_file("late/a.msg", "RT1\u{3}\u{0}\u{5}WP-15\u{1}\u{4}dry\u{1d}9,D")
    expect output("answer hq late out")
      == "0 repairs, received 1 message (20 bytes), sent 1 message (31 bytes)\n"
    expect run_command("settle hq WP-15 --delete") == failure(1, "no conflict for the key WP-15")
  })
}

fn make_earlier_offer() {
  _ = output("offer field to-hq")
  for path, offer in files_in("to-hq") { write_file(path, as_earlier_release(offer)) }
}

test "an offer that arrives after both offices have upgraded loses no edit" with scenarios {
  with_no_store(() => {
    run_all(["init hq", "init field", "put hq WP-1 working", "sync hq field"])
    make_earlier_offer()
    run_all(["put hq WP-1 dry", "put hq WP-1 repaired", "put field WP-1 contaminated"])
    finish_exchange()
    for office in ["hq", "field"] { expect output("conflicts {office}") == dispute_listed }
    expect synced("hq field") == []
  })
}

test "such an offer doesn't make a later exchange lose a third office's edit" with scenarios {
  with_dispute(() => {
    remove_file("field/pages")
    run_all(["init field", "put remote WP-1 contaminated"])
    make_earlier_offer()
    _ = output("sync hq field")
    finish_exchange()
    expect synced("remote field") == ["remote: {dispute}", "field: {dispute}"]
  })
}

test "a marked message's record is asked for again, and isn't saved" with scenarios {
  with_no_store(() => {
    _ = output("init hq --page-size 128")
    write_file("wells.tsv", "WP-1\tworking\nWP-2\tà sec\nWP-3\tlow\tflow\n")
    expect output("load hq wells.tsv") == "3 changed, 0 unchanged\n"
    _ = output("init field")
    expect output("sync field hq").lines() == [
      `field: added WP-1: "working"`,
      `field: added WP-2: "à sec"`,
      `field: added WP-3: "low\tflow"`,
      "3 repairs, exchanged 2 messages (77 bytes) in 2 turns",
    ]

    write_file(
      "marked/a.msg",
      "RT1\u{1}\u{0}\u{0}\u{1}\u{0}\u{0}\u{0}\u{3}\u{0}\u{4}WP-2\u{7}\u{4}dry\u{7f}\u{4}p\u{16}",
    )
    expect output("answer field marked out")
      == "0 repairs, received 1 message (26 bytes), sent 1 message (14 bytes)\n"
    expect files_in("out").values() == [message_of([:request("WP-2")])]
    expect output("get field WP-2") == "à sec\n"
    expect output("summary field --from WP-2") == "2 e091be7429e5209f4a41bb1100e722eb\n"
    expect output("offer field to-hq --from WP-2 --to WP-3") == "sent 1 message (35 bytes)\n"
  })
}
