// Keeping, listing and settling the edits that lose.
import server/scenarios { check_all_or_nothing, check_concurrent, run_command, write_file }
import /src/key_range { KeyRange }
import /src/main {
  dispute, dispute_listed, failure, files_in, message_of, output, run_all, synced, with_dispute,
  with_no_store,
}
import /src/record { plain_record }
import /src/summary { Fingerprint }

test "the edit that loses is kept by both offices, and reaches a third" with scenarios {
  with_dispute(() => {
    expect output("conflicts hq") == ""
    expect synced(each("hq field", "field hq")) == ["field: {dispute}", "hq: {dispute}"]
    expect synced("field remote") == ["remote: {dispute}"]
    for office in ["hq", "field", "remote"] {
      expect output("conflicts {office}") == dispute_listed
      expect output("get {office} WP-1") == "repaired\n"
      expect output("list {office}") == "WP-1\trepaired\n"
      expect output("summary {office}") == output("summary hq")
    }

    expect output("sync hq remote") == "0 repairs, exchanged 1 message (28 bytes) in 1 turn\n"
  })
}

test "catching up through another office is no conflict, but a kept edit changes the checksum"
    with scenarios {
  with_dispute(() => {
    expect synced("hq remote") == [`remote: updated WP-1: "repaired", was "working"`]
    run_all(["init new", "put new WP-1 working", "put new WP-1 dry"])
    expect synced("remote new") == [`new: updated WP-1: "repaired", was "dry"`]

    _ = output("sync hq field")
    expect output("summary hq") != output("summary remote")
      and output("summary hq").starts_with("1 ")
  })
}

test "both offices learn that the higher of two equal values has replaced the lower"
    with scenarios {
  with_dispute(() => {
    run_all(["put hq WP-1 contaminated", "sync field remote"])
    expect synced(each("hq field", "field hq"))
      == [`field: updated WP-1: "contaminated", was "contaminated"`]

    _ = output("put hq WP-1 flushed")
    expect synced("hq remote") == [`remote: updated WP-1: "flushed", was "contaminated"`]
  })
}

test "a kept edit outlasts put, delete and load, until one gives the record its value"
    with scenarios {
  with_dispute(() => {
    run_all(["sync hq field", "put hq WP-1 repaired", "put hq WP-1 low", "delete hq WP-1"])
    expect output("conflicts hq") == "WP-1\ta deletion\t\"contaminated\"\n"
    _ = output("load hq -", "WP-1\trepaired")
    expect output("conflicts hq") == dispute_listed

    _ = output("load hq -", "WP-1\tcontaminated")
    expect output("conflicts hq") == ""
    expect synced("hq field") == [`field: settled WP-1: "contaminated"`]
  })
}

test "conflicts are listed in key order, with the strongest loser first, within the bounds"
    with scenarios {
  with_dispute(() => {
    run_all(["delete remote WP-1", "put hq WP-0 a", "put field WP-0 b", "put hq WP-2 c"])
    run_all(["sync hq field", "sync hq remote"])
    first = "WP-0\t\"b\"\t\"a\"\n"
    rest = dispute_listed + "WP-1\t\"repaired\"\ta deletion\n"
    expect output("conflicts hq") == first + rest
    expect output("conflicts hq --from WP-1") == rest and output("conflicts hq --to WP-1") == first
    expect output("conflicts hq --from WP-2") == ""
    expect run_command("conflicts hq --from b --to a").exit_code == 2
  })
}

// The size of the message that brings an empty office up to date.
fn bytes_to_send(office: Str) -> Size {
  write_file("ask/all.msg", message_of([:summary(KeyRange {}, Fingerprint {})]))
  before = files_in("sent")
  _ = output("answer {office} ask sent")
  files_in("sent").filter_map((path, sent) => if before.has(path) { none } else { sent.size }).sum()
}

test "a record's first replaced edit adds 13 bytes when it's sent, and each other 9"
    with scenarios {
  with_no_store(() => {
    _ = output("init hq")
    sizes = List.filled_by(4, at => {
      _ = output("put hq WP-1 {"{at}".repeat(50)}")
      bytes_to_send("hq")
    })

    expect sizes == [66, 79, 88, 97]
  })
}

test "a settlement ends the conflict at every office" with scenarios {
  (argument, shown) = each(
    ("repaired", `"repaired"`),
    ("contaminated", `"contaminated"`),
    ("-1.29,36.82", `"-1.29,36.82"`),
    ("''", `""`),
    ("-- --delete", `"--delete"`),
    ("--delete", "a deletion"),
  )
  with_dispute(() => {
    run_all(["sync hq field", "sync hq remote"])
    expect output("settle field WP-1 {argument}") == ""
    expect synced("hq field") == ["hq: settled WP-1: {shown}"]
    expect synced("hq remote") == ["remote: settled WP-1: {shown}"]
    for office in ["hq", "field", "remote"] { expect output("conflicts {office}") == "" }
  })
}

test "an edit that the settling office hadn't seen still conflicts" with scenarios {
  with_dispute(() => {
    run_all(["sync hq field", "put remote WP-1 low", "settle hq WP-1 flushed", "sync hq remote"])
    expect output("conflicts hq") == "WP-1\t\"flushed\"\t\"low\"\n"
  })
}

test "two settlements conflict, unless they're the same" with scenarios {
  (value, listed) = each(("flushed", ""), ("capped", "WP-1\t\"flushed\"\t\"capped\"\n"))
  with_dispute(() => {
    run_all(["sync hq field", "settle hq WP-1 flushed", "settle field WP-1 {value}"])
    _ = output("sync hq field")
    expect output("conflicts hq") == listed and output("conflicts field") == listed
  })
}

test "settle changes nothing without a conflict, or without just one of a value and --delete"
    with scenarios {
  with_dispute(() => {
    _ = output("sync hq field")
    before = [files_in("hq"), files_in("remote")]
    for key in ["WP-1", "WP-2"] {
      expect run_command("settle remote {key} dry") == failure(1, "no conflict for the key {key}")
    }

    for arguments in ["hq WP-1", "hq WP-1 dry --delete", "hq WP-1 --delete dry", "remote WP-1"] {
      expect run_command("settle {arguments}")
        == failure(2, "settle needs either a value or --delete")
    }

    expect run_command("settle hq WP-1 'a\nb'") == failure(2, "a value can't hold a line break")
    expect [files_in("hq"), files_in("remote")] == before
  })
}

const dispute_state: List<Text> = ["verify hq", "list hq", "conflicts hq", "summary hq"]

test "whatever fails, a settlement is all or nothing" with scenarios {
  with_dispute(() => {
    _ = output("sync hq field")
    check_all_or_nothing("settle hq WP-1 flushed", reads: dispute_state)
  })
}

test "a settlement and another command at once act as if one ran after the other" with scenarios {
  other = each("settle hq WP-1 --delete", "put hq WP-1 contaminated", "answer hq late out")
  with_dispute(() => {
    _ = output("sync hq field")
    write_file("late/a.msg", message_of([:record(plain_record("WP-1", 2, "low"))]))
    check_concurrent("settle hq WP-1 flushed", other, reads: dispute_state)
  })
}
