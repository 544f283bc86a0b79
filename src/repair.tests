import json
import system { FakeDisk }
import ./conflict { overwrite }
import ./pager
import ./record { Value, plain_record }

with Fs, Disk, FileInfo, FileControl = FakeDisk.new()

fn well(revision: Int, take value: Value?) -> Record { plain_record("well", revision, value) }

fn line(take ours: Record?, take theirs: Record) -> Text? {
  lines = Arrival(ours, theirs).report()
  expect Arrival(ours, theirs).is_repair() == not lines.is_empty()
  if lines.is_empty() { none } else { lines.join("\n") }
}

test line {
  none, well(1, "dry")            => `added well: "dry"`
  well(1, "dry"), well(2, "a\tb") => `updated well: "a\tb", was "dry"`
  well(1, "dry"), well(2, none)   => `deleted well: was "dry"`
  none, well(2, none)             => "deleted well"
  well(2, "dry"), well(2, "wet")  => `conflict well: "wet" wins over "dry"`
  well(2, "dry"), well(2, none)   => `conflict well: "dry" wins over a deletion`
  well(2, "dry"), well(2, "dry")  => none
  well(2, none), well(1, "dry")   => none
}

fn disputed() -> Record { merge(well(2, "wet"), well(2, "dry")) }

test "each edit that's newly kept is reported once, in place of the usual line" {
  expect line(none, disputed()) == `conflict well: "wet" wins over "dry"`
  expect line(disputed(), each(disputed(), well(2, "dry"), well(2, "wet"))) is none
  expect line(disputed(), merge(well(2, "zinc"), well(2, none)))
    == `conflict well: "zinc" wins over "wet"` + "\n" + `conflict well: "zinc" wins over a deletion`
  expect line(disputed(), well(3, "low")) == `updated well: "low", was "wet"`
}

test "a conflict is reported as settled once nothing is kept" {
  expect line(disputed(), overwrite(disputed(), "dry")) == `settled well: "dry"`
  with_deletion = merge(well(2, "wet"), well(2, none))
  expect line(with_deletion, overwrite(with_deletion, none)) == "settled well: a deletion"
  expect line(merge(disputed(), with_deletion), overwrite(disputed(), "dry"))
    == `updated well: "dry", was "wet"`
}

test "what an edit has replaced is saved when it's learned, with no report" {
  ours = overwrite(well(1, "wet"), "low")
  theirs = overwrite(well(1, "dry"), "low")
  pager.create("store", 128)
  var store = tree.open("store", :writing)
  store.write([ours])
  for arriving in [theirs, well(1, "dry")] {
    expect receive(edit store, [arriving])[0].report().is_empty()
  }
}

test "another office's record can't put a control character in the report" {
  report = try line(none, plain_record("a\u{1b}[2J", 1, "b\u{1b}[2J"))
  expect report.starts_with("added a") and not report.has('\u{1b}')
}

// U+009B starts a terminal's command as ESC [ does, and U+202E turns the rest of the line around.
test "nor can its value put in one that JSON allows" {
  expect line(none, well(1, "a\u{9b}2J\u{202e}")) == `added well: "a\u009b2J\u202e"`
}

// Every control character and direction mark is below U+10000.
test "whatever a record holds, its line is safe to show, and its values can be read back" {
  var text = ""
  for code in 1..0x1_0000 {
    if Char.of(u32(code)) is some(char) and char is not '\t' | '\n' | '\r' { text.push_char(char) }
  }

  ours = plain_record(text, 1, "{text}\t")
  report = try line(ours, plain_record(text, each(1, 2), text))
  expect report.char_list().filter(char => char.is_unsafe_to_print()).is_empty()
  expect json.decode<Text>(quoted(ours.winner.value)) == ours.winner.value
}

test "the newest copy survives, whatever the order and the grouping" {
  copies = [well(1, "working"), well(2, "dry"), well(3, none)]
  arriving = [copies[each(0..3)], copies[each(0..3)], copies[each(0..3)]]
  cut = each(0..3)
  pager.create("store", 128)
  var store = tree.open("store", :writing)
  _ = receive(edit store, arriving[..cut])
  _ = receive(edit store, arriving[cut..])
  expect store.get("well") == arriving.max_by(record => record.winner.revision)
}
