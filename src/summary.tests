import ./record { Edit, Stamp, plain_record }

const well = plain_record("WP-1", 1, "working")
const removed = plain_record("WP-2", 3, none)

// Offices may run different releases, so these must never change. They come from Python's hashlib.
test "checksums match those of another SHA-256" {
  expect hash(well).hex() == "008465679ab8704668ed4919693dc738"
  expect hash(removed).hex() == "90fab2295756720b2295c17cd23cc5ea"
}

test "every part of a record counts toward its hash" {
  variants = [
    well,
    plain_record("WP-2", 1, "working"),
    plain_record("WP-1", 2, "working"),
    plain_record("WP-1", 1, ""),
    plain_record("WP-1", 1, none),
    plain_record("WP-1w", 1, "orking"),
  ]
  expect Set.of(variants.map(record => hash(record).hex())).size == variants.size
}

test "swapping two records' values changes the checksum" {
  other = plain_record("WP-2", 1, "dry")
  swapped = [Record { ..well, winner: other.winner }, Record { ..other, winner: well.winner }]
  expect summarize([well, other]) != summarize(swapped)
}

fn checksum(record: Record, layout: Layout) -> Text {
  summarize([record]).fingerprint(layout).checksum.hex()
}

const dry = Edit { revision: 1, value: "dry" }

test "a checksum covers the kept edits, except for an earlier release, and they don't count" {
  disputed = Record { ..well, kept: [dry] }
  expect checksum(disputed, :current) == "731e788b42460715c2f8921b790dd929"
  expect checksum(disputed, :earlier) == hash(well).hex()
  expect summarize([disputed]).count == 1

  choices: List<List<Edit>> = [
    [],
    [dry],
    [Edit { ..dry, revision: 2 }],
    [Edit { ..dry, value: "" }],
    [dry, Edit { ..dry, value: none }],
  ]
  expect Set.of(choices.map(kept => checksum(Record { ..removed, kept }, :current))).size == 5
}

test "what a record has replaced makes no difference to its checksum" {
  traced = Record { ..removed, replaced: [Stamp { revision: 2, digest: 7 }], floor: 2 }
  expect checksum(traced, each(Layout.all)) == hash(removed).hex()
}
