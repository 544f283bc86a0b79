const well = Record { key: "WP-1", revision: 1, value: "working" }
const removed = Record { key: "WP-2", revision: 3, value: none }

// Offices may run different releases, so these must never change. They come from Python's hashlib.
test "checksums match those of another SHA-256" {
  expect hash(well).hex() == "008465679ab8704668ed4919693dc738"
  expect hash(removed).hex() == "90fab2295756720b2295c17cd23cc5ea"
}

test "every part of a record counts toward its hash" {
  variants = [
    well,
    Record { ..well, key: "WP-2" },
    Record { ..well, revision: 2 },
    Record { ..well, value: "" },
    Record { ..well, value: none },
    Record { ..well, key: "WP-1w", value: "orking" },
  ]
  expect Set.of(variants.map(record => hash(record).hex())).size == variants.size
}

test "swapping two records' values changes the checksum" {
  other = Record { key: "WP-2", revision: 1, value: "dry" }
  swapped = [Record { ..well, value: other.value }, Record { ..other, value: well.value }]
  expect summarize([well, other]) != summarize(swapped)
}
