import ./record { Edit, Stamp, plain_record }

fn well(number: Int) -> Record { plain_record("WP-{number.zero_pad(2)}", 1, "ok") }

fn link_to(record: Record) -> Link {
  Link { first_key: record.key, page: 1, summary: summarize([record]) }
}

fn wells(count: Size) -> List<Record> { List.filled_by(count, number => well(number)) }

test "a node reads back, and is as large as the split expects" (first: Record, rest: List<Record>) {
  disputed = Record {
    key: "WP-00",
    winner: Edit { revision: 200, value: "ok" },
    kept: [Edit { revision: 130, value: "dry" }, Edit { revision: 2, value: none }],
    replaced: [Stamp { revision: 199, digest: 7 }],
    floor: 50,
  }

  var records = (rest + [first] + if each(false, true) { [disputed] } else { [] }).sorted_by(
    record => record.key[..]
  )
  records.dedup_by(record => record.key[..])
  leaf = Node.leaf(records)
  expect Node.decode(leaf.encode()) == leaf
  expect leaf.encode().size == tag_size + records.sum(record_size)

  if records.size < 2 { return }
  links = records.map(link_to)
  branch = Node.branch(links)
  expect Node.decode(branch.encode()) == branch
  expect branch.encode().size == tag_size + links.sum(link_size)
}

test "a node that's empty, out of order or impossibly large is refused" {
  first = link_to(well(1))
  second = link_to(well(2))
  nodes: List<Node> = [
    :leaf([]),
    :leaf([well(2), well(1)]),
    :leaf([well(1), well(1)]),
    :branch([first]),
    :branch([second, first]),
    :branch([first, Link { ..second, summary: Summary {} }]),
    :branch([first, Link { ..second, summary: Summary { count: 1 << 56 } }]),
  ]
  for node in nodes { expect Node.decode(node.encode()) is none }
}

test "a full leaf stays whole, and one that overflows splits in half" {
  expect split_leaf(wells(10), 101).map(piece => piece.size) == [10]
  expect split_leaf(wells(11), 101).map(piece => piece.size) == [6, 5]
  expect split_leaf(wells(30), 101).map(piece => piece.size) == [10, 10, 10]
}

test "compacting fills each leaf in turn, with as many pages as it's given" {
  expect split_leaf(wells(11), 101, :full(1)).map(piece => piece.size) == [10, 1]
  expect split_leaf(wells(45), 101, :full(2)).map(piece => piece.size) == [20, 20, 5]
}

test "the fewest pages take in full leaves, long records, and each level of branches" {
  for (count, pages) in [(0, 0), (10, 1), (11, 2 + 1), (30, 3 + 1), (100, 10 + 4 + 2 + 1)] {
    expect fewest_pages(wells(count), 101) == pages
  }

  expect fewest_pages([plain_record("WP-00", 1, "v".repeat(300)), well(1)], 101) == 4 + 1 + 1
}

test "a piece only overflows if it has too few entries to split" (drawn: List<u8>) {
  sizes = drawn.map(size => Int(size) + 1)
  min_entries = each(1, 2)
  if sizes.size < min_entries { return }
  for piece in split(sizes, sizes, tag_size + 200, min_entries, each<Fill>(:even, :full(1))) {
    expect piece.sum() <= 200 or piece.size < 2 * min_entries
  }
}
