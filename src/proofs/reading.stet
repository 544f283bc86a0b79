// Lemmas for the walks that read a tree.
part of model

pub proof fn sound_link(nodes: Nodes, link: Link) {
  require is_sound(nodes, link)

  about is_sound(nodes, link)

  spec records = beneath(nodes, link)
  claim records.size > 0 and link.first_key == records[0].key
  claim in_order(records), link.summary.describes(records)
  claim if nodes.get(link) is some(:leaf(held)) { records == held }
  claim if nodes.get(link) is some(:branch(links)) {
    records == beneath_all(nodes, links) and are_sound(nodes, links)
  }

  if nodes.get(link) is some(:branch(links)) { none_is_skipped(nodes, links, link.summary.count) }
}

proof fn none_is_skipped(nodes: Nodes, links: [Link], limit: Int) {
  require every link in links { link.summary.count < limit }
  claim beneath_smaller(nodes, links, limit) == beneath_all(nodes, links)

  if links.size > 0 { none_is_skipped(nodes, links[..links.size - 1], limit) }
}

pub proof fn around_child(nodes: Nodes, links: [Link], at: Int) {
  require 0 <= at < links.size
  claim beneath_all(nodes, links)
    == beneath_all(nodes, links[..at]) + beneath_all(nodes, links[at..])
  claim beneath_all(nodes, links[at..])
    == beneath(nodes, links[at]) + beneath_all(nodes, links[at + 1..])
}

// A link's first key separates the records before it from the rest.
pub proof fn first_key_separates(nodes: Nodes, links: [Link], at: Int) {
  require 0 <= at < links.size, are_sound(nodes, links), in_order(beneath_all(nodes, links))
  claim every record in beneath_all(nodes, links[..at]) { record.key < links[at].first_key }
  claim every record in beneath_all(nodes, links[at..]) { record.key >= links[at].first_key }
}

// The child that a search chooses has the key's record, if any does. The children before it have
// only lower keys, and those after it only higher ones.
pub proof fn step_toward_key(nodes: Nodes, link: Link, links: [Link], key: Str, at: Int) {
  require is_sound(nodes, link), is_branch(nodes, link, links), is_child_for(links, key, at)

  about is_sound(nodes, link), is_child_for(links, key, at)
  claim is_sound(nodes, links[at]), are_sound(nodes, links[..at])
  claim every record in beneath_all(nodes, links[..at]) { record.key < key }
  claim find(beneath(nodes, link), key) == find(beneath(nodes, links[at]), key)
  claim below(beneath(nodes, link), key)
    == beneath_all(nodes, links[..at]) + below(beneath(nodes, links[at]), key)

  around_child(nodes, links, at)
  left = beneath_all(nodes, links[..at])
  right = beneath_all(nodes, links[at + 1..])
  prove every record in left { record.key < key } by { first_key_separates(nodes, links, at) }
  prove every record in right { record.key > key } by {
    if at + 1 < links.size { first_key_separates(nodes, links, at + 1) }
  }

  key_is_in_middle(left, beneath(nodes, links[at]), right, key)
}

proof fn key_is_in_middle(left: [Record], middle: [Record], right: [Record], key: Str) {
  require every record in left { record.key < key }
  require every record in right { record.key > key }
  claim find(left + (middle + right), key) == find(middle, key)
  claim below(left + (middle + right), key) == left + below(middle, key)
}

// This is where a binary search of a leaf ends.
pub proof fn search_ends(records: [Record], key: Str, at: Int) {
  require in_order(records), 0 <= at <= records.size
  require at == 0 or records[at - 1].key < key, at == records.size or records[at].key >= key
  claim below(records, key) == records[..at]
  claim find(records, key)
    == if at < records.size and records[at].key == key { records.get(at) } else { none }

  prove every record in records[..at] { record.key < key }
  prove every record in records[at..] { record.key >= key }
  prove records == records[..at] + records[at..]
}

pub proof fn range_is_between(records: [Record], range: KeyRange) {
  require in_order(records)
  claim below(records, range.start) + inside(records, range)
    == if range.end is some(end) { below(records, end) } else { records }

  if records.last() is some(last) {
    rest = records[..records.size - 1]
    range_is_between(rest, range)
    prove if last.key < range.start { inside(rest, range).size == 0 }
  }
}

pub proof fn size_of_range(records: [Record], range: KeyRange) {
  require in_order(records)

  about inside(records, range)

  claim below(records, range.start).size + inside(records, range).size
    == if range.end is some(end) { below(records, end).size } else { records.size }
}

pub proof fn first_of_level(link: Link, rest: [Link]) {
  claim every nodes: Nodes {
    records = beneath_all(nodes, [link] + rest)
    if is_level(nodes, [link] + rest) {
      is_sound(nodes, link)
        and is_level(nodes, rest)
        and records == beneath(nodes, link) + beneath_all(nodes, rest)
        and every record in records { record.key >= link.first_key }
    }
  }
}

pub proof fn branch_is_opened(link: Link, rest: [Link], links: [Link], key: Str, at: Int) {
  require is_child_for(links, key, at)
  claim every nodes: Nodes {
    if is_level(nodes, [link] + rest) and is_branch(nodes, link, links) {
      is_level(nodes, links[at..] + rest) and every record in beneath_all(nodes, [link] + rest) {
        record.key < key or beneath_all(nodes, links[at..] + rest).has(record)
      }
    }
  } by {
    around_child(nodes, links, at)
    prove beneath_all(nodes, [link] + rest)
      == beneath_all(nodes, links[..at]) + beneath_all(nodes, links[at..] + rest)
  }
}

pub proof fn find_gives_the_record(records: [Record], key: Str) {
  require in_order(records)

  about find(records, key)

  claim if find(records, key) is some(found) { found.key == key and records.has(found) }
  claim every record in records {
    if record.key == key { find(records, key) == record }
  }
}
