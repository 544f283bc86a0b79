// One node of the tree: what it holds, its bytes, and how it's split when it outgrows a page.
import cursor { Cursor }
import ./fields { Malformed }
import ./model { Nodes, are_sound, beneath_all }
import ./page { PageNumber }
import ./record { Record, RecordKey }
import ./summary { Summary, summarize }

// What a branch knows of one child: its lowest key, where it is, and the summary of all its
// records.
pub data Link { first_key: RecordKey, page: PageNumber, summary: Summary }

// Entries are in key order. A leaf has at least one, and a branch at least two.
pub type Node = leaf(List<Record>) | branch(List<Link>)

const leaf_tag = 1
const branch_tag = 2
const tag_size = 1
const page_number_size = 4

pub fn Node.first_key(self) -> read RecordKey {
  match self {
    :leaf(records) => records[0].key
    :branch(links) => links[0].first_key
  }
}

pub fn Node.summary(self) -> Summary {
  claim if self is :leaf(records) { result.describes(records) }

  match self {
    :leaf(records) => summarize(records)
    :branch(links) => total(links)
  }
}

pub fn total(links: [Link]) -> Summary {
  // If a branch's links are right, so is its summary, however its records are shared among them.
  claim every nodes: Nodes {
    if are_sound(nodes, links) { result.describes(beneath_all(nodes, links)) }
  }

  var sum = Summary {}
  for at, link in links {
    invariant every nodes: Nodes {
      if are_sound(nodes, links) { sum.describes(beneath_all(nodes, links[..at])) }
    }

    sum = sum.plus(link.summary)
  }

  sum
}

pub fn Node.encode(self) -> List<u8> {
  var out = List<u8>()
  match self {
    :leaf(records) => {
      out.push(leaf_tag)
      for record in records {
        fields.put_text(edit out, record.key)
        fields.put_body(edit out, record)
      }
    }
    :branch(links) => {
      out.push(branch_tag)
      for link in links {
        if link.summary.has_kept() { out.push(fields.extension_flag) }
        fields.put_text(edit out, link.first_key)
        out.put_le32(link.page)
        fields.put_summary(edit out, link.summary)
      }
    }
  }

  out
}

pub fn Node.decode(contents: [u8]) -> Node? {
  claim never panics

  var input = cursor.new(contents)
  node = read_node(edit input) catch _ { return none }
  if node.is_well_formed() { node } else { none }
}

fn read_node(edit input: Cursor) -> Node {
  tag = input.u8()
  if tag != leaf_tag and tag != branch_tag { fail Malformed {} }

  var node: Node = if tag == leaf_tag { :leaf([]) } else { :branch([]) }
  while not input.is_at_end() {
    match edit node {
      :leaf(records) => {
        key = fields.to_key(input.length_prefixed())
        records.push(fields.read_body(edit input, key))
      }
      :branch(links) => links.push(read_link(edit input))
    }
  }

  node
}

fn read_link(edit input: Cursor) -> Link {
  has_kept = fields.read_extension_flag(edit input)
  first_key = fields.to_key(input.length_prefixed())
  page = PageNumber.of(input.le32()) else fail Malformed {}
  Link { first_key, page, summary: fields.read_summary(edit input, has_kept) }
}

// These rules make every child's count lower than its parent's, so links can't form a cycle.
fn Node.is_well_formed(self) -> Bool {
  match self {
    :leaf(records) => records.size >= 1
      and every at in 1..records.size { records[at - 1].key < records[at].key }
    :branch(links) => links.size >= 2
      and has_possible_counts(links)
      and every at in 1..links.size { links[at - 1].first_key < links[at].first_key }
  }
}

fn has_possible_counts(links: [Link]) -> Bool {
  var count: Size = 0
  for link in links {
    if link.summary.count == 0 { return false }
    count = Size.of(count + link.summary.count) else return false
  }

  true
}

fn record_size(record: Record) -> Int { fields.text_size(record.key) + fields.body_size(record) }

fn link_size(link: Link) -> Int {
  flag_size = if link.summary.has_kept() { fields.flag_size } else { 0 }
  flag_size
    + fields.text_size(link.first_key)
    + page_number_size
    + fields.summary_size(link.summary)
}

// How entries are shared among nodes. A write makes them about equally full, so that a page that
// has just overflowed splits in half. Compacting fills each in turn, up to this many pages.
pub type Fill = even | full(pages: Size)

// Shares the records among leaves, for pages of `capacity` bytes. A record that's larger than a
// leaf gets its own.
pub fn split_leaf(records: [Record], capacity: Size, fill: Fill = :even) -> List<[Record]> {
  split(records, records.map(record_size), capacity, 1, fill)
}

// Each branch gets two links even if they overflow its page, or long keys would make a tall tree.
pub fn split_branch(links: [Link], capacity: Size, fill: Fill = :even) -> List<[Link]> {
  split(links, links.map(link_size), capacity, 2, fill)
}

// The most bytes of entries that a node may have.
fn Fill.room(self, capacity: Size) -> Int {
  match self {
    :even => capacity - tag_size
    :full(pages) => pages * capacity - tag_size
  }
}

// How many bytes the next node should get, of those that are left to share.
fn Fill.target(self, capacity: Size, bytes_left: Int) -> Int {
  match self {
    :even => bytes_left / bytes_left.ceil_div(@room(capacity))
    :full(_) => @room(capacity)
  }
}

// No series of writes can put these records in fewer pages, whatever its order and its batches.
pub fn fewest_pages(records: [Record], capacity: Size) -> Int {
  shortest = records.min_by(record => record.key.size) else return 0
  leaves = split_leaf(records, capacity, :full(1))
  var pages = leaves.sum(leaf => (tag_size + leaf.sum(record_size)).ceil_div(capacity))

  // Any key may begin a leaf. A branch only overflows its page with two links or three.
  smallest_link = link_size(Link { first_key: shortest.key, page: 1, summary: Summary {} })
  most_links = max(3, (capacity - tag_size) / smallest_link)
  var level = leaves.size
  while level > 1 {
    level = level.ceil_div(most_links)
    pages += level
  }

  pages
}

fn split<T: Equal>(
  entries: [T],
  sizes: [Int],
  capacity: Size,
  min_entries: Size,
  fill: Fill,
) -> List<[T]> {
  from entries
  require sizes.size == entries.size, fill.room(capacity) > 0, 1 <= min_entries <= entries.size

  // No entry is lost, repeated or moved, and no piece is too small.
  claim result.flat_map(piece => piece) == entries
  claim every piece in result { piece.size >= min_entries }

  room = fill.room(capacity)
  var pieces = List<[T]>(), start: Size = 0, bytes_left = sizes.sum()
  while start < entries.size {
    invariant start == entries.size or start + min_entries <= entries.size
    invariant pieces.flat_map(piece => piece) == entries[..start]

    target = fill.target(capacity, bytes_left)
    var end = start + min_entries, filled = sizes[start..end].sum()
    while end < entries.size and filled < target and filled + sizes[end] <= room {
      filled += sizes[end]
      end += 1
    }

    // Too few may be left for a piece. If this one can't spare them enough, it takes them.
    last_start = entries.size - min_entries
    if last_start < end < entries.size {
      end = if last_start >= start + min_entries { last_start } else { entries.size }
    }

    pieces.push(entries[start..end])
    bytes_left -= sizes[start..end].sum()
    start = end
  }

  pieces
}
