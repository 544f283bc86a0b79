// Giving back disk space, by packing all the records into a new page file.
part of tree

// How much larger a compacted store may be than one that was set up by an exchange.
const spare_percent = 5

// A tree that hasn't been saved yet.
data Packed { draft: Draft, root: Link? }

// Afterwards, drop the tree and open it again.
pub fn Tree.compact(edit self) {
  // The file that's saved has the last tree that was built, and each is built from all the records.
  claim before build(records, _, _) {
    any Tree.all_records(_) returned held { held == records }
  }

  claim before Tree.all_records(reader) { reader.root == old @root }
  claim before Pager.replace_file(_, draft, page, summary) {
    last build returned packed
      and identical(draft, packed.draft)
      and page == packed.root?.page
      and summary == packed.root?.summary
  }

  // It has the same page size and no more pages, and no journal is left to meet it.
  claim before Pager.replace_file(_, draft, _, _) {
    draft.header.page_size == old @pager.header.page_size
      and draft.header.page_count <= old @pager.header.page_count
      and Pager.tidy returned _
  }

  claim if succeeds and old @pager.header.first_free is not none { Pager.replace_file returned _ }
  claim never uses files except [files.read, Pager.tidy, Pager.replace_file]

  records = @all_records()
  @cache.clear()  // The new pages need its memory.
  @pager.tidy()

  found = @pager.header
  Packed { draft, root } = pack(records, found.page_size, page_limit(records, found))
  if draft.header.page_count < found.page_count or found.first_free is not none {
    @pager.replace_file(draft, root?.page, root?.summary)
  }
}

// The most pages that the packed file may have, with its header.
fn page_limit(records: [Record], found: Header) -> Int {
  claim result <= found.page_count

  smallest = 1 + fewest_pages(records, page.capacity(found.page_size))
  min(Int(found.page_count), smallest + smallest * spare_percent / 100)
}

// Full leaves may happen to begin with long keys, and then need larger branches than emptier ones
// would. Nodes of more pages need fewer links, and a single leaf is always within the limit.
fn pack(records: [Record], page_size: PageSize, max_pages: Int) -> Packed {
  claim if succeeds {
    result.draft.header.page_size == page_size and result.draft.header.page_count <= max_pages
  }

  var node_pages: Size = 1
  loop {
    packed = build(records, page_size, :full(node_pages))
    if packed.draft.header.page_count <= max_pages { return packed }
    node_pages *= 2
  }
}

fn Tree.all_records(edit self) -> List<Record> {
  claim @pager.header == old @pager.header
  claim every nodes: Nodes {
    if succeeds and is_stored(nodes, old @root) {
      result == register(nodes, old @root) and in_order(result)
    }
  }

  var records = List<Record>()
  if @root is some(root) { @collect(copy root, edit records) }
  records
}

// Adds the records beneath the link to the list.
fn Tree.collect(edit self, link: Link, edit records: List<Record>) {
  claim @pager.header == old @pager.header
  claim every nodes: Nodes {
    if succeeds and is_stored(nodes, link) { records == old records + beneath(nodes, link) }
  }

  match @child(link).node {
    :leaf(held) => records.extend(held)
    :branch(links) => for done, child in links {
      invariant every nodes: Nodes {
        if is_stored(nodes, link) { records == old records + beneath_all(nodes, links[..done]) }
      }

      @collect(child, edit records)
    }
  }
}

// Makes a tree of just these records.
fn build(records: [Record], page_size: PageSize, fill: Fill) -> Packed {
  claim if succeeds { result.draft.header.page_size == page_size }
  claim every nodes: Nodes {
    if succeeds and store_has(nodes) and in_order(records) {
      is_sound_tree(nodes, result.root) and register(nodes, result.root) == records
    }
  }

  var draft = Draft(page_size)
  var level: List<Link> = if records.is_empty() {
    []
  } else {
    add_leaves(edit draft, records, fill)
  }

  while level.size > 1 {
    invariant every nodes: Nodes {
      if store_has(nodes) and in_order(records) {
        are_sound(nodes, level) and beneath_all(nodes, level) == records
      }
    }

    level = add_branches(edit draft, level, fill)
  }

  Packed { draft, root: level.pop() }
}
