// A B+ tree of records, in which every link has the summary of the records beneath it.
//
// Records are replaced but never removed, so nodes split and never merge.
import lru { Lru }
import ./conflict { absorbs }
import ./key_range { KeyRange }
import ./model {
  Nodes, are_sound, below, beneath, beneath_all, find, in_order, inside, is_level, is_merge,
  replaces, is_sound, is_sound_tree, register,
}
import ./node { Fill, Link, Node, fewest_pages, split_branch, split_leaf, total }
import ./page { PageNumber, damaged }
import ./pager { Access, Pager }
import ./record { Record, RecordKey }
import ./summary { Summary, describe_prefixes, summarize_prefixes }

const cached_nodes = 2048

// How much larger a compacted store may be than one that was set up by an exchange.
const spare_percent = 5

// A node, the link that its parent should have, and for a leaf, the summary of each prefix.
pub type Loaded { pub readonly node: Node, link: Link, prefixes: List<Summary> }
  claim if @node is :leaf(records) { describe_prefixes(@prefixes, records) }

fn Loaded.new(take node: Node, page: PageNumber) -> Loaded {
  :leaf(records) = node else return Loaded { link: link_to(node, page), node, prefixes: [] }
  prefixes = summarize_prefixes(records)
  link = Link { first_key: node.first_key(), page, summary: prefixes[records.size] }
  Loaded { node, link, prefixes }
}

pub type Tree {
  pub readonly pager: Pager,
  pub readonly root: Link? = none,
  cache: Lru<PageNumber, Frozen<Loaded>> =
    Lru.new(max_entries: cached_nodes, max_weight: cached_nodes),
}

// What the claims about a tree take for granted: it was sound when the call began, and each link
// that the call has followed or made leads to the one node that `nodes` has for it.
pub spec fn is_stored(nodes: Nodes, root: Link?) -> Bool {
  is_sound_tree(nodes, root) and store_has(nodes)
}

spec fn store_has(nodes: Nodes) -> Bool {
  (every Tree.child(_, link) returned loaded { nodes.get(link) == loaded.node })
    and (every Tree.add_node(_, node) returned link { nodes.get(link) == node })
}

pub fn open(folder: Path, access: Access) -> Tree {
  var tree = Tree { pager: pager.open(folder, access) }
  page = tree.pager.header.root else return tree
  root = copy tree.load(page).link
  if tree.pager.header.root_summary is some(expected) and root.summary != expected {
    fail damaged(page, "doesn't match the summary in the header")
  }

  tree.root = root
  tree
}

// A link is always made from the node itself, so no summary is ever patched in place.
fn link_to(node: Node, page: PageNumber) -> Link {
  Link { first_key: node.first_key(), page, summary: node.summary() }
}

fn Tree.load(edit self, page: PageNumber) -> Frozen<Loaded> {
  if @cache.get(page) is some(loaded) { return loaded }
  node = Node.decode(@pager.read_chain(page).contents) else fail damaged(page, "isn't a node")
  loaded = Frozen.of(Loaded(node, page))
  _ = @cache.put(page, loaded, weight: 1)
  loaded
}

// Follows a link. Its summary is recomputed from the node, which catches a page that's intact but
// out of date, as after a write that the disk dropped.
pub fn Tree.child(edit self, link: Link) -> Frozen<Loaded> {
  loaded = @load(link.page)
  if loaded.link != link {
    fail damaged(link.page, "doesn't match the summary in its branch")
  }

  loaded
}

// The position of the child that has this key, or would.
fn child_for(links: [Link], key: Str) -> Size {
  claim model.is_child_for(links, key, result)

  links[1..].partition_point(link => link.first_key <= key)
}

// The position of the record that has this key, or would.
fn position_for(records: [Record], key: Str) -> Size {
  claim result <= records.size
  claim if in_order(records) {
    every at in 0..records.size { (records[at].key < key) == (at < result) }
  }

  claim if in_order(records) {
    below(records, key) == records[..result]
      and find(records, key)
        == if result < records.size and records[result].key == key {
          records.get(result)
        } else {
          none
        }
  }

  records.partition_point(record => record.key < key)
}

pub fn Tree.get(edit self, key: Str) -> Record? {
  claim @root == old @root
  claim every nodes: Nodes {
    if succeeds and is_stored(nodes, @root) { result == find(register(nodes, @root), key) }
  }

  var link = try @root
  loop {
    invariant every nodes: Nodes {
      if is_stored(nodes, @root) {
        is_sound(nodes, link)
          and find(beneath(nodes, link), key) == find(register(nodes, @root), key)
      }
    }

    match @child(link).node {
      :branch(links) => link = links[child_for(links, key)]
      :leaf(records) => {
        record = try records.get(position_for(records, key))
        return if record.key == key { record } else { none }
      }
    }
  }
}

// The record's key has been looked up, and it has absorbed any copy that was found.
pub spec fn builds_on_what_was_found(record: Record) -> Bool {
  any Tree.get(_, key) returned found {
    key == record.key and (if found is some(held) { absorbs(record, held) })
  }
}

// Visits the range's records in key order, including the deleted ones.
pub fn Tree.each_record<E>(edit self, range: KeyRange, visit: fn(Record) fails E) {
  // No record of the range is missed, and none from outside it is visited.
  claim @root == old @root
  claim before call_visit(record, _) { range.has(record.key) }
  claim every nodes: Nodes {
    if succeeds and is_stored(nodes, @root) { has_visited(register(nodes, @root), range, []) }
  }

  var stack: List<Link> = if @root is some(root) { [root] } else { [] }
  while stack.pop() is some(link) {
    invariant every nodes: Nodes {
      if is_stored(nodes, @root) {
        is_level(nodes, stack.reversed())
          and has_visited(register(nodes, @root), range, beneath_all(nodes, stack.reversed()))
      }
    }

    spec rest = stack.reversed()
    proof model.first_of_level(link, rest)
    if range.ends_by(link.first_key) { return }
    match @child(link).node {
      :branch(links) => {
        at = child_for(links, range.start)
        stack.append(links[at..].reversed())
        prove stack.reversed() == links[at..] + rest
        proof model.branch_is_opened(link, rest, links, range.start, at)
      }
      :leaf(records) => for done, record in records {
        invariant has_visited(records[..done], range, [])

        if range.has(record.key) { call_visit(record, visit) }
      }
    }
  }
}

// This has a name so that claims can ask about the visits.
fn call_visit<E>(record: Record, visit: fn(Record) fails E) { visit(record) }

pub spec fn was_visited(record: Record) -> Bool { call_visit(record) returned _ }

spec fn has_visited(records: [Record], range: KeyRange, ahead: [Record]) -> Bool {
  every record in records {
    if range.has(record.key) and not ahead.has(record) { was_visited(record) }
  }
}

// Reads only the two paths to the range's ends. Stored summaries stand in for all that's between.
pub fn Tree.summary(edit self, range: KeyRange) -> Summary {
  // It's the summary of just the records in the range, whatever the shape of the tree.
  claim @root == old @root
  claim every nodes: Nodes {
    if succeeds and is_stored(nodes, @root) {
      result.describes(inside(register(nodes, @root), range))
    }
  }

  // An exchange asks about each leaf many times, so its records are only hashed as it's read.
  claim never uses summary.hash_edit except [Tree.load]

  through_end = match range.end {
    some(end) => @summary_below(end)
    none => @root?.summary else Summary {}
  }

  before_start = @summary_below(range.start)
  between = through_end.minus(before_start)
  prove every nodes: Nodes {
    if is_stored(nodes, @root) { between.describes(inside(register(nodes, @root), range)) }
  } by {
    all = register(nodes, @root)
    model.range_is_between(all, range)
    summary.prefix_comes_off(through_end, before_start, below(all, range.start), inside(all, range))
  }

  between
}

fn Tree.summary_below(edit self, key: Str) -> Summary {
  claim @root == old @root
  claim every nodes: Nodes {
    if succeeds and is_stored(nodes, @root) { result.describes(below(register(nodes, @root), key)) }
  }

  var link = @root else return Summary {}
  var passed = Summary {}
  spec var skipped: [Link] = []
  loop {
    invariant every nodes: Nodes {
      if is_stored(nodes, @root) {
        is_sound(nodes, link)
          and passed.describes(beneath_all(nodes, skipped))
          and below(register(nodes, @root), key)
            == beneath_all(nodes, skipped) + below(beneath(nodes, link), key)
      }
    }

    loaded = @child(link)
    match loaded.node {
      :branch(links) => {
        at = child_for(links, key)
        passed = passed.plus(total(links[..at]))
        spec skipped = skipped + links[..at]
        link = links[at]
      }
      :leaf(records) => return passed.plus(loaded.prefixes[position_for(records, key)])
    }
  }
}

// Returns the key of the record that has `position` records before it, counting from `start`.
pub fn Tree.key_at(edit self, start: Str, position: Size) -> RecordKey? {
  claim @root == old @root
  claim every nodes: Nodes {
    all = register(nodes, @root)
    if succeeds and is_stored(nodes, @root) {
      result == all.get(below(all, start).size + position)?.key
    }
  }

  claim never uses summary.hash_edit except [Tree.load]

  var link = try @root, to_skip = @summary_below(start).count + position
  if to_skip >= link.summary.count { return none }
  spec wanted = to_skip
  loop {
    invariant every nodes: Nodes {
      if is_stored(nodes, @root) {
        is_sound(nodes, link)
          and beneath(nodes, link).get(to_skip) == register(nodes, @root).get(wanted)
      }
    }

    match @child(link).node {
      :branch(links) => (link, to_skip) = child_at(links, to_skip)
      :leaf(records) => return records[to_skip].key
    }
  }
}

// The child that has the record at this position, and the record's position within that child.
fn child_at(links: [Link], position: Size) -> (Link, Size) {
  claim links.has(result.0)
  claim every nodes: Nodes {
    if are_sound(nodes, links) {
      beneath(nodes, result.0).get(result.1) == beneath_all(nodes, links).get(position)
    }
  }

  var at: Size = 0, to_skip = position
  while to_skip >= links[at].summary.count {
    invariant every nodes: Nodes {
      if are_sound(nodes, links) { beneath_all(nodes, links[..at]).size + to_skip == position }
    }

    to_skip -= links[at].summary.count
    at += 1
  }

  (links[at], to_skip)
}

// Saves the records, in place of any with the same keys. The leaves and all the summaries above
// them change in one commit. After a failure, drop the tree and open it again.
pub fn Tree.write(edit self, records: [Record]) {
  require every at in 1..records.size { records[at - 1].key < records[at].key }

  // Every link is left with the right first key and summary. The tree gains these records, loses
  // only those that they replace, and invents none.
  claim every nodes: Nodes {
    if succeeds and is_stored(nodes, old @root) {
      is_sound_tree(nodes, @root)
        and is_merge(register(nodes, @root), register(nodes, old @root), records)
    }
  }

  // There's one commit, of the new root, and no page changes after it.
  claim Pager.commit.calls.size <= 1
  claim if succeeds {
    Pager.commit(root: @root?.page, root_summary: @root?.summary) returned _
  }

  claim before Pager.write_page(_, _, _) { not Pager.commit called }

  proof model.neighbors_give_order(records)
  var level: List<Link> = if @root is some(root) {
    @rewrite(root, records)
  } else if records.is_empty() {
    []
  } else {
    @add_leaves(records)
  }

  while level.size > 1 {
    invariant every nodes: Nodes {
      if is_stored(nodes, old @root) { replaces(nodes, level, register(nodes, old @root), records) }
    }

    level = @add_branches(level)
  }

  @root = level.pop()
  @pager.commit(@root?.page, @root?.summary)
}

// Puts the records in a subtree, and returns the links that take its place.
fn Tree.rewrite(edit self, link: Link, records: [Record]) -> List<Link> {
  proved require in_order(records)

  claim every nodes: Nodes {
    if succeeds and is_stored(nodes, link) {
      replaces(nodes, result, beneath(nodes, link), records)
    }
  }

  if records.is_empty() { return [link] }
  loaded = @child(link)
  @cache.remove(link.page)
  @pager.free_chain(link.page)
  match loaded.node {
    :leaf(held) => @add_leaves(merged(held, records))
    :branch(links) => @add_branches(@rewrite_children(links, records))
  }
}

fn Tree.rewrite_children(edit self, links: [Link], records: [Record]) -> List<Link> {
  proved require in_order(records)

  claim every nodes: Nodes {
    if succeeds and store_has(nodes) and links.size > 0 and is_level(nodes, links) {
      replaces(nodes, result, beneath_all(nodes, links), records)
    }
  }

  var rewritten = List<Link>(), start: Size = 0
  for at, link in links {
    invariant is_share_start(links, at, records, start)
    invariant every nodes: Nodes {
      if store_has(nodes) and is_level(nodes, links) {
        replaces(nodes, rewritten, beneath_all(nodes, links[..at]), records[..start])
      }
    }

    end = match links.get(at + 1) {
      some(next) => position_for(records, next.first_key)
      none => records.size
    }

    added = @rewrite(link, records[start..end])
    prove every nodes: Nodes {
      if store_has(nodes) and is_level(nodes, links) {
        replaces(nodes, rewritten + added, beneath_all(nodes, links[..at + 1]), records[..end])
      }
    } by {
      prove records[..end] == records[..start] + records[start..end]
      model.child_is_merged(
        nodes,
        links,
        at,
        rewritten,
        records[..start],
        added,
        records[start..end],
      )
    }

    rewritten.append(added)
    start = end
  }

  rewritten
}

// The records from `start` on belong to the child at `at`, or to later ones.
spec fn is_share_start(links: [Link], at: Int, records: [Record], start: Int) -> Bool {
  if at == 0 { return start == 0 }
  link = links.get(at) else return start == records.size
  0 <= start <= records.size
    and every i in 0..records.size { (records[i].key < link.first_key) == (i < start) }
}

fn merged(held: [Record], incoming: [Record]) -> List<Record> {
  // A leaf gains every incoming record, loses only those that they replace, and invents none.
  claim every record in incoming { result.has(record) }
  claim every record in held {
    result.has(record) or incoming.any(new => new.key == record.key)
  }

  claim every record in result { held.has(record) or incoming.has(record) }

  claim if in_order(held) and in_order(incoming) { in_order(result) }

  var all = List<Record>(), next: Size = 0
  for done, record in incoming {
    // Both loops keep what's been merged below all that's still to come.
    invariant is_partly_merged(all, held, next, incoming, done)

    while next < held.size and held[next].key <= record.key {
      invariant is_partly_merged(all, held, next, incoming, done)

      if held[next].key != record.key { all.push(held[next]) }
      next += 1
    }

    all.push(record)
  }

  all.extend(held[next..])
  all
}

// `all` is the merge of the first `next` held records and the first `done` incoming ones.
spec fn is_partly_merged(
  all: [Record],
  held: [Record],
  next: Int,
  incoming: [Record],
  done: Int,
) -> Bool {
  0 <= next <= held.size
    and 0 <= done <= incoming.size
    and (every at in 0..done { all.has(incoming[at]) })
    and (every at in 0..next {
      all.has(held[at]) or incoming.any(new => new.key == held[at].key)
    })
    and (every record in all { held.has(record) or incoming.has(record) })
    and (if in_order(held) and in_order(incoming) {
      in_order(all) and precedes(all, held, next) and precedes(all, incoming, done)
    })
}

spec fn precedes(earlier: [Record], records: [Record], at: Int) -> Bool {
  if records.get(at) is some(next) {
    every record in earlier { record.key < next.key }
  } else {
    true
  }
}

// Packs the records into a new page file, with no free pages. Afterwards, drop the tree and open it
// again.
pub fn Tree.compact(edit self) {
  // The file that's saved has the last tree that was built, and each is built from all the records.
  claim before Tree.rebuild(_, records, _) {
    any Tree.all_records(_) returned held { held == records }
  }

  claim before Tree.all_records(reader) { reader.root == old @root }
  claim before Pager.replace_file(_, page, summary) {
    last Tree.rebuild returned root and page == root?.page and summary == root?.summary
  }

  // It has the same page size and no more pages, and no journal is left to meet it.
  claim before Pager.replace_file(packed, _, _) {
    packed.header.page_size == old @pager.header.page_size
      and packed.header.page_count <= old @pager.header.page_count
      and Pager.tidy returned _
  }

  claim if succeeds and old @pager.header.first_free is not none { Pager.replace_file returned _ }
  claim never uses files except [files.read, Pager.tidy, Pager.replace_file]

  records = @all_records()
  @pager.tidy()

  found = @pager.header
  smallest = 1 + fewest_pages(records, @pager.capacity())
  limit = min(Int(found.page_count), smallest + smallest * spare_percent / 100)

  // Full leaves may happen to begin with long keys, and then need larger branches than emptier ones
  // would. Nodes of more pages need fewer links, and a single leaf is always within the limit.
  var node_pages: Size = 1
  loop {
    @root = @rebuild(records, :full(node_pages))
    if @pager.header.page_count <= limit { break }
    node_pages *= 2
  }

  if @pager.header.page_count < found.page_count or found.first_free is not none {
    @pager.replace_file(@root?.page, @root?.summary)
  }
}

fn Tree.all_records(edit self) -> List<Record> {
  claim @pager.header == old @pager.header
  claim every nodes: Nodes {
    if succeeds and is_stored(nodes, old @root) {
      result == register(nodes, old @root) and in_order(result)
    }
  }

  var records = List<Record>()
  if @root is some(root) { @collect(copy root, edit records) }
  records
}

// Adds the records beneath the link to the list.
fn Tree.collect(edit self, link: Link, edit records: List<Record>) {
  claim @pager.header == old @pager.header
  claim every nodes: Nodes {
    if succeeds and is_stored(nodes, link) { records == old records + beneath(nodes, link) }
  }

  match @child(link).node {
    :leaf(held) => records.extend(held)
    :branch(links) => for done, child in links {
      invariant every nodes: Nodes {
        if is_stored(nodes, link) { records == old records + beneath_all(nodes, links[..done]) }
      }

      @collect(child, edit records)
    }
  }
}

// Makes a tree of just these records, in new pages that aren't saved yet, and returns its root.
fn Tree.rebuild(edit self, records: [Record], fill: Fill) -> Link? {
  claim @pager.header.page_size == old @pager.header.page_size
  claim every nodes: Nodes {
    if succeeds and store_has(nodes) and in_order(records) {
      is_sound_tree(nodes, result) and register(nodes, result) == records
    }
  }

  @pager.start_over()
  @cache.clear()
  var level: List<Link> = if records.is_empty() { [] } else { @add_leaves(records, fill) }
  while level.size > 1 {
    invariant every nodes: Nodes {
      if store_has(nodes) and in_order(records) {
        are_sound(nodes, level) and beneath_all(nodes, level) == records
      }
    }

    level = @add_branches(level, fill)
  }

  level.pop()
}

fn Tree.add_leaves(edit self, records: [Record], fill: Fill = :even) -> List<Link> {
  claim every nodes: Nodes {
    if succeeds and store_has(nodes) and in_order(records) {
      are_sound(nodes, result) and beneath_all(nodes, result) == records
    }
  }

  pieces = split_leaf(records, @pager.capacity(), fill)
  var added = List<Link>()
  for at, piece in pieces {
    invariant every nodes: Nodes {
      if store_has(nodes) and in_order(records) {
        are_sound(nodes, added) and beneath_all(nodes, added) == pieces[..at].flat_map(each => each)
      }
    }

    prove if in_order(records) { in_order(piece) } by {
      before = pieces[..at].flat_map(each => each)
      after = pieces[at + 1..].flat_map(each => each)
      prove records == before + piece + after
      model.piece_is_in_order(before, piece, after)
    }

    added.push(@add_node(:leaf(copy piece)))
  }

  added
}

fn Tree.add_branches(edit self, links: [Link], fill: Fill = :even) -> List<Link> {
  claim every nodes: Nodes {
    if succeeds and store_has(nodes) and is_level(nodes, links) {
      are_sound(nodes, result) and beneath_all(nodes, result) == beneath_all(nodes, links)
    }
  }

  pieces = split_branch(links, @pager.capacity(), fill)
  var added = List<Link>()
  for at, piece in pieces {
    invariant every nodes: Nodes {
      if store_has(nodes) and is_level(nodes, links) {
        are_sound(nodes, added)
          and beneath_all(nodes, added) == beneath_all(nodes, pieces[..at].flat_map(each => each))
      }
    }

    prove every nodes: Nodes {
      if is_level(nodes, links) { is_level(nodes, piece) }
    } by {
      before = pieces[..at].flat_map(each => each)
      after = pieces[at + 1..].flat_map(each => each)
      prove links == before + piece + after
      model.piece_is_in_order(
        beneath_all(nodes, before),
        beneath_all(nodes, piece),
        beneath_all(nodes, after),
      )
    }

    added.push(@add_node(:branch(copy piece)))
  }

  added
}

fn Tree.add_node(edit self, node: Node) -> Link {
  claim if succeeds { result.summary == node.summary() }
  claim if succeeds {
    any Pager.add_chain(_, contents) returned page {
      contents == node.encode() and page == result.page
    }
  }

  claim every nodes: Nodes {
    if succeeds and nodes.get(result) == node and model.is_sound_node(nodes, node) {
      is_sound(nodes, result) and beneath(nodes, result) == model.within(nodes, node)
    }
  } by {
    if succeeds { model.new_link_is_sound(nodes, result, node) }
  }

  link_to(node, @pager.add_chain(node.encode()))
}
