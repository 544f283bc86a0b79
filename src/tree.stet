// A B+ tree of records, in which every link has the summary of the records beneath it.
//
// Records are replaced but never removed, so nodes split and never merge. This file opens and reads
// a tree, and its parts change one.
part tree/building, tree/writing, tree/compacting

import lru { Lru }
import ./chain { Pages, add_chain }
import ./conflict { absorbs }
import ./draft { Draft }
import ./key_range { KeyRange }
import ./model {
  Nodes, are_sound, below, beneath, beneath_all, find, in_order, inside, is_level, is_merge,
  replaces, is_sound, is_sound_tree, register,
}
import ./node { Fill, Link, Node, fewest_pages, split_branch, split_leaf, total }
import ./page { Header, PageNumber, PageSize, damaged }
import ./pager { Access, Pager }
import ./record { Record, RecordKey }
import ./summary { Summary, describe_prefixes, summarize_prefixes }

const cached_nodes = 2048

// A node, the link that its parent should have, and for a leaf, the summary of each prefix.
pub type Loaded { pub readonly node: Node, link: Link, prefixes: List<Summary> }
  claim if @node is :leaf(records) { describe_prefixes(@prefixes, records) }

fn Loaded.new(take node: Node, page: PageNumber) -> Loaded {
  :leaf(records) = node else return Loaded { link: link_to(node, page), node, prefixes: [] }
  prefixes = summarize_prefixes(records)
  link = Link { first_key: node.first_key(), page, summary: prefixes[records.size] }
  Loaded { node, link, prefixes }
}

pub type Tree {
  pub readonly pager: Pager,
  pub readonly root: Link? = none,
  cache: Lru<PageNumber, Frozen<Loaded>> =
    Lru.new(max_entries: cached_nodes, max_weight: cached_nodes),
}

// What the claims about a tree take for granted: it was sound when the call began, and each link
// that the call has followed or made leads to the one node that `nodes` has for it.
pub spec fn is_stored(nodes: Nodes, root: Link?) -> Bool {
  is_sound_tree(nodes, root) and store_has(nodes)
}

spec fn store_has(nodes: Nodes) -> Bool {
  (every Tree.child(_, link) returned loaded { nodes.get(link) == loaded.node })
    and (every add_node(_, node) returned link { nodes.get(link) == node })
}

pub fn open(folder: Path, access: Access) -> Tree {
  var tree = Tree { pager: pager.open(folder, access) }
  page = tree.pager.header.root else return tree
  root = copy tree.load(page).link
  if tree.pager.header.root_summary is some(expected) and root.summary != expected {
    fail damaged(page, "doesn't match the summary in the header")
  }

  tree.root = root
  tree
}

fn Tree.load(edit self, page: PageNumber) -> Frozen<Loaded> {
  if @cache.get(page) is some(loaded) { return loaded }
  node = Node.decode(@pager.read_chain(page).contents) else fail damaged(page, "isn't a node")
  loaded = Frozen.of(Loaded(node, page))
  _ = @cache.put(page, loaded, weight: 1)
  loaded
}

// Follows a link. Its summary is recomputed from the node, which catches a page that's intact but
// out of date, as after a write that the disk dropped.
pub fn Tree.child(edit self, link: Link) -> Frozen<Loaded> {
  loaded = @load(link.page)
  if loaded.link != link {
    fail damaged(link.page, "doesn't match the summary in its branch")
  }

  loaded
}

// The position of the child that has this key, or would.
fn child_for(links: [Link], key: Str) -> Size {
  claim model.is_child_for(links, key, result)

  links[1..].partition_point(link => link.first_key <= key)
}

// The position of the record that has this key, or would.
fn position_for(records: [Record], key: Str) -> Size {
  claim result <= records.size
  claim if in_order(records) {
    every at in 0..records.size { (records[at].key < key) == (at < result) }
  }

  claim if in_order(records) {
    below(records, key) == records[..result]
      and find(records, key)
        == if result < records.size and records[result].key == key {
          records.get(result)
        } else {
          none
        }
  }

  records.partition_point(record => record.key < key)
}

pub fn Tree.get(edit self, key: Str) -> Record? {
  claim @root == old @root
  claim every nodes: Nodes {
    if succeeds and is_stored(nodes, @root) { result == find(register(nodes, @root), key) }
  }

  var link = try @root
  loop {
    invariant every nodes: Nodes {
      if is_stored(nodes, @root) {
        is_sound(nodes, link)
          and find(beneath(nodes, link), key) == find(register(nodes, @root), key)
      }
    }

    match @child(link).node {
      :branch(links) => link = links[child_for(links, key)]
      :leaf(records) => {
        record = try records.get(position_for(records, key))
        return if record.key == key { record } else { none }
      }
    }
  }
}

// The record's key has been looked up, and it has absorbed any copy that was found.
pub spec fn builds_on_what_was_found(record: Record) -> Bool {
  any Tree.get(_, key) returned found {
    key == record.key and (if found is some(held) { absorbs(record, held) })
  }
}

// Visits the range's records in key order, including the deleted ones.
pub fn Tree.each_record<E>(edit self, range: KeyRange, visit: fn(Record) fails E) {
  // No record of the range is missed, and none from outside it is visited.
  claim @root == old @root
  claim before call_visit(record, _) { range.has(record.key) }
  claim every nodes: Nodes {
    if succeeds and is_stored(nodes, @root) { has_visited(register(nodes, @root), range, []) }
  }

  var stack: List<Link> = if @root is some(root) { [root] } else { [] }
  while stack.pop() is some(link) {
    invariant every nodes: Nodes {
      if is_stored(nodes, @root) {
        is_level(nodes, stack.reversed())
          and has_visited(register(nodes, @root), range, beneath_all(nodes, stack.reversed()))
      }
    }

    spec rest = stack.reversed()
    proof model.first_of_level(link, rest)
    if range.ends_by(link.first_key) { return }
    match @child(link).node {
      :branch(links) => {
        at = child_for(links, range.start)
        stack.append(links[at..].reversed())
        prove stack.reversed() == links[at..] + rest
        proof model.branch_is_opened(link, rest, links, range.start, at)
      }
      :leaf(records) => for done, record in records {
        invariant has_visited(records[..done], range, [])

        if range.has(record.key) { call_visit(record, visit) }
      }
    }
  }
}

// This has a name so that claims can ask about the visits.
fn call_visit<E>(record: Record, visit: fn(Record) fails E) { visit(record) }

pub spec fn was_visited(record: Record) -> Bool { call_visit(record) returned _ }

spec fn has_visited(records: [Record], range: KeyRange, ahead: [Record]) -> Bool {
  every record in records {
    if range.has(record.key) and not ahead.has(record) { was_visited(record) }
  }
}

// Reads only the two paths to the range's ends. Stored summaries stand in for all that's between.
pub fn Tree.summary(edit self, range: KeyRange) -> Summary {
  // It's the summary of just the records in the range, whatever the shape of the tree.
  claim @root == old @root
  claim every nodes: Nodes {
    if succeeds and is_stored(nodes, @root) {
      result.describes(inside(register(nodes, @root), range))
    }
  }

  // An exchange asks about each leaf many times, so its records are only hashed as it's read.
  claim never uses summary.hash_edit except [Tree.load]

  through_end = match range.end {
    some(end) => @summary_below(end)
    none => @root?.summary else Summary {}
  }

  before_start = @summary_below(range.start)
  between = through_end.minus(before_start)
  prove every nodes: Nodes {
    if is_stored(nodes, @root) { between.describes(inside(register(nodes, @root), range)) }
  } by {
    all = register(nodes, @root)
    model.range_is_between(all, range)
    summary.prefix_comes_off(through_end, before_start, below(all, range.start), inside(all, range))
  }

  between
}

fn Tree.summary_below(edit self, key: Str) -> Summary {
  claim @root == old @root
  claim every nodes: Nodes {
    if succeeds and is_stored(nodes, @root) { result.describes(below(register(nodes, @root), key)) }
  }

  var link = @root else return Summary {}
  var passed = Summary {}
  spec var skipped: [Link] = []
  loop {
    invariant every nodes: Nodes {
      if is_stored(nodes, @root) {
        is_sound(nodes, link)
          and passed.describes(beneath_all(nodes, skipped))
          and below(register(nodes, @root), key)
            == beneath_all(nodes, skipped) + below(beneath(nodes, link), key)
      }
    }

    loaded = @child(link)
    match loaded.node {
      :branch(links) => {
        at = child_for(links, key)
        passed = passed.plus(total(links[..at]))
        spec skipped = skipped + links[..at]
        link = links[at]
      }
      :leaf(records) => return passed.plus(loaded.prefixes[position_for(records, key)])
    }
  }
}

// Returns the key of the record that has `position` records before it, counting from `start`.
pub fn Tree.key_at(edit self, start: Str, position: Size) -> RecordKey? {
  claim @root == old @root
  claim every nodes: Nodes {
    all = register(nodes, @root)
    if succeeds and is_stored(nodes, @root) {
      result == all.get(below(all, start).size + position)?.key
    }
  }

  claim never uses summary.hash_edit except [Tree.load]

  var link = try @root, to_skip = @summary_below(start).count + position
  if to_skip >= link.summary.count { return none }
  spec wanted = to_skip
  loop {
    invariant every nodes: Nodes {
      if is_stored(nodes, @root) {
        is_sound(nodes, link)
          and beneath(nodes, link).get(to_skip) == register(nodes, @root).get(wanted)
      }
    }

    match @child(link).node {
      :branch(links) => (link, to_skip) = child_at(links, to_skip)
      :leaf(records) => return records[to_skip].key
    }
  }
}

// The child that has the record at this position, and the record's position within that child.
fn child_at(links: [Link], position: Size) -> (Link, Size) {
  claim links.has(result.0)
  claim every nodes: Nodes {
    if are_sound(nodes, links) {
      beneath(nodes, result.0).get(result.1) == beneath_all(nodes, links).get(position)
    }
  }

  var at: Size = 0, to_skip = position
  while to_skip >= links[at].summary.count {
    invariant every nodes: Nodes {
      if are_sound(nodes, links) { beneath_all(nodes, links[..at]).size + to_skip == position }
    }

    to_skip -= links[at].summary.count
    at += 1
  }

  (links[at], to_skip)
}
