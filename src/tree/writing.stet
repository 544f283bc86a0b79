// Putting records in a tree, by rewriting the paths that lead to them.
part of tree

// Saves the records, in place of any with the same keys. The leaves and all the summaries above
// them change in one commit. After a failure, drop the tree and open it again.
pub fn Tree.write(edit self, records: [Record]) {
  require every at in 1..records.size { records[at - 1].key < records[at].key }

  // Every link is left with the right first key and summary. The tree gains these records, loses
  // only those that they replace, and invents none.
  claim every nodes: Nodes {
    if succeeds and is_stored(nodes, old @root) {
      is_sound_tree(nodes, @root)
        and is_merge(register(nodes, @root), register(nodes, old @root), records)
    }
  }

  // There's one commit, of the new root, and no page changes after it.
  claim Pager.commit.calls.size <= 1
  claim if succeeds {
    Pager.commit(root: @root?.page, root_summary: @root?.summary) returned _
  }

  claim before Pager.write_page(_, _, _) { not Pager.commit called }

  proof model.neighbors_give_order(records)
  var level: List<Link> = if @root is some(root) {
    @rewrite(root, records)
  } else if records.is_empty() {
    []
  } else {
    add_leaves(edit @pager, records, :even)
  }

  while level.size > 1 {
    invariant every nodes: Nodes {
      if is_stored(nodes, old @root) { replaces(nodes, level, register(nodes, old @root), records) }
    }

    level = add_branches(edit @pager, level, :even)
  }

  @root = level.pop()
  @pager.commit(@root?.page, @root?.summary)
}

// Puts the records in a subtree, and returns the links that take its place.
fn Tree.rewrite(edit self, link: Link, records: [Record]) -> List<Link> {
  proved require in_order(records)

  claim every nodes: Nodes {
    if succeeds and is_stored(nodes, link) {
      replaces(nodes, result, beneath(nodes, link), records)
    }
  }

  if records.is_empty() { return [link] }
  loaded = @child(link)
  @cache.remove(link.page)
  @pager.free_chain(link.page)
  match loaded.node {
    :leaf(held) => add_leaves(edit @pager, merged(held, records), :even)
    :branch(links) => {
      children = @rewrite_children(links, records)
      add_branches(edit @pager, children, :even)
    }
  }
}

fn Tree.rewrite_children(edit self, links: [Link], records: [Record]) -> List<Link> {
  proved require in_order(records)

  claim every nodes: Nodes {
    if succeeds and store_has(nodes) and links.size > 0 and is_level(nodes, links) {
      replaces(nodes, result, beneath_all(nodes, links), records)
    }
  }

  var rewritten = List<Link>(), start: Size = 0
  for at, link in links {
    invariant is_share_start(links, at, records, start)
    invariant every nodes: Nodes {
      if store_has(nodes) and is_level(nodes, links) {
        replaces(nodes, rewritten, beneath_all(nodes, links[..at]), records[..start])
      }
    }

    end = match links.get(at + 1) {
      some(next) => position_for(records, next.first_key)
      none => records.size
    }

    added = @rewrite(link, records[start..end])
    prove every nodes: Nodes {
      if store_has(nodes) and is_level(nodes, links) {
        replaces(nodes, rewritten + added, beneath_all(nodes, links[..at + 1]), records[..end])
      }
    } by {
      prove records[..end] == records[..start] + records[start..end]
      model.child_is_merged(
        nodes,
        links,
        at,
        rewritten,
        records[..start],
        added,
        records[start..end],
      )
    }

    rewritten.append(added)
    start = end
  }

  rewritten
}

// The records from `start` on belong to the child at `at`, or to later ones.
spec fn is_share_start(links: [Link], at: Int, records: [Record], start: Int) -> Bool {
  if at == 0 { return start == 0 }
  link = links.get(at) else return start == records.size
  0 <= start <= records.size
    and every i in 0..records.size { (records[i].key < link.first_key) == (i < start) }
}

fn merged(held: [Record], incoming: [Record]) -> List<Record> {
  claim if in_order(held) and in_order(incoming) { is_merge(result, held, incoming) }

  var all = List<Record>(), next: Size = 0
  for done, record in incoming {
    // Both loops keep what's been merged below all that's still to come.
    invariant is_partly_merged(all, held, next, incoming, done)

    while next < held.size and held[next].key <= record.key {
      invariant is_partly_merged(all, held, next, incoming, done)

      if held[next].key != record.key { all.push(held[next]) }
      next += 1
    }

    all.push(record)
  }

  all.extend(held[next..])
  all
}

// `all` is the merge of the first `next` held records and the first `done` incoming ones.
spec fn is_partly_merged(
  all: [Record],
  held: [Record],
  next: Int,
  incoming: [Record],
  done: Int,
) -> Bool {
  0 <= next <= held.size
    and 0 <= done <= incoming.size
    and (every at in 0..done { all.has(incoming[at]) })
    and (every at in 0..next {
      all.has(held[at]) or incoming.any(new => new.key == held[at].key)
    })
    and (every record in all { held.has(record) or incoming.has(record) })
    and (if in_order(held) and in_order(incoming) {
      in_order(all) and precedes(all, held, next) and precedes(all, incoming, done)
    })
}

spec fn precedes(earlier: [Record], records: [Record], at: Int) -> Bool {
  if records.get(at) is some(next) {
    every record in earlier { record.key < next.key }
  } else {
    true
  }
}
