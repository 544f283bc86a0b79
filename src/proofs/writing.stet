// Lemmas for the walk that rewrites a tree.
part of model

pub proof fn neighbors_give_order(records: [Record]) {
  require every at in 1..records.size { records[at - 1].key < records[at].key }

  claim in_order(records)

  if records.size > 0 { neighbors_give_order(records[..records.size - 1]) }
}

pub proof fn new_link_is_sound(nodes: Nodes, link: Link, node: Node) {
  require nodes.get(link) == node, is_sound_node(nodes, node)
  require link.summary.describes(within(nodes, node))
  require link.first_key == match node {
    :leaf(records) => records[0].key
    :branch(links) => links[0].first_key
  }

  claim is_sound(nodes, link), beneath(nodes, link) == within(nodes, node)

  if node is :branch(links) {
    prove every at in 0..links.size { links[at].summary.count < link.summary.count } by {
      child_is_smaller(nodes, links, at)
    }

    none_is_skipped(nodes, links, link.summary.count)
    around_child(nodes, links, 0)
  }
}

proof fn child_is_smaller(nodes: Nodes, links: [Link], at: Int) {
  require are_sound(nodes, links), links.size >= 2, 0 <= at < links.size

  claim links[at].summary.count < beneath_all(nodes, links).size
}

// Two merges make one, if a key separates their records.
pub proof fn merges_join(
  left: [Record],
  left_held: [Record],
  left_incoming: [Record],
  right: [Record],
  right_held: [Record],
  right_incoming: [Record],
  key: Str,
) {
  require is_merge(left, left_held, left_incoming), is_merge(right, right_held, right_incoming)
  require every record in left_held { record.key < key },
    every record in left_incoming { record.key < key }
  require every record in right_held { record.key >= key },
    every record in right_incoming { record.key >= key }

  claim is_merge(left + right, left_held + right_held, left_incoming + right_incoming)
}

// One more child has been rewritten, with its share of the records.
pub proof fn child_is_merged(
  nodes: Nodes,
  links: [Link],
  at: Int,
  rewritten: [Link],
  done: [Record],
  added: [Link],
  share: [Record],
) {
  require 0 <= at < links.size, is_level(nodes, links)
  require replaces(nodes, rewritten, beneath_all(nodes, links[..at]), done)
  require replaces(nodes, added, beneath(nodes, links[at]), share)
  require every record in done { at > 0 and record.key < links[at].first_key }
  require every record in share { at == 0 or record.key >= links[at].first_key }

  claim replaces(nodes, rewritten + added, beneath_all(nodes, links[..at + 1]), done + share)

  // The link's first key separates both what was held and what comes in.
  first_key_separates(nodes, links, at)
  merges_join(
    beneath_all(nodes, rewritten),
    beneath_all(nodes, links[..at]),
    done,
    beneath_all(nodes, added),
    beneath(nodes, links[at]),
    share,
    if at == 0 { "" } else { links[at].first_key },
  )
}

// The next piece of a split is in order, since the whole is.
pub proof fn piece_is_in_order(before: [Record], piece: [Record], after: [Record]) {
  require in_order(before + piece + after)

  claim in_order(piece)
}

pub proof fn find_after_merge(after: [Record], held: [Record], incoming: [Record], key: Str) {
  require in_order(held), is_merge(after, held, incoming)

  claim every record in incoming {
    if record.key == key { find(after, key) == record }
  }

  claim incoming.any(record => record.key == key) or find(after, key) == find(held, key)
}
