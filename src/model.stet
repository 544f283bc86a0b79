// What a tree holds, in the words that claims use. None of this is in the built program.
part proofs/reading, proofs/writing

import ./key_range { KeyRange }
import ./node { Link, Node }
import ./record { Record }
import ./summary { Summary }

// The node that each link leads to. A link has its node's checksum, so a page that's used again for
// other records has another link, and one map can hold a tree both before and after a write.
pub type Nodes = SpecMap<Link, Node>

pub spec fn in_order(records: [Record]) -> Bool {
  every j in 0..records.size {
    every i in 0..j { records[i].key < records[j].key }
  }
}

pub spec fn below(records: [Record], key: Str) -> [Record] {
  records.filter(record => record.key < key)
}

// This doesn't call `KeyRange.has`, so that a slip there can't also change what's claimed.
pub spec fn inside(records: [Record], range: KeyRange) -> [Record] {
  records.filter(
    record => range.start <= record.key
      and (if range.end is some(end) { record.key < end } else { true })
  )
}

// The records in the leaves beneath a link, from left to right.
pub spec fn beneath(nodes: Nodes, link: Link) -> [Record] {
  opaque

  decreases (link.summary.count, 1, 0)

  match nodes.get(link) {
    some(:leaf(records)) => records
    some(:branch(links)) => beneath_smaller(nodes, links, link.summary.count)
    none => []
  }
}

// A child whose count isn't below its parent's is skipped, so that this ends even on a cycle.
spec fn beneath_smaller(nodes: Nodes, links: [Link], limit: Int) -> [Record] {
  decreases (limit, 0, links.size)

  last = links.last() else return []
  beneath_smaller(nodes, links[..links.size - 1], limit)
    + if 0 <= last.summary.count < limit { beneath(nodes, last) } else { [] }
}

pub spec fn beneath_all(nodes: Nodes, links: [Link]) -> [Record] {
  links.flat_map(link => beneath(nodes, link))
}

// The records beneath this link are in order, and it has their first key and their summary. So
// does every link below it.
pub spec fn is_sound(nodes: Nodes, link: Link) -> Bool {
  opaque

  decreases link.summary.count

  records = beneath(nodes, link)
  records.size > 0
    and in_order(records)
    and link.first_key == records[0].key
    and link.summary.describes(records)
    and (if nodes.get(link) is some(:branch(links)) {
      every child in links {
        child.summary.count < link.summary.count and is_sound(nodes, child)
      }
    })
}

pub spec fn are_sound(nodes: Nodes, links: [Link]) -> Bool {
  every link in links { is_sound(nodes, link) }
}

// Sound links whose records are in order, as those on one level of a tree are.
pub spec fn is_level(nodes: Nodes, links: [Link]) -> Bool {
  are_sound(nodes, links) and in_order(beneath_all(nodes, links))
}

// All of a tree's records. An empty tree has no root.
pub spec fn register(nodes: Nodes, root: Link?) -> [Record] {
  if root is some(link) { beneath(nodes, link) } else { [] }
}

pub spec fn is_sound_tree(nodes: Nodes, root: Link?) -> Bool {
  if root is some(link) { is_sound(nodes, link) } else { true }
}

pub spec fn find(records: [Record], key: Str) -> Record? {
  records.filter(record => record.key == key).first()
}

pub spec fn is_branch(nodes: Nodes, link: Link, links: [Link]) -> Bool {
  nodes.get(link) is some(:branch(held)) and held == links
}

// The key belongs under the link at `at`. The first link also takes the keys below its own.
pub spec fn is_child_for(links: [Link], key: Str, at: Int) -> Bool {
  0 <= at < links.size
    and (at == 0 or links[at].first_key <= key)
    and (at + 1 == links.size or key < links[at + 1].first_key)
}

// The records beneath a node that has no link yet.
pub spec fn within(nodes: Nodes, node: Node) -> [Record] {
  match node {
    :leaf(records) => records
    :branch(links) => beneath_all(nodes, links)
  }
}

pub spec fn is_sound_node(nodes: Nodes, node: Node) -> Bool {
  match node {
    :leaf(records) => records.size >= 1 and in_order(records)
    :branch(links) => links.size >= 2 and is_level(nodes, links)
  }
}

// `after` has every incoming record, has lost only those that they replace, and invents none.
pub spec fn is_merge(after: [Record], held: [Record], incoming: [Record]) -> Bool {
  opaque

  in_order(after)
    and (every record in incoming { after.has(record) })
    and (every record in held {
      after.has(record) or incoming.any(new => new.key == record.key)
    })
    and (every record in after { held.has(record) or incoming.has(record) })
}

// These links are sound, and have what was held, with the incoming records put in.
pub spec fn replaces(nodes: Nodes, links: [Link], held: [Record], incoming: [Record]) -> Bool {
  are_sound(nodes, links) and is_merge(beneath_all(nodes, links), held, incoming)
}
