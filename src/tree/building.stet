// Making new nodes, one level at a time.
part of tree

fn add_leaves<P: Pages>(edit pages: P, records: [Record], fill: Fill) -> List<Link> {
  claim every nodes: Nodes {
    if succeeds and store_has(nodes) and in_order(records) {
      are_sound(nodes, result) and beneath_all(nodes, result) == records
    }
  }

  pieces = split_leaf(records, pages.capacity(), fill)
  var added = List<Link>()
  for at, piece in pieces {
    invariant every nodes: Nodes {
      if store_has(nodes) and in_order(records) {
        are_sound(nodes, added) and beneath_all(nodes, added) == pieces[..at].flat_map(each => each)
      }
    }

    prove if in_order(records) { in_order(piece) } by {
      before = pieces[..at].flat_map(each => each)
      after = pieces[at + 1..].flat_map(each => each)
      prove records == before + piece + after
      model.piece_is_in_order(before, piece, after)
    }

    added.push(add_node(edit pages, :leaf(copy piece)))
  }

  added
}

fn add_branches<P: Pages>(edit pages: P, links: [Link], fill: Fill) -> List<Link> {
  claim every nodes: Nodes {
    if succeeds and store_has(nodes) and is_level(nodes, links) {
      are_sound(nodes, result) and beneath_all(nodes, result) == beneath_all(nodes, links)
    }
  }

  pieces = split_branch(links, pages.capacity(), fill)
  var added = List<Link>()
  for at, piece in pieces {
    invariant every nodes: Nodes {
      if store_has(nodes) and is_level(nodes, links) {
        are_sound(nodes, added)
          and beneath_all(nodes, added) == beneath_all(nodes, pieces[..at].flat_map(each => each))
      }
    }

    prove every nodes: Nodes {
      if is_level(nodes, links) { is_level(nodes, piece) }
    } by {
      before = pieces[..at].flat_map(each => each)
      after = pieces[at + 1..].flat_map(each => each)
      prove links == before + piece + after
      model.piece_is_in_order(
        beneath_all(nodes, before),
        beneath_all(nodes, piece),
        beneath_all(nodes, after),
      )
    }

    added.push(add_node(edit pages, :branch(copy piece)))
  }

  added
}

fn add_node<P: Pages>(edit pages: P, node: Node) -> Link {
  claim if succeeds { result.summary == node.summary() }
  claim if succeeds {
    any add_chain(_, contents) returned page { contents == node.encode() and page == result.page }
  }

  claim every nodes: Nodes {
    if succeeds and nodes.get(result) == node and model.is_sound_node(nodes, node) {
      is_sound(nodes, result) and beneath(nodes, result) == model.within(nodes, node)
    }
  } by {
    if succeeds { model.new_link_is_sound(nodes, result, node) }
  }

  link_to(node, add_chain(edit pages, node.encode()))
}

// A link is always made from the node itself, so no summary is ever patched in place.
fn link_to(node: Node, page: PageNumber) -> Link {
  Link { first_key: node.first_key(), page, summary: node.summary() }
}
