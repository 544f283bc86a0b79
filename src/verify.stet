// Checks a whole store against its records.
import ./node { Link }
import ./page { PageNumber, damaged }
import ./pager { Pager }
import ./tree { Tree }

pub data Totals {
  records: Int = 0,
  deletions: Int = 0,
  levels: Int = 0,
  used_pages: Int = 0,
  free_pages: Int = 0,
}

type Walk { totals: Totals = Totals {}, seen: Set<PageNumber> = Set(), last_key: Text = "" }

// Fails unless every stored summary equals the one recomputed from the records beneath it, the keys
// are in order, the leaves are on one level, and each page is either free or used once.
pub fn verify(edit tree: Tree) -> Totals {
  var walk = Walk {}
  if tree.root is some(root) { walk.visit(edit tree, root, 1) }
  if tree.pager.header.first_free is some(first) {
    walk.totals.free_pages = walk.note_chain(tree.pager, first)
  }

  for number in 1..tree.pager.header.page_count {
    if not walk.seen.has(number) { fail damaged(number, "is neither free nor in use") }
  }

  walk.totals
}

// `Tree.child` checks each link against the node beneath it, so following them all checks every
// summary against the leaves.
fn Walk.visit(edit self, edit tree: Tree, link: Link, level: Int) {
  @totals.used_pages += @note_chain(tree.pager, link.page)
  match tree.child(link).node {
    :branch(links) => for child in links { @visit(edit tree, child, level + 1) }
    :leaf(records) => {
      if @totals.levels == 0 { @totals.levels = level }
      if level != @totals.levels { fail damaged(link.page, "is a leaf on the wrong level") }
      if link.first_key <= @last_key { fail damaged(link.page, "is out of order") }

      @last_key = records[records.size - 1].key
      deletions = records.count(record => record.winner.value is none)
      @totals.deletions += deletions
      @totals.records += records.size - deletions
    }
  }
}

// Returns the number of pages in the chain.
fn Walk.note_chain(edit self, pager: Pager, first: PageNumber) -> Size {
  pages = pager.read_chain(first).pages
  for number in pages {
    if @seen.has(number) { fail damaged(number, "is used twice") }
    @seen.add(number)
  }

  pages.size
}
