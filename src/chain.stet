// Byte strings that are each kept in a chain of pages. Most chains are one page long, and the
// longer ones let a record be any size.
import io
import ./damage { Damaged }
import ./page { Page, PageNumber }

// Where new chains can go: an open store, or the draft of a new page file.
pub trait Pages {
  // How many bytes fit in a chain of one page.
  capacity(self) -> Size
  allocate(edit self) -> PageNumber fails Damaged | io.Error
  write_page(edit self, number: PageNumber, contents: Page)
}

// Stores the bytes in a new chain, and returns its first page.
pub fn add_chain<P: Pages>(edit pages: P, contents: [u8]) -> PageNumber {
  capacity = pages.capacity()
  first = pages.allocate()
  var number = first, rest = contents
  while rest.size > capacity {
    next = pages.allocate()
    pages.write_page(number, Page { next, payload: copy rest[..capacity] })
    (number, rest) = (next, rest[capacity..])
  }

  pages.write_page(number, Page { next: none, payload: rest })
  first
}
