// A whole new page file, built in memory. It has no free pages, and no journal.
import io
import ./chain { Pages }
import ./page { Header, Page, PageNumber, PageSize }
import ./summary { Summary }

pub type Draft {
  pub readonly header: Header,
  images: List<List<u8>> = [],  // Every page after the header, in order.
}

pub fn Draft.new(page_size: PageSize) -> Draft { Draft { header: Header { page_size } } }

pub Draft is Pages {
  fn capacity(self) -> Size { page.capacity(@header.page_size) }

  fn allocate(edit self) -> PageNumber {
    number = @header.page_count
    @header.page_count += 1
    @images.push([])
    number
  }

  fn write_page(edit self, number: PageNumber, contents: Page) {
    @images[Int(number) - 1] = contents.encode(number, @header.page_size)
  }
}

// Saves the file whole or not at all.
pub fn Draft.save(self, path: Path, root: PageNumber?, root_summary: Summary?) {
  io.save_with(path, add => {
    add(Header { ..@header, root, root_summary }.encode())
    for image in @images { add(image) }
  })
}
