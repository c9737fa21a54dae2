// Reads the lines of examples back from the log's file.

import io
import ./excerpt { Place }

// An ordinary log has a few thousand lines to quote, far apart, and each is best read by itself.
// One with many more crashes has them close together, so it's read by the page.
const single_reads = 8192
const page_size = 4096
const page_count = 1024

// It overlaps the next, so that it has all of any place that starts in it.
type Page { number: Int = -1, bytes: List<u8> = [] }
const overlap = 256

pub type Quoter { file: read io.File, file_size: Size, reads: Int = 0, pages: List<Page> = [] }

pub fn Quoter.new(file: io.File, file_size: Size) -> Quoter { Quoter { file, file_size } }

pub fn Quoter.fetch(edit self, place: Place) -> List<u8> {
  @reads += 1
  if @reads <= single_reads { return read_exactly(@file, place.start(), place.size()) }

  @pages.grow_to(page_count, Page {})
  number = place.start() / page_size
  start = number * page_size
  edit page = @pages[number % page_count]
  if page.number != number {
    page = Page {
      number,
      bytes: read_exactly(@file, start, min(page_size + overlap, @file_size - start)),
    }
  }

  copy page.bytes[place.start() - start..][..place.size()]
}

// Like an io.Reader, this fails with `busy` if the file has become shorter.
pub fn read_exactly(file: io.File, start: Size, size: Size) -> List<u8> {
  file.read_exact(start, size) else fail file.error(:busy)
}
