// What it means for blocks to carry part of a run's stream. The writer's claims say that it writes
// such blocks, and the reader's say what it makes of them. None of this is built into the program.
import ./blocks { Label, Page, RunId, block_size, first_page_at }

pub spec fn is_line_start(stream: [u8], at: Int) -> Bool { at == 0 or stream.get(at - 1) == '\n' }

// Whether the page has the stream's bytes at its offset, and is right about starting a line.
pub spec fn is_page_of(page: Page, stream: [u8]) -> Bool {
  page.offset + page.bytes.size <= stream.size
    and page.bytes == stream[page.offset..page.offset + page.bytes.size]
    and page.starts_line == is_line_start(stream, page.offset)
}

// Whether every page that has passed its checksum so far is a page of this stream.
pub spec fn has_read_pages_of(stream: [u8]) -> Bool {
  every blocks.read_page(_, _) returned found {
    if found is some(page) { is_page_of(page, stream) }
  }
}

// Whether these blocks are intact pages that carry the stream from `from` up to `to`, in order.
pub spec fn carries(pages: [u8], run: RunId, stream: [u8], from: Int, to: Int) -> Bool {
  decreases pages.size
  claim if result { from <= to and pages.size % block_size == 0 }

  if pages.size < block_size { return pages.is_empty() and from == to }
  page = blocks.read_page(pages[..block_size], run) else return false
  page.offset == from
    and not page.bytes.is_empty()
    and is_page_of(page, stream)
    and carries(pages[block_size..], run, stream, from + page.bytes.size, to)
}

// Pages that take over where others end carry on from them.
pub proof fn carries_on(
  first: [u8],
  second: [u8],
  run: RunId,
  stream: [u8],
  from: Int,
  middle: Int,
  to: Int,
) {
  require carries(first, run, stream, from, middle), carries(second, run, stream, middle, to)
  decreases first.size
  claim carries(first + second, run, stream, from, to)

  if first.size >= block_size and blocks.read_page(first[..block_size], run) is some(page) {
    carries_on(first[block_size..], second, run, stream, from + page.bytes.size, middle, to)
  }
}

// Whether a file's pages, up to the label's trusted length, carry the part of the stream that the
// label names.
pub spec fn describes(label: Label, file: [u8], stream: [u8]) -> Bool {
  first_page_at <= label.length <= file.size
    and carries(file[first_page_at..label.length], label.id.run, stream, label.start, label.end)
}
