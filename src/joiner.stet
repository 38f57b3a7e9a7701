// Joins one run's pages into whole lines, each once and in order.
import ./blocks { Page }
import ./carrying { is_line_start, is_page_of }

// The part of the stream from `from` up to `to` couldn't be read.
pub data Gap { from: Int, to: Int }

pub type Joiner {
  pub readonly position: Int = 0,          // how far into the stream it has got
  pub readonly unfinished: List<u8> = [],  // the start of a line whose end hasn't come yet
  pub readonly is_skipping: Bool = false,  // it's inside a line whose start was lost
}
  claim @unfinished.size <= @position and not @unfinished.has('\n')
  claim if @is_skipping { @unfinished.is_empty() }

pub fn Joiner.new() -> Joiner { Joiner {} }

// Where the bytes that it's holding begin in the stream.
pub spec fn Joiner.line_start(self) -> Int { @position - @unfinished.size }

// Whether what it's holding is the start of one of this stream's lines.
pub spec fn Joiner.agrees_with(self, stream: [u8]) -> Bool {
  @is_skipping
    or (@position <= stream.size
      and is_line_start(stream, @line_start())
      and @unfinished == stream[@line_start()..@position])
}

// Whether these are whole lines of the stream, which end at `end`.
pub spec fn are_lines_of(lines: [u8], stream: [u8], end: Int) -> Bool {
  lines.size <= end <= stream.size
    and lines == stream[end - lines.size..end]
    and is_line_start(stream, end - lines.size)
    and is_line_start(stream, end)
}

// Adds the lines that this page completes to `lines`. `limit` is where its piece stops being
// trusted. Returns the gap before the page, if there is one.
pub fn Joiner.add(edit self, page: Page, limit: Size, edit lines: List<u8>) -> Gap? {
  spec is_wanted = page.offset >= (old @position) and page.offset + page.bytes.size <= limit

  // A page that repeats an earlier one, or is past the trusted end, has no effect.
  claim if not is_wanted { self == old self and lines == old lines and result is none }
  claim if is_wanted { @position == page.offset + page.bytes.size }

  // The next page's bytes are all passed on or kept, in order.
  claim if is_wanted and page.offset == old @position and not old @is_skipping {
    lines + @unfinished == old lines + old @unfinished + page.bytes and not @is_skipping
  }

  // A gap is always reported, and what came before it is never joined to what comes after.
  claim (result is not none) == (is_wanted and page.offset > old @position)
  claim if result is not none and page.starts_line { lines + @unfinished == old lines + page.bytes }
  claim if result is not none {
    lines.size + @unfinished.size <= old lines.size + page.bytes.size
  }

  claim lines == old lines or lines.last() == '\n'

  // Whatever pages were lost, it adds only whole lines of the stream, from beyond the earlier ones.
  claim (old lines).is_prefix_of(lines)
  claim @line_start() - (lines.size - old lines.size) >= (old self).line_start()
  claim every stream: List<u8> {
    if (old self).agrees_with(stream) and is_page_of(page, stream) {
      @agrees_with(stream)
        and (lines == old lines or are_lines_of(lines[old lines.size..], stream, @line_start()))
    }
  }

  if page.offset < @position or page.offset + page.bytes.size > limit { return none }
  gap = @skip_to(page.offset)
  if page.starts_line { @is_skipping = false }
  @position = page.offset + page.bytes.size

  var rest = page.bytes
  if @is_skipping {
    line_end = rest.find('\n') else return gap
    rest = rest[line_end + 1..]
    @is_skipping = false
  }

  if rest.find_last('\n') is some(last) {
    lines.extend(@unfinished)
    lines.extend(rest[..last + 1])
    @unfinished.clear()
    rest = rest[last + 1..]
  }

  @unfinished.extend(rest)
  gap
}

// Moves on to an offset that the stream is known to have reached, and returns what was passed over.
pub fn Joiner.skip_to(edit self, offset: Size) -> Gap? {
  claim if offset <= old @position { result is none and self == old self }

  // The line that the gap breaks is dropped, on both sides of it.
  claim if offset > old @position {
    result == Gap { from: old @position, to: offset } and @position == offset and @is_skipping
  }

  if offset <= @position { return none }
  gap = Gap { from: @position, to: offset }
  @position = offset
  @unfinished.clear()
  @is_skipping = true
  gap
}
