// Goes through a run's stored bytes, to check them or compare them. Unlike a replay, it goes at its
// caller's pace, never holds a whole line, and stops at the first damage.
import io
import tasks
import ./blocks { Label, block_size, first_page_at }
import ./carrying { has_read_pages_of }
import ./disk
import ./survey { Found }
import ./version { Version }

// How much is read at once, within one time limit.
const stretch_size = 1 << 20

pub data Unreadable { message: LogLine, is_read_error: Bool = false }

// A piece that has the stream from its label's start up to `limit`.
pub data Span { found: Found, label: Label, limit: Size }

pub type Scanner {
  pub readonly spans: List<Span>,
  time_limit: Duration,
  is_strict: Bool,  // it fails at any read error, and doesn't try again or try another copy
  pub readonly position: Size = 0,  // how far into the stream it has got
  ahead: List<u8> = [],  // what has been read beyond that
  index: Size = 0,  // the span that it last read from
  next_page_at: Size = first_page_at,
}

spec fn is_part_of(bytes: [u8], stream: [u8], at: Int) -> Bool {
  every i, byte in bytes { stream.get(at + i) == byte }
}

// Fails unless the version's pieces follow on from each other.
pub fn Scanner.new(version: Version, time_limit: Duration, is_strict: Bool = false) -> Scanner {
  // It goes just as far as a reader does.
  claim if succeeds { result.end() == (version.last_label()?.end else 0) }

  var spans = List<Span>()
  for index, found in version.pieces {
    invariant match version.pieces[..index].find_last_where(each => each.label is not none) {
      some(at) => version.pieces[at].label is some(last)
        and (spans.last()?.limit else 0) == version.read_end(at, last)
      none => spans.is_empty()
    }

    label = found.label else continue
    end = spans.last()?.limit else 0
    limit = version.read_end(index, label)
    if label.start != end or limit < end { fail damaged(found, end) }
    if limit > end { spans.push(Span { found, label, limit }) }
  }

  Scanner { spans, time_limit, is_strict }
}

// How many bytes the run holds.
pub fn Scanner.end(self) -> Size { @spans.last()?.limit else 0 }

// Returns how many lines it passed, which is fewer if the run ends first.
pub fn Scanner.skip_lines(edit self, count: Int) -> Int {
  claim every stream: List<u8> {
    if has_read_pages_of(stream) and is_part_of(old @ahead, stream, old @position) {
      is_part_of(@ahead, stream, @position)
    }
  }

  var passed = 0
  while passed < count and @position < @end() {
    @read_ahead()
    var size: Size = 0
    while passed < count and @ahead[size..].find('\n') is some(at) {
      size += at + 1
      passed += 1
    }

    @advance(if passed < count { @ahead.size } else { size })
  }

  passed
}

// Whether these bytes, which belong at `start`, are the run's, as far as it goes. It passes the
// ones that are, and stops at one that isn't. After a failure it can be asked again.
pub fn Scanner.matches(edit self, start: Size, bytes: [u8]) -> Bool {
  require start <= @position or @position == @end()
  claim @end() == (old self).end()
  claim if succeeds and result { @position >= min(start + bytes.size, @end()) }

  // It passes only bytes that are the stream's, and objects only to one that isn't.
  claim every stream: List<u8> {
    if has_read_pages_of(stream) and is_part_of(old @ahead, stream, old @position) {
      is_part_of(@ahead, stream, @position)
        and (every at in old @position..@position { stream.get(at) == bytes[at - start] })
        and (fails or result or stream.get(@position) != bytes[@position - start])
    }
  }

  while @position < min(start + bytes.size, @end()) {
    @read_ahead()
    resent = bytes[@position - start..]
    same = @ahead.common_prefix(resent).size
    is_different = same < min(@ahead.size, resent.size)
    @advance(same)
    if is_different { return false }
  }

  true
}

// Whether the run has the same bytes as that span, from offset `from` up to the span's limit.
pub fn Scanner.includes(edit self, span: Span, from: Size) -> Bool {
  require span.label.start <= from < span.limit

  if span.limit > @end() { return false }
  var other = Scanner { spans: [span], time_limit: @time_limit, is_strict: @is_strict }
  other.go_to(from)
  @go_to(from)
  while other.position < span.limit {
    other.read_ahead()
    if not @matches(other.position, other.ahead) { return false }
    other.advance(other.ahead.size)
  }

  true
}

fn Scanner.go_to(edit self, offset: Size) {
  if offset == @position { return }
  @index = @spans.partition_point(span => span.limit <= offset)
  @position = @spans[@index].label.start
  @next_page_at = first_page_at
  @ahead.clear()
  while @position < offset {
    @read_ahead()
    @advance(min(@ahead.size, offset - @position))
  }
}

fn Scanner.advance(edit self, size: Size) {
  @ahead.remove_range(0, size)
  @position += size
}

fn Scanner.read_ahead(edit self) {
  require @position < @end()
  claim @position == old @position and @end() == (old self).end()
  claim every stream: List<u8> {
    if has_read_pages_of(stream) and is_part_of(old @ahead, stream, @position) {
      is_part_of(@ahead, stream, @position)
    }
  }

  if not @ahead.is_empty() { return }
  if @position == @spans[@index].limit {
    @index += 1
    @next_page_at = first_page_at
  }

  // Each file has its own time limit, so that one on a disk that hangs doesn't hide the others.
  span = copy @spans[@index]
  var problem = damaged(span.found, @position)
  for tried, file in span.found.files {
    if file.made_before is not none { continue }
    stretch = tasks.limit_waits(
      @time_limit,
      () => read_file(file.path, span, @position, @next_page_at, @is_strict),
    ) catch e {
      problem = Unreadable { message: "{e}", is_read_error: true }
      if @is_strict { break }
      continue
    }

    if stretch.bytes.is_empty() { continue }
    @spans[@index].found.files.swap(0, tried)  // It's tried first from now on.
    @next_page_at = stretch.next_page_at
    @ahead = take stretch.bytes
    return
  }

  fail problem
}

data Stretch { bytes: List<u8>, next_page_at: Size }

fn read_file(path: Path, span: Span, from: Size, at: Size, is_strict: Bool) -> Stretch {
  claim every stream: List<u8> {
    if succeeds and has_read_pages_of(stream) { is_part_of(result.bytes, stream, from) }
  }

  disk.on_path(path, () => read_stretch(io.open(path), span, from, at, is_strict))
}

// Reads on from offset `from` of the stream, whose page is at `at`. It stops short at damage.
fn read_stretch(file: io.File, span: Span, from: Size, at: Size, is_strict: Bool) -> Stretch {
  claim every stream: List<u8> {
    if succeeds and has_read_pages_of(stream) { is_part_of(result.bytes, stream, from) }
  }

  var bytes = List<u8>(), next_page_at = at
  while bytes.size < stretch_size
      and from + bytes.size < span.limit
      and next_page_at < span.label.length {
    found = file.read_exact(next_page_at, block_size) catch e {
      if bytes.is_empty() or is_strict { fail e }
      break
    }

    block = found else break
    page = blocks.read_page(block, span.found.id.run) else break
    if page.offset != from + bytes.size or page.offset + page.bytes.size > span.limit { break }
    bytes.extend(page.bytes)
    next_page_at += block_size
  }

  Stretch { bytes, next_page_at }
}

fn damaged(found: Found, offset: Size) -> Unreadable {
  Unreadable { message: "run {found.id.run.name()} is missing or damaged from byte {offset}" }
}
