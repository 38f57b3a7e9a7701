// Goes through a run's stored bytes for a writer that resumes it. Unlike a replay, it goes at its
// caller's pace, never holds a whole line, and stops at the first damage.
import tasks
import ./blocks { Label, block_size, first_page_at }
import ./disk
import ./replay
import ./survey { Found, Run }

// How much is read at once, within one time limit.
const stretch_size = 1 << 20

pub data Unreadable { message: LogLine }

// A piece that has the stream from its label's start up to `limit`.
pub data Span { found: Found, label: Label, limit: Size }

pub type Scanner {
  pub readonly spans: List<Span>,
  time_limit: Duration,
  pub readonly position: Size = 0,  // how far into the stream it has got
  ahead: List<u8> = [],             // what has been read beyond that
  index: Size = 0,                  // the span that it last read from
  next_page_at: Size = first_page_at,
}

// Fails unless the run's pieces follow on from each other.
pub fn Scanner.new(run: Run, time_limit: Duration) -> Scanner {
  var spans = List<Span>()
  for index, found in run.pieces {
    label = found.label else continue
    end = spans.last()?.limit else 0
    limit = run.limit_of(index, label)
    if label.start != end or limit < end { fail damaged(found, end) }
    if limit > end { spans.push(Span { found, label, limit }) }
  }

  Scanner { spans, time_limit }
}

// How many bytes the run holds.
pub fn Scanner.end(self) -> Size { @spans.last()?.limit else 0 }

// Returns how many lines it passed, which is fewer if the run ends first.
pub fn Scanner.skip_lines(edit self, count: Int) -> Int {
  var passed = 0
  while passed < count and @position < @end() {
    @read_ahead()
    var size: Size = 0
    while passed < count and @ahead[size..].find('\n') is some(at) {
      size += at + 1
      passed += 1
    }

    @advance(if passed < count { @ahead.size } else { size })
  }

  passed
}

// Whether these bytes, which belong at `start`, are the run's, as far as it goes. It passes the
// ones that are, and stops at one that isn't. After a failure it can be asked again.
pub fn Scanner.matches(edit self, start: Size, bytes: [u8]) -> Bool {
  require start <= @position or @position == @end()

  while @position < min(start + bytes.size, @end()) {
    @read_ahead()
    resent = bytes[@position - start..]
    same = @ahead.common_prefix(resent).size
    is_different = same < min(@ahead.size, resent.size)
    @advance(same)
    if is_different { return false }
  }

  true
}

fn Scanner.advance(edit self, size: Size) {
  @ahead.remove_range(0, size)
  @position += size
}

fn Scanner.read_ahead(edit self) {
  require @position < @end()

  if not @ahead.is_empty() { return }
  if @position == @spans[@index].limit {
    @index += 1
    @next_page_at = first_page_at
  }

  span = @spans[@index]
  stretch = read_within(@time_limit, span, @position, @next_page_at)
  if stretch.bytes.is_empty() { fail damaged(span.found, @position) }
  Stretch { bytes, next_page_at } = take stretch
  @ahead = bytes
  @next_page_at = next_page_at
}

data Stretch { bytes: List<u8>, next_page_at: Size }

fn read_within(time_limit: Duration, span: Span, from: Size, at: Size) -> Stretch {
  tasks.limit_waits(time_limit, () => {
    disk.on_path(span.found.files[0].path, () => read_stretch(span, from, at))
  }) catch e {
    fail Unreadable { message: "{e}" }
  }
}

// Reads on from offset `from` of the stream, whose page is at `at`. It stops short at damage.
fn read_stretch(span: Span, from: Size, at: Size) -> Stretch {
  files = replay.open_files(span.found)
  run = span.found.id.run
  var bytes = List<u8>(), next_page_at = at
  while bytes.size < stretch_size
      and from + bytes.size < span.limit
      and next_page_at < span.label.length {
    block = replay.intact_block(files, next_page_at, run) else break
    page = blocks.read_page(block, run) else panic("it's intact")
    if page.offset != from + bytes.size or page.offset + page.bytes.size > span.limit { break }
    bytes.extend(page.bytes)
    next_page_at += block_size
  }

  Stretch { bytes, next_page_at }
}

fn damaged(found: Found, offset: Size) -> Unreadable {
  Unreadable { message: "run {found.id.run.name()} is missing or damaged from byte {offset}" }
}
