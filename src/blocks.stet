// The format of a piece, which is one file. It's made of 4,096-byte blocks: two copies of a label,
// and then pages of data. A block is the unit in which Linux writes, and in which a failed flush
// loses data, so no block ever has both trusted bytes and doubtful ones.
//
// Every block begins with a CRC-32C of the rest, seeded with the run's tag so that a stale block
// from another run doesn't pass, and four letters for its kind. Numbers are little-endian.
import crc

must not panic

pub const block_size = 4096
pub const first_page_at = 2 * block_size

const label_kind = "SWL1"
const page_kind = "SWP1"
const page_header_size = 19
pub const page_capacity = block_size - page_header_size

// One run of the writer. Runs are ordered by `started`, in milliseconds since 1970. The random
// `tag` tells apart two that start together.
pub data RunId { started: Size, tag: u32 }

// A run's pieces are numbered in the order that they were tried.
pub data PieceId { run: RunId, number: Size }

// A file that has only a piece's two labels. A writer that resumed the run made it just before it
// tried its own piece number `made_before`.
pub data LabelCopyId { piece: PieceId, made_before: Size }

// One writer's time on a run, and what it found there. It knew nothing of any lines in the pieces
// between `follows` and `first`. Builds that didn't record this left it all as 0.
pub data Stint {
  first: Size = 0,    // the number of its first piece, which also stands for the writer
  follows: Size = 0,  // the number of the piece that it carried on from
  start: Size = 0,    // how much of the stream the run held
  author: Size = 0,   // the writer that had stored the last of that
}

// Says how much of a piece can be trusted. All the input of a run is its *stream*.
pub data Label {
  id: PieceId,
  start: Size,    // where this piece begins in the stream, which is where the one before it ends
  end: Size,      // how far into the stream the trusted pages go
  length: Size,   // the trusted length of the file
  is_last: Bool,  // the run ended here
  stint: Stint = Stint {},
}

// Some bytes of the stream. `starts_line` lets a reader find its place again after a damaged page.
pub data Page { offset: Size, starts_line: Bool, bytes: [u8] }

pub fn Label.block(self) -> List<u8> {
  claim result.size == block_size
  claim read_label(result, @id) == self

  var block = empty_block(label_kind)
  block.store_le64(8, u64(@id.run.started))
  block.store_le32(16, @id.run.tag)
  block.store_le64(20, u64(@id.number))
  block.store_le64(28, u64(@start))
  block.store_le64(36, u64(@end))
  block.store_le64(44, u64(@length))
  block[52] = if @is_last { 1 } else { 0 }
  block.store_le64(53, u64(@stint.first))
  block.store_le64(61, u64(@stint.follows))
  block.store_le64(69, u64(@stint.start))
  block.store_le64(77, u64(@stint.author))
  block.store_le32(0, checksum(block, @id.run))
  block
}

// Returns none unless the block is an intact label of that piece.
pub fn read_label(block: [u8], id: PieceId) -> Label? {
  if not is_intact(block, label_kind, id.run) { return none }
  run = RunId { started: try size_at(block, 8), tag: try block.le32(16) }
  if run != id.run or size_at(block, 20) != id.number { return none }
  Label {
    id,
    start: try size_at(block, 28),
    end: try size_at(block, 36),
    length: try size_at(block, 44),
    is_last: block[52] == 1,
    stint: Stint {
      first: try size_at(block, 53),
      follows: try size_at(block, 61),
      start: try size_at(block, 69),
      author: try size_at(block, 77),
    },
  }
}

pub fn Page.block(self, run: RunId) -> List<u8> {
  require @bytes.size <= page_capacity
  claim result.size == block_size
  claim read_page(result, run) == self

  var block = empty_block(page_kind)
  block.store_le64(8, u64(@offset))
  block.store_le16(16, u16(@bytes.size))
  block[18] = if @starts_line { 1 } else { 0 }
  block[page_header_size..page_header_size + @bytes.size].copy_from(@bytes)
  block.store_le32(0, checksum(block, run))
  block
}

// Returns none unless the block is an intact page of that run.
pub fn read_page(block: [u8], run: RunId) -> Page? {
  if not is_intact(block, page_kind, run) { return none }
  size = Int(try block.le16(16))
  Page {
    offset: try size_at(block, 8),
    starts_line: block[18] == 1,
    bytes: try block.slice(page_header_size, page_header_size + size),
  }
}

fn empty_block(kind: Str) -> List<u8> {
  require kind.size == 4

  var block = List.filled(block_size, u8(0))
  block[4..8].copy_from(kind)
  block
}

fn checksum(block: [u8], run: RunId) -> u32 {
  require block.size == block_size

  crc.crc32c(run.tag, block[4..])
}

fn is_intact(block: [u8], kind: Str, run: RunId) -> Bool {
  block.size == block_size and block[4..8] == kind.bytes and block.le32(0) == checksum(block, run)
}

fn size_at(block: [u8], at: Int) -> Size? { Size.of(try Int.of(try block.le64(at))) }

pub fn RunId.name(self) -> Text { "{@started.zero_pad(13)}-{Int(@tag).hex(8)}" }

// Returns none unless the name is one that `name` gives.
pub fn parse_run_name(name: Str) -> RunId? {
  (started, some(tag)) = name.cut('-') else return none
  run = RunId {
    started: try Size.of(try started.parse_digits(10)),
    tag: try u32.of(try tag.parse_digits(16)),
  }

  if run.name() == name { run } else { none }
}

pub fn PieceId.file_name(self) -> Text { "{@run.name()}-{@number.zero_pad(6)}.piece" }

// Returns none unless the name is one that `file_name` gives.
pub fn parse_file_name(name: Str) -> PieceId? {
  (run, some(number)) = (try name.strip_suffix(".piece")).cut_last('-') else return none
  id = PieceId { run: try parse_run_name(run), number: try Size.of(try number.parse_digits(10)) }
  if id.file_name() == name { id } else { none }
}

pub fn LabelCopyId.file_name(self) -> Text {
  "{@piece.run.name()}-{@made_before.zero_pad(6)}.labels-of-{@piece.number.zero_pad(6)}"
}

// Returns none unless the name is one that `file_name` gives.
pub fn parse_label_copy_name(name: Str) -> LabelCopyId? {
  (stem, some(number)) = name.cut_text(".labels-of-") else return none
  next = try parse_file_name("{stem}.piece")
  piece = PieceId { ..next, number: try Size.of(try number.parse_digits(10)) }
  id = LabelCopyId { piece, made_before: next.number }
  if id.file_name() == name { id } else { none }
}
