// Writes one piece. The first error ends a piece for good: `append` takes it, and gives it back
// only on success. No writer reopens a piece for writing, so no flush can follow a failed one.
import io
import ./backlog { Batch, end_of, is_batch_of }
import ./blocks {
  Label, LabelCopyId, Page, PieceId, Stint, block_size, first_page_at, page_capacity,
}
import ./carrying { carries, describes }
import ./disk
import ./faults { Faults }

// How much of the stream goes into one write. Intake gets a turn between writes.
const stretch_size = 256 * page_capacity

pub type Piece { file: io.File, path: Path, pub readonly label: Label }
  claim @label.length >= first_page_at

pub fn path_of(folder: Path, id: PieceId) -> Path { "{folder}/{id.file_name()}" }

// Makes an empty piece that carries on from offset `start` of the stream. Its label fixes the end
// of the piece before it, without touching that file, whose disk may be dead.
pub fn Piece.create(folder: Path, id: PieceId, start: Size, stint: Stint) -> Piece {
  spec empty = Label { id, start, end: start, length: first_page_at, is_last: false, stint }
  claim if succeeds { result.label == empty }
  claim before io.File.write_at(_, at, data) { at == 0 and data == empty.block() + empty.block() }
  claim before io.File.sync(_) { io.File.write_at returned _ }
  claim if succeeds { io.File.sync returned _ and io.sync_parent returned _ }

  path = path_of(folder, id)
  label = Label { id, start, end: start, length: first_page_at, is_last: false, stint }
  Piece { file: create_with_labels(path, label), path, label }
}

// Makes another writer's label durable. Its flush may have failed or never come, and flushing that
// file again would prove nothing, so the label goes into a fresh one. Its pages need no such help,
// since it was written only after their flush had succeeded.
pub fn copy_labels(folder: Path, label: Label, made_before: Size) {
  claim before io.File.write_at(_, at, data) { at == 0 and data == label.block() + label.block() }
  claim before io.File.sync(_) { io.File.write_at returned _ }
  claim if succeeds { io.File.sync returned _ and io.sync_parent returned _ }

  name = LabelCopyId { piece: label.id, made_before }.file_name()
  _ = create_with_labels("{folder}/{name}", label)
}

fn create_with_labels(path: Path, label: Label) -> io.File {
  file = disk.create_new(path)
  disk.write_at(file, 0, label.block() + label.block())
  disk.sync(file)
  disk.sync_parent(path)
  file
}

// Whether the file has every page that's been written so far, where it was written.
spec fn has_written_pages(file: [u8]) -> Bool {
  every io.File.write_at(_, at, data) returned _ {
    at < first_page_at or (at + data.size <= file.size and file[at..at + data.size] == data)
  }
}

// Whether those pages, in any file that `label` was true of, carry the batch's stream on to `end`
// by the file offset `length`.
spec fn has_extended(label: Label, batch: Batch, length: Int, end: Int) -> Bool {
  every file: List<u8> {
    every stream: List<u8> {
      if has_written_pages(file) and is_batch_of(batch, stream) and describes(label, file, stream) {
        first_page_at <= length <= file.size
          and carries(file[first_page_at..length], label.id.run, stream, label.start, end)
      }
    }
  }
}

spec fn has_written_label(offset: Int, label: Label) -> Bool {
  any io.File.write_at(_, at, data) returned _ {
    at == offset and blocks.read_label(data, label.id) == label
  }
}

// Stores a batch durably, with a flush for its pages and one for each copy of the label. Bytes that
// a flush has lost still read back from the system's cache, with good checksums. Only a label
// that's written after a successful flush can tell a reader that they're really on the disk.
// A resent batch may begin before the piece ends, and only what's beyond that is written.
pub fn Piece.append(take self, batch: Batch, is_last: Bool, edit faults: Faults) -> Piece {
  require batch.start <= @label.end
  spec new_end = max(old @label.end, end_of(batch))

  // Nothing is flushed after an error, real or injected, and no error is hidden.
  claim before io.File.sync(_) { io.File.sync never failed and io.File.write_at never failed }
  claim before io.File.sync(_) { Faults.check never failed }
  claim if succeeds { io.File.sync never failed and io.File.write_at never failed }
  claim if succeeds { Faults.check never failed }

  // Pages go beyond the trusted length, before the first flush. The label is written after that
  // one, and its copy after the second, so one of the two is always intact.
  claim before io.File.write_at(_, at, data) {
    match io.File.sync.calls.size {
      0 => at >= old @label.length
      1 => at == 0 and data.size == block_size and io.File.sync returned _
      2 => at == block_size and data.size == block_size and io.File.sync never failed
      else => false
    }
  }

  claim if succeeds { io.File.sync.calls.size == 3 }
  claim if succeeds {
    result.label == Label { ..old @label, end: new_end, length: result.label.length, is_last }
  }

  // Either copy of the label may be all that's left, so both are written, and like the pages they
  // don't wait for a later batch's flush.
  claim if succeeds { has_written_label(0, result.label) }
  claim if succeeds { has_written_label(block_size, result.label) }
  claim if succeeds {
    after io.File.write_at(_, _, _) returned _ { io.File.sync returned _ }
  }

  // No page is written over another.
  claim before io.File.write_at(_, at, _) {
    every io.File.write_at(_, earlier, data) returned _ {
      at < first_page_at or earlier + data.size <= at
    }
  }

  // A label covers just one more batch than the last, and only pages that were written for it.
  claim before io.File.write_at(_, at, data) {
    if at < first_page_at {
      blocks.read_label(data, old @label.id) is some(label)
        and label == Label { ..old @label, end: new_end, length: label.length, is_last }
        and has_extended(old @label, batch, label.length, label.end)
    }
  }

  // A resume in a copy of this file's folder may have stored other lines in the batch's place.
  @check_path()

  var length = @label.length
  end = max(@label.end, batch.start + batch.bytes.size)
  for from in @label.end - batch.start..batch.bytes.size by stretch_size {
    invariant has_extended(@label, batch, length, min(batch.start + from, end))

    pages = pages_of(batch, from, min(from + stretch_size, batch.bytes.size), @label.id.run)
    faults.check(:write, @path)
    disk.write_at(@file, length, pages)
    spec next = batch.start + min(from + stretch_size, batch.bytes.size)
    prove every file: List<u8> {
      every stream: List<u8> {
        if has_written_pages(file)
            and is_batch_of(batch, stream)
            and describes(@label, file, stream) {
          carries(file[first_page_at..length] + pages, @label.id.run, stream, @label.start, next)
        }
      }
    } by {
      carrying.carries_on(
        file[first_page_at..length],
        pages,
        @label.id.run,
        stream,
        @label.start,
        batch.start + from,
        next,
      )
    }

    length += pages.size
  }

  faults.check(:flush, @path)
  disk.sync(@file)

  label = Label { ..@label, end, length, is_last }
  disk.write_at(@file, 0, label.block())
  faults.check(:flush, @path)
  disk.sync(@file)
  disk.write_at(@file, block_size, label.block())
  faults.check(:flush, @path)
  disk.sync(@file)

  @check_path()
  Piece { file: take @file, path: take @path, label }
}

// A file that has been moved or replaced still takes writes, but no reader would find them.
fn Piece.check_path(self) {
  if not disk.is_at(@file, @path) { fail io.error(@path, :missing) }
}

fn pages_of(batch: Batch, from: Size, to: Size, run: blocks.RunId) -> List<u8> {
  require from <= to <= batch.bytes.size
  claim every stream: List<u8> {
    if is_batch_of(batch, stream) {
      carries(result, run, stream, batch.start + from, batch.start + to)
    }
  }

  var pages = List<u8>()
  pages.reserve((to - from).ceil_div(page_capacity) * block_size)
  for at in from..to by page_capacity {
    // The pages so far carry the stretch as far as `at`.
    invariant every stream: List<u8> {
      if is_batch_of(batch, stream) {
        carries(pages, run, stream, batch.start + from, batch.start + min(at, to))
      }
    }

    page = Page {
      offset: batch.start + at,
      starts_line: at == 0 or batch.bytes[at - 1] == '\n',
      bytes: batch.bytes[at..min(at + page_capacity, to)],
    }

    block = page.block(run)
    spec next = page.offset + page.bytes.size
    prove every stream: List<u8> {
      if is_batch_of(batch, stream) {
        carries(pages + block, run, stream, batch.start + from, next)
      }
    } by {
      carrying.carries_on(pages, block, run, stream, batch.start + from, page.offset, next)
    }

    pages.append(block)
  }

  pages
}

pub fn ids_in(folder: Path) -> List<PieceId> {
  disk.list_names(folder).filter_map(name => blocks.parse_file_name(name))
}
