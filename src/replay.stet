// Reads the pages of one version of a run, and passes on what they hold.
import io
import ./blocks { Label, RunId, block_size, first_page_at }
import ./carrying { carries, describes, has_read_pages_of }
import ./joiner { Gap, Joiner }
import ./survey { Found }
import ./version { Version }

pub type Event =
  | lines([u8])  // whole lines, each with its newline
  | gap(Gap)
  | piece(Found, trusted_length: Size)  // comes after that piece's lines

// How many bytes of lines to gather before passing them on.
const lines_per_event = 1 << 16

// All that the handler has been told so far.
pub spec data Told { lines: List<u8>, has_gap: Bool }

// Whether these lines, and then what the joiner is holding, are all of the stream so far.
spec fn is_caught_up(lines: [u8], joiner: Joiner, stream: [u8]) -> Bool {
  not joiner.is_skipping and joiner.agrees_with(stream) and lines == stream[..joiner.line_start()]
}

spec fn has_read_cleanly() -> Bool { io.open never failed and io.File.read_exact never failed }

// What one piece's file holds, and the label that the writer last confirmed there. In a run's last
// piece it may be a later one, whose own flush didn't succeed.
data Stored { file: List<u8>, confirmed: Label }

// Whether the piece's first file has the pages that the writer confirmed.
spec fn has_pages(found: Found, label: Label, stored: Stored, stream: [u8]) -> Bool {
  found.files.first() is some(first)
    and io.holds(first.path.display(), stored.file)
    and describes(stored.confirmed, stored.file, stream)
    and stored.confirmed.id == found.id
    and stored.confirmed.length <= min(label.length, first.size)
}

// Whether the run is as the writer left it. Each piece takes over where the last was confirmed to
// end. Its label may go further, if its own flush failed, or be missing, if it confirmed nothing.
spec fn is_chain(version: Version, stored: [Stored]) -> Bool {
  stored.size == version.pieces.size
    and (version.last_label()?.end else 0) == (stored.last()?.confirmed.end else 0)
    and every i, found in version.pieces {
      confirmed = stored[i].confirmed
      confirmed.start == (if i == 0 { 0 } else { stored[i - 1].confirmed.end })
        and confirmed.start <= confirmed.end
        and match found.label {
          some(label) => label.start == confirmed.start and label.end >= confirmed.end
          none => confirmed.end == confirmed.start
        }
    }
}

spec fn is_intact(version: Version, stored: [Stored], stream: [u8]) -> Bool {
  is_chain(version, stored) and every i, found in version.pieces {
    if found.label is some(label) { has_pages(found, label, stored[i], stream) }
  }
}

// The reader trusts each piece just as far as the writer did.
proof fn limits_are_right(version: Version, stored: [Stored], index: Size, label: Label) {
  require is_chain(version, stored),
    index < version.pieces.size,
    version.pieces[index].label == label
  claim version.read_end(index, label) == stored[index].confirmed.end

  spec later = version.pieces[index + 1..]
  spec next = index + 1 + (later.find_where(found => found.label is not none) else later.size)
  prove every i in index..next { stored[i].confirmed.end == stored[index].confirmed.end }
}

// The result is only for proofs.
pub fn replay<E>(version: Version, handle: fn(Event) fails E) -> ProofOnly<Told> {
  claim never uses files except [files.read]
  claim before replay_piece(found, label, limit, _, _, _, _) {
    any i, each in version.pieces {
      identical(each, found) and each.label == label and limit == version.read_end(i, label)
    }
  }

  // It reports no gap in a run that's as the writer left it.
  claim every stream: List<u8> {
    every stored: List<Stored> {
      if succeeds and has_read_cleanly() and is_intact(version, stored, stream) {
        not result.has_gap
      }
    }
  }

  // Unless it reports a gap, it gives the stream from its start: once, in order, and with every
  // line that the last label covers.
  claim every stream: List<u8> {
    if succeeds and has_read_pages_of(stream) and not result.has_gap {
      result.lines.is_prefix_of(stream)
        and every at in result.lines.size..(version.last_label()?.end else 0) {
          at < stream.size and stream[at] != '\n'
        }
    }
  }

  // A read error that no other copy makes up for shows as a gap.
  var joiner = Joiner.new(), has_failed = false
  var told: ProofOnly<Told> = proof_only(Told { lines: [], has_gap: false })
  for index, found in version.pieces {
    invariant every stream: List<u8> {
      if has_read_pages_of(stream) and not told.has_gap { is_caught_up(told.lines, joiner, stream) }
    }

    invariant every stream: List<u8> {
      every stored: List<Stored> {
        if has_read_cleanly() and is_intact(version, stored, stream) {
          not told.has_gap
            and joiner.position == (if index == 0 { 0 } else { stored[index - 1].confirmed.end })
        }
      }
    }

    prove every stored: List<Stored> {
      if found.label is some(label) and is_chain(version, stored) {
        version.read_end(index, label) == stored[index].confirmed.end
      }
    } by {
      if found.label is some(label) { limits_are_right(version, stored, index, label) }
    }

    trusted_length = if found.label is some(label) {
      replay_piece(
        found,
        label,
        version.read_end(index, label),
        edit joiner,
        edit has_failed,
        edit told,
        handle,
      )
    } else {
      0
    }

    tell(:piece(found, trusted_length), edit told, handle)
  }

  if version.last_label() is some(last) and joiner.skip_to(last.end) is some(gap) {
    tell(:gap(gap), edit told, handle)
  }

  told
}

// What a replay gives as the length of a piece that's trusted up to `limit`. It reads the pages
// only if that overrules the label, and returns none if it then meets an error.
pub fn trusted_length_of(found: Found, limit: Size) -> Size? {
  claim if result is not none { io.open never failed and io.File.read_exact never failed }

  label = found.label else return 0
  if limit == label.end { return min(label.length, found.longest_size()) }

  var joiner = Joiner.new(), has_failed = false
  var told: ProofOnly<Told> = proof_only(Told { lines: [], has_gap: false })
  length = replay_piece(found, label, limit, edit joiner, edit has_failed, edit told, _ => {})
  if has_failed { none } else { length }
}

// The claims can't name the handler's calls, so every call has to go through here.
fn tell<E>(event: Event, edit told: ProofOnly<Told>, handle: fn(Event) fails E) {
  told = proof_only(
    match event {
      :lines(lines) => Told { ..told, lines: told.lines + lines }
      :gap(_) => Told { ..told, has_gap: true }
      :piece(_, _) => told
    }
  )

  handle(event)
}

// Returns the piece's trusted length. What can't be read is passed over here, and the joiner then
// reports it as a gap.
fn replay_piece<E>(
  found: Found,
  label: Label,
  limit: Size,
  edit joiner: Joiner,
  edit has_failed: Bool,
  edit told: ProofOnly<Told>,
  handle: fn(Event) fails E,
) -> Size {
  // Bytes that a flush has lost may still read back, so it never looks past the label's length.
  claim before io.File.read_exact(_, at, _) { first_page_at <= at < label.length }
  claim joiner.position <= max(old joiner.position, limit)
  claim has_failed or has_read_cleanly()

  // An intact piece takes the joiner from its start to its limit, with no gap.
  claim every stream: List<u8> {
    every stored: Stored {
      if succeeds
          and has_read_cleanly()
          and has_pages(found, label, stored, stream)
          and stored.confirmed.start == old joiner.position
          and stored.confirmed.end == limit {
        told.has_gap == (old told).has_gap and joiner.position == limit
      }
    }
  }

  // Until there's a gap, every line that the joiner completes is passed on.
  claim if (old told).has_gap { told.has_gap }
  claim every stream: List<u8> {
    if succeeds
        and has_read_pages_of(stream)
        and not told.has_gap
        and is_caught_up((old told).lines, old joiner, stream) {
      is_caught_up(told.lines, joiner, stream)
    }
  }

  files = open_files(found, edit has_failed)
  if files.is_empty() { return 0 }
  var lines = List<u8>(), trusted_length = min(label.length, found.longest_size())
  for at in first_page_at..trusted_length by block_size {
    invariant if has_read_cleanly() { files[0].name == found.files[0].path.display() }
    invariant every stream: List<u8> {
      every stored: Stored {
        if has_read_cleanly()
            and has_pages(found, label, stored, stream)
            and stored.confirmed.start == old joiner.position
            and stored.confirmed.end == limit {
          told.has_gap == (old told).has_gap
            and carries(
              stored.file[min(at, stored.confirmed.length)..stored.confirmed.length],
              found.id.run,
              stream,
              joiner.position,
              limit,
            )
        }
      }
    }

    invariant if (old told).has_gap { told.has_gap }
    invariant every stream: List<u8> {
      if has_read_pages_of(stream)
          and not told.has_gap
          and is_caught_up((old told).lines, old joiner, stream) {
        is_caught_up(told.lines + lines, joiner, stream)
      }
    }

    intact = intact_block(files, at, found.id.run, edit has_failed)
    prove every stored: Stored {
      if has_read_cleanly()
          and io.holds(files[0].name, stored.file)
          and at + block_size <= stored.file.size
          and blocks.read_page(stored.file[at..at + block_size], found.id.run) is not none {
        intact == stored.file[at..at + block_size]
      }
    }

    prove every stream: List<u8> {
      every stored: Stored {
        if has_read_cleanly()
            and has_pages(found, label, stored, stream)
            and stored.confirmed.start == old joiner.position
            and stored.confirmed.end == limit
            and at < stored.confirmed.length {
          at + block_size <= stored.confirmed.length
            and blocks.read_page(stored.file[at..at + block_size], found.id.run) is not none
            and intact == stored.file[at..at + block_size]
        }
      }
    }

    block = intact else continue
    page = blocks.read_page(block, found.id.run) else panic("it's intact")
    if page.offset >= limit {
      trusted_length = at
      break
    }

    before_page = lines.size
    if joiner.add(page, limit, edit lines) is some(gap) {
      tell(:lines(lines[..before_page]), edit told, handle)
      tell(:gap(gap), edit told, handle)
      lines.remove_range(0, before_page)
    }

    if lines.size >= lines_per_event {
      tell(:lines(lines), edit told, handle)
      lines.clear()
    }
  }

  tell(:lines(lines), edit told, handle)
  trusted_length
}

// Leaves out those that can't be opened.
fn open_files(found: Found, edit has_failed: Bool) -> List<io.File> {
  claim if io.open never failed and found.files.first() is some(first) {
    result.first()?.name == first.path.display()
  }

  var files = List<io.File>()
  for index, file in found.files {
    invariant if io.open never failed and index > 0 {
      files.first()?.name == found.files[0].path.display()
    }

    opened = io.open(file.path) catch e {
      Log.line("sweeps: {e}")
      has_failed = true
      continue
    }

    files.push(opened)
  }

  files
}

// The block at this offset, from the first of the files in which it's an intact page.
fn intact_block(files: [io.File], at: Size, run: RunId, edit has_failed: Bool) -> List<u8>? {
  claim before io.File.read_exact(_, offset, _) { offset == at }
  claim every contents: List<u8> {
    if io.File.read_exact never failed
        and files.first() is some(first)
        and io.holds(first.name, contents)
        and at + block_size <= contents.size
        and blocks.read_page(contents[at..at + block_size], run) is not none {
      result == contents[at..at + block_size]
    }
  }

  for file in files {
    block = file.read_exact(at, block_size) catch e {
      Log.line("sweeps: {e}, at byte {at}")
      has_failed = true
      continue
    }

    if block is some(bytes) and blocks.read_page(bytes, run) is not none { return block }
  }

  none
}
