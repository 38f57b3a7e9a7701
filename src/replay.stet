// Reads the trusted pages of one run, and passes on what they hold.
import io
import ./blocks { Label, block_size, first_page_at }
import ./carrying { is_page_of }
import ./joiner { Gap, Joiner }
import ./survey { Found, Run }

pub type Event =
  | lines([u8])  // whole lines, each with its newline
  | gap(Gap)
  | piece(Found, trusted_length: Size)  // comes after that piece's lines

// How many bytes of lines to gather before passing them on.
const lines_per_event = 1 << 16

// All that the handler has been told so far.
pub spec data Told { lines: List<u8>, has_gap: Bool }

// Whether every page that has passed its checksum so far is a page of this stream.
spec fn has_read_only(stream: [u8]) -> Bool {
  every blocks.read_page(_, _) returned found {
    if found is some(page) { is_page_of(page, stream) }
  }
}

// Whether these lines, and then what the joiner is holding, are all of the stream so far.
spec fn is_caught_up(lines: [u8], joiner: Joiner, stream: [u8]) -> Bool {
  not joiner.is_skipping and joiner.agrees_with(stream) and lines == stream[..joiner.line_start()]
}

pub fn replay<E>(run: Run, handle: fn(Event) fails E) -> ProofOnly<Told> {
  // Unless it reports a gap, it gives the stream from its start: once, in order, and with every
  // line that the last label covers.
  claim every stream: List<u8> {
    if succeeds and has_read_only(stream) and not result.has_gap {
      result.lines.is_prefix_of(stream)
        and every at in result.lines.size..(run.last_label()?.end else 0) {
          at < stream.size and stream[at] != '\n'
        }
    }
  }

  var joiner = Joiner.new()
  var told: ProofOnly<Told> = proof_only(Told { lines: [], has_gap: false })
  for index, found in run.pieces {
    invariant every stream: List<u8> {
      if has_read_only(stream) and not told.has_gap { is_caught_up(told.lines, joiner, stream) }
    }

    trusted_length = if found.label is some(label) {
      replay_piece(found, label, run.limit_of(index, label), edit joiner, edit told, handle)
    } else {
      0
    }

    tell(:piece(found, trusted_length), edit told, handle)
  }

  if run.last_label() is some(last) and joiner.skip_to(last.end) is some(gap) {
    tell(:gap(gap), edit told, handle)
  }

  told
}

// The claims can't name the handler's calls, so every call has to go through here.
fn tell<E>(event: Event, edit told: ProofOnly<Told>, handle: fn(Event) fails E) {
  told = proof_only(
    match event {
      :lines(lines) => Told { ..told, lines: told.lines + lines }
      :gap(_) => Told { ..told, has_gap: true }
      :piece(_, _) => told
    }
  )

  handle(event)
}

// Returns the piece's trusted length. What can't be read is passed over here, and the joiner then
// reports it as a gap.
fn replay_piece<E>(
  found: Found,
  label: Label,
  limit: Size,
  edit joiner: Joiner,
  edit told: ProofOnly<Told>,
  handle: fn(Event) fails E,
) -> Size {
  claim if (old told).has_gap { told.has_gap }
  claim every stream: List<u8> {
    if succeeds
        and has_read_only(stream)
        and not told.has_gap
        and is_caught_up((old told).lines, old joiner, stream) {
      is_caught_up(told.lines, joiner, stream)
    }
  }

  file = io.open(found.path) catch e {
    Log.line("sweeps: {e}")
    return 0
  }

  var lines = List<u8>(), trusted_length = min(label.length, found.file_size)
  for at in first_page_at..trusted_length by block_size {
    invariant if (old told).has_gap { told.has_gap }
    invariant every stream: List<u8> {
      if has_read_only(stream)
          and not told.has_gap
          and is_caught_up((old told).lines, old joiner, stream) {
        is_caught_up(told.lines + lines, joiner, stream)
      }
    }

    block = file.read_exact(at, block_size) catch e {
      Log.line("sweeps: {e}, at byte {at}")
      continue
    }

    page = blocks.read_page(block else break, found.id.run) else continue
    if page.offset >= limit {
      trusted_length = at
      break
    }

    before_page = lines.size
    if joiner.add(page, limit, edit lines) is some(gap) {
      tell(:lines(lines[..before_page]), edit told, handle)
      tell(:gap(gap), edit told, handle)
      lines.remove_range(0, before_page)
    }

    if lines.size >= lines_per_event {
      tell(:lines(lines), edit told, handle)
      lines.clear()
    }
  }

  tell(:lines(lines), edit told, handle)
  trusted_length
}
