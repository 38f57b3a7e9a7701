// Reads the trusted pages of one run, and passes on what they hold.
import io
import ./blocks { Label, block_size, first_page_at }
import ./joiner { Gap, Joiner }
import ./survey { Found, Run }

pub type Event =
  | lines([u8])  // whole lines, each with its newline
  | gap(Gap)
  | piece(Found, trusted_length: Size)  // comes after that piece's lines

// How many bytes of lines to gather before passing them on.
const lines_per_event = 1 << 16

pub fn replay<E>(run: Run, handle: fn(Event) fails E) {
  var joiner = Joiner.new()
  for index, found in run.pieces {
    trusted_length = if found.label is some(label) {
      replay_piece(found, label, run.limit_of(index, label), edit joiner, handle)
    } else {
      0
    }

    handle(:piece(found, trusted_length))
  }

  if run.last_label() is some(last) and joiner.skip_to(last.end) is some(gap) { handle(:gap(gap)) }
}

// Returns the piece's trusted length. What can't be read is passed over here, and the joiner then
// reports it as a gap.
fn replay_piece<E>(
  found: Found,
  label: Label,
  limit: Size,
  edit joiner: Joiner,
  handle: fn(Event) fails E,
) -> Size {
  file = io.open(found.path) catch e {
    Log.line("sweeps: {e}")
    return 0
  }

  var lines = List<u8>(), trusted_length = min(label.length, found.file_size)
  for at in first_page_at..trusted_length by block_size {
    block = file.read_exact(at, block_size) catch e {
      Log.line("sweeps: {e}, at byte {at}")
      continue
    }

    page = blocks.read_page(block else break, found.id.run) else continue
    if page.offset >= limit {
      trusted_length = at
      break
    }

    before_page = lines.size
    if joiner.add(page, limit, edit lines) is some(gap) {
      handle(:lines(lines[..before_page]))
      handle(:gap(gap))
      lines.remove_range(0, before_page)
    }

    if lines.size >= lines_per_event {
      handle(:lines(lines))
      lines.clear()
    }
  }

  handle(:lines(lines))
  trusted_length
}
