// Finds the pieces in some folders, and works out how far each is trusted.
import io
import ./blocks { Label, PieceId, RunId, block_size, first_page_at }
import ./piece

pub data Found { id: PieceId, path: Path, file_size: Size = 0, label: Label? = none }

// A run's pieces, in the order that they were written.
pub data Run { id: RunId, pieces: List<Found> }

// `faults` has a message for each folder or piece that couldn't be read.
pub data Survey { runs: List<Run> = [], faults: List<LogLine> = [] }

pub fn of(folders: [Path]) -> Survey {
  claim never uses list except [settled_list]

  // Each run has only its own pieces, in the order that they were tried.
  claim every run in result.runs {
    every i, found in run.pieces {
      found.id.run == run.id and (i == 0 or run.pieces[i - 1].id.number <= found.id.number)
    }
  }

  // Runs come in the order that they started, and none comes twice.
  claim every i in 1..result.runs.size { is_earlier(result.runs[i - 1].id, result.runs[i].id) }

  var faults = List<LogLine>(), pieces = settled_list(folders, edit faults)
  for edit found in pieces {
    found.inspect() catch e {
      faults.push("{e}")
      continue
    }

    // A piece that failed as it was being made has no pages, and may rightly have no label.
    if found.label is none and found.file_size > first_page_at {
      faults.push("{found.path.display()}: both of its labels are damaged")
    }
  }

  // Of two copies of one piece, the later in this order is read.
  pieces.sort_by(found => {
    (found.id.run.started, found.id.run.tag, found.id.number, found.label?.end else -1)
  })

  var runs = List<Run>()
  spec sorted = pieces
  for at, found in take pieces {
    invariant if runs.last() is some(run) { run.pieces.last()?.id == sorted[at - 1].id }

    if runs.last()?.id != found.id.run { runs.push(Run { id: found.id.run, pieces: [] }) }
    runs[runs.size - 1].pieces.push(found)
  }

  Survey { runs, faults }
}

spec fn is_earlier(a: RunId, b: RunId) -> Bool {
  a.started < b.started or (a.started == b.started and a.tag < b.tag)
}

// A live writer may go from one folder to another between their listings, which would look like a
// missing piece. Two listings that agree haven't missed one.
fn settled_list(folders: [Path], edit faults: List<LogLine>) -> List<Found> {
  claim list.calls.size >= 2
  claim every call in list.calls[list.calls.size - 2..] {
    call.result is some(listed) and listed.map(found => found.id) == result.map(found => found.id)
  }

  var pieces = list(folders, edit faults)
  loop {
    invariant list.calls.last()?.result is some(listed) and identical(listed, pieces)

    earlier = pieces.map(found => found.id)
    faults.clear()
    pieces = list(folders, edit faults)
    if pieces.map(found => found.id) == earlier { return pieces }
  }
}

fn list(folders: [Path], edit faults: List<LogLine>) -> List<Found> {
  var pieces = List<Found>()
  for folder in folders {
    ids = piece.ids_in(folder) catch e {
      faults.push("{e}")
      continue
    }

    for id in ids { pieces.push(Found { id, path: piece.path_of(folder, id) }) }
  }

  pieces
}

// Takes the newer of the intact labels. Either was written only after its pages were flushed.
fn Found.inspect(edit self) {
  file = io.open(@path)

  // A live writer adds labels, then pages, then a label for those. So whether there should be a
  // label goes by the size before they're read, and whether its pages are there by the size after.
  @file_size = file.size()
  var failure: io.Error? = none
  for at in [0, block_size] {
    block = file.read_exact(at, block_size) catch e {
      failure = e
      continue
    }

    label = blocks.read_label(block else continue, @id) else continue
    if @label is some(other) and (other.end, other.is_last) >= (label.end, label.is_last) {
      continue
    }

    @label = label
  }

  if @label is none and failure is some(e) { fail e }
  if @label is not none { @file_size = file.size() }
}

// How far into the stream a piece is trusted. A label whose own flush failed may claim more than
// the writer did, so the start of the next piece overrules it.
pub fn Run.limit_of(self, index: Size, label: Label) -> Size {
  require index < @pieces.size
  spec successor = @pieces[index + 1..].first_where(found => found.label is not none)?.label
  claim result == min(label.end, successor?.start else label.end)

  for later in @pieces[index + 1..] {
    if later.label is some(next) { return min(label.end, next.start) }
  }

  label.end
}

pub fn Run.last_label(self) -> Label? {
  @pieces.last_where(found => found.label is not none)?.label
}
