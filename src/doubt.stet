// Decides whether what's past a piece's trusted length can go. A reader that trusts too little can
// be run again, but a cut is for good.
import ./blocks { Label, block_size, first_page_at, page_capacity }
import ./survey { Found, PieceFile, Run }
import ./versions { Versions }

// What's known of whoever might add to a piece, or copy its labels.
pub type Writer = gone | alive | unknown

pub table Doubt | message: LogLine {
  contradicted  | "its label and the run's others don't fit together"
  in_use        | "a writer may still add to it"
  damaged_label | "its labels can't all be read"
  partly_unseen | "its run may go on in a folder that wasn't read"
  may_be_in_use | "there's no telling whether it has a writer"
  may_come_back | "the piece that overrules its label may not outlast a power cut"
}

// Whether the run went on in a later piece, which starts no further than `offset` and was added to.
spec fn has_gone_on(run: Run, index: Size, offset: Int) -> Bool {
  any later in run.pieces[index + 1..] {
    later.label is some(next)
      and next.start <= offset
      and (next.is_last
        or next.length > first_page_at
        or later.files.any(file => file.size > first_page_at))
  }
}

// Why this piece shouldn't be cut to its trusted length, if there's a reason.
pub fn about(
  run: Run,
  branches: Versions,
  index: Size,
  length: Size,
  writer: Writer,
  is_all_listed: Bool,
) -> Doubt? {
  require index < run.pieces.size == branches.trusted_ends.size
  spec piece = run.pieces[index]
  spec trusted_end = branches.trusted_ends[index]

  // Pages aren't cut while a writer may be about to acknowledge them, or a label that wasn't read
  // may cover them, unless the run has gone on without them.
  claim if result is none
      and piece.label is some(label)
      and not has_gone_on(run, index, label.end) {
    writer is :gone and is_all_listed and every file in piece.files {
      file.fault is none
        and (file.made_before is not none or file.size <= first_page_at or file.intact_labels >= 2)
    }
  }

  // A piece isn't emptied because its labels are damaged or couldn't be read.
  claim if result is none and piece.label is none {
    every file in piece.files { file.fault is none }
  }

  // Pages that a label covers go only if a piece that a power cut can't take has overruled it.
  claim if result is none and piece.label is some(label) and trusted_end < label.end {
    has_gone_on(run, index, trusted_end)
  }

  found = run.pieces[index]
  limit = branches.trusted_ends[index]
  if found.files.any(file => is_contradicted(branches.main, file, limit, length)) {
    return :contradicted
  }

  if is_superseded(run, index, limit) { return none }
  if writer is :alive { return :in_use }
  if found.files.any(file => may_hide_label(file)) { return :damaged_label }

  // A resumed writer may have acknowledged these pages, by a copy of a label that's since been
  // lost.
  if not is_all_listed or has_gap(branches.main) { return :partly_unseen }
  if writer is :unknown { return :may_be_in_use }

  // The label would then claim pages that aren't there, and the run couldn't be resumed.
  if found.label is some(label) and limit < label.end { return :may_come_back }
  none
}

// A writer overrules only its last batch, and leaves no gap. Anything else suggests that the run
// was resumed without one of its folders, by a writer that may have acknowledged these pages.
fn is_contradicted(run: Run, file: PieceFile, trusted_end: Size, length: Size) -> Bool {
  label = file.label else return false
  limit = min(trusted_end, label.end)
  batch_size = (label.end - limit).ceil_div(page_capacity) * block_size
  limit < label.start
    or length < min(label.length - batch_size, file.size)
    or (limit < label.end and has_gap(run))
}

// Whether a later piece has settled for good that this one goes no further than it seems to.
fn is_superseded(run: Run, index: Size, limit: Size) -> Bool {
  found = run.pieces[index]
  if found.label is none and found.files.any(file => file.fault is not none) { return false }
  run.pieces[index + 1..].any(later => {
    later.label is some(next)
      and is_durable(later, next)
      and (found.label is none or next.start <= limit)
  })
}

// A piece may read back though making it failed. It's only added to once that has succeeded.
fn is_durable(found: Found, label: Label) -> Bool {
  found.longest_size() > first_page_at or label.length > first_page_at or label.is_last
}

// Whether the file may have a newer label than any that was read.
fn may_hide_label(file: PieceFile) -> Bool {
  file.fault is not none
    or (file.made_before is none and file.size > first_page_at and file.intact_labels < 2)
}

// Whether a piece starts beyond where the one before it ends.
fn has_gap(run: Run) -> Bool {
  var end: Size = 0
  for found in run.pieces {
    label = found.label else continue
    if label.start > end { return true }
    end = label.end
  }

  false
}
