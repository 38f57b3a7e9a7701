// Decides whether what's past a piece's trusted length can go. A reader that trusts too little can
// be run again, but a cut is for good.
import ./blocks { Label, first_page_at }
import ./earlier_builds
import ./survey { Found, Run }

// What's known of whoever might add to a piece, or copy its labels.
pub type WriterState =
  | gone
  | alive           // it has the run locked, wherever the run has a file
  | without_folder  // it has the run locked in only some of those, and may not know of the rest
  | at_work         // it has this piece open, or has only just made it
  | unknown

pub table Doubt  | is_problem: Bool | message: LogLine {
  contradicted   | true             | "its label and the run's others don't fit together"
  in_use         | false            | "a writer may still add to it"
  damaged_label  | true             | "its labels can't all be read"
  partly_unseen  | true             | "its run may go on in a folder that wasn't read"
  may_be_in_use  | true             | "there's no telling whether it has a writer"
  may_come_back  | true             | "the piece that overrules its label may not outlast a power cut"
  not_taken_over | false            | "no later piece in these folders has taken over from it"
}

// Whether the run went on in a later piece, which starts no further than `offset` and was added to.
spec fn has_gone_on(run: Run, index: Size, offset: Int) -> Bool {
  any later in run.pieces[index + 1..] {
    later.label is some(next)
      and next.start <= offset
      and (next.is_last
        or next.length > first_page_at
        or later.files.any(file => file.size > first_page_at))
  }
}

// Why this piece shouldn't be cut to its trusted length, if its run's labels or its writer give a
// reason. `limit` is how far into the stream it's trusted.
pub fn about(
  run: Run,
  index: Size,
  limit: Size,
  length: Size,
  writer: WriterState,
  is_all_listed: Bool,
) -> Doubt? {
  require index < run.pieces.size
  spec piece = run.pieces[index]

  // Nothing is cut until a piece that a power cut can't take has carried the run on without it.
  // Until then, a label in a folder that wasn't given may cover those pages.
  claim if result is none {
    has_gone_on(run, index, if piece.label is none { Int.max_value() } else { limit })
  }

  // Pages aren't cut from under a writer, even one that knows nothing of the later piece.
  claim if result is none { writer is not :at_work }
  claim if result is none and piece.label is some(label) and limit < label.end {
    writer is not :without_folder
  }

  // A piece isn't cut because a label couldn't be read, or emptied because both are damaged.
  claim if result is none {
    every file in piece.files { file.flaw is not some(:unread(_) | :partly_read(_)) }
  }

  claim if result is none and piece.label is none {
    every file in piece.files { file.flaw is none }
  }

  found = run.pieces[index]
  is_overruled = found.label is some(label) and limit < label.end
  if earlier_builds.is_contradicted(found, limit, length) { return :contradicted }
  if writer is :at_work or (writer is :without_folder and is_overruled) { return :in_use }
  if is_superseded(run, index, limit) { return none }

  // The rest only says why it's left.
  if writer is :alive | :without_folder { return :in_use }
  if found.may_hide_label() { return :damaged_label }
  if not is_all_listed { return :partly_unseen }
  if writer is :unknown { return :may_be_in_use }
  is_followed = run.pieces[index + 1..].any(later => later.label?.start == limit)
  if is_overruled and is_followed { :may_come_back } else { :not_taken_over }
}

// Whether a later piece has settled for good that this one goes no further than it seems to.
fn is_superseded(run: Run, index: Size, limit: Size) -> Bool {
  found = run.pieces[index]
  if not found.is_label_known() { return false }
  run.pieces[index + 1..].any(later => {
    later.label is some(next)
      and is_durable(later, next)
      and (found.label is none or next.start <= limit)
  })
}

// A piece may read back though making it failed. It's only added to once that has succeeded.
fn is_durable(found: Found, label: Label) -> Bool {
  found.longest_size() > first_page_at or label.length > first_page_at or label.is_last
}
