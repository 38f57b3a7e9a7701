// Decides whether what's past a piece's trusted length can go. A reader that trusts too little can
// be run again, but a cut is for good. Nothing here changes a file.
import ./blocks { Label, first_page_at }
import ./earlier_builds
import ./scanner { Scanner, Unreadable }
import ./survey { Found, PieceFile, Run }
import ./version { Version }
import ./versions { Versions }

// What's known of whoever might add to a piece, or copy its labels.
pub type WriterState =
  | gone
  | alive           // it has the run locked, wherever the run has a file
  | without_folder  // it has the run locked in only some of those, and may not know of the rest
  | at_work         // it has this piece open, or has only just made it
  | unknown

// Every reason for leaving something that isn't trusted. README.md has a row for each, in this
// order.
pub type Doubt =
  | versions_unsettled(Unreadable)  // this is about the whole run
  | pages_unread
  | contradicted
  | not_compared(Unreadable)
  | in_use
  | damaged_label
  | partly_unseen
  | may_be_in_use
  | may_come_back
  | part_missing(Unreadable)
  | not_taken_over

pub table exit_code_and_message(doubt: Doubt) -> (u8, LogLine) {
  :versions_unsettled(why) => (3, why.message)
  :pages_unread            => (3, "it can't be read")
  :contradicted            => (3, "its label and the run's others don't fit together")
  :not_compared(why)       => (3, why.message)
  :in_use                  => (0, "a writer may still add to it")
  :damaged_label           => (3, "its labels can't all be read")
  :partly_unseen           => (3, "its run may go on in a folder that wasn't read")
  :may_be_in_use           => (3, "there's no telling whether it has a writer")
  :may_come_back           => (3, "the piece that overrules its label may not outlast a power cut")
  :part_missing(why)       => (3, why.message)
  :not_taken_over          => (0, "no later piece in these folders has taken over from it")
}

pub type Decision = nothing_to_cut | cut_to(length: Size) | leave(Doubt)

// What came of reading all of a run's main version.
type Reading = whole(Scanner) | stopped(Unreadable)

// What's known of one run, whose pieces are being decided on.
pub type Inquiry {
  pub readonly run: read Run,
  pub readonly versions: Versions,
  pub readonly is_all_listed: Bool,  // every folder that was named could be listed
  reading: Reading? = none,          // it's put off until a decision needs it
}

// Fails if nothing in the run can be cut.
pub fn Inquiry.open(run: Run, is_all_listed: Bool) -> Inquiry fails Doubt {
  claim if succeeds { result.reading is none }

  versions = Versions.of(run)
  versions.check(forever) catch e { fail Doubt.versions_unsettled(e) }
  Inquiry { run, versions, is_all_listed }
}

// Decides on one file of the run's piece at `index`. The piece's trusted length is none if a read
// error kept it from being worked out.
pub fn Inquiry.decide(
  edit self,
  index: Size,
  file: PieceFile,
  trusted_length: Size?,
  writer: WriterState,
) -> Decision {
  // It never cuts a copy of labels, or to another length, or in spite of a doubt.
  claim if result is :cut_to(length) {
    file.made_before is none
      and trusted_length == length
      and last Inquiry.doubt_about(_, index, length, writer) returned none
  }

  if file.made_before is not none { return :nothing_to_cut }
  length = trusted_length else return :leave(:pages_unread)
  if file.size <= length { return :nothing_to_cut }
  if @doubt_about(index, length, writer) is some(doubt) { :leave(doubt) } else { :cut_to(length) }
}

// Whether the run went on in a later piece, which starts no further than `offset` and was added to.
spec fn has_gone_on(run: Run, index: Size, offset: Int) -> Bool {
  any later in run.pieces[index + 1..] {
    later.label is some(next)
      and next.start <= offset
      and (next.is_last
        or next.length > first_page_at
        or later.files.any(file => file.size > first_page_at))
  }
}

// Why this piece shouldn't be cut to its trusted length, if there's any reason.
fn Inquiry.doubt_about(edit self, index: Size, length: Size, writer: WriterState) -> Doubt? {
  require index < @run.pieces.size
  spec piece = old @run.pieces[index]
  spec end = old @versions.trusted_ends[index]

  // Nothing is cut until a piece that a power cut can't take has carried the run on without it.
  // Until then, a label in a folder that wasn't given may cover those pages.
  claim if result is none {
    has_gone_on(old @run, index, if piece.label is none { Int.max_value() } else { end })
  }

  // Pages aren't cut from under a writer, even one that knows nothing of the later piece.
  claim if result is none { writer is not :at_work }
  claim if result is none and piece.label is some(label) and end < label.end {
    writer is not :without_folder
  }

  // A piece isn't cut because a label couldn't be read, or emptied because both are damaged.
  claim if result is none {
    every file in piece.files { file.flaw is not some(:unread(_) | :partly_read(_)) }
  }

  claim if result is none and piece.label is none {
    every file in piece.files { file.flaw is none }
  }

  // Overruled pages are cut only if the whole run reads back without them.
  claim if result is none and piece.label is some(label) and end < label.end {
    @reading is some(:whole(_))
      and ((old @reading) is some(:whole(_)) or read_all_of(old @versions.main) returned :whole(_))
  }

  found = @run.pieces[index]
  trusted_end = @versions.trusted_ends[index]
  is_overruled = found.label is some(label) and trusted_end < label.end
  if earlier_builds.is_contradicted(found, trusted_end, length) { return :contradicted }
  if writer is :at_work or (writer is :without_folder and is_overruled) { return :in_use }
  if is_superseded(@run, index, trusted_end) {
    if not is_overruled { return none }

    // Overruled pages were flushed, so they may be the only intact copy of acknowledged lines.
    return @unless_part_is_missing((edit stored) => {
      has_own_lines = earlier_builds.has_own_lines(found, trusted_end, edit stored) catch e {
        return :not_compared(e)
      }

      if has_own_lines { :contradicted } else { none }
    })
  }

  // The rest only says why it's left.
  if writer is :alive | :without_folder { return :in_use }
  if found.may_hide_label() { return :damaged_label }
  if not @is_all_listed { return :partly_unseen }
  if writer is :unknown { return :may_be_in_use }
  is_followed = @run.pieces[index + 1..].any(later => later.label?.start == trusted_end)
  if is_overruled and is_followed { return :may_come_back }
  @unless_part_is_missing((edit _stored) => :not_taken_over)
}

// Returns what `ask` does, if all of the run reads back. It reads the run only the first time.
fn Inquiry.unless_part_is_missing(edit self, ask: fn(edit Scanner) -> Doubt?) -> Doubt? {
  var reading = @reading.take() else read_all_of(@versions.main)
  doubt: Doubt? = match edit reading {
    :whole(stored) => ask(edit stored)
    :stopped(why) => :part_missing(why)
  }

  @reading = reading
  doubt
}

fn read_all_of(main: Version) -> Reading {
  for found in main.pieces {
    for file in found.files {
      if file.flaw is some(flaw) { return :stopped(Unreadable { message: "{flaw}" }) }
    }
  }

  var scanner = Scanner.new(main, forever, is_strict: true) catch e { return :stopped(e) }
  _ = scanner.skip_lines(Int.max_value()) catch e { return :stopped(e) }
  :whole(scanner)
}

// Whether a later piece has settled for good that this one goes no further than it seems to.
fn is_superseded(run: Run, index: Size, trusted_end: Size) -> Bool {
  found = run.pieces[index]
  if not found.is_label_known() { return false }
  run.pieces[index + 1..].any(later => {
    later.label is some(next)
      and is_durable(later, next)
      and (found.label is none or next.start <= trusted_end)
  })
}

// A piece may read back though making it failed. It's only added to once that has succeeded.
fn is_durable(found: Found, label: Label) -> Bool {
  found.longest_size() > first_page_at or label.length > first_page_at or label.is_last
}
