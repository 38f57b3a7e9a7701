// Compares resent lines with the ones that a resumed run holds.
import tasks
import ./backlog { Batch }
import ./history { History }
import ./scanner { Scanner }

// Why a resent line can't be taken for the stored one.
pub type Cause = differs | unreadable

// `at` is where that line begins in its batch.
pub data Mismatch { at: Size, cause: Cause }

pub data Canceled {}

// The batch's start is its offset in the run. No other folder can help with a read that fails, so
// that's only waited out.
pub fn find_mismatch(batch: Batch, edit stored: Scanner, patience: Duration) -> Mismatch?
    fails Canceled {
  var errors = History.new(1, patience)
  loop {
    is_same = stored.matches(batch.start, batch.bytes.value) catch e {
      if tasks.is_canceled() { fail Canceled {} }
      :wait(pause) = errors.note_failure(:other, Clock.monotonic()) else {
        Log.line("sweeps: {e.message}")
        return Mismatch { at: line_start(batch, stored.position), cause: :unreadable }
      }

      Log.line("sweeps: {e.message}; waiting {pause} to read it again")
      if tasks.sleep(pause) is not :woke { fail Canceled {} }
      continue
    }

    if is_same { return none }
    return Mismatch { at: line_start(batch, stored.position), cause: :differs }
  }
}

// Where in the batch the line begins that has this offset of the run.
fn line_start(batch: Batch, offset: Size) -> Size {
  if batch.bytes[..offset - batch.start].find_last('\n') is some(end) { end + 1 } else { 0 }
}
