// Decides whether what's past a piece's trusted length can go. A reader that trusts too little can
// be run again, but a cut is for good.
import ./blocks { Label, first_page_at }
import ./survey { Found, Run }

pub table Doubt  | message: LogLine {
  not_superseded | "no later piece has taken over from it"
  damaged_label  | "its labels can't all be read"
}

// Why this piece shouldn't be cut to its trusted length, if there's a reason.
pub fn about(run: Run, index: Size) -> Doubt? {
  found = run.pieces[index]
  if found.label is none and found.files.any(file => file.fault is not none) {
    return :damaged_label
  }

  if is_superseded(run, index) { none } else { :not_superseded }
}

// Whether a later piece has settled for good that this one goes no further than it seems to.
fn is_superseded(run: Run, index: Size) -> Bool {
  own = run.pieces[index].label
  run.pieces[index + 1..].any(later => {
    later.label is some(next)
      and is_durable(later, next)
      and (own is not some(label) or next.start <= run.limit_of(index, label))
  })
}

// A piece may read back though making it failed. It's only added to once that has succeeded.
fn is_durable(found: Found, label: Label) -> Bool {
  found.longest_size() > first_page_at or label.length > first_page_at or label.is_last
}
