// One version of a run, which is what a replay or a scanner goes through. versions.stet picks it.
import ./blocks { Label, RunId }
import ./survey { Found }

// Those of a run's pieces that carry on from each other, in order, and those that have no label.
pub data Version { run: RunId, pieces: List<Found> }

// How far into the stream a piece reads back. A label whose own flush failed may claim more than
// the writer did, so the start of the next piece overrules it. What's beyond this may still be
// trusted, so a cut goes by `Versions.trusted_ends`.
pub fn Version.read_end(self, index: Size, label: Label) -> Size {
  require index < @pieces.size
  spec successor = @pieces[index + 1..].first_where(found => found.label is not none)?.label
  claim result == min(label.end, successor?.start else label.end)

  for later in @pieces[index + 1..] {
    if later.label is some(next) { return min(label.end, next.start) }
  }

  label.end
}

pub fn Version.last_label(self) -> Label? {
  @pieces.last_where(found => found.label is not none)?.label
}
