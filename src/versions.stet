// A resume that goes without one of a run's folders carries on from what it can see, so the run's
// pieces may branch. This picks the branch that reads back, and checks that it has every line that
// another may have acknowledged.
import ./blocks { Label, PieceId }
import ./scanner { Scanner, Span, Unreadable }
import ./survey { Found, Run }

// The main version has none of this span from `from` on, which may be its limit.
pub data Aside { span: Span, from: Size }

pub data Versions {
  main: Run,                    // the pieces that read back, and those with no label
  asides: Map<PieceId, Aside>,  // the others, and any that's trusted further than it reads back
  trusted_ends: List<Size>,     // how far into the stream each of the run's pieces is trusted
}

// Only a later piece can say that this one's last batch wasn't acknowledged, and not if it's from a
// resume that began with this one or skipped it.
spec fn may_overrule(run: Run, later: Size, earlier: Size) -> Bool {
  earlier < later < run.pieces.size
    and run.pieces[later].label is some(next)
    and not (next.stint.follows <= run.pieces[earlier].id.number < next.stint.first)
}

pub fn Versions.of(run: Run) -> Versions {
  claim result.trusted_ends.size == run.pieces.size

  // Lines that may have been acknowledged stay trusted, even if a resume never saw them.
  claim every index, found in run.pieces {
    found.label is none
      or result.trusted_ends[index] >= acknowledged_end(found)
      or any later in 0..run.pieces.size { may_overrule(run, later, index) }
  }

  own_ends = own_ends_of(run)
  limits = main_limits(run, own_ends)
  var trusted_ends: List<Size> =
    List.filled_by(run.pieces.size, index => max(own_ends[index] else 0, limits[index] else 0))

  // A piece is also trusted as far as any other carries on from it.
  for index, found in run.pieces {
    (some(label), some(parent)) = (found.label, parent_of(run, index)) else continue
    earlier = run.pieces[parent].label else panic("a parent has a label")
    trusted_ends[parent] = max(trusted_ends[parent], min(earlier.end, label.start))
  }

  var main = Run { id: run.id, pieces: [] }, asides = Map<PieceId, Aside>()
  for index, found in run.pieces {
    if found.label is none or limits[index] is not none { main.pieces.push(found) }
    if found.label is some(label) and limits[index] != trusted_ends[index] {
      span = Span { found, label, limit: trusted_ends[index] }
      asides[found.id] = Aside { span, from: limits[index] else label.start }
    }
  }

  Versions { main, asides, trusted_ends }
}

// For each writer's last piece, how far it may have been acknowledged. The others end where that
// writer began its next, but a resume says only how much of a piece it saw.
fn own_ends_of(run: Run) -> List<Size?> {
  claim result.size == run.pieces.size
  claim every index, found in run.pieces {
    found.label is none
      or result[index] == acknowledged_end(found)
      or any later in 0..run.pieces.size { may_overrule(run, later, index) }
  }

  var ends: List<Size?> = run.pieces.map(found => found.label.map(_ => acknowledged_end(found)))
  for index, found in run.pieces {
    (some(label), some(parent)) = (found.label, parent_of(run, index)) else continue
    if run.pieces[parent].id.number != label.stint.follows { ends[parent] = none }
  }

  ends
}

// How far each piece of the main version reads back. That version ends in the piece that may have
// been acknowledged furthest, or in the latest of those.
fn main_limits(run: Run, own_ends: [Size?]) -> List<Size?> {
  var limits: List<Size?> = List.filled(run.pieces.size, none)
  furthest = own_ends.filter_map(end => end).max() else return limits
  var next = own_ends.find_last_where(end => end == furthest), next_start: Size? = none
  while next is some(index) and run.pieces[index].label is some(label) {
    limits[index] = min(label.end, next_start else label.end)
    (next, next_start) = (parent_of(run, index), label.start)
  }

  limits
}

// The piece that this one carries on from: its writer's last, or the last that its writer found.
fn parent_of(run: Run, index: Size) -> Size? {
  stint = (try run.pieces[index].label).stint
  run.pieces[..index].find_last_where(found => {
    found.label is not none and not (stint.follows < found.id.number < stint.first)
  })
}

// How far the piece's lines may have been acknowledged, which takes both labels of one file.
pub fn acknowledged_end(found: Found) -> Size {
  found.files.map(file => file.older_end()).max() else 0
}

// Whether an earlier build may have made this piece as it resumed the run. It didn't say which
// pieces it had seen, and may have used a number that's also used in a folder that it went without.
pub fn may_be_old_resume(label: Label) -> Bool { label.stint.first == 0 and label.id.number > 1 }

// Fails unless the main version fits together, and has every line that may have been
// acknowledged. It reads no page of a run that has only the one version, unless an earlier build's
// piece is in several files.
pub fn Versions.check(self, time_limit: Duration) fails Unreadable {
  check_joins(@main)
  rivals = @asides.values().filter(aside => aside.from < aside.span.limit)
  namesakes = @namesakes()
  if rivals.is_empty() and namesakes.is_empty() { return }

  var stored = Scanner.new(@main, time_limit, is_strict: true)
  for rival in rivals {
    if not stored.includes(rival.span, rival.from) { fail two_versions(rival.span.found) }
  }

  // One that's damaged is taken for a backup.
  for span in namesakes {
    is_same = stored.includes(
      span, span.label.start,
    ) catch Unreadable { is_read_error: false, .. } {
      continue
    }

    if not is_same { fail two_versions(span.found) }
  }
}

// If the piece before a resumed writer's is in a folder that wasn't given, other lines that it
// overruled may happen to fill its place, and leave no gap.
fn check_joins(main: Run) {
  var writer: Size = 0, author: Size = 0, end: Size = 0
  for index, found in main.pieces {
    label = found.label else continue
    is_join = label.stint.first > writer and label.start == end
    if is_join and (label.stint.start, label.stint.author) != (end, author) {
      fail Unreadable { message: "run {main.id.name()} is missing a piece before byte {end}" }
    }

    (writer, end) = (label.stint.first, main.limit_of(index, label))
    if end > label.start { author = writer }
  }
}

// The files that may be either copies of a piece or other pieces with its name.
fn Versions.namesakes(self) -> List<Span> {
  var spans = List<Span>()
  for index, found in @main.pieces {
    label = found.label else continue
    if not may_be_old_resume(label) { continue }
    for file in found.files[1..] {
      own = file.label else continue
      limit = min(file.older_end(), @main.limit_of(index, label))
      if file.made_before is none and own.start < limit {
        spans.push(Span {
          found: Found { id: found.id, label: own, files: [file] },
          label: own,
          limit,
        })
      }
    }
  }

  spans
}

fn two_versions(found: Found) -> Unreadable {
  path = found.files[0].path.display()
  Unreadable {
    message: "run {found.id.run.name()} has two versions, and the one in {path} is left out",
  }
}
