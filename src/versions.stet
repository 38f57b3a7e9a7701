// A resume that goes without one of a run's folders carries on from what it can see, so the run's
// pieces may branch. This picks the branch that reads back, and checks that it has every line that
// another may have acknowledged.
import ./blocks { Label, PieceId }
import ./scanner { Scanner, Span, Unreadable }
import ./survey { Found, Run }

// The main version has none of this span from `from` on, which may be its limit.
pub data Aside { span: Span, from: Size }

pub data Versions {
  main: Run,                    // the pieces that read back, and those with no label
  asides: Map<PieceId, Aside>,  // the others, and any that's trusted further than it reads back
  trusted_ends: List<Size>,     // how far into the stream each of the run's pieces is trusted
}

pub fn of(run: Run) -> Versions {
  parents = List.filled_by(run.pieces.size, index => parent_of(run, index))

  // A writer that left a piece says where it ends, by where it began the next. A resume says only
  // how much of it that one saw.
  var own_ends: List<Size?> = run.pieces.map(found => found.label.map(_ => acknowledged_end(found)))
  var trusted_ends: List<Size> = List.filled(run.pieces.size, 0)
  for index, found in run.pieces {
    (some(label), some(parent)) = (found.label, parents[index]) else continue
    earlier = run.pieces[parent].label else panic("a parent has a label")
    trusted_ends[parent] = max(trusted_ends[parent], min(earlier.end, label.start))
    if earlier.id.number != label.stint.follows { own_ends[parent] = none }
  }

  // The main version ends in the piece that may have been acknowledged furthest, or the latest.
  var last: Size? = none, furthest: Size = 0
  for index, own_end in own_ends {
    end = own_end else continue
    trusted_ends[index] = max(trusted_ends[index], end)
    if end >= furthest { (last, furthest) = (index, end) }
  }

  var limits: List<Size?> = List.filled(run.pieces.size, none)
  var next = last, next_start: Size? = none
  while next is some(index) and run.pieces[index].label is some(label) {
    limit = min(label.end, next_start else label.end)
    limits[index] = limit
    trusted_ends[index] = max(trusted_ends[index], limit)
    (next, next_start) = (parents[index], label.start)
  }

  var main = Run { id: run.id, pieces: [] }, asides = Map<PieceId, Aside>()
  for index, found in run.pieces {
    if found.label is none or limits[index] is not none { main.pieces.push(found) }
    if found.label is some(label) and limits[index] != trusted_ends[index] {
      span = Span { found, label, limit: trusted_ends[index] }
      asides[found.id] = Aside { span, from: limits[index] else label.start }
    }
  }

  Versions { main, asides, trusted_ends }
}

// The piece that this one carries on from: its writer's last, or the last that its writer found.
fn parent_of(run: Run, index: Size) -> Size? {
  stint = (try run.pieces[index].label).stint
  run.pieces[..index].find_last_where(found => {
    found.label is not none and not (stint.follows < found.id.number < stint.first)
  })
}

// How far the piece's lines may have been acknowledged, which takes both labels of one file.
pub fn acknowledged_end(found: Found) -> Size {
  found.files.map(file => file.older_end).max() else 0
}

// Whether an earlier build may have made this piece as it resumed the run. It didn't say which
// pieces it had seen, and may have used a number that's also used in a folder that it went without.
pub fn may_be_old_resume(label: Label) -> Bool { label.stint.first == 0 and label.id.number > 1 }

// Fails unless the main version has every line that may have been acknowledged. It reads no page of
// a run that has only the one version, unless an earlier build's piece is in several files.
pub fn Versions.check(self, time_limit: Duration) fails Unreadable {
  rivals = @asides.values().filter(aside => aside.from < aside.span.limit)
  namesakes = @namesakes()
  if rivals.is_empty() and namesakes.is_empty() { return }

  var stored = Scanner.new(@main, time_limit, is_strict: true)
  for rival in rivals {
    if not stored.includes(rival.span, rival.from) { fail two_versions(rival.span.found) }
  }

  // One that's damaged is taken for a backup.
  for span in namesakes {
    is_same = stored.includes(
      span, span.label.start,
    ) catch Unreadable { is_read_error: false, .. } {
      continue
    }

    if not is_same { fail two_versions(span.found) }
  }
}

// The files that may be either copies of a piece or other pieces with its name.
fn Versions.namesakes(self) -> List<Span> {
  var spans = List<Span>()
  for index, found in @main.pieces {
    label = found.label else continue
    if not may_be_old_resume(label) { continue }
    for file in found.files[1..] {
      own = file.label else continue
      limit = min(file.older_end, @main.limit_of(index, label))
      if file.made_before is none and own.start < limit {
        spans.push(Span {
          found: Found { id: found.id, label: own, files: [file] },
          label: own,
          limit,
        })
      }
    }
  }

  spans
}

fn two_versions(found: Found) -> Unreadable {
  path = found.files[0].path.display()
  Unreadable {
    message: "run {found.id.run.name()} has two versions, and the one in {path} is left out",
  }
}
