// A resume that goes without one of a run's folders carries on from what it can see, so the run's
// pieces may branch. This picks the version that reads back, and checks that it has every line that
// another may have acknowledged.
//
// A piece has two ends, which are the same unless its run branches:
// - To read lines, go through `main`, where `Version.read_end` says how far each piece reads back.
// - To report on a file or cut it, use `trusted_ends`, which also covers lines that may have been
//   acknowledged in another version.
import ./blocks { Label, PieceId }
import ./earlier_builds
import ./scanner { Scanner, Span, Unreadable }
import ./survey { Found, Run }
import ./version { Version }

pub type Versions {
  pub readonly main: Version,
  pub readonly trusted_ends: List<Size>,  // an offset in the stream for each of the run's pieces
  pub readonly asides: Set<PieceId>,  // those that aren't in `main`, or are trusted further than it
  branches: List<Branch>,
}

// What's trusted of a piece and doesn't read back from it: this span, from `from` on.
data Branch { span: Span, from: Size }

// Only a later piece can say that this one's last batch wasn't acknowledged, and not if it's from a
// resume that began with this one or skipped it.
spec fn may_overrule(run: Run, later: Size, earlier: Size) -> Bool {
  earlier < later < run.pieces.size
    and run.pieces[later].label is some(next)
    and not (next.stint.follows <= run.pieces[earlier].id.number < next.stint.first)
}

pub fn Versions.of(run: Run) -> Versions {
  claim result.trusted_ends.size == run.pieces.size

  // Lines that may have been acknowledged stay trusted, even if a resume never saw them.
  claim every index, found in run.pieces {
    found.label is none
      or result.trusted_ends[index] >= found.acknowledged_end()
      or any later in 0..run.pieces.size { may_overrule(run, later, index) }
  }

  own_ends = own_ends_of(run)
  read_ends = main_read_ends(run, own_ends)
  var trusted_ends: List<Size> =
    List.filled_by(run.pieces.size, index => max(own_ends[index] else 0, read_ends[index] else 0))

  // A piece is also trusted as far as any other carries on from it.
  for index, found in run.pieces {
    (some(label), some(parent)) = (found.label, parent_of(run, index)) else continue
    earlier = run.pieces[parent].label else panic("a parent has a label")
    trusted_ends[parent] = max(trusted_ends[parent], min(earlier.end, label.start))
  }

  var main = Version { run: run.id, pieces: [] }, asides = Set<PieceId>(), branches = List<Branch>()
  for index, found in run.pieces {
    if found.label is none or read_ends[index] is not none { main.pieces.push(found) }
    label = found.label else continue
    (from, limit) = (read_ends[index] else label.start, trusted_ends[index])
    if read_ends[index] != limit { _ = asides.add(found.id) }
    if from < limit {
      branches.push(Branch { span: Span { found, label, limit }, from })
    }
  }

  Versions { main, trusted_ends, asides, branches }
}

// For each writer's last piece, how far it may have been acknowledged. The others end where that
// writer began its next, but a resume says only how much of a piece it saw.
fn own_ends_of(run: Run) -> List<Size?> {
  claim result.size == run.pieces.size
  claim every index, found in run.pieces {
    found.label is none
      or result[index] == found.acknowledged_end()
      or any later in 0..run.pieces.size { may_overrule(run, later, index) }
  }

  var ends: List<Size?> = run.pieces.map(found => found.label.map(_ => found.acknowledged_end()))
  for index, found in run.pieces {
    (some(label), some(parent)) = (found.label, parent_of(run, index)) else continue
    if run.pieces[parent].id.number != label.stint.follows { ends[parent] = none }
  }

  ends
}

// How far each piece of the main version reads back. That version ends in the piece that may have
// been acknowledged furthest, or in the latest of those.
fn main_read_ends(run: Run, own_ends: [Size?]) -> List<Size?> {
  var read_ends: List<Size?> = List.filled(run.pieces.size, none)
  furthest = own_ends.filter_map(end => end).max() else return read_ends
  var next = own_ends.find_last_where(end => end == furthest), next_start: Size? = none
  while next is some(index) and run.pieces[index].label is some(label) {
    read_ends[index] = min(label.end, next_start else label.end)
    (next, next_start) = (parent_of(run, index), label.start)
  }

  read_ends
}

// The piece that this one carries on from: its writer's last, or the last that its writer found.
// Say that a second writer resumed a run without the spare:
//
//   piece  folder  bytes     stint.first  stint.follows  parent
//   1      disk    0 to 10   1            0              none
//   2      spare   10 to 20  1            0              1
//   50     disk    10 to 30  50           1              1, since 2 is between 1 and 50
//   51     disk    30 to 40  50           1              50
//
// The main version is then 1, 50 and 51. Piece 2 is an aside, and is still trusted up to byte 20.
fn parent_of(run: Run, index: Size) -> Size? {
  stint = (try run.pieces[index].label).stint
  run.pieces[..index].find_last_where(found => {
    found.label is not none and not (stint.follows < found.id.number < stint.first)
  })
}

// Fails unless the main version fits together, and has every line that may have been
// acknowledged. It reads no page of a run that has only the one version, unless an earlier build's
// piece is in several files.
pub fn Versions.check(self, time_limit: Duration) fails Unreadable {
  check_joins(@main)
  namesakes = earlier_builds.namesakes(@main)
  if @branches.is_empty() and namesakes.is_empty() { return }

  var stored = Scanner.new(@main, time_limit, is_strict: true)
  for branch in @branches {
    if not stored.includes(branch.span, branch.from) { fail two_versions(branch.span.found) }
  }

  for span in namesakes {
    if earlier_builds.is_another_piece(span, edit stored) { fail two_versions(span.found) }
  }
}

// If the piece before a resumed writer's is in a folder that wasn't given, other lines that it
// overruled may happen to fill its place, and leave no gap. Here the first writer's line
// was overruled, and a second writer stored another of the same length:
//
//   piece  folder  bytes   stint.first  stint.start  stint.author
//   1      disk    0 to 2  1            0            0
//   2      spare   0 to 0  1            0            0
//   50     spare   0 to 2  50           0            0
//   51     disk    2 to 4  50           0            0
//
// Without the spare, 51 seems to carry on from 1. But its writer would then have found 2 bytes that
// writer 1 had stored, and its stint says that it found none.
fn check_joins(main: Version) {
  var writer: Size = 0, author: Size = 0, end: Size = 0
  for index, found in main.pieces {
    label = found.label else continue
    is_join = label.stint.first > writer and label.start == end
    if is_join and (label.stint.start, label.stint.author) != (end, author) {
      fail Unreadable { message: "run {main.run.name()} is missing a piece before byte {end}" }
    }

    (writer, end) = (label.stint.first, main.read_end(index, label))
    if end > label.start { author = writer }
  }
}

fn two_versions(found: Found) -> Unreadable {
  path = found.files[0].path.display()
  Unreadable {
    message: "run {found.id.run.name()} has two versions, and the one in {path} is left out",
  }
}
