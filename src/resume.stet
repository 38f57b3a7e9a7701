// Takes over a run whose writer is gone, or says why it can't be.
import io
import ./blocks { Label, RunId, Stint }
import ./disk
import ./run_lock { RunLock }
import ./scanner { Scanner, Unreadable }
import ./survey { Found, PieceFile, Run }
import ./version { Version }
import ./versions { Versions }

// Pieces aren't numbered by a clock that has gone past this, in about the year 3000.
const latest_micros = 1 << 55
const longest_jump = 1 << 24

pub type Wanted = last | named(RunId)

pub Wanted is Shown {
  fn text(self) -> Text {
    if self is :named(run) { run.name() } else { "last" }
  }
}

pub Wanted is FromText {
  misfit = "must be a run's name, as `report` prints it, or last"

  fn read(text: Str) -> Wanted? {
    if text == "last" { :last } else { :named(try blocks.parse_run_name(text)) }
  }
}

pub data Refusal { exit_code: u8, message: LogLine }

// What a writer needs to carry a run on.
pub data Resumed {
  lock: RunLock,
  scanner: Scanner,  // it stands where the input begins
  lines_before: Size,
  stint: Stint,
  doubtful_labels: List<Label>,  // lines depend on these, and they aren't known to be durable
}

// The input is to begin with the run's line `after` + 1.
pub fn take_over(folders: [Path], wanted: Wanted, after: Size, time_limit: Duration) -> Resumed
    fails Refusal {
  // It takes no input and stores nothing, so a refusal costs nothing.
  claim never uses Stdin
  claim never uses files except [files.read, disk.lock_byte]

  // It looks at the run only once it's the run's only writer.
  claim before survey.of_run(_, id, _) {
    any RunLock.take_over(_, _, _) returned lock { lock?.run == id }
  }

  {
    id = find(wanted, survey.list_all(folders, time_limit))
    lock = RunLock.take_over(id, folders, time_limit)
      else fail Refusal { exit_code: 2, message: "run {id.name()} still has a writer" }

    // Only now has the run stopped changing.
    run = survey.of_run(folders, id, time_limit) else fail no_piece()
    versions = Versions.of(run)
    scanner = scanner_after(run, versions, after, time_limit)
    stint = Stint {
      first: first_number(highest_number(run), Clock.now()),
      follows: versions.main.last_label()?.id.number else 0,
      start: scanner.end(),
      author: scanner.spans.last()?.label.stint.first else 0,
    }

    Resumed {
      lock,
      scanner,
      lines_before: after,
      stint,
      doubtful_labels: doubtful_labels(run, versions.main, scanner),
    }
  } catch e {
    fail match e {
      Refusal(refusal) => refusal
      Unreadable(problem) => Refusal { exit_code: 3, message: problem.message }
      io.Error(error) => Refusal {
        exit_code: if error.reason is :missing | :not_folder { 2 } else { 3 },
        message: "{error}",
      }
    }
  }
}

fn find(wanted: Wanted, files: [PieceFile]) -> RunId {
  ids = files.map(file => file.id.run).filter(id => wanted is :last or wanted == :named(id))
  ids.max_by(id => (id.started, id.tag)) else fail no_piece()
}

fn no_piece() -> Refusal {
  Refusal { exit_code: 2, message: "there's no piece of that run in these folders" }
}

// Reads the whole run, to be sure that none of it is missing.
fn scanner_after(run: Run, versions: Versions, after: Size, time_limit: Duration) -> Scanner {
  for found in run.pieces {
    for file in found.files {
      if file.flaw is some(flaw) and may_hide_lines(versions, found, file) {
        fail Unreadable { message: "{flaw}" }
      }
    }
  }

  versions.check(time_limit)
  var scanner = Scanner.new(versions.main, time_limit)
  skipped = scanner.skip_lines(after)
  var rest = copy scanner
  _ = rest.skip_lines(Int.max_value())
  if skipped < after {
    fail Refusal {
      exit_code: 2,
      message: "--after is {after}, but run {run.id.name()} holds only {skipped}",
    }
  }

  scanner
}

// Whether a flawed file may have more of the run than the labels that were read say. A fresh piece
// would overrule those lines.
fn may_hide_lines(versions: Versions, found: Found, file: PieceFile) -> Bool {
  label = found.label else return true

  // Where the run branches, any label may decide which version reads back.
  if file.flaw?.is_read_error() == true and not versions.asides.is_empty() { return true }

  // Otherwise only the last piece can have more, and not if it ended the run.
  versions.main.last_label()?.id == found.id
    and not label.is_last
    and found.may_hide_pages(file, label)
}

// The run's last piece counts even if it has no lines, since it may be all that overrules another.
fn doubtful_labels(run: Run, main: Version, scanner: Scanner) -> List<Label> {
  var needed = scanner.spans.map(span => span.found)
  last = main.pieces.last_where(found => found.label is not none)
  if last is some(found) and needed.last()?.id != found.id { needed.push(found) }
  needed.filter(found => not has_durable_copy(run, found)).filter_map(found => found.label)
}

// A copy that reads back may itself have been lost by its flush. But the piece that it was made
// before is only begun once that flush has succeeded.
fn has_durable_copy(run: Run, piece: Found) -> Bool {
  piece.files.any(file => {
    file.made_before is some(number)
      and file.label == piece.label
      and file.has_both_labels()
      and run.pieces.any(found => found.id.number == number and found.label is not none)
  })
}

// A folder that wasn't given may have pieces that come after the highest here, and their numbers
// mustn't be used again. The time puts this writer's after them. If the clock has been set back, a
// random jump at least keeps clear of them.
fn first_number(highest: Size, now: Moment) -> Size {
  claim result > highest

  if highest < now.micros() < latest_micros { return now.micros() }
  highest + 1 + Random.below(longest_jump)
}

// No number is used twice, even one that only a copy of labels has in its name.
fn highest_number(run: Run) -> Size {
  run.pieces.flat_map(found => found.files.map(file => file.made_before else file.id.number)).max()
    else panic("a run has a file")
}
