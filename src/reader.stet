// The read and report commands.
import io
import system
import ./replay { Event }
import ./survey { Found, Run }
import ./sweeps { Sweep, Tracker }
import ./versions { Versions }

pub type View = all_lines | complete_sweeps | report

// From best to worst.
table Verdict | exit_code: u8 {
  whole       | 0
  incomplete  | 1
  damaged     | 3
}

type Reader {
  view: View,
  tracker: Tracker = Tracker.new(),
  verdict: Verdict = :whole,
  held: List<u8> = [],    // the open sweep's lines, if only complete sweeps are printed
  output: List<u8> = [],  // what's ready to be printed
}
  // Nothing that's found later makes up for a problem.
  claim every method { Int(@verdict) >= Int(old @verdict) and @view == old @view }

// Prints what's stored, and logs what's wrong with it. Returns the exit code.
pub fn run(folders: [Path], view: View) -> u8 {
  found = survey.of(folders)
  var reader = Reader { view }
  for problem in found.problems() { reader.complain(:damaged, problem) }
  {
    reader.print()
    for stored in found.runs { reader.read_run(stored) }
  } catch e {
    return io.report(3, "sweeps: {e}")
  }

  reader.verdict.exit_code
}

fn Reader.read_run(edit self, stored: Run) {
  // The next run can't complete a sweep of this one's.
  claim if succeeds { @tracker.open is none }

  name = stored.id.name()
  lines_before = @tracker.line_number
  @report("run {name}")
  versions = Versions.of(stored)
  _ = replay.replay(versions.main, event => {
    if not (event is :piece(found, _) and versions.asides.has(found.id)) { @show(event, name) }
  })

  if @view is :report {
    for index, found in stored.pieces {
      if versions.asides.has(found.id) { @report_aside(found, versions.trusted_ends[index], name) }
    }
  }

  @cut_sweep()
  versions.check(forever) catch e { @complain(:damaged, e.message) }
  if versions.main.last_label()?.is_last != true {
    reasons: LogLine = "it's still going, it was cut short, or its last piece is in another folder"
    @complain(:incomplete, "run {name} has no end: {reasons}")
  }

  @report("  lines stored: {@tracker.line_number - lines_before}")
  @print()
}

fn Reader.report_aside(edit self, found: Found, trusted_end: Size, run_name: Str) {
  match replay.trusted_length_of(found, trusted_end) {
    some(length) => @show(:piece(found, length), run_name)
    none => @complain(:damaged, "{found.id.file_name()} can't be read")
  }
}

fn Reader.show(edit self, event: Event, run_name: Str) {
  // A plain `read` prints the lines that it's given, and nothing else.
  claim if succeeds and @view is :all_lines {
    @output.is_empty()
      and io.printed() == old @output + if event is :lines(lines) { lines } else { [] }
  }

  // No sweep spans a gap, and a gap always shows in the exit code.
  claim if event is :gap(_) { @tracker.open is none and @verdict is :damaged }

  match event {
    :lines(lines) => @add_lines(lines)
    :gap(gap) => {
      @cut_sweep()
      @complain(:damaged, "run {run_name}: bytes {gap.from} to {gap.to} are missing")
    }
    :piece(found, trusted_length) => {
      for file in found.files {
        invariant @view is :report or @output == old @output

        trusted = min(trusted_length, file.size)
        @report("  {shown(file.path)}: {trusted} of {file.size} bytes trusted")
      }
    }
  }

  @print()
}

// A plain path has no quotes, though a resumed writer's numbers make it longer than a log's word.
fn shown(path: Path) -> LogLine {
  text = path.display()
  is_plain = text.bytes.all(byte => byte.is_letter() or byte.is_digit() or "-_.:/".has(byte))
  if is_plain { system.unquoted_line(text) } else { "{text}" }
}

fn Reader.add_lines(edit self, lines: [u8]) {
  claim if @view is :all_lines { @output == old @output + lines }

  if @view is :all_lines { @output.extend(lines) }
  var rest = lines
  while rest.find('\n') is some(end) {
    line = rest[..end + 1]
    rest = rest[end + 1..]
    if @tracker.add(sweeps.classify(line)) is some(sweep) {
      if @view is :complete_sweeps and sweep.is_complete() {
        @output.extend(@held)
        @output.extend(line)
      }

      @close_sweep(sweep)
    }

    if @view is :complete_sweeps and @tracker.open?.name is not none { @held.extend(line) }
  }
}

fn Reader.cut_sweep(edit self) {
  claim @tracker.open is none and (@view is :report or @output == old @output)
  claim if (old @tracker).open is not none { @verdict is not :whole }

  if @tracker.cut() is some(sweep) { @close_sweep(sweep) }
}

fn Reader.close_sweep(edit self, sweep: Sweep) {
  claim @view is :report or @output == old @output
  claim identical(@tracker, old @tracker)

  // An incomplete sweep always shows in the exit code.
  claim if sweep.name is none or not sweep.has_end { @verdict is not :whole }

  @held.clear()
  if sweep.is_complete() {
    @report("  {describe(sweep)}")
  } else {
    @complain(:incomplete, describe(sweep))
  }
}

fn describe(sweep: Sweep) -> LogLine {
  subject: LogLine = if sweep.name is some(name) { "sweep {name}" } else { "a sweep" }
  count = system.unquoted_line(sweep.measurements.with_noun("measurement", "measurements"))
  "{subject} (lines {sweep.first_line} to {sweep.last_line}, {count}) is {sweep.state()}"
}

fn Reader.print(edit self) {
  if not @output.is_empty() { io.write_stdout(@output) }
  @output.clear()
}

fn Reader.report(edit self, line: LogLine) {
  if @view is :report { @output.extend("{line}\n") }
}

fn Reader.complain(edit self, problem: Verdict, message: LogLine) {
  if @view is :report { @report("! {message}") } else { Log.line("sweeps: {message}") }
  if Int(problem) > Int(@verdict) { @verdict = problem }
}
