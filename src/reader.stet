// The read command.
import io
import ./replay
import ./survey { Run }

// From best to worst.
table Verdict | exit_code: u8 {
  whole       | 0
  incomplete  | 1
  damaged     | 3
}

// Prints the stored lines, and logs what's wrong with them. Returns the exit code.
pub fn read(folders: [Path]) -> u8 {
  found = survey.of(folders)
  var verdict = Verdict.whole
  for fault in found.faults { complain(edit verdict, :damaged, fault) }
  for run in found.runs {
    read_run(run, edit verdict) catch e { return io.report(3, "sweeps: {e}") }
  }

  verdict.exit_code
}

fn read_run(run: Run, edit verdict: Verdict) {
  name = run.id.name()
  replay.replay(run, event => match event {
    :lines(lines) => io.write_stdout(lines)
    :gap(gap) => {
      complain(edit verdict, :damaged, "run {name}: bytes {gap.from} to {gap.to} are missing")
    }
  })

  if run.last_label()?.is_last != true {
    reasons: LogLine = "it's still going, it was cut short, or its last piece is in another folder"
    complain(edit verdict, :incomplete, "run {name} has no end: {reasons}")
  }
}

fn complain(edit verdict: Verdict, problem: Verdict, message: LogLine) {
  Log.line("sweeps: {message}")
  if Int(problem) > Int(verdict) { verdict = problem }
}
