// The trim command.
import io
import ./cut
import ./doubt
import ./replay
import ./survey { PieceFile, Run }

type Trimmer { freed: Int = 0, has_failed: Bool = false }

// Returns the exit code.
pub fn run(folders: [Path]) -> u8 {
  found = survey.of(folders)
  var trimmer = Trimmer {}
  for fault in found.folder_faults { trimmer.complain(fault) }
  for stored in found.runs {
    for index in 0..stored.pieces.size { trimmer.trim_piece(stored, index) }
  }

  io.write_stdout("freed {trimmer.freed} bytes\n") catch e { return io.report(3, "sweeps: {e}") }
  if trimmer.has_failed { 3 } else { 0 }
}

fn Trimmer.trim_piece(edit self, stored: Run, index: Size) {
  trusted_length = replay.trusted_length_of(stored, index)
  for file in stored.pieces[index].files {
    if file.made_before is not none { continue }

    // A file that couldn't even be opened has no size.
    if file.size == 0 and file.fault is some(fault) { @complain(fault) }
    length = trusted_length else {
      @leave(file, "it can't be read")
      continue
    }

    if file.size <= length { continue }
    if doubt.about(stored, index) is some(reason) {
      @leave(file, reason.message)
    } else {
      @cut(file, length) catch e { @complain("can't cut {e}") }
    }
  }
}

fn Trimmer.cut(edit self, file: PieceFile, length: Size) {
  // Only a label could show that a link leads to a piece.
  if file.label is none and io.stat_no_follow(file.path)?.kind != :file { return }
  cut.shorten(file.path, file.size, length, edit @freed)
}

fn Trimmer.leave(edit self, file: PieceFile, reason: LogLine) {
  @complain("{file.path.display()} is left as it is: {reason}")
}

fn Trimmer.complain(edit self, message: LogLine) {
  Log.line("sweeps: {message}")
  @has_failed = true
}
