// The trim command. It finds out about writers and makes the cuts, and doubt.stet decides on each.
import io
import ./blocks { Label, PieceId }
import ./cut
import ./doubt { Doubt, Inquiry, WriterState }
import ./replay
import ./run_lock
import ./survey { Found, PieceFile, Run }
import ./versions { Versions }

// A piece's label, and what was known of its writer just after that was read.
data Sighting { label: Label?, writer: WriterState }

type Trimmer {
  sightings: Map<PieceId, Sighting>,
  is_all_listed: Bool,
  freed: Int = 0,
  has_failed: Bool = false,
}

// Returns the exit code.
pub fn run(folders: [Path]) -> u8 {
  claim never uses files except [files.read, cut.shorten]
  claim never uses cut.shorten except [Trimmer.trim_piece]

  // A writer that's gone may have stored more just before it went, so the cuts go by a second look.
  (sightings, earlier_errors) = look_for_writers(folders)
  found = survey.of(folders)
  var trimmer = Trimmer { sightings, is_all_listed: found.folder_errors.is_empty() }
  var named = Set<Text>()
  for error in earlier_errors + found.read_errors() {
    if named.add("{error}") { trimmer.complain(error) }
  }

  for stored in found.runs { trimmer.trim_run(stored) }

  io.write_stdout("freed {trimmer.freed} bytes\n") catch e { return io.report(3, "sweeps: {e}") }
  if trimmer.has_failed { 3 } else { 0 }
}

// Also returns the errors that it met.
fn look_for_writers(folders: [Path]) -> (Map<PieceId, Sighting>, List<LogLine>) {
  var sightings = Map<PieceId, Sighting>()
  seen = survey.of(folders)
  for stored in seen.runs {
    by_locks = writer_by_locks(stored, folders) catch _ { WriterState.unknown }
    for found in stored.pieces {
      writer: WriterState = (if is_open(found) { :at_work } else { by_locks }) catch _ {
        if by_locks is :gone { :unknown } else { by_locks }
      }

      sightings[found.id] = Sighting { label: found.label, writer }
    }
  }

  (sightings, seen.read_errors())
}

fn writer_by_locks(stored: Run, folders: [Path]) -> WriterState {
  if not run_lock.is_held(stored.id, folders) { return :gone }
  files = stored.pieces.flat_map(found => found.files)
  if files.all(file => run_lock.is_held(stored.id, [file.folder])) {
    :alive
  } else {
    :without_folder
  }
}

// A writer may have no lock here, as when the file is a hard link to its piece.
fn is_open(found: Found) -> Bool {
  found.files.any(file => io.is_open_for_writing(file.path) == true)
}

// A label that has changed between the two looks may have been seen by a writer that came since.
fn Trimmer.writer_of(self, found: Found) -> WriterState {
  earlier = @sightings.get(found.id) else return :at_work
  if earlier.writer is :gone and earlier.label != found.label { :unknown } else { earlier.writer }
}

fn Trimmer.trim_run(edit self, stored: Run) {
  claim before Trimmer.trim_piece(_, checked, _) {
    Versions.check(checked.versions, _) returned _
      and identical(checked.run, stored)
      and checked.is_all_listed == old @is_all_listed
  }

  var inquiry = Inquiry.open(stored, @is_all_listed) catch reason {
    @leave("run {stored.id.name()}", reason)
    return
  }

  for index in 0..stored.pieces.size { @trim_piece(edit inquiry, index) }
}

fn Trimmer.trim_piece(edit self, edit inquiry: Inquiry, index: Size) {
  spec piece = old inquiry.run.pieces[index]
  spec end = old inquiry.versions.trusted_ends[index]

  // It cuts only this piece's own files, to its trusted length, and never in spite of a doubt.
  claim before cut.shorten(path, _, length, _) {
    replay.trusted_length_of(piece, end) returned some(length)
      and last Inquiry.doubt_about(asked, index, length, writer) returned none
      and identical(asked.run, old inquiry.run)
      and identical(asked.versions, old inquiry.versions)
      and asked.is_all_listed == old inquiry.is_all_listed
      and writer == (old self).writer_of(piece)
      and piece.files.any(file => file.path == path and file.made_before is none)
  }

  found = inquiry.run.pieces[index]
  trusted_length = replay.trusted_length_of(found, inquiry.versions.trusted_ends[index])
  for file in found.files {
    match inquiry.decide(index, file, trusted_length, @writer_of(found)) {
      :nothing_to_cut => {}
      :cut_to(length) => @cut(file, length) catch e { @complain("can't cut {e}") }
      :leave(reason) => @leave("{file.path.display()}", reason)
    }
  }
}

fn Trimmer.cut(edit self, file: PieceFile, length: Size) {
  // Only a label could show that a link leads to a piece.
  if file.label is none and io.stat_no_follow(file.path)?.kind != :file { return }
  cut.shorten(file.path, file.size, length, edit @freed)
}

fn Trimmer.leave(edit self, subject: LogLine, reason: Doubt) {
  (exit_code, message) = doubt.exit_code_and_message(reason)
  Log.line("sweeps: {subject} is left as it is: {message}")
  if exit_code != 0 { @has_failed = true }
}

fn Trimmer.complain(edit self, message: LogLine) {
  Log.line("sweeps: {message}")
  @has_failed = true
}
