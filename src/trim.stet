// The trim command.
import io
import ./blocks { Label, PieceId }
import ./cut
import ./doubt { Doubt, WriterState }
import ./earlier_builds
import ./replay
import ./run_lock
import ./scanner { Scanner, Unreadable }
import ./survey { Found, PieceFile, Run }
import ./version { Version }
import ./versions { Versions }

// A piece's label, and what was known of its writer just after that was read.
data Sighting { label: Label?, writer: WriterState }

type Trimmer {
  sightings: Map<PieceId, Sighting>,
  is_all_listed: Bool,
  scanner: Scanner? = none,  // if it has read the current run through
  damage: LogLine? = none,   // what stopped it, if it has tried to
  freed: Int = 0,
  has_failed: Bool = false,
}

// Returns the exit code.
pub fn run(folders: [Path]) -> u8 {
  claim never uses files except [files.read, cut.shorten]
  claim never uses cut.shorten except [Trimmer.trim_piece]

  // A writer that's gone may have stored more just before it went, so the cuts go by a second look.
  (sightings, earlier_errors) = look_for_writers(folders)
  found = survey.of(folders)
  var trimmer = Trimmer { sightings, is_all_listed: found.folder_errors.is_empty() }
  var named = Set<Text>()
  for error in earlier_errors + found.read_errors() {
    if named.add("{error}") { trimmer.complain(error) }
  }

  for stored in found.runs { trimmer.trim_run(stored) }

  io.write_stdout("freed {trimmer.freed} bytes\n") catch e { return io.report(3, "sweeps: {e}") }
  if trimmer.has_failed { 3 } else { 0 }
}

// Also returns the errors that it met.
fn look_for_writers(folders: [Path]) -> (Map<PieceId, Sighting>, List<LogLine>) {
  var sightings = Map<PieceId, Sighting>()
  seen = survey.of(folders)
  for stored in seen.runs {
    by_locks = writer_by_locks(stored, folders) catch _ { WriterState.unknown }
    for found in stored.pieces {
      writer: WriterState = (if is_open(found) { :at_work } else { by_locks }) catch _ {
        if by_locks is :gone { :unknown } else { by_locks }
      }

      sightings[found.id] = Sighting { label: found.label, writer }
    }
  }

  (sightings, seen.read_errors())
}

fn writer_by_locks(stored: Run, folders: [Path]) -> WriterState {
  if not run_lock.is_held(stored.id, folders) { return :gone }
  files = stored.pieces.flat_map(found => found.files)
  if files.all(file => run_lock.is_held(stored.id, [file.folder])) {
    :alive
  } else {
    :without_folder
  }
}

// A writer may have no lock here, as when the file is a hard link to its piece.
fn is_open(found: Found) -> Bool {
  found.files.any(file => io.is_open_for_writing(file.path) == true)
}

// A label that has changed between the two looks may have been seen by a writer that came since.
fn Trimmer.writer_of(self, found: Found) -> WriterState {
  earlier = @sightings.get(found.id) else return :at_work
  if earlier.writer is :gone and earlier.label != found.label { :unknown } else { earlier.writer }
}

fn Trimmer.trim_run(edit self, stored: Run) {
  claim before Trimmer.trim_piece(_, _, checked, _) { Versions.check(checked, _) returned _ }

  (@scanner, @damage) = (none, none)
  versions = Versions.of(stored)
  versions.check(forever) catch e {
    @complain("run {stored.id.name()} is left as it is: {e.message}")
    return
  }

  for index in 0..stored.pieces.size { @trim_piece(stored, versions, index) }
}

fn Trimmer.trim_piece(edit self, stored: Run, versions: Versions, index: Size) {
  spec piece = stored.pieces[index]
  spec end = versions.trusted_ends[index]

  // It cuts only this piece's own files, to its trusted length, and never in spite of a doubt.
  claim before cut.shorten(path, _, length, _) {
    replay.trusted_length_of(piece, end) returned some(length)
      and last doubt.about(stored, index, end, length, writer, old @is_all_listed) returned none
      and writer == (old self).writer_of(piece)
      and last Trimmer.reason_to_keep(_, versions, piece, end) returned none
      and piece.files.any(file => file.path == path and file.made_before is none)
  }

  found = stored.pieces[index]
  limit = versions.trusted_ends[index]
  trusted_length = replay.trusted_length_of(found, limit)
  for file in found.files {
    if file.made_before is not none { continue }
    length = trusted_length else {
      @complain(left(file, "it can't be read"))
      continue
    }

    if file.size <= length { continue }
    match doubt.about(stored, index, limit, length, @writer_of(found), @is_all_listed) {
      none if @reason_to_keep(versions, found, limit) is some(why) => @complain(left(file, why))
      none => @cut(file, length) catch e { @complain("can't cut {e}") }
      some(:not_taken_over) if @missing_part(versions) is some(part) => @complain(left(file, part))
      some(reason) if reason.is_problem => @complain(left(file, reason.message))
      some(reason) => Log.line("sweeps: {left(file, reason.message)}")
    }
  }
}

// Overruled pages were flushed, so they may be the only intact copy of some acknowledged lines.
fn Trimmer.reason_to_keep(edit self, versions: Versions, found: Found, limit: Size) -> LogLine? {
  claim if result is none and found.label is some(label) and limit < label.end {
    Trimmer.missing_part(_, versions) returned none
  }

  label = try found.label
  if limit == label.end { return none }
  if @missing_part(versions) is some(part) { return part }

  edit scanner = @scanner else panic("the run was just read through")
  has_own_lines = earlier_builds.has_own_lines(found, limit, edit scanner) catch e {
    return e.message
  }

  if has_own_lines { Doubt.contradicted.message } else { none }
}

// What's wrong with the run, unless all of it reads back. It's read through only once.
fn Trimmer.missing_part(edit self, versions: Versions) -> LogLine? {
  if @scanner is none and @damage is none {
    @scanner = read_through(versions.main) catch e {
      @damage = e.message
      return @damage
    }
  }

  @damage
}

fn read_through(main: Version) -> Scanner {
  for found in main.pieces {
    for file in found.files {
      if file.flaw is some(flaw) { fail Unreadable { message: "{flaw}" } }
    }
  }

  var scanner = Scanner.new(main, forever, is_strict: true)
  _ = scanner.skip_lines(Int.max_value())
  scanner
}

fn Trimmer.cut(edit self, file: PieceFile, length: Size) {
  // Only a label could show that a link leads to a piece.
  if file.label is none and io.stat_no_follow(file.path)?.kind != :file { return }
  cut.shorten(file.path, file.size, length, edit @freed)
}

fn left(file: PieceFile, reason: LogLine) -> LogLine {
  "{file.path.display()} is left as it is: {reason}"
}

fn Trimmer.complain(edit self, message: LogLine) {
  Log.line("sweeps: {message}")
  @has_failed = true
}
