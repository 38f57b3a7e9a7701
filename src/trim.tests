import system { Disk, FakeDisk, FakeLog, FakeStdout }
import ./backlog { Batch }
import ./blocks { RunId, Stint, first_page_at }
import ./faults { Faults }
import ./piece { Piece }

with Fs, Disk, FileInfo, FileControl = FakeDisk.new()
with Log = FakeLog.new(), Stdout = FakeStdout.new()

const id = PieceId { run: RunId { started: 1, tag: 2 }, number: 1 }
const label = Label { id, start: 0, end: 0, length: first_page_at, is_last: false }

test "a writer counts as gone only if the first look saw the piece as it is now" {
  sightings = Map.of_pairs([(id, Sighting { label, writer: :gone })])
  trimmer = Trimmer { sightings, is_all_listed: true }
  found = Found { id, label, files: [] }
  expect trimmer.writer_of(found) == :gone
  expect trimmer.writer_of(Found { ..found, label: each(none, Label { ..label, end: 2 }) })
    == :unknown
  expect trimmer.writer_of(Found { ..found, id: PieceId { ..id, number: 2 } }) == :at_work
}

// Makes a piece in a that holds these lines, with a backup in b.
fn add_piece(number: Size, start: Size, lines: Str, stint: Stint) {
  var faults = Faults.new([])
  name = PieceId { ..id, number }.file_name()
  batch = Batch { start, bytes: Frozen.of(copy lines.bytes) }
  _ = Piece.create("a", PieceId { ..id, number }, start, stint).append(batch, false, edit faults)
  io.copy_file("a/{name}", "b/{name}")
}

test "whichever read fails, trim names the error and exits with 3" {
  for folder in ["a", "b"] { io.make_folders("./{folder}") }

  // The second piece overrules the first, and a resume that saw neither stored the same lines.
  lines = "1\n".repeat(3000)
  add_piece(1, 0, lines, Stint { first: 1 })
  add_piece(2, 0, lines, Stint { first: 1 })
  add_piece(3, 0, lines, Stint { first: 3 })

  good_calls = each(0..250)
  Disk.failing_calls = [good_calls]
  code = run(["a", "b"])
  if Disk.read_at.calls.any(call => call.result is some(:failed(_))) {
    expect code == 3 and Log.lines.any(line => line.contains("reported an error"))
  }

  // The last of these runs makes too few calls to meet its failure.
  if good_calls == 249 { expect code == 0 and not Disk.failing_calls.is_empty() }
}
