import system { Disk, FakeDisk, FakeLog, FakeStdout }
import ./blocks { Stint, first_page_at }
import ./samples { add_piece, back_up, id_of }

with Fs, Disk, FileInfo, FileControl = FakeDisk.new()
with Log = FakeLog.new(), Stdout = FakeStdout.new()

const id = id_of(1)
const label = Label { id, start: 0, end: 0, length: first_page_at, is_last: false }

test "a writer counts as gone only if the first look saw the piece as it is now" {
  sightings = Map.of_pairs([(id, Sighting { label, writer: :gone })])
  trimmer = Trimmer { sightings, is_all_listed: true }
  found = Found { id, label, files: [] }
  expect trimmer.writer_of(found) == :gone
  expect trimmer.writer_of(Found { ..found, label: each(none, Label { ..label, end: 2 }) })
    == :unknown
  expect trimmer.writer_of(Found { ..found, id: id_of(2) }) == :at_work
}

test "whichever read fails, trim names the error and exits with 3" {
  // The second piece overrules the first, and a resume that saw neither stored the same lines.
  lines = "1\n".repeat(3000)
  for (number, first) in [(1, 1), (2, 1), (3, 3)] {
    _ = add_piece(Size(number), 0, [lines], Stint { first: Size(first) })
    back_up(Size(number))
  }

  good_calls = each(0..250)
  Disk.failing_calls = [good_calls]
  code = run(["a", "b"])
  if Disk.read_at.calls.any(call => call.result is some(:failed(_))) {
    expect code == 3 and Log.lines.any(line => line.contains("reported an error"))
  }

  // The last of these runs makes too few calls to meet its failure.
  if good_calls == 249 { expect code == 0 and not Disk.failing_calls.is_empty() }
}
