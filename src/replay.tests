import system { Disk, FakeDisk }
import ./blocks { Page, Stint }
import ./piece
import ./samples { id_of, main_version }
import ./survey { Run }
import ./versions { Versions }

with Fs, Disk, FileInfo, FileControl = FakeDisk.new()

const id = id_of(1)

// A run of one piece, which has three pages of one line each. Its label covers the first two.
fn stored_run() -> Version {
  label = Label { id, start: 0, end: 4, length: 4 * block_size, is_last: false }
  var bytes = label.block() + label.block()
  for index, line in ["1\n", "2\n", "3\n"] {
    bytes.append(Page { offset: 2 * index, starts_line: true, bytes: line }.block(id.run))
  }

  Fs.files["a/{id.file_name()}"] = bytes
  main_version(["a"])
}

fn transcript(version: Version) -> Text {
  var text = ""
  _ = replay(version, event => {
    text.add(match event {
      :lines(lines) => lines.utf8_lossy()
      :gap(gap) => "gap {gap.from}-{gap.to}\n"
      :piece(_, trusted_length) => "trusted {trusted_length}\n"
    })
  })

  text
}

test "an intact page past the trusted length isn't used" {
  expect transcript(stored_run()) == "1\n2\ntrusted 16384\n"
}

test "a page that can't be read is a gap, and the next is still read" {
  run = stored_run()
  Disk.read_at.answer_next(:failed(:other))
  expect transcript(run) == "gap 0-2\n2\ntrusted 16384\n"
}

test "a piece that can't be opened any more is a gap" {
  run = stored_run()
  Disk.open.answer_next(:failed(:denied))
  expect transcript(run) == "trusted 0\ngap 0-4\n"
}

test "a copy of the labels outlasts a power cut, and stands in for the piece's own" {
  label = stored_run().last_label() else panic("it has one")
  piece.copy_labels("a", Label { ..label, end: 6, length: 5 * block_size }, 2)
  Disk.restart(each(0..5))
  if each(true, false) {
    edit bytes = Fs.files.get("a/{id.file_name()}") else panic("it was just made")
    bytes[..first_page_at].fill(0)
  }

  expect transcript(main_version(["a"])) == "1\n2\n3\ntrusted 20480\n"
}

test "a copy of the labels shows that its piece is missing" {
  io.make_folders("b")
  piece.copy_labels("b", stored_run().last_label() else panic("it has one"), 2)
  expect transcript(main_version(["b"])) == "trusted 8192\ngap 0-4\n"
}

// The same run, with a second piece that starts there.
fn run_carried_on_from(start: Size) -> Run {
  _ = stored_run()
  _ = piece.Piece.create("a", id_of(2), start, Stint {})
  survey.of(["a"]).runs[0]
}

test "a piece's trusted length is the one that a replay gives, wherever the next starts" {
  (start, length) = each((0, 8192), (2, 12_288), (4, 16_384), (6, 16_384))
  run = run_carried_on_from(Size(start))
  expect trusted_length_of(run.pieces[0], Versions.of(run).trusted_ends[0]) == length
  expect transcript(Versions.of(run).main).lines().first_where(line => line.starts_with("trusted"))
    == "trusted {length}"
}

test "an overruled piece that can't be opened has no known trusted length" {
  run = run_carried_on_from(2)
  Disk.open.answer_next(:failed(:denied))
  expect trusted_length_of(run.pieces[0], 2) is none
}
