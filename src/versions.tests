// These are the examples in the comments on `parent_of` and `check_joins`.
import ./blocks { Stint, first_page_at }
import ./samples { id_of, run_id }
import ./survey { PieceFile }

const first_writer = Stint { first: 1 }

// A piece that has both of its labels.
fn piece(number: Size, start: Size, end: Size, stint: Stint) -> Found {
  id = id_of(number)
  label = Label { id, start, end, length: first_page_at, is_last: false, stint }
  Found { id, label, files: [PieceFile { id, folder: "a", path: "a/x", label, other_end: end }] }
}

test "a piece that a resume skipped is trusted, but doesn't read back" {
  second_writer = Stint { first: 50, follows: 1, start: 10, author: 1 }
  run = Run {
    id: run_id,
    pieces: [
      piece(1, 0, 10, first_writer),
      piece(2, 10, 20, first_writer),
      piece(50, 10, 30, second_writer),
      piece(51, 30, 40, second_writer),
    ],
  }

  expect List.filled_by(4, index => parent_of(run, index)) == [none, 0, 0, 2]
  versions = Versions.of(run)
  expect versions.main.pieces.map(found => found.id.number) == [1, 50, 51]
  expect versions.asides.keys() == [id_of(2)] and versions.trusted_ends == [10, 20, 30, 40]
}

test "a piece doesn't join overruled lines that its writer never found" {
  second_writer = Stint { first: 50, follows: 2 }
  (first, last) = (piece(1, 0, 2, first_writer), piece(51, 2, 4, second_writer))
  spare = [piece(2, 0, 0, first_writer), piece(50, 0, 2, second_writer)]
  expect check_joins(Version { run: run_id, pieces: [first, spare[0], spare[1], last] }) succeeds
  expect check_joins(Version { run: run_id, pieces: [first, last] }) fails Unreadable { .. }
}
