// Pieces for the modules' own tests, made as a writer makes them.
import io
import ./backlog { Batch }
import ./blocks { Label, PieceId, RunId, Stint }
import ./faults { Faults }
import ./piece { Piece }
import ./survey
import ./version { Version }
import ./versions { Versions }

pub const run_id = RunId { started: 1, tag: 2 }

pub fn id_of(number: Size) -> PieceId { PieceId { run: run_id, number } }

pub fn path_of(folder: Str, number: Size) -> Text { "{folder}/{id_of(number).file_name()}" }

// Makes a piece in the folder a that holds these batches, and returns its label.
pub fn add_piece(
  number: Size,
  start: Size,
  batches: [Text],
  stint: Stint = Stint { first: 1 },
  run: RunId = run_id,
) -> Label {
  for folder in ["a", "b"] { io.make_folders("./{folder}") }
  var faults = Faults.new([])
  var made = Piece.create("a", PieceId { run, number }, start, stint)
  for text in batches {
    batch = Batch { start: made.label.end, bytes: Frozen.of(copy text.bytes) }
    made = made.append(batch, false, edit faults)
  }

  made.label
}

// Copies a piece from a to b.
pub fn back_up(number: Size) {
  name = id_of(number).file_name()
  io.copy_file("a/{name}", "b/{name}")
}

// What reads back of the first run in these folders.
pub fn main_version(folders: [Path]) -> Version { Versions.of(survey.of(folders).runs[0]).main }
