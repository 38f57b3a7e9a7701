// Keeps one run's batches in a chain of pieces.
import ./backlog { Batch }
import ./blocks { PieceId, RunId }
import ./piece { Piece }

pub type Store { folders: List<Path>, run: RunId, pieces_tried: Size = 0, current: Piece? = none }

// Fails if a folder isn't there, so that a mistyped spare is found now and not in an emergency. A
// folder on a failing disk doesn't keep the writer from starting.
pub fn Store.open(folders: [Path]) -> Store {
  // A run sorts after those before it, even if the clock has been set back.
  var started: Size = max(Clock.now().ms(), 0)
  for folder in folders {
    ids = piece.ids_in(folder) catch e {
      if e.reason is :missing | :not_folder { fail e }
      Log.line("sweeps: {e}")
      continue
    }

    for id in ids {
      if Size.of(id.run.started + 1) is some(later) { started = max(started, later) }
    }
  }

  Store { folders: copy folders, run: RunId { started, tag: u32(Random.below(1 << 32)) } }
}

// Returns once the batch is durable.
pub fn Store.put(edit self, batch: Batch, is_last: Bool) {
  target = @current.take() else @fresh_piece(batch.start)
  @current = target.append(batch, is_last)
}

fn Store.fresh_piece(edit self, start: Size) -> Piece {
  @pieces_tried += 1
  Piece.create(@folders[0], PieceId { run: @run, number: @pieces_tried }, start)
}
