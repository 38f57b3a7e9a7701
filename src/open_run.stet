// The run that a writer is adding to, and all that it knows of it. A writer that leaves its run for
// a new one replaces this whole.
import ./backlog { Batch }
import ./blocks { Label, PieceId, RunId, Stint }
import ./faults { Faults }
import ./piece { Piece }
import ./resume { Resumed }
import ./run_lock { RunLock }
import ./scanner { Scanner }

// How much of the run comes before the writer's input. It's negative if the run begins partway
// through that.
pub data Origin { bytes: Int = 0, lines: Int = 0 }

pub type OpenRun {
  pub readonly lock: RunLock,
  pub readonly origin: Origin,
  pub scanner: Scanner?,  // what a resumed run already held
  doubtful_labels: List<Label>,
  stint: Stint,
  last_number: Size,             // of the last piece that it tried
  pub readonly has_piece: Bool,  // the run is known to have one
  current: Piece? = none,
}
  claim if @current is some(open) {
    open.label.id == PieceId { run: @lock.run, number: @last_number }
  }

  // Nothing is stored in a resumed run until the labels that it depends on are durable.
  claim @current is none or @doubtful_labels.is_empty()

pub fn OpenRun.new(id: RunId, origin: Origin = Origin {}) -> OpenRun {
  OpenRun {
    lock: RunLock.new(id),
    origin,
    scanner: none,
    doubtful_labels: [],
    stint: Stint { first: 1 },
    last_number: 0,
    has_piece: false,
  }
}

pub fn OpenRun.resumed(take resumed: Resumed) -> OpenRun {
  Resumed { lock, scanner, lines_before, stint, doubtful_labels } = take resumed
  OpenRun {
    lock,
    origin: Origin { bytes: scanner.position, lines: lines_before },
    scanner,
    doubtful_labels,
    stint,
    last_number: stint.first - 1,
    has_piece: true,
  }
}

// Whether the next batch goes into a fresh piece.
pub fn OpenRun.needs_piece(self) -> Bool { @current is none }

// Whether the run holds lines that the input hasn't reached yet.
pub fn OpenRun.is_comparing(self) -> Bool {
  @scanner is some(stored) and stored.position < stored.end()
}

// A batch of the input, with its offset in the run's stream.
pub fn OpenRun.place(self, batch: Batch) -> Batch {
  Batch { ..batch, start: Size(@origin.bytes + batch.start) }
}

// Returns whether it hadn't locked that folder before.
pub fn OpenRun.lock_in(edit self, folder: Path) -> Bool { @lock.extend_to(folder) }

// Whether another writer has the run. One that has come and gone has left a piece with a later
// number.
pub fn OpenRun.has_rival_in(edit self, folder: Path) -> Bool {
  @lock.meets_rival_in(folder)
    or piece.ids_in(folder).any(id => id.run == @lock.run and id.number > @last_number)
}

// Adds a batch that has been placed. If it needs a fresh piece, it makes that in `folder`. After a
// failure it needs one.
pub fn OpenRun.append(edit self, folder: Path, batch: Batch, is_last: Bool, edit faults: Faults) {
  start = max(batch.start, @scanner?.end() else 0)
  target = @current.take() else @fresh_piece(folder, start, edit faults)
  @has_piece = true
  id = target.label.id
  trusted_length = target.label.length
  @current = target.append(batch, is_last, edit faults) catch e {
    Log.line("sweeps: only the first {trusted_length} bytes of {id.file_name()} are trusted")
    fail e
  }
}

fn OpenRun.fresh_piece(edit self, folder: Path, start: Size, edit faults: Faults) -> Piece {
  require @current is none

  // It sorts after the run's other pieces.
  claim before Piece.create(_, id, _, _) {
    id.run == old @lock.run and id.number > old @last_number
  }

  // A doubtful label stays on the list until a copy of it has been flushed, and no piece is begun
  // before then.
  claim every label in old @doubtful_labels {
    @doubtful_labels.has(label) or piece.copy_labels(_, label, _) returned _
  }

  claim before Piece.create(_, _, _, _) {
    every label in old @doubtful_labels { piece.copy_labels(_, label, _) returned _ }
  }

  @last_number += 1
  id = PieceId { run: @lock.run, number: @last_number }
  faults.check(:create, piece.path_of(folder, id))

  // These come first, or a power cut could leave a gap between the earlier pieces and this one.
  while @doubtful_labels.last() is some(label) {
    invariant every each in old @doubtful_labels {
      @doubtful_labels.has(each) or piece.copy_labels(_, each, _) returned _
    }

    piece.copy_labels(folder, label, id.number)
    _ = @doubtful_labels.pop()
  }

  Piece.create(folder, id, start, @stint)
}
