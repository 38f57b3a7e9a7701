// Keeps one run's batches in a chain of pieces. After any error it gives up the current piece, and
// writes the whole unconfirmed batch again into a fresh one.
import io
import tasks
import ./backlog { Batch }
import ./blocks { RunId }
import ./disk
import ./faults { Fault, Faults }
import ./history { History }
import ./lookout { Lookout }
import ./open_run { OpenRun, Origin }
import ./piece { Piece }
import ./resent { Canceled, Mismatch }
import ./resume { Resumed }
import ./run_lock { RunLock }

pub data Options {
  patience: Duration,    // how long an outage may last
  time_limit: Duration,  // how long one try may take
  injected: List<Fault>,
}

type Folder { path: Path, is_name_durable: Bool = false }

// The operator may have only just made the folder. This is done early and only once, because a
// spare disk may be mounted in a folder of the disk that fails.
fn Folder.make_name_durable(edit self) {
  claim @is_name_durable == succeeds and @path == old @path
  claim if succeeds { old @is_name_durable or io.sync_parent(@path) returned _ }

  if not @is_name_durable { disk.sync_parent(@path) }
  @is_name_durable = true
}

pub type Store {
  options: Options,
  folders: List<Folder>,
  history: History,
  faults: Faults,
  lookout: Lookout,
  own_run: RunId,  // the run that it makes, unless it carries on another
  pub readonly run: OpenRun,
}
  claim @history.folders.size == @folders.size

// Whether its patience can no longer run out.
pub spec fn Store.is_persistent(self) -> Bool { @history.patience is none }

pub spec fn Store.is_resumed(self) -> Bool { @run.scanner is not none }

pub table GaveUp  | message: LogLine {
  out_of_patience | "every folder has failed"
  canceled        | "a second signal came"
  taken_over      | "another writer has taken the run over"
}

// Fails if a folder isn't there, so that a mistyped spare is found now and not in an emergency. A
// folder on a failing disk doesn't keep the writer from starting.
pub fn Store.open(paths: [Path], options: Options) -> Store {
  // A run sorts after those before it, even if the clock has been set back.
  var started: Size = max(Clock.now().ms(), 0)
  var folders = paths.map(path => Folder { path })
  for edit folder in folders {
    ids = tasks.limit_waits(options.time_limit, () => piece.ids_in(folder.path)) catch e {
      if e.reason is :missing | :not_folder { fail e }
      Log.line("sweeps: {e}")
      continue
    }

    for id in ids {
      if Size.of(id.run.started + 1) is some(later) { started = max(started, later) }
    }

    tasks.limit_waits(options.time_limit, () => folder.make_name_durable()) catch e {
      Log.line("sweeps: {e}")
    }
  }

  own_run = new_run(started)
  Store {
    options,
    folders,
    history: History.new(paths.size, options.patience),
    faults: Faults.new(options.injected),
    lookout: Lookout.new(paths.size),
    own_run,
    run: OpenRun.new(own_run),
  }
}

fn new_run(started: Size) -> RunId { RunId { started, tag: u32(Random.below(1 << 32)) } }

// Has it add to that run, in place of a new one.
pub fn Store.carry_on(edit self, take resumed: Resumed) {
  require @run.needs_piece()

  @run = OpenRun.resumed(resumed)
  @lookout.note_resume()
}

// Leaves a run that its lines can't join. A new one begins after this much of the input.
pub fn Store.start_new_run(edit self, bytes: Size, lines: Size) {
  if @run.lock.run == @own_run { @own_run = new_run(@own_run.started + 1) }
  @run = OpenRun.new(@own_run, Origin { bytes: -bytes, lines: -lines })
  Log.line("sweeps: storing what's held as a new run, {@own_run.name()}")
}

// Finds the batch's first line that isn't the one that the run holds, if there is one.
pub fn Store.compare(edit self, batch: Batch) -> Mismatch? fails GaveUp {
  placed = @run.place(batch)
  edit stored = @run.scanner else return none
  resent.find_mismatch(placed, edit stored, @options.patience) catch Canceled(_) {
    fail GaveUp.canceled
  }
}

// Returns once the batch is durable. What the run already holds of it must have been compared.
pub fn Store.put(edit self, batch: Batch, is_last: Bool) fails GaveUp {
  require @run.scanner is not some(stored)
    or stored.position >= min(@run.origin.bytes + batch.start + batch.bytes.size, stored.end())
  spec start = old @run.origin.bytes + batch.start
  claim if succeeds {
    last Piece.append(_, stored, _, _) returned _
      and stored.start == start
      and identical(stored.bytes, batch.bytes)
  }

  claim before Piece.append(_, _, marks_end, _) { marks_end == is_last }

  // A fresh piece takes over just where the confirmed input ends, and never cuts off any of what a
  // resumed run held.
  claim before Piece.create(_, _, from, _) { from == max(start, (old @run.scanner)?.end() else 0) }

  // Unless it's canceled or has found another writer, it gives up only when every folder has failed
  // since the last success.
  claim if fails :taken_over { OpenRun.has_rival_in returned true }
  claim if fails :out_of_patience { last History.note_failure returned :stop }
  claim if fails :out_of_patience { @history.folders.all(folder => folder.has_failed_in_outage) }
  claim if succeeds {
    not @history.folders.any(folder => folder.has_failed_in_outage)
  }

  // Once it has been told to keep trying, its patience never runs out.
  claim if old @is_persistent() { @is_persistent() and not fails :out_of_patience }

  // A folder counts as failed only after a try of its own.
  claim before History.note_failure(_, _, _) {
    History.note_failure.calls.size < Store.try_to_put.calls.size
      and not last Store.try_to_put returned _
  }

  placed = @run.place(batch)
  while not tasks.is_canceled() {
    @try_to_put(placed, is_last) catch io.Error(e) {
      if e.reason is :missing { @lookout.note_missing_folder() }
      if not tasks.is_canceled() { @recover_from(e) }
      continue
    }

    if @history.outage_start is not none { Log.line("sweeps: storing again, in {@folder()}") }
    @history.note_success()
    return
  }

  fail GaveUp.canceled
}

// Goes on after patience has run out, which it then never does again. Returns when the next try is
// due.
pub fn Store.keep_trying(edit self) fails GaveUp {
  claim @is_persistent() and (succeeds or fails :canceled)
  claim @is_resumed() == old @is_resumed()

  pause = @history.keep_trying()
  Log.line("sweeps: keeping what's held until it's stored; waiting {pause} to try {@folder()}")
  if tasks.sleep(pause) is not :woke { fail GaveUp.canceled }
}

// If this fails, there's no current piece.
fn Store.try_to_put(edit self, batch: Batch, is_last: Bool) {
  spec folder = (old @folders)[old @history.current].path

  // Whoever finds a piece can tell that its writer is alive.
  claim before Piece.create(made_in, _, _, _) {
    made_in == folder
      and (RunLock.extend_to(_, folder) returned _
        or any RunLock.extend_to(_, _) failed e { e.reason is :denied | :unsupported })
  }

  // Nothing more is stored once another writer has been found.
  claim before Piece.append(_, _, _, _) { not OpenRun.has_rival_in returned true }

  if @run.needs_piece() { @secure_run() }
  tasks.limit_waits(@options.time_limit, () => @append(batch, is_last))
}

// Locks the run in the current folder, and fails if another writer has it.
fn Store.secure_run(edit self) {
  paths = @folders.map(folder => folder.path)
  @lookout.lock(edit @run, paths, @history.current, @options.time_limit)
  if @lookout.finds_rival(edit @run, paths, @history.current, @options.time_limit) {
    fail GaveUp.taken_over
  }
}

fn Store.append(edit self, batch: Batch, is_last: Bool) {
  // A fresh piece is made in the folder that the history chose.
  claim before Piece.create(folder, _, _, _) { folder == (old @folders)[old @history.current].path }

  // A power cut can't take the folder away with the piece in it.
  claim before Piece.create(folder, _, _, _) {
    any Folder.make_name_durable(durable) returned _ { durable.path == folder }
  }

  edit chosen = @folders[@history.current]
  if @run.needs_piece() { chosen.make_name_durable() }
  @run.append(chosen.path, batch, is_last, edit @faults)
}

fn Store.recover_from(edit self, error: io.Error) fails GaveUp {
  match @history.note_failure(error.reason, Clock.monotonic()) {
    :change_folder => Log.line("sweeps: {error}; changing to {@folder()}")
    :wait(pause) => {
      Log.line("sweeps: {error}; waiting {pause} to try {@folder()}")
      _ = tasks.sleep(pause)
    }
    :stop => {
      Log.line("sweeps: {error}")
      fail GaveUp.out_of_patience
    }
  }
}

fn Store.folder(self) -> Text { @folders[@history.current].path.display() }
