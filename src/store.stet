// Keeps one run's batches in a chain of pieces. After any error it gives up the current piece, and
// writes the whole unconfirmed batch again into a fresh one.
import io
import tasks
import ./backlog { Batch }
import ./blocks { Label, PieceId, RunId, Stint }
import ./disk
import ./faults { Fault, Faults }
import ./history { History }
import ./piece { Piece }
import ./resume { Resumed }
import ./run_lock { RunLock }
import ./scanner { Scanner }

const first_stint = Stint { first: 1 }

pub data Options {
  patience: Duration,    // how long an outage may last
  time_limit: Duration,  // how long one try may take
  injected: List<Fault>,
}

type Folder { path: Path, is_name_durable: Bool = false, was_locked: Bool = false }

// The operator may have only just made the folder. This is done early and only once, because a
// spare disk may be mounted in a folder of the disk that fails.
fn Folder.make_name_durable(edit self) {
  claim @is_name_durable == succeeds and @path == old @path
  claim if succeeds { old @is_name_durable or io.sync_parent(@path) returned _ }

  if not @is_name_durable { disk.sync_parent(@path) }
  @is_name_durable = true
}

// How much of the run comes before the writer's input. It's negative if the run begins partway
// through that.
pub data Origin { bytes: Int = 0, lines: Int = 0 }

pub type Store {
  folders: List<Folder>,
  own_run: RunId,  // the run that it makes, unless it carries on another
  lock: RunLock,
  may_have_rival: Bool = false,  // a folder has gone or been replaced, and taken its lock with it
  pub readonly origin: Origin = Origin {},
  scanner: Scanner? = none,  // what a resumed run already held
  doubtful_labels: List<Label> = [],
  patience: Duration,
  time_limit: Duration,
  history: History,
  faults: Faults,
  stint: Stint = first_stint,
  last_number: Size = 0,    // of the last piece that it tried
  has_piece: Bool = false,  // the run is known to have one
  current: Piece? = none,
}
  claim @history.folders.size == @folders.size
  claim if @current is some(open) {
    open.label.id == PieceId { run: @lock.run, number: @last_number }
  }

  // Nothing is stored in a resumed run until the labels that it depends on are durable.
  claim @current is none or @doubtful_labels.is_empty()

// Whether its patience can no longer run out.
pub spec fn Store.is_persistent(self) -> Bool { @history.patience is none }

pub spec fn Store.is_resumed(self) -> Bool { @scanner is not none }

pub table GaveUp  | message: LogLine {
  out_of_patience | "every folder has failed"
  canceled        | "a second signal came"
  taken_over      | "another writer has taken the run over"
}

// Fails if a folder isn't there, so that a mistyped spare is found now and not in an emergency. A
// folder on a failing disk doesn't keep the writer from starting.
pub fn Store.open(paths: [Path], options: Options) -> Store {
  // A run sorts after those before it, even if the clock has been set back.
  var started: Size = max(Clock.now().ms(), 0)
  var folders = paths.map(path => Folder { path })
  for edit folder in folders {
    ids = tasks.limit_waits(options.time_limit, () => piece.ids_in(folder.path)) catch e {
      if e.reason is :missing | :not_folder { fail e }
      Log.line("sweeps: {e}")
      continue
    }

    for id in ids {
      if Size.of(id.run.started + 1) is some(later) { started = max(started, later) }
    }

    tasks.limit_waits(options.time_limit, () => folder.make_name_durable()) catch e {
      Log.line("sweeps: {e}")
    }
  }

  own_run = new_run(started)
  Store {
    folders,
    own_run,
    lock: RunLock.new(own_run),
    patience: options.patience,
    time_limit: options.time_limit,
    history: History.new(paths.size, options.patience),
    faults: Faults.new(options.injected),
  }
}

fn new_run(started: Size) -> RunId { RunId { started, tag: u32(Random.below(1 << 32)) } }

// Has it add to that run, in place of a new one.
pub fn Store.carry_on(edit self, take resumed: Resumed) {
  require @current is none

  Resumed { lock, scanner, lines_before, stint, doubtful_labels } = take resumed
  @lock = lock
  for edit folder in @folders { folder.was_locked = true }
  @origin = Origin { bytes: scanner.position, lines: lines_before }
  @scanner = scanner
  @stint = stint
  @last_number = stint.first - 1
  @has_piece = true
  @doubtful_labels = doubtful_labels
}

// Leaves a run that its lines can't join. A new one begins after this much of the input.
pub fn Store.start_new_run(edit self, bytes: Size, lines: Size) {
  if @lock.run == @own_run { @own_run = new_run(@own_run.started + 1) }
  @current = none
  @lock = RunLock.new(@own_run)
  @origin = Origin { bytes: -bytes, lines: -lines }
  @scanner = none
  @doubtful_labels.clear()
  @stint = first_stint
  @last_number = 0
  @has_piece = false
  Log.line("sweeps: storing what's held as a new run, {@own_run.name()}")
}

// Whether the run holds lines that the input hasn't reached yet.
pub fn Store.is_comparing(self) -> Bool {
  @scanner is some(stored) and stored.position < stored.end()
}

// Why a resent line can't be taken for the stored one.
pub type Cause = differs | unreadable

// `at` is where that line begins in its batch.
pub data Mismatch { at: Size, cause: Cause }

// Finds the batch's first line that isn't the one that the run holds, if there is one. No other
// folder can help with a read that fails, so that's only waited out.
pub fn Store.compare(edit self, batch: Batch) -> Mismatch? fails GaveUp {
  edit scanner = @scanner else return none
  start = Size(@origin.bytes + batch.start)
  var errors = History.new(1, @patience)
  loop {
    is_same = scanner.matches(start, batch.bytes.value) catch e {
      if tasks.is_canceled() { fail GaveUp.canceled }
      :wait(pause) = errors.note_failure(:other, Clock.monotonic()) else {
        Log.line("sweeps: {e.message}")
        return Mismatch { at: line_start(batch, scanner.position - start), cause: :unreadable }
      }

      Log.line("sweeps: {e.message}; waiting {pause} to read it again")
      if tasks.sleep(pause) is not :woke { fail GaveUp.canceled }
      continue
    }

    if is_same { return none }
    return Mismatch { at: line_start(batch, scanner.position - start), cause: :differs }
  }
}

fn line_start(batch: Batch, at: Int) -> Size {
  if batch.bytes[..at].find_last('\n') is some(end) { end + 1 } else { 0 }
}

// Returns once the batch is durable. What the run already holds of it must have been compared.
pub fn Store.put(edit self, batch: Batch, is_last: Bool) fails GaveUp {
  require @scanner is not some(stored)
    or stored.position >= min(@origin.bytes + batch.start + batch.bytes.size, stored.end())
  spec start = old @origin.bytes + batch.start
  claim if succeeds {
    last Piece.append(_, stored, _, _) returned _
      and stored.start == start
      and identical(stored.bytes, batch.bytes)
  }

  claim before Piece.append(_, _, marks_end, _) { marks_end == is_last }

  // A fresh piece takes over just where the confirmed input ends, and never cuts off any of what a
  // resumed run held.
  claim before Piece.create(_, _, from, _) { from == max(start, (old @scanner)?.end() else 0) }

  // Unless it's canceled or has found another writer, it gives up only when every folder has failed
  // since the last success.
  claim if fails :taken_over { Store.has_rival_in returned true }
  claim if fails :out_of_patience { last History.note_failure returned :stop }
  claim if fails :out_of_patience { @history.folders.all(folder => folder.has_failed_in_outage) }
  claim if succeeds {
    not @history.folders.any(folder => folder.has_failed_in_outage)
  }

  // Once it has been told to keep trying, its patience never runs out.
  claim if old @is_persistent() { @is_persistent() and not fails :out_of_patience }

  // A folder counts as failed only after a try of its own.
  claim before History.note_failure(_, _, _) {
    History.note_failure.calls.size < Store.try_to_put.calls.size
      and not last Store.try_to_put returned _
  }

  placed = Batch { ..batch, start: Size(@origin.bytes + batch.start) }
  while not tasks.is_canceled() {
    @try_to_put(placed, is_last) catch io.Error(e) {
      if e.reason is :missing { @may_have_rival = true }
      if not tasks.is_canceled() { @recover_from(e) }
      continue
    }

    if @history.outage_start is not none { Log.line("sweeps: storing again, in {@folder()}") }
    @history.note_success()
    return
  }

  fail GaveUp.canceled
}

// Goes on after patience has run out, which it then never does again. Returns when the next try is
// due.
pub fn Store.keep_trying(edit self) fails GaveUp {
  claim @is_persistent() and (succeeds or fails :canceled)
  claim @is_resumed() == old @is_resumed()

  pause = @history.keep_trying()
  Log.line("sweeps: keeping what's held until it's stored; waiting {pause} to try {@folder()}")
  if tasks.sleep(pause) is not :woke { fail GaveUp.canceled }
}

// Tells the operator how to carry on after this many lines of the input.
pub fn Store.say_how_to_resume(self, lines: Size) {
  Log.line(
    "sweeps: to carry on, send the rest with --resume {@lock.run.name()} --after {@origin.lines + lines}"
  )
  if not @has_piece {
    Log.line("sweeps: if that's refused because the run has no piece, leave those options out")
  }
}

// If this fails, there's no current piece.
fn Store.try_to_put(edit self, batch: Batch, is_last: Bool) {
  spec folder = (old @folders)[old @history.current].path

  // Whoever finds a piece can tell that its writer is alive.
  claim before Piece.create(made_in, _, _, _) {
    made_in == folder
      and (RunLock.extend_to(_, folder) returned _
        or any RunLock.extend_to(_, _) failed e { e.reason is :denied | :unsupported })
  }

  // Nothing more is stored once another writer has been found.
  claim before Piece.append(_, _, _, _) { not Store.has_rival_in returned true }

  if @current is none { @secure_run() }
  tasks.limit_waits(@time_limit, () => @append(batch, is_last))
}

// Locks the run in the current folder. A resume can't have seen the lock on a folder that has been
// replaced, so after that it looks for one in every folder that answers.
fn Store.secure_run(edit self) {
  edit chosen = @folders[@history.current]
  is_new = tasks.limit_waits(@time_limit, () => @lock.extend_to(chosen.path)) catch e {
    // Where there can be no lock, a resume is refused, so it's safe to go on without.
    if e.reason is not (:denied | :unsupported) { fail e }
    false
  }

  if is_new and chosen.was_locked { @may_have_rival = true }
  chosen.was_locked = true
  if not @may_have_rival { return }
  for index in 0..@folders.size {
    path = copy @folders[index].path
    has_rival = tasks.limit_waits(@time_limit, () => @has_rival_in(path)) catch e {
      if index == @history.current and e.reason is not (:denied | :unsupported) { fail e }
      continue
    }

    if has_rival { fail GaveUp.taken_over }
  }

  @may_have_rival = false
}

// One that has come and gone has left a piece with a later number.
fn Store.has_rival_in(edit self, folder: Path) -> Bool {
  @lock.meets_rival_in(folder)
    or piece.ids_in(folder).any(id => id.run == @lock.run and id.number > @last_number)
}

fn Store.append(edit self, batch: Batch, is_last: Bool) {
  target = @current.take() else @fresh_piece(max(batch.start, @scanner?.end() else 0))
  @has_piece = true
  id = target.label.id
  trusted_length = target.label.length
  @current = target.append(batch, is_last, edit @faults) catch e {
    Log.line("sweeps: only the first {trusted_length} bytes of {id.file_name()} are trusted")
    fail e
  }
}

fn Store.fresh_piece(edit self, start: Size) -> Piece {
  require @current is none

  // It's made in the folder that the history chose, and sorts after the run's other pieces.
  claim before Piece.create(folder, id, _, _) {
    folder == (old @folders)[old @history.current].path
      and id.run == old @lock.run
      and id.number > old @last_number
  }

  // A power cut can't take the folder away with the piece in it.
  claim before Piece.create(folder, _, _, _) {
    any Folder.make_name_durable(durable) returned _ { durable.path == folder }
  }

  // A doubtful label stays on the list until a copy of it has been flushed, and no piece is begun
  // before then.
  claim every label in old @doubtful_labels {
    @doubtful_labels.has(label) or piece.copy_labels(_, label, _) returned _
  }

  claim before Piece.create(_, _, _, _) {
    every label in old @doubtful_labels { piece.copy_labels(_, label, _) returned _ }
  }

  @folders[@history.current].make_name_durable()
  folder = @folders[@history.current].path
  @last_number += 1
  id = PieceId { run: @lock.run, number: @last_number }
  @faults.check(:create, piece.path_of(folder, id))

  // These come first, or a power cut could leave a gap between the earlier pieces and this one.
  while @doubtful_labels.last() is some(label) {
    invariant every each in old @doubtful_labels {
      @doubtful_labels.has(each) or piece.copy_labels(_, each, _) returned _
    }

    piece.copy_labels(folder, label, id.number)
    _ = @doubtful_labels.pop()
  }

  Piece.create(folder, id, start, @stint)
}

fn Store.recover_from(edit self, error: io.Error) fails GaveUp {
  match @history.note_failure(error.reason, Clock.monotonic()) {
    :change_folder => Log.line("sweeps: {error}; changing to {@folder()}")
    :wait(pause) => {
      Log.line("sweeps: {error}; waiting {pause} to try {@folder()}")
      _ = tasks.sleep(pause)
    }
    :stop => {
      Log.line("sweeps: {error}")
      fail GaveUp.out_of_patience
    }
  }
}

fn Store.folder(self) -> Text { @folders[@history.current].path.display() }
