// Keeps a run to one writer. The writer locks a byte that stands for its run, in each folder that
// it uses, until it exits. A lock on the folder takes no space on a full disk, and outlasts a piece
// that has failed or been replaced.
import io
import system { Stat }
import tasks
import ./blocks { RunId }
import ./disk

// A folder can only have shared locks, so a writer that takes a run over sets its own and then
// looks for another's. Two that start together may each see the other, so they let go and try
// again.
const tries = 8
const longest_pause_ms = 50

type Locked { folder: io.File, stat: Stat }

pub type RunLock { pub readonly run: RunId, locked: List<Locked> = [] }

// For a new run. Nobody can ask to resume it until it has a piece.
pub fn RunLock.new(run: RunId) -> RunLock { RunLock { run } }

// For a run that has had a writer. Returns none if it still has one.
pub fn RunLock.take_over(run: RunId, folders: [Path], time_limit: Duration) -> RunLock? {
  claim if succeeds and result is some(lock) {
    lock.run == run and last RunLock.has_rival returned false
  }

  claim before RunLock.has_rival(_) {
    every folder in folders { RunLock.extend_to(_, folder) returned _ }
  }

  for attempt in 0..tries {
    if attempt > 0 { _ = tasks.sleep(1ms * (1 + Random.below(longest_pause_ms))) }
    var lock = RunLock.new(run)
    for folder in folders { tasks.limit_waits(time_limit, () => lock.extend_to(folder)) }
    if not tasks.limit_waits(time_limit, () => lock.has_rival()) { return lock }
  }

  none
}

// A folder is locked only once, by whatever name, or the writer would be its own rival.
pub fn RunLock.extend_to(edit self, path: Path) {
  (folder, stat) = disk.open_folder(path)
  if @locked.any(known => known.stat.is_same_file(stat)) { return }
  disk.lock_byte(folder, byte_of(@run))
  @locked.push(Locked { folder, stat })
}

fn RunLock.has_rival(self) -> Bool {
  @locked.any(known => disk.is_byte_locked(known.folder, byte_of(@run)))
}

// Whether a writer has the run locked in one of these folders. Asking keeps no writer out.
pub fn is_held(run: RunId, folders: [Path]) -> Bool {
  folders.any(folder => disk.is_byte_locked(io.open(folder), byte_of(run)))
}

// Locks can't go past 2^62. Writers of different builds have to agree on this.
fn byte_of(run: RunId) -> Int { (run.started % (1 << 30)) * (1 << 32) + Int(run.tag) }
