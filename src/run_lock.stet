// Keeps a run to one writer. The writer locks a byte that stands for its run, in each folder that
// it uses, until it exits. A lock on the folder takes no space on a full disk, and outlasts a piece
// that has failed or been replaced.
import io
import system { Stat }
import tasks
import ./blocks { RunId }
import ./disk

// A folder can only have shared locks, so a writer that takes a run over sets its own and then
// looks for another's. Two that start together may each see the other, so they let go and try
// again.
const tries = 8
const longest_pause_ms = 50

type Locked { folder: io.File, stat: Stat }

pub type RunLock { pub readonly run: RunId, locked: List<Locked> = [] }

// For a new run. Nobody can ask to resume it until it has a piece.
pub fn RunLock.new(run: RunId) -> RunLock { RunLock { run } }

// For a run that has had a writer. Returns none if it still has one.
pub fn RunLock.take_over(run: RunId, folders: [Path], time_limit: Duration) -> RunLock? {
  claim if succeeds and result is some(lock) {
    lock.run == run and last RunLock.has_rival returned false
  }

  claim before RunLock.has_rival(_) {
    every folder in folders { RunLock.extend_to(_, folder) returned _ }
  }

  for attempt in 0..tries {
    if attempt > 0 { pause() }
    var lock = RunLock.new(run)
    for folder in folders {
      _ = tasks.limit_waits(time_limit, () => lock.extend_to(folder))
    }

    if not tasks.limit_waits(time_limit, () => lock.has_rival()) { return lock }
  }

  none
}

fn pause() { _ = tasks.sleep(1ms * (1 + Random.below(longest_pause_ms))) }

// Returns whether it hadn't locked that folder before.
pub fn RunLock.extend_to(edit self, path: Path) -> Bool {
  count = @locked.size
  @lock(path) == count
}

// Locks a folder, and says whether another writer keeps the run locked there. One that comes later
// sees this lock and lets go of its own.
pub fn RunLock.meets_rival_in(edit self, path: Path) -> Bool {
  index = @lock(path)
  for attempt in 0..tries {
    if attempt > 0 { pause() }
    if not disk.is_byte_locked(@locked[index].folder, byte_of(@run)) { return false }
  }

  true
}

// Returns the folder's place in the list. It's locked only once, by whatever name, or the writer
// would be its own rival.
fn RunLock.lock(edit self, path: Path) -> Size {
  (folder, stat) = disk.open_folder(path)
  if @locked.find_where(known => known.stat.is_same_file(stat)) is some(index) { return index }
  disk.lock_byte(folder, byte_of(@run))
  @locked.push(Locked { folder, stat })
  @locked.size - 1
}

fn RunLock.has_rival(self) -> Bool {
  @locked.any(known => disk.is_byte_locked(known.folder, byte_of(@run)))
}

// Whether a writer has the run locked in one of these folders. Asking keeps no writer out.
pub fn is_held(run: RunId, folders: [Path]) -> Bool {
  folders.any(folder => disk.is_byte_locked(io.open(folder), byte_of(run)))
}

// Locks can't go past 2^62. Writers of different builds have to agree on this.
fn byte_of(run: RunId) -> Int { (run.started % (1 << 30)) * (1 << 32) + Int(run.tag) }
