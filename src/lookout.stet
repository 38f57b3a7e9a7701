// Watches for another writer of the same run. A lock on each folder usually keeps one out, but a
// resume can't see the lock on a folder that has gone or been replaced.
import tasks
import ./open_run { OpenRun }

pub type Lookout {
  was_locked: List<Bool>,        // for each of the writer's folders
  may_have_rival: Bool = false,  // a folder has gone or been replaced, and taken its lock with it
}

pub fn Lookout.new(folder_count: Size) -> Lookout {
  Lookout { was_locked: List.filled(folder_count, false) }
}

// A resume locks every folder.
pub fn Lookout.note_resume(edit self) { @was_locked.fill(true) }

pub fn Lookout.note_missing_folder(edit self) { @may_have_rival = true }

// Locks the run in the current folder. If that had a lock and needs a new one, it was replaced.
pub fn Lookout.lock(
  edit self,
  edit run: OpenRun,
  folders: [Path],
  current: Size,
  time_limit: Duration,
) {
  is_new = tasks.limit_waits(time_limit, () => run.lock_in(folders[current])) catch e {
    // Where there can be no lock, a resume is refused, so it's safe to go on without.
    if e.reason is not (:denied | :unsupported) { fail e }
    false
  }

  if is_new and @was_locked[current] { @may_have_rival = true }
  @was_locked[current] = true
}

// If it has cause to, it looks in every folder that answers. It fails if the current one doesn't.
pub fn Lookout.finds_rival(
  edit self,
  edit run: OpenRun,
  folders: [Path],
  current: Size,
  time_limit: Duration,
) -> Bool {
  if not @may_have_rival { return false }
  for index, folder in folders {
    has_rival = tasks.limit_waits(time_limit, () => run.has_rival_in(folder)) catch e {
      if index == current and e.reason is not (:denied | :unsupported) { fail e }
      continue
    }

    if has_rival { return true }
  }

  @may_have_rival = false
  false
}
