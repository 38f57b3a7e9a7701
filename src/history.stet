// Remembers storage errors, and chooses what to do after each one. An *outage* lasts from an error
// until a batch is next stored.
import system { FsError }

// A folder that fails twice within this time is left, even if it worked in between.
const grudge = 10m

const first_pause = 100ms
const longest_pause = 10s

pub type Choice =
  | wait(pause: Duration)  // pause, and then make a fresh piece in the `current` folder
  | change_folder          // make one at once in `current`, which this outage hasn't tried
  | stop

pub data Record { last_failure: MonotonicTime? = none, has_failed_in_outage: Bool = false }

pub type History {
  pub readonly patience: Duration?,  // none if it never runs out
  pub readonly folders: List<Record>,
  pub readonly current: Size = 0,
  pub readonly outage_start: MonotonicTime? = none,
  pause: Duration = first_pause,
}
  claim @current < @folders.size
  claim first_pause <= @pause <= longest_pause

pub fn History.new(folder_count: Size, patience: Duration) -> History {
  require folder_count > 0

  History { patience, folders: List.filled(folder_count, Record {}) }
}

pub fn History.note_success(edit self) {
  claim @outage_start is none and @current == old @current
  claim every folder in @folders { not folder.has_failed_in_outage }

  for edit folder in @folders { folder.has_failed_in_outage = false }
  @outage_start = none
  @pause = first_pause
}

// Notes an error in the current folder, and makes the folder to try next the current one.
pub fn History.note_failure(edit self, reason: FsError, now: MonotonicTime) -> Choice {
  spec is_overdue = (old @patience) is some(limit) and now - ((old @outage_start) else now) >= limit

  // Only the folder that failed is marked, and the outage keeps its start.
  claim @folders.size == old @folders.size and @folders[old @current].has_failed_in_outage
  claim every i in 0..@folders.size { i == old @current or @folders[i] == (old @folders)[i] }
  claim @outage_start == ((old @outage_start) else now)

  // It stops just when its patience has run out and every folder has failed in this outage.
  claim (result is :stop) == (is_overdue and @folders.all(folder => folder.has_failed_in_outage))

  // It can't go round in circles without a pause, or wait once its patience has run out.
  claim if result is :change_folder { not @folders[@current].has_failed_in_outage }
  claim if result is :wait(pause) { 100ms <= pause <= 10s and not is_overdue }

  // It doesn't wait on a full disk while there's another folder to try.
  claim if reason is :full and @folders.any(folder => not folder.has_failed_in_outage) {
    result is :change_folder
  }

  is_repeat = @folders[@current].last_failure is some(last) and now - last < grudge
  @folders[@current] = Record { last_failure: now, has_failed_in_outage: true }
  since = @outage_start else now
  @outage_start = since
  is_patient = if @patience is some(limit) { now - since < limit } else { true }

  if is_repeat or needs_operator(reason) or not is_patient {
    @current = best_folder(@folders)
    if not @folders[@current].has_failed_in_outage { return :change_folder }
    if not is_patient { return :stop }
  }

  :wait(@next_pause())
}

// Takes back a choice to stop, and never makes another. Returns the pause before the next try.
pub fn History.keep_trying(edit self) -> Duration {
  claim @patience is none and 100ms <= result <= 10s

  @patience = none
  @next_pause()
}

fn History.next_pause(edit self) -> Duration {
  pause = @pause
  @pause = min(pause * 2, longest_pause)
  pause
}

// Whether a fresh file in the same folder would just fail again.
fn needs_operator(reason: FsError) -> Bool {
  reason is :full | :read_only | :denied | :missing | :not_folder
}

// Prefers a folder that this outage hasn't tried, and then the one that has gone longest without an
// error. Of equals, it takes the one that the operator named first.
fn best_folder(folders: [Record]) -> Size {
  require folders.size > 0
  claim result < folders.size
  claim if folders[result].has_failed_in_outage {
    every folder in folders { folder.has_failed_in_outage }
  }

  folders.find_min_by(folder => {
    (folder.has_failed_in_outage, folder.last_failure else MonotonicTime.distant_past())
  }) else panic("there's a folder")
}
