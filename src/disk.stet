// The writer's calls on files. On a disk that hangs, io's would hold up the whole writer, with its
// intake and its signals. These fail as busy once the task is canceled or runs out of time. A call
// that was abandoned may still take effect later.
import cores
import io
import system { Disk, Stat }

pub fn list_names(folder: Path) -> List<Text> { on_path(folder, () => io.list_names(folder)) }

pub fn create_new(path: Path) -> io.File {
  on_path(path, () => io.create_new(path, replacing: none))
}

pub fn sync_parent(path: Path) { on_path(path, () => io.sync_parent(path)) }

pub fn write_at(file: io.File, at: Size, data: [u8]) {
  on_file(file, () => file.write_at(at, data))
}

pub fn sync(file: io.File) { on_file(file, () => file.sync()) }

// Whether `path` still leads to this file.
pub fn is_at(file: io.File, path: Path) -> Bool {
  on_path(path, () => io.stat(path) is some(named) and named.is_same_file(file.stat()))
}

pub fn open_folder(path: Path) -> (io.File, Stat) {
  on_path(path, () => {
    folder = io.open(path)
    stat = folder.stat()
    (folder, stat)
  })
}

// Sets a shared lock, which lasts until the file is closed.
pub fn lock_byte(file: io.File, at: Int) {
  on_file(file, () => {
    if Disk.lock(file.handle, at, 1, :shared) is :failed(reason) { fail file.error(reason) }
  })
}

// Whether anyone else has a lock there.
pub fn is_byte_locked(file: io.File, at: Int) -> Bool {
  on_file(file, () => match Disk.is_locked(file.handle, at, 1) {
    :locked => true
    :unlocked => false
    :failed(reason) => fail file.error(reason)
  })
}

pub fn on_path<R: Owned>(path: Path, call: concurrent fn() -> R fails io.Error) -> R {
  cores.without_blocking(call) catch cores.Interrupted(_) { fail io.error(path, :busy) }
}

fn on_file<R: Owned>(file: io.File, call: concurrent fn() -> R fails io.Error) -> R {
  cores.without_blocking(call) catch cores.Interrupted(_) { fail file.error(:busy) }
}
