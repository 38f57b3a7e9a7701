// The writer's calls on files. On a disk that hangs, io's would hold up the whole writer, with its
// intake and its signals. These fail as busy once the task is canceled or runs out of time. A call
// that was abandoned may still take effect later.
import cores
import io

pub fn list_names(folder: Path) -> List<Text> { on_path(folder, () => io.list_names(folder)) }

pub fn create_new(path: Path) -> io.File {
  on_path(path, () => io.create_new(path, replacing: none))
}

pub fn sync_parent(path: Path) { on_path(path, () => io.sync_parent(path)) }

pub fn write_at(file: io.File, at: Size, data: [u8]) {
  on_file(file, () => file.write_at(at, data))
}

pub fn sync(file: io.File) { on_file(file, () => file.sync()) }

// Whether `path` still leads to this file.
pub fn is_at(file: io.File, path: Path) -> Bool {
  on_path(path, () => io.stat(path) is some(named) and named.is_same_file(file.stat()))
}

fn on_path<R: Owned>(path: Path, call: concurrent fn() -> R fails io.Error) -> R {
  cores.without_blocking(call) catch cores.Interrupted(_) { fail io.error(path, :busy) }
}

fn on_file<R: Owned>(file: io.File, call: concurrent fn() -> R fails io.Error) -> R {
  cores.without_blocking(call) catch cores.Interrupted(_) { fail file.error(:busy) }
}
