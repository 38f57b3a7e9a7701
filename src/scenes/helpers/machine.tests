// Helpers that look at the simulated machine's files and meddle with them, and sweeps to store.
import io
import server/scenarios { main_host, read_file_bytes, write_file }
import /src/blocks { PieceId }

pub const sweep_a = "begin a\n1\nend\n"
pub const sweep_x = "begin x\n1.5\n2.5\nend\n"
pub const sweep_y = "begin y\n3.5\nend\n"

// A line that fills a batch by itself.
pub fn huge_line(letter: Str) -> Text { letter.repeat(4 << 20) + "\n" }

pub fn all_files() -> Map<Text, List<u8>> { main_host().edit_disk((edit disk) => copy disk.files) }

// The paths of a folder's pieces, oldest first.
pub fn pieces_in(folder: Str) -> List<Text> {
  paths = main_host().edit_disk((edit disk) => disk.files.keys())
  paths.filter(path => path.starts_with("{folder}/") and path.ends_with(".piece")).sorted()
}

pub fn file_name(path: Str) -> Str { path.cut_last('/').1 else path }

pub fn id_of(path: Str) -> PieceId {
  blocks.parse_file_name(file_name(path)) else panic("it's a piece's name")
}

pub fn contents(path: Str) -> List<u8> { read_file_bytes(path) else panic("there's no such file") }

pub fn edit_file(path: Str, change: fn(edit List<u8>)) {
  var bytes = contents(path)
  change(edit bytes)
  write_file(path, bytes)
}

pub fn has_both_labels(path: Str) -> Bool {
  id = id_of(path)
  bytes = contents(path)
  bytes.size >= 8192
    and [0, 4096].all(at => blocks.read_label(bytes[at..at + 4096], id) is not none)
}

// Undoes a piece's newest label, as a power cut does if its flush failed.
pub fn lose_first_label(path: Str) {
  edit_file(path, (edit bytes) => {
    for at in 0..4096 { bytes[at] = bytes[4096 + at] }
  })
}

// Copies a's only piece to b, as a backup does.
pub fn back_up() {
  path = pieces_in("a")[0]
  write_file("b/{file_name(path)}", contents(path))
}

pub fn rename(from: Path, to: Path) {
  main_host().run_function(() => io.rename(from, to) catch e { panic("{e}") })
}

// Puts a copy in the place of a's only piece, as an editor or `rsync --backup` does.
pub fn replace_with_copy() {
  name = file_name(pieces_in("a")[0])
  bytes = contents("a/{name}")
  rename("a/{name}", "a/{name}~")
  write_file("a/{name}", bytes)
}
