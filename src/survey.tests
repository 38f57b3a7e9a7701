import system { Disk, FakeDisk, Fs, OpenFile }
import ./samples { id_of, main_version }

with Fs, Disk, FileInfo, FileControl = FakeDisk.new()

// Writes a piece that has room for one page, and whose labels have these ends.
fn add_labels(folder: Str, number: Size, ends: [Size; 2] = [2, 2]) {
  id = id_of(number)
  var bytes = List<u8>()
  for end in ends {
    bytes.append(Label { id, start: 0, end, length: 3 * block_size, is_last: false }.block())
  }

  bytes.grow_by(block_size, 0)
  Fs.files["{folder}/{id.file_name()}"] = bytes
}

test "a piece that's made between two folders' listings isn't missed" {
  add_labels("a", 1)
  add_labels("b", 2)

  // Both are made during the second round, after a is listed and before b is.
  for _ in 0..3 { Fs.list.answer_next(:ok([])) }
  expect of(["a", "b"]).runs[0].pieces.map(found => found.id) == [id_of(1), id_of(2)]
}

test "a piece that's written while it's being inspected isn't called damaged" {
  add_labels("a", 1)

  // It's still empty until both of its labels have been looked for.
  Disk.size.answer_next(:ok(0))
  for _ in 0..2 { Disk.read_at.answer_next(:ok(0)) }
  expect of(["a"]).problems().is_empty()
  expect before Disk.size(_) { Disk.read_at never called }
}

test "a piece that grows while it's being inspected is read as far as its label says" {
  add_labels("a", 1)
  Disk.size.answer_next(:ok(first_page_at))
  expect of(["a"]).runs[0].pieces[0].files[0].size == 3 * block_size
}

test "the newer label counts, whichever copy it is" {
  add_labels("a", 1, each([2, 4], [4, 2]))
  expect of(["a"]).runs[0].pieces[0].label?.end == 4
}

test "a label that can't be read is reported, and the other still counts" {
  add_labels("a", 1)
  failures = each(1, 2)
  for _ in 0..failures { Disk.read_at.answer_next(:failed(:other)) }
  found = of(["a"])
  expect found.runs[0].pieces[0].label?.end == if failures == 1 { 2 } else { none }
  expect found.problems().map(problem => "{problem}".contains("reported an error")) == [true]
}

test "a label that only ends the run is newer than its stale copy" {
  label = Label { id: id_of(1), start: 0, end: 0, length: first_page_at, is_last: false }
  closing = Label { ..label, is_last: true }
  (first, second) = each((label, closing), (closing, label))
  Fs.files["a/{id_of(1).file_name()}"] = first.block() + second.block()
  expect of(["a"]).runs[0].pieces[0].label == closing
}

test "two copies of a piece are one piece, which goes as far as the longer" {
  add_labels("a", 1, [4, 4])
  add_labels("b", 1, [2, 2])
  main = main_version(if each(true, false) { ["a", "b"] } else { ["b", "a"] })
  expect main.pieces.map(found => found.files.size) == [2]
  expect main.read_end(0, main.pieces[0].label else panic("it has one")) == 4
}
