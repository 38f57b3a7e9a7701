import system { Disk, FakeDisk }
import ./samples { add_piece, main_version, path_of }

with Fs, Disk, FileInfo, FileControl = FakeDisk.new()

fn scan() -> Scanner { Scanner.new(main_version(["a"]), 1m) }

// The first piece is overruled, and the second is empty.
fn add_five_lines() {
  _ = add_piece(1, 0, ["lost\n"])
  _ = add_piece(2, 0, [""])
  _ = add_piece(3, 0, ["1\n2\n3\n"])
  _ = add_piece(5, 6, ["4\n5\n"])
}

test "a scanner skips as many lines as it's asked to, or as there are" {
  add_five_lines()
  var scanner = scan()
  count = each(0..7)
  expect scanner.skip_lines(count) == min(count, 5) and scanner.position == 2 * min(count, 5)
}

test "a scanner stops at the first byte that differs, however the input is cut" {
  add_five_lines()
  var scanner = scan(), input = copy "1\n2\n3\n4\n5\n6\n".bytes
  (cut, changed) = (each(0..=12), each(0..12))
  input[changed] ^= 1
  is_same = scanner.matches(0, input[..cut]) and scanner.matches(cut, input[cut..])
  expect is_same == (changed >= 10) and scanner.position == min(changed, 10)
}

test "a line can be longer than a stretch" {
  line = "x".repeat(2 * stretch_size + 10_000) + "\n"
  _ = add_piece(1, 0, [line + line])
  var scanner = scan()
  expect scanner.skip_lines(1) == 1 and scanner.position == line.size
  expect scanner.ahead.size < stretch_size + block_size
  expect not scanner.matches(line.size, "x" + line) and scanner.position == 2 * line.size - 1
}

test "a missing piece or a damaged page is never passed over" {
  add_five_lines()
  harm = each(0..3)
  edit bytes = Fs.files.get(path_of("a", 3)) else panic("it was just made")
  match harm {
    0 => bytes.truncate(0)
    1 => bytes.truncate(first_page_at)
    else => bytes[first_page_at + 20] ^= 1
  }

  var scanner = scan() catch Unreadable { .. } { return }
  expect scanner.skip_lines(5) fails Unreadable { .. }
}

test "a read that failed can be tried again" {
  add_five_lines()
  var scanner = scan()
  expect scanner.matches(0, "1\n")
  Disk.read_at.answer_next(:failed(:other))
  expect scanner.matches(2, "2\n3\n4\n") fails Unreadable { .. }
  expect scanner.matches(2, "2\n3\n4\n") and scanner.position == 8
}

test "each page comes from any copy that has it" {
  line = "x".repeat(blocks.page_capacity - 1) + "\n"
  _ = add_piece(1, 0, [line.repeat(3)])
  original = copy Fs.files.get(path_of("a", 1)) else panic("it was just made")
  for (folder, pages) in [("a", [0, 2]), ("b", [1, 1])] {
    var bytes = copy original
    for page in pages { bytes[first_page_at + page * block_size + 20] = 0 }
    Fs.files[path_of(folder, 1)] = bytes
  }

  var scanner = Scanner.new(main_version(["a", "b"]), 1m)
  expect scanner.matches(0, line.repeat(3)) and scanner.position == 3 * line.size
}

test "a scanner finds whether the run includes any stretch of another piece, in any order" {
  add_five_lines()
  var scanner = scan()
  changed = each(0..=6)
  var text = copy "2\n3\n4\n".bytes
  if changed < 6 { text[changed] ^= 1 }
  _ = add_piece(6, 2, [text.utf8_lossy()])
  found = survey.of(["a"]).runs[0].pieces[4]
  span = Span { found, label: found.label else panic("it was just made"), limit: 8 }
  for from in [7, 2, 6, 3, 5] {
    expect scanner.includes(span, from) == not (from <= 2 + changed < 8)
  }
}
