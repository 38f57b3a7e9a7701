import system { Disk, FakeDisk }
import tasks

with Fs, Disk, FileInfo, FileControl = FakeDisk.new()

test "a file is cut to the length if it's longer, and the difference is counted" {
  Fs.files["f"] = copy "12345".bytes
  length = Size(each(0..8))
  var freed = 100
  shorten("f", 7, length, edit freed)
  expect io.read("f") == "12345".bytes.first_items(length) and freed == 105 - io.read("f").size
}

test "a file that has grown or gone since it was seen is left that way" {
  Fs.files["f"] = copy "12345".bytes
  var freed = 0
  expect shorten("f", 4, 2, edit freed) fails io.Error { reason: :changed, .. }
  expect shorten("g", 4, 2, edit freed) fails io.Error { reason: :missing, .. }
  expect io.read("f").size == 5 and not io.exists("g") and freed == 0
}

test "a cut that fails counts for as much as it did" {
  Fs.files["f"] = copy "12345".bytes
  size_after = each(5, 2)
  Disk.resize.answer_next(:failed(:other))
  for size in [5, size_after] { Disk.size.answer_next(:ok(size)) }
  var freed = 0
  expect shorten("f", 5, 2, edit freed) fails io.Error { reason: :other, .. }
  expect freed == 5 - size_after
}

test "cuts at the same time count each byte once, and don't lengthen the file" {
  Fs.files["f"] = copy "12345".bytes
  counts = simulate(only: [], () => {
    tasks.map_index(3, i => {
      var freed = 0
      shorten("f", 5, Size(1 + i), edit freed)
      freed
    })
  })

  expect io.read("f") == "1".bytes and counts.sum() == 4
}

test "a cut waits for one that's under way, and goes by what that has left" {
  Fs.files["f"] = copy "12345".bytes
  counts = tasks.map_index(2, i => {
    var freed = 0
    if i == 0 {
      rival = io.open_to_write("f")
      rival.lock()
      _ = tasks.sleep(2s)
      rival.resize(1)
    } else {
      _ = tasks.sleep(1s)
      shorten("f", 5, 3, edit freed)
    }

    freed
  })

  expect io.read("f") == "1".bytes and counts == [0, 0]
}
