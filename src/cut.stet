// Shortens one file. Nothing else in the program opens a piece for writing a second time.
import io

// Cuts a file that was seen with `seen_size` bytes, and adds to `freed` how much shorter it became.
// It isn't flushed, since that would cover bytes whose flush has failed.
pub fn shorten(path: Path, seen_size: Size, length: Size, edit freed: Int) {
  claim never uses files except [files.read, io.open_to_write, io.File.lock, io.File.resize]
  claim before io.open_to_write(opened, create, _) { opened == path and not create }

  // It cuts at most once, and only a file that it has locked and then found to be longer.
  claim io.File.resize.calls.size <= 1
  claim before io.File.size(_) { io.File.lock returned _ }
  claim before io.File.resize(_, to) {
    to == length and last io.File.size returned size and to < size
  }

  // It counts just what the file lost.
  claim io.File.resize called or freed == old freed
  claim not io.File.resize returned _
    or (last io.File.size returned size and freed == old freed + size - length)

  // Unless it fails, the file is no longer than that afterward.
  claim if succeeds {
    io.File.resize returned _ or (last io.File.size returned size and size <= length)
  }

  file = io.open_to_write(path, create: false)

  // Otherwise two trims could count the same bytes, or one lengthen what the other had cut.
  file.lock()
  size = file.size()
  if size > seen_size { fail file.error(:changed) }
  if size <= length { return }
  file.resize(length) catch e {
    // A cut that reports an error may have happened all the same.
    freed += size - (file.size() catch _ { fail e })
    fail e
  }

  freed += size - length
}
