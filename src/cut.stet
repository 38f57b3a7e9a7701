// Shortens one file. Nothing else in the program opens a piece for writing a second time.
import io

// Cuts a file that was seen with `seen_size` bytes, and adds to `freed` how much shorter it became.
// It isn't flushed, since that would cover bytes whose flush has failed.
pub fn shorten(path: Path, seen_size: Size, length: Size, edit freed: Int) {
  file = io.open_to_write(path, create: false)

  // Otherwise two trims could count the same bytes, or one lengthen what the other had cut.
  file.lock()
  size = file.size()
  if size > seen_size { fail file.error(:changed) }
  if size <= length { return }
  file.resize(length) catch e {
    // A cut that reports an error may have happened all the same.
    freed += size - (file.size() catch _ { fail e })
    fail e
  }

  freed += size - length
}
