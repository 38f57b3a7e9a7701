import system { FakeDisk }

with Fs, Disk, FileInfo, FileControl = FakeDisk.new()

const id = PieceId { run: blocks.RunId { started: 1, tag: 2 }, number: 1 }

fn Piece.add(take self, start: Size, text: Str, is_last: Bool) -> Piece {
  var faults = Faults.new([])
  batch = Batch { start, bytes: Frozen.of(copy text.bytes) }
  @append(batch, is_last, edit faults)
}

fn piece_with(text: Str) -> Piece {
  io.make_folders("a")
  Piece.create("a", id, 0, Stint {}).add(0, text, false)
}

fn block_at(index: Int) -> List<u8> {
  copy io.read(path_of("a", id))[index * block_size..(index + 1) * block_size]
}

test "what was appended outlasts a power cut" {
  _ = piece_with("one\n").add(4, "two\n", true)
  Disk.restart(each(0..5))
  expect blocks.read_label(block_at(0), id)
    == Label { id, start: 0, end: 8, length: 4 * block_size, is_last: true }
  expect blocks.read_page(block_at(3), id.run)
    == Page { offset: 4, starts_line: true, bytes: "two\n" }
}

test "a long line goes on in the next page" {
  _ = piece_with("x".repeat(page_capacity) + "y\n")
  expect blocks.read_page(block_at(3), id.run)
    == Page { offset: page_capacity, starts_line: false, bytes: "y\n" }
}

test "a page at the edge of a stretch says whether it starts a line" {
  edge = each("x", "\n")
  _ = piece_with("x".repeat(stretch_size - 1) + edge + "y\n")
  expect blocks.read_page(block_at(2 + stretch_size / page_capacity), id.run)
    == Page { offset: stretch_size, starts_line: edge == "\n", bytes: "y\n" }
}

test "after a failed flush the bytes still read back, but no label covers them" {
  piece = piece_with("one\n")
  Disk.failing_syncs = 1
  expect piece.add(4, "two\n", false) fails io.Error { .. }
  expect blocks.read_page(block_at(3), id.run) is not none
  expect blocks.read_label(block_at(each(0, 1)), id)?.length == 3 * block_size
}

test "only the part of a batch that's beyond the piece's end is written" {
  piece = piece_with("one\ntwo\n").add(0, "one\n", false)
  expect piece.label == Label { id, start: 0, end: 8, length: 3 * block_size, is_last: false }

  expect piece.add(4, "two\nthree\n", false).label.end == 14
  expect blocks.read_page(block_at(3), id.run)
    == Page { offset: 8, starts_line: true, bytes: "three\n" }
}
