import codec

const run = RunId { started: 1_800_000_000_000, tag: 0xbeef }
const piece = PieceId { run, number: 2 }
const label = Label { id: piece, start: 16, end: 32, length: 12_288, is_last: true }

fn sample_page() -> List<u8> {
  Page { offset: 16, starts_line: true, bytes: "1.5\n" }.block(run)
}

test "a label reads back" (any_label: Label) {
  expect read_label(any_label.block(), any_label.id) == any_label
}

test "a page reads back" (any_run: RunId, offset: Size, starts_line: Bool, byte: u8) {
  bytes = List.filled(each(0, 1, page_capacity), byte)
  page = Page { offset, starts_line, bytes }
  expect read_page(page.block(any_run), any_run) == page
}

// Old files have to stay readable, so these bytes must never change.
test "the layout is fixed" {
  expect codec.hex(label.block()[..53])
    == "244da73453574c3100505c18a3010000efbe00000200000000000000"
      + "10000000000000002000000000000000003000000000000001"
  stint = Stint { first: 3, follows: 2, start: 16, author: 1 }
  expect codec.hex(Label { ..label, stint }.block()[53..85])
    == "0300000000000000020000000000000010000000000000000100000000000000"
  expect codec.hex(sample_page()[..23]) == "76eb9371535750311000000000000000040001312e350a"
}

test "a change to any one byte is noticed" {
  var label_block = label.block(), page_block = sample_page()
  for at in 0..block_size {
    label_block[at] ^= 0x10
    page_block[at] ^= 0x10
    expect read_label(label_block, piece) is none and read_page(page_block, run) is none
    label_block[at] ^= 0x10
    page_block[at] ^= 0x10
  }
}

test "zeros, a short block, and another piece's or run's blocks are refused" {
  zeros = List.filled(block_size, u8(0))
  expect read_label(zeros, piece) is none and read_page(zeros, run) is none
  expect read_page(sample_page()[..block_size - 1], run) is none
  expect read_page(label.block(), run) is none and read_label(sample_page(), piece) is none
  expect read_label(label.block(), PieceId { run, number: 3 }) is none
  expect read_label(label.block(), PieceId { ..piece, run: RunId { ..run, started: 1 } }) is none
  expect read_page(sample_page(), RunId { ..run, tag: 1 }) is none
}

test "a file name reads back" (id: PieceId) { expect parse_file_name(id.file_name()) == id }

expect piece.file_name() == "1800000000000-0000beef-000002.piece"
expect parse_file_name("1800000000000-0000beef-2.piece") is none
expect parse_file_name("notes.txt") is none

test "a label copy's name reads back, and isn't a piece's" (id: LabelCopyId) {
  expect parse_label_copy_name(id.file_name()) == id and parse_file_name(id.file_name()) is none
}

expect LabelCopyId { piece, made_before: 5 }.file_name()
  == "1800000000000-0000beef-000005.labels-of-000002"

expect parse_label_copy_name("1800000000000-0000beef-000005.labels-of-2") is none
