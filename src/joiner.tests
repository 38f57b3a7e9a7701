type Symbol = letter | newline

// Cuts a stream into pages of three bytes, loses some, repeats some, and compares the result with
// the lines that the surviving pages hold whole.
test "it gives the lines that weren't damaged, once each" (symbols: List<Symbol>, copies: [u8; 8]) {
  var stream = List<u8>()
  for at, symbol in symbols {
    stream.push(if symbol is :newline { '\n' } else { u8(97 + at % 26) })
  }

  stream.push('\n')

  var joiner = Joiner.new(), lines = List<u8>()
  for offset in 0..stream.size by 3 {
    bytes = stream[offset..min(offset + 3, stream.size)]
    page = Page { offset, starts_line: offset == 0 or stream[offset - 1] == '\n', bytes }
    for _ in 0..Int(copies[offset / 3 % 8] % 3) { _ = joiner.add(page, stream.size, edit lines) }
  }

  var expected = List<u8>(), start = 0
  for at, byte in stream {
    if byte != '\n' { continue }
    var is_whole = true
    for inside in start..=at {
      if copies[inside / 3 % 8] % 3 == 0 { is_whole = false }
    }

    if is_whole { expected.extend(stream[start..=at]) }
    start = at + 1
  }

  expect lines == expected
}

test "a page past the trusted end is left out" {
  var joiner = Joiner.new(), lines = List<u8>()
  expect joiner.add(Page { offset: 2, starts_line: true, bytes: "1\n" }, 4, edit lines)
    == Gap { from: 0, to: 2 }
  expect joiner.add(Page { offset: 4, starts_line: true, bytes: "2\n" }, 4, edit lines) is none
  expect lines == "1\n".bytes
}

test "skipping into the middle of a line drops both of its parts" {
  var joiner = Joiner.new(), lines = List<u8>()
  _ = joiner.add(Page { offset: 0, starts_line: true, bytes: "1\n2" }, 9, edit lines)
  expect joiner.skip_to(3) is none and joiner.skip_to(5) == Gap { from: 3, to: 5 }
  expect joiner.add(Page { offset: 5, starts_line: false, bytes: "2\n3\n" }, 9, edit lines) is none
  expect lines == "1\n3\n".bytes
}
