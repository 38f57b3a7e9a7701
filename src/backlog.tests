test "a batch is whole lines, and stays the same until it's confirmed" {
  var backlog = Backlog.new(16)
  backlog.add("a\nb\nc")
  expect backlog.next_batch().bytes.value == "a\nb\n".bytes

  backlog.add("c\nd")
  expect backlog.next_batch().bytes.value == "a\nb\n".bytes

  backlog.confirm()
  expect backlog.confirmed_lines == 2
  batch = backlog.next_batch()
  expect batch.start == 4 and batch.bytes.value == "cc\n".bytes
}

test "only confirming makes room" {
  var backlog = Backlog.new(4)
  backlog.add("a\nbb")
  _ = backlog.next_batch()
  expect backlog.room() == 0
  backlog.confirm()
  expect backlog.room() == 2
}

test "a batch isn't the last while another is queued behind it" {
  var backlog = Backlog.new(16 << 20)
  for _ in 0..2 { backlog.add("x".repeat(full_batch_size) + "\n") }
  expect backlog.waiting.is_empty() and not backlog.is_on_last_batch()
  backlog.confirm()
  expect backlog.is_on_last_batch()
}

test "a long backlog comes out a batch at a time" {
  var backlog = Backlog.new(16 << 20)
  line = "x".repeat((1 << 20) - 1) + "\n"
  for _ in 0..9 { backlog.add(line) }
  for (megabytes, is_last) in [(4, false), (4, false), (1, true)] {
    expect backlog.next_batch().bytes.size == megabytes << 20
    expect backlog.is_on_last_batch() == is_last
    backlog.confirm()
  }

  expect backlog.confirmed_lines == 9 and not backlog.has_lines()
}

test "the first lines of a batch can be confirmed alone" {
  var backlog = Backlog.new(16)
  backlog.add("a\nb\nc\nd")
  _ = backlog.next_batch()
  lines = each(0..=3)
  backlog.split_oldest(2 * lines)
  expect backlog.next_batch().bytes.value == "a\nb\nc\n"[..2 * lines].bytes
  backlog.confirm()
  expect backlog.confirmed_lines == lines and backlog.held_lines() == 3 - lines
  expect backlog.next_batch().bytes.value == "a\nb\nc\n"[2 * lines..].bytes
}
