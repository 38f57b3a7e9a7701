test "a batch is whole lines, and stays the same until it's confirmed" {
  var backlog = Backlog.new(16)
  backlog.add("a\nb\nc")
  expect backlog.next_batch().bytes.value == "a\nb\n".bytes

  backlog.add("c\nd")
  expect backlog.next_batch().bytes.value == "a\nb\n".bytes

  backlog.confirm()
  expect backlog.confirmed_lines == 2
  batch = backlog.next_batch()
  expect batch.start == 4 and batch.bytes.value == "cc\n".bytes
}

test "only confirming makes room" {
  var backlog = Backlog.new(4)
  backlog.add("a\nbb")
  _ = backlog.next_batch()
  expect backlog.room() == 0
  backlog.confirm()
  expect backlog.room() == 2
}
