expect Fault.read("flush:3") == Fault { step: :flush, first: 3, last: 3, kind: :io }
expect Fault.read("write:2-5:full") == Fault { step: :write, first: 2, last: 5, kind: :full }
expect Fault.read("create:2-:denied")?.last == Int.max_value()

test "a mistaken fault is refused" {
  text = each("", "flush", "flush:", "flush:0", "flush:3-2", "flush:-2", "read:1", "flush:1:wet")
  expect Fault.read(text) is none
}

test "each step has its own count" {
  var faults = Faults.new([Fault { step: :flush, first: 2, last: 3, kind: :full }])
  faults.check(:flush, "a")
  faults.check(:write, "a")
  faults.check(:write, "a")
  for _ in 0..2 {
    expect faults.check(:flush, "a") fails io.Error { reason: :full, .. }
  }

  faults.check(:flush, "a")
}
