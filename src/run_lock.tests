import system { FakeDisk }

with Fs, Disk, FileInfo, FileControl = FakeDisk.new()

const run = RunId { started: 1_800_000_000_000, tag: 0xffff_ffff }

fn make_folders() {
  for folder in ["a", "b"] { io.make_folders("./{folder}") }
}

test "a run can be taken over once its writer has let go, and other runs at any time" {
  make_folders()
  var lock = RunLock.new(run)
  _ = lock.extend_to("b")
  expect RunLock.take_over(run, ["a", "b"], 1m) is none
  other = each(RunId { ..run, tag: 0 }, RunId { ..run, started: run.started + 1 })
  expect RunLock.take_over(other, ["a", "b"], 1m) is not none

  _ = take lock
  expect RunLock.take_over(run, ["a", "b"], 1m) is not none
}

test "a folder that's named twice is no rival" {
  make_folders()
  expect RunLock.take_over(run, ["a", "./a"], 1m) is not none
}

test "of two that take a run over at once, just one gets it" {
  make_folders()
  locks = simulate(only: [], () => {
    tasks.map_index(
      2,
      i => RunLock.take_over(run, if i == 0 { ["a", "b"] } else { ["b", "a"] }, 1m),
    )
  })

  expect locks.count(lock => lock is not none) == 1
}

test "a lock that can't be set or looked for isn't taken to be free" {
  make_folders()
  if each(true, false) {
    Disk.lock.answer_next(:failed(:unsupported))
  } else {
    Disk.is_locked.answer_next(:failed(:unsupported))
  }

  expect RunLock.take_over(run, ["a"], 1m) fails io.Error { reason: :unsupported, .. }
}

test "a run is held just while its writer has it, in the folders that it has used" {
  make_folders()
  var lock = RunLock.new(run)
  _ = lock.extend_to("b")
  expect is_held(run, ["a", "b"]) and not is_held(run, ["a"])
  expect not is_held(RunId { ..run, tag: 0 }, ["a", "b"])

  _ = take lock
  expect not is_held(run, ["a", "b"])
}
