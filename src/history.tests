fn at(time: Duration) -> MonotonicTime { MonotonicTime.distant_past() + 1h + time }

test "one error is waited out, and a second soon after changes folders" {
  var history = History.new(3, 5m)
  expect history.note_failure(:other, at(0s)) == :wait(100ms) and history.current == 0
  history.note_success()
  expect history.note_failure(:other, at(9m)) == :change_folder and history.current == 1
}

test "an old error is forgiven" {
  var history = History.new(2, 5m)
  _ = history.note_failure(:other, at(0s))
  history.note_success()
  expect history.note_failure(:other, at(10m)) == :wait(100ms) and history.current == 0
}

test "a folder that needs the operator is left at once" {
  var history = History.new(2, 5m)
  reason: FsError = each(:full, :read_only, :denied, :missing, :not_folder)
  expect history.note_failure(reason, at(0s)) == :change_folder and history.current == 1
}

test "a folder that has never failed comes before one that has" {
  var history = History.new(3, 5m)
  _ = history.note_failure(:full, at(0s))
  history.note_success()
  expect history.note_failure(:full, at(1h)) == :change_folder and history.current == 2
  history.note_success()
  expect history.note_failure(:full, at(2h)) == :change_folder and history.current == 0
}

test "when every folder fails they take turns, with longer and longer pauses, until it stops" {
  var history = History.new(2, 1m), now = 0s, turns = List<(Int, Int)>()
  expect history.note_failure(:full, at(now)) == :change_folder
  while history.note_failure(:full, at(now)) is :wait(pause) {
    turns.push((history.current, pause.ms()))
    now += pause
  }

  expect turns.map(turn => turn.0) == [0, 1, 0, 1, 0, 1, 0, 1, 0, 1, 0, 1]
  expect turns.map(turn => turn.1)[..9] == [100, 200, 400, 800, 1600, 3200, 6400, 10_000, 10_000]
  expect now >= 1m
}

test "once a stop is taken back, the pauses and the choice of folders are the usual ones" {
  var history = History.new(2, 0s)
  expect history.note_failure(:full, at(0s)) == :change_folder
  expect history.note_failure(:full, at(1s)) == :stop
  expect history.keep_trying() == 100ms and history.current == 0
  expect history.note_failure(:full, at(1000h)) == :wait(200ms) and history.current == 1

  // In the next outage, a first error is still waited out in the same folder.
  history.note_success()
  expect history.note_failure(:other, at(2000h)) == :wait(100ms) and history.current == 1
}

test "with no patience, each folder still gets a try" {
  var history = History.new(2, 0s)
  expect history.note_failure(:other, at(0s)) == :change_folder
  expect history.note_failure(:other, at(0s)) == :stop
}
