import system { Disk, FakeDisk }
import ./blocks { LabelCopyId, first_page_at }
import ./piece
import ./samples { add_piece, back_up, id_of, path_of, run_id }

with Fs, Disk, FileInfo, FileControl = FakeDisk.new()

fn change(path: Str, harm: fn(edit List<u8>)) {
  var bytes = copy Fs.files.get(path) else panic("there's no such file")
  harm(edit bytes)
  Fs.files[path] = bytes
}

fn resume(after: Size = 0, wanted: Wanted = :named(run_id)) -> Resumed {
  take_over(["a", "b"], wanted, after, 1m)
}

test "the input may begin after any line that the run holds, and no later" {
  _ = add_piece(1, 0, ["1\n", "22\n"])
  expect [0, 1, 2].map(after => resume(Size(after)).scanner.position) == [0, 2, 5]
  expect resume(3) fails Refusal { exit_code: 2, .. }
}

test "the last run is the one that a report lists last, and another's damage doesn't matter" {
  later = RunId { started: 1, tag: 3 }
  _ = add_piece(1, 0, ["1\n"], run: later)
  _ = add_piece(1, 0, ["1\n"])
  change(path_of("a", 1), (edit bytes) => bytes[..first_page_at].fill(0))
  expect resume(wanted: :last).lock.run == later
  expect resume() fails Refusal { exit_code: 3, .. }
  expect resume(wanted: :named(RunId { started: 1, tag: 4 })) fails Refusal { exit_code: 2, .. }
}

test "damage is refused wherever it is, unless a backup makes up for it" {
  _ = add_piece(1, 0, ["1\n", "2\n"])
  _ = add_piece(2, 4, ["3\n", "4\n"])
  (number, from, to) = (each(1, 2), each(0, 8192, 12_288), each(8200, 12_300))
  if from > to { return }
  has_backup = each(true, false)
  if has_backup { back_up(number) }
  change(path_of("a", number), (edit bytes) => bytes[from..to].fill(0))
  if has_backup {
    expect resume(4).scanner.position == 8
  } else {
    expect resume(each(0, 4, 5)) fails Refusal { exit_code: 3, .. }
  }
}

test "an old backup doesn't stand in for a last piece whose labels can't be read" {
  _ = add_piece(1, 0, ["1\n"])
  back_up(1)
  io.remove("a/{id_of(1).file_name()}")
  _ = add_piece(1, 0, ["1\n", "2\n"])
  if each(true, false) {
    change(path_of("a", 1), (edit bytes) => bytes[..first_page_at].fill(0))
  } else {
    Fs.denied = [path_of("a", 1)]
  }

  expect resume() fails Refusal { exit_code: 3, .. }

  // The next piece says how much the unreadable one matters.
  _ = add_piece(2, 2, [])
  expect resume(1).scanner.end() == 2
}

test "where a run branches, a read error on any label refuses a resume" {
  _ = add_piece(1, 0, ["1\n"])
  _ = add_piece(2, 2, ["2\n"])

  // A resume that never saw the second piece stored the same line, and one more.
  is_branched = each(true, false)
  if is_branched {
    _ = add_piece(3, 2, ["2\n3\n"], Stint { first: 3, follows: 1, start: 2, author: 1 })
  }

  expect resume().scanner.end() == if is_branched { 6 } else { 4 }

  // The first read is of one of the first piece's labels.
  Disk.read_at.answer_next(:failed(:other))
  if is_branched {
    expect resume() fails Refusal { exit_code: 3, .. }
  } else {
    expect resume().scanner.end() == 4
  }
}

test "a read error in a copy of the last piece refuses a resume, if that copy seems to be empty" {
  _ = add_piece(1, 0, ["1\n"])
  back_up(1)
  is_empty = each(true, false)
  if is_empty { change(path_of("a", 1), (edit bytes) => bytes.clear()) }
  Disk.read_at.answer_next(:failed(:other))
  if is_empty {
    expect resume() fails Refusal { exit_code: 3, .. }
  } else {
    expect resume().scanner.end() == 2
  }
}

test "a label is doubtful until a whole copy of it is followed by its writer's piece" {
  label = add_piece(1, 0, ["1\n"])
  piece.copy_labels("b", label, 2)
  expect resume().doubtful_labels == [label]
  expect highest_number(survey.of(["a", "b"]).runs[0]) == 2

  third = add_piece(3, 2, [])
  expect resume().doubtful_labels == [label, third]

  piece.copy_labels("b", label, 4)
  fourth = add_piece(4, 2, [])
  expect resume().doubtful_labels == [fourth]

  name = LabelCopyId { piece: label.id, made_before: 4 }.file_name()
  change("b/{name}", (edit bytes) => bytes[30] ^= 1)
  expect resume().doubtful_labels == [label, fourth]
}

test "a resume numbers its pieces by the time, unless that's behind the run's or absurd" {
  now = Moment.from_ms(1_800_000_000_000)
  expect first_number(3, now) == now.micros()
  expect first_number(now.micros(), each(now, now - 1h, Moment.from_ms(-1))) > now.micros()
  expect first_number(3, Moment.from_ms(100_000_000_000_000)) <= 3 + longest_jump
}
