// A resume keeps what the run held, and what it acknowledges is durable.
import server/scenarios {
  CommandResult, main_host, power_loss, read_file_bytes, remove_file, run_command, write_file,
}
import /src/main { with_tool }
import /src/scenes/helpers/machine {
  all_files, contents, edit_file, file_name, lose_first_label, pieces_in, sweep_x, sweep_y,
}
import /src/scenes/helpers/outputs { acknowledged, lines_in }
import /src/scenes/helpers/turns { Turn, both_folders }

with scenarios

// Damages each label of each file in turn, and expects these lines to read back all the same.
fn expect_to_outlast_any_label(lines: Str) {
  expect run_command("read a b").stdout.starts_with(lines)
  for path, bytes in all_files() {
    for at in [30, 4096 + 30].filter(at => at < bytes.size) {
      edit_file(path, (edit damaged) => damaged[at] ^= 1)
      expect run_command("read a b").stdout.starts_with(lines)
      write_file(path, bytes)
    }
  }
}

// Runs a writer on a disk whose flushes all fail after this many.
fn run_until_flushes_fail(good_flushes: Int, arguments: Str, input: Str) -> CommandResult {
  main_host().edit_disk((edit disk) => disk.syncs_before_failure = good_flushes)
  result = run_command("write a --patience 0s {arguments}", input: input)
  main_host().edit_disk((edit disk) => disk.syncs_before_failure = none)
  result
}

test "a line whose label's flush was lost is durable once a resumed writer acknowledges it" {
  with_tool(() => {
    // The flush of the second line's first or second label fails, but that label reads back.
    _ = run_until_flushes_fail(each(7, 8), "--memory 2", "1\n2\n")
    expect run_command("read a").stdout == "1\n2\n"

    // So may any flush of a first resume.
    _ = run_until_flushes_fail(each(0..7), "--resume last --after 2", "3\n")
    expect run_command("write b a --resume last --after 1", input: "2\n").stdout == "ack 2\n"
    power_loss()
    expect_to_outlast_any_label("1\n2\n")
  })
}

test "a resume makes up for a label that's already damaged, in any piece" {
  with_tool(() => {
    _ = run_command("write a --memory 2 --inject write:2", input: "1\n2\n")
    for path in pieces_in("a") { edit_file(path, (edit bytes) => bytes[30] ^= 2) }
    expect run_command("write a --resume last --after 2", input: "3\n").stdout == "ack 3\n"
    power_loss()
    expect_to_outlast_any_label("1\n2\n3\n")
  })
}

test "each piece's labels are copied once, however often the run is resumed" {
  with_tool(() => {
    _ = run_command("write a", input: "0\n")
    for i in 1..=4 {
      _ = run_command("write a --resume last --after {i}", input: "{i}\n")
    }

    expect all_files().count((path, _) => path.contains("labels-of")) == 4
  })
}

test "whatever fails in a resume, the run keeps what it held, and can be resumed again" {
  with_tool(() => {
    input = sweep_x + sweep_y
    _ = run_command("write a --patience 0s --inject flush:3", input: sweep_x)
    result =
      simulate(() => run_command("write b a --memory 16 --resume last --after 0", input: input))
    power_loss()
    stored = run_command("read a b")
    expect stored.exit_code != 3
      and stored.stdout.starts_with(sweep_x)
      and input.starts_with(stored.stdout)
    expect stored.stdout.count("\n") >= acknowledged(result.stdout)

    expect run_command("write a b --resume last --after 0", input: input).exit_code == 0
    expect run_command("read a b") == CommandResult { stdout: input }
  })
}

test "however each of its writers ends, a run keeps its lines, once each" (turns: [Turn; 4]) {
  with_tool(() => {
    // Each writer has its own lines for where the run doesn't reach yet.
    var acked = "", earlier = List<Text>()
    for writer, turn in turns {
      before = all_files()
      held = lines_in("a b")
      lines = held + List.filled_by(6, i => "{writer}.{i}\n")
      after = Int(turn.after) % (held.size + 1)
      last_ack = turn.play(turn.folders(both_folders), lines, after)

      stored = run_command("read a b")
      expect stored.exit_code != 3

      // Until it stores something, a power cut may take away a piece that an earlier writer failed
      // to make, and so bring back the unacknowledged lines that it overruled.
      may_go_back = turn.mishap is :power_cut and last_ack == 0
      expect lines.join("").starts_with(stored.stdout)
        or (may_go_back and earlier.any(sent => sent.starts_with(stored.stdout)))
      earlier.push(lines.join(""))
      if last_ack > acked.count("\n") { acked = lines[..last_ack].join("") }
      expect stored.stdout.starts_with(acked)
      if turn.mishap is :nothing {
        expect stored.stdout.starts_with(lines[..after].join("") + turn.input(lines, after))
      }

      if turn.mishap is not :power_cut {
        expect stored.stdout.starts_with(held.join(""))
        expect before.all((path, bytes) => read_file_bytes(path) == bytes)
      }
    }

    power_loss()
    expect run_command("read a b").stdout.starts_with(acked)
  })
}

test "whichever call fails, a reader says so or gives every line, and a resume drops none" {
  set_time_limit(120s)
  with_tool(() => {
    // The run's last lines have only a first label, in a piece or in a resume's copy of it.
    _ = run_command(
      "write a b --memory 2 --patience 0s --inject write:2:full --inject flush:5",
      input: "1\n2\n",
    )
    match each(0..4) {
      0 => {}
      1 => write_file("a/{file_name(pieces_in("b")[0])}", contents(pieces_in("b")[0]))
      2 => _ = run_command(
        "write a b --resume last --after 2 --patience 0s --inject flush:2",
        input: "3\n",
      )
      else => {
        _ = run_command("write a b --resume last --after 2")
        remove_file(pieces_in("a")[1])
        lose_first_label(pieces_in("b")[0])
      }
    }

    files = all_files()
    stored = run_command("read a b").stdout
    expect stored.starts_with("1\n2\n")
    command = each("read a b", "write a b --resume last --after 0 --patience 0s")

    // One call fails, or two in a row, as when neither label of a file can be read.
    more: List<Int> = each([], [0])
    for good_calls in 0..1000 {
      main_host().edit_disk((edit disk) => disk.failing_calls = [good_calls] + more)
      result = run_command(command)
      unmet = main_host().edit_disk((edit disk) => replace(edit disk.failing_calls, []))
      if command.starts_with("read") and result.stdout != stored {
        expect result.exit_code == 3 and result.stderr.contains("reported an error")
      }

      expect run_command("read a b").stdout == stored
      if unmet.size > more.size { return }
      for path, _ in all_files() {
        if not files.has(path) { remove_file(path) }
      }
    }

    panic("the command never got past its failure")
  })
}
