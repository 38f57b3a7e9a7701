// What trim cuts. It only shortens files, and its count is exact.
import file_details
import server/scenarios {
  CommandResult, main_host, power_loss, read_file_bytes, run_command, start_command, write_file,
}
import /src/blocks { Label }
import /src/main { with_tool }
import /src/scenes/helpers/checks { checked_trim }
import /src/scenes/helpers/machine { all_files, id_of, pieces_in, sweep_x, sweep_y }
import /src/scenes/helpers/outputs {
  acknowledged, advice_in, freed, freed_by, untrusted_bytes, untrusted_bytes_at_end,
}
import /src/scenes/helpers/turns { Turn, both_folders, resume_after }

with scenarios

test "trim gives back what failed tries took, and the run can still be resumed" {
  with_tool(() => {
    write_file("a/notes.txt", "probe B, 4.2 K\n")
    first = "begin iv-1\n0.1 2.3\nend\n"
    second = "begin iv-2\n0.1 2.2\nend\n"
    expect run_command("write a b --inject flush:1:full", input: first).stdout == "ack 3\n"
    expect run_command("trim b a") == freed(4096)
    expect run_command("report a b").stdout.contains("{pieces_in("a")[0]}: 8192 of 8192 bytes")
    expect run_command("trim a b") == freed(0)

    command = "write a b --resume last --after 1 --inject flush:1-2"
    resumed = run_command(command, input: "0.1 2.3\nend\n" + second)
    expect resumed.exit_code == 0 and resumed.stdout == "ack 6\n"
    expect run_command("trim a b a") == freed(8192)
    expect run_command("read a b") == CommandResult { stdout: first + second }
    expect read_file_bytes("a/notes.txt") == "probe B, 4.2 K\n".bytes
  })
}

test "trim works on a full disk, and cuts pages that the next piece has overruled" {
  with_tool(() => {
    _ = run_command(
      "write a b --memory 20 --inject flush:{each(4, 5, 6)}",
      input: sweep_x + sweep_y,
    )
    main_host().edit_disk((edit disk) => disk.free_bytes = 0)
    expect run_command("trim a b") == freed(4096)
    expect run_command("read a b") == CommandResult { stdout: sweep_x + sweep_y }
  })
}

test "what a writer left as it gave up is cut, but for its last piece until the run is resumed" {
  with_tool(() => {
    // Each line is a batch.
    command = "write a b --memory 2 --patience {each("0s", "1s")} --inject flush:{each(1..=6)}-"
    result = run_command(command, input: "1\n2\n3\n")
    stored = run_command("read a b")
    untrusted = untrusted_bytes()
    kept = untrusted_bytes_at_end()
    trimmed = run_command("trim a b")
    expect untrusted > 0 and trimmed.exit_code == 0 and freed_by(trimmed) == untrusted - kept
    expect untrusted_bytes() == kept and trimmed.stderr.count("is left") == min(kept, 1)
    power_loss()
    expect run_command("read a b") == stored

    rest = "1\n2\n3\n"[2 * acknowledged(result.stdout)..]
    expect run_command("write a b {advice_in(result.stderr)}", input: rest).exit_code == 0
    expect run_command("trim a b").exit_code == 0 and untrusted_bytes() == 0
    expect run_command("read a b").stdout == "1\n2\n3\n"
  })
}

test "trim empties a piece with half a label, but not a copy of labels or what a link leads to" {
  with_tool(() => {
    name = "a/1800000000000-0000beef"
    write_file("a/notes", "probe B")
    write_file("{name}-000003.labels-of-000001", "half a label")
    main_host().run_function(() => {
      file_details.make_symlink("notes", "a/1800000000000-0000beef-000002.piece") catch e {
        panic("{e}")
      }
    })

    id = id_of("{name}-000004.piece")
    label = Label { id, start: 0, end: 0, length: 8192, is_last: true }
    write_file("{name}-000004.piece", label.block() + label.block())

    var expected = all_files()
    expected["{name}-000001.piece"] = []
    write_file("{name}-000001.piece", "half")
    expect run_command("trim a") == freed(4) and all_files() == expected
  })
}

test "trim goes on past a folder that isn't there or can't be listed, and needs one" {
  with_tool(() => {
    missing = CommandResult {
      exit_code: 3,
      stdout: "freed 0 bytes\n",
      stderr: "sweeps: \"nowhere\": no such file or folder\n",
    }

    expect run_command("trim a nowhere") == missing
    mistaken = run_command(each("trim", "trim a --all"))
    expect mistaken.exit_code == 2 and mistaken.stdout == ""

    _ = run_command("write a b --inject flush:1:full", input: sweep_x)
    write_file("c/notes", "")
    main_host().edit_disk((edit disk) => disk.denied = ["c"])
    folder = each("nowhere", "c", "a/notes")
    result = run_command("trim {folder} a b")
    expect result.exit_code == 3 and result.stdout == "freed 4096 bytes\n"
    expect result.stderr.contains(folder)
  })
}

test "a trim whose output is lost says so" {
  with_tool(() => {
    process = start_command("trim a")
    process.close_output()
    expect process.wait_for_exit(1m) == 3
  })
}

test "whichever of trim's calls fails, its count is exact, it loses nothing, and it can be run again" {
  with_tool(() => {
    // The first piece has an overruled page, the second a stored and a failed one, the third one
    // more. A fourth takes over from that.
    _ = run_command(
      "write a b --memory 2 --patience 0s --inject flush:5:full --inject flush:9-",
      input: "1\n2\n3\n",
    )
    _ = run_command("write a b --resume last --after 2")
    untrimmed = all_files()
    expect untrusted_bytes() == 3 * 4096

    // The last of these runs makes too few calls to meet its failure.
    for good_calls in 0..300 {
      for path, bytes in untrimmed { write_file(path, bytes) }
      main_host().edit_disk((edit disk) => disk.failing_calls = [good_calls])
      result = checked_trim(() => run_command("trim a b"))
      is_unmet =
        main_host().edit_disk((edit disk) => not replace(edit disk.failing_calls, []).is_empty())
      expect is_unmet or good_calls < 299
      expect freed_by(result) == 3 * 4096 or not result.stderr.is_empty()
      expect run_command("read a b").stdout == "1\n2\n"
    }
  })
}

test "a trim after each of a run's writers changes nothing that reads back, and the run goes on" (
  turns: [Turn; 3],
  power_cuts: [u8; 3],
) {
  with_tool(() => {
    lines = List.filled_by(12, i => "{i}\n")
    var acked = 0
    for index, turn in turns {
      acked = max(acked, turn.play(turn.folders(both_folders), lines, acked))

      stored = run_command("read a b")
      untrusted = untrusted_bytes()
      result = checked_trim(() => run_command("trim a b"))
      expect run_command("read a b") == stored
      expect freed_by(result) == untrusted - untrusted_bytes()
      problems = result.stderr.lines().filter(line => not line.ends_with("taken over from it"))
      expect result.stderr.is_empty() == (untrusted_bytes() == 0)
      expect (result.exit_code == 3) == not problems.is_empty()
      expect problems.all(line => line.ends_with("power cut") or line.ends_with("all be read"))

      if power_cuts[index] % 2 == 0 {
        main_host().edit_disk((edit disk) => disk.restart(Int(power_cuts[index] / 2)))
      }

      after = run_command("read a b")
      expect after.exit_code != 3 and after.stdout.starts_with(lines[..acked].join(""))
    }

    expect run_command("write a b {resume_after(0)}", input: lines.join("")).stdout == "ack 12\n"
    expect run_command("trim a b").exit_code == 0 and untrusted_bytes() == 0
    expect run_command("read a b").stdout == lines.join("")
  })
}
