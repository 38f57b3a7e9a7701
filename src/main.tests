// These tests run the real main on a simulated machine.
import file_details
import random
import sim
import tasks
import server/scenarios {
  CommandResult, main_host, power_loss, read_file_bytes, run_command, set_disk_fault, start_command,
  wait, write_file,
}
import ./blocks { Label }
import ./scenes/helpers/checks { checked_trim, expect_no_cut }
import ./scenes/helpers/machine {
  all_files, back_up, contents, edit_file, has_both_labels, id_of, lose_first_label, pieces_in,
  sweep_a, sweep_x, sweep_y,
}
import ./scenes/helpers/outputs {
  acknowledged, advice_in, freed, freed_by, untrusted_bytes, untrusted_bytes_at_end,
}
import ./scenes/helpers/turns { Turn, both_folders, drawn_turns, folder_choices, resume_after }

with scenarios

// Runs a test's commands on a machine that has the folders a and b.
pub fn with_tool(scene: fn()) {
  scenarios.run(main, autostart: false, files: [("a/notes", ""), ("b/notes", "")], scene)
}

test "a mistaken command line is refused" {
  with_tool(() => {
    arguments = each("write", "write a c", "write a/notes", "write a --memory 0")
    expect run_command(arguments).exit_code == 2
  })
}

test "trim gives back what failed tries took, and the run can still be resumed" {
  with_tool(() => {
    write_file("a/notes.txt", "probe B, 4.2 K\n")
    first = "begin iv-1\n0.1 2.3\nend\n"
    second = "begin iv-2\n0.1 2.2\nend\n"
    expect run_command("write a b --inject flush:1:full", input: first).stdout == "ack 3\n"
    expect run_command("trim b a") == freed(4096)
    expect run_command("report a b").stdout.contains("{pieces_in("a")[0]}: 8192 of 8192 bytes")
    expect run_command("trim a b") == freed(0)

    command = "write a b --resume last --after 1 --inject flush:1-2"
    resumed = run_command(command, input: "0.1 2.3\nend\n" + second)
    expect resumed.exit_code == 0 and resumed.stdout == "ack 6\n"
    expect run_command("trim a b a") == freed(8192)
    expect run_command("read a b") == CommandResult { stdout: first + second }
    expect read_file_bytes("a/notes.txt") == "probe B, 4.2 K\n".bytes
  })
}

test "trim goes on past a folder that isn't there or can't be listed, and needs one" {
  with_tool(() => {
    missing = CommandResult {
      exit_code: 3,
      stdout: "freed 0 bytes\n",
      stderr: "sweeps: \"nowhere\": no such file or folder\n",
    }

    expect run_command("trim a nowhere") == missing
    mistaken = run_command(each("trim", "trim a --all"))
    expect mistaken.exit_code == 2 and mistaken.stdout == ""

    _ = run_command("write a b --inject flush:1:full", input: sweep_x)
    write_file("c/notes", "")
    main_host().edit_disk((edit disk) => disk.denied = ["c"])
    folder = each("nowhere", "c", "a/notes")
    result = run_command("trim {folder} a b")
    expect result.exit_code == 3 and result.stdout == "freed 4096 bytes\n"
    expect result.stderr.contains(folder)
  })
}

test "trim works on a full disk, and cuts pages that the next piece has overruled" {
  with_tool(() => {
    _ = run_command(
      "write a b --memory 20 --inject flush:{each(4, 5, 6)}",
      input: sweep_x + sweep_y,
    )
    main_host().edit_disk((edit disk) => disk.free_bytes = 0)
    expect run_command("trim a b") == freed(4096)
    expect run_command("read a b") == CommandResult { stdout: sweep_x + sweep_y }
  })
}

test "a trim whose output is lost says so" {
  with_tool(() => {
    process = start_command("trim a")
    process.close_output()
    expect process.wait_for_exit(1m) == 3
  })
}

test "what a writer left as it gave up is cut, but for its last piece until the run is resumed" {
  with_tool(() => {
    // Each line is a batch.
    command = "write a b --memory 2 --patience {each("0s", "1s")} --inject flush:{each(1..=6)}-"
    result = run_command(command, input: "1\n2\n3\n")
    stored = run_command("read a b")
    untrusted = untrusted_bytes()
    kept = untrusted_bytes_at_end()
    trimmed = run_command("trim a b")
    expect untrusted > 0 and trimmed.exit_code == 0 and freed_by(trimmed) == untrusted - kept
    expect untrusted_bytes() == kept and trimmed.stderr.count("is left") == min(kept, 1)
    power_loss()
    expect run_command("read a b") == stored

    rest = "1\n2\n3\n"[2 * acknowledged(result.stdout)..]
    expect run_command("write a b {advice_in(result.stderr)}", input: rest).exit_code == 0
    expect run_command("trim a b").exit_code == 0 and untrusted_bytes() == 0
    expect run_command("read a b").stdout == "1\n2\n3\n"
  })
}

test "trim empties a piece with half a label, but not a copy of labels or what a link leads to" {
  with_tool(() => {
    name = "a/1800000000000-0000beef"
    write_file("a/notes", "probe B")
    write_file("{name}-000003.labels-of-000001", "half a label")
    main_host().run_function(() => {
      file_details.make_symlink("notes", "a/1800000000000-0000beef-000002.piece") catch e {
        panic("{e}")
      }
    })

    id = id_of("{name}-000004.piece")
    label = Label { id, start: 0, end: 0, length: 8192, is_last: true }
    write_file("{name}-000004.piece", label.block() + label.block())

    var expected = all_files()
    expected["{name}-000001.piece"] = []
    write_file("{name}-000001.piece", "half")
    expect run_command("trim a") == freed(4) and all_files() == expected
  })
}

test "beside a live writer, trim cuts the pieces that it has left and not its latest" {
  with_tool(() => {
    process = start_command("write a --inject flush:1-3 --inject create:4-")
    process.type_text(sweep_x)
    wait(30s)
    result = run_command("trim a")
    expect result.exit_code == 0 and result.stdout == "freed 8192 bytes\n"
    expect_no_cut("a", 0, "000003.piece\" is left as it is: a writer may still add to it")
    process.signal(:kill)
    expect_no_cut("a", 0, "000003.piece\" is left as it is: no later piece")
    expect run_command("write a --resume last --after 0").exit_code == 0
    expect run_command("trim a") == freed(4096)
  })
}

test "wherever a writer and two trims are paused, no line is lost and no byte is counted twice" {
  with_tool(() => {
    // Each line is a batch, and one try at each of the first two fails.
    command = "write a b --memory 2 --inject flush:1 --inject flush:6"
    results = simulate(only: [], () => {
      tasks.map_index(3, i => {
        if i > 0 { wait(50ms * Sim.below(4)) }
        run_command(if i == 0 { command } else { "trim b a" }, input: "1\n2\n3\n")
      })
    })

    expect results[0].exit_code == 0 and run_command("read a b").stdout == "1\n2\n3\n"
    expect results[1..].sum(result => freed_by(result)) + untrusted_bytes() == 8192
  })
}

test "trim leaves a piece whose labels are damaged or can't be read, though it has an old backup" {
  with_tool(() => {
    process = start_command("write a")
    process.type_text(sweep_x)
    wait(2s)
    if each(true, false) { back_up() }
    process.type_text(sweep_y)
    process.close_input()
    expect process.wait_for_exit(1m) == 0
    path = pieces_in("a")[0]
    if each(true, false) {
      edit_file(path, (edit bytes) => bytes[..8192].fill(0))
    } else {
      main_host().edit_disk((edit disk) => disk.denied = [path])
    }

    expect_no_cut("a b", 3, path)
  })
}

type Sign = missing_folder | damaged_label | gap

test "trim leaves a line whose only label is elsewhere, on any sign that it hasn't seen everything" {
  with_tool(() => {
    sign = each(Sign.all)
    folders = if sign is :gap { "b a --inject write:2:full" } else { "a" }

    // The second line's label reads back, so a writer in b copies it and acknowledges the line.
    _ = run_command("write {folders} --memory 2 --patience 0s --inject flush:5", input: "1\n2\n")
    expect run_command("write b a --resume last --after 1", input: "2\n").stdout == "ack 2\n"

    // That label is then damaged, or turns out to have been lost by its flush.
    if sign is :damaged_label {
      edit_file(pieces_in("a")[0], (edit bytes) => bytes[..4096].fill(0))
    } else {
      lose_first_label(pieces_in("a")[0])
    }

    expect_no_cut(if sign is :missing_folder { "a nowhere" } else { "a" }, 3, "is left as it is")
    expect run_command("trim a b") == freed(0) and run_command("read a b").stdout == "1\n2\n"
  })
}

test "trim leaves overruled pages that a power cut could bring back, until the run is resumed" {
  with_tool(() => {
    // Both labels cover the line, but the last flush fails. So does making the next piece.
    main_host().edit_disk((edit disk) => disk.syncs_before_failure = 6)
    _ = run_command("write a b --patience 0s", input: "1\n")
    main_host().edit_disk((edit disk) => disk.syncs_before_failure = none)
    expect_no_cut("a b", 3, "may not outlast a power cut")

    is_power_cut = each(true, false)
    if is_power_cut { power_loss() }
    expect run_command("write a b --resume last --after 0", input: "1\n").stdout == "ack 1\n"
    expect run_command("trim a b").exit_code == 0 and untrusted_bytes() == 0
    expect run_command("read a b").stdout == "1\n"
  })
}

test "whichever of trim's calls fails, its count is exact, it loses nothing, and it can be run again" {
  with_tool(() => {
    // The first piece has an overruled page, the second a stored and a failed one, the third one
    // more. A fourth takes over from that.
    _ = run_command(
      "write a b --memory 2 --patience 0s --inject flush:5:full --inject flush:9-",
      input: "1\n2\n3\n",
    )
    _ = run_command("write a b --resume last --after 2")
    untrimmed = all_files()
    expect untrusted_bytes() == 3 * 4096

    // The last of these runs makes too few calls to meet its failure.
    for good_calls in 0..300 {
      for path, bytes in untrimmed { write_file(path, bytes) }
      main_host().edit_disk((edit disk) => disk.failing_calls = [good_calls])
      result = checked_trim(() => run_command("trim a b"))
      is_unmet =
        main_host().edit_disk((edit disk) => not replace(edit disk.failing_calls, []).is_empty())
      expect is_unmet or good_calls < 299
      expect freed_by(result) == 3 * 4096 or not result.stderr.is_empty()
      expect run_command("read a b").stdout == "1\n2\n"
    }
  })
}

test "a trim after each of a run's writers changes nothing that reads back, and the run goes on" (
  turns: [Turn; 3],
  power_cuts: [u8; 3],
) {
  with_tool(() => {
    lines = List.filled_by(12, i => "{i}\n")
    var acked = 0
    for index, turn in turns {
      acked = max(acked, turn.play(turn.folders(both_folders), lines, acked))

      stored = run_command("read a b")
      untrusted = untrusted_bytes()
      result = checked_trim(() => run_command("trim a b"))
      expect run_command("read a b") == stored
      expect freed_by(result) == untrusted - untrusted_bytes()
      problems = result.stderr.lines().filter(line => not line.ends_with("taken over from it"))
      expect result.stderr.is_empty() == (untrusted_bytes() == 0)
      expect (result.exit_code == 3) == not problems.is_empty()
      expect problems.all(line => line.ends_with("power cut") or line.ends_with("all be read"))

      if power_cuts[index] % 2 == 0 {
        main_host().edit_disk((edit disk) => disk.restart(Int(power_cuts[index] / 2)))
      }

      after = run_command("read a b")
      expect after.exit_code != 3 and after.stdout.starts_with(lines[..acked].join(""))
    }

    expect run_command("write a b {resume_after(0)}", input: lines.join("")).stdout == "ack 12\n"
    expect run_command("trim a b").exit_code == 0 and untrusted_bytes() == 0
    expect run_command("read a b").stdout == lines.join("")
  })
}

test "trim leaves a piece that no later one has taken over from, in the folders that it's given" {
  with_tool(() => {
    _ = run_command("write a --patience 0s --inject flush:{each(1, 2)}", input: sweep_a)
    path = pieces_in("a")[0]
    is_stored = run_command("read a").stdout == sweep_a
    if not is_stored { expect_no_cut("a b", 0, path) }

    expect run_command("write b a --resume last --after 0", input: sweep_a).stdout == "ack 3\n"
    lose_first_label(path)
    expect_no_cut("a", 0, path)
    expect run_command("trim a b") == freed(if is_stored { 0 } else { 4096 })
    expect run_command("read a b") == CommandResult { stdout: sweep_a }
  })
}

test "trim exits with 3 for a piece that it leaves, if part of its run is missing" {
  with_tool(() => {
    _ = run_command("write a", input: "begin a\n1\n")
    faults = "--patience 0s --inject flush:2 --inject create:2"
    _ = run_command("write b a --resume last --after 2 {faults}", input: "2\n3\n")
    expect run_command("write a b --resume last --after 2", input: "2\n3\nend\n").exit_code == 0
    lose_first_label(pieces_in("b")[0])
    expect_no_cut("b", 3, pieces_in("b")[0])
    expect run_command("read a b") == CommandResult { stdout: "begin a\n1\n2\n3\nend\n" }
  })
}

test "trim counts a damaged page as a missing part of the run" {
  with_tool(() => {
    _ = run_command("write a --memory 2 --patience 0s --inject flush:4", input: "1\n2\n")
    edit_file(pieces_in("a")[0], (edit bytes) => bytes[8192 + 30] ^= 1)
    expect_no_cut("a", 3, pieces_in("a")[0])
  })
}

test "trim leaves overruled lines to a live writer that can't see what overruled them" {
  with_tool(() => {
    // The line has its labels in a, and then fails in b.
    _ = run_command("write a b --patience 0s --inject flush:3-", input: "1\n")
    process = start_command("write a --resume last --after 1")
    wait(1s)
    expect_no_cut("a b", 0, "a writer may still add to it")
    process.type_text("2\n")
    process.close_input()
    expect process.wait_for_exit(1m) == 0 and run_command("read a b").stdout == "1\n2\n"
  })
}

test "wherever a writer is paused, trim leaves its lines, though a backup of its run was resumed" {
  with_tool(() => {
    process = start_command("write a --linger 0s")
    process.type_text("1\n")
    wait(1s)
    back_up()
    expect run_command("write b --resume last --after 1").exit_code == 0

    set_disk_fault(:slow(1s))
    process.type_text("2\n")
    wait(250ms * each(1..16))
    set_disk_fault(:ok)
    expect run_command("trim a b").stdout == "freed 0 bytes\n"
    process.close_input()
    expect process.wait_for_exit(1m) == 0 and run_command("read a b").stdout == "1\n2\n"
  })
}

// Whether each of these lines is still in a page of some file.
fn is_on_disk(lines: Str) -> Bool {
  files = all_files().values()
  lines.lines().all(line => files.any(bytes => bytes.contains("{line}\n")))
}

test "trim destroys no acknowledged line, unless both it and a resume went without a folder" {
  set_time_limit(120s)
  seed = each(0..300)
  with_tool(() => {
    // In half of the histories every writer has all the folders, and in the rest every trim has.
    is_trim_blind = seed % 4 < 2
    write_file("c/notes", "")
    var acked = List<Text>()
    for writer, turn in drawn_turns(seed) {
      every_folder = ["a b c", "b c a", "c a b"][turn.seed % 3]
      given: Text = if is_trim_blind { every_folder } else { turn.folders(folder_choices) }
      (lines, after) = turn.plan(writer, given)
      acked.push(lines[..turn.play(given, lines, after)].join(""))

      // A label whose flush was only said to fail is on the disk, and could as well have been lost.
      if turn.when % 2 == 0 {
        for path in pieces_in("a") + pieces_in("b") + pieces_in("c") {
          if has_both_labels(path) { lose_first_label(path) }
        }
      }

      stored = run_command("read a b c")
      for folders in if is_trim_blind { folder_choices[2..] } else { folder_choices[..1] } {
        _ = checked_trim(() => run_command("trim {folders}"))
      }

      expect acked.all(text => is_on_disk(text)) and run_command("read a b c") == stored
    }
  })
}

test "trim leaves overruled pages while their rewritten copy is damaged" {
  with_tool(() => {
    _ = run_command("write a b --inject flush:{each(2, 3)}:full", input: sweep_a)
    path = pieces_in("b")[0]
    intact = contents(path)
    edit_file(path, (edit bytes) => bytes[8215] ^= 1)
    expect_no_cut("a b", 3, pieces_in("a")[0])
    expect run_command("read a") == CommandResult { stdout: sweep_a }

    write_file(path, intact)
    expect run_command("trim a b") == freed(4096)
  })
}

// Those of these lines that a read of some of the folders gives.
fn recoverable(lines: Str) -> List<Text> {
  outputs = (folder_choices + ["c"]).map(folders => run_command("read {folders}").stdout)
  lines.lines().filter(line => outputs.any(output => output.contains(line))).map(line => "{line}")
}

test "whichever block is damaged, trim takes away no acknowledged line that could be recovered" {
  set_time_limit(120s)
  seed = each(0..100)
  with_tool(() => {
    // Each line is a batch, and two flushes fail.
    var rng = random.new(seed)
    write_file("c/notes", "")
    input = "one\ntwo\nsix\n"
    faults = List.filled_by(2, _ => "--inject flush:{1 + rng.below(9)}:full").join(" ")
    expect run_command("write a b c --memory 4 {faults}", input: input).exit_code == 0

    paths = pieces_in("a") + pieces_in("b") + pieces_in("c")
    edit_file(paths[rng.below(paths.size)], (edit bytes) => {
      block = 1 + rng.below(bytes.size / 4096 - 1)
      for at in if block == 1 { [0, 1] } else { [block, block] } { bytes[at * 4096 + 4] = 0 }
    })

    before = recoverable(input)
    _ = checked_trim(() => run_command("trim a b c"))
    expect recoverable(input) == before
  })
}
