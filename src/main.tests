// These tests run the real main on a simulated machine.
import file_details
import random
import sim
import tasks
import server/scenarios {
  CommandResult, HostProcess, main_host, move_clock, power_loss, read_file_bytes, remove_file,
  run_command, set_disk_fault, start_command, wait, write_file,
}
import ./blocks { Label, LabelCopyId, PieceId, Stint }
import ./scenes/helpers/checks { checked_trim, expect_around_trim, expect_no_cut, expect_refusal }
import ./scenes/helpers/machine {
  all_files, back_up, contents, edit_file, file_name, has_both_labels, id_of, lose_first_label,
  pieces_in, rename, replace_with_copy, sweep_a, sweep_x, sweep_y,
}
import ./scenes/helpers/outputs {
  acknowledged, advice_in, freed, freed_by, handed_back, untrusted_bytes, untrusted_bytes_at_end,
}
import ./scenes/helpers/turns { Turn, both_folders, drawn_turns, folder_choices, resume_after }

with scenarios

// Runs a test's commands on a machine that has the folders a and b.
pub fn with_tool(scene: fn()) {
  scenarios.run(main, autostart: false, files: [("a/notes", ""), ("b/notes", "")], scene)
}

test "a mistaken command line is refused" {
  with_tool(() => {
    arguments = each("write", "write a c", "write a/notes", "write a --memory 0")
    expect run_command(arguments).exit_code == 2
  })
}

type Plight = idle | in_outage | in_spare | piece_replaced | resumed

test "a run can't be resumed while its writer is alive, and can once that's killed" {
  with_tool(() => {
    plight = each(Plight.all)
    if plight is :resumed { _ = run_command("write a") }
    process = start_command(
      "write a b " + match plight {
        :idle | :piece_replaced => ""
        :in_outage => "--inject flush:1 --inject create:2-"
        :in_spare => "--inject write:1:full"
        :resumed => "--resume last --after 0 --linger 1h"
      }
    )

    process.type_text("1\n")
    wait(30s)
    if plight is :piece_replaced { replace_with_copy() }
    expect_refusal(
      "{if plight is :in_spare { "b" } else { "b a" }} --resume last --after 0",
      2,
      "still has a writer",
    )

    process.signal(:kill)
    expect run_command("write b a --resume last --after 0", input: "1\n2\n")
      == CommandResult { stdout: "ack 2\n" }
    expect run_command("read a b").stdout == "1\n2\n"
  })
}

test "of two resumes at once, just one goes on" {
  with_tool(() => {
    _ = run_command("write a", input: "begin x\n")
    results = simulate(only: [], () => {
      tasks.map_index(2, i => {
        process =
          start_command("write {if i == 0 { "a b" } else { "b a" }} --resume last --after 1")
        process.type_text("{i}\nend\n")
        wait(1m)
        process.close_input()
        process.wait_for_exit(1m)
      })
    })

    expect results == [0, 2] or results == [2, 0]
    winner = if results[0] == 0 { 0 } else { 1 }
    expect run_command("read a b") == CommandResult { stdout: "begin x\n{winner}\nend\n" }
  })
}

test "trim gives back what failed tries took, and the run can still be resumed" {
  with_tool(() => {
    write_file("a/notes.txt", "probe B, 4.2 K\n")
    first = "begin iv-1\n0.1 2.3\nend\n"
    second = "begin iv-2\n0.1 2.2\nend\n"
    expect run_command("write a b --inject flush:1:full", input: first).stdout == "ack 3\n"
    expect run_command("trim b a") == freed(4096)
    expect run_command("report a b").stdout.contains("{pieces_in("a")[0]}: 8192 of 8192 bytes")
    expect run_command("trim a b") == freed(0)

    command = "write a b --resume last --after 1 --inject flush:1-2"
    resumed = run_command(command, input: "0.1 2.3\nend\n" + second)
    expect resumed.exit_code == 0 and resumed.stdout == "ack 6\n"
    expect run_command("trim a b a") == freed(8192)
    expect run_command("read a b") == CommandResult { stdout: first + second }
    expect read_file_bytes("a/notes.txt") == "probe B, 4.2 K\n".bytes
  })
}

test "trim goes on past a folder that isn't there or can't be listed, and needs one" {
  with_tool(() => {
    missing = CommandResult {
      exit_code: 3,
      stdout: "freed 0 bytes\n",
      stderr: "sweeps: \"nowhere\": no such file or folder\n",
    }

    expect run_command("trim a nowhere") == missing
    mistaken = run_command(each("trim", "trim a --all"))
    expect mistaken.exit_code == 2 and mistaken.stdout == ""

    _ = run_command("write a b --inject flush:1:full", input: sweep_x)
    write_file("c/notes", "")
    main_host().edit_disk((edit disk) => disk.denied = ["c"])
    folder = each("nowhere", "c", "a/notes")
    result = run_command("trim {folder} a b")
    expect result.exit_code == 3 and result.stdout == "freed 4096 bytes\n"
    expect result.stderr.contains(folder)
  })
}

test "trim works on a full disk, and cuts pages that the next piece has overruled" {
  with_tool(() => {
    _ = run_command(
      "write a b --memory 20 --inject flush:{each(4, 5, 6)}",
      input: sweep_x + sweep_y,
    )
    main_host().edit_disk((edit disk) => disk.free_bytes = 0)
    expect run_command("trim a b") == freed(4096)
    expect run_command("read a b") == CommandResult { stdout: sweep_x + sweep_y }
  })
}

test "a trim whose output is lost says so" {
  with_tool(() => {
    process = start_command("trim a")
    process.close_output()
    expect process.wait_for_exit(1m) == 3
  })
}

test "what a writer left as it gave up is cut, but for its last piece until the run is resumed" {
  with_tool(() => {
    // Each line is a batch.
    command = "write a b --memory 2 --patience {each("0s", "1s")} --inject flush:{each(1..=6)}-"
    result = run_command(command, input: "1\n2\n3\n")
    stored = run_command("read a b")
    untrusted = untrusted_bytes()
    kept = untrusted_bytes_at_end()
    trimmed = run_command("trim a b")
    expect untrusted > 0 and trimmed.exit_code == 0 and freed_by(trimmed) == untrusted - kept
    expect untrusted_bytes() == kept and trimmed.stderr.count("is left") == min(kept, 1)
    power_loss()
    expect run_command("read a b") == stored

    rest = "1\n2\n3\n"[2 * acknowledged(result.stdout)..]
    expect run_command("write a b {advice_in(result.stderr)}", input: rest).exit_code == 0
    expect run_command("trim a b").exit_code == 0 and untrusted_bytes() == 0
    expect run_command("read a b").stdout == "1\n2\n3\n"
  })
}

test "trim empties a piece with half a label, but not a copy of labels or what a link leads to" {
  with_tool(() => {
    name = "a/1800000000000-0000beef"
    write_file("a/notes", "probe B")
    write_file("{name}-000003.labels-of-000001", "half a label")
    main_host().run_function(() => {
      file_details.make_symlink("notes", "a/1800000000000-0000beef-000002.piece") catch e {
        panic("{e}")
      }
    })

    id = id_of("{name}-000004.piece")
    label = Label { id, start: 0, end: 0, length: 8192, is_last: true }
    write_file("{name}-000004.piece", label.block() + label.block())

    var expected = all_files()
    expected["{name}-000001.piece"] = []
    write_file("{name}-000001.piece", "half")
    expect run_command("trim a") == freed(4) and all_files() == expected
  })
}

test "beside a live writer, trim cuts the pieces that it has left and not its latest" {
  with_tool(() => {
    process = start_command("write a --inject flush:1-3 --inject create:4-")
    process.type_text(sweep_x)
    wait(30s)
    result = run_command("trim a")
    expect result.exit_code == 0 and result.stdout == "freed 8192 bytes\n"
    expect_no_cut("a", 0, "000003.piece\" is left as it is: a writer may still add to it")
    process.signal(:kill)
    expect_no_cut("a", 0, "000003.piece\" is left as it is: no later piece")
    expect run_command("write a --resume last --after 0").exit_code == 0
    expect run_command("trim a") == freed(4096)
  })
}

test "wherever a writer and two trims are paused, no line is lost and no byte is counted twice" {
  with_tool(() => {
    // Each line is a batch, and one try at each of the first two fails.
    command = "write a b --memory 2 --inject flush:1 --inject flush:6"
    results = simulate(only: [], () => {
      tasks.map_index(3, i => {
        if i > 0 { wait(50ms * Sim.below(4)) }
        run_command(if i == 0 { command } else { "trim b a" }, input: "1\n2\n3\n")
      })
    })

    expect results[0].exit_code == 0 and run_command("read a b").stdout == "1\n2\n3\n"
    expect results[1..].sum(result => freed_by(result)) + untrusted_bytes() == 8192
  })
}

test "trim leaves a piece whose labels are damaged or can't be read, though it has an old backup" {
  with_tool(() => {
    process = start_command("write a")
    process.type_text(sweep_x)
    wait(2s)
    if each(true, false) { back_up() }
    process.type_text(sweep_y)
    process.close_input()
    expect process.wait_for_exit(1m) == 0
    path = pieces_in("a")[0]
    if each(true, false) {
      edit_file(path, (edit bytes) => bytes[..8192].fill(0))
    } else {
      main_host().edit_disk((edit disk) => disk.denied = [path])
    }

    expect_no_cut("a b", 3, path)
  })
}

type Sign = missing_folder | damaged_label | gap

test "trim leaves a line whose only label is elsewhere, on any sign that it hasn't seen everything" {
  with_tool(() => {
    sign = each(Sign.all)
    folders = if sign is :gap { "b a --inject write:2:full" } else { "a" }

    // The second line's label reads back, so a writer in b copies it and acknowledges the line.
    _ = run_command("write {folders} --memory 2 --patience 0s --inject flush:5", input: "1\n2\n")
    expect run_command("write b a --resume last --after 1", input: "2\n").stdout == "ack 2\n"

    // That label is then damaged, or turns out to have been lost by its flush.
    if sign is :damaged_label {
      edit_file(pieces_in("a")[0], (edit bytes) => bytes[..4096].fill(0))
    } else {
      lose_first_label(pieces_in("a")[0])
    }

    expect_no_cut(if sign is :missing_folder { "a nowhere" } else { "a" }, 3, "is left as it is")
    expect run_command("trim a b") == freed(0) and run_command("read a b").stdout == "1\n2\n"
  })
}

test "trim leaves overruled pages that a power cut could bring back, until the run is resumed" {
  with_tool(() => {
    // Both labels cover the line, but the last flush fails. So does making the next piece.
    main_host().edit_disk((edit disk) => disk.syncs_before_failure = 6)
    _ = run_command("write a b --patience 0s", input: "1\n")
    main_host().edit_disk((edit disk) => disk.syncs_before_failure = none)
    expect_no_cut("a b", 3, "may not outlast a power cut")

    is_power_cut = each(true, false)
    if is_power_cut { power_loss() }
    expect run_command("write a b --resume last --after 0", input: "1\n").stdout == "ack 1\n"
    expect run_command("trim a b").exit_code == 0 and untrusted_bytes() == 0
    expect run_command("read a b").stdout == "1\n"
  })
}

// Rewrites a run that was resumed once as an earlier build would have stored it, with no stints in
// its labels, and the resumed writer's pieces numbered from `first`.
fn store_as_earlier_build(first: Size) {
  ids = all_files().filter_map((path, _) => blocks.parse_file_name(file_name(path)))
  jump = (ids.map(id => id.number).filter(number => number > 1000).min() else first) - first
  for path, bytes in all_files() {
    copied = blocks.parse_label_copy_name(file_name(path))
    id = (copied?.piece else blocks.parse_file_name(file_name(path))) else continue
    new_id = PieceId { ..id, number: if id.number > 1000 { id.number - jump } else { id.number } }
    var rewritten = copy bytes
    for at in [0, 4096] {
      label = blocks.read_label(bytes.slice(at, at + 4096) else continue, id) else continue
      rewritten[at..at + 4096].copy_from(Label { ..label, id: new_id, stint: Stint {} }.block())
    }

    name = match copied {
      some(each) => LabelCopyId { piece: new_id, made_before: each.made_before - jump }.file_name()
      none => new_id.file_name()
    }

    remove_file(path)
    write_file(path.replace(file_name(path), name), rewritten)
  }
}

// Expects trim to keep the lines that a resume in a alone stored, with its pieces numbered from
// `first` if an earlier build made them. Only then does it need a reason.
fn expect_trim_to_keep(lines: Str, first: Size, reason: Str = "don't fit together") {
  is_earlier_build = each(true, false)
  if is_earlier_build { store_as_earlier_build(first) }
  result = run_command("trim a b")
  if is_earlier_build {
    expect result.exit_code == 3 and result.stderr.contains(reason)
  } else {
    expect result.exit_code == 0 and run_command("read a b").stdout == lines
  }

  expect run_command("read a").stdout == lines
}

test "trim leaves what a writer stored after it was resumed without one of the run's folders" {
  with_tool(() => {
    // The second line fails in a, and then several times in b.
    faults = "--inject flush:{each(4, 5)}- --inject create:3 --inject create:5"
    _ = run_command("write a b --memory 2 --patience 1s {faults}", input: "1\n2\n")
    lines = "1\n2\n3\n4\n"
    command = "write a --memory 2 --resume last --after 0"
    expect run_command(command, input: lines).stdout.ends_with("ack 4\n")

    // With an earlier build's numbers, the pieces in b seem to overrule the new one.
    expect_trim_to_keep(lines, first: 3)
  })
}

test "trim leaves an overruled line that a resume without the overruling piece acknowledged" {
  with_tool(() => {
    // The line's label is written in a and overruled in b. A third piece, in a, gets no label.
    _ = run_command("write a b --patience 50ms --inject flush:2-:full", input: "1\n")
    expect pieces_in("a").size == 2 and pieces_in("b").size == 1
    write_file(pieces_in("a")[1], "")
    expect run_command("write a --resume last --after 1", input: "2\n").stdout == "ack 2\n"
    expect_trim_to_keep("1\n2\n", first: 4, reason: "missing or damaged from byte 0")
  })
}

test "whichever of trim's calls fails, its count is exact, it loses nothing, and it can be run again" {
  with_tool(() => {
    // The first piece has an overruled page, the second a stored and a failed one, the third one
    // more. A fourth takes over from that.
    _ = run_command(
      "write a b --memory 2 --patience 0s --inject flush:5:full --inject flush:9-",
      input: "1\n2\n3\n",
    )
    _ = run_command("write a b --resume last --after 2")
    untrimmed = all_files()
    expect untrusted_bytes() == 3 * 4096

    // The last of these runs makes too few calls to meet its failure.
    for good_calls in 0..300 {
      for path, bytes in untrimmed { write_file(path, bytes) }
      main_host().edit_disk((edit disk) => disk.failing_calls = [good_calls])
      result = checked_trim(() => run_command("trim a b"))
      is_unmet =
        main_host().edit_disk((edit disk) => not replace(edit disk.failing_calls, []).is_empty())
      expect is_unmet or good_calls < 299
      expect freed_by(result) == 3 * 4096 or not result.stderr.is_empty()
      expect run_command("read a b").stdout == "1\n2\n"
    }
  })
}

test "a trim after each of a run's writers changes nothing that reads back, and the run goes on" (
  turns: [Turn; 3],
  power_cuts: [u8; 3],
) {
  with_tool(() => {
    lines = List.filled_by(12, i => "{i}\n")
    var acked = 0
    for index, turn in turns {
      acked = max(acked, turn.play(turn.folders(both_folders), lines, acked))

      stored = run_command("read a b")
      untrusted = untrusted_bytes()
      result = checked_trim(() => run_command("trim a b"))
      expect run_command("read a b") == stored
      expect freed_by(result) == untrusted - untrusted_bytes()
      problems = result.stderr.lines().filter(line => not line.ends_with("taken over from it"))
      expect result.stderr.is_empty() == (untrusted_bytes() == 0)
      expect (result.exit_code == 3) == not problems.is_empty()
      expect problems.all(line => line.ends_with("power cut") or line.ends_with("all be read"))

      if power_cuts[index] % 2 == 0 {
        main_host().edit_disk((edit disk) => disk.restart(Int(power_cuts[index] / 2)))
      }

      after = run_command("read a b")
      expect after.exit_code != 3 and after.stdout.starts_with(lines[..acked].join(""))
    }

    expect run_command("write a b {resume_after(0)}", input: lines.join("")).stdout == "ack 12\n"
    expect run_command("trim a b").exit_code == 0 and untrusted_bytes() == 0
    expect run_command("read a b").stdout == lines.join("")
  })
}

test "a spare that comes back with a failed try hides nothing that a resume acknowledged" {
  with_tool(() => {
    faults = each("--patience 50ms --inject create:2:denied", "--patience 0s")
    stopped = run_command(
      "write a b --memory 14 --inject flush:4- {faults}",
      input: sweep_a + "begin b\n2\n",
    )
    expect stopped.exit_code == 3
    expect stopped.stdout == "ack 3\nunconfirmed begin b\nunconfirmed 2\n"

    move_clock(each(1s, -1h))
    rest = "begin b\n2\n3\nend\n"
    expect run_command("write a --resume last --after 3", input: rest)
      == CommandResult { stdout: "ack 7\n" }
    expect_around_trim(CommandResult { stdout: sweep_a + rest })
    expect untrusted_bytes() == 0
  })
}

// Stores "begin x" in a, and then "1" and "end" in b.
fn store_in_both() {
  expect run_command(
    "write a b --memory 8 --inject write:2:full",
    input: "begin x\n1\nend\n",
  ).stdout.ends_with("ack 3\n")
}

test "a run is named, and left whole, if a resume stored other lines in the place of acknowledged ones" {
  with_tool(() => {
    store_in_both()
    name = id_of(pieces_in("a")[0]).run.name()
    other = each("2\nend\n", "2\n", "1\n2\nend\n")
    expect run_command("write a --resume last --after 1", input: other).exit_code == 0

    folders = each("a b", "b a")
    result = run_command("read {folders}")
    expect result.exit_code == 3 and result.stderr.contains("run {name} has two versions")
    report = run_command("report {folders}")
    expect report.exit_code == 3 and report.stdout.contains("! run {name} has two versions")
    expect_no_cut(folders, 3, "run {name} has two versions")
    expect_refusal("{folders} --resume last --after 0", 3, "two versions")
    expect run_command("read a").stdout == "begin x\n" + other
  })
}

test "acknowledged lines read back once, however many of them a resume without their folder resends" {
  with_tool(() => {
    store_in_both()
    (resent, more) = each(("", ""), ("1\n", ""), ("1\nend\n", ""), ("1\nend\n", sweep_y))
    expect run_command("write a --resume last --after 1", input: resent + more).exit_code == 0
    expect_around_trim(CommandResult { stdout: "begin x\n1\nend\n" + more })
    expect untrusted_bytes() == 0

    whole = "begin x\n1\nend\n" + sweep_y + sweep_x
    expect run_command("write a b --resume last --after 0", input: whole).exit_code == 0
    expect_around_trim(CommandResult { stdout: whole })
  })
}

test "a resume may store other lines in the place of ones that had only their first label" {
  with_tool(() => {
    command = "write a b --memory 8 --patience 0s --inject write:2:full --inject flush:5"
    expect acknowledged(run_command(command, input: "begin x\n1\n2\n3\n4\n").stdout) == 1
    expect run_command("read a b").stdout == "begin x\n1\n2\n3\n4\n"
    expect run_command("write a --resume last --after 1", input: "end\n").stdout == "ack 2\n"
    expect_around_trim(CommandResult { stdout: "begin x\nend\n" })
  })
}

test "a run that an earlier build stored and resumed still reads, and can be trimmed and resumed" {
  with_tool(() => {
    _ = run_command(
      "write a b --memory 14 --patience 0s --inject flush:{each(4, 5, 6)}-",
      input: sweep_a + "2\n",
    )
    _ = run_command("write b a --resume last --after 3 --inject flush:3", input: "2\n3\n")
    store_as_earlier_build(first: 3)
    expect run_command("read b a").stdout == sweep_a + "2\n3\n"
    expect run_command("trim a b").exit_code == 0 and untrusted_bytes() == 0
    expect run_command("write a b --resume last --after 4", input: "3\n4\n").stdout == "ack 6\n"
    expect run_command("read a b").stdout == sweep_a + "2\n3\n4\n"
  })
}

test "two pieces that an earlier build gave one name aren't taken for copies of each other" {
  with_tool(() => {
    // The piece in b has a failed try, or acknowledged lines.
    is_stored = each(true, false)
    fault = if is_stored { "" } else { "--inject flush:4" }
    command = "write a b --memory 8 --patience 0s --inject write:2:full {fault}"
    _ = run_command(command, input: "begin x\n1\nend\n")
    _ = run_command("write a --resume last --after 1", input: "2\nend\n")
    store_as_earlier_build(first: 2)
    if is_stored {
      result = run_command(each("read a b", "read b a"))
      expect result.exit_code == 3 and result.stderr.contains("has two versions")
      expect_no_cut("a b", 3, "has two versions")
    } else {
      expect_around_trim(CommandResult { stdout: "begin x\n2\nend\n" })
    }
  })
}

test "a resume from an old backup doesn't hide the lines that came after it" {
  with_tool(() => {
    process = start_command("write a")
    process.type_text("begin x\n")
    wait(2s)
    back_up()
    process.type_text("1\nend\n")
    process.close_input()
    expect process.wait_for_exit(1m) == 0
    if each(true, false) {
      _ = run_command("write b --resume last --after 1", input: "1\nend\n" + sweep_y)
      expect_around_trim(CommandResult { stdout: "begin x\n1\nend\n" + sweep_y })
    } else {
      _ = run_command("write b --resume last --after 1", input: "2\nend\n")
      expect run_command("read a b").exit_code == 3
      expect_no_cut("a b", 3, "has two versions")
    }

    expect untrusted_bytes() == 0 and run_command("read a").stdout == "begin x\n1\nend\n"
  })
}

test "whichever folders a run's writers go without, what they acknowledged reads back or is warned of" {
  set_time_limit(120s)
  turns = drawn_turns(each(0..300))
  with_tool(() => {
    write_file("c/notes", "")
    var acked = List<Text>()
    for writer, turn in turns {
      folders = turn.folders(folder_choices)
      (lines, after) = turn.plan(writer, folders)
      acked.push(lines[..turn.play(folders, lines, after)].join(""))
      stored = run_command("read a b c")
      reversed = run_command("read c b a")
      expect reversed.stdout == stored.stdout and reversed.exit_code == stored.exit_code
      if stored.exit_code == 3 {
        // Only a writer that didn't see everything, and sent other lines, can be the cause.
        expect stored.stderr.contains("has two versions")
        expect turns[..writer + 1].any(each => each.has_own_lines)
        expect turns[1..writer + 1].any(each => each.folders(folder_choices).size < "a b c".size)
      } else {
        expect acked.all(text => stored.stdout.starts_with(text))
      }
    }
  })
}

test "trim leaves a piece that no later one has taken over from, in the folders that it's given" {
  with_tool(() => {
    _ = run_command("write a --patience 0s --inject flush:{each(1, 2)}", input: sweep_a)
    path = pieces_in("a")[0]
    is_stored = run_command("read a").stdout == sweep_a
    if not is_stored { expect_no_cut("a b", 0, path) }

    expect run_command("write b a --resume last --after 0", input: sweep_a).stdout == "ack 3\n"
    lose_first_label(path)
    expect_no_cut("a", 0, path)
    expect run_command("trim a b") == freed(if is_stored { 0 } else { 4096 })
    expect run_command("read a b") == CommandResult { stdout: sweep_a }
  })
}

test "trim exits with 3 for a piece that it leaves, if part of its run is missing" {
  with_tool(() => {
    _ = run_command("write a", input: "begin a\n1\n")
    faults = "--patience 0s --inject flush:2 --inject create:2"
    _ = run_command("write b a --resume last --after 2 {faults}", input: "2\n3\n")
    expect run_command("write a b --resume last --after 2", input: "2\n3\nend\n").exit_code == 0
    lose_first_label(pieces_in("b")[0])
    expect_no_cut("b", 3, pieces_in("b")[0])
    expect run_command("read a b") == CommandResult { stdout: "begin a\n1\n2\n3\nend\n" }
  })
}

test "trim counts a damaged page as a missing part of the run" {
  with_tool(() => {
    _ = run_command("write a --memory 2 --patience 0s --inject flush:4", input: "1\n2\n")
    edit_file(pieces_in("a")[0], (edit bytes) => bytes[8192 + 30] ^= 1)
    expect_no_cut("a", 3, pieces_in("a")[0])
  })
}

test "trim leaves overruled lines to a live writer that can't see what overruled them" {
  with_tool(() => {
    // The line has its labels in a, and then fails in b.
    _ = run_command("write a b --patience 0s --inject flush:3-", input: "1\n")
    process = start_command("write a --resume last --after 1")
    wait(1s)
    expect_no_cut("a b", 0, "a writer may still add to it")
    process.type_text("2\n")
    process.close_input()
    expect process.wait_for_exit(1m) == 0 and run_command("read a b").stdout == "1\n2\n"
  })
}

test "wherever a writer is paused, trim leaves its lines, though a backup of its run was resumed" {
  with_tool(() => {
    process = start_command("write a --linger 0s")
    process.type_text("1\n")
    wait(1s)
    back_up()
    expect run_command("write b --resume last --after 1").exit_code == 0

    set_disk_fault(:slow(1s))
    process.type_text("2\n")
    wait(250ms * each(1..16))
    set_disk_fault(:ok)
    expect run_command("trim a b").stdout == "freed 0 bytes\n"
    process.close_input()
    expect process.wait_for_exit(1m) == 0 and run_command("read a b").stdout == "1\n2\n"
  })
}

// Whether each of these lines is still in a page of some file.
fn is_on_disk(lines: Str) -> Bool {
  files = all_files().values()
  lines.lines().all(line => files.any(bytes => bytes.contains("{line}\n")))
}

test "trim destroys no acknowledged line, unless both it and a resume went without a folder" {
  set_time_limit(120s)
  seed = each(0..300)
  with_tool(() => {
    // In half of the histories every writer has all the folders, and in the rest every trim has.
    is_trim_blind = seed % 4 < 2
    write_file("c/notes", "")
    var acked = List<Text>()
    for writer, turn in drawn_turns(seed) {
      every_folder = ["a b c", "b c a", "c a b"][turn.seed % 3]
      given: Text = if is_trim_blind { every_folder } else { turn.folders(folder_choices) }
      (lines, after) = turn.plan(writer, given)
      acked.push(lines[..turn.play(given, lines, after)].join(""))

      // A label whose flush was only said to fail is on the disk, and could as well have been lost.
      if turn.when % 2 == 0 {
        for path in pieces_in("a") + pieces_in("b") + pieces_in("c") {
          if has_both_labels(path) { lose_first_label(path) }
        }
      }

      stored = run_command("read a b c")
      for folders in if is_trim_blind { folder_choices[2..] } else { folder_choices[..1] } {
        _ = checked_trim(() => run_command("trim {folders}"))
      }

      expect acked.all(text => is_on_disk(text)) and run_command("read a b c") == stored
    }
  })
}

test "trim leaves overruled pages while their rewritten copy is damaged" {
  with_tool(() => {
    _ = run_command("write a b --inject flush:{each(2, 3)}:full", input: sweep_a)
    path = pieces_in("b")[0]
    intact = contents(path)
    edit_file(path, (edit bytes) => bytes[8215] ^= 1)
    expect_no_cut("a b", 3, pieces_in("a")[0])
    expect run_command("read a") == CommandResult { stdout: sweep_a }

    write_file(path, intact)
    expect run_command("trim a b") == freed(4096)
  })
}

test "trim leaves a batch that an earlier build's resume may have acknowledged" {
  with_tool(() => {
    faults = "--patience 50ms --inject flush:4- --inject create:2:denied"
    _ = run_command("write a b --memory 14 {faults}", input: sweep_a + "begin b\n2\n")
    expect run_command("write a --resume last --after 3", input: sweep_y).stdout == "ack 6\n"
    expect_trim_to_keep(sweep_a + sweep_y, first: 2)
  })
}

// Those of these lines that a read of some of the folders gives.
fn recoverable(lines: Str) -> List<Text> {
  outputs = (folder_choices + ["c"]).map(folders => run_command("read {folders}").stdout)
  lines.lines().filter(line => outputs.any(output => output.contains(line))).map(line => "{line}")
}

test "whichever block is damaged, trim takes away no acknowledged line that could be recovered" {
  set_time_limit(120s)
  seed = each(0..100)
  with_tool(() => {
    // Each line is a batch, and two flushes fail.
    var rng = random.new(seed)
    write_file("c/notes", "")
    input = "one\ntwo\nsix\n"
    faults = List.filled_by(2, _ => "--inject flush:{1 + rng.below(9)}:full").join(" ")
    expect run_command("write a b c --memory 4 {faults}", input: input).exit_code == 0

    paths = pieces_in("a") + pieces_in("b") + pieces_in("c")
    edit_file(paths[rng.below(paths.size)], (edit bytes) => {
      block = 1 + rng.below(bytes.size / 4096 - 1)
      for at in if block == 1 { [0, 1] } else { [block, block] } { bytes[at * 4096 + 4] = 0 }
    })

    before = recoverable(input)
    _ = checked_trim(() => run_command("trim a b c"))
    expect recoverable(input) == before
  })
}

// Moves a folder to old-NAME, and puts a copy in its place.
fn replace_folder(folder: Str) {
  files = all_files().filter((path, _) => path.starts_with("{folder}/"))
  rename("./{folder}", "./old-{folder}")
  for path, bytes in files { write_file(path, bytes) }
}

// Starts a writer, and after its second line has a resume finish the sweep in a copy of its folder.
fn start_and_take_over() -> HostProcess {
  process = start_command("write a")
  process.type_text("begin a\n1\n")
  wait(2s)
  replace_folder("a")
  expect run_command("write a --resume last --after 2", input: "B\nend\n").stdout == "ack 4\n"
  process
}

test "a writer whose run was resumed in a copy of its folder hands back its next lines" {
  with_tool(() => {
    process = start_and_take_over()
    process.type_text("A\nend\n")
    expect process.wait_for_exit(5s) == 3 and process.stderr().contains("another writer")
    expect process.stdout() == "ack 2\nunconfirmed A\nunconfirmed end\n"
    for _ in 0..2 {
      expect run_command("read a old-a") == CommandResult { stdout: "begin a\n1\nB\nend\n" }
      expect run_command("trim a old-a") == freed(0)
    }
  })
}

test "a writer whose run was taken over stores the lines that it can't hand back as a new run" {
  with_tool(() => {
    process = start_and_take_over()
    process.close_output()
    process.type_text("A\nend\n")
    process.close_input()
    expect process.wait_for_exit(1m) == 1 and process.stderr().contains("as a new run")
    expect run_command("read a old-a").stdout == "begin a\n1\nB\nend\nA\nend\n"
  })
}

type Order = resume_first | resume_waits | writer_first | together

test "whichever folders are replaced, and whenever, just one writer acknowledges the next line" {
  set_time_limit(120s)
  with_tool(() => {
    write_file("c/notes", "")
    plight = each(Plight.idle, :in_outage, :in_spare, :resumed)
    if plight is :resumed { _ = run_command("write a", input: "1\n") }
    first = start_command(
      "write a b c --linger 0s " + match plight {
        :in_outage => "--inject flush:4 --inject create:2-9"
        :in_spare => "--inject write:1:full"
        :resumed => "--resume last --after 1"
        else => ""
      }
    )

    if plight is not :resumed { first.type_text("1\n") }
    wait(1s)
    if plight is :in_outage { first.type_text("A\n") }
    wait(1s)
    replaced = each("a", "a b", "a b c").words().list()
    for folder in replaced { replace_folder(folder) }

    order = each(Order.all)
    if order is :writer_first and plight is not :in_outage { first.type_text("A\n") }
    if order is :writer_first { wait(1m) }
    second = start_command("write {each("a b c", "c b a")} --linger 0s --resume last --after 1")
    if order is not :resume_waits { second.type_text("B\n") }
    if order is :resume_first { second.close_input() }
    wait(if order is :together { 2ms * each(0..15) } else { 300ms })
    if order is not :writer_first and plight is not :in_outage { first.type_text("A\n") }
    wait(1m)
    if order is :resume_waits { second.type_text("B\n") }
    first.close_input()
    if order is not :resume_first { second.close_input() }

    codes = [first, second].map(process => process.wait_for_exit(1m))
    is_first = codes[0] == 0
    expect codes == [0, 2] or codes == [3, 0]
    expect (acknowledged(first.stdout()) == 2) == is_first
    expect (acknowledged(second.stdout()) == 2) != is_first
    expect handed_back(first.stdout()) == if is_first { "" } else { "A\n" }
    stored = run_command("read a b c {replaced.map(folder => "old-{folder}").join(" ")}")
    expect stored.exit_code != 3 and stored.stdout == if is_first { "1\nA\n" } else { "1\nB\n" }
  })
}

test "overruled lines don't stand in for another writer's, when that one's folder is left out" {
  with_tool(() => {
    // Line 1 is overruled in b, where a resume stores another of the same length.
    _ = run_command("write a b --patience 0s --inject flush:3-", input: "1\n")
    if each(true, false) {
      _ = run_command(
        "write b a --memory 2 --resume last --after 0 --inject write:2:full",
        input: "2\n3\n",
      )
    } else {
      _ = run_command("write b a --resume last --after 0", input: "2\n")
      _ = run_command("write b a --resume last --after 1 --inject write:1:full", input: "3\n")
    }

    expect run_command("read a b").stdout == "2\n3\n"
    result = run_command("read a")
    expect result.exit_code == 3 and result.stderr.contains("missing")
    expect_refusal("a --resume last --after 0", 3, "missing")
  })
}

test "overruled lines stand in for their own writer's rewrite, when that one's folder is left out" {
  with_tool(() => {
    // Line 1 is rewritten in b, and line 2 then fails in both.
    faults = "--inject flush:3:full --inject write:3:full --inject flush:7- --inject create:4-"
    _ = run_command("write a b --memory 2 --patience 1s {faults}", input: "1\n2\n")
    expect pieces_in("a").size == 2
    expect run_command("write a --resume last --after 0", input: "1\n3\n").stdout == "ack 2\n"
    result = run_command("read a b")
    expect result.exit_code != 3 and result.stdout == "1\n3\n"
  })
}
