// Trim leaves whatever may be the only copy of an acknowledged line.
import random
import server/scenarios {
  CommandResult, main_host, power_loss, run_command, start_command, wait, write_file,
}
import /src/main { with_tool }
import /src/scenes/helpers/checks { checked_trim, expect_no_cut }
import /src/scenes/helpers/machine {
  all_files, back_up, contents, edit_file, has_both_labels, lose_first_label, pieces_in, sweep_a,
  sweep_x, sweep_y,
}
import /src/scenes/helpers/outputs { freed, untrusted_bytes }
import /src/scenes/helpers/turns { drawn_turns, folder_choices }

with scenarios

type Sign = missing_folder | damaged_label | gap

// Whether each of these lines is still in a page of some file.
fn is_on_disk(lines: Str) -> Bool {
  files = all_files().values()
  lines.lines().all(line => files.any(bytes => bytes.contains("{line}\n")))
}

// Those of these lines that a read of some of the folders gives.
fn recoverable(lines: Str) -> List<Text> {
  outputs = (folder_choices + ["c"]).map(folders => run_command("read {folders}").stdout)
  lines.lines().filter(line => outputs.any(output => output.contains(line))).map(line => "{line}")
}

test "trim leaves a piece that no later one has taken over from, in the folders that it's given" {
  with_tool(() => {
    _ = run_command("write a --patience 0s --inject flush:{each(1, 2)}", input: sweep_a)
    path = pieces_in("a")[0]
    is_stored = run_command("read a").stdout == sweep_a
    if not is_stored { expect_no_cut("a b", 0, path) }

    expect run_command("write b a --resume last --after 0", input: sweep_a).stdout == "ack 3\n"
    lose_first_label(path)
    expect_no_cut("a", 0, path)
    expect run_command("trim a b") == freed(if is_stored { 0 } else { 4096 })
    expect run_command("read a b") == CommandResult { stdout: sweep_a }
  })
}

test "trim exits with 3 for a piece that it leaves, if part of its run is missing" {
  with_tool(() => {
    _ = run_command("write a", input: "begin a\n1\n")
    faults = "--patience 0s --inject flush:2 --inject create:2"
    _ = run_command("write b a --resume last --after 2 {faults}", input: "2\n3\n")
    expect run_command("write a b --resume last --after 2", input: "2\n3\nend\n").exit_code == 0
    lose_first_label(pieces_in("b")[0])
    expect_no_cut("b", 3, pieces_in("b")[0])
    expect run_command("read a b") == CommandResult { stdout: "begin a\n1\n2\n3\nend\n" }
  })
}

test "trim counts a damaged page as a missing part of the run" {
  with_tool(() => {
    _ = run_command("write a --memory 2 --patience 0s --inject flush:4", input: "1\n2\n")
    edit_file(pieces_in("a")[0], (edit bytes) => bytes[8192 + 30] ^= 1)
    expect_no_cut("a", 3, pieces_in("a")[0])
  })
}

test "trim leaves overruled pages while their rewritten copy is damaged" {
  with_tool(() => {
    _ = run_command("write a b --inject flush:{each(2, 3)}:full", input: sweep_a)
    path = pieces_in("b")[0]
    intact = contents(path)
    edit_file(path, (edit bytes) => bytes[8215] ^= 1)
    expect_no_cut("a b", 3, pieces_in("a")[0])
    expect run_command("read a") == CommandResult { stdout: sweep_a }

    write_file(path, intact)
    expect run_command("trim a b") == freed(4096)
  })
}

test "trim leaves a piece whose labels are damaged or can't be read, though it has an old backup" {
  with_tool(() => {
    process = start_command("write a")
    process.type_text(sweep_x)
    wait(2s)
    if each(true, false) { back_up() }
    process.type_text(sweep_y)
    process.close_input()
    expect process.wait_for_exit(1m) == 0
    path = pieces_in("a")[0]
    if each(true, false) {
      edit_file(path, (edit bytes) => bytes[..8192].fill(0))
    } else {
      main_host().edit_disk((edit disk) => disk.denied = [path])
    }

    expect_no_cut("a b", 3, path)
  })
}

test "trim leaves a line whose only label is elsewhere, on any sign that it hasn't seen everything" {
  with_tool(() => {
    sign = each(Sign.all)
    folders = if sign is :gap { "b a --inject write:2:full" } else { "a" }

    // The second line's label reads back, so a writer in b copies it and acknowledges the line.
    _ = run_command("write {folders} --memory 2 --patience 0s --inject flush:5", input: "1\n2\n")
    expect run_command("write b a --resume last --after 1", input: "2\n").stdout == "ack 2\n"

    // That label is then damaged, or turns out to have been lost by its flush.
    if sign is :damaged_label {
      edit_file(pieces_in("a")[0], (edit bytes) => bytes[..4096].fill(0))
    } else {
      lose_first_label(pieces_in("a")[0])
    }

    expect_no_cut(if sign is :missing_folder { "a nowhere" } else { "a" }, 3, "is left as it is")
    expect run_command("trim a b") == freed(0) and run_command("read a b").stdout == "1\n2\n"
  })
}

test "trim leaves overruled pages that a power cut could bring back, until the run is resumed" {
  with_tool(() => {
    // Both labels cover the line, but the last flush fails. So does making the next piece.
    main_host().edit_disk((edit disk) => disk.syncs_before_failure = 6)
    _ = run_command("write a b --patience 0s", input: "1\n")
    main_host().edit_disk((edit disk) => disk.syncs_before_failure = none)
    expect_no_cut("a b", 3, "may not outlast a power cut")

    is_power_cut = each(true, false)
    if is_power_cut { power_loss() }
    expect run_command("write a b --resume last --after 0", input: "1\n").stdout == "ack 1\n"
    expect run_command("trim a b").exit_code == 0 and untrusted_bytes() == 0
    expect run_command("read a b").stdout == "1\n"
  })
}

test "trim destroys no acknowledged line, unless both it and a resume went without a folder" {
  set_time_limit(120s)
  seed = each(0..300)
  with_tool(() => {
    // In half of the histories every writer has all the folders, and in the rest every trim has.
    is_trim_blind = seed % 4 < 2
    write_file("c/notes", "")
    var acked = List<Text>()
    for writer, turn in drawn_turns(seed) {
      every_folder = ["a b c", "b c a", "c a b"][turn.seed % 3]
      given: Text = if is_trim_blind { every_folder } else { turn.folders(folder_choices) }
      (lines, after) = turn.plan(writer, given)
      acked.push(lines[..turn.play(given, lines, after)].join(""))

      // A label whose flush was only said to fail is on the disk, and could as well have been lost.
      if turn.when % 2 == 0 {
        for path in pieces_in("a") + pieces_in("b") + pieces_in("c") {
          if has_both_labels(path) { lose_first_label(path) }
        }
      }

      stored = run_command("read a b c")
      for folders in if is_trim_blind { folder_choices[2..] } else { folder_choices[..1] } {
        _ = checked_trim(() => run_command("trim {folders}"))
      }

      expect acked.all(text => is_on_disk(text)) and run_command("read a b c") == stored
    }
  })
}

test "whichever block is damaged, trim takes away no acknowledged line that could be recovered" {
  set_time_limit(120s)
  seed = each(0..100)
  with_tool(() => {
    // Each line is a batch, and two flushes fail.
    var rng = random.new(seed)
    write_file("c/notes", "")
    input = "one\ntwo\nsix\n"
    faults = List.filled_by(2, _ => "--inject flush:{1 + rng.below(9)}:full").join(" ")
    expect run_command("write a b c --memory 4 {faults}", input: input).exit_code == 0

    paths = pieces_in("a") + pieces_in("b") + pieces_in("c")
    edit_file(paths[rng.below(paths.size)], (edit bytes) => {
      block = 1 + rng.below(bytes.size / 4096 - 1)
      for at in if block == 1 { [0, 1] } else { [block, block] } { bytes[at * 4096 + 4] = 0 }
    })

    before = recoverable(input)
    _ = checked_trim(() => run_command("trim a b c"))
    expect recoverable(input) == before
  })
}
