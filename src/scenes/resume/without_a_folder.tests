// A resume that goes without a folder hides no acknowledged line, unless the reader warns of it.
import server/scenarios { CommandResult, move_clock, run_command, start_command, wait, write_file }
import /src/main { with_tool }
import /src/scenes/helpers/checks { expect_around_trim, expect_no_cut, expect_refusal }
import /src/scenes/helpers/machine { back_up, id_of, pieces_in, sweep_a, sweep_x, sweep_y }
import /src/scenes/helpers/outputs { acknowledged, untrusted_bytes }
import /src/scenes/helpers/turns { drawn_turns, folder_choices }

with scenarios

// Stores "begin x" in a, and then "1" and "end" in b.
fn store_in_both() {
  expect run_command(
    "write a b --memory 8 --inject write:2:full",
    input: "begin x\n1\nend\n",
  ).stdout.ends_with("ack 3\n")
}

test "a spare that comes back with a failed try hides nothing that a resume acknowledged" {
  with_tool(() => {
    faults = each("--patience 50ms --inject create:2:denied", "--patience 0s")
    stopped = run_command(
      "write a b --memory 14 --inject flush:4- {faults}",
      input: sweep_a + "begin b\n2\n",
    )
    expect stopped.exit_code == 3
    expect stopped.stdout == "ack 3\nunconfirmed begin b\nunconfirmed 2\n"

    move_clock(each(1s, -1h))
    rest = "begin b\n2\n3\nend\n"
    expect run_command("write a --resume last --after 3", input: rest)
      == CommandResult { stdout: "ack 7\n" }
    expect_around_trim(CommandResult { stdout: sweep_a + rest })
    expect untrusted_bytes() == 0
  })
}

test "a run is named, and left whole, if a resume stored other lines in the place of acknowledged ones" {
  with_tool(() => {
    store_in_both()
    name = id_of(pieces_in("a")[0]).run.name()
    other = each("2\nend\n", "2\n", "1\n2\nend\n")
    expect run_command("write a --resume last --after 1", input: other).exit_code == 0

    folders = each("a b", "b a")
    result = run_command("read {folders}")
    expect result.exit_code == 3 and result.stderr.contains("run {name} has two versions")
    report = run_command("report {folders}")
    expect report.exit_code == 3 and report.stdout.contains("! run {name} has two versions")
    expect_no_cut(folders, 3, "run {name} has two versions")
    expect_refusal("{folders} --resume last --after 0", 3, "two versions")
    expect run_command("read a").stdout == "begin x\n" + other
  })
}

test "acknowledged lines read back once, however many of them a resume without their folder resends" {
  with_tool(() => {
    store_in_both()
    (resent, more) = each(("", ""), ("1\n", ""), ("1\nend\n", ""), ("1\nend\n", sweep_y))
    expect run_command("write a --resume last --after 1", input: resent + more).exit_code == 0
    expect_around_trim(CommandResult { stdout: "begin x\n1\nend\n" + more })
    expect untrusted_bytes() == 0

    whole = "begin x\n1\nend\n" + sweep_y + sweep_x
    expect run_command("write a b --resume last --after 0", input: whole).exit_code == 0
    expect_around_trim(CommandResult { stdout: whole })
  })
}

test "a resume may store other lines in the place of ones that had only their first label" {
  with_tool(() => {
    command = "write a b --memory 8 --patience 0s --inject write:2:full --inject flush:5"
    expect acknowledged(run_command(command, input: "begin x\n1\n2\n3\n4\n").stdout) == 1
    expect run_command("read a b").stdout == "begin x\n1\n2\n3\n4\n"
    expect run_command("write a --resume last --after 1", input: "end\n").stdout == "ack 2\n"
    expect_around_trim(CommandResult { stdout: "begin x\nend\n" })
  })
}

test "a resume from an old backup doesn't hide the lines that came after it" {
  with_tool(() => {
    process = start_command("write a")
    process.type_text("begin x\n")
    wait(2s)
    back_up()
    process.type_text("1\nend\n")
    process.close_input()
    expect process.wait_for_exit(1m) == 0
    if each(true, false) {
      _ = run_command("write b --resume last --after 1", input: "1\nend\n" + sweep_y)
      expect_around_trim(CommandResult { stdout: "begin x\n1\nend\n" + sweep_y })
    } else {
      _ = run_command("write b --resume last --after 1", input: "2\nend\n")
      expect run_command("read a b").exit_code == 3
      expect_no_cut("a b", 3, "has two versions")
    }

    expect untrusted_bytes() == 0 and run_command("read a").stdout == "begin x\n1\nend\n"
  })
}

test "overruled lines don't stand in for another writer's, when that one's folder is left out" {
  with_tool(() => {
    // Line 1 is overruled in b, where a resume stores another of the same length.
    _ = run_command("write a b --patience 0s --inject flush:3-", input: "1\n")
    if each(true, false) {
      _ = run_command(
        "write b a --memory 2 --resume last --after 0 --inject write:2:full",
        input: "2\n3\n",
      )
    } else {
      _ = run_command("write b a --resume last --after 0", input: "2\n")
      _ = run_command("write b a --resume last --after 1 --inject write:1:full", input: "3\n")
    }

    expect run_command("read a b").stdout == "2\n3\n"
    result = run_command("read a")
    expect result.exit_code == 3 and result.stderr.contains("missing")
    expect_refusal("a --resume last --after 0", 3, "missing")
  })
}

test "overruled lines stand in for their own writer's rewrite, when that one's folder is left out" {
  with_tool(() => {
    // Line 1 is rewritten in b, and line 2 then fails in both.
    faults = "--inject flush:3:full --inject write:3:full --inject flush:7- --inject create:4-"
    _ = run_command("write a b --memory 2 --patience 1s {faults}", input: "1\n2\n")
    expect pieces_in("a").size == 2
    expect run_command("write a --resume last --after 0", input: "1\n3\n").stdout == "ack 2\n"
    result = run_command("read a b")
    expect result.exit_code != 3 and result.stdout == "1\n3\n"
  })
}

test "whichever folders a run's writers go without, what they acknowledged reads back or is warned of" {
  set_time_limit(120s)
  turns = drawn_turns(each(0..300))
  with_tool(() => {
    write_file("c/notes", "")
    var acked = List<Text>()
    for writer, turn in turns {
      folders = turn.folders(folder_choices)
      (lines, after) = turn.plan(writer, folders)
      acked.push(lines[..turn.play(folders, lines, after)].join(""))
      stored = run_command("read a b c")
      reversed = run_command("read c b a")
      expect reversed.stdout == stored.stdout and reversed.exit_code == stored.exit_code
      if stored.exit_code == 3 {
        // Only a writer that didn't see everything, and sent other lines, can be the cause.
        expect stored.stderr.contains("has two versions")
        expect turns[..writer + 1].any(each => each.has_own_lines)
        expect turns[1..writer + 1].any(each => each.folders(folder_choices).size < "a b c".size)
      } else {
        expect acked.all(text => stored.stdout.starts_with(text))
      }
    }
  })
}

test "of two versions that are as long as each other, the later reads back" {
  with_tool(() => {
    first = run_command("write a b --memory 8 --inject write:2:full", input: sweep_a)
    expect first.exit_code == 0 and first.stdout == "ack 1\nack 3\n"
    expect first.stderr.contains("changing to b")
    expect run_command("write a --resume last --after 1", input: "2\nend\n")
      == CommandResult { stdout: "ack 3\n" }

    result = run_command("read b a")
    expect result.exit_code == 3 and result.stdout == "begin a\n2\nend\n"
    expect result.stderr.contains("two versions")
    expect_no_cut("a b", 3, "two versions")
    expect_refusal("a b --resume last --after 0", 3, "two versions")
  })
}
