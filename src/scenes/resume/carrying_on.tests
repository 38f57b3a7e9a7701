// How a run is resumed, what a writer that gives up says to type, and what's refused.
import server/scenarios {
  CommandResult, main_host, power_loss, run_command, set_disk_fault, start_command, wait,
}
import /src/main { with_tool }
import /src/scenes/helpers/checks { expect_refusal }
import /src/scenes/helpers/machine { edit_file, pieces_in, sweep_x, sweep_y }
import /src/scenes/helpers/outputs { acknowledged, advice_in, handed_back }

with scenarios

test "a run that gave up is carried on, through a refusal, a line that differs and an error" {
  with_tool(() => {
    start = "begin iv-1\n0.1 2.3\n0.2 4.7\n"
    whole = start + "0.3 7.1\nend\n"
    expect run_command("write a --resume last --after 0", input: start).exit_code == 2
    expect run_command("write a --patience 0s --inject flush:3", input: start).exit_code == 3

    too_far = run_command("write b a --resume last --after 4", input: "end\n")
    expect too_far.exit_code == 2 and too_far.stdout == "" and too_far.stderr.contains("only 3")

    expect run_command("write b a --resume last --after 1", input: "0.1 2.3\n0.2 9.9\nend\n")
      == CommandResult {
        exit_code: 2,
        stdout: "ack 2\nunconfirmed 0.2 9.9\nunconfirmed end\n",
        stderr: "sweeps: line 3 differs from the one that the run holds\n",
      }

    command = "write b a --resume last --after 2 --inject flush:1:full"
    extended = run_command(command, input: "0.2 4.7\n0.3 7.1\nend\n")
    expect extended.exit_code == 0 and extended.stdout == "ack 5\n"
    expect run_command("read a b --only-complete") == CommandResult { stdout: whole }

    expect run_command("write a b --resume last --after 0", input: "begin iv-1\n0.1 2.3\n")
      == CommandResult { stdout: "ack 2\n" }
    expect run_command("read b a") == CommandResult { stdout: whole }
  })
}

test "whichever flush a writer gave up on, resending from any stored line completes the run" {
  with_tool(() => {
    // Each line is a batch.
    lines = List.filled_by(4, i => "{i}\n")
    command = "write a --memory 2 --patience 0s --inject flush:{each(7, 8, 9)}"
    expect acknowledged(run_command(command, input: lines.join("")).stdout) == 2
    after = each(0..=2)
    expect run_command("write a --resume last --after {after}", input: lines[after..].join(""))
      == CommandResult { stdout: "ack 4\n" }
    expect run_command("read a").stdout == lines.join("")
  })
}

test "a resumed run has an end just when its latest writer has marked one" {
  with_tool(() => {
    _ = run_command("write a", input: sweep_x)
    process = start_command("write a --resume last --after 0")
    process.type_text("begin x\n")
    wait(2s)
    expect process.stdout() == "ack 1\n"
    power_loss()
    result = run_command("read a")
    expect result.stdout == sweep_x and result.stderr.contains("has no end")

    expect run_command("write a --resume last --after {each(0, 4)}") == CommandResult {}
    expect run_command("read a") == CommandResult { stdout: sweep_x }
  })
}

test "a resumed writer's messages count from the run's first line" {
  with_tool(() => {
    _ = run_command("write a", input: sweep_x)
    expect run_command("write a --resume last --after 3", input: "end\n5\n6") == CommandResult {
      exit_code: 1,
      stdout: "ack 5\npartial 6\n",
      stderr: "sweeps: the input ends inside line 6\n",
    }

    stopped =
      run_command("write a --resume last --after 4 --patience 0s --inject create:1", input: "5\n")
    expect stopped.stdout == "unconfirmed 5\n" and advice_in(stopped.stderr).ends_with("--after 4")
    expect stopped.stderr.contains("stopped after line 4")
  })
}

test "what a writer that gives up says to type fits the lines that it hands back, each time" {
  with_tool(() => {
    // Each line is a batch. A later run keeps this one from being the last.
    lines = List.filled_by(5, i => "{i}\n")
    options = "--memory 2 --patience 0s --inject flush:{each(1..=6)}-"
    var result = run_command("write a {options}", input: lines.join(""))
    _ = run_command("write a", input: sweep_y)
    var taken = 0
    for more in [options[..], ""] {
      expect result.exit_code == 3 and not result.stderr.contains("no piece")
      taken = max(taken, acknowledged(result.stdout) + 1)
      rest = handed_back(result.stdout) + lines[taken..].join("")
      result = run_command("write a {advice_in(result.stderr)} {more}", input: rest)
    }

    expect result == CommandResult { stdout: "ack 5\n" }
    expect run_command("read a").stdout == lines.join("") + sweep_y
  })
}

test "a writer that gives up before it has a piece says what to do if the resume is refused" {
  with_tool(() => {
    result = run_command("write a --patience 0s --inject create:1", input: "1\n")
    expect result.stderr.contains("leave those options out")
    refused = run_command("write a {advice_in(result.stderr)}", input: "1\n")
    expect refused.exit_code == 2 and refused.stderr.contains("no piece")
  })
}

test "a resume is refused before it reads or stores anything" {
  with_tool(() => {
    // The first line goes to a, and the second to b.
    _ = run_command("write a b --memory 2 --inject write:2:full", input: "1\n2\n")
    expect_refusal("a b --resume last", 2, "go together")
    expect_refusal("a b --after 0", 2, "go together")
    expect_refusal("a b --resume first --after 0", 2, "a run's name")
    expect_refusal("a b --resume 1800000000000-0000beef --after 0", 2, "no piece")
    expect_refusal("a b --resume last --after 3", 2, "holds only 2")
    expect_refusal("a b c --resume last --after 0", 2, "no such file or folder")
    expect_refusal("b --resume last --after 0", 3, "missing or damaged from byte 0")

    set_disk_fault(:stalled("a"))
    expect_refusal("a b --resume last --after 0", 3, "\"a\": it's busy")
    set_disk_fault(:ok)

    edit_file(pieces_in("b")[0], (edit bytes) => bytes[8192 + 30] ^= 1)
    expect_refusal("a b --resume last --after 0", 3, "missing or damaged from byte 2")

    main_host().edit_disk((edit disk) => disk.denied = ["b"])
    expect_refusal("a b --resume last --after 0", 3, "denied")
  })
}
