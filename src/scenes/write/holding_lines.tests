// No unconfirmed line is discarded. It's held until it's stored or handed back.
import server/scenarios {
  CommandResult, HostProcess, run_command, set_disk_fault, start_command, wait,
}
import /src/main { with_tool }
import /src/scenes/helpers/machine { huge_line }

with scenarios

// Starts a writer that has no patience, stores two lines, and then can't store or hand back a
// third.
fn start_with_only_copy(options: Str = "") -> HostProcess {
  process = start_command("write a b --patience 0s {options}")
  process.type_text("begin x\n1\n")
  wait(2s)
  process.close_output()
  set_disk_fault(:full)
  process.type_text("2\n")
  wait(2s)
  process
}

test "in an outage intake goes on until the allowance is full, pauses, and loses nothing" {
  with_tool(() => {
    set_disk_fault(:full)
    process = start_command("write a b --memory 12 --patience 1m")
    for line in 10..20 {
      process.type_text("{line}\n")
      wait(2s)
    }

    process.close_input()
    expect process.stdout() == ""
    if each(true, false) {
      set_disk_fault(:ok)
      expect process.wait_for_exit(1m) == 0 and process.stdout().ends_with("ack 10\n")
      expect run_command("read a b") == CommandResult {
        exit_code: 1,
        stdout: "10\n11\n12\n13\n14\n15\n16\n17\n18\n19\n",
        stderr: "sweeps: a sweep (lines 1 to 10, 10 measurements) is incomplete, with no beginning or end\n",
      }
    } else {
      // What's handed back shows how much was taken in.
      expect process.wait_for_exit(2m) == 3
      expect process.stdout() == "unconfirmed 10\nunconfirmed 11\nunconfirmed 12\nunconfirmed 13\n"
    }
  })
}

test "batches that queue up in an outage are all stored, though the input has ended" {
  with_tool(() => {
    lines: List<Text> = ["1\n", huge_line("x"), huge_line("y")]
    process = start_command("write a --inject create:1-8")
    for line in lines {
      process.type_text(line)
      wait(2s)
    }

    process.close_input()
    expect process.wait_for_exit(1m) == 0 and process.stdout() == "ack 1\nack 2\nack 3\n"
    expect run_command("read a").stdout == lines.join("")
  })
}

test "what can't be stored is handed back, and isn't acknowledged" {
  with_tool(() => {
    set_disk_fault(:error)
    result = run_command("write a", input: "1\n2\n3")
    expect result.exit_code == 3 and result.stdout == "unconfirmed 1\nunconfirmed 2\npartial 3\n"
  })
}

test "every batch that's queued is handed back, and then what's waiting" {
  with_tool(() => {
    process = start_command("write a --inject create:1-")
    for text in ["1\n", huge_line("x"), "2\n3"] {
      process.type_text(text)
      wait(2s)
    }

    expect process.wait_for_exit(10m) == 3
    expect process.stdout()
      == "unconfirmed 1\nunconfirmed {huge_line("x")}unconfirmed 2\npartial 3\n"
  })
}

test "lines that can't be handed back are kept until they can be stored" {
  with_tool(() => {
    input = "begin iv-1\n0.1 2.3\nend\n"
    process = start_command("write a --patience 0s --inject create:1-2:full")
    process.close_output()
    process.type_text(input)
    process.close_input()
    expect process.wait_for_exit(1m) == 1 and process.stderr().count("can't hand back") == 1
    expect run_command("read a") == CommandResult { stdout: input }
  })
}

test "after a failed hand-back the run goes on, through any number of outages" {
  with_tool(() => {
    process = start_with_only_copy()
    for line in ["3\n", "4\n"] {
      set_disk_fault(:full)
      process.type_text(line)
      expect process.wait_for_exit(2m) is none
      set_disk_fault(:ok)
      expect process.wait_for_exit(1m) is none
    }

    process.type_text("end\n")
    process.close_input()
    expect process.wait_for_exit(1m) == 1 and process.stderr().count("can't hand back") == 1
    expect process.stderr().ends_with("every line is stored, but acknowledgments were lost\n")
    expect run_command("read a b") == CommandResult { stdout: "begin x\n1\n2\n3\n4\nend\n" }
  })
}

test "after a failed hand-back, a second signal gives up and names the lines that may be lost" {
  with_tool(() => {
    // The allowance ends inside line 6.
    process = start_with_only_copy("--memory 10")
    process.type_text("3\n44\n5555\n6\n")
    wait(2s)
    process.signal(:term)
    expect process.wait_for_exit(1m) is none
    process.signal(:term)
    expect process.wait_for_exit(1s) == 3 and process.stderr().count("can't hand back") == 1
    expect process.stderr().contains("sweeps: lines 3 to 5 may be lost\n")
  })
}

test "a second signal gives up though the hand-back then fails, and names the lines" {
  with_tool(() => {
    process = start_command("write a --inject create:1-")
    process.close_output()
    process.type_text("1\n2\n3")
    for _ in 0..2 {
      wait(2s)
      process.signal(:term)
    }

    expect process.wait_for_exit(1s) == 3 and process.stderr().contains("lines 1 to 2 may be lost")
  })
}

test "with no whole line to lose, a failed hand-back doesn't keep the writer going" {
  with_tool(() => {
    process = start_command("write a --patience 0s --inject create:1-")
    process.close_output()
    process.type_text("1.2")
    process.close_input()
    expect process.wait_for_exit(1m) == 3 and not process.stderr().contains("may be lost")
  })
}
