// A resent line is compared with the stored one, and never taken to match.
import server/scenarios { HostProcess, run_command, set_disk_fault, start_command, wait }
import /src/main { with_tool }
import /src/scenes/helpers/machine { sweep_x }
import /src/scenes/helpers/outputs { advice_in, handed_back }

with scenarios

type Sequel = recovery | no_recovery | signals

// Resumes a run of sweep x with a writer whose output is lost, and changes the third line.
fn resend_with_no_output(options: Str) -> HostProcess {
  _ = run_command("write a", input: sweep_x)
  process = start_command("write a b --resume last --after 1 --patience 0s {options}")
  process.close_output()
  process.type_text("1.5\n9.9\nend\n7")
  process
}

test "a line that differs in any way ends intake, and the run keeps its own" {
  with_tool(() => {
    lines: List<Text> = ["11\n", "22\n", "33\n"]
    _ = run_command("write a", input: lines.join(""))
    index = each(0..3)
    changed = each("\n", "{index + 1}\n", "{11 * (index + 1)}\r\n", "{index + 1}9\n")
    process = start_command("write a --resume last --after 0")
    process.type_text(lines[..index].join("") + changed + "4\n5")
    expect process.wait_for_exit(1m) == 2 and process.stderr().contains("line {index + 1} differs")
    ack = if index == 0 { "" } else { "ack {index}\n" }
    expect process.stdout() == "{ack}unconfirmed {changed}unconfirmed 4\npartial 5\n"
    result = run_command("read a")
    expect result.stdout == lines.join("") and not result.stderr.contains("has no end")
  })
}

test "stored lines that can't be read are waited for, and never taken to match" {
  with_tool(() => {
    _ = run_command("write a", input: "1\n")
    _ = run_command("write b a --resume last --after 1", input: "2\n")
    process = start_command("write a b --resume last --after 0 --time-limit 5s --patience 1m")
    wait(1s)
    set_disk_fault(:stalled("b"))
    process.type_text("1\n2\n3\n")
    process.close_input()
    expect process.wait_for_exit(30s) is none
    match each(Sequel.all) {
      :recovery => {
        set_disk_fault(:ok)
        expect process.wait_for_exit(1m) == 0 and process.stdout() == "ack 3\n"
      }
      :no_recovery => {
        expect process.wait_for_exit(1m) == 3 and advice_in(process.stderr()).ends_with("--after 1")
        expect process.stdout() == "ack 1\nunconfirmed 2\nunconfirmed 3\n"
      }
      :signals => {
        for _ in 0..2 {
          wait(2s)
          process.signal(:term)
        }

        expect process.wait_for_exit(1s) == 3 and handed_back(process.stdout()) == "1\n2\n3\n"
      }
    }
  })
}

test "lines that differ and can't be handed back become a new run, through any outage" {
  with_tool(() => {
    // The second of these fails the hand-back before the lines that match are stored.
    process = resend_with_no_output(each("", "--inject create:1-5", "--inject flush:4-9"))
    expect process.wait_for_exit(1m) == 1 and process.stderr().contains("line 3 differs")
    expect run_command("read a b").stdout == sweep_x + "9.9\nend\n"
    report = run_command("report a b").stdout
    expect report.lines().filter(line => line.contains("lines stored"))
      == ["  lines stored: 4", "  lines stored: 2"]
    expect not report.contains("has no end")
  })
}

test "giving up on storing lines that differ as a new run counts from the resumed run's first line" {
  with_tool(() => {
    process = resend_with_no_output("--inject flush:4-")
    for _ in 0..2 {
      wait(5s)
      process.signal(:term)
    }

    expect process.wait_for_exit(1s) == 3 and process.stderr().contains("lines 3 to 4 may be lost")
    expect run_command("read a b").stdout == sweep_x
  })
}
