// When a batch is due, and which lines are acknowledged.
import server/scenarios { CommandResult, run_command, start_command, wait }
import /src/main { with_tool }
import /src/scenes/helpers/machine { huge_line }

with scenarios

test "lines that arrive together share a flush and an acknowledgment" {
  with_tool(() => {
    process = start_command("write a")
    process.type_text("begin x\n")
    wait(500ms)
    process.type_text("1\n2")
    wait(400ms)
    expect process.stdout() == ""
    wait(200ms)
    expect process.stdout() == "ack 2\n"

    process.type_text("\nend\n")
    process.close_input()
    expect process.wait_for_exit(500ms) == 0 and process.stdout() == "ack 2\nack 4\n"
  })
}

test "lines don't linger once they fill half of the allowance" {
  with_tool(() => {
    process = start_command("write a --memory 8 --linger 1h")
    process.type_text("1\n")
    wait(1s)
    expect process.stdout() == ""
    process.type_text("2\n")
    wait(1s)
    expect process.stdout() == "ack 2\n"
    process.close_input()
    expect process.wait_for_exit(1m) == 0
  })
}

test "a queued batch is stored without waiting for more input" {
  with_tool(() => {
    process = start_command("write a --linger 1h")
    process.type_text(huge_line("x"))
    wait(1s)
    expect process.stdout() == "ack 1\n"
    process.close_input()
    expect process.wait_for_exit(1m) == 0
  })
}

test "part of a line isn't a measurement" {
  with_tool(() => {
    expect run_command("write a", input: "1.25\n1.2") == CommandResult {
      exit_code: 1,
      stdout: "ack 1\npartial 1.2\n",
      stderr: "sweeps: the input ends inside line 2\n",
    }

    expect run_command("write a --memory 4", input: "123\n12345\n") == CommandResult {
      exit_code: 1,
      stdout: "ack 1\npartial 1234\n",
      stderr: "sweeps: line 2 is longer than the memory allowance\n",
    }
  })
}

test "a line that's longer than the allowance ends the run, and no later line is taken in" {
  with_tool(() => {
    result = run_command("write a --memory 8", input: "begin a\n0.123456789\nend\n")
    expect result.exit_code == 1 and result.stdout == "ack 1\npartial 0.123456\n"
    expect result.stderr.contains("allowance")
  })
}

test "the writer goes on when nobody reads its acknowledgments" {
  with_tool(() => {
    process = start_command("write a")
    process.close_output()
    process.type_text("1\n")
    expect process.wait_for_exit(1m) is none
    process.close_input()
    expect process.wait_for_exit(1m) == 1 and process.stderr().contains("every line is stored")
  })
}
