// These tests run the real main on a simulated machine.
import server/scenarios { CommandResult, run_command, set_disk_fault, start_command, wait }

with scenarios

// Runs a test's commands on a machine that has the folders a and b.
fn with_tool(scene: fn()) {
  scenarios.run(main, autostart: false, files: [("a/notes", ""), ("b/notes", "")], scene)
}

test "lines that arrive together share a flush and an acknowledgment" {
  with_tool(() => {
    process = start_command("write a")
    process.type_text("begin x\n")
    wait(500ms)
    process.type_text("1\n2")
    wait(400ms)
    expect process.stdout() == ""
    wait(200ms)
    expect process.stdout() == "ack 2\n"

    process.type_text("\nend\n")
    process.close_input()
    expect process.wait_for_exit(500ms) == 0 and process.stdout() == "ack 2\nack 4\n"
  })
}

test "what can't be stored is handed back, and isn't acknowledged" {
  with_tool(() => {
    set_disk_fault(:error)
    result = run_command("write a", input: "1\n2\n3")
    expect result.exit_code == 3 and result.stdout == "unconfirmed 1\nunconfirmed 2\npartial 3\n"
  })
}

test "part of a line isn't a measurement" {
  with_tool(() => {
    expect run_command("write a", input: "1.25\n1.2") == CommandResult {
      exit_code: 1,
      stdout: "ack 1\npartial 1.2\n",
      stderr: "sweeps: the input ends inside line 2\n",
    }

    expect run_command("write a --memory 4", input: "123\n12345\n") == CommandResult {
      exit_code: 1,
      stdout: "ack 1\npartial 1234\n",
      stderr: "sweeps: line 2 is longer than the memory allowance\n",
    }
  })
}

test "the writer goes on when nobody reads its acknowledgments" {
  with_tool(() => {
    process = start_command("write a")
    process.close_output()
    process.type_text("1\n")
    expect process.wait_for_exit(1m) is none
    process.close_input()
    expect process.wait_for_exit(1m) == 1 and process.stderr().contains("every line is stored")
  })
}

test "a mistaken command line is refused" {
  with_tool(() => {
    arguments = each("write", "write a c", "write a/notes", "write a --memory 0")
    expect run_command(arguments).exit_code == 2
  })
}
