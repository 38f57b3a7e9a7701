// These tests run the real main on a simulated machine.
import tasks
import server/scenarios {
  CommandResult, main_host, move_clock, power_loss, read_file_bytes, run_command, set_disk_fault,
  start_command, wait, write_file,
}

with scenarios

// Runs a test's commands on a machine that has the folders a and b.
fn with_tool(scene: fn()) {
  scenarios.run(main, autostart: false, files: [("a/notes", ""), ("b/notes", "")], scene)
}

test "lines that arrive together share a flush and an acknowledgment" {
  with_tool(() => {
    process = start_command("write a")
    process.type_text("begin x\n")
    wait(500ms)
    process.type_text("1\n2")
    wait(400ms)
    expect process.stdout() == ""
    wait(200ms)
    expect process.stdout() == "ack 2\n"

    process.type_text("\nend\n")
    process.close_input()
    expect process.wait_for_exit(500ms) == 0 and process.stdout() == "ack 2\nack 4\n"
  })
}

test "what can't be stored is handed back, and isn't acknowledged" {
  with_tool(() => {
    set_disk_fault(:error)
    result = run_command("write a", input: "1\n2\n3")
    expect result.exit_code == 3 and result.stdout == "unconfirmed 1\nunconfirmed 2\npartial 3\n"
  })
}

test "part of a line isn't a measurement" {
  with_tool(() => {
    expect run_command("write a", input: "1.25\n1.2") == CommandResult {
      exit_code: 1,
      stdout: "ack 1\npartial 1.2\n",
      stderr: "sweeps: the input ends inside line 2\n",
    }

    expect run_command("write a --memory 4", input: "123\n12345\n") == CommandResult {
      exit_code: 1,
      stdout: "ack 1\npartial 1234\n",
      stderr: "sweeps: line 2 is longer than the memory allowance\n",
    }
  })
}

test "the writer goes on when nobody reads its acknowledgments" {
  with_tool(() => {
    process = start_command("write a")
    process.close_output()
    process.type_text("1\n")
    expect process.wait_for_exit(1m) is none
    process.close_input()
    expect process.wait_for_exit(1m) == 1 and process.stderr().contains("every line is stored")
  })
}

test "a mistaken command line is refused" {
  with_tool(() => {
    arguments = each("write", "write a c", "write a/notes", "write a --memory 0")
    expect run_command(arguments).exit_code == 2
  })
}

const sweep_x = "begin x\n1.5\n2.5\nend\n"
const sweep_y = "begin y\n3.5\nend\n"

// The paths of a folder's pieces, oldest first.
fn pieces_in(folder: Str) -> List<Text> {
  paths = main_host().edit_disk((edit disk) => disk.files.keys())
  paths.filter(path => path.starts_with("{folder}/") and path.ends_with(".piece")).sorted()
}

fn edit_file(path: Str, change: fn(edit List<u8>)) {
  var bytes = read_file_bytes(path) else panic("there's no such file")
  change(edit bytes)
  write_file(path, bytes)
}

test "runs read back in order, though the clock goes back and the folders change places" {
  with_tool(() => {
    expect run_command("write b a", input: sweep_x) == CommandResult { stdout: "ack 4\n" }
    move_clock(-1h)
    expect run_command("write a b", input: sweep_y) == CommandResult { stdout: "ack 3\n" }
    expect run_command("write a b") == CommandResult {}
    power_loss()
    expect run_command(each("read a b", "read b a", "read a b a"))
      == CommandResult { stdout: sweep_x + sweep_y }
  })
}

test "a reader beside a live writer sees what's been acknowledged" {
  with_tool(() => {
    process = start_command("write a")
    process.type_text(sweep_x)
    wait(2s)
    process.type_text(sweep_y)
    result = run_command("read a")
    expect result.exit_code == 1 and result.stdout == sweep_x
    expect result.stderr.contains("has no end")
    process.close_input()
    expect process.wait_for_exit(1m) == 0
  })
}

test "two writers can share a folder" {
  with_tool(() => {
    results = simulate(only: [], () => {
      tasks.map_index(2, i => run_command("write a", input: if i == 0 { sweep_x } else { sweep_y }))
    })

    expect results.all(result => result.exit_code == 0)
    lines = run_command("read a").stdout
    expect lines == sweep_x + sweep_y or lines == sweep_y + sweep_x
  })
}

test "one damaged label loses nothing, and two are reported" {
  with_tool(() => {
    _ = run_command("write a", input: sweep_x)
    first = each(0, 4096)
    edit_file(pieces_in("a")[0], (edit bytes) => bytes[first + 30] ^= 1)
    expect run_command("read a") == CommandResult { stdout: sweep_x }

    edit_file(pieces_in("a")[0], (edit bytes) => bytes[4096 - first + 30] ^= 1)
    result = run_command("read a")
    expect result.exit_code == 3 and result.stderr.contains("both of its labels are damaged")
  })
}

test "a damaged page loses only the lines that it had a part of" {
  with_tool(() => {
    lines = List.filled_by(10, i => "{i}".repeat(999) + "\n")
    _ = run_command("write a", input: lines.join(""))
    edit_file(pieces_in("a")[0], (edit bytes) => bytes[3 * 4096 + 100] ^= 1)
    result = run_command("read a")
    expect result.exit_code == 3 and result.stdout == lines[..4].join("") + lines[9]
    expect result.stderr.contains("bytes 4077 to 8154 are missing")
  })
}

test "a piece that was cut short, and a folder that isn't there, are reported" {
  with_tool(() => {
    _ = run_command("write a", input: sweep_x)
    expect run_command("read a c") == CommandResult {
      exit_code: 3,
      stdout: sweep_x,
      stderr: "sweeps: \"c\": no such file or folder\n",
    }

    edit_file(pieces_in("a")[0], (edit bytes) => bytes.truncate(9000))
    result = run_command("read a")
    expect result.exit_code == 3 and result.stderr.contains("bytes 0 to 20 are missing")
  })
}
