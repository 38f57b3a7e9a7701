// Runs read back in order, even beside a writer, and the reader says if it can't finish one.
import tasks
import server/scenarios {
  CommandResult, move_clock, power_loss, run_command, start_command, wait, write_file,
}
import /src/main { with_tool }
import /src/scenes/helpers/machine { sweep_x, sweep_y }

with scenarios

test "runs read back in order, though the clock goes back and the folders change places" {
  with_tool(() => {
    expect run_command("write b a", input: sweep_x) == CommandResult { stdout: "ack 4\n" }
    move_clock(-1h)
    expect run_command("write a b", input: sweep_y) == CommandResult { stdout: "ack 3\n" }
    expect run_command("write a b") == CommandResult {}
    power_loss()
    expect run_command(each("read a b", "read b a", "read a b a"))
      == CommandResult { stdout: sweep_x + sweep_y }
  })
}

test "two writers can share a folder" {
  with_tool(() => {
    results = simulate(only: [], () => {
      tasks.map_index(2, i => run_command("write a", input: if i == 0 { sweep_x } else { sweep_y }))
    })

    expect results.all(result => result.exit_code == 0)
    lines = run_command("read a").stdout
    expect lines == sweep_x + sweep_y or lines == sweep_y + sweep_x
  })
}

test "more lines than are passed on at once all read back" {
  with_tool(() => {
    input = "begin z\n" + List.filled_by(20_000, i => "{i}\n").join("") + "end\n"
    expect run_command("write a", input: input).exit_code == 0
    expect run_command(each("read a", "read a --only-complete")) == CommandResult { stdout: input }
  })
}

test "a reader beside a live writer sees what's been acknowledged" {
  with_tool(() => {
    process = start_command("write a")
    process.type_text(sweep_x)
    wait(2s)
    process.type_text(sweep_y)
    result = run_command("read a")
    expect result.exit_code == 1 and result.stdout == sweep_x
    expect result.stderr.contains("has no end")
    process.close_input()
    expect process.wait_for_exit(1m) == 0
  })
}

test "a reader finds no damage, wherever it's paused while the writer changes folders" {
  with_tool(() => {
    // Each line is a batch. The first and the last go to a, and the second to b.
    command = "write a b --memory 2 --inject write:2:full --inject write:4:full"
    results = simulate(only: [], () => {
      tasks.map_index(
        2,
        i => run_command(if i == 0 { command } else { "read b a" }, input: "1\n2\n3\n"),
      )
    })

    expect results[0].exit_code == 0
    expect results[1].exit_code != 3 and "1\n2\n3\n".starts_with(results[1].stdout)
  })
}

test "a reader that isn't given every folder says so" {
  with_tool(() => {
    // Each line is a batch. The first and the last go to a, and the second to b.
    faults = "--inject write:2:full --inject write:4:full"
    expect run_command("write a b --memory 2 {faults}", input: "1\n2\n3\n").exit_code == 0
    expect run_command("read a b") == CommandResult {
      exit_code: 1,
      stdout: "1\n2\n3\n",
      stderr: "sweeps: a sweep (lines 1 to 3, 3 measurements) is incomplete, with no beginning or end\n",
    }

    only_a = run_command("read a")
    expect only_a.exit_code == 3 and only_a.stdout == "1\n3\n"
    expect only_a.stderr.contains("bytes 2 to 4 are missing")

    only_b = run_command("read b")
    expect only_b.exit_code == 3 and only_b.stdout == "2\n"
    expect only_b.stderr.contains("bytes 0 to 2 are missing") and only_b.stderr.contains("no end")
  })
}

test "a run whose only piece has no label yet has no end, and isn't damaged" {
  with_tool(() => {
    write_file("a/1800000000000-0000beef-000001.piece", List.filled(each(0, 8192), u8(0)))
    result = run_command("read a")
    expect result.exit_code == 1 and result.stderr.contains("has no end")
  })
}

test "a reader whose output is lost says so" {
  with_tool(() => {
    _ = run_command("write a", input: sweep_x)
    process = start_command("read a")
    process.close_output()
    expect process.wait_for_exit(1m) == 3
  })
}
