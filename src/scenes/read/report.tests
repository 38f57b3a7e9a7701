// What `report` prints.
import server/scenarios { CommandResult, run_command, write_file }
import /src/main { with_tool }
import /src/scenes/helpers/machine { id_of, pieces_in, sweep_x }

with scenarios

test "the report lists each sweep, and each piece's trusted length" {
  with_tool(() => {
    // The first batch is sweep x. The second's label is written, but the flush of a copy fails.
    input = sweep_x + "begin y\n3.5\n"
    _ = run_command("write a b --memory 20 --inject flush:{each(5, 6)}:full", input: input)
    first = pieces_in("a")[0]
    second = pieces_in("b")[0]
    expect run_command("report a b") == CommandResult {
      exit_code: 1,
      stdout: """
        run {id_of(first).run.name()}
          sweep x (lines 1 to 4, 2 measurements) is complete
          {first}: 12288 of 16384 bytes trusted
          {second}: 12288 of 12288 bytes trusted
        ! sweep y (lines 5 to 6, 1 measurement) is incomplete, with no end
          lines stored: 6

        """,
    }
  })
}

test "each run's report ends with how many of its lines read back" {
  with_tool(() => {
    _ = run_command("write a", input: sweep_x + "\n")
    _ = run_command("write a")
    _ = run_command("write a --memory 2 --patience 0s --inject flush:4", input: "1\n2\n")
    runs = run_command("report a").stdout.split_text("\nrun ").list()
    expect runs.map(run => run.lines().last() else "")
      == ["  lines stored: 5", "  lines stored: 0", "  lines stored: 1"]
  })
}

test "the report quotes a path only if it has odd characters, however often its run was resumed" {
  with_tool(() => {
    write_file("c+d/notes", "")
    _ = run_command("write c+d", input: "0\n")
    for i in 1..=2 {
      _ = run_command("write a c+d --resume last --after {i}", input: "{i}\n")
    }

    files = run_command("report a c+d").stdout.lines().filter(line => line.ends_with("trusted"))
    expect files.map(line => line[..4]) == ["  \"c", "  a/", "  a/", "  a/", "  a/"]
  })
}

test "a folder that's named twice isn't reported as untrusted" {
  with_tool(() => {
    _ = run_command("write a", input: sweep_x)
    files = run_command("report a a").stdout.lines().filter(line => line.ends_with("trusted"))
    expect not files.is_empty() and files.all(line => line.contains("12288 of 12288"))
  })
}
