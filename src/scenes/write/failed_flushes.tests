// A later flush never vouches for bytes that a failed one covered.
import server/scenarios {
  CommandResult, count_files_containing, main_host, power_loss, run_command, start_command, wait,
  write_file,
}
import /src/main { with_tool }
import /src/scenes/helpers/machine { pieces_in, sweep_x, sweep_y }

with scenarios

test "a failed flush is rewritten into a fresh file, and the old one is left as it was" {
  with_tool(() => {
    process = start_command("write a b")
    process.type_text(sweep_x)
    wait(2s)
    main_host().edit_disk((edit disk) => disk.failing_syncs = 1)
    process.type_text(sweep_y)
    process.close_input()
    expect process.wait_for_exit(1m) == 0 and process.stdout() == "ack 4\nack 7\n"
    expect process.stderr().contains("only the first 12288 bytes")
    expect pieces_in("a").size == 2 and pieces_in("b").is_empty()

    // The lost bytes still read back, until the power cut.
    expect count_files_containing("begin y") == 2
    expect run_command("read a b") == CommandResult { stdout: sweep_x + sweep_y }
    power_loss()
    expect run_command("read a b") == CommandResult { stdout: sweep_x + sweep_y }
  })
}

test "neither a reader nor the next run trusts a failed flush, though the writer is killed at once" {
  with_tool(() => {
    process = start_command("write a --linger 0s")
    process.type_text(sweep_x)
    wait(1s)
    main_host().edit_disk((edit disk) => disk.failing_syncs = 1)
    process.type_text("doubtful\n")
    wait(50ms)
    process.signal(:kill)
    expect count_files_containing("doubtful") == 1
    expect run_command("write a", input: sweep_y).exit_code == 0
    expect run_command("read a").stdout == sweep_x + sweep_y
  })
}

test "an error injected into any step is recovered from" {
  with_tool(() => {
    input = sweep_x + sweep_y
    fault = each(["create:1", "write:1", "write:2:full"] + List.filled_by(6, i => "flush:{i + 1}"))
    result = run_command("write a b --memory 16 --inject {fault}", input: input)
    expect result.exit_code == 0 and result.stderr.contains("injecting")
    expect run_command("read a b") == CommandResult { stdout: input }
  })
}

test "an error in the third flush sends the batch to a fresh piece, or back, and there's no fourth" {
  with_tool(() => {
    input = "begin iv-1\n0.1 2.3\nend\n"
    moved = run_command("write a b --inject flush:3:full", input: input)
    expect moved.exit_code == 0 and moved.stdout == "ack 3\n"
    expect moved.stderr.contains("changing to b")
    expect run_command(each("read b a", "read b")) == CommandResult { stdout: input }

    stopped = run_command("write a --patience 0s --inject flush:3", input: input)
    expect stopped.exit_code == 3
    expect stopped.stdout == "unconfirmed begin iv-1\nunconfirmed 0.1 2.3\nunconfirmed end\n"

    expect run_command("write a --patience 0s --inject flush:4-", input: input)
      == CommandResult { stdout: "ack 3\n" }
  })
}

test "a label whose own flush failed is overruled by the next piece" {
  with_tool(() => {
    result = run_command("write a --patience 1s --inject flush:{each(2, 3)}-", input: "1\n")
    expect result.exit_code == 3 and result.stdout == "unconfirmed 1\n"
    expect run_command("read a").stdout == ""
  })
}

test "a piece with no label doesn't hide where the one after it starts" {
  with_tool(() => {
    // The first piece's label covers the line, but its flush fails. No other try gets that far.
    _ = run_command("write a --patience 1s --inject flush:2-", input: "1\n")
    write_file(pieces_in("a")[1], "")
    result = run_command("read a")
    expect result.exit_code == 1 and result.stdout == ""
  })
}
