// Trim cuts nothing from under a live writer.
import sim
import tasks
import server/scenarios { run_command, set_disk_fault, start_command, wait }
import /src/main { with_tool }
import /src/scenes/helpers/checks { expect_no_cut }
import /src/scenes/helpers/machine { back_up, sweep_x }
import /src/scenes/helpers/outputs { freed, freed_by, untrusted_bytes }

with scenarios

test "beside a live writer, trim cuts the pieces that it has left and not its latest" {
  with_tool(() => {
    process = start_command("write a --inject flush:1-3 --inject create:4-")
    process.type_text(sweep_x)
    wait(30s)
    result = run_command("trim a")
    expect result.exit_code == 0 and result.stdout == "freed 8192 bytes\n"
    expect_no_cut("a", 0, "000003.piece\" is left as it is: a writer may still add to it")
    process.signal(:kill)
    expect_no_cut("a", 0, "000003.piece\" is left as it is: no later piece")
    expect run_command("write a --resume last --after 0").exit_code == 0
    expect run_command("trim a") == freed(4096)
  })
}

test "wherever a writer and two trims are paused, no line is lost and no byte is counted twice" {
  with_tool(() => {
    // Each line is a batch, and one try at each of the first two fails.
    command = "write a b --memory 2 --inject flush:1 --inject flush:6"
    results = simulate(only: [], () => {
      tasks.map_index(3, i => {
        if i > 0 { wait(50ms * Sim.below(4)) }
        run_command(if i == 0 { command } else { "trim b a" }, input: "1\n2\n3\n")
      })
    })

    expect results[0].exit_code == 0 and run_command("read a b").stdout == "1\n2\n3\n"
    expect results[1..].sum(result => freed_by(result)) + untrusted_bytes() == 8192
  })
}

test "trim leaves overruled lines to a live writer that can't see what overruled them" {
  with_tool(() => {
    // The line has its labels in a, and then fails in b.
    _ = run_command("write a b --patience 0s --inject flush:3-", input: "1\n")
    process = start_command("write a --resume last --after 1")
    wait(1s)
    expect_no_cut("a b", 0, "a writer may still add to it")
    process.type_text("2\n")
    process.close_input()
    expect process.wait_for_exit(1m) == 0 and run_command("read a b").stdout == "1\n2\n"
  })
}

test "wherever a writer is paused, trim leaves its lines, though a backup of its run was resumed" {
  with_tool(() => {
    process = start_command("write a --linger 0s")
    process.type_text("1\n")
    wait(1s)
    back_up()
    expect run_command("write b --resume last --after 1").exit_code == 0

    set_disk_fault(:slow(1s))
    process.type_text("2\n")
    wait(250ms * each(1..16))
    set_disk_fault(:ok)
    expect run_command("trim a b").stdout == "freed 0 bytes\n"
    process.close_input()
    expect process.wait_for_exit(1m) == 0 and run_command("read a b").stdout == "1\n2\n"
  })
}
