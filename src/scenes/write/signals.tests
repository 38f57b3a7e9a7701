// A first signal ends intake, and a second makes the writer give up.
import server/scenarios { CommandResult, run_command, set_disk_fault, start_command, wait }
import /src/main { with_tool }
import /src/scenes/helpers/machine { sweep_x }

with scenarios

test "a signal ends intake, and what's held is stored" {
  with_tool(() => {
    process = start_command("write a --linger 1h")
    process.type_text(sweep_x)
    wait(1s)
    process.signal(each(:int, :term, :hup))
    expect process.wait_for_exit(1s) == 1 and process.stdout() == "ack 4\n"
    expect run_command("read a") == CommandResult { stdout: sweep_x }
  })
}

test "in an outage, it takes a second signal, and not an echo of the first, to give up" {
  with_tool(() => {
    process = start_command("write a --inject flush:1-")
    process.type_text("1\n")
    wait(5s)
    process.type_text("2\n")
    wait(1s)
    process.signal(:term)
    wait(10ms)
    process.signal(:term)
    expect process.wait_for_exit(1m) is none

    process.signal(:term)
    expect process.wait_for_exit(1s) == 3 and process.stdout() == "unconfirmed 1\nunconfirmed 2\n"
  })
}

test "a flush that a second signal cuts short isn't blamed on the folder" {
  with_tool(() => {
    process = start_command("write a --patience 0s")
    wait(1s)
    set_disk_fault(:slow(20s))
    process.type_text("1\n")
    for _ in 0..2 {
      wait(2s)
      process.signal(:term)
    }

    expect process.wait_for_exit(1m) == 3 and process.stdout() == "unconfirmed 1\n"
    expect process.stderr().ends_with("a second signal came\n")
  })
}
