// A run never has two writers at once.
import tasks
import server/scenarios { CommandResult, HostProcess, run_command, start_command, wait, write_file }
import /src/main { with_tool }
import /src/scenes/helpers/checks { expect_refusal }
import /src/scenes/helpers/machine { all_files, rename, replace_with_copy }
import /src/scenes/helpers/outputs { acknowledged, freed, handed_back }

with scenarios

type Plight = idle | in_outage | in_spare | piece_replaced | resumed
type Order = resume_first | resume_waits | writer_first | together

// Moves a folder to old-NAME, and puts a copy in its place.
fn replace_folder(folder: Str) {
  files = all_files().filter((path, _) => path.starts_with("{folder}/"))
  rename("./{folder}", "./old-{folder}")
  for path, bytes in files { write_file(path, bytes) }
}

// Starts a writer, and after its second line has a resume finish the sweep in a copy of its folder.
fn start_and_take_over() -> HostProcess {
  process = start_command("write a")
  process.type_text("begin a\n1\n")
  wait(2s)
  replace_folder("a")
  expect run_command("write a --resume last --after 2", input: "B\nend\n").stdout == "ack 4\n"
  process
}

test "a run can't be resumed while its writer is alive, and can once that's killed" {
  with_tool(() => {
    plight = each(Plight.all)
    if plight is :resumed { _ = run_command("write a") }
    process = start_command(
      "write a b " + match plight {
        :idle | :piece_replaced => ""
        :in_outage => "--inject flush:1 --inject create:2-"
        :in_spare => "--inject write:1:full"
        :resumed => "--resume last --after 0 --linger 1h"
      }
    )

    process.type_text("1\n")
    wait(30s)
    if plight is :piece_replaced { replace_with_copy() }
    expect_refusal(
      "{if plight is :in_spare { "b" } else { "b a" }} --resume last --after 0",
      2,
      "still has a writer",
    )

    process.signal(:kill)
    expect run_command("write b a --resume last --after 0", input: "1\n2\n")
      == CommandResult { stdout: "ack 2\n" }
    expect run_command("read a b").stdout == "1\n2\n"
  })
}

test "of two resumes at once, just one goes on" {
  with_tool(() => {
    _ = run_command("write a", input: "begin x\n")
    results = simulate(only: [], () => {
      tasks.map_index(2, i => {
        process =
          start_command("write {if i == 0 { "a b" } else { "b a" }} --resume last --after 1")
        process.type_text("{i}\nend\n")
        wait(1m)
        process.close_input()
        process.wait_for_exit(1m)
      })
    })

    expect results == [0, 2] or results == [2, 0]
    winner = if results[0] == 0 { 0 } else { 1 }
    expect run_command("read a b") == CommandResult { stdout: "begin x\n{winner}\nend\n" }
  })
}

test "a writer whose run was resumed in a copy of its folder hands back its next lines" {
  with_tool(() => {
    process = start_and_take_over()
    process.type_text("A\nend\n")
    expect process.wait_for_exit(5s) == 3 and process.stderr().contains("another writer")
    expect process.stdout() == "ack 2\nunconfirmed A\nunconfirmed end\n"
    for _ in 0..2 {
      expect run_command("read a old-a") == CommandResult { stdout: "begin a\n1\nB\nend\n" }
      expect run_command("trim a old-a") == freed(0)
    }
  })
}

test "a writer whose run was taken over stores the lines that it can't hand back as a new run" {
  with_tool(() => {
    process = start_and_take_over()
    process.close_output()
    process.type_text("A\nend\n")
    process.close_input()
    expect process.wait_for_exit(1m) == 1 and process.stderr().contains("as a new run")
    expect run_command("read a old-a").stdout == "begin a\n1\nB\nend\nA\nend\n"
  })
}

test "whichever folders are replaced, and whenever, just one writer acknowledges the next line" {
  set_time_limit(120s)
  with_tool(() => {
    write_file("c/notes", "")
    plight = each(Plight.idle, :in_outage, :in_spare, :resumed)
    if plight is :resumed { _ = run_command("write a", input: "1\n") }
    first = start_command(
      "write a b c --linger 0s " + match plight {
        :in_outage => "--inject flush:4 --inject create:2-9"
        :in_spare => "--inject write:1:full"
        :resumed => "--resume last --after 1"
        else => ""
      }
    )

    if plight is not :resumed { first.type_text("1\n") }
    wait(1s)
    if plight is :in_outage { first.type_text("A\n") }
    wait(1s)
    replaced = each("a", "a b", "a b c").words().list()
    for folder in replaced { replace_folder(folder) }

    order = each(Order.all)
    if order is :writer_first and plight is not :in_outage { first.type_text("A\n") }
    if order is :writer_first { wait(1m) }
    second = start_command("write {each("a b c", "c b a")} --linger 0s --resume last --after 1")
    if order is not :resume_waits { second.type_text("B\n") }
    if order is :resume_first { second.close_input() }
    wait(if order is :together { 2ms * each(0..15) } else { 300ms })
    if order is not :writer_first and plight is not :in_outage { first.type_text("A\n") }
    wait(1m)
    if order is :resume_waits { second.type_text("B\n") }
    first.close_input()
    if order is not :resume_first { second.close_input() }

    codes = [first, second].map(process => process.wait_for_exit(1m))
    is_first = codes[0] == 0
    expect codes == [0, 2] or codes == [3, 0]
    expect (acknowledged(first.stdout()) == 2) == is_first
    expect (acknowledged(second.stdout()) == 2) != is_first
    expect handed_back(first.stdout()) == if is_first { "" } else { "A\n" }
    stored = run_command("read a b c {replaced.map(folder => "old-{folder}").join(" ")}")
    expect stored.exit_code != 3 and stored.stdout == if is_first { "1\nA\n" } else { "1\nB\n" }
  })
}
