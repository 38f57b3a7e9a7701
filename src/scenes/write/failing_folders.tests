// The writer leaves a folder that fails, hangs or is meddled with.
import server/scenarios {
  CommandResult, HostProcess, main_host, remove_file, run_command, set_disk_fault, start_command,
  wait, write_file,
}
import /src/main { with_tool }
import /src/scenes/helpers/machine {
  file_name, pieces_in, rename, replace_with_copy, sweep_x, sweep_y,
}
import /src/scenes/helpers/outputs { acknowledged }

with scenarios

type Meddling = remove | empty | move_piece | move_folder | renew_folder | replace

// Starts a writer with the folders a and b, and hangs `path` after it has stored this many lines,
// or with none, before it starts. It's given three lines in all.
fn write_through_hang(path: Str, lines_before: Int?) -> HostProcess {
  if lines_before is none { set_disk_fault(:stalled(path)) }
  process = start_command("write a b --time-limit 5s --patience 1m")
  for index, line in ["1\n", "2\n", "3\n"] {
    wait(2s)
    if lines_before == index { set_disk_fault(:stalled(path), optional: true) }
    process.type_text(line)
  }

  process.close_input()
  process
}

test "a folder that can't be written is left for the next" {
  with_tool(() => {
    main_host().edit_disk((edit disk) => disk.denied = ["a"])
    result = run_command("write a b", input: sweep_x)
    expect result.exit_code == 0 and result.stderr.contains("changing to b")
    expect run_command("read b") == CommandResult { stdout: sweep_x }
  })
}

test "lines aren't acknowledged into a piece that a copy has replaced" {
  with_tool(() => {
    process = start_command("write a b")
    process.type_text(sweep_x)
    wait(2s)
    replace_with_copy()
    process.type_text(sweep_y)
    process.close_input()
    expect process.wait_for_exit(1m) == 0 and process.stdout() == "ack 4\nack 7\n"
    expect run_command("read a b") == CommandResult { stdout: sweep_x + sweep_y }
  })
}

test "whatever is done to a piece in use, what's acknowledged afterward reads back" {
  with_tool(() => {
    process = start_command("write a b")
    process.type_text(sweep_x)
    wait(2s)
    name = file_name(pieces_in("a")[0])
    meddling = each(Meddling.all)
    match meddling {
      :remove => remove_file("a/{name}")
      :empty => write_file("a/{name}", "")
      :move_piece => rename("a/{name}", "./{name}")
      :move_folder | :renew_folder => rename("a", "trash")
      :replace => replace_with_copy()
    }

    if meddling is :renew_folder { write_file("a/notes", "") }
    process.type_text(sweep_y)
    process.close_input()
    expect process.wait_for_exit(1m) == 0 and process.stdout() == "ack 4\nack 7\n"

    // The reader says so if the earlier lines have gone.
    result = run_command("read a b")
    if meddling is :replace {
      expect result == CommandResult { stdout: sweep_x + sweep_y }
    } else {
      expect result.exit_code == 3 and result.stdout == sweep_y
      expect result.stderr.contains("bytes 0 to 20 are missing")
    }
  })
}

test "a flush that takes too long counts as an error" {
  with_tool(() => {
    set_disk_fault(:slow(10s))
    result = run_command("write a --time-limit 5s --patience 0s", input: "1\n")
    expect result.exit_code == 3 and result.stdout == "unconfirmed 1\n"
  })
}

test "a disk that hangs in a write is left for the spare" {
  with_tool(() => {
    process = start_command("write a b --time-limit 5s")
    process.type_text(sweep_x)
    wait(2s)
    set_disk_fault(:stalled("a"))
    process.type_text(sweep_y)
    process.close_input()
    expect process.wait_for_exit(1m) == 0 and process.stdout() == "ack 4\nack 7\n"
    set_disk_fault(:ok)
    expect run_command("read a b") == CommandResult { stdout: sweep_x + sweep_y }
  })
}

test "whenever one folder hangs, all the input is stored" {
  with_tool(() => {
    process = write_through_hang(each("a", "b"), each(none, 0, 1, 2))
    expect process.wait_for_exit(1m) == 0 and acknowledged(process.stdout()) == 3
    set_disk_fault(:ok)
    expect run_command("read a b").stdout == "1\n2\n3\n"
  })
}

test "whenever every folder hangs, each line is acknowledged or handed back" {
  with_tool(() => {
    lines_before: Int? = each(none, 0, 1, 2)
    process = write_through_hang(".", lines_before)
    expect process.wait_for_exit(2m) == 3
    expect process.stdout()
      == List
        .filled_by(3, i => if i < (lines_before else 0) {
          "ack {i + 1}\n"
        } else {
          "unconfirmed {i + 1}\n"
        })
        .join("")
  })
}
