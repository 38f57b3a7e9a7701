// Damage loses only the lines that it touched, and a backup makes up for it.
import server/scenarios { CommandResult, main_host, run_command, start_command, wait }
import /src/main { with_tool }
import /src/scenes/helpers/machine { back_up, edit_file, pieces_in, sweep_x }

with scenarios

// What may have happened to one copy of a piece that has four pages.
data Harm { is_page_damaged: [Bool; 4], pages_kept: u8 }

fn Harm.kept(self) -> Int { min(@pages_kept % 8, 4) }

fn Harm.spares(self, page: Int) -> Bool { page < @kept() and not @is_page_damaged[page] }

test "one damaged label loses nothing, and two are reported" {
  with_tool(() => {
    _ = run_command("write a", input: sweep_x)
    first = each(0, 4096)
    edit_file(pieces_in("a")[0], (edit bytes) => bytes[first + 30] ^= 1)
    expect run_command("read a") == CommandResult { stdout: sweep_x }

    edit_file(pieces_in("a")[0], (edit bytes) => bytes[4096 - first + 30] ^= 1)
    result = run_command("read a")
    expect result.exit_code == 3 and result.stderr.contains("both of its labels are damaged")
  })
}

test "a damaged page loses only the lines that it had a part of" {
  with_tool(() => {
    lines = List.filled_by(10, i => "{i}".repeat(999) + "\n")
    _ = run_command("write a", input: lines.join(""))
    edit_file(pieces_in("a")[0], (edit bytes) => bytes[3 * 4096 + 100] ^= 1)
    result = run_command("read a")
    expect result.exit_code == 3 and result.stdout == lines[..4].join("") + lines[9]
    expect result.stderr.contains("bytes 4077 to 8154 are missing")
  })
}

test "damage just before the edge of a stretch doesn't pass off the rest of a line" {
  with_tool(() => {
    // The 1,044th line runs from the 256th page, which is the last of a stretch, into the next.
    line = "1".repeat(999) + "\n"
    _ = run_command("write a", input: line.repeat(1050))
    edit_file(pieces_in("a")[0], (edit bytes) => bytes[(2 + 255) * 4096 + 100] ^= 1)
    result = run_command("read a")
    expect result.exit_code == 3 and result.stdout == line.repeat(1045)
  })
}

test "a piece that was cut short, and a folder that isn't there, are reported" {
  with_tool(() => {
    _ = run_command("write a", input: sweep_x)
    expect run_command("read a c") == CommandResult {
      exit_code: 3,
      stdout: sweep_x,
      stderr: "sweeps: \"c\": no such file or folder\n",
    }

    edit_file(pieces_in("a")[0], (edit bytes) => bytes.truncate(9000))
    result = run_command("read a")
    expect result.exit_code == 3 and result.stderr.contains("bytes 0 to 20 are missing")
  })
}

test "a backup that was cut short doesn't hide the piece that it's a copy of" {
  with_tool(() => {
    _ = run_command("write a", input: sweep_x)
    back_up()
    edit_file(pieces_in("b")[0], (edit bytes) => bytes.truncate(9000))
    expect run_command(each("read b a", "read a b")) == CommandResult { stdout: sweep_x }
  })
}

test "whichever call fails, a sweep that has a backup is printed" {
  with_tool(() => {
    _ = run_command("write a", input: sweep_x)
    back_up()

    // The last of these runs makes too few calls to meet its failure.
    results = List.filled_by(60, good_calls => {
      main_host().edit_disk((edit disk) => disk.failing_calls = [good_calls])
      run_command("read a b")
    })

    expect main_host().edit_disk((edit disk) => not disk.failing_calls.is_empty())
    expect results.all(result => result.stdout == sweep_x)

    // One of the calls reads a's page.
    expect results.has(CommandResult {
      stdout: sweep_x,
      stderr: "sweeps: \"{pieces_in("a")[0]}\": the system reported an error, at byte 8192\n",
    })
  })
}

test "a piece that can't be opened is named, and its backup is printed" {
  with_tool(() => {
    _ = run_command("write a", input: sweep_x)
    back_up()
    path = pieces_in("a")[0]
    main_host().edit_disk((edit disk) => disk.denied = [path])
    result = run_command(each("read a b", "read b a"))
    expect result.exit_code == 3 and result.stdout == sweep_x
    expect result.stderr.contains("\"{path}\": access is denied")
  })
}

test "read names unreadable pieces folder by folder, and trim names them run by run" {
  with_tool(() => {
    for folder in ["a", "b"] { _ = run_command("write {folder}", input: sweep_x) }
    paths = pieces_in("a") + pieces_in("b")
    main_host().edit_disk((edit disk) => disk.denied = paths)
    for (command, order) in [("read", paths.reversed()), ("trim", paths)] {
      named = run_command("{command} b nowhere a").stderr.lines().first_items(3)
      expect named.map(line => line.split('"').get(1) else "") == ["nowhere", order[0], order[1]]
    }
  })
}

test "a line reads back if any copy of its page is intact" (harms: [Harm; 2], backup_time: u8) {
  with_tool(() => {
    // Each line is a batch. The backup is made after one of them, or after the run has ended.
    lines = List.filled_by(4, i => "{i}\n")
    backed_up = 1 + Int(backup_time % 5)
    process = start_command("write a")
    for index, line in lines {
      process.type_text(line)
      wait(2s)
      if index + 1 == backed_up { back_up() }
    }

    process.close_input()
    expect process.wait_for_exit(1m) == 0
    if backed_up == 5 { back_up() }
    for index, folder in ["a", "b"] {
      edit_file(pieces_in(folder)[0], (edit bytes) => {
        for page in 0..(bytes.size / 4096 - 2) {
          if harms[index].is_page_damaged[page] { bytes[(2 + page) * 4096 + 100] ^= 1 }
        }

        bytes.truncate((2 + harms[index].kept()) * 4096)
      })
    }

    var expected = ""
    for page, line in lines {
      if harms[0].spares(page) or (page < backed_up and harms[1].spares(page)) {
        expected.add(line)
      }
    }

    for command in ["read a b", "read b a"] {
      result = run_command(command)
      expect result.stdout == expected and not result.stderr.contains("has no end")
      expect (result.exit_code == 3) == (expected != lines.join(""))
    }
  })
}
