// An acknowledged line reads back once and in order, through errors and power cuts.
import io
import server/scenarios { CommandResult, main_host, power_loss, run_command, start_command, wait }
import /src/main { with_tool }
import /src/scenes/helpers/machine { edit_file, has_both_labels, pieces_in, sweep_x, sweep_y }
import /src/scenes/helpers/outputs { acknowledged }

with scenarios

test "whatever fails, every acknowledged line reads back once, in order" {
  with_tool(() => {
    input = sweep_x + sweep_y
    result = simulate(() => run_command("write a b --memory 16", input: input))
    before_power_cut = run_command("read a b").stdout
    expect run_command("write a b", input: "next run\n").exit_code == 0
    power_loss()

    after_power_cut = run_command("read a b")
    expect after_power_cut.exit_code != 3
    stored = after_power_cut.stdout.strip_suffix("next run\n") else panic("the next run is lost")
    for lines in [before_power_cut[..], stored] {
      expect input.starts_with(lines) and lines.count("\n") >= acknowledged(result.stdout)
    }

    if result.exit_code == 0 { expect stored == input }
  })
}

test "whenever the disk dies, each line is either acknowledged and stored, or handed back" {
  with_tool(() => {
    // Each line is a batch, and fills the allowance.
    lines: List<Text> = ["1\n", "2\n", "3\n"]
    good_syncs = each(0..13)
    main_host().edit_disk((edit disk) => disk.syncs_before_failure = good_syncs)
    result = run_command("write a b --memory 2 --patience 1s", input: lines.join(""))

    // Two flushes are of the folders' names, two make the piece, and each batch has three.
    acks = max(good_syncs - 4, 0) / 3
    expect result.exit_code == 3
    expect result.stdout
      == List.filled_by(acks, i => "ack {i + 1}\n").join("") + "unconfirmed {lines[acks]}"

    main_host().edit_disk((edit disk) => disk.syncs_before_failure = none)
    power_loss()

    // If only its third flush failed, the line that was handed back has a durable label too.
    labeled = max(good_syncs - 3, 0) / 3
    stored = run_command("read a b")
    expect stored.exit_code != 3 and stored.stdout == lines[..labeled].join("")
  })
}

test "with any mix of failed writes and flushes, all the input is stored" (gaps: [u8; 5]) {
  with_tool(() => {
    input = (sweep_x + sweep_y).repeat(2)
    main_host().edit_disk((edit disk) => {
      disk.failing_changes = gaps.map(gap => Int(gap % 16))
      disk.garbles_torn_writes = true
    })

    result = run_command("write a b --memory 16", input: input)
    expect result.exit_code == 0 and acknowledged(result.stdout) == 14
    expect run_command("read a b") == CommandResult { stdout: input }
    power_loss()
    expect run_command("read a b") == CommandResult { stdout: input }
  })
}

test "an acknowledged sweep outlasts a power cut and then damage to the first label" {
  with_tool(() => {
    process = start_command("write a")
    for sweep in [sweep_x, sweep_y] {
      process.type_text(sweep)
      wait(2s)
    }

    expect process.stdout() == "ack 4\nack 7\n"
    power_loss()
    edit_file(pieces_in("a")[0], (edit bytes) => bytes[30] ^= 1)
    expect run_command("read a").stdout == sweep_x + sweep_y
  })
}

test "whenever the power is cut, damage to either label loses no acknowledged line" (
  changes: u8,
  seed: u8,
  bad_flush: u8,
  damaged_at: u16,
) {
  with_tool(() => {
    // Each line is a batch.
    input = "1\n2\n3\n"
    main_host().edit_disk((edit disk) => disk.power_loss_after = Int(changes % 40))
    command = "write a b --memory 2 --patience 0s --inject flush:{1 + bad_flush % 16}"
    output = run_command(command, input: input).stdout
    main_host().edit_disk((edit disk) => disk.restart(Int(seed)))
    for path in (pieces_in("a") + pieces_in("b")).filter(path => has_both_labels(path)) {
      edit_file(path, (edit bytes) => bytes[damaged_at % 8192] ^= 1)
    }

    stored = run_command("read a b")
    expect stored.exit_code != 3 and input.starts_with(stored.stdout)
    expect stored.stdout.count("\n") >= acknowledged(output)
  })
}

test "a folder that was only just made outlasts a power cut" {
  with_tool(() => {
    main_host().run_function(() => io.make_folders("new", durable: false) catch e { panic("{e}") })
    expect run_command("write a new --inject write:1:full", input: sweep_x).exit_code == 0
    power_loss()
    expect run_command("read a new") == CommandResult { stdout: sweep_x }
  })
}

test "a new folder's name is flushed before it's used, though that failed at the start" {
  with_tool(() => {
    main_host().run_function(() => io.make_folders("new", durable: false) catch e { panic("{e}") })
    main_host().edit_disk((edit disk) => disk.failing_syncs = 1)
    expect run_command("write new", input: sweep_x).exit_code == 0
    power_loss()
    expect run_command("read new") == CommandResult { stdout: sweep_x }
  })
}
