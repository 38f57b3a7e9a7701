// An incomplete sweep is never passed off as complete.
import server/scenarios { CommandResult, power_loss, run_command, start_command, wait }
import /src/main { with_tool }
import /src/scenes/helpers/machine { edit_file, pieces_in, sweep_x, sweep_y }

with scenarios

type LineKind = begin | measurement | end | blank
type LineKinds = List<LineKind> where it.size <= 24

// The page that this byte of a run's only batch is in.
fn page_of(offset: Int) -> Int { offset / 4077 }

test "a sweep that a crash cut short is named, and the next run can't complete it" {
  with_tool(() => {
    process = start_command("write a")
    process.type_text(sweep_x + "begin z\n7\n")
    wait(2s)
    power_loss()
    expect run_command("write a", input: "8\nend\n" + sweep_y).exit_code == 0

    result = run_command("read a")
    expect result.exit_code == 1 and result.stdout == sweep_x + "begin z\n7\n8\nend\n" + sweep_y
    expect result.stderr.contains("sweep z (lines 5 to 6, 1 measurement) is incomplete")
    expect result.stderr.contains("a sweep (lines 7 to 8, 1 measurement) is incomplete")
    expect run_command("read a --only-complete")
      == CommandResult { ..result, stdout: sweep_x + sweep_y }
  })
}

test "a sweep with a damaged page in the middle is incomplete" {
  with_tool(() => {
    long_sweep = "begin z\n" + "1.0\n".repeat(3000) + "end\n"
    _ = run_command("write a", input: sweep_x + long_sweep + "begin w\n" + sweep_y)
    edit_file(pieces_in("a")[0], (edit bytes) => bytes[3 * 4096 + 100] ^= 1)
    result = run_command("read a --only-complete")
    expect result.exit_code == 3 and result.stdout == sweep_x + sweep_y
    expect result.stderr.contains("sweep z (") and result.stderr.contains("sweep w (")
  })
}

test "--only-complete prints just the sweeps that no damage touched" (
  kinds: LineKinds,
  damaged: [u8; 2],
) {
  with_tool(() => {
    // Three of these lines fill a page, so some end at its edge. Blank lines shift the rest.
    var input = "", expected = "", sweep_start: Int? = none
    lost_pages = damaged.map(page => Int(page % 8))
    for index, kind in kinds {
      if kind is :begin { sweep_start = input.size }
      input.add(match kind {
        :begin => "begin {index}".pad_end(1358) + "\n"
        :measurement => "{index}".pad_end(1358, '0') + "\n"
        :end => "end".pad_end(1358) + "\n"
        :blank => "\n"
      })

      if kind is :end and sweep_start.take() is some(start) {
        is_touched = lost_pages.any(page => page_of(start) <= page <= page_of(input.size - 1))
        if not is_touched { expected.add(input[start..]) }
      }
    }

    expect run_command("write a", input: input).exit_code == 0
    in_file = lost_pages.filter(page => page * 4077 < input.size)
    for page in in_file {
      edit_file(pieces_in("a")[0], (edit bytes) => bytes[(2 + page) * 4096 + 4] = 0)
    }

    result = run_command("read a --only-complete")
    expect result.stdout == expected and (result.exit_code == 3) == not in_file.is_empty()
  })
}

test "a complete sweep is printed as it came, without a stray line or an unfinished sweep" {
  with_tool(() => {
    sweep = " begin a \n\n1\nend \n"
    expect run_command("write a", input: "0.0 stray\n{sweep}begin b\n2\n")
      == CommandResult { stdout: "ack 7\n" }
    result = run_command("read a --only-complete")
    expect result.exit_code == 1 and result.stdout == sweep and result.stderr.contains("incomplete")
  })
}
