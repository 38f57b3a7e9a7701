// Runs that an earlier build stored still read and resume, and trim is wary of them.
import server/scenarios { CommandResult, remove_file, run_command, write_file }
import /src/blocks { Label, LabelCopyId, PieceId, Stint }
import /src/main { with_tool }
import /src/scenes/helpers/checks { expect_around_trim, expect_no_cut }
import /src/scenes/helpers/machine { all_files, file_name, pieces_in, sweep_a, sweep_y }
import /src/scenes/helpers/outputs { untrusted_bytes }

with scenarios

// Rewrites a run that was resumed once as an earlier build would have stored it, with no stints in
// its labels, and the resumed writer's pieces numbered from `first`.
fn store_as_earlier_build(first: Size) {
  ids = all_files().filter_map((path, _) => blocks.parse_file_name(file_name(path)))
  jump = (ids.map(id => id.number).filter(number => number > 1000).min() else first) - first
  for path, bytes in all_files() {
    copied = blocks.parse_label_copy_name(file_name(path))
    id = (copied?.piece else blocks.parse_file_name(file_name(path))) else continue
    new_id = PieceId { ..id, number: if id.number > 1000 { id.number - jump } else { id.number } }
    var rewritten = copy bytes
    for at in [0, 4096] {
      label = blocks.read_label(bytes.slice(at, at + 4096) else continue, id) else continue
      rewritten[at..at + 4096].copy_from(Label { ..label, id: new_id, stint: Stint {} }.block())
    }

    name = match copied {
      some(each) => LabelCopyId { piece: new_id, made_before: each.made_before - jump }.file_name()
      none => new_id.file_name()
    }

    remove_file(path)
    write_file(path.replace(file_name(path), name), rewritten)
  }
}

// Expects trim to keep the lines that a resume in a alone stored, with its pieces numbered from
// `first` if an earlier build made them. Only then does it need a reason.
fn expect_trim_to_keep(lines: Str, first: Size, reason: Str = "don't fit together") {
  is_earlier_build = each(true, false)
  if is_earlier_build { store_as_earlier_build(first) }
  result = run_command("trim a b")
  if is_earlier_build {
    expect result.exit_code == 3 and result.stderr.contains(reason)
  } else {
    expect result.exit_code == 0 and run_command("read a b").stdout == lines
  }

  expect run_command("read a").stdout == lines
}

test "a run that an earlier build stored and resumed still reads, and can be trimmed and resumed" {
  with_tool(() => {
    _ = run_command(
      "write a b --memory 14 --patience 0s --inject flush:{each(4, 5, 6)}-",
      input: sweep_a + "2\n",
    )
    _ = run_command("write b a --resume last --after 3 --inject flush:3", input: "2\n3\n")
    store_as_earlier_build(first: 3)
    expect run_command("read b a").stdout == sweep_a + "2\n3\n"
    expect run_command("trim a b").exit_code == 0 and untrusted_bytes() == 0
    expect run_command("write a b --resume last --after 4", input: "3\n4\n").stdout == "ack 6\n"
    expect run_command("read a b").stdout == sweep_a + "2\n3\n4\n"
  })
}

test "two pieces that an earlier build gave one name aren't taken for copies of each other" {
  with_tool(() => {
    // The piece in b has a failed try, or acknowledged lines.
    is_stored = each(true, false)
    fault = if is_stored { "" } else { "--inject flush:4" }
    command = "write a b --memory 8 --patience 0s --inject write:2:full {fault}"
    _ = run_command(command, input: "begin x\n1\nend\n")
    _ = run_command("write a --resume last --after 1", input: "2\nend\n")
    store_as_earlier_build(first: 2)
    if is_stored {
      result = run_command(each("read a b", "read b a"))
      expect result.exit_code == 3 and result.stderr.contains("has two versions")
      expect_no_cut("a b", 3, "has two versions")
    } else {
      expect_around_trim(CommandResult { stdout: "begin x\n2\nend\n" })
    }
  })
}

test "trim leaves what a writer stored after it was resumed without one of the run's folders" {
  with_tool(() => {
    // The second line fails in a, and then several times in b.
    faults = "--inject flush:{each(4, 5)}- --inject create:3 --inject create:5"
    _ = run_command("write a b --memory 2 --patience 1s {faults}", input: "1\n2\n")
    lines = "1\n2\n3\n4\n"
    command = "write a --memory 2 --resume last --after 0"
    expect run_command(command, input: lines).stdout.ends_with("ack 4\n")

    // With an earlier build's numbers, the pieces in b seem to overrule the new one.
    expect_trim_to_keep(lines, first: 3)
  })
}

test "trim leaves an overruled line that a resume without the overruling piece acknowledged" {
  with_tool(() => {
    // The line's label is written in a and overruled in b. A third piece, in a, gets no label.
    _ = run_command("write a b --patience 50ms --inject flush:2-:full", input: "1\n")
    expect pieces_in("a").size == 2 and pieces_in("b").size == 1
    write_file(pieces_in("a")[1], "")
    expect run_command("write a --resume last --after 1", input: "2\n").stdout == "ack 2\n"
    expect_trim_to_keep("1\n2\n", first: 4, reason: "missing or damaged from byte 0")
  })
}

test "trim leaves a batch that an earlier build's resume may have acknowledged" {
  with_tool(() => {
    faults = "--patience 50ms --inject flush:4- --inject create:2:denied"
    _ = run_command("write a b --memory 14 {faults}", input: sweep_a + "begin b\n2\n")
    expect run_command("write a --resume last --after 3", input: sweep_y).stdout == "ack 6\n"
    expect_trim_to_keep(sweep_a + sweep_y, first: 2)
  })
}
