// Helpers that run a command and check what it did.
import server/scenarios { CommandResult, run_command, start_command }
import ./machine { all_files }
import ./outputs { freed_by }

// The resume's input stays open and empty, so it can't be waiting for any.
pub fn expect_refusal(arguments: Str, exit_code: Int, reason: Str) {
  before = all_files()
  process = start_command("write {arguments} --time-limit 5s")
  expect process.wait_for_exit(1m) == exit_code
  expect process.stdout() == "" and process.stderr().contains(reason) and all_files() == before
}

// Expects trim to change nothing, and to say why.
pub fn expect_no_cut(folders: Str, exit_code: Int, reason: Str) {
  before = all_files()
  result = run_command("trim {folders}")
  expect result.exit_code == exit_code and result.stdout == "freed 0 bytes\n"
  expect result.stderr.contains(reason) and all_files() == before
}

// Expects that of a `read`, with the folders in either order, both before and after a trim.
pub fn expect_around_trim(expected: CommandResult) {
  for _ in 0..2 {
    for folders in ["a b", "b a"] { expect run_command("read {folders}") == expected }
    expect run_command("trim a b").exit_code == 0
  }
}

// Runs a trim, and expects it to have only shortened files, by just as much as it says.
pub fn checked_trim(trim: fn() -> CommandResult) -> CommandResult {
  before = all_files()
  result = trim()
  after = all_files()
  expect after.size == before.size
  expect before.all((path, bytes) => after.get(path) is some(kept) and bytes.starts_with(kept))
  expect freed_by(result) == total_size(before) - total_size(after)
  result
}

fn total_size(files: Map<Text, List<u8>>) -> Int { files.map((_, bytes) => bytes.size).sum() }
