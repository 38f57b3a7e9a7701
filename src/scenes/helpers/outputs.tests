// Helpers that read what the commands print.
import server/scenarios { CommandResult, run_command }

// The number of the last line that was acknowledged.
pub fn acknowledged(output: Str) -> Int {
  acks = output.lines().filter_map(line => line.strip_prefix("ack ")?.to_int())
  acks.last() else 0
}

pub fn handed_back(output: Str) -> Text {
  output.lines()
    .filter_map(line => line.strip_prefix("unconfirmed "))
    .map(line => "{line}\n")
    .join("")
}

// The options that a writer which gave up says to carry on with.
pub fn advice_in(log: Str) -> Text {
  (_, some(rest)) = log.cut_text("--resume ") else panic("it gave no advice")
  "--resume {rest.cut('\n').0}"
}

// The lines that read back from these folders, each with its newline.
pub fn lines_in(folders: Str) -> List<Text> {
  run_command("read {folders}").stdout.lines().map(line => "{line}\n")
}

pub fn freed(bytes: Int) -> CommandResult { CommandResult { stdout: "freed {bytes} bytes\n" } }

pub fn freed_by(result: CommandResult) -> Int {
  result.stdout.strip_prefix("freed ")?.strip_suffix(" bytes\n")?.to_int()
    else panic("it didn't print its line")
}

// How many bytes of pieces `report` doesn't trust.
pub fn untrusted_bytes() -> Int {
  lines = run_command("report a b").stdout.lines().filter(line => line.contains(".piece: "))
  lines.sum(line => untrusted_in(line))
}

// How many of those are in the run's last piece.
pub fn untrusted_bytes_at_end() -> Int {
  lines = run_command("report a b").stdout.lines().filter(line => line.contains(".piece: "))
  untrusted_in(lines.last() else return 0)
}

fn untrusted_in(line: Str) -> Int {
  words = line.words().list()
  (words[3].to_int() else panic("it's a size")) - (words[1].to_int() else panic("it's a size"))
}
