// Helpers that play a run's writers one after another, each with its own mishap.
import random
import server/scenarios { main_host, move_clock, run_command }
import ./machine { all_files }
import ./outputs { acknowledged, lines_in }

pub type Mishap = nothing | injected_error | failed_change | power_cut

// One writer's turn at a run. A test that generates these may leave some fields unused.
pub data Turn {
  folder_choice: u8,
  after: u8,  // picks the line to resume after
  lines: u8,  // picks how many to send
  has_own_lines: Bool,
  memory: u8,
  is_clock_set_back: Bool,
  mishap: Mishap,
  when: u8,  // picks the step that the mishap comes at
  seed: u8,
}

pub const both_folders: List<Text> = ["a b", "b a"]

pub const folder_choices: List<Text> = [
  "a b c", "c b a", "a", "b", "a b", "b a", "a c", "c a", "b c",
]

// Generated values lean toward 0, and would seldom have writers get in each other's way.
pub fn drawn_turns(seed: Int) -> List<Turn> {
  var rng = random.new(seed)
  List.filled_by(5, _ => {
    bytes = List.filled_by(5, _ => u8(rng.below(256)))
    Turn {
      after: if rng.below(2) == 0 { 0 } else { bytes[0] },
      lines: bytes[1],
      memory: bytes[2],
      mishap: Mishap.all[rng.below(4)],
      when: bytes[3],
      seed: bytes[4],
      folder_choice: u8(rng.below(folder_choices.size)),
      has_own_lines: seed % 2 == 1 and rng.below(2) == 0,
      is_clock_set_back: rng.below(4) == 0,
    }
  })
}

pub fn Turn.folders(self, choices: [Text]) -> Text { choices[Int(@folder_choice) % choices.size] }

// The run as a writer that has only these folders would have it, and the line to resume after.
// Writers that have no lines of their own all send the same ones.
pub fn Turn.plan(self, writer: Int, folders: Str) -> (List<Text>, Int) {
  held = lines_in(folders)
  author = if @has_own_lines { writer + 1 } else { 0 }
  lines = held + List.filled_by(6, i => "{author}.{held.size + i}\n")
  (lines, held.size - Int(@after) % (held.size + 1))
}

// What it sends of these lines of the run.
pub fn Turn.input(self, lines: [Text], after: Int) -> Text {
  lines[after..].first_items(Int(@lines % 7)).join("")
}

// Starts the run, or resumes it after that line. Returns the last line that was acknowledged.
pub fn Turn.play(self, folders: Str, lines: [Text], after: Int) -> Int {
  move_clock(if @is_clock_set_back { -1h } else { 1s })
  when = Int(@when)
  fault = if @mishap is :injected_error { "--inject flush:{1 + when % 8}-" } else { "" }
  command =
    "write {folders} --memory {4 + @memory % 12} --patience 0s {fault} {resume_after(after)}"
  main_host().edit_disk((edit disk) => {
    if @mishap is :failed_change { disk.failing_changes = [when % 32, Int(@seed % 8)] }
    if @mishap is :power_cut { disk.power_loss_after = when % 32 }
  })

  output = run_command(command, input: @input(lines, after)).stdout
  main_host().edit_disk((edit disk) => {
    disk.failing_changes = []
    if @mishap is :power_cut { disk.restart(Int(@seed)) }
    disk.power_loss_after = -1
  })

  acknowledged(output)
}

// The options that carry the run on, or none if no writer has made a file yet.
pub fn resume_after(line: Int) -> Text {
  is_new = all_files().all((path, _) => path.ends_with("/notes"))
  if is_new { "" } else { "--resume last --after {line}" }
}
