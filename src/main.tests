// Tests that run the real main on a simulated machine are in scenes/, which has a folder for each
// command and a file for each rule. The helpers that they share are in scenes/helpers/.
import server/scenarios { run_command }

with scenarios

// Runs a test's commands on a machine that has the folders a and b.
pub fn with_tool(scene: fn()) {
  scenarios.run(main, autostart: false, files: [("a/notes", ""), ("b/notes", "")], scene)
}

test "a mistaken command line is refused" {
  with_tool(() => {
    arguments = each("write", "write a c", "write a/notes", "write a --memory 0")
    expect run_command(arguments).exit_code == 2
  })
}
