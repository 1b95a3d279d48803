// Runs the real main on a simulated machine. The tests that use these helpers are in command/.
import server/scenarios { CommandResult, run_command, write_file }
import ./command/samples { nook }

pub fn with_tool(scene: fn()) {
  scenarios.run(main, autostart: false, files: [("nook", nook)], scene)
}

// The options can name the maze as maze.txt.
pub fn run_with(level: Str, maze: Str, options: Str) -> CommandResult {
  write_file("level.txt", level)
  write_file("maze.txt", maze)
  run_command("level.txt {options}")
}

pub fn refusal(exit_code: u8, message: Str) -> CommandResult {
  CommandResult { exit_code, stderr: "detour: {message}\n" }
}
