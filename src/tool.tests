// Ways for tests to run the real main on a simulated machine.
import server/scenarios { CommandResult, run_command }
import ./main as program

// Runs `scene` on a machine whose file "log" has these contents.
pub fn with_log(log: [u8], scene: fn()) {
  scenarios.run(program.main, autostart: false, files: [("log", log)], scene)
}

// Runs one command on a changelog.
pub fn run_on(log: [u8], command: Str) -> CommandResult {
  var outcome = CommandResult {}
  with_log(log, () => { outcome = run_command("log {command}") })
  outcome
}

pub fn printed(text: Str, exit_code: u8 = 0) -> CommandResult {
  CommandResult { exit_code, stdout: "{text}\n" }
}

pub fn refused(message: Str) -> CommandResult {
  CommandResult { exit_code: 2, stderr: "lost-fixes: {message}\n" }
}
