// Runs the real main on a simulated machine, for tests.
import server/scenarios { CommandResult, run_command, write_file }
import ../main as command

pub const rates = "--fps 30 --visitors 500 --opens 2027-05-08 --closes 2027-11-21"

pub const heading =
  "From 2027-05-08 through 2027-11-21: 198 days, 513,216,000 frames, 99,000 visitors"

// Plays a scene on a machine that has this source in piece.py.
pub fn with_piece(python: Str, scene: fn()) {
  scenarios.run(command.main, autostart: false, () => {
    write_file("piece.py", python)
    scene()
  })
}

// Runs the command on this source, at the usual rates. An option that's given again replaces one.
pub fn grows(python: Str, options: Str = "") -> CommandResult {
  var outcome = CommandResult {}
  with_piece(python, () => outcome = run_command("piece.py {rates} {options}"))
  outcome
}

pub fn all_clear(stdout: Str) -> CommandResult { CommandResult { stdout } }

pub fn leaks(stdout: Str) -> CommandResult { CommandResult { exit_code: 1, stdout } }

pub fn refusal(message: Str) -> CommandResult {
  CommandResult { exit_code: 2, stderr: "grows: {message}\n" }
}
