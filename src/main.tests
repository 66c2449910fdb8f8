// Helpers that run the real main on a simulated machine, for the tests in command_tests/.
import server/scenarios { CommandResult, read_file, run_command, write_file }

pub fn with_files(files: [(Str, [u8])], scene: fn()) {
  scenarios.run(main, autostart: false, files: files, scene)
}

// The machine's only file is farm.csv, which holds `saved`.
pub fn with_farm(saved: Str, scene: fn()) { with_files([("farm.csv", saved)], scene) }

pub fn run_correction(correction: Str) -> CommandResult {
  write_file("fix.csv", correction)
  run_command("correct farm.csv fix.csv")
}

// The correction has to be refused for this reason, and leave farm.csv as it was.
pub fn expect_refusal(correction: Str, reason: Str) {
  before = read_file("farm.csv")
  expect run_correction(correction) == complaint(1, "correction refused: {reason}")
  expect read_file("farm.csv") == before
}

pub fn complaint(exit_code: u8, message: Str) -> CommandResult {
  CommandResult { exit_code, stderr: "flock: {message}\n" }
}
