// Runs the real main on a simulated machine, where the file `match` is the sample match.
import server/scenarios { CommandResult, run_command }
import ../main
import ../samples { sample_text }

pub fn with_files(files: [(Str, [u8])], scene: fn()) {
  scenarios.run(main.main, autostart: false, files: files, scene)
}

pub fn with_tool(scene: fn()) { with_files([("match", sample_text())], scene) }

pub fn replay(keys: Str, options: Str = "") -> CommandResult {
  var result = CommandResult {}
  with_tool(() => {
    result = run_command("match --replay {options}", input: "{keys}\n")
  })

  result
}

// Replays the keys. Followers have to get just these updates, and the scorer's notes have to
// contain each of `notes`.
pub fn check_replay(
  keys: Str,
  updates: Str,
  exit_code: Int = 0,
  notes: [Str] = [],
  options: Str = "",
) {
  result = replay(keys, options)
  expect result.stdout == "{updates}\n"
  expect result.exit_code == exit_code
  for note in notes { expect result.stderr.contains(note) }
}
