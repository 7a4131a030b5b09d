// Runs the real main on a simulated machine, for the tests in this folder and in main.tests.
import server/scenarios { CommandResult, HostProcess, run_command, wait }
import ../main
import ../samples { sample_text }
import ./faults { BrokenInput, SlowReader }

pub const kick_off = "[1st half, 0:00] 1st half kicks off. Namatakula 0, Votua 0.\n"

pub fn with_files(files: [(Str, [u8])], scene: fn()) {
  scenarios.run(main.main, autostart: false, files: files, scene)
}

// This and the helpers below put the squads and the scoring table in a file called `match`.
pub fn with_match(text: Str, scene: fn()) { with_files([("match", text)], scene) }

pub fn with_sample(scene: fn()) { with_match(sample_text(), scene) }

pub fn with_slow_reader(text: Str, delay: Duration, scene: fn()) {
  scenarios.run(
    () => with Stdout = SlowReader { delay } { main.main() },
    autostart: false,
    files: [("match", text)],
    scene,
  )
}

pub fn with_broken_input(text: Str, scene: fn()) {
  scenarios.run(
    () => with Stdin = BrokenInput {} { main.main() },
    autostart: false,
    files: [("match", text)],
    scene,
  )
}

pub fn type_and_wait(process: HostProcess, keys: Str, time: Duration) {
  process.type_text(keys)
  wait(time)
}

pub fn replay(keys: Str, options: Str = "") -> CommandResult {
  var result = CommandResult {}
  with_sample(() => {
    result = run_command("match --replay {options}", input: "{keys}\n")
  })

  result
}

// Replays the keys. Followers have to get just these updates, and the scorer's notes have to
// contain each of `notes`.
pub fn check_replay(
  keys: Str,
  updates: Str,
  exit_code: Int = 0,
  notes: [Str] = [],
  options: Str = "",
) {
  result = replay(keys, options)
  expect result.stdout == "{updates}\n"
  expect result.exit_code == exit_code
  for note in notes { expect result.stderr.contains(note) }
}
