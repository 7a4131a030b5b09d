// Types random matches into the whole program, and compares every line that followers get with the
// transcript.
import unix
import server/scenarios { HostProcess, run_command, start_command, wait }
import /src/desk { Desk }
import /src/setup { Draft }
import ../harness { with_broken_input, with_match, with_slow_reader }
import ./generators { HoldSeconds, Script, SinBinSeconds, random_script }
import ./transcript { match_file, stamp }

// A live script begins this long after the program. It's under a second, so that a late key can go
// back to the script's second 0 and no further.
const start_up = 900ms

test "the desk gives each line of the transcript when it's due" (
  seed: u32,
  hold: HoldSeconds,
  sin_bin: SinBinSeconds,
) {
  check_desk(random_script(seed, hold, sin_bin), hold, sin_bin)
}

test "the desk gives the transcript of a scorer who is late with every whistle" (
  seed: u32,
  hold: HoldSeconds,
  sin_bin: SinBinSeconds,
) {
  check_desk(random_script(seed, hold, sin_bin, is_forgetful: true), hold, sin_bin)
}

fn check_desk(script: Script, hold: Int, sin_bin: Int) {
  var draft = Draft.new()
  draft.add_file(match_file(sin_bin))
  var desk = Desk.new(draft.finish(), 1s * hold), published = ""
  for step in script.steps {
    desk.advance_to(1s * step.second)
    desk.enter(step.keys)
    outputs = desk.take_outputs()
    for output in outputs {
      if output is :update(line) { published.add("{line}\n") }
    }

    expect published == step.published
    expect outputs.any(output => output is :note(text) and text.starts_with("REFUSED"))
      == step.is_refused

    // However a match ends, the scorer is told how to leave without losing what's waiting.
    expect outputs.any(output => output is :note(text) and text.contains("Ctrl-D"))
      == (step.keys == "F" and not step.is_refused)
  }
}

test "a replay prints the transcript" (seed: u32, hold: HoldSeconds, sin_bin: SinBinSeconds)
    with scenarios {
  script = random_script(seed, hold, sin_bin)
  input = script.steps.map(step => "{stamp(step.second)} {step.keys}\n").join("")
  with_match(match_file(sin_bin), () => {
    result = run_command("match --replay --hold {hold}s", input: input)
    expect result.stdout == script.published_at_end
    expect result.exit_code == if script.steps.any(step => step.is_refused) { 1 } else { 0 }
  })
}

// Lines are typed exactly on the second, as the model has them.
test "a live match prints the transcript as it goes" (
  seed: u32,
  hold: HoldSeconds,
  sin_bin: SinBinSeconds,
) with scenarios {
  script = random_script(seed, hold, sin_bin)
  with_match(match_file(sin_bin), () => {
    process = start_command("match --hold {hold}s")
    wait(start_up)
    var elapsed = 0s
    for steps in script.steps.chunks_by(step => step.second) {
      wait(1s * steps[0].second - elapsed)
      for step in steps { process.type_text("{step.keys}\n") }
      wait(500ms)
      elapsed = 1s * steps[0].second + 500ms
      expect process.stdout() == steps[steps.size - 1].published
    }

    process.close_input()
    expect process.wait_for_exit(1s) is not none
    expect process.stdout() == script.published_at_end
  })
}

table Ending  | signal: unix.SignalKind? | exit_code: Int {
  failed_read | none                     | 2
  interrupt   | :int                     | 130
  shutdown    | :term                    | 143
  hang_up     | :hup                     | 129
}

test "however a match is cut off, followers get every line that was typed in full" (
  seed: u32,
  hold: HoldSeconds,
  is_replay: Bool,
  ending: Ending,
) with scenarios {
  script = random_script(seed, hold, sin_bin_seconds: 12)
  with_broken_input(match_file(12), () => {
    process = start_command("match --hold {hold}s {if is_replay { "--replay" } else { "" }}")
    type_script(process, script, is_replay)
    process.type_text(if is_replay { "99:00 U" } else { "U" })
    wait(500ms)
    if ending.signal is some(kind) { process.signal(kind) } else { process.close_input() }
    expect process.wait_for_exit(1s) == ending.exit_code
    expect process.stdout() == script.published_at_end
  })
}

fn type_script(process: HostProcess, script: Script, has_times: Bool) {
  wait(start_up)
  var second = 0
  for step in script.steps {
    wait(1s * (step.second - second))
    second = step.second
    process.type_text(if has_times { "{stamp(second)} {step.keys}\n" } else { "{step.keys}\n" })
  }
}

test "a slow reader delays the transcript, but changes none of it" (
  seed: u32,
  hold: HoldSeconds,
  delay_ms: u16,
) with scenarios {
  script = random_script(seed, hold, sin_bin_seconds: 12)
  with_slow_reader(match_file(12), 1ms * Int(delay_ms), () => {
    process = start_command("match --hold {hold}s")
    type_script(process, script, has_times: false)
    wait(500ms)
    process.close_input()
    expect process.wait_for_exit(2h) is not none
    expect process.stdout() == script.published_at_end
  })
}
