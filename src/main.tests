// These tests run the real main on a simulated machine.
import unix { FakeProcess, Process }
import server/scenarios { CommandResult, HostProcess, move_clock, run_command, start_command, wait }
import ./faults { SlowReader }
import ./samples { sample_text }

const kick_off = "[1st half, 0:00] 1st half kicks off. Namatakula 0, Votua 0.\n"

fn with_tool(scene: fn()) {
  sevens = sample_text()
  fifteens = sevens.replace("sin-bin 2:00", "sin-bin 10:00")
  files: List<(Str, [u8])> = [
    ("match", sevens),
    ("fifteens", fifteens),
    ("bad", "\nteam N"),
    ("one-team", "team N Nadi"),
  ]
  scenarios.run(main, autostart: false, files: files, scene)
}

fn with_slow_reader(delay: Duration, scene: fn()) {
  scenarios.run(
    () => with Stdout = SlowReader { delay } { main() },
    autostart: false,
    files: [("match", sample_text())],
    scene,
  )
}

fn type_and_wait(process: HostProcess, keys: Str, time: Duration) {
  process.type_text(keys)
  wait(time)
}

test "an entry is published after its wait, with nothing more typed" with scenarios {
  with_tool(() => {
    process = start_command("match")
    type_and_wait(process, "K\n", 4900ms)
    expect (process.stdout(), process.stderr()) == ("", "  > 1. 1st half kicks off\n")
    wait(300ms)
    expect process.stdout() == kick_off
  })
}

test "a quick undo is quiet, and a slow one is a correction" with scenarios {
  with_tool(() => {
    process = start_command("match --hold 3s")
    type_and_wait(process, "K\n", 10_500ms)
    type_and_wait(process, "N7T\n", 2s)
    type_and_wait(process, "U\nV3T\n", 4s)
    type_and_wait(process, "U\n", 1s)
    expect process.stdout()
      == kick_off
        + "[1st half, 0:12] Try by Nemani Tabua (Votua). Votua take the lead. Namatakula 0, Votua 5.\n"
        + `[1st half, 0:13] CORRECTION: please disregard "Try by Nemani Tabua (Votua)" (1st half, 0:12). `
        + "The scores are level. Namatakula 0, Votua 0.\n"
  })
}

test "a player returns with nothing typed, whatever the date does" with scenarios {
  with_tool(() => {
    process = start_command("match")
    type_and_wait(process, "K\nN7Y\n", 1m)
    move_clock(each(1h, -1h))
    wait(64s)
    expect not process.stdout().contains("is back")
    wait(2s)
    expect process.stdout().contains("[1st half, 2:00] Waisea Koroi (Namatakula) is back")
  })
}

test "the match goes on while the computer is asleep" with scenarios, Process = FakeProcess.new() {
  with_tool(() => {
    process = start_command("match")
    type_and_wait(process, "K\nN7Y\n", 10_500ms)
    Process.time_asleep += 3m
    type_and_wait(process, "N7T\n", 6s)
    expect process.stdout().contains("[1st half, 3:10] Try by Waisea Koroi")
  })
}

test "a line may arrive in pieces, and the last needs no line ending" with scenarios {
  with_tool(() => {
    process = start_command("match")
    type_and_wait(process, "K\r\nN1", 1500ms)
    type_and_wait(process, "0T", 1s)
    process.close_input()
    expect process.wait_for_exit(1s) == 0
    expect process.stdout().contains("[1st half, 0:02] Try by Semi Waqa")
  })
}

test "a signal publishes what's waiting" with scenarios {
  with_tool(() => {
    process = start_command("match")
    type_and_wait(process, "K\n", 1s)
    process.signal(each(:int, :term, :hup))
    expect process.wait_for_exit(1s) is not none
    expect process.stdout() == kick_off
  })
}

test "a signal publishes what's waiting in a replay too" with scenarios {
  with_tool(() => {
    process = start_command("match --replay")
    type_and_wait(process, "0:00 K\n", 1s)
    process.signal(:int)
    expect process.wait_for_exit(1s) == 130
    expect process.stdout() == kick_off
  })
}

test "a signal ends the program even if nobody takes the updates" with scenarios {
  with_slow_reader(1h, () => {
    process = start_command("match")
    type_and_wait(process, "K\n", each(1s, 10s))
    process.signal(:term)
    expect process.wait_for_exit(6s) == 143
    expect process.stderr().contains("updates are no longer being published")
  })
}

test "an undo just before a signal still erases its entry" with scenarios {
  with_tool(() => {
    process = start_command("match")
    type_and_wait(process, "K\nNT\n", 1s)
    process.type_text("U\n")
    process.signal(:term)
    expect process.wait_for_exit(1s) == 143
    expect process.stdout() == kick_off
  })
}

test "a refused line doesn't stop the match, but sets the exit code" with scenarios {
  with_tool(() => {
    result = run_command("match", input: [0xff, '\n', 'K', '\n'])
    expect (result.exit_code, result.stdout) == (1, kick_off)
  })
}

test "a mistake in the setup stops the program before the match" with scenarios {
  with_tool(() => {
    expect run_command("bad") == CommandResult {
      exit_code: 2,
      stderr: "sideline: bad:2: expected a letter and a name, as in: team N Namatakula\n",
    }

    expect run_command("one-team") == CommandResult {
      exit_code: 2,
      stderr: "sideline: a match needs two teams, each with a line such as: team N Namatakula\n",
    }

    expect run_command("x")
      == CommandResult { exit_code: 2, stderr: "sideline: x: no such file or folder\n" }
    expect run_command(each("", "match --hold=-1s")).exit_code == 2
  })
}

test "the scorer is told if updates can't be delivered" with scenarios {
  with_tool(() => {
    process = start_command("match")
    process.close_output()
    process.type_text("K\n")
    expect process.wait_for_exit(1m) == 3
    expect process.stderr().contains("updates are no longer being published")
  })
}

const final_keys: [u8] = embed "../examples/final.txt"
const final_updates: Str = embed "../test/final.out"

test "the example match replays" with scenarios {
  with_tool(() => {
    result = run_command("match --replay", input: final_keys)
    expect result.exit_code == 0 and result.stdout == final_updates
  })
}

test "a replay refuses a line whose time is missing or goes back" with scenarios {
  with_tool(() => {
    expect run_command("match --replay", input: "1:00\tK\nN7T\n0:59 N7T\n2:00\n") == CommandResult {
      exit_code: 1,
      stdout: kick_off,
      stderr: "  > 1. 1st half kicks off\n"
        + "  > REFUSED N7T: expected a time first, such as 1:12\n"
        + "  > REFUSED 0:59 N7T: the time is already 1:00\n",
    }
  })
}

// The last of these is nearly the longest Duration. Adding it to the time once lost the try.
test "the end of the input publishes what's waiting, however long the wait" with scenarios {
  with_tool(() => {
    hold = each("0s", "8s", "1h", "320255973h")
    expect run_command("match --replay --hold {hold}", input: "0:00 K\n60:00 VT\n").stdout
      == kick_off + "[1st half, 60:00] Try for Votua. Votua take the lead. Namatakula 0, Votua 5.\n"
  })
}

test "the end of the input adds no playing time" with scenarios {
  with_tool(() => {
    (end, is_back) = each(("2:09", false), ("2:10", true))
    hold = each("0s", "8s", "1h")
    result = run_command("match --replay --hold {hold}", input: "0:00 K\n0:10 N7Y\n{end}\n")
    expect result.stdout.contains("Yellow card") and result.stdout.contains("is back") == is_back
  })
}

test "a live match that ends publishes a card, but not its return" with scenarios {
  with_tool(() => {
    process = start_command("match --hold 8s")
    type_and_wait(process, "K\n", 10_500ms)
    type_and_wait(process, "N7Y\n", 1s)
    if each(true, false) { process.close_input() } else { process.signal(:int) }
    expect process.wait_for_exit(1s) is not none
    expect process.stdout()
      == kick_off
        + "[1st half, 0:10] Yellow card for Waisea Koroi (Namatakula). "
        + "Off for 2:00 of playing time. Namatakula 0, Votua 0.\n"
  })
}

test "followers get the file's sin bin, in the card and in the return" with scenarios {
  with_tool(() => {
    result = run_command("fifteens --replay", input: "0:00 K\n0:10 N7Y\n10:09 N7T\n11:00\n")
    expect result.stderr.contains("is in the sin bin for 0:01 more")
    expect result.stdout
      == kick_off
        + "[1st half, 0:10] Yellow card for Waisea Koroi (Namatakula). "
        + "Off for 10:00 of playing time. Namatakula 0, Votua 0.\n"
        + "[1st half, 10:10] Waisea Koroi (Namatakula) is back from the sin bin. "
        + "Namatakula 0, Votua 0.\n"
  })
}

test "a byte-order mark before the first line is ignored" with scenarios {
  with_tool(() => {
    (command, keys) = each(("match", "K"), ("match --replay", "0:00 K"))
    result = run_command(command, input: "\u{feff}{keys}\n")
    expect (result.exit_code, result.stdout) == (0, kick_off)
  })
}

test "a stoppage isn't played time, even if it's typed while updates are held up" with scenarios {
  with_slow_reader(5m, () => {
    process = start_command("match")
    type_and_wait(process, "K\nN7Y\n", 10_500ms)
    type_and_wait(process, "S\n", 10m)
    process.close_input()
    expect process.wait_for_exit(1h) == 0
    expect process.stdout().lines()[2..]
      == ["[1st half, 0:10] The clock is stopped. Namatakula 0, Votua 0."]
  })
}

test "a line that arrives with a tick doesn't send the time backward" with scenarios {
  with_tool(() => {
    process = start_command("match")
    type_and_wait(process, "K\n", 1s)
    for gap_ms in 90..=110 { type_and_wait(process, "NT\nU\n", 1ms * gap_ms) }
    scenarios.main_host().pause(1s)
    type_and_wait(process, "NT\nU\n", 2s)
    process.close_input()
    expect process.wait_for_exit(1s) == 0
    expect process.stdout() == kick_off
  })
}

test "the help shows how to amend" with scenarios {
  with_tool(() => { expect run_command("--help").stdout.contains("4=N2T") })
}

test "the help shows how to say when the whistle went" with scenarios {
  with_tool(() => { expect run_command("--help").stdout.contains("G-40") })
}

test "a live kick-off can go back only to when the program started" with scenarios {
  with_tool(() => {
    wait(1h)
    process = start_command("match")
    wait(20_500ms)
    type_and_wait(process, "K-21\nK-20\nVP\n", 4900ms)
    expect process.stdout() == "" and process.stderr().contains("REFUSED K-21")
    wait(300ms)
    expect process.stdout().starts_with(kick_off + "[1st half, 0:20] Penalty goal")
  })
}
