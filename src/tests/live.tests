// Timing a match that's typed as it's played.
import unix { FakeProcess, Process }
import server/scenarios { move_clock, start_command, wait }
import ../samples { sample_text }
import ./harness { kick_off, type_and_wait, with_sample, with_slow_reader }

test "an entry is published after its wait, with nothing more typed" with scenarios {
  with_sample(() => {
    process = start_command("match")
    type_and_wait(process, "K\n", 4900ms)
    expect (process.stdout(), process.stderr()) == ("", "  > 1. 1st half kicks off\n")
    wait(300ms)
    expect process.stdout() == kick_off
  })
}

test "a quick undo is quiet, and a slow one is a correction" with scenarios {
  with_sample(() => {
    process = start_command("match --hold 3s")
    type_and_wait(process, "K\n", 10_500ms)
    type_and_wait(process, "N7T\n", 2s)
    type_and_wait(process, "U\nV3T\n", 4s)
    type_and_wait(process, "U\n", 1s)
    expect process.stdout()
      == kick_off
        + "[1st half, 0:12] Try by Nemani Tabua (Votua). Votua take the lead. Namatakula 0, Votua 5.\n"
        + `[1st half, 0:13] CORRECTION: please disregard "Try by Nemani Tabua (Votua)" (1st half, 0:12). `
        + "The scores are level. Namatakula 0, Votua 0.\n"
  })
}

test "a player returns with nothing typed, whatever the date does" with scenarios {
  with_sample(() => {
    process = start_command("match")
    type_and_wait(process, "K\nN7Y\n", 1m)
    move_clock(each(1h, -1h))
    wait(64s)
    expect not process.stdout().contains("is back")
    wait(2s)
    expect process.stdout().contains("[1st half, 2:00] Waisea Koroi (Namatakula) is back")
  })
}

test "the match goes on while the computer is asleep" with scenarios, Process = FakeProcess.new() {
  with_sample(() => {
    process = start_command("match")
    type_and_wait(process, "K\nN7Y\n", 10_500ms)
    Process.time_asleep += 3m
    type_and_wait(process, "N7T\n", 6s)
    expect process.stdout().contains("[1st half, 3:10] Try by Waisea Koroi")
  })
}

test "a line may arrive in pieces, and the last needs no line ending" with scenarios {
  with_sample(() => {
    process = start_command("match")
    type_and_wait(process, "K\r\nN1", 1500ms)
    type_and_wait(process, "0T", 1s)
    process.close_input()
    expect process.wait_for_exit(1s) == 0
    expect process.stdout().contains("[1st half, 0:02] Try by Semi Waqa")
  })
}

test "a stoppage isn't played time, even if it's typed while updates are held up" with scenarios {
  with_slow_reader(sample_text(), 5m, () => {
    process = start_command("match")
    type_and_wait(process, "K\nN7Y\n", 10_500ms)
    type_and_wait(process, "S\n", 10m)
    process.close_input()
    expect process.wait_for_exit(1h) == 0
    expect process.stdout().lines()[2..]
      == ["[1st half, 0:10] The clock is stopped. Namatakula 0, Votua 0."]
  })
}

test "a line that arrives with a tick doesn't send the time backward" with scenarios {
  with_sample(() => {
    process = start_command("match")
    type_and_wait(process, "K\n", 1s)
    for gap_ms in 90..=110 { type_and_wait(process, "NT\nU\n", 1ms * gap_ms) }
    scenarios.main_host().pause(1s)
    type_and_wait(process, "NT\nU\n", 2s)
    process.close_input()
    expect process.wait_for_exit(1s) == 0
    expect process.stdout() == kick_off
  })
}
