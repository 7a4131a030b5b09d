// The exit codes, the input's bytes and the help. The other tests of the whole program are in
// tests/, in a file for each subject.
import server/scenarios { run_command, start_command }
import ./tests/harness { kick_off, with_sample }

test "a refused line doesn't stop the match, but sets the exit code" with scenarios {
  with_sample(() => {
    result = run_command("match", input: [0xff, '\n', 'K', '\n'])
    expect (result.exit_code, result.stdout) == (1, kick_off)
  })
}

test "the scorer is told if updates can't be delivered" with scenarios {
  with_sample(() => {
    process = start_command("match")
    process.close_output()
    process.type_text("K\n")
    expect process.wait_for_exit(1m) == 3
    expect process.stderr().contains("updates are no longer being published")
  })
}

test "a byte-order mark before the first line is ignored" with scenarios {
  with_sample(() => {
    (command, keys) = each(("match", "K"), ("match --replay", "0:00 K"))
    result = run_command(command, input: "\u{feff}{keys}\n")
    expect (result.exit_code, result.stdout) == (0, kick_off)
  })
}

test "the help shows how to amend" with scenarios {
  with_sample(() => { expect run_command("--help").stdout.contains("4=N2T") })
}

test "the help shows how to say when the whistle went" with scenarios {
  with_sample(() => { expect run_command("--help").stdout.contains("G-40") })
}
