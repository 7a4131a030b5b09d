// The end of the input, and the signals that end it.
import server/scenarios { start_command }
import ../samples { sample_text }
import ./harness { kick_off, replay, type_and_wait, with_sample, with_slow_reader }

// The last of these is nearly the longest Duration. Adding it to the time once lost the try.
test "the end of the input publishes what's waiting, however long the wait" with scenarios {
  hold = each("0s", "8s", "1h", "320255973h")
  keys = """
    0:00 K
    60:00 VT
    """
  expect replay(keys, "--hold {hold}").stdout
    == kick_off + "[1st half, 60:00] Try for Votua. Votua take the lead. Namatakula 0, Votua 5.\n"
}

test "the end of the input adds no playing time" with scenarios {
  (end, is_back) = each(("2:09", false), ("2:10", true))
  hold = each("0s", "8s", "1h")
  keys = """
    0:00 K
    0:10 N7Y
    {end}
    """
  updates = replay(keys, "--hold {hold}").stdout
  expect updates.contains("Yellow card") and updates.contains("is back") == is_back
}

test "a live match that ends publishes a card, but not its return" with scenarios {
  with_sample(() => {
    process = start_command("match --hold 8s")
    type_and_wait(process, "K\n", 10_500ms)
    type_and_wait(process, "N7Y\n", 1s)
    if each(true, false) { process.close_input() } else { process.signal(:int) }
    expect process.wait_for_exit(1s) is not none
    expect process.stdout()
      == kick_off
        + "[1st half, 0:10] Yellow card for Waisea Koroi (Namatakula). "
        + "Off for 2:00 of playing time. Namatakula 0, Votua 0.\n"
  })
}

test "a signal publishes what's waiting" with scenarios {
  with_sample(() => {
    process = start_command("match")
    type_and_wait(process, "K\n", 1s)
    process.signal(each(:int, :term, :hup))
    expect process.wait_for_exit(1s) is not none
    expect process.stdout() == kick_off
  })
}

test "a signal publishes what's waiting in a replay too" with scenarios {
  with_sample(() => {
    process = start_command("match --replay")
    type_and_wait(process, "0:00 K\n", 1s)
    process.signal(:int)
    expect process.wait_for_exit(1s) == 130
    expect process.stdout() == kick_off
  })
}

test "a signal ends the program even if nobody takes the updates" with scenarios {
  with_slow_reader(sample_text(), 1h, () => {
    process = start_command("match")
    type_and_wait(process, "K\n", each(1s, 10s))
    process.signal(:term)
    expect process.wait_for_exit(6s) == 143
    expect process.stderr().contains("updates are no longer being published")
  })
}

test "an undo just before a signal still erases its entry" with scenarios {
  with_sample(() => {
    process = start_command("match")
    type_and_wait(process, "K\nNT\n", 1s)
    process.type_text("U\n")
    process.signal(:term)
    expect process.wait_for_exit(1s) == 143
    expect process.stdout() == kick_off
  })
}
