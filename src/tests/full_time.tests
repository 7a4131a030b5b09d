// Ending a match with F, and reopening it with H.
import server/scenarios
import ./harness { check_replay, replay }

test "the note for an F says how to end safely, and how to go on" with scenarios {
  result = replay("""
    0:00 K
    1:00 V3T
    7:00 F
    """)
  expect result.exit_code == 0
  expect result.stderr.lines().last()
    == "  > 3. The match is over (Ctrl-D ends the program and publishes what's waiting, "
      + "and H reopens the match)"
  expect result.stdout.lines() == [
    "[1st half, 0:00] 1st half kicks off. Namatakula 0, Votua 0.",
    "[1st half, 1:00] Try by Nemani Tabua (Votua). Votua take the lead. Namatakula 0, Votua 5.",
    "[Full time] The match is over. Votua win. Namatakula 0, Votua 5.",
  ]
}

test "H after a mistaken F keeps a late conversion, and the rest of a sin bin" with scenarios {
  check_replay(
    keys: """
      0:00 K
      6:30 N7Y
      6:55 V3T
      7:00 F
      7:20 V9C
      8:50 H
      9:00 K
      10:40 N7T
      """,
    updates: """
      [1st half, 0:00] 1st half kicks off. Namatakula 0, Votua 0.
      [1st half, 6:30] Yellow card for Waisea Koroi (Namatakula). Off for 2:00 of playing time. Namatakula 0, Votua 0.
      [1st half, 6:55] Try by Nemani Tabua (Votua). Votua take the lead. Namatakula 0, Votua 5.
      [Full time] The match is over. Votua win. Namatakula 0, Votua 5.
      [Full time] Late entry: Conversion by Timoci Baleiwai (Votua). Votua win. Namatakula 0, Votua 7.
      [Half-time] The match is not over after all. Namatakula 0, Votua 7.
      [2nd half, 0:00] 2nd half kicks off. Namatakula 0, Votua 7.
      [2nd half, 1:30] Waisea Koroi (Namatakula) is back from the sin bin. Namatakula 0, Votua 7.
      [2nd half, 1:40] Try by Waisea Koroi (Namatakula). Namatakula 5, Votua 7.
      """,
  )
}

test "a draw goes to extra time after F, and the break doesn't shorten a sin bin" with scenarios {
  check_replay(
    keys: """
      0:00 K
      7:00 H
      9:00 K
      15:30 N7Y
      16:00 F
      18:00 H
      18:10 K
      19:39 N7T
      19:40 N7T
      19:50 F
      """,
    updates: """
      [1st half, 0:00] 1st half kicks off. Namatakula 0, Votua 0.
      [Half-time] 1st half is over. Namatakula 0, Votua 0.
      [2nd half, 0:00] 2nd half kicks off. Namatakula 0, Votua 0.
      [2nd half, 6:30] Yellow card for Waisea Koroi (Namatakula). Off for 2:00 of playing time. Namatakula 0, Votua 0.
      [Full time] The match is over. It's a draw. Namatakula 0, Votua 0.
      [Break] The match is not over after all. Namatakula 0, Votua 0.
      [Extra time, 0:00] Extra time kicks off. Namatakula 0, Votua 0.
      [Extra time, 1:30] Waisea Koroi (Namatakula) is back from the sin bin. Namatakula 0, Votua 0.
      [Extra time, 1:30] Try by Waisea Koroi (Namatakula). Namatakula take the lead. Namatakula 5, Votua 0.
      [Full time] The match is over. Namatakula win. Namatakula 5, Votua 0.
      """,
    exit_code: 1,
    notes: ["REFUSED N7T: Waisea Koroi (Namatakula) is in the sin bin"],
  )
}

test "an F that's still waiting is published before the H that reopens the match" with scenarios {
  check_replay(
    keys: """
      0:00 K
      6:58 N7T
      7:00 F
      7:02 H
      7:30 N10C
      8:00 K
      """,
    updates: """
      [1st half, 0:00] 1st half kicks off. Namatakula 0, Votua 0.
      [1st half, 6:58] Try by Waisea Koroi (Namatakula). Namatakula take the lead. Namatakula 5, Votua 0.
      [Full time] The match is over. Namatakula win. Namatakula 5, Votua 0.
      [Half-time] The match is not over after all. Namatakula 5, Votua 0.
      [Half-time] Late entry: Conversion by Semi Waqa (Namatakula). Namatakula 7, Votua 0.
      [2nd half, 0:00] 2nd half kicks off. Namatakula 7, Votua 0.
      """,
  )
}

test "undoing a reopening that followers have puts them back at full time" with scenarios {
  check_replay(
    keys: """
      0:00 K
      1:00 N7T
      7:00 F
      8:00 H
      8:30 U
      8:40 N10C
      """,
    updates: """
      [1st half, 0:00] 1st half kicks off. Namatakula 0, Votua 0.
      [1st half, 1:00] Try by Waisea Koroi (Namatakula). Namatakula take the lead. Namatakula 5, Votua 0.
      [Full time] The match is over. Namatakula win. Namatakula 5, Votua 0.
      [Half-time] The match is not over after all. Namatakula 5, Votua 0.
      [Full time] CORRECTION: please disregard "The match is not over after all" (Half-time). Namatakula win. Namatakula 5, Votua 0.
      [Full time] Late entry: Conversion by Semi Waqa (Namatakula). Namatakula win. Namatakula 7, Votua 0.
      """,
    notes: ["Corrected 4. The match is not over after all"],
  )
}

test "a match can be ended and reopened again" with scenarios {
  check_replay(
    keys: """
      0:00 K
      7:00 H
      7:30 F
      8:00 H
      8:10 H
      8:20 V3P
      8:30 U4
      8:40 F
      8:50 H
      9:00 K
      """,
    updates: """
      [1st half, 0:00] 1st half kicks off. Namatakula 0, Votua 0.
      [Half-time] 1st half is over. Namatakula 0, Votua 0.
      [Full time] The match is over. It's a draw. Namatakula 0, Votua 0.
      [Half-time] The match is not over after all. Namatakula 0, Votua 0.
      [Half-time] Late entry: Penalty goal by Nemani Tabua (Votua). Votua take the lead. Namatakula 0, Votua 3.
      [Full time] The match is over. Votua win. Namatakula 0, Votua 3.
      [Half-time] The match is not over after all. Namatakula 0, Votua 3.
      [2nd half, 0:00] 2nd half kicks off. Namatakula 0, Votua 3.
      """,
    exit_code: 1,
    notes: ["REFUSED H", "REFUSED U4"],
  )
}

test "after a reopening is erased, K, S and G are refused with the way to go on" with scenarios {
  check_replay(
    keys: """
      0:00 K
      1:00 N7T
      7:00 F
      8:00 H
      8:02 U
      9:00 K
      9:10 S
      9:20 G
      """,
    updates: """
      [1st half, 0:00] 1st half kicks off. Namatakula 0, Votua 0.
      [1st half, 1:00] Try by Waisea Koroi (Namatakula). Namatakula take the lead. Namatakula 5, Votua 0.
      [Full time] The match is over. Namatakula win. Namatakula 5, Votua 0.
      """,
    exit_code: 1,
    notes: [
      "REFUSED K: the match is over, and H reopens it\n",
      "REFUSED S: the match is over, and H reopens it\n",
      "REFUSED G: the match is over, and H reopens it\n",
    ],
  )
}
