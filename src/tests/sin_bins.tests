// Which play serves a sin bin, when whistles are typed late.
import server/scenarios
import ./harness { check_replay }

test "a sin bin counts from a late stoppage and a late restart" with scenarios {
  check_replay(
    keys: """
      0:00 K
      1:00 N7Y
      2:00 S-20
      3:00 G-30
      3:49 N7T
      3:50 N7T
      """,
    updates: """
      [1st half, 0:00] 1st half kicks off. Namatakula 0, Votua 0.
      [1st half, 1:00] Yellow card for Waisea Koroi (Namatakula). Off for 2:00 of playing time. Namatakula 0, Votua 0.
      [1st half, 1:40] The clock is stopped. Namatakula 0, Votua 0.
      [1st half, 1:40] Play resumes. Namatakula 0, Votua 0.
      [1st half, 3:00] Waisea Koroi (Namatakula) is back from the sin bin. Namatakula 0, Votua 0.
      [1st half, 3:00] Try by Waisea Koroi (Namatakula). Namatakula take the lead. Namatakula 5, Votua 0.
      """,
    exit_code: 1,
    notes: ["sin bin"],
  )
}

test "play from before a card was typed doesn't serve its sin bin" with scenarios {
  check_replay(
    keys: """
      0:00 K
      1:00 S
      4:00 N7Y
      4:05 G-170
      4:15 N7T
      5:59 N7T
      6:00 N7T
      """,
    updates: """
      [1st half, 0:00] 1st half kicks off. Namatakula 0, Votua 0.
      [1st half, 1:00] The clock is stopped. Namatakula 0, Votua 0.
      [1st half, 1:00] Yellow card for Waisea Koroi (Namatakula). Off for 2:00 of playing time. Namatakula 0, Votua 0.
      [1st half, 1:00] Play resumes. Namatakula 0, Votua 0.
      [1st half, 5:45] Waisea Koroi (Namatakula) is back from the sin bin. Namatakula 0, Votua 0.
      [1st half, 5:45] Try by Waisea Koroi (Namatakula). Namatakula take the lead. Namatakula 5, Votua 0.
      """,
    exit_code: 1,
    notes: ["for 1:45 more"],
  )
}

test "after a late kick-off, a sin bin runs from the whistle or its entry, whichever is later"
    with scenarios {
  check_replay(
    keys: """
      0:00 K
      7:00 H
      8:00 V3Y
      9:30 N2T
      9:40 K-40
      9:50 4=N2Y
      12:00 H
      """,
    updates: """
      [1st half, 0:00] 1st half kicks off. Namatakula 0, Votua 0.
      [Half-time] 1st half is over. Namatakula 0, Votua 0.
      [Half-time] Late entry: Yellow card for Nemani Tabua (Votua). Off for 2:00 of playing time. Namatakula 0, Votua 0.
      [Half-time] Late entry: Try by Jone Vakalolo (Namatakula). Namatakula take the lead. Namatakula 5, Votua 0.
      [2nd half, 0:00] 2nd half kicks off. Namatakula 5, Votua 0.
      [2nd half, 0:45] CORRECTION: "Try by Jone Vakalolo (Namatakula)" (Half-time) should read "Yellow card for Jone Vakalolo (Namatakula)". The scores are level. Namatakula 0, Votua 0.
      [2nd half, 2:00] Nemani Tabua (Votua) is back from the sin bin. Namatakula 0, Votua 0.
      [2nd half, 2:30] Jone Vakalolo (Namatakula) is back from the sin bin. Namatakula 0, Votua 0.
      [Break] 2nd half is over. Namatakula 0, Votua 0.
      """,
  )
}

test "an undone late restart leaves no trace on a sin bin" with scenarios {
  check_replay(
    keys: """
      0:00 K
      1:00 S
      2:00 N7Y
      2:05 G-45
      2:20 U
      2:30 G-20
      5:00 H
      """,
    updates: """
      [1st half, 0:00] 1st half kicks off. Namatakula 0, Votua 0.
      [1st half, 1:00] The clock is stopped. Namatakula 0, Votua 0.
      [1st half, 1:00] Yellow card for Waisea Koroi (Namatakula). Off for 2:00 of playing time. Namatakula 0, Votua 0.
      [1st half, 1:00] Play resumes. Namatakula 0, Votua 0.
      [1st half, 1:00] CORRECTION: please disregard "Play resumes" (1st half, 1:00). The clock is stopped. Namatakula 0, Votua 0.
      [1st half, 1:00] Play resumes. Namatakula 0, Votua 0.
      [1st half, 3:00] Waisea Koroi (Namatakula) is back from the sin bin. Namatakula 0, Votua 0.
      [Half-time] 1st half is over. Namatakula 0, Votua 0.
      """,
  )
}
