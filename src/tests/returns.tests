// When followers are told that a player is back from the sin bin, and when that's taken back.
import server/scenarios
import ./harness { check_replay }

test "a late stoppage takes back two returns, and both are announced again" with scenarios {
  check_replay(
    keys: """
      0:00 K
      1:00 N7Y
      1:10 V3Y
      1:20 S-11
      3:12 S-30
      4:00 G
      5:00 H
      """,
    updates: """
      [1st half, 0:00] 1st half kicks off. Namatakula 0, Votua 0.
      [1st half, 1:00] Yellow card for Waisea Koroi (Namatakula). Off for 2:00 of playing time. Namatakula 0, Votua 0.
      [1st half, 1:10] Yellow card for Nemani Tabua (Votua). Off for 2:00 of playing time. Namatakula 0, Votua 0.
      [1st half, 3:00] Waisea Koroi (Namatakula) is back from the sin bin. Namatakula 0, Votua 0.
      [1st half, 3:10] Nemani Tabua (Votua) is back from the sin bin. Namatakula 0, Votua 0.
      [1st half, 2:42] CORRECTION: Waisea Koroi (Namatakula) is still in the sin bin. Namatakula 0, Votua 0.
      [1st half, 2:42] CORRECTION: Nemani Tabua (Votua) is still in the sin bin. Namatakula 0, Votua 0.
      [1st half, 2:42] The clock is stopped. Namatakula 0, Votua 0.
      [1st half, 2:42] Play resumes. Namatakula 0, Votua 0.
      [1st half, 3:00] Waisea Koroi (Namatakula) is back from the sin bin. Namatakula 0, Votua 0.
      [1st half, 3:10] Nemani Tabua (Votua) is back from the sin bin. Namatakula 0, Votua 0.
      [Half-time] 1st half is over. Namatakula 0, Votua 0.
      """,
    exit_code: 1,
    notes: ["entry 3 has a later match clock"],
  )
}

test "undoing a red card brings back a return, and a second yellow is undone before the first"
    with scenarios {
  check_replay(
    keys: """
      0:00 K
      0:30 V3Y
      1:00 N7Y
      1:30 N7R
      3:10 V3Y
      3:20 U2
      4:00 V3T
      5:00 U4
      5:10 U5
      5:20 V3T
      """,
    updates: """
      [1st half, 0:00] 1st half kicks off. Namatakula 0, Votua 0.
      [1st half, 0:30] Yellow card for Nemani Tabua (Votua). Off for 2:00 of playing time. Namatakula 0, Votua 0.
      [1st half, 1:00] Yellow card for Waisea Koroi (Namatakula). Off for 2:00 of playing time. Namatakula 0, Votua 0.
      [1st half, 1:30] Red card for Waisea Koroi (Namatakula). Off for the rest of the match. Namatakula 0, Votua 0.
      [1st half, 2:30] Nemani Tabua (Votua) is back from the sin bin. Namatakula 0, Votua 0.
      [1st half, 3:10] Second yellow card for Nemani Tabua (Votua). Off for the rest of the match. Namatakula 0, Votua 0.
      [1st half, 4:55] CORRECTION: please disregard "Red card for Waisea Koroi (Namatakula)" (1st half, 1:30). Namatakula 0, Votua 0.
      [1st half, 4:55] Late entry: Waisea Koroi (Namatakula) came back from the sin bin (1st half, 3:00). Namatakula 0, Votua 0.
      [1st half, 5:05] CORRECTION: please disregard "Second yellow card for Nemani Tabua (Votua)" (1st half, 3:10). Namatakula 0, Votua 0.
      [1st half, 5:20] Try by Nemani Tabua (Votua). Votua take the lead. Namatakula 0, Votua 5.
      """,
    exit_code: 1,
    notes: ["undo the second yellow card first"],
  )
}
