// Undoing an entry, within its wait or after it.
import server/scenarios
import ./harness { check_replay }

test "an undo is quiet until the very end of the wait" with scenarios {
  check_replay(
    keys: """
      0:00 K
      1:00 N7T
      1:07 U
      2:00 V3D
      2:08 U
      """,
    updates: """
      [1st half, 0:00] 1st half kicks off. Namatakula 0, Votua 0.
      [1st half, 2:00] Drop goal by Nemani Tabua (Votua). Votua take the lead. Namatakula 0, Votua 3.
      [1st half, 2:00] CORRECTION: please disregard "Drop goal by Nemani Tabua (Votua)" (1st half, 2:00). The scores are level. Namatakula 0, Votua 0.
      """,
    notes: ["Erased 2"],
    options: "--hold 8s",
  )
}

test "a ? after a refused line or an amendment doesn't let a U undo a good entry" with scenarios {
  check_replay(
    keys: """
      0:00 K
      1:00 N7Y
      1:50 V99T
      1:52 ?
      1:55 U
      2:00 V3T
      2:10 2=N2Y
      2:12 ?
      2:14 U
      2:20 ?
      2:30 U
      """,
    updates: """
      [1st half, 0:00] 1st half kicks off. Namatakula 0, Votua 0.
      [1st half, 1:00] Yellow card for Waisea Koroi (Namatakula). Off for 2:00 of playing time. Namatakula 0, Votua 0.
      [1st half, 2:00] Try by Nemani Tabua (Votua). Votua take the lead. Namatakula 0, Votua 5.
      [1st half, 2:05] CORRECTION: "Yellow card for Waisea Koroi (Namatakula)" (1st half, 1:00) should read "Yellow card for Jone Vakalolo (Namatakula)". Namatakula 0, Votua 5.
      [1st half, 2:25] CORRECTION: please disregard "Try by Nemani Tabua (Votua)" (1st half, 2:00). The scores are level. Namatakula 0, Votua 0.
      """,
    exit_code: 1,
  )
}
