// Amending a score or a card. What that does to a return is in returns.tests.
import server/scenarios
import ./harness { check_replay }

test "an old score is amended where it stands, with one correction" with scenarios {
  check_replay(
    keys: """
      0:00 K
      1:00 VT
      1:30 V9M
      3:00 N7T
      3:30 N10C
      4:00 4=N2T
      4:10 S
      4:30 2 = v3t
      4:40 3=V1C
      """,
    updates: """
      [1st half, 0:00] 1st half kicks off. Namatakula 0, Votua 0.
      [1st half, 1:00] Try for Votua. Votua take the lead. Namatakula 0, Votua 5.
      [1st half, 1:30] Missed conversion by Timoci Baleiwai (Votua). Namatakula 0, Votua 5.
      [1st half, 3:00] Try by Waisea Koroi (Namatakula). The scores are level. Namatakula 5, Votua 5.
      [1st half, 3:30] Conversion by Semi Waqa (Namatakula). Namatakula take the lead. Namatakula 7, Votua 5.
      [1st half, 3:55] CORRECTION: "Try by Waisea Koroi (Namatakula)" (1st half, 3:00) should read "Try by Jone Vakalolo (Namatakula)". Namatakula 7, Votua 5.
      [1st half, 4:10] The clock is stopped. Namatakula 7, Votua 5.
      [1st half, 4:10] CORRECTION: "Try for Votua" (1st half, 1:00) should read "Try by Nemani Tabua (Votua)". The clock is stopped. Namatakula 7, Votua 5.
      [1st half, 4:10] CORRECTION: "Missed conversion by Timoci Baleiwai (Votua)" (1st half, 1:30) should read "Conversion by Josefa Delana (Votua)". The clock is stopped. The scores are level. Namatakula 7, Votua 7.
      """,
    notes: ["Amended 4. Try by Jone Vakalolo (Namatakula)"],
  )
}

test "a waiting entry is amended quietly, and a plain U doesn't undo an amendment" with scenarios {
  check_replay(
    keys: """
      0:00 K
      1:00 N7Y
      1:03 2=N7T
      1:04 U
      1:05 2=N2T
      1:20 2=N2T
      1:21 U
      1:22 U
      """,
    updates: """
      [1st half, 0:00] 1st half kicks off. Namatakula 0, Votua 0.
      [1st half, 1:00] Try by Waisea Koroi (Namatakula). Namatakula take the lead. Namatakula 5, Votua 0.
      [1st half, 1:00] CORRECTION: "Try by Waisea Koroi (Namatakula)" (1st half, 1:00) should read "Try by Jone Vakalolo (Namatakula)". Namatakula 5, Votua 0.
      [1st half, 1:17] CORRECTION: please disregard "Try by Jone Vakalolo (Namatakula)" (1st half, 1:00). The scores are level. Namatakula 0, Votua 0.
      """,
  )
}

test "a try that goes to the other team takes its conversion along" with scenarios {
  check_replay(
    keys: """
      0:00 K
      1:00 N7T
      1:30 N10C
      2:00 N2P
      2:30 2=V7T
      2:40 3=V9C
      3:00 N1T
      3:30 N10M
      3:32 5=V1T
      4:00 U2
      """,
    updates: """
      [1st half, 0:00] 1st half kicks off. Namatakula 0, Votua 0.
      [1st half, 1:00] Try by Waisea Koroi (Namatakula). Namatakula take the lead. Namatakula 5, Votua 0.
      [1st half, 1:30] Conversion by Semi Waqa (Namatakula). Namatakula 7, Votua 0.
      [1st half, 2:00] Penalty goal by Jone Vakalolo (Namatakula). Namatakula 10, Votua 0.
      [1st half, 2:25] CORRECTION: "Try by Waisea Koroi (Namatakula)" (1st half, 1:00) should read "Try by Epeli Sauturaga (Votua)", and "Conversion by Semi Waqa (Namatakula)" (1st half, 1:30) should read "Conversion for Votua". Votua lead. Namatakula 3, Votua 7.
      [1st half, 2:35] CORRECTION: "Conversion for Votua" (1st half, 1:30) should read "Conversion by Timoci Baleiwai (Votua)". Namatakula 3, Votua 7.
      [1st half, 3:00] Try by Sakiusa Bati (Namatakula). Namatakula take the lead. Namatakula 8, Votua 7.
      [1st half, 3:27] CORRECTION: "Try by Sakiusa Bati (Namatakula)" (1st half, 3:00) should read "Try by Josefa Delana (Votua)". Votua lead. Namatakula 3, Votua 12.
      [1st half, 3:30] Missed conversion for Votua. Namatakula 3, Votua 12.
      [1st half, 3:55] CORRECTION: please disregard "Try by Epeli Sauturaga (Votua)" (1st half, 1:00) and "Conversion by Timoci Baleiwai (Votua)" (1st half, 1:30). Namatakula 3, Votua 5.
      """,
  )
}

test "a try that's amended away at full time loses its conversion, and changes the result"
    with scenarios {
  check_replay(
    keys: """
      0:00 K
      1:00 V3T
      1:30 V9C
      6:00 N7T
      6:30 N10M
      7:00 F
      7:30 4=NPT
      7:40 2=V3P
      """,
    updates: """
      [1st half, 0:00] 1st half kicks off. Namatakula 0, Votua 0.
      [1st half, 1:00] Try by Nemani Tabua (Votua). Votua take the lead. Namatakula 0, Votua 5.
      [1st half, 1:30] Conversion by Timoci Baleiwai (Votua). Namatakula 0, Votua 7.
      [1st half, 6:00] Try by Waisea Koroi (Namatakula). Namatakula 5, Votua 7.
      [1st half, 6:30] Missed conversion by Semi Waqa (Namatakula). Namatakula 5, Votua 7.
      [Full time] The match is over. Votua win. Namatakula 5, Votua 7.
      [Full time] CORRECTION: "Try by Waisea Koroi (Namatakula)" (1st half, 6:00) should read "Penalty try for Namatakula", and please disregard "Missed conversion by Semi Waqa (Namatakula)" (1st half, 6:30). It's a draw. Namatakula 7, Votua 7.
      [Full time] CORRECTION: "Try by Nemani Tabua (Votua)" (1st half, 1:00) should read "Penalty goal by Nemani Tabua (Votua)", and please disregard "Conversion by Timoci Baleiwai (Votua)" (1st half, 1:30). Namatakula win. Namatakula 7, Votua 3.
      """,
  )
}

test "an amended yellow card frees one player, and holds the other from its own time"
    with scenarios {
  check_replay(
    keys: """
      0:00 K
      1:00 N2Y
      1:30 S
      2:00 G
      2:20 2=N7Y
      2:40 N2T
      3:29 N7P
      3:30 N7P
      4:00 H
      """,
    updates: """
      [1st half, 0:00] 1st half kicks off. Namatakula 0, Votua 0.
      [1st half, 1:00] Yellow card for Jone Vakalolo (Namatakula). Off for 2:00 of playing time. Namatakula 0, Votua 0.
      [1st half, 1:30] The clock is stopped. Namatakula 0, Votua 0.
      [1st half, 1:30] Play resumes. Namatakula 0, Votua 0.
      [1st half, 1:45] CORRECTION: "Yellow card for Jone Vakalolo (Namatakula)" (1st half, 1:00) should read "Yellow card for Waisea Koroi (Namatakula)". Namatakula 0, Votua 0.
      [1st half, 2:10] Try by Jone Vakalolo (Namatakula). Namatakula take the lead. Namatakula 5, Votua 0.
      [1st half, 3:00] Waisea Koroi (Namatakula) is back from the sin bin. Namatakula 5, Votua 0.
      [1st half, 3:00] Penalty goal by Waisea Koroi (Namatakula). Namatakula 8, Votua 0.
      [Half-time] 1st half is over. Namatakula 8, Votua 0.
      """,
    exit_code: 1,
    notes: ["sin bin"],
  )
}

test "a refused amendment changes nothing" with scenarios {
  check_replay(
    keys: """
      0:00 K
      1:00 N2Y
      2:00 N7T
      2:10 2=N7Y
      2:20 3=N2T
      2:30 3=N10C
      2:40 1=N7T
      2:50 3=K
      3:00 9=N7T
      3:10 3=N99T
      """,
    updates: """
      [1st half, 0:00] 1st half kicks off. Namatakula 0, Votua 0.
      [1st half, 1:00] Yellow card for Jone Vakalolo (Namatakula). Off for 2:00 of playing time. Namatakula 0, Votua 0.
      [1st half, 2:00] Try by Waisea Koroi (Namatakula). Namatakula take the lead. Namatakula 5, Votua 0.
      [1st half, 3:00] Jone Vakalolo (Namatakula) is back from the sin bin. Namatakula 5, Votua 0.
      """,
    exit_code: 1,
    notes: ["entry 3"],
  )
}
