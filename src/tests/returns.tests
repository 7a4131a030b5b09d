// When followers are told that a player is back from the sin bin, and when that's taken back.
import server/scenarios
import ./harness { check_replay, replay }

test "a return that a late kick-off brings about follows it" with scenarios {
  check_replay(
    keys: """
      0:00 K
      5:30 N2Y
      7:00 H
      9:50 K-50
      9:52 N2T
      """,
    updates: """
      [1st half, 0:00] 1st half kicks off. Namatakula 0, Votua 0.
      [1st half, 5:30] Yellow card for Jone Vakalolo (Namatakula). Off for 2:00 of playing time. Namatakula 0, Votua 0.
      [Half-time] 1st half is over. Namatakula 0, Votua 0.
      [2nd half, 0:00] 2nd half kicks off. Namatakula 0, Votua 0.
      [2nd half, 0:30] Jone Vakalolo (Namatakula) is back from the sin bin. Namatakula 0, Votua 0.
      [2nd half, 0:52] Try by Jone Vakalolo (Namatakula). Namatakula take the lead. Namatakula 5, Votua 0.
      """,
  )
}

test "a return that a late stoppage makes early is corrected" with scenarios {
  check_replay(
    keys: """
      0:00 K
      1:00 N2Y
      3:10 S-30
      4:00 G
      5:00 H
      """,
    updates: """
      [1st half, 0:00] 1st half kicks off. Namatakula 0, Votua 0.
      [1st half, 1:00] Yellow card for Jone Vakalolo (Namatakula). Off for 2:00 of playing time. Namatakula 0, Votua 0.
      [1st half, 3:00] Jone Vakalolo (Namatakula) is back from the sin bin. Namatakula 0, Votua 0.
      [1st half, 2:40] CORRECTION: Jone Vakalolo (Namatakula) is still in the sin bin. Namatakula 0, Votua 0.
      [1st half, 2:40] The clock is stopped. Namatakula 0, Votua 0.
      [1st half, 2:40] Play resumes. Namatakula 0, Votua 0.
      [1st half, 3:00] Jone Vakalolo (Namatakula) is back from the sin bin. Namatakula 0, Votua 0.
      [Half-time] 1st half is over. Namatakula 0, Votua 0.
      """,
  )
}

test "a late stoppage takes back two returns, and both are announced again" with scenarios {
  check_replay(
    keys: """
      0:00 K
      1:00 N7Y
      1:10 V3Y
      1:20 S-11
      3:12 S-30
      4:00 G
      5:00 H
      """,
    updates: """
      [1st half, 0:00] 1st half kicks off. Namatakula 0, Votua 0.
      [1st half, 1:00] Yellow card for Waisea Koroi (Namatakula). Off for 2:00 of playing time. Namatakula 0, Votua 0.
      [1st half, 1:10] Yellow card for Nemani Tabua (Votua). Off for 2:00 of playing time. Namatakula 0, Votua 0.
      [1st half, 3:00] Waisea Koroi (Namatakula) is back from the sin bin. Namatakula 0, Votua 0.
      [1st half, 3:10] Nemani Tabua (Votua) is back from the sin bin. Namatakula 0, Votua 0.
      [1st half, 2:42] CORRECTION: Waisea Koroi (Namatakula) is still in the sin bin. Namatakula 0, Votua 0.
      [1st half, 2:42] CORRECTION: Nemani Tabua (Votua) is still in the sin bin. Namatakula 0, Votua 0.
      [1st half, 2:42] The clock is stopped. Namatakula 0, Votua 0.
      [1st half, 2:42] Play resumes. Namatakula 0, Votua 0.
      [1st half, 3:00] Waisea Koroi (Namatakula) is back from the sin bin. Namatakula 0, Votua 0.
      [1st half, 3:10] Nemani Tabua (Votua) is back from the sin bin. Namatakula 0, Votua 0.
      [Half-time] 1st half is over. Namatakula 0, Votua 0.
      """,
    exit_code: 1,
    notes: ["entry 3 has a later match clock"],
  )
}

test "undoing a red card brings back a return, and a second yellow is undone before the first"
    with scenarios {
  check_replay(
    keys: """
      0:00 K
      0:30 V3Y
      1:00 N7Y
      1:30 N7R
      3:10 V3Y
      3:20 U2
      4:00 V3T
      5:00 U4
      5:10 U5
      5:20 V3T
      """,
    updates: """
      [1st half, 0:00] 1st half kicks off. Namatakula 0, Votua 0.
      [1st half, 0:30] Yellow card for Nemani Tabua (Votua). Off for 2:00 of playing time. Namatakula 0, Votua 0.
      [1st half, 1:00] Yellow card for Waisea Koroi (Namatakula). Off for 2:00 of playing time. Namatakula 0, Votua 0.
      [1st half, 1:30] Red card for Waisea Koroi (Namatakula). Off for the rest of the match. Namatakula 0, Votua 0.
      [1st half, 2:30] Nemani Tabua (Votua) is back from the sin bin. Namatakula 0, Votua 0.
      [1st half, 3:10] Second yellow card for Nemani Tabua (Votua). Off for the rest of the match. Namatakula 0, Votua 0.
      [1st half, 4:55] CORRECTION: please disregard "Red card for Waisea Koroi (Namatakula)" (1st half, 1:30). Namatakula 0, Votua 0.
      [1st half, 4:55] Late entry: Waisea Koroi (Namatakula) came back from the sin bin (1st half, 3:00). Namatakula 0, Votua 0.
      [1st half, 5:05] CORRECTION: please disregard "Second yellow card for Nemani Tabua (Votua)" (1st half, 3:10). Namatakula 0, Votua 0.
      [1st half, 5:20] Try by Nemani Tabua (Votua). Votua take the lead. Namatakula 0, Votua 5.
      """,
    exit_code: 1,
    notes: ["undo the second yellow card first"],
  )
}

test "undoing a red card after full time leaves followers with the result" with scenarios {
  result = replay("""
    0:00 K
    0:10 N7Y
    0:30 N7R
    5:00 VT
    7:00 F
    8:00 U3
    """)
  expect result.stdout.lines().last()
    == "[Full time] Late entry: Waisea Koroi (Namatakula) came back from the sin bin "
      + "(1st half, 2:10). Votua win. Namatakula 0, Votua 5."
}

test "an amended card's return follows late, and a second yellow has none" with scenarios {
  check_replay(
    keys: """
      0:00 K
      1:00 N2Y
      3:30 V3T
      4:00 2=N7Y
      4:30 N1Y
      5:00 4=N7Y
      7:00 H
      """,
    updates: """
      [1st half, 0:00] 1st half kicks off. Namatakula 0, Votua 0.
      [1st half, 1:00] Yellow card for Jone Vakalolo (Namatakula). Off for 2:00 of playing time. Namatakula 0, Votua 0.
      [1st half, 3:00] Jone Vakalolo (Namatakula) is back from the sin bin. Namatakula 0, Votua 0.
      [1st half, 3:30] Try by Nemani Tabua (Votua). Votua take the lead. Namatakula 0, Votua 5.
      [1st half, 3:55] CORRECTION: "Yellow card for Jone Vakalolo (Namatakula)" (1st half, 1:00) should read "Yellow card for Waisea Koroi (Namatakula)". Namatakula 0, Votua 5.
      [1st half, 3:55] Late entry: Waisea Koroi (Namatakula) came back from the sin bin (1st half, 3:00). Namatakula 0, Votua 5.
      [1st half, 4:30] Yellow card for Sakiusa Bati (Namatakula). Off for 2:00 of playing time. Namatakula 0, Votua 5.
      [1st half, 4:55] CORRECTION: "Yellow card for Sakiusa Bati (Namatakula)" (1st half, 4:30) should read "Second yellow card for Waisea Koroi (Namatakula)". Namatakula 0, Votua 5.
      [Half-time] 1st half is over. Namatakula 0, Votua 5.
      """,
  )
}

test "an amendment can't make a later yellow a second one, but can bring back a return"
    with scenarios {
  check_replay(
    keys: """
      0:00 K
      0:30 V1Y
      1:00 N2Y
      2:00 N2R
      4:00 V3Y
      4:10 2=V3Y
      4:20 4=N1R
      5:00 H
      """,
    updates: """
      [1st half, 0:00] 1st half kicks off. Namatakula 0, Votua 0.
      [1st half, 0:30] Yellow card for Josefa Delana (Votua). Off for 2:00 of playing time. Namatakula 0, Votua 0.
      [1st half, 1:00] Yellow card for Jone Vakalolo (Namatakula). Off for 2:00 of playing time. Namatakula 0, Votua 0.
      [1st half, 2:00] Red card for Jone Vakalolo (Namatakula). Off for the rest of the match. Namatakula 0, Votua 0.
      [1st half, 2:30] Josefa Delana (Votua) is back from the sin bin. Namatakula 0, Votua 0.
      [1st half, 4:00] Yellow card for Nemani Tabua (Votua). Off for 2:00 of playing time. Namatakula 0, Votua 0.
      [1st half, 4:15] CORRECTION: "Red card for Jone Vakalolo (Namatakula)" (1st half, 2:00) should read "Red card for Sakiusa Bati (Namatakula)". Namatakula 0, Votua 0.
      [1st half, 4:15] Late entry: Jone Vakalolo (Namatakula) came back from the sin bin (1st half, 3:00). Namatakula 0, Votua 0.
      [Half-time] 1st half is over. Namatakula 0, Votua 0.
      """,
    exit_code: 1,
    notes: ["entry 5"],
  )
}

test "amending a waiting entry to a red card doesn't repeat the player's return" with scenarios {
  red_card = each("N7R", "N2R\n3:24 4=N7R", "N7R\n3:24 4=N7R")
  check_replay(
    keys: """
      0:00 K
      1:00 N7Y
      3:20 S-30
      3:22 {red_card}
      """,
    updates: """
      [1st half, 0:00] 1st half kicks off. Namatakula 0, Votua 0.
      [1st half, 1:00] Yellow card for Waisea Koroi (Namatakula). Off for 2:00 of playing time. Namatakula 0, Votua 0.
      [1st half, 3:00] Waisea Koroi (Namatakula) is back from the sin bin. Namatakula 0, Votua 0.
      [1st half, 2:50] CORRECTION: Waisea Koroi (Namatakula) is still in the sin bin. Namatakula 0, Votua 0.
      [1st half, 2:50] The clock is stopped. Namatakula 0, Votua 0.
      [1st half, 2:50] Red card for Waisea Koroi (Namatakula). Off for the rest of the match. Namatakula 0, Votua 0.
      """,
  )
}

test "entries that are amended and then erased leave one return" with scenarios {
  red_card = each("N7R", "N2R")
  check_replay(
    keys: """
      0:00 K
      1:00 N7Y
      3:20 S-30
      3:21 {red_card}
      3:22 4=N7R
      3:23 U4
      3:24 U3
      """,
    updates: """
      [1st half, 0:00] 1st half kicks off. Namatakula 0, Votua 0.
      [1st half, 1:00] Yellow card for Waisea Koroi (Namatakula). Off for 2:00 of playing time. Namatakula 0, Votua 0.
      [1st half, 3:00] Waisea Koroi (Namatakula) is back from the sin bin. Namatakula 0, Votua 0.
      """,
  )
}
