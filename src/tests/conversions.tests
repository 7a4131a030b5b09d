// Which try a conversion belongs to, and how long the chance to convert lasts.
import server/scenarios
import ./harness { check_replay }

test "a kick-off that went before a try was typed leaves it its conversion" with scenarios {
  check_replay(
    keys: """
      0:00 K
      7:00 H
      9:30 N7T
      9:35 K-35
      9:55 N10C
      10:30 U3
      """,
    updates: """
      [1st half, 0:00] 1st half kicks off. Namatakula 0, Votua 0.
      [Half-time] 1st half is over. Namatakula 0, Votua 0.
      [Half-time] Late entry: Try by Waisea Koroi (Namatakula). Namatakula take the lead. Namatakula 5, Votua 0.
      [2nd half, 0:00] 2nd half kicks off. Namatakula 5, Votua 0.
      [2nd half, 0:55] Conversion by Semi Waqa (Namatakula). Namatakula 7, Votua 0.
      [2nd half, 1:25] CORRECTION: please disregard "Try by Waisea Koroi (Namatakula)" (Half-time) and "Conversion by Semi Waqa (Namatakula)" (2nd half, 0:55). The scores are level. Namatakula 0, Votua 0.
      """,
  )
}

test "a kick-off at the very moment of a try ends its chance, and one a second before doesn't"
    with scenarios {
  check_replay(
    keys: """
      0:00 K
      7:00 H
      9:00 N7T
      9:35 K-35
      9:36 N10C
      9:37 U4
      9:38 K-39
      9:55 N10C
      10:00 N10C
      10:20 3=V3T
      """,
    updates: """
      [1st half, 0:00] 1st half kicks off. Namatakula 0, Votua 0.
      [Half-time] 1st half is over. Namatakula 0, Votua 0.
      [Half-time] Late entry: Try by Waisea Koroi (Namatakula). Namatakula take the lead. Namatakula 5, Votua 0.
      [2nd half, 0:00] 2nd half kicks off. Namatakula 5, Votua 0.
      [2nd half, 0:56] Conversion by Semi Waqa (Namatakula). Namatakula 7, Votua 0.
      [2nd half, 1:16] CORRECTION: "Try by Waisea Koroi (Namatakula)" (Half-time) should read "Try by Nemani Tabua (Votua)", and "Conversion by Semi Waqa (Namatakula)" (2nd half, 0:56) should read "Conversion for Votua". Votua lead. Namatakula 0, Votua 7.
      """,
    exit_code: 1,
    notes: ["no try waiting"],
  )
}

test "a try that was typed twice keeps its conversion only if the first is undone" with scenarios {
  check_replay(
    keys: """
      0:00 K
      1:00 N7T
      1:01 N7T
      1:20 N10C
      3:00 V3T
      3:10 U2
      3:20 U3
      3:30 N10C
      """,
    updates: """
      [1st half, 0:00] 1st half kicks off. Namatakula 0, Votua 0.
      [1st half, 1:00] Try by Waisea Koroi (Namatakula). Namatakula take the lead. Namatakula 5, Votua 0.
      [1st half, 1:01] Try by Waisea Koroi (Namatakula). Namatakula 10, Votua 0.
      [1st half, 1:20] Conversion by Semi Waqa (Namatakula). Namatakula 12, Votua 0.
      [1st half, 3:00] Try by Nemani Tabua (Votua). Namatakula 12, Votua 5.
      [1st half, 3:05] CORRECTION: please disregard "Try by Waisea Koroi (Namatakula)" (1st half, 1:00). Namatakula 7, Votua 5.
      [1st half, 3:15] CORRECTION: please disregard "Try by Waisea Koroi (Namatakula)" (1st half, 1:01) and "Conversion by Semi Waqa (Namatakula)" (1st half, 1:20). Votua lead. Namatakula 0, Votua 5.
      """,
    exit_code: 1,
    notes: ["no try waiting"],
  )
}
