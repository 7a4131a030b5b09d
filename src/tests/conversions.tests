// Which try a conversion belongs to, and how long the chance to convert lasts.
import server/scenarios
import ./harness { check_replay }

test "a try that was typed twice keeps its conversion only if the first is undone" with scenarios {
  check_replay(
    keys: """
      0:00 K
      1:00 N7T
      1:01 N7T
      1:20 N10C
      3:00 V3T
      3:10 U2
      3:20 U3
      3:30 N10C
      """,
    updates: """
      [1st half, 0:00] 1st half kicks off. Namatakula 0, Votua 0.
      [1st half, 1:00] Try by Waisea Koroi (Namatakula). Namatakula take the lead. Namatakula 5, Votua 0.
      [1st half, 1:01] Try by Waisea Koroi (Namatakula). Namatakula 10, Votua 0.
      [1st half, 1:20] Conversion by Semi Waqa (Namatakula). Namatakula 12, Votua 0.
      [1st half, 3:00] Try by Nemani Tabua (Votua). Namatakula 12, Votua 5.
      [1st half, 3:05] CORRECTION: please disregard "Try by Waisea Koroi (Namatakula)" (1st half, 1:00). Namatakula 7, Votua 5.
      [1st half, 3:15] CORRECTION: please disregard "Try by Waisea Koroi (Namatakula)" (1st half, 1:01) and "Conversion by Semi Waqa (Namatakula)" (1st half, 1:20). Votua lead. Namatakula 0, Votua 5.
      """,
    exit_code: 1,
    notes: ["no try waiting"],
  )
}
