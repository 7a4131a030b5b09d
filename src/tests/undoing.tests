// Undoing an entry, within its wait or after it.
import server/scenarios
import ./harness { check_replay }

test "an undo is quiet until the very end of the wait" with scenarios {
  check_replay(
    keys: """
      0:00 K
      1:00 N7T
      1:07 U
      2:00 V3D
      2:08 U
      """,
    updates: """
      [1st half, 0:00] 1st half kicks off. Namatakula 0, Votua 0.
      [1st half, 2:00] Drop goal by Nemani Tabua (Votua). Votua take the lead. Namatakula 0, Votua 3.
      [1st half, 2:00] CORRECTION: please disregard "Drop goal by Nemani Tabua (Votua)" (1st half, 2:00). The scores are level. Namatakula 0, Votua 0.
      """,
    notes: ["Erased 2"],
    options: "--hold 8s",
  )
}
