// How --replay reads its lines.
import server/scenarios
import ./harness { check_replay }

test "a replay skips comments, and a line that's refused for its time blocks a plain U"
    with scenarios {
  check_replay(
    keys: """
      # A comment.
      0:00 K

      1:00 N7T
      N10C
      0:59 ?
      1:02 U
      1:30 N10C
      """,
    updates: """
      [1st half, 0:00] 1st half kicks off. Namatakula 0, Votua 0.
      [1st half, 1:00] Try by Waisea Koroi (Namatakula). Namatakula take the lead. Namatakula 5, Votua 0.
      [1st half, 1:30] Conversion by Semi Waqa (Namatakula). Namatakula 7, Votua 0.
      """,
    exit_code: 1,
    notes: ["the time is already 1:00"],
  )
}
