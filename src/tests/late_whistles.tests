// A K, an S or a G that's typed late.
import server/scenarios
import ./harness { check_replay }

test "a forgotten H is mended by a late S and then H" with scenarios {
  check_replay(
    keys: """
      0:00 K
      6:30 N7Y
      9:00 S-120
      9:01 H
      9:06 K
      11:00 N7T
      """,
    updates: """
      [1st half, 0:00] 1st half kicks off. Namatakula 0, Votua 0.
      [1st half, 6:30] Yellow card for Waisea Koroi (Namatakula). Off for 2:00 of playing time. Namatakula 0, Votua 0.
      [1st half, 8:30] Waisea Koroi (Namatakula) is back from the sin bin. Namatakula 0, Votua 0.
      [1st half, 7:00] CORRECTION: Waisea Koroi (Namatakula) is still in the sin bin. Namatakula 0, Votua 0.
      [1st half, 7:00] The clock is stopped. Namatakula 0, Votua 0.
      [Half-time] 1st half is over. Namatakula 0, Votua 0.
      [2nd half, 0:00] 2nd half kicks off. Namatakula 0, Votua 0.
      [2nd half, 1:30] Waisea Koroi (Namatakula) is back from the sin bin. Namatakula 0, Votua 0.
      [2nd half, 1:54] Try by Waisea Koroi (Namatakula). Namatakula take the lead. Namatakula 5, Votua 0.
      """,
  )
}
