// A K, an S or a G that's typed late.
import server/scenarios { start_command, wait }
import ./harness { check_replay, kick_off, type_and_wait, with_sample }

test "each half counts from its late kick-off" with scenarios {
  check_replay(
    keys: """
      0:30 K-20
      1:10 N7T
      7:10 H
      9:25 k - 15
      10:10 V3P
      """,
    updates: """
      [1st half, 0:00] 1st half kicks off. Namatakula 0, Votua 0.
      [1st half, 1:00] Try by Waisea Koroi (Namatakula). Namatakula take the lead. Namatakula 5, Votua 0.
      [Half-time] 1st half is over. Namatakula 5, Votua 0.
      [2nd half, 0:00] 2nd half kicks off. Namatakula 5, Votua 0.
      [2nd half, 1:00] Penalty goal by Nemani Tabua (Votua). Namatakula 5, Votua 3.
      """,
  )
}

test "a try that's typed before a late restart keeps its clock" with scenarios {
  check_replay(
    keys: """
      0:00 K
      3:00 V3Y
      3:30 S
      5:10 N7T
      5:12 G-70
      5:25 N10M
      6:10 V3T
      """,
    updates: """
      [1st half, 0:00] 1st half kicks off. Namatakula 0, Votua 0.
      [1st half, 3:00] Yellow card for Nemani Tabua (Votua). Off for 2:00 of playing time. Namatakula 0, Votua 0.
      [1st half, 3:30] The clock is stopped. Namatakula 0, Votua 0.
      [1st half, 3:30] Try by Waisea Koroi (Namatakula). Namatakula take the lead. Namatakula 5, Votua 0.
      [1st half, 3:30] Play resumes. Namatakula 5, Votua 0.
      [1st half, 4:53] Missed conversion by Semi Waqa (Namatakula). Namatakula 5, Votua 0.
      [1st half, 5:00] Nemani Tabua (Votua) is back from the sin bin. Namatakula 5, Votua 0.
      [1st half, 5:38] Try by Nemani Tabua (Votua). The scores are level. Namatakula 5, Votua 5.
      """,
  )
}

test "a late restart is undone as a plain one is" with scenarios {
  check_replay(
    keys: """
      0:00 K
      1:00 N2Y
      2:30 S
      4:00 G-80
      4:03 U
      4:05 G-10
      4:15 U
      4:20 G-0
      5:00 V3P
      """,
    updates: """
      [1st half, 0:00] 1st half kicks off. Namatakula 0, Votua 0.
      [1st half, 1:00] Yellow card for Jone Vakalolo (Namatakula). Off for 2:00 of playing time. Namatakula 0, Votua 0.
      [1st half, 2:30] The clock is stopped. Namatakula 0, Votua 0.
      [1st half, 2:30] Play resumes. Namatakula 0, Votua 0.
      [1st half, 2:30] CORRECTION: please disregard "Play resumes" (1st half, 2:30). The clock is stopped. Namatakula 0, Votua 0.
      [1st half, 2:30] Play resumes. Namatakula 0, Votua 0.
      [1st half, 3:00] Jone Vakalolo (Namatakula) is back from the sin bin. Namatakula 0, Votua 0.
      [1st half, 3:10] Penalty goal by Nemani Tabua (Votua). Votua take the lead. Namatakula 0, Votua 3.
      """,
  )
}

test "a refused late whistle changes nothing" with scenarios {
  check_replay(
    keys: """
      0:10 K-11
      0:10 K-10
      0:30 G-5
      0:40 H-5
      0:45 F-5
      0:50 S-
      0:55 S-1.5
      1:10 S-10
      1:30 G-31
      1:30 G-30
      2:00 N7P
      """,
    updates: """
      [1st half, 0:00] 1st half kicks off. Namatakula 0, Votua 0.
      [1st half, 1:00] The clock is stopped. Namatakula 0, Votua 0.
      [1st half, 1:00] Play resumes. Namatakula 0, Votua 0.
      [1st half, 2:00] Penalty goal by Waisea Koroi (Namatakula). Namatakula take the lead. Namatakula 3, Votua 0.
      """,
    exit_code: 1,
    notes: ["REFUSED G-31"],
  )
}

test "a forgotten H is mended by a late S and then H" with scenarios {
  check_replay(
    keys: """
      0:00 K
      6:30 N7Y
      9:00 S-120
      9:01 H
      9:06 K
      11:00 N7T
      """,
    updates: """
      [1st half, 0:00] 1st half kicks off. Namatakula 0, Votua 0.
      [1st half, 6:30] Yellow card for Waisea Koroi (Namatakula). Off for 2:00 of playing time. Namatakula 0, Votua 0.
      [1st half, 8:30] Waisea Koroi (Namatakula) is back from the sin bin. Namatakula 0, Votua 0.
      [1st half, 7:00] CORRECTION: Waisea Koroi (Namatakula) is still in the sin bin. Namatakula 0, Votua 0.
      [1st half, 7:00] The clock is stopped. Namatakula 0, Votua 0.
      [Half-time] 1st half is over. Namatakula 0, Votua 0.
      [2nd half, 0:00] 2nd half kicks off. Namatakula 0, Votua 0.
      [2nd half, 1:30] Waisea Koroi (Namatakula) is back from the sin bin. Namatakula 0, Votua 0.
      [2nd half, 1:54] Try by Waisea Koroi (Namatakula). Namatakula take the lead. Namatakula 5, Votua 0.
      """,
  )
}

test "a live kick-off can go back only to when the program started" with scenarios {
  with_sample(() => {
    wait(1h)
    process = start_command("match")
    wait(20_500ms)
    type_and_wait(process, "K-21\nK-20\nVP\n", 4900ms)
    expect process.stdout() == "" and process.stderr().contains("REFUSED K-21")
    wait(300ms)
    expect process.stdout().starts_with(kick_off + "[1st half, 0:20] Penalty goal")
  })
}
