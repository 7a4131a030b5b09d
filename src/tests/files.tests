// The files with the squads and the scoring table.
import server/scenarios { run_command }
import ./harness { with_files }

test "another game's files give the points, the sin bin and the names as they're written"
    with scenarios {
  files: List<(Str, [u8])> = [
    ("league.txt", "# Four points for a try.\ntry T 4 Try\nconversion G 2 Goal\nsin-bin 10:00\n"),
    ("squads/korolevu.txt", "team K Korolevu\n7 Waisea Koroi # captain\n"),
    ("squads/sigatoka.txt", "team s Sigatoka\r\n3 Nemani Tabua\r\n"),
  ]
  keys = """
    0:00 k
    1:00 S3Y
    2:00 k7t
    2:30 KG
    12:00 S3T
    """
  updates = """
    [1st half, 0:00] 1st half kicks off. Korolevu 0, Sigatoka 0.
    [1st half, 1:00] Yellow card for Nemani Tabua (Sigatoka). Off for 10:00 of playing time. Korolevu 0, Sigatoka 0.
    [1st half, 2:00] Try by Waisea Koroi # captain (Korolevu). Korolevu take the lead. Korolevu 4, Sigatoka 0.
    [1st half, 2:30] Goal for Korolevu. Korolevu 6, Sigatoka 0.
    [1st half, 11:00] Nemani Tabua (Sigatoka) is back from the sin bin. Korolevu 6, Sigatoka 0.
    [1st half, 12:00] Try by Nemani Tabua (Sigatoka). Korolevu 6, Sigatoka 4.
    """

  with_files(files, () => {
    command = "--replay league.txt squads/korolevu.txt squads/sigatoka.txt"
    result = run_command(command, input: "{keys}\n")
    expect (result.exit_code, result.stdout) == (0, "{updates}\n")
  })
}

test "a shirt number can't be given twice, even with a leading zero" with scenarios {
  text = """
    try T 5 Try
    team N Namatakula
    7 Waisea Koroi
    07 Semi Waqa
    team V Votua
    """

  with_files([("match.txt", text)], () => {
    result = run_command("--replay match.txt", input: "0:00 K\n")
    expect (result.exit_code, result.stdout) == (2, "")
    expect result.stderr.contains("match.txt:4")
  })
}
