// The files with the squads and the scoring table.
import server/scenarios { CommandResult, run_command }
import ../samples { sample_text }
import ./harness { kick_off, with_files, with_match }

test "followers get the file's sin bin, in the card and in the return" with scenarios {
  keys = """
    0:00 K
    0:10 N7Y
    10:09 N7T
    11:00
    """

  with_match(sample_text().replace("sin-bin 2:00", "sin-bin 10:00"), () => {
    result = run_command("match --replay", input: "{keys}\n")
    expect result.stderr.contains("is in the sin bin for 0:01 more")
    expect result.stdout
      == kick_off
        + "[1st half, 0:10] Yellow card for Waisea Koroi (Namatakula). "
        + "Off for 10:00 of playing time. Namatakula 0, Votua 0.\n"
        + "[1st half, 10:10] Waisea Koroi (Namatakula) is back from the sin bin. "
        + "Namatakula 0, Votua 0.\n"
  })
}

test "another game's files give the points, the sin bin and the names as they're written"
    with scenarios {
  files: List<(Str, [u8])> = [
    ("league.txt", "# Four points for a try.\ntry T 4 Try\nconversion G 2 Goal\nsin-bin 10:00\n"),
    ("squads/korolevu.txt", "team K Korolevu\n7 Waisea Koroi # captain\n"),
    ("squads/sigatoka.txt", "team s Sigatoka\r\n3 Nemani Tabua\r\n"),
  ]
  keys = """
    0:00 k
    1:00 S3Y
    2:00 k7t
    2:30 KG
    12:00 S3T
    """
  updates = """
    [1st half, 0:00] 1st half kicks off. Korolevu 0, Sigatoka 0.
    [1st half, 1:00] Yellow card for Nemani Tabua (Sigatoka). Off for 10:00 of playing time. Korolevu 0, Sigatoka 0.
    [1st half, 2:00] Try by Waisea Koroi # captain (Korolevu). Korolevu take the lead. Korolevu 4, Sigatoka 0.
    [1st half, 2:30] Goal for Korolevu. Korolevu 6, Sigatoka 0.
    [1st half, 11:00] Nemani Tabua (Sigatoka) is back from the sin bin. Korolevu 6, Sigatoka 0.
    [1st half, 12:00] Try by Nemani Tabua (Sigatoka). Korolevu 6, Sigatoka 4.
    """

  with_files(files, () => {
    command = "--replay league.txt squads/korolevu.txt squads/sigatoka.txt"
    result = run_command(command, input: "{keys}\n")
    expect (result.exit_code, result.stdout) == (0, "{updates}\n")
  })
}

test "a shirt number can't be given twice, even with a leading zero" with scenarios {
  text = """
    try T 5 Try
    team N Namatakula
    7 Waisea Koroi
    07 Semi Waqa
    team V Votua
    """

  with_files([("match.txt", text)], () => {
    result = run_command("--replay match.txt", input: "0:00 K\n")
    expect (result.exit_code, result.stdout) == (2, "")
    expect result.stderr.contains("match.txt:4")
  })
}

test "a mistake in the setup stops the program before the match" with scenarios {
  with_files([("match", sample_text()), ("bad", "\nteam N"), ("one-team", "team N Nadi")], () => {
    expect run_command("bad") == CommandResult {
      exit_code: 2,
      stderr: "sideline: bad:2: expected a letter and a name, as in: team N Namatakula\n",
    }

    expect run_command("one-team") == CommandResult {
      exit_code: 2,
      stderr: "sideline: a match needs two teams, each with a line such as: team N Namatakula\n",
    }

    expect run_command("x")
      == CommandResult { exit_code: 2, stderr: "sideline: x: no such file or folder\n" }
    expect run_command(each("", "match --hold=-1s")).exit_code == 2
  })
}
