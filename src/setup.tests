import ./samples { sample_setup, sample_text }

fn read_files(files: [Str]) -> Setup {
  var draft = Draft.new()
  for text in files { draft.add_file(text) }
  draft.finish()
}

test "the example files are read" {
  setup = sample_setup()
  expect setup.team(:home).name == "Namatakula" and setup.team(:away).letter == 'V'
  expect setup.away.squad.get(10) == "Alipate Drau"
  expect setup.methods.get("PT") == Method { kind: :other, points: 7, name: "Penalty try" }
}

test "case, tabs, CR LF and a byte-order mark don't matter" {
  setup = read_files(["\u{feff}Team\ta  Nādi Blues \r\n07\tJo\r\n", "team b B\nTRY t 4 Tarai"])
  expect setup.home == Team { letter: 'A', name: "Nādi Blues", squad: Map.of_pairs([(7, "Jo")]) }
  expect setup.methods.get("T") == Method { kind: :convertible, points: 4, name: "Tarai" }
}

test "the sin bin is two minutes unless it's set" {
  files = "team A A\nteam B B\ntry T 5 Try\n"
  expect read_files([files]).sin_bin == 2m
  expect read_files([files, "sin-bin 1:30"]).sin_bin == 90s
}

test "a mistake is reported with its line" {
  (line, expected) = each(
    ("teams B Ba", Problem.unknown_line),
    ("2 \u{1b}[2J", Problem.unsafe_character),
    ("team Ba", Problem.bad_team),
    ("team 1 Ba", Problem.bad_team),
    ("team u Uciwai", Problem.reserved_letter),
    ("team a Ba", Problem.repeated_letter),
    ("2", Problem.missing_name),
    ("01 Mo", Problem.repeated_shirt),
    ("score P -3 Penalty", Problem.bad_method),
    ("score P2 3 Penalty", Problem.bad_method),
    ("score P 3", Problem.bad_method),
    ("score y 3 Yes", Problem.reserved_code),
    ("score t 3 Three", Problem.repeated_code),
    ("sin-bin 0:00", Problem.bad_sin_bin),
    ("sin-bin 1:00", Problem.repeated_sin_bin),
  )

  expect read_files(["try T 5 Try\nsin-bin 2:00\nteam A Ay\n1 Jo\n{line}"]) fails BadLine {
    number: 5,
    problem,
  } and problem == expected
}

test "a squad list without its team line doesn't join the previous file's team" {
  expect read_files(["team A A", "1 Jo"]) fails BadLine { number: 1, problem: :no_team_yet }
}

test "a match has two teams and a scoring table" {
  expect read_files(["team A A\ntry T 5 Try"]) fails Problem.missing_team
  expect read_files(["team A A\nteam B B"]) fails Problem.missing_methods
  expect read_files([sample_text(), "team C C"]) fails BadLine { number: 1, problem: :third_team }
}

test "no text makes the reader panic" (text: Text) {
  _ = read_files([text]) catch _ { return }
}
