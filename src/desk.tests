import ./samples { sample_setup }

// Types the lines ten seconds apart, and returns what the last one prints for the scorer.
fn last_notes(lines: [Str], hold: Duration = 5s) -> List<Text> {
  var desk = Desk.new(sample_setup(), hold)
  for index, line in lines {
    desk.advance_to(10s * index)
    _ = desk.take_outputs()
    desk.enter(line)
  }

  desk.take_outputs().filter_map(output => if output is :note(text) { text } else { none })
}

test "the scorer sees each entry at once, with its number" {
  expect last_notes(["K", "N7T"]) == ["2. Try by Waisea Koroi (Namatakula)"]
  expect last_notes(["K", "S", "VT"])
    == ["3. Try for Votua (the clock is stopped, and G restarts it)"]
  expect last_notes(["K", each("", " ", "# a comment")]).is_empty()
}

test "a score at half-time reminds the scorer to kick off" {
  expect last_notes(["K", "H", "VT"])
    == ["3. Try for Votua (the half is over, and K kicks off the next)"]
}

test "an undo says whether followers saw the entry" {
  expect last_notes(["K", "NT", "NC", "U2"], hold: 15s)
    == ["Corrected 2. Try for Namatakula", "Erased 3. Conversion for Namatakula"]
  expect last_notes(["U"]) == ["There's nothing to undo"]
}

test "an undo after a typo leaves the entry before it alone" {
  expect last_notes(["K", "NT", "N7X", "U"])
    == ["That line was refused, so it needs no undo. Another U undoes 2. Try for Namatakula"]
  expect last_notes(["K", "NT", "N7X", "U", "U"]) == ["Corrected 2. Try for Namatakula"]
}

test "a numbered undo after a typo still undoes its entry" {
  expect last_notes(["K", "NT", "N7X", "U2"]) == ["Corrected 2. Try for Namatakula"]
  expect last_notes(["K", "NT", "VP", "N7X", "U2"]) == ["Corrected 2. Try for Namatakula"]
}

test "an amendment's note has the new words, and so does the status" {
  expect last_notes(["K", each("N7T", "N2T"), "2=N2T"])
    == ["Amended 2. Try by Jone Vakalolo (Namatakula)"]
  expect last_notes(["K", "N7T", "2=VP", "NT", "?"])[1..3]
    == ["2. Penalty goal for Votua [1st half, 0:10]", "3. Try for Namatakula [1st half, 0:30]"]
}

test "the scorer is told if an amendment moves or undoes a conversion" {
  expect last_notes(["K", "N7T", "N10M", "2=NT"]) == ["Amended 2. Try for Namatakula"]
  expect last_notes(["K", "N7T", "N10M", "2=VT"])
    == ["Amended 2. Try for Votua", "Amended 3. Missed conversion for Votua"]

  (hold, outcome) = each((5s, "Corrected"), (15s, "Erased"))
  expect last_notes(["K", "NT", "NC", "2=VP"], hold)
    == ["Amended 2. Penalty goal for Votua", "{outcome} 3. Conversion for Namatakula"]
}

test "a plain U straight after an amendment undoes nothing" {
  amended = ["K", "NT", each("2=VP", "2=NT"), "2=VP"]
  expect last_notes(amended + ["U"]) == [
    "An amendment can't be undone, only amended again. Another U undoes 2. Penalty goal for Votua",
  ]
  expect last_notes(amended + ["U", "U"]) == ["Corrected 2. Penalty goal for Votua"]
  expect last_notes(amended + ["U2"]) == ["Corrected 2. Penalty goal for Votua"]
}

test "a refused amendment says why" {
  expect last_notes(["K", "1=NT"])
    == ["REFUSED 1=NT: entry 1 set the clock, and only a score or a card can be amended"]
  expect last_notes(["K", "NT", "2=H"]) == ["REFUSED 2=H: expected a score or a card after the ="]
  expect last_notes(["K", "NT", "2=NC"])
    == ["REFUSED 2=NC: at that point in the match, Namatakula have no try waiting for a conversion"]
  expect last_notes(["K", "NT", "V3P", "2=V3R"]) == [
    "REFUSED 2=V3R: entry 3 would then be refused, since Nemani Tabua (Votua) has been sent off",
  ]

  served = List.filled(12, "")
  expect last_notes(["K", "N7Y"] + served + ["N7Y", "2=NT"])
    == ["REFUSED 2=NT: that would change whether entry 3 is a second yellow card"]
}

test "a late whistle has the plain key's note, and moves the scorer's clock at once" {
  expect last_notes(["K", "S-4", "G-12"]) == ["3. Play resumes"]
  expect last_notes(["K", "S-4", "G-12", "?"], hold: 15s)[1..] == [
    "2. The clock is stopped [1st half, 0:06]",
    "3. Play resumes [1st half, 0:06] (waiting)",
    "Now: 1st half, 0:28. Namatakula 0, Votua 0",
  ]
}

test "a refused late whistle says why" {
  expect last_notes(["K-1"]) == ["REFUSED K-1: that's before the program started"]
  expect last_notes(["K", "H", "K-11"]) == ["REFUSED K-11: that's before the whistle of entry 2"]
  expect last_notes(["K", "H-5"]) == ["REFUSED H-5: only K, S and G take a number of seconds"]
  expect last_notes(["K", "S-"]) == ["REFUSED S-: expected whole seconds after the -, as in G-40"]
  expect last_notes(["K", "NT", "S-11"])
    == ["REFUSED S-11: entry 2 has a later match clock, so give fewer seconds, or undo it first"]
}

test "a refused undo says what to do" {
  expect last_notes(["K", "U2"])
    == ["REFUSED U2: no entry 2 is standing, and ? lists the ones that are"]
  expect last_notes(["K", "NT", "U1"])
    == ["REFUSED U1: entry 1 set the clock, so undo the entries after it first"]

  served = List.filled(12, "")
  expect last_notes(["K", "N7Y"] + served + ["N7Y", "U2"])
    == ["REFUSED U2: undo the second yellow card first, with U3"]
}

test "a refusal says why" {
  expect last_notes(["NT"]) == ["REFUSED NT: the match hasn't started, and K kicks off"]
  expect last_notes(["K", "X7T"]) == ["REFUSED X7T: the teams are N and V"]
  expect last_notes(["K", "N7X"]) == ["REFUSED N7X: the codes are T, C, M, P, D, PT, Y and R"]
  expect last_notes(["K", "NT", "VC"]) == ["REFUSED VC: Votua have no try waiting for a conversion"]
  expect last_notes(["K", "N7Y", "N7T"])[0].contains("is in the sin bin for 1:50 more")
  expect not last_notes(["\u{1b}[31m"])[0].contains("\u{1b}")
}

test "the status lists what stands, even if it's still waiting" {
  expect last_notes(["K", "NT", "U", "VP", "S", "?"], hold: 15s) == [
    "1. 1st half kicks off [1st half, 0:00]",
    "3. Penalty goal for Votua [1st half, 0:30]",
    "4. The clock is stopped [1st half, 0:40] (waiting)",
    "Now: 1st half, 0:40, clock stopped. Namatakula 0, Votua 3",
  ]
}

test "what's still waiting is published when the input ends" {
  var desk = Desk.new(sample_setup(), 5s)
  desk.enter("K")
  desk.finish()
  expect desk.take_outputs() is [:note(_), :update(_)]
}

test "a U after a ? has the note that it would have had without it" {
  typed = ["K", "N7Y", each("V99T", "2=N2Y", "V3T", "U")]
  expect last_notes(typed + ["?", "U"]) == last_notes(typed + ["U"])
  expect last_notes(typed + ["?", "?", "U", "?", "U"]) == last_notes(typed + ["U", "U"])
}
