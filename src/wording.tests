import ./feed { Feed }
import ./samples { sample_setup, scored }
import ./scoresheet { Event }

// Kicks off, enters the events ten seconds apart, and returns the last line that's published.
fn last_line(events: [Event], undo: Int? = none, amend: (Int, Event)? = none) -> Text {
  var feed = Feed.new(sin_bin: 2m, hold: 0s), updates = List<Update>()
  _ = feed.record(:whistle(:kick_off))
  for event in events {
    feed.advance_to(feed.now + 10s)
    _ = feed.record(event)
  }

  while feed.next_update() is some(update) { updates.push(update) }
  if undo is some(number) and feed.undo(number) is some(update) { updates.push(update) }
  if amend is some((number, event)) and feed.amend(number, event) is some(update) {
    updates.push(update)
  }

  update_line(updates[updates.size - 1], sample_setup())
}

test "a change of lead is mentioned, and a longer lead isn't" {
  (home, away) = (scored(:home, "T", 7), scored(:away, "T"))
  expect last_line([home])
    == "[1st half, 0:10] Try by Waisea Koroi (Namatakula). Namatakula take the lead. Namatakula 5, Votua 0."
  expect last_line([home, away])
    == "[1st half, 0:20] Try for Votua. The scores are level. Namatakula 5, Votua 5."
  expect last_line([home, scored(:away, "PT")])
    == "[1st half, 0:20] Penalty try for Votua. Votua take the lead. Namatakula 5, Votua 7."
  expect last_line([away, away]) == "[1st half, 0:20] Try for Votua. Namatakula 0, Votua 10."
}

test "a card says how long the player is off" {
  player = Player { side: :away, shirt: 3 }
  expect last_line([:card(player, :yellow)])
    == "[1st half, 0:10] Yellow card for Nemani Tabua (Votua). Off for 2:00 of playing time. Namatakula 0, Votua 0."
  expect last_line([:card(player, :red)]).contains("Off for the rest of the match")
}

test "halves, and extra time" {
  (end, start) = (Event.whistle(:end_half), Event.whistle(:kick_off))
  expect last_line([end]) == "[Half-time] 1st half is over. Namatakula 0, Votua 0."
  expect last_line([end, start]).starts_with("[2nd half, 0:00] 2nd half kicks off.")
  expect last_line([end, start, end]).starts_with("[Break] 2nd half is over.")
  expect last_line([end, start, end, start]).starts_with("[Extra time, 0:00] Extra time kicks off.")
  expect last_line([end, start, end, start, end, start]).starts_with("[Extra period 2, 0:00]")
}

test "whatever is published after full time gives the result" {
  (end, goal) = (Event.whistle(:full_time), scored(:away, "P"))
  expect last_line([goal, end])
    == "[Full time] The match is over. Votua win. Namatakula 0, Votua 3."
  expect last_line([end, goal])
    == "[Full time] Late entry: Penalty goal for Votua. Votua win. Namatakula 0, Votua 3."
  expect last_line([goal, end], undo: 2).ends_with("It's a draw. Namatakula 0, Votua 0.")
}

test "a correction quotes what it withdraws" {
  expect last_line([scored(:away, "P"), scored(:home, "T"), scored(:home, "C")], undo: 3)
    == `[1st half, 0:30] CORRECTION: please disregard "Try for Namatakula" (1st half, 0:20) and `
      + `"Conversion for Namatakula" (1st half, 0:30). Votua lead. Namatakula 0, Votua 3.`
  expect last_line([:whistle(:stop), :whistle(:restart)], undo: 3)
    == `[1st half, 0:10] CORRECTION: please disregard "Play resumes" (1st half, 0:10). `
      + "The clock is stopped. Namatakula 0, Votua 0."
}

test "an amendment's correction gives the old and the new words" {
  converted = [scored(:home, "T"), scored(:home, "C", 10)]
  expect last_line(converted, amend: (2, scored(:away, "T")))
    == `[1st half, 0:20] CORRECTION: "Try for Namatakula" (1st half, 0:10) should read `
      + `"Try for Votua", and "Conversion by Semi Waqa (Namatakula)" (1st half, 0:20) should read `
      + `"Conversion for Votua". Votua lead. Namatakula 0, Votua 7.`

  yellow = Event.card(Player { side: :away, shirt: 3 }, :yellow)
  expect last_line(converted + [:whistle(:stop)], amend: (2, yellow))
    == `[1st half, 0:30] CORRECTION: "Try for Namatakula" (1st half, 0:10) should read `
      + `"Yellow card for Nemani Tabua (Votua)", and please disregard `
      + `"Conversion by Semi Waqa (Namatakula)" (1st half, 0:20). `
      + "The clock is stopped. The scores are level. Namatakula 0, Votua 0."
}
