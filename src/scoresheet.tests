import ./samples { scored }

// The kick-off is entry 1, at 0s, and the events follow ten seconds apart.
fn sheet_with(events: [Event]) -> Scoresheet {
  var sheet = Scoresheet.new(2m)
  _ = sheet.record(:whistle(:kick_off), 0s)
  for index, event in events { _ = sheet.record(event, 10s * (index + 1)) }
  sheet
}

fn Scoresheet.score(self) -> Score { @score_through(@last_number) }

test "the score adds up each team's entries" {
  sheet = sheet_with([scored(:home, "T"), scored(:home, "C"), scored(:away, "P")])
  expect sheet.score() == Score { home: 7, away: 3 }
  expect sheet.score_through(2) == Score { home: 5, away: 0 }
}

test "nobody scores before the kick-off" {
  var sheet = Scoresheet.new(2m)
  expect sheet.record(scored(:home, "T"), 0s) fails :out_of_turn(:before_kick_off)
}

test "a score can be entered late" {
  sheet = sheet_with([:whistle(each(Whistle.end_half, :full_time)), scored(:away, "T")])
  expect sheet.score() == Score { home: 0, away: 5 }
}

test "a conversion needs that team's try" {
  kick = scored(:home, each("C", "M"))
  expect sheet_with([kick]) fails :no_try(:home)
  expect sheet_with([scored(:away, "T"), kick]) fails :no_try(:home)
  expect sheet_with([scored(:home, each("P", "PT")), kick]) fails :no_try(:home)
}

test "the chance to convert ends with a kick, another score or a kick-off" {
  (touchdown, kick) = (scored(:home, "T"), scored(:home, "C"))
  between = each(kick, scored(:home, "M"), scored(:away, "P"))
  expect sheet_with([touchdown, between, kick]) fails :no_try(:home)
  expect sheet_with([touchdown, :whistle(:end_half), :whistle(:kick_off), kick]) fails :no_try(
    :home
  )
}

test "a conversion may follow a stoppage or the final whistle" {
  whistle = each(Whistle.stop, :end_half, :full_time)
  expect sheet_with([scored(:home, "T"), :whistle(whistle), scored(:home, "C")]).score().home == 7
}

test "undoing a try undoes its conversion, and no other" {
  (touchdown, kick) = (scored(:home, "T"), scored(:home, "C"))
  var sheet = sheet_with([touchdown, kick, touchdown, kick])
  expect sheet.undo(2).map(entry => entry.number) == [2, 3]
  expect sheet.score() == Score { home: 7, away: 0 }
  expect sheet.undo(3) fails :no_such_entry(3)
}

test "an undone conversion can be entered again" {
  var sheet = sheet_with([scored(:home, "T"), scored(:home, "M")])
  _ = sheet.undo(3)
  expect sheet.record(scored(:home, "C"), 1m).number == 4
}

test "undoing a stoppage gives its time back" {
  var sheet = sheet_with([:whistle(:stop)])
  expect sheet.clock_at(1m).played == 10s
  _ = sheet.undo(2)
  expect sheet.clock_at(1m).played == 1m
}

test "a whistle can't be undone from under a later entry" {
  var sheet = sheet_with([scored(:home, "T")])
  expect sheet.undo(1) fails :not_latest(1)
}

const seven = Player { side: :home, shirt: 7 }

test "a sin bin runs on playing time" {
  // The card is at 10s, and the clock is stopped from 20s to 10m.
  (pause, resume) = each((Whistle.stop, Whistle.restart), (Whistle.end_half, Whistle.kick_off))
  var sheet = sheet_with([:card(seven, :yellow), :whistle(pause)])
  _ = sheet.record(:whistle(resume), 10m)
  expect sheet.record(scored(:home, "T", 7), 10m + 109s) fails :in_sin_bin(_, left) and left == 1s
  expect sheet.record(scored(:home, "T", 7), 10m + 110s).clock.played == 130s
}

test "a card doesn't affect anyone else" {
  sheet = sheet_with([:card(seven, :red), scored(:away, "T", 7), scored(:home, "T", 8)])
  expect sheet.score() == Score { home: 5, away: 5 }
}

test "a player in the sin bin can get a red card, but not another yellow" {
  expect sheet_with([:card(seven, :yellow), :card(seven, :yellow)]) fails :in_sin_bin(_, _)
  var sheet = sheet_with([:card(seven, :yellow), :card(seven, :red)])
  expect sheet.record(each(scored(:home, "T", 7), :card(seven, :red)), 1h) fails :sent_off(_)
}

test "a second yellow card is for good, and has to be undone before the first" {
  var sheet = sheet_with([:card(seven, :yellow)])
  expect sheet.record(:card(seven, :yellow), 5m).event == :card(seven, :second_yellow)
  expect sheet.record(scored(:home, "T", 7), 1h) fails :sent_off(_)
  expect sheet.undo(2) fails :has_second_yellow(3)
  _ = sheet.undo(3)
  _ = sheet.undo(2)
  expect sheet.record(:card(seven, :yellow), 1h).event == :card(seven, :yellow)
}

fn Scoresheet.events(self) -> List<Event> { @entries[1..].map(entry => entry.event) }

test "any score or card can become any other, and keeps its number, place and clock" {
  kinds = [scored(:home, "T", 7), scored(:away, "P"), :card(seven, :yellow), :card(seven, :red)]
  (typed, meant, later) = (each(kinds), each(kinds), scored(:away, "T"))
  var sheet = sheet_with([typed, later])
  expect sheet.amend(2, meant).size == if typed == meant { 0 } else { 1 }
  expect sheet == sheet_with([meant, later])
}

test "a conversion stays with its team's try, and follows it to the other team unnamed" {
  code = each("C", "M")
  var sheet = sheet_with([scored(:home, "T", 7), scored(:home, code, 10)])
  expect sheet.amend(2, scored(:home, "T", 2)).size == 1
  expect sheet == sheet_with([scored(:home, "T", 2), scored(:home, code, 10)])
  expect sheet.amend(2, scored(:away, "T", 3)).size == 2
  expect sheet == sheet_with([scored(:away, "T", 3), scored(:away, code)])
}

test "a conversion goes when its try does, even if an earlier try has none" {
  (touchdown, kick) = (scored(:home, "T"), scored(:home, "C", 7))
  meant = each(scored(:home, "PT"), scored(:home, "M"), :card(seven, :red))
  var sheet = sheet_with([touchdown, touchdown, kick])
  expect sheet.amend(3, meant) is [_, lost] and lost.original.number == 4 and lost.amended is none
  expect sheet.events() == [touchdown, meant]
}

test "only a try by the same team can come between a try and its conversion" {
  (touchdown, kick) = (scored(:home, "T"), scored(:home, "C"))
  var sheet = sheet_with([touchdown, :card(seven, :yellow), kick])
  other = each(scored(:away, "T"), scored(:home, "P"), kick)
  expect sheet.amend(3, other) fails :later_refused(4, :no_try(:home))
  expect sheet.amend(3, touchdown).size == 1
  expect sheet == sheet_with([touchdown, touchdown, kick])
}

test "only a standing score or card can be amended" {
  var sheet = sheet_with([scored(:home, "T")])
  _ = sheet.undo(2)
  expect sheet.amend(each(0, 2, 3), scored(:home, "P")) fails :no_such_entry(_)
  expect sheet.amend(1, scored(:home, "P")) fails :clock_entry(1)
}

test "the new keys are judged at the entry's own point in the match" {
  goal = scored(:away, "P")
  var sheet = sheet_with([goal, :card(seven, :yellow), goal])
  _ = sheet.record(scored(:home, "T", 7), 1h)
  expect sheet.amend(4, scored(:home, "T", 7)) fails :refused_then(:in_sin_bin(_, _))
  expect sheet.amend(4, scored(:home, "C")) fails :refused_then(:no_try(:home))
  expect sheet.amend(2, scored(:home, "T", 7)).size == 1
}

test "an amendment is refused for the earliest later entry that it rules out" {
  events = [scored(:away, "P"), scored(:home, "T"), scored(:home, "C", 7), scored(:home, "P", 7)]
  var sheet = sheet_with(events)
  expect sheet.amend(2, :card(seven, :yellow)) fails :later_refused(4, :in_sin_bin(_, _))
  expect sheet.amend(2, :card(seven, :red)) fails :later_refused(4, :sent_off(_))
  expect sheet == sheet_with(events)
}

test "an amended yellow card may be a second one, but no later card may change" {
  (goal, yellow) = (scored(:away, "P"), Event.card(seven, :yellow))
  var sheet = sheet_with([goal])
  _ = sheet.record(yellow, 5m)
  _ = sheet.record(goal, 10m)
  expect sheet.amend(2, yellow) fails :later_yellow_changes(3)
  _ = sheet.amend(4, yellow)
  expect sheet.events() == [goal, yellow, :card(seven, :second_yellow)]
  expect sheet.amend(each(3, 4), yellow).is_empty()
  expect sheet.amend(3, goal) fails :later_yellow_changes(4)
}

test "a late whistle sets the clock as the plain key would have at that moment" {
  (before, whistle) = each((Whistle.end_half, Whistle.kick_off), (Whistle.stop, Whistle.restart))
  ago = each(0s, 1ms, 20s, 50s)
  var late = sheet_with([:whistle(before)]), plain = sheet_with([:whistle(before)])
  for (event, now) in [(Event.whistle(whistle), 1m), (Event.whistle(:stop), 2m)] {
    expect late.record(event, now, ago).clock == plain.record(event, now - ago).clock
    expect late.clock_at(now + 5s) == plain.clock_at(now + 5s)
  }
}

test "a late whistle leaves the entries since its moment alone, and so does its undo" {
  before = sheet_with([:whistle(:stop), scored(:away, "T"), :card(seven, :yellow)])
  var sheet = copy before
  restart = sheet.record(:whistle(:restart), 1m, ago: 45s)
  expect sheet.entries == before.entries + [restart] and sheet.clock_at(1m).played == 55s
  _ = sheet.undo(restart.number)
  expect sheet.entries == before.entries and sheet.clock_at(1m).played == 10s
}

test "a late whistle can go back to the start or the latest standing whistle, and no further" {
  var sheet = Scoresheet.new(2m)
  expect sheet.record(:whistle(:kick_off), 10s, ago: 10_001ms) fails :before_start
  _ = sheet.record(:whistle(:kick_off), 10s, ago: 10s)
  _ = sheet.record(:whistle(:stop), 1m, ago: 20s)
  expect sheet.record(:whistle(:restart), 70s, ago: 30_001ms) fails :before_whistle(2)
  _ = sheet.record(:whistle(:restart), 70s, ago: 30s)
  for number in [3, 2] { _ = sheet.undo(number) }
  expect sheet.record(:whistle(:stop), 80s, ago: 80s).clock.played == 0s
}

test "a late whistle that's out of turn is refused as the plain key is" {
  var sheet = sheet_with([])
  expect sheet.record(:whistle(:restart), 1m, ago: each(5s, 1h)) fails :out_of_turn(:running)
}

test "a late stoppage can't set the clock back past a standing score or card" {
  var sheet = sheet_with([each(scored(:home, "T"), :card(seven, :yellow))])
  expect sheet.record(:whistle(:stop), 30s, ago: 21s) fails :behind_entry(2)
  expect sheet.record(:whistle(:stop), 30s, ago: 20s).clock.played == 10s
  for number in [3, 2] { _ = sheet.undo(number) }
  expect sheet.record(:whistle(:stop), 30s, ago: 21s).clock.played == 9s
}

test "a late stoppage can go back past a score that has an earlier clock" {
  var sheet = sheet_with([:whistle(:stop), scored(:home, "T")])
  _ = sheet.record(:whistle(:restart), 30s, ago: 18s)
  expect sheet.record(:whistle(:stop), 30s, ago: 15s).clock.played == 13s
}

test "an amended card's sin bin runs from when its entry was first typed" {
  (scored_at, is_served) = each((139s, false), (140s, true))
  var sheet = sheet_with([:whistle(:stop), scored(:away, "P")])
  _ = sheet.record(:whistle(:restart), 30s, ago: 20s)
  _ = sheet.record(scored(:home, "T", 7), scored_at)
  if is_served {
    expect sheet.amend(3, :card(seven, :yellow)).size == 1
  } else {
    expect sheet.amend(3, :card(seven, :yellow)) fails :later_refused(5, :in_sin_bin(_, left))
      and left == 1s
  }
}
