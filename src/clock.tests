// Blows each whistle in turn, and lets a minute pass after each.
fn clock_after(whistles: [Whistle]) -> MatchClock? {
  var clock = MatchClock {}
  for whistle in whistles { clock = (try clock.after_whistle(whistle)).after_waiting(1m) }
  clock
}

test "stoppages and half-time aren't playing time" {
  expect clock_after([:kick_off, :stop, :restart, :end_half, :kick_off, :full_time])
    == MatchClock { phase: :full_time, half: 2, played: 3m, played_before_half: 2m }
}

test "each half starts at 0:00" {
  expect clock_after([:kick_off, :end_half, :kick_off])?.time_in_half() == 1m
}

test "a whistle out of turn is refused" {
  expect clock_after([each(Whistle.stop, :restart, :end_half, :full_time)]) is none
  expect clock_after([:kick_off, each(Whistle.kick_off, :restart)]) is none
  expect clock_after([:kick_off, :stop, each(Whistle.kick_off, :stop)]) is none
}

test "only a kick-off or full time follows half-time" {
  expect clock_after([:kick_off, :end_half, each(Whistle.stop, :restart, :end_half)]) is none
}

test "only a reopening follows full time" {
  whistle = each(Whistle.all)
  expect (clock_after([:kick_off, :full_time, whistle]) is none) == (whistle is not :reopen)
}

test "a reopened match is in a break, with the playing time that it had" {
  expect clock_after([:kick_off, :full_time, :reopen])
    == MatchClock { phase: :interval, half: 1, played: 1m }
}

test "a match that isn't over can't be reopened" {
  expect clock_after([:reopen]) is none and clock_after([:kick_off, :reopen]) is none
  expect clock_after([:kick_off, each(Whistle.stop, :end_half), :reopen]) is none
}

test "a time reads back as it was written" (seconds: u32) {
  time = Duration.from_seconds(seconds)
  expect parse_time(format_time(time)) == time
}

expect format_time(65_999ms) == "1:05"

test "other text isn't a time" {
  expect parse_time(each("", "7", "7:5", "7:60", "-1:00", "1:00:00", ":30", "99999999999:00"))
    is none
}
