// Playing time and the match clock. The spec functions define them from the whistles alone, and the
// clocks that the code keeps are judged by those.
part of scoresheet

// The microseconds of play up to a time, going by the entries up to this number: all the real time
// from each kick-off or restart to the next whistle. It doesn't read when a whistle was typed, so a
// late one counts as the plain key would have. Nor does it read the clocks, which are judged by it.
pub spec fn playing_time(entries: [Entry], number: Int, time: Duration) -> Int {
  claim 0 <= result
  claim if every entry in entries { entry.number > number } { result == 0 }
  claim if time >= 0s and every entry in entries { entry.happened_at >= 0s } {
    result <= time.micros()
  }

  last = entries.last() else return 0
  earlier = entries[..entries.size - 1]
  if last.event is not :whistle(_) or last.number > number or last.happened_at > time {
    return playing_time(earlier, number, time)
  }

  since = if last.event is :whistle(:kick_off | :restart) {
    time.micros() - last.happened_at.micros()
  } else {
    0
  }

  playing_time(earlier, number, last.happened_at) + since
}

spec fn has_same_play(entries: [Entry], others: [Entry]) -> Bool {
  every number: Int, time: Duration {
    playing_time(entries, number, time) == playing_time(others, number, time)
  }
}

// Whether a time is no earlier than any whistle up to the entry with this number.
spec fn follows_whistles(entries: [Entry], number: Int, time: Duration) -> Bool {
  time >= 0s and every entry in entries {
    if entry.number <= number and entry.event is :whistle(_) { entry.happened_at <= time }
  }
}

// Whether the latest whistle, up to the entry with this number, was a kick-off or a restart.
spec fn is_in_play(entries: [Entry], number: Int) -> Bool {
  last = entries.last() else return false
  if last.event is :whistle(whistle) and last.number <= number {
    return whistle is :kick_off | :restart
  }

  is_in_play(entries[..entries.size - 1], number)
}

spec fn is_kick_off_by(entry: Entry, number: Int) -> Bool {
  entry.event is :whistle(:kick_off) and entry.number <= number
}

// Whether this whistle comes after the entry numbered `from`, and no later than the one numbered
// `to`.
spec fn is_blown_between(entries: [Entry], whistle: Whistle, from: Int, to: Int) -> Bool {
  any entry in entries {
    entry.event == :whistle(whistle) and from < entry.number <= to
  }
}

// Whether the entries up to this number have a final whistle that no reopening has followed.
pub spec fn is_over(entries: [Entry], number: Int) -> Bool {
  any end in entries {
    end.event is :whistle(:full_time)
      and end.number <= number
      and not is_blown_between(entries, :reopen, end.number, number)
  }
}

// The clock at a time that's no earlier than the latest whistle.
pub fn Scoresheet.clock_at(self, time: Duration) -> MatchClock {
  claim if follows_whistles(@entries, @last_number, time) {
    result.played.micros() == playing_time(@entries, @last_number, time)
  }

  claim (result.phase is :running) == is_in_play(@entries, @last_number)

  entry = @entries.last() else return MatchClock {}
  proof latest_entry_has_clock(self, entry, @last_number, time)
  entry.clock_at(time)
}

// The clock at another time, if no whistle comes between this entry and then.
pub fn Entry.clock_at(self, time: Duration) -> MatchClock {
  @clock.after_waiting(time - @happened_at)
}

// The clock as it first reached this playing time, going by the entries up to this number. The time
// has to be after a kick-off.
pub fn Scoresheet.clock_when_played(self, number: Int, played: Duration) -> MatchClock {
  claim result.played == played

  // A time that ends on a whistle belongs to the play before the whistle.
  claim every time: Duration {
    if playing_time(@entries, number, time) >= played.micros() { result.phase is :running }
  }

  entry = @entries.last_where(entry => entry.number <= number and entry.clock.played < played)
    else panic("play has begun")
  prove every time: Duration {
    if playing_time(@entries, number, time) >= played.micros() { entry.clock.phase is :running }
  } by {
    reached_in_play(self, entry, number, played, time)
  }

  MatchClock { ..entry.clock, played }
}
