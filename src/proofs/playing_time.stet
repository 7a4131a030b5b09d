// Lemmas about playing time.
part of scoresheet

// Playing time never goes backward.
pub proof fn playing_time_grows(entries: [Entry], number: Int, earlier: Duration, later: Duration) {
  require earlier <= later
  claim playing_time(entries, number, earlier) <= playing_time(entries, number, later)

  if entries.last() is some(last) {
    playing_time_grows(entries[..entries.size - 1], number, earlier, later)
    if earlier <= last.happened_at {
      playing_time_grows(entries[..entries.size - 1], number, earlier, last.happened_at)
    }
  }
}

// After the latest whistle, playing time either keeps up with real time or stands still.
proof fn after_whistles(entries: [Entry], number: Int, from: Duration, to: Duration) {
  require follows_whistles(entries, number, from) and follows_whistles(entries, number, to)
  claim playing_time(entries, number, to)
    == playing_time(entries, number, from)
      + if is_in_play(entries, number) { to.micros() - from.micros() } else { 0 }

  if entries.size > 0 {
    after_whistles(entries[..entries.size - 1], number, from, to)
  }
}

proof fn same_entries(entries: [Entry], a: Int, b: Int, time: Duration) {
  require every entry in entries { (entry.number <= a) == (entry.number <= b) }
  claim is_in_play(entries, a) == is_in_play(entries, b)
  claim playing_time(entries, a, time) == playing_time(entries, b, time)

  if entries.last() is some(last) {
    same_entries(entries[..entries.size - 1], a, b, time)
    same_entries(entries[..entries.size - 1], a, b, last.happened_at)
  }
}

// A whistle doesn't change the playing time up to its own moment.
proof fn before_whistles(entries: [Entry], from: Int, to: Int, time: Duration) {
  require from <= to
  require every entry in entries {
    if from < entry.number <= to and entry.event is :whistle(_) { entry.happened_at >= time }
  }

  claim playing_time(entries, from, time) == playing_time(entries, to, time)

  if entries.last() is some(last) {
    before_whistles(entries[..entries.size - 1], from, to, time)
    if last.happened_at <= time {
      before_whistles(entries[..entries.size - 1], from, to, last.happened_at)
    }
  }
}

// The latest entry up to a number gives the clock at any time since those entries' whistles.
pub proof fn latest_entry_has_clock(sheet: Scoresheet, latest: Entry, number: Int, time: Duration) {
  require sheet.entries.has(latest)
  require every entry in sheet.entries {
    (entry.number <= number) == (entry.number <= latest.number)
  }

  claim (latest.clock.phase is :running) == is_in_play(sheet.entries, number)
  claim if follows_whistles(sheet.entries, number, time) {
    latest.clock_at(time).played.micros() == playing_time(sheet.entries, number, time)
  }

  same_entries(sheet.entries, latest.number, number, time)
  if follows_whistles(sheet.entries, number, time) {
    after_whistles(sheet.entries, latest.number, latest.happened_at, time)
  }
}

// An entry's clock carries on from the one before it, which isn't running if this is a K or a G.
pub proof fn next_entry_has_clock(sheet: Scoresheet, entry: Entry, next: Entry) {
  require sheet.entries.has(entry) and sheet.entries.has(next) and entry.number < next.number
  require every other in sheet.entries { not (entry.number < other.number < next.number) }
  claim next.clock.played == entry.clock_at(next.happened_at).played
  claim if next.event is :whistle(:kick_off | :restart) { entry.clock.phase is not :running }

  before_whistles(sheet.entries, next.number - 1, next.number, next.happened_at)
  latest_entry_has_clock(sheet, entry, next.number - 1, next.happened_at)
}

// The clock was running after the last entry that came before a playing time was reached.
proof fn reached_in_play(
  sheet: Scoresheet,
  entry: Entry,
  number: Int,
  played: Duration,
  time: Duration,
) {
  require sheet.entries.has(entry) and entry.number <= number and entry.clock.played < played
  require every other in sheet.entries {
    if entry.number < other.number <= number { other.clock.played >= played }
  }

  require playing_time(sheet.entries, number, time) >= played.micros()
  claim entry.clock.phase is :running

  if sheet.entries.first_where(other => entry.number < other.number <= number) is some(next) {
    next_entry_has_clock(sheet, entry, next)
  } else {
    playing_time_grows(sheet.entries, number, time, max(time, entry.happened_at))
    latest_entry_has_clock(sheet, entry, number, max(time, entry.happened_at))
  }
}
