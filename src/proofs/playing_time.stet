// Lemmas about playing time.
part of scoresheet

// Playing time never goes backward.
pub proof fn playing_time_grows(entries: [Entry], earlier: Duration, later: Duration) {
  require earlier <= later
  claim playing_time(entries, earlier) <= playing_time(entries, later)

  if entries.last() is some(last) {
    playing_time_grows(entries[..entries.size - 1], earlier, later)
    if earlier <= last.typed_at {
      playing_time_grows(entries[..entries.size - 1], earlier, last.typed_at)
    }
  }
}

// From one entry until the next, playing time either keeps up with real time or stands still.
proof fn between_entries(entries: [Entry], number: Int, from: Duration, to: Duration) {
  require from <= to
  require every entry in entries {
    if entry.number <= number { entry.typed_at <= from } else { entry.typed_at >= to }
  }

  claim playing_time(entries, to)
    == playing_time(entries, from)
      + if is_in_play(entries, number) { to.micros() - from.micros() } else { 0 }

  if entries.size > 0 {
    between_entries(entries[..entries.size - 1], number, from, to)
  }
}

proof fn in_play_after_all(entries: [Entry], a: Int, b: Int) {
  require every entry in entries { (entry.number <= a) == (entry.number <= b) }
  claim is_in_play(entries, a) == is_in_play(entries, b)

  if entries.size > 0 { in_play_after_all(entries[..entries.size - 1], a, b) }
}

// An undo doesn't change the playing time before any whistle that it removes.
proof fn undo_keeps_playing_time(entries: [Entry], undone: Int, time: Duration) {
  require every entry in entries {
    if entry.falls_with(undone) and entry.event is :whistle(_) { entry.typed_at >= time }
  }

  claim playing_time(entries.filter(entry => not entry.falls_with(undone)), time)
    == playing_time(entries, time)

  if entries.last() is some(last) {
    undo_keeps_playing_time(entries[..entries.size - 1], undone, time)
    if last.typed_at <= time {
      undo_keeps_playing_time(entries[..entries.size - 1], undone, last.typed_at)
    }
  }
}

proof fn undo_keeps_in_play(entries: [Entry], undone: Int, number: Int) {
  require every entry in entries {
    if entry.falls_with(undone) and entry.event is :whistle(_) { entry.number > number }
  }

  claim is_in_play(entries.filter(entry => not entry.falls_with(undone)), number)
    == is_in_play(entries, number)

  if entries.size > 0 {
    undo_keeps_in_play(entries[..entries.size - 1], undone, number)
  }
}

proof fn undo_keeps_over(entries: [Entry], undone: Int, number: Int) {
  require every entry in entries {
    if entry.falls_with(undone) and entry.event is :whistle(_) { entry.number > number }
  }

  claim is_over(entries.filter(entry => not entry.falls_with(undone)), number)
    == is_over(entries, number)
}

proof fn undo_keeps_kick_offs(entries: [Entry], undone: Int, from: Int, to: Int) {
  require every entry in entries {
    if entry.falls_with(undone) { not is_kick_off_by(entry, to) }
  }

  claim is_blown_between(entries.filter(entry => not entry.falls_with(undone)), :kick_off, from, to)
    == is_blown_between(entries, :kick_off, from, to)
}

proof fn undo_keeps_half(entries: [Entry], undone: Int, number: Int) {
  require every entry in entries {
    if entry.falls_with(undone) { not is_kick_off_by(entry, number) }
  }

  claim entries
      .filter(entry => not entry.falls_with(undone))
      .count(entry => is_kick_off_by(entry, number))
    == entries.count(entry => is_kick_off_by(entry, number))

  if entries.size > 0 { undo_keeps_half(entries[..entries.size - 1], undone, number) }
}

// The clock was running after the last entry that came before a playing time was reached.
proof fn reached_in_play(sheet: Scoresheet, entry: Entry, played: Duration, time: Duration) {
  require sheet.entries.has(entry) and entry.clock.played < played
  require every other in sheet.entries {
    if other.number > entry.number { other.clock.played >= played }
  }

  require playing_time(sheet.entries, time) >= played.micros()
  claim entry.clock.phase is :running

  if sheet.entries.first_where(other => other.number > entry.number) is some(next) {
    if next.typed_at > entry.typed_at {
      between_entries(sheet.entries, entry.number, entry.typed_at, next.typed_at)
    }
  } else if time >= entry.typed_at {
    between_entries(sheet.entries, entry.number, entry.typed_at, time)
  } else {
    playing_time_grows(sheet.entries, time, entry.typed_at)
  }
}
