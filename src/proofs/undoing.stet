// Lemmas about what an undo leaves as it was.
part of scoresheet

spec fn with_undo(entries: [Entry], undone: Int) -> [Entry] {
  entries.filter(entry => not entry.falls_with(undone))
}

// If no entry is left after an undone whistle, the whistles say just what they did of each that's
// left.
proof fn undo_keeps_clocks(entries: [Entry], undone: Int) {
  spec kept = with_undo(entries, undone)

  require every whistle in entries {
    if whistle.falls_with(undone) and whistle.event is :whistle(_) {
      every entry in kept { entry.number < whistle.number }
    }
  }

  claim every entry in kept {
    playing_time(kept, entry.number, entry.happened_at)
        == playing_time(entries, entry.number, entry.happened_at)
      and is_in_play(kept, entry.number) == is_in_play(entries, entry.number)
      and is_in_play(kept, entry.number - 1) == is_in_play(entries, entry.number - 1)
      and is_over(kept, entry.number) == is_over(entries, entry.number)
  } by {
    undo_keeps_playing_time(entries, undone, entry.number, entry.happened_at)
    undo_keeps_in_play(entries, undone, entry.number)
    undo_keeps_over(entries, undone, entry.number)
  }

  claim every entry in kept {
    every card in kept {
      playing_time(kept, entry.number, card.typed_at)
        == playing_time(entries, entry.number, card.typed_at)
    }
  }

  claim every entry in kept {
    kept.count(other => is_kick_off_by(other, entry.number))
      == entries.count(other => is_kick_off_by(other, entry.number))
  }

  claim every end in kept {
    every entry in kept {
      is_blown_between(kept, :kick_off, end.number, entry.number - 1)
        == is_blown_between(entries, :kick_off, end.number, entry.number - 1)
    }
  } by {
    undo_keeps_kick_offs(entries, undone, end.number, entry.number - 1)
  }
}

proof fn undo_keeps_order(entries: [Entry], undone: Int) {
  require is_in_order(entries)
  claim is_in_order(with_undo(entries, undone))
}

// An undo doesn't change the playing time of the entries before any whistle that it removes.
pub proof fn undo_keeps_playing_time(entries: [Entry], undone: Int, number: Int, time: Duration) {
  require every entry in entries {
    if entry.falls_with(undone) and entry.event is :whistle(_) { entry.number > number }
  }

  claim playing_time(with_undo(entries, undone), number, time)
    == playing_time(entries, number, time)

  if entries.last() is some(last) {
    undo_keeps_playing_time(entries[..entries.size - 1], undone, number, time)
    undo_keeps_playing_time(entries[..entries.size - 1], undone, number, last.happened_at)
  }
}

proof fn undo_keeps_in_play(entries: [Entry], undone: Int, number: Int) {
  require every entry in entries {
    if entry.falls_with(undone) and entry.event is :whistle(_) { entry.number > number }
  }

  claim is_in_play(with_undo(entries, undone), number) == is_in_play(entries, number)

  if entries.size > 0 {
    undo_keeps_in_play(entries[..entries.size - 1], undone, number)
  }
}

proof fn undo_keeps_over(entries: [Entry], undone: Int, number: Int) {
  require every entry in entries {
    if entry.falls_with(undone) and entry.event is :whistle(_) { entry.number > number }
  }

  claim is_over(with_undo(entries, undone), number) == is_over(entries, number)
}

proof fn undo_keeps_kick_offs(entries: [Entry], undone: Int, from: Int, to: Int) {
  require every entry in entries {
    if entry.falls_with(undone) { not is_kick_off_by(entry, to) }
  }

  claim is_blown_between(with_undo(entries, undone), :kick_off, from, to)
    == is_blown_between(entries, :kick_off, from, to)
}
