// Removing an entry.
part of scoresheet

// Removes an entry, and a try's conversion with it. Returns what was removed.
pub fn Scoresheet.undo(edit self, number: Int) -> List<Entry> {
  claim if fails { identical(self, old self) }
  claim @last_number == old @last_number
  claim if succeeds {
    result == (old @entries).filter(entry => entry.falls_with(number))
      and @entries == (old @entries).filter(entry => not entry.falls_with(number))
  }

  index =
    @entries.find_where(entry => entry.number == number) else fail Refusal.no_such_entry(number)

  // Later entries took their match clock from this whistle.
  if @entries[index].event is :whistle(_) and index != @entries.size - 1 {
    fail Refusal.not_latest(number)
  }

  if @entries[index].event is :card(player, :yellow)
      and @entries.first_where(entry => entry.event == :card(player, :second_yellow))
        is some(second) {
    fail Refusal.has_second_yellow(second.number)
  }

  removed = @entries.filter(entry => entry.falls_with(number))
  spec before = @entries
  proof undo_keeps_order(before, number)
  @entries.retain(entry => not entry.falls_with(number))
  prove every entry in @entries {
    playing_time(@entries, entry.number, entry.happened_at)
        == playing_time(before, entry.number, entry.happened_at)
      and is_in_play(@entries, entry.number) == is_in_play(before, entry.number)
      and is_in_play(@entries, entry.number - 1) == is_in_play(before, entry.number - 1)
      and is_over(@entries, entry.number) == is_over(before, entry.number)
  } by {
    undo_keeps_playing_time(before, number, entry.number, entry.happened_at)
    undo_keeps_in_play(before, number, entry.number)
    undo_keeps_in_play(before, number, entry.number - 1)
    undo_keeps_over(before, number, entry.number)
  }

  prove every entry in @entries {
    every card in @entries {
      playing_time(@entries, entry.number, card.typed_at)
        == playing_time(before, entry.number, card.typed_at)
    }
  } by {
    undo_keeps_playing_time(before, number, entry.number, card.typed_at)
  }

  prove every entry in @entries {
    entry.clock.half == @entries.count(other => is_kick_off_by(other, entry.number))
  } by {
    undo_keeps_half(before, number, entry.number)
  }

  prove every end in @entries {
    every entry in @entries {
      is_blown_between(@entries, :kick_off, end.number, entry.number - 1)
        == is_blown_between(before, :kick_off, end.number, entry.number - 1)
    }
  } by {
    undo_keeps_kick_offs(before, number, end.number, entry.number - 1)
  }

  removed
}

pub fn Entry.falls_with(self, number: Int) -> Bool { @number == number or @converts == number }
