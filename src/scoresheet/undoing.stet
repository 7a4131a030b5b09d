// Removing an entry.
part of scoresheet

// Removes an entry, and a try's conversion with it. Returns what was removed.
pub fn Scoresheet.undo(edit self, number: Int) -> List<Entry> {
  claim if fails { identical(self, old self) }
  claim @last_number == old @last_number
  claim if succeeds {
    result == (old @entries).filter(entry => entry.falls_with(number))
      and @entries == (old @entries).filter(entry => not entry.falls_with(number))
  }

  index =
    @entries.find_where(entry => entry.number == number) else fail Refusal.no_such_entry(number)

  // Later entries took their match clock from this whistle.
  if @entries[index].event is :whistle(_) and index != @entries.size - 1 {
    fail Refusal.not_latest(number)
  }

  if @entries[index].event is :card(player, :yellow)
      and @entries.first_where(entry => entry.event == :card(player, :second_yellow))
        is some(second) {
    fail Refusal.has_second_yellow(second.number)
  }

  proof undo_keeps_order(@entries, number)
  proof undo_keeps_clocks(@entries, number)

  removed = @entries.filter(entry => entry.falls_with(number))
  @entries.retain(entry => not entry.falls_with(number))
  removed
}

// Whether this is the entry with this number, or its conversion.
pub fn Entry.falls_with(self, number: Int) -> Bool { @number == number or @converts == number }
