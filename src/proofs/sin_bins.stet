// Lemmas about when a sin bin ends.
part of scoresheet

// To time a card, it's enough to know of the whistles that go back past it.
proof fn late_whistles_are_enough(sheet: Scoresheet, number: Int, card: Entry, known: [Entry]) {
  require known.size <= sheet.entries.size
  require are_among(known, sheet.entries, number) and known.has(card)
  require every entry in sheet.entries {
    if entry.number <= number and entry.event is :whistle(_) and entry.goes_back_past(card) {
      known.has(entry)
    }
  }

  claim sheet.return_time_given(card, known).micros()
    == sin_bin_end(sheet.entries, number, card, sheet.sin_bin)

  latest = known.last_where(entry => entry.goes_back_past(card)) else card
  if sheet.entries.first_where(entry => has_same_place(entry, latest)) is some(original) {
    latest_entry_has_clock(sheet, original, original.number, card.typed_at)
    before_whistles(sheet.entries, original.number, number, card.typed_at)
  }
}

// The first entries of a sheet are enough to time any of them.
proof fn earlier_entries_are_enough(sheet: Scoresheet, count: Int, number: Int) {
  require 0 <= count <= sheet.entries.size
  require every entry in sheet.entries[..count] { entry.number <= number }
  require every entry in sheet.entries[count..] {
    entry.number > number or entry.event is not :whistle(_)
  }

  claim every card in sheet.entries[..count] {
    sheet.return_time_given(card, sheet.entries[..count]).micros()
      == sin_bin_end(sheet.entries, number, card, sheet.sin_bin)
  } by {
    late_whistles_are_enough(sheet, number, card, sheet.entries[..count])
  }
}

// The next entry moves no sin bin that has been served by its clock.
pub proof fn next_entry_keeps_sin_bins(sheet: Scoresheet, number: Int, next: Entry) {
  require sheet.entries.has(next) and number < next.number
  require every other in sheet.entries { not (number < other.number < next.number) }
  claim every card in sheet.entries {
    if sin_bin_end(sheet.entries, number, card, sheet.sin_bin) <= next.clock.played.micros() {
      sin_bin_end(sheet.entries, next.number, card, sheet.sin_bin)
        == sin_bin_end(sheet.entries, number, card, sheet.sin_bin)
    }
  } by {
    before_whistles(sheet.entries, number, next.number, next.happened_at)
    if next.happened_at < card.typed_at {
      playing_time_grows(sheet.entries, number, next.happened_at, card.typed_at)
    } else {
      before_whistles(sheet.entries, number, next.number, card.typed_at)
    }
  }
}
