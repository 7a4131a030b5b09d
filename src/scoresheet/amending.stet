// Putting one score or card in the place of another.
part of scoresheet

// What an amendment did to one entry. `amended` is none for a conversion that has lost its try.
pub data Change { original: Entry, amended: Entry? }

pub spec fn says_the_same(original: Entry, entries: [Entry]) -> Bool {
  any entry in entries {
    has_same_place(original, entry) and entry.event == original.event
  }
}

// Whether this is a real change, and these entries are as it says.
pub spec fn Change.is_true_of(self, entries: [Entry]) -> Bool {
  match @amended {
    some(entry) =>
      entries.has(entry) and has_same_place(@original, entry) and entry.event != @original.event
    none => every entry in entries { entry.number != @original.number }
  }
}

// Whether this is the same kind of score by the same team, and names nobody who has had a card.
spec fn is_for_teammate(event: Event, original: Entry, entries: [Entry]) -> Bool {
  event is :score(meant)
    and original.event is :score(typed)
    and meant.side == typed.side
    and meant.method.kind == typed.method.kind
    and not any entry in entries { entry.event is :card(player, _) and event.names(player) }
}

spec fn could_be_typed(entry: Entry, entries: [Entry], sin_bin: Duration) -> Bool {
  has_its_try(entry, entries) and obeys_cards(entry, entries, sin_bin)
}

// Puts a score or a card in place of another. Returns what changed, which may be nothing.
pub fn Scoresheet.amend(edit self, number: Int, event: Event) -> List<Change> {
  require event is not :whistle(_)
  claim if fails { identical(self, old self) }
  claim @last_number == old @last_number

  claim has_same_play(@entries, old @entries)

  // No entry is added, or gets another number or clock. None but this one and its conversion is
  // lost or says anything else.
  claim every entry in @entries {
    any original in old @entries { has_same_place(original, entry) }
  }

  claim every original in old @entries {
    original.number == number or original.converts == number or says_the_same(original, @entries)
  }

  // The entry becomes what was typed, except that the sheet decides which yellow card it is.
  claim if succeeds {
    any entry in @entries {
      entry.number == number
        and if event is :card(player, :yellow | :second_yellow) {
          entry.event is :card(carded, :yellow | :second_yellow) and carded == player
        } else {
          entry.event == event
        }
    }
  }

  // A conversion stays with its team's try, follows it to the other team unnamed, or goes with it.
  claim every original in old @entries {
    if succeeds and original.converts == number and original.event is :score(kick) {
      if event is :score(touchdown) and touchdown.method.kind is :convertible {
        any entry in @entries {
          entry.number == original.number
            and entry.event is :score(moved)
            and moved.side == touchdown.side
            and moved.method == kick.method
            and moved.shirt == if touchdown.side == kick.side { kick.shirt } else { none }
        }
      } else {
        every entry in @entries { entry.number != original.number }
      }
    }
  }

  // However old a score is, it can always be given to a teammate who has had no card.
  claim every original in old @entries {
    if original.number == number and is_for_teammate(event, original, old @entries) { succeeds }
  }

  // The result has just the entries that are lost or say something else.
  claim if succeeds {
    every original in old @entries {
      says_the_same(original, @entries) or any change in result { change.original == original }
    }
  }

  claim if succeeds {
    every change in result {
      (old @entries).has(change.original) and change.is_true_of(@entries)
    }
  }

  index =
    @entries.find_where(entry => entry.number == number) else fail Refusal.no_such_entry(number)
  if @entries[index].event is :whistle(_) { fail Refusal.clock_entry(number) }

  replacement = @retyped(index, event) catch reason { fail Refusal.refused_then(reason) }
  proposed = @entries.filter_map(entry => entry.after_amendment(replacement))
  proof amendment_keeps_order(@entries, replacement)
  proof amendment_keeps_clocks(self, replacement)
  proof teammate_rules_out_nothing(self, @entries[index], replacement)
  @check_entries_after(number, proposed)

  changes = @entries
    .filter(entry => entry.falls_with(number) and entry.after_amendment(replacement) != entry)
    .map(entry => Change { original: entry, amended: entry.after_amendment(replacement) })
  proof amendment_keeps_whistles(@entries, replacement)
  proof amendment_keeps_conversions(self, replacement)
  proof amendment_keeps_earlier_cards(self, replacement)

  @entries = proposed
  changes
}

// The entry that this event would have made, had it been typed in place of the one at the index.
fn Scoresheet.retyped(self, index: Int, event: Event) -> Entry {
  proved require 0 <= index < @entries.size and event is not :whistle(_)
  proved require @entries[index].event is not :whistle(_)
  claim if succeeds {
    has_same_place(@entries[index], result) and result.event is not :whistle(_)
  }

  claim if succeeds {
    is_linked(result, @entries) and obeys_cards(result, @entries, @sin_bin)
  }

  claim if is_for_teammate(event, @entries[index], @entries) { succeeds }

  earlier = @entries[..index]
  proof earlier_entries_are_enough(self, index, @entries[index].number)
  Entry {
    ..@entries[index],
    converts: try_converted_by(event, earlier),
    event: @allowed_by_cards(event, @entries[index].clock, earlier),
  }
}

// What becomes of an entry when the one with the replacement's number is amended.
fn Entry.after_amendment(self, replacement: Entry) -> Entry? {
  if @number == replacement.number { return replacement }
  :score(kick) = @event else return self
  converted = @converts else return self

  // A new try between a conversion and its old one takes the conversion over.
  if converted <= replacement.number < @number and replacement.event.is_try_for(kick.side) {
    return Entry { ..self, converts: replacement.number }
  }

  if converted != replacement.number { return self }
  :score(touchdown) = replacement.event else return none
  if touchdown.method.kind is not :convertible { return none }
  Entry { ..self, event: :score(Scoring { ..kick, side: touchdown.side, shirt: none }) }
}

// Whether each of these is in the place of one of the entries up to this number.
spec fn are_among(some_entries: [Entry], entries: [Entry], number: Int) -> Bool {
  is_in_order(some_entries) and every entry in some_entries {
    entry.number <= number and any original in entries { has_same_place(original, entry) }
  }
}

// Fails at the first entry after this number that couldn't have been typed just as it stands.
fn Scoresheet.check_entries_after(self, number: Int, entries: [Entry]) {
  proved require entries.size <= @entries.size and are_among(entries, @entries, @last_number)
  proved require every entry in @entries {
    if entry.event is :whistle(_) { entries.has(entry) }
  }

  proved require has_same_play(entries, @entries)
  claim succeeds == every entry in entries {
    if entry.number > number { could_be_typed(entry, entries, @sin_bin) }
  }

  // This has the cards so far, and the late whistles that go back past one. No other whistle is
  // needed, since each entry has its own clock, and no other moves the start of a sin bin.
  // Searching all the earlier entries instead would make one amendment take quadratic time.
  var card_history = List<Entry>()
  for index, entry in entries {
    invariant every done in entries[..index] {
      if done.number > number { could_be_typed(done, entries, @sin_bin) }
    }

    invariant card_history.size <= index and is_in_order(card_history)
    invariant every kept in card_history { entries[..index].has(kept) }
    invariant every done in entries[..index] {
      if done.event is :card(_, _) { card_history.has(done) }
    }

    invariant every done in entries[..index] {
      every card in card_history {
        if card.event is :card(_, _) and done.goes_back_past(card) { card_history.has(done) }
      }
    }

    prove every card in card_history {
      if card.event is :card(_, _) and entry.event is not :whistle(_) {
        @return_time_given(card, card_history).micros()
          == sin_bin_end(entries, entry.number, card, @sin_bin)
      }
    } by {
      late_whistles_are_enough(self, entry.number, card, card_history)
    }

    if entry.number > number {
      recorded = {
        _ = try_converted_by(entry.event, entries[..index])
        @allowed_by_cards(entry.event, entry.clock, card_history)
      } catch reason {
        fail Refusal.later_refused(entry.number, reason)
      }

      if recorded != entry.event { fail Refusal.later_yellow_changes(entry.number) }
    }

    if entry.bears_on_cards(card_history) { card_history.push(entry) }
  }
}
