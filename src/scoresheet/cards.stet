// The rules for cards: who is off, and when a sin bin ends. The spec functions state the rules, and
// the code after them is judged by those.
part of scoresheet

// Nothing follows a sending-off, only a red card comes during a sin bin, and a yellow card is a
// second one just when the player has an earlier one.
spec fn obeys_cards(entry: Entry, entries: [Entry], sin_bin: Duration) -> Bool {
  (every card in entries {
    if card.number < entry.number
        and card.event is :card(player, shown)
        and entry.event.names(player) {
      shown is :yellow
        and entry.event is not :card(_, :yellow)
        and (entry.event is :card(_, :red)
          or entry.clock.played.micros() >= sin_bin_end(entries, entry.number, card, sin_bin))
    }
  })
    and if entry.event is :card(player, :second_yellow) {
      any card in entries {
        card.number < entry.number and card.event == :card(player, :yellow)
      }
    }
}

spec fn Event.names(self, player: Player) -> Bool {
  match self {
    :whistle(_) => false
    :score(scoring) => scoring.side == player.side and scoring.shirt == player.shirt
    :card(carded, _) => carded == player
  }
}

// The microseconds of play by which a card is served, going by the entries up to this number. Only
// play after the card was typed counts. Like any sum of Durations, it's clamped at 2^60.
pub spec fn sin_bin_end(entries: [Entry], number: Int, card: Entry, sin_bin: Duration) -> Int {
  min(playing_time(entries, number, card.typed_at) + sin_bin.micros(), 1 << 60)
}

// The event as it's recorded after some entries. Only those for which `bears_on_cards` holds are
// needed.
fn Scoresheet.allowed_by_cards(self, event: Event, clock: MatchClock, earlier: [Entry]) -> Event {
  if event is :card(player, card) {
    return :card(player, @card_to_show(player, card, clock, earlier))
  }

  if event is :score(scoring) and scoring.shirt is some(shirt) {
    @check_on_field(Player { side: scoring.side, shirt }, clock, earlier)
  }

  event
}

// A yellow card can be raised to a red while it's being served. Another yellow then is more likely
// to be the same card typed twice.
fn Scoresheet.card_to_show(
  self,
  player: Player,
  card: Card,
  clock: MatchClock,
  earlier: [Entry],
) -> Card {
  if card is :red {
    check_not_sent_off(player, earlier)
    return :red
  }

  @check_on_field(player, clock, earlier)
  if earlier.any(entry => entry.event == :card(player, :yellow)) { :second_yellow } else { :yellow }
}

fn Scoresheet.check_on_field(self, player: Player, clock: MatchClock, earlier: [Entry]) {
  claim succeeds == every entry in earlier {
    if entry.event is :card(carded, card) and carded == player {
      card is :yellow and clock.played >= @return_time_given(entry, earlier)
    }
  }

  check_not_sent_off(player, earlier)
  for entry in earlier {
    if entry.event == :card(player, :yellow) {
      ends = @return_time_given(entry, earlier)
      if clock.played < ends { fail Refusal.in_sin_bin(player, ends - clock.played) }
    }
  }
}

fn check_not_sent_off(player: Player, earlier: [Entry]) {
  if earlier.any(entry => entry.event.sends_off(player)) { fail Refusal.sent_off(player) }
}

pub fn Event.sends_off(self, player: Player) -> Bool {
  self is :card(carded, :second_yellow | :red) and carded == player
}

// The playing time at which a yellow card has been served, going by the entries up to this number.
pub fn Scoresheet.return_time(self, number: Int, card: Entry) -> Duration {
  claim if @entries.has(card) and card.number <= number {
    result.micros() == sin_bin_end(@entries, number, card, @sin_bin)
  }

  count = @entries.partition_point(entry => entry.number <= number)
  proof earlier_entries_are_enough(self, count, number)
  @return_time_given(card, @entries[..count])
}

// A sin bin starts at the playing time when its card was typed. That's the card's own clock, unless
// a late whistle has since gone back past it, and then the last such whistle has the clock to count
// from.
fn Scoresheet.return_time_given(self, card: Entry, known: [Entry]) -> Duration {
  latest = known.last_where(entry => entry.goes_back_past(card)) else card
  latest.clock_at(card.typed_at).played + @sin_bin
}

// Whether this entry was typed after the other, but happened before the other was typed. The event
// needs no test, since only a late K, S or G happens earlier than it's typed.
fn Entry.goes_back_past(self, other: Entry) -> Bool {
  @number > other.number and @happened_at < other.typed_at
}

// Whether this entry helps to decide who is off: it's a card, or it moves an earlier card's sin
// bin.
fn Entry.bears_on_cards(self, earlier: [Entry]) -> Bool {
  @event is :card(_, _) or earlier.any(card => card.event is :card(_, _) and @goes_back_past(card))
}
