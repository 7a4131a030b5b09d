// The rules for cards: who is off, and when a sin bin ends. The spec functions state the rules, and
// the code after them is judged by those.
part of scoresheet

// Nothing follows a sending-off, only a red card comes during a sin bin, and a yellow card is a
// second one just when the player has an earlier one.
spec fn obeys_cards(entry: Entry, entries: [Entry], sin_bin: Duration) -> Bool {
  (every card in entries {
    if card.number < entry.number
        and card.event is :card(player, shown)
        and entry.event.names(player) {
      shown is :yellow
        and entry.event is not :card(_, :yellow)
        and (entry.event is :card(_, :red)
          or entry.clock.played.micros() >= sin_bin_end(entries, entry.number, card, sin_bin))
    }
  })
    and if entry.event is :card(player, :second_yellow) {
      any card in entries {
        card.number < entry.number and card.event == :card(player, :yellow)
      }
    }
}

spec fn Event.names(self, player: Player) -> Bool {
  match self {
    :whistle(_) => false
    :score(scoring) => scoring.side == player.side and scoring.shirt == player.shirt
    :card(carded, _) => carded == player
  }
}

// The microseconds of play by which a card is served, going by the entries up to this number. Only
// play after the card was typed counts. Like any sum of Durations, it's clamped at 2^60.
pub spec fn sin_bin_end(entries: [Entry], number: Int, card: Entry, sin_bin: Duration) -> Int {
  min(playing_time(entries, number, card.typed_at) + sin_bin.micros(), 1 << 60)
}

// The event as it's recorded after some entries, of which only the cards matter, and the whistles
// that go back past one.
fn Scoresheet.allowed_by_cards(self, event: Event, clock: MatchClock, earlier: [Entry]) -> Event {
  if event is :card(player, card) {
    return :card(player, @card_to_show(player, card, clock, earlier))
  }

  if event is :score(scoring) and scoring.shirt is some(shirt) {
    @check_on_field(Player { side: scoring.side, shirt }, clock, earlier)
  }

  event
}

// A yellow card can be raised to a red while it's being served. Another yellow then is more likely
// to be the same card typed twice.
fn Scoresheet.card_to_show(
  self,
  player: Player,
  card: Card,
  clock: MatchClock,
  earlier: [Entry],
) -> Card {
  check_not_sent_off(player, earlier)
  if card is :red { return :red }
  @check_on_field(player, clock, earlier)
  if earlier.any(entry => entry.event == :card(player, :yellow)) { :second_yellow } else { :yellow }
}

fn check_not_sent_off(player: Player, earlier: [Entry]) {
  if earlier.any(entry => entry.event.sends_off(player)) { fail Refusal.sent_off(player) }
}

fn Scoresheet.check_on_field(self, player: Player, clock: MatchClock, earlier: [Entry]) {
  claim succeeds == every entry in earlier {
    if entry.event is :card(carded, card) and carded == player {
      card is :yellow and clock.played >= played_when_typed(entry, earlier) + @sin_bin
    }
  }

  check_not_sent_off(player, earlier)
  for entry in earlier {
    if entry.event == :card(player, :yellow) {
      ends = played_when_typed(entry, earlier) + @sin_bin
      if clock.played < ends { fail Refusal.in_sin_bin(player, ends - clock.played) }
    }
  }
}

pub fn Event.sends_off(self, player: Player) -> Bool {
  self is :card(carded, :second_yellow | :red) and carded == player
}

// The playing time at which a yellow card has been served, going by the entries up to this number.
pub fn Scoresheet.return_time(self, number: Int, card: Entry) -> Duration {
  claim if @entries.has(card) and card.number <= number {
    result.micros() == sin_bin_end(@entries, number, card, @sin_bin)
  }

  count = @entries.partition_point(entry => entry.number <= number)
  proof cards_are_timed(self, count, number)
  played_when_typed(card, @entries[..count]) + @sin_bin
}

// This is more than the card's own clock if a late K or G shows that play had already resumed.
fn played_when_typed(card: Entry, entries: [Entry]) -> Duration {
  latest = entries.last_where(entry => entry.goes_back_past(card)) else card
  latest.clock_at(card.typed_at).played
}

// Whether this is a late whistle that was typed after the other entry, but went before it.
fn Entry.goes_back_past(self, other: Entry) -> Bool {
  @number > other.number and @happened_at < other.typed_at
}
