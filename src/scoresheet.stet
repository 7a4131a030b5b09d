// The entries that still stand, and the rules of rugby that say what may be added to them.
// A time such as `now` is real time since the program started.
part scoresheet/amending, scoresheet/undoing
part proofs/amending, proofs/playing_time, proofs/sin_bins

import ./clock { MatchClock, Phase, Whistle }
import ./setup { Method, Side }

// There's no shirt number if the scorer didn't see one, or for a penalty try.
pub data Scoring { side: Side, shirt: u32?, method: Method }

pub data Player { side: Side, shirt: u32 }

// Only a first yellow card is temporary.
pub type Card = yellow | second_yellow | red

pub type Event = whistle(Whistle) | score(Scoring) | card(Player, Card)

pub data Entry {
  number: Int,
  typed_at: Duration,
  happened_at: Duration,  // earlier than `typed_at` only for a late K, S or G
  clock: MatchClock,      // just after the event, going by the entries up to this one
  event: Event,
  converts: Int?,  // for a conversion, its try's number
}

pub data Score { home: Int, away: Int }

pub type Refusal =
  | out_of_turn(Phase)
  | before_start
  | before_whistle(Int)
  | behind_entry(Int)  // A late S would set the clock back past this score or card.
  | no_try(Side)
  | in_sin_bin(Player, time_left: Duration)
  | sent_off(Player)
  | no_such_entry(Int)
  | not_latest(Int)
  | has_second_yellow(Int)
  | clock_entry(Int)
  | refused_then(Refusal)  // An amendment's own keys would have been refused.
  | later_refused(Int, Refusal)
  | later_yellow_changes(Int)

// A number is never used again, even after its entry is undone.
pub type Scoresheet {
  pub readonly sin_bin: Duration,
  pub readonly entries: List<Entry> = [],
  pub readonly last_number: Int = 0,
}
  claim @sin_bin > 0s
  claim @last_number >= 0 and every entry in @entries { 1 <= entry.number <= @last_number }
  claim every i in 0..@entries.size {
    every j in 0..i { @entries[j].number < @entries[i].number }
  }

  // Every conversion has an earlier try by the same team, which still stands.
  claim every kick in @entries {
    (kick.converts is not none)
      == (kick.event is :score(scoring) and scoring.method.kind is :conversion)
  }

  claim every kick in @entries {
    if kick.converts is some(number) and kick.event is :score(scoring) {
      number < kick.number and any entry in @entries {
        entry.number == number
          and entry.event is :score(touchdown)
          and touchdown.method.kind is :convertible
          and touchdown.side == scoring.side
      }
    }
  }

  // No other score, and no kick-off, comes between a try and its conversion.
  claim every kick in @entries {
    every touchdown in @entries {
      if kick.converts == touchdown.number { is_chance_open(@entries, touchdown, kick.number) }
    }
  }

  // No try is converted twice.
  claim every a in @entries {
    every b in @entries {
      if a.converts is not none and a.converts == b.converts { a.number == b.number }
    }
  }

  claim every a in @entries {
    every b in @entries {
      if a.number < b.number { a.typed_at <= b.typed_at }
    }
  }

  // No undo or amendment leaves an entry that the cards before it would have ruled out.
  claim every entry in @entries { obeys_cards(entry, @entries, @sin_bin) }

  // Only a K, an S or a G is late, and nothing happens before a whistle that was typed earlier.
  claim every entry in @entries {
    0s <= entry.happened_at <= entry.typed_at
      and (entry.happened_at == entry.typed_at
        or entry.event is :whistle(:kick_off | :stop | :restart))
  }

  claim every a in @entries {
    every b in @entries {
      if a.number < b.number and a.event is :whistle(_) { a.happened_at <= b.happened_at }
    }
  }

  // An entry's clock has the time that the whistles up to it give, whatever has been undone since.
  claim every entry in @entries {
    entry.clock.played.micros() == playing_time(@entries, entry.number, entry.happened_at)
  }

  claim every entry in @entries {
    (entry.clock.phase is :running) == is_in_play(@entries, entry.number)
  }

  claim every a in @entries {
    every b in @entries {
      if a.number < b.number { a.clock.played <= b.clock.played }
    }
  }

  // A K or a G never comes while the clock is running.
  claim every entry in @entries {
    if entry.event is :whistle(:kick_off | :restart) { not is_in_play(@entries, entry.number - 1) }
  }

  // Nothing comes before the first kick-off, and it's full time just while the match is over.
  claim every entry in @entries { entry.clock.phase is not :before_kick_off }
  claim every entry in @entries {
    (entry.clock.phase is :full_time) == is_over(@entries, entry.number)
  }

  // Reopened or not, nothing is played from a final whistle up to the next kick-off.
  claim every end in @entries {
    every entry in @entries {
      if end.event is :whistle(:full_time)
          and end.number <= entry.number
          and not is_blown_between(@entries, :kick_off, end.number, entry.number - 1) {
        entry.clock.played == end.clock.played
          and (entry.clock.phase is :full_time | :interval or entry.event is :whistle(:kick_off))
      }
    }
  }

  // An entry's half is the number of kick-offs so far, and it counts from the latest of them.
  claim every entry in @entries {
    entry.clock.half == @entries.count(other => is_kick_off_by(other, entry.number))
  }

  claim every entry in @entries {
    every start in @entries {
      if is_kick_off_by(start, entry.number) {
        start.clock.half < entry.clock.half
          or (start.clock.half == entry.clock.half
            and entry.clock.played_before_half == start.clock.played)
      }
    }
  }

// Whether no score or kick-off comes between a try and the entry with this number. A kick-off that
// went before the try was typed doesn't.
spec fn is_chance_open(entries: [Entry], touchdown: Entry, number: Int) -> Bool {
  every entry in entries {
    if touchdown.number < entry.number < number {
      entry.event is not :score(_)
        and (entry.event is not :whistle(:kick_off) or entry.happened_at < touchdown.typed_at)
    }
  }
}

// Whether the entry with this number could convert a try by this team.
spec fn has_try_waiting(entries: [Entry], side: Side, number: Int) -> Bool {
  any touchdown in entries {
    touchdown.number < number
      and touchdown.event is :score(scoring)
      and scoring.method.kind is :convertible
      and scoring.side == side
      and is_chance_open(entries, touchdown, number)
  }
}

// Whether this entry, if it's a conversion, has a try by its team to convert.
spec fn has_its_try(entry: Entry, entries: [Entry]) -> Bool {
  :score(kick) = entry.event else return true
  kick.method.kind is not :conversion or has_try_waiting(entries, kick.side, entry.number)
}

spec fn Event.names(self, player: Player) -> Bool {
  match self {
    :whistle(_) => false
    :score(scoring) => scoring.side == player.side and scoring.shirt == player.shirt
    :card(carded, _) => carded == player
  }
}

// Nothing follows a sending-off, only a red card comes during a sin bin, and a yellow card is a
// second one just when the player has an earlier one.
spec fn obeys_cards(entry: Entry, entries: [Entry], sin_bin: Duration) -> Bool {
  (every card in entries {
    if card.number < entry.number
        and card.event is :card(player, shown)
        and entry.event.names(player) {
      shown is :yellow
        and entry.event is not :card(_, :yellow)
        and (entry.event is :card(_, :red)
          or entry.clock.played.micros() >= sin_bin_end(entries, entry.number, card, sin_bin))
    }
  })
    and if entry.event is :card(player, :second_yellow) {
      any card in entries {
        card.number < entry.number and card.event == :card(player, :yellow)
      }
    }
}

spec fn is_kick_off_by(entry: Entry, number: Int) -> Bool {
  entry.event is :whistle(:kick_off) and entry.number <= number
}

// Whether this whistle comes after the entry numbered `from`, and no later than the one numbered
// `to`.
spec fn is_blown_between(entries: [Entry], whistle: Whistle, from: Int, to: Int) -> Bool {
  any entry in entries {
    entry.event == :whistle(whistle) and from < entry.number <= to
  }
}

// Whether the entries up to this number have a final whistle that no reopening has followed.
pub spec fn is_over(entries: [Entry], number: Int) -> Bool {
  any end in entries {
    end.event is :whistle(:full_time)
      and end.number <= number
      and not is_blown_between(entries, :reopen, end.number, number)
  }
}

// The microseconds of play up to a time, going by the entries up to this number: all the real time
// from each kick-off or restart to the next whistle. It doesn't read when a whistle was typed, so a
// late one counts as the plain key would have. Nor does it read the clocks, which are judged by it.
pub spec fn playing_time(entries: [Entry], number: Int, time: Duration) -> Int {
  claim 0 <= result
  claim if every entry in entries { entry.number > number } { result == 0 }
  claim if time >= 0s and every entry in entries { entry.happened_at >= 0s } {
    result <= time.micros()
  }

  last = entries.last() else return 0
  earlier = entries[..entries.size - 1]
  if last.event is not :whistle(_) or last.number > number or last.happened_at > time {
    return playing_time(earlier, number, time)
  }

  since = if last.event is :whistle(:kick_off | :restart) {
    time.micros() - last.happened_at.micros()
  } else {
    0
  }

  playing_time(earlier, number, last.happened_at) + since
}

// The microseconds of play by which a card is served, going by the entries up to this number. Only
// play after the card was typed counts. Like any sum of Durations, it's clamped at 2^60.
pub spec fn sin_bin_end(entries: [Entry], number: Int, card: Entry, sin_bin: Duration) -> Int {
  min(playing_time(entries, number, card.typed_at) + sin_bin.micros(), 1 << 60)
}

// Whether a time is no earlier than any whistle up to the entry with this number.
spec fn follows_whistles(entries: [Entry], number: Int, time: Duration) -> Bool {
  time >= 0s and every entry in entries {
    if entry.number <= number and entry.event is :whistle(_) { entry.happened_at <= time }
  }
}

// Whether the latest whistle, up to the entry with this number, was a kick-off or a restart.
spec fn is_in_play(entries: [Entry], number: Int) -> Bool {
  last = entries.last() else return false
  if last.event is :whistle(whistle) and last.number <= number {
    return whistle is :kick_off | :restart
  }

  is_in_play(entries[..entries.size - 1], number)
}

pub fn Scoresheet.new(sin_bin: Duration) -> Scoresheet {
  require sin_bin > 0s

  Scoresheet { sin_bin }
}

fn Event.is_try_for(self, side: Side) -> Bool {
  self is :score(scoring) and scoring.method.kind is :convertible and scoring.side == side
}

pub fn Event.sends_off(self, player: Player) -> Bool {
  self is :card(carded, :second_yellow | :red) and carded == player
}

fn Event.points_for(self, side: Side) -> u32 {
  if self is :score(scoring) and scoring.side == side { scoring.method.points } else { 0 }
}

pub fn Scoresheet.entry(self, number: Int) -> Entry? {
  @entries.first_where(entry => entry.number == number)
}

// The score from the standing entries up to this number. It's never stored, so it can't go stale.
pub fn Scoresheet.score_through(self, number: Int) -> Score {
  Score { home: @points_through(number, :home), away: @points_through(number, :away) }
}

fn Scoresheet.points_through(self, number: Int, side: Side) -> Int {
  @entries.sum(entry => if entry.number <= number { Int(entry.event.points_for(side)) } else { 0 })
}

// The clock at a time that's no earlier than the latest whistle.
pub fn Scoresheet.clock_at(self, time: Duration) -> MatchClock {
  claim if follows_whistles(@entries, @last_number, time) {
    result.played.micros() == playing_time(@entries, @last_number, time)
  }

  claim (result.phase is :running) == is_in_play(@entries, @last_number)

  entry = @entries.last() else return MatchClock {}
  proof latest_entry_has_clock(self, entry, @last_number, time)
  entry.clock_at(time)
}

// The clock at another time, if no whistle comes between this entry and then.
pub fn Entry.clock_at(self, time: Duration) -> MatchClock {
  @clock.after_waiting(time - @happened_at)
}

// The clock as it first reached this playing time, going by the entries up to this number. The time
// has to be after a kick-off.
pub fn Scoresheet.clock_when_played(self, number: Int, played: Duration) -> MatchClock {
  claim result.played == played

  // A time that ends on a whistle belongs to the play before the whistle.
  claim every time: Duration {
    if playing_time(@entries, number, time) >= played.micros() { result.phase is :running }
  }

  entry = @entries.last_where(entry => entry.number <= number and entry.clock.played < played)
    else panic("play has begun")
  prove every time: Duration {
    if playing_time(@entries, number, time) >= played.micros() { entry.clock.phase is :running }
  } by {
    reached_in_play(self, entry, number, played, time)
  }

  MatchClock { ..entry.clock, played }
}

// Scores are accepted at half-time and full time, which is when the scorer can check with the
// referee. `ago` is how long before now a K, an S or a G should have been typed.
pub fn Scoresheet.record(edit self, event: Event, now: Duration, ago: Duration = 0s) -> Entry {
  require ago == 0s or (ago > 0s and event is :whistle(:kick_off | :stop | :restart))
  proved require now >= 0s and every entry in @entries { entry.typed_at <= now }
  claim if fails { identical(self, old self) }
  claim if succeeds {
    @entries == old @entries + [result] and result.number == old @last_number + 1
  }

  claim if succeeds { result.typed_at == now and result.happened_at == now - ago }

  // No whistle, late or not, changes the score.
  claim if event is :whistle(_) {
    @score_through(@last_number) == (old self).score_through(@last_number)
  }

  // A late whistle is accepted just when the plain key would be, unless it goes back past the
  // start, another whistle or an entry's clock.
  claim if ago > 0s and event is :whistle(whistle) {
    succeeds
      == ((old self).clock_at(now).after_whistle(whistle) is not none
        and follows_whistles(old @entries, old @last_number, now - ago)
        and every entry in old @entries {
          entry.clock.played.micros() <= playing_time(old @entries, old @last_number, now - ago)
        })
  }

  // A score or a card is never in the way of a late K or G.
  claim if fails Refusal.behind_entry(_) { event is :whistle(:stop) }

  // What's recorded is what was typed, except that the sheet decides which yellow card it is, and
  // whether an H reopens the match.
  claim if succeeds {
    if event is :card(player, :yellow | :second_yellow) {
      result.event is :card(carded, :yellow | :second_yellow) and carded == player
    } else if event is :whistle(:end_half) and is_over(old @entries, old @last_number) {
      result.event is :whistle(:reopen)
    } else {
      result.event == event
    }
  }

  claim if succeeds and event is :card(player, :yellow) {
    (result.event is :card(_, :second_yellow))
      == any entry in old @entries { entry.event == :card(player, :yellow) }
  }

  // Once the match has begun, a player who has had no card can always score, and can always convert
  // the team's try until a score or a kick-off comes between.
  claim if event is :score(scoring)
      and not (old @entries).is_empty()
      and (scoring.method.kind is not :conversion
        or has_try_waiting(old @entries, scoring.side, old @last_number + 1))
      and not any entry in old @entries {
        entry.event is :card(player, _)
          and player.side == scoring.side
          and scoring.shirt == player.shirt
      } {
    succeeds
  }

  // Whatever has been typed, the match can go on without an undo. H leads to the break after the
  // latest half, and K from there to the next.
  claim if (old @entries).last() is some(latest) {
    if latest.clock.phase is :interval {
      if event is :whistle(:kick_off) and ago == 0s { succeeds }
    } else if event is :whistle(:end_half) {
      succeeds and result.clock.phase is :interval and result.clock.half == latest.clock.half
    }
  }

  // Nobody scores while sent off, or until a whole sin bin has been played since the card was
  // typed.
  claim if succeeds and event is :score(scoring) and scoring.shirt is some(shirt) {
    every entry in old @entries {
      if entry.event is :card(player, card) and player == (Player { side: scoring.side, shirt }) {
        card is :yellow
          and result.clock.played.micros()
            >= sin_bin_end(old @entries, old @last_number, entry, @sin_bin)
      }
    }
  }

  proof cards_are_timed(self, @entries.size, @last_number)
  proof cards_are_timed(self, @entries.size, @last_number + 1)

  happened_at = now - ago
  var recorded = event, clock = @clock_at(happened_at), converts: Int? = none
  match event {
    :whistle(typed) => {
      whistle = if typed is :end_half and clock.phase is :full_time { :reopen } else { typed }
      clock = clock.after_whistle(whistle) else fail Refusal.out_of_turn(clock.phase)
      if ago > 0s { @check_reaches_back(happened_at, clock) }
      recorded = :whistle(whistle)
    }
    :score(_) | :card(_, _) => {
      if clock.phase is :before_kick_off { fail Refusal.out_of_turn(clock.phase) }
      converts = try_converted_by(event, @entries)
      recorded = @allowed_by_cards(event, clock, @entries)
    }
  }

  entry = Entry {
    number: @last_number + 1,
    typed_at: now,
    happened_at,
    clock,
    event: recorded,
    converts,
  }

  proof same_entries(@entries, @last_number, entry.number, happened_at)
  prove every other in @entries { other.clock.played <= clock.played }

  @last_number = entry.number
  @entries.push(entry)
  entry
}

// Fails unless a whistle can be put at this earlier time, with this clock.
fn Scoresheet.check_reaches_back(self, time: Duration, clock: MatchClock) {
  if time < 0s { fail Refusal.before_start }
  if @entries.last_where(entry => entry.event is :whistle(_)) is some(whistle)
      and time < whistle.happened_at {
    fail Refusal.before_whistle(whistle.number)
  }

  // That entry has to keep its clock, and no later update may have an earlier one.
  if @entries.last() is some(latest) and clock.played < latest.clock.played {
    fail Refusal.behind_entry(latest.number)
  }
}

// The playing time at which a yellow card has been served, going by the entries up to this number.
pub fn Scoresheet.return_time(self, number: Int, card: Entry) -> Duration {
  claim if @entries.has(card) and card.number <= number {
    result.micros() == sin_bin_end(@entries, number, card, @sin_bin)
  }

  count = @entries.partition_point(entry => entry.number <= number)
  proof cards_are_timed(self, count, number)
  played_when_typed(card, @entries[..count]) + @sin_bin
}

// This is more than the card's own clock if a late K or G shows that play had already resumed.
fn played_when_typed(card: Entry, entries: [Entry]) -> Duration {
  latest = entries.last_where(entry => entry.goes_back_past(card)) else card
  latest.clock_at(card.typed_at).played
}

// Whether this is a late whistle that was typed after the other entry, but went before it.
fn Entry.goes_back_past(self, other: Entry) -> Bool {
  @number > other.number and @happened_at < other.typed_at
}

// The event as it's recorded after some entries, of which only the cards matter, and the whistles
// that go back past one.
fn Scoresheet.allowed_by_cards(self, event: Event, clock: MatchClock, earlier: [Entry]) -> Event {
  if event is :card(player, card) {
    return :card(player, @card_to_show(player, card, clock, earlier))
  }

  if event is :score(scoring) and scoring.shirt is some(shirt) {
    @check_on_field(Player { side: scoring.side, shirt }, clock, earlier)
  }

  event
}

fn check_not_sent_off(player: Player, earlier: [Entry]) {
  if earlier.any(entry => entry.event.sends_off(player)) { fail Refusal.sent_off(player) }
}

fn Scoresheet.check_on_field(self, player: Player, clock: MatchClock, earlier: [Entry]) {
  claim succeeds == every entry in earlier {
    if entry.event is :card(carded, card) and carded == player {
      card is :yellow and clock.played >= played_when_typed(entry, earlier) + @sin_bin
    }
  }

  check_not_sent_off(player, earlier)
  for entry in earlier {
    if entry.event == :card(player, :yellow) {
      ends = played_when_typed(entry, earlier) + @sin_bin
      if clock.played < ends { fail Refusal.in_sin_bin(player, ends - clock.played) }
    }
  }
}

// A yellow card can be raised to a red while it's being served. Another yellow then is more likely
// to be the same card typed twice.
fn Scoresheet.card_to_show(
  self,
  player: Player,
  card: Card,
  clock: MatchClock,
  earlier: [Entry],
) -> Card {
  check_not_sent_off(player, earlier)
  if card is :red { return :red }
  @check_on_field(player, clock, earlier)
  if earlier.any(entry => entry.event == :card(player, :yellow)) { :second_yellow } else { :yellow }
}

// For a conversion, its try's number. The chance to convert a try ends with the next score,
// conversion attempt or kick-off, though not with a late K that went before the try was typed.
fn try_converted_by(event: Event, earlier: [Entry]) -> Int? {
  :score(kick) = event else return none
  if kick.method.kind is not :conversion { return none }
  index =
    earlier.find_last_where(entry => entry.event is :score(_)) else fail Refusal.no_try(kick.side)
  latest = earlier[index]
  has_kicked_off = earlier[index + 1..].any(entry => {
    entry.event is :whistle(:kick_off) and entry.happened_at >= latest.typed_at
  })

  if has_kicked_off or not latest.event.is_try_for(kick.side) { fail Refusal.no_try(kick.side) }
  latest.number
}
