// The entries that still stand, and the rules of rugby that say what may be added to them.
// A time such as `now` is real time since the program started.
part scoresheet/playing_time, scoresheet/cards, scoresheet/conversions
part scoresheet/undoing, scoresheet/amending
part proofs/amending, proofs/playing_time, proofs/sin_bins

import ./clock { MatchClock, Phase, Whistle }
import ./setup { Method, Side }

// There's no shirt number if the scorer didn't see one, or for a penalty try.
pub data Scoring { side: Side, shirt: u32?, method: Method }

pub data Player { side: Side, shirt: u32 }

// Only a first yellow card is temporary.
pub type Card = yellow | second_yellow | red

pub type Event = whistle(Whistle) | score(Scoring) | card(Player, Card)

pub data Entry {
  number: Int,
  typed_at: Duration,
  happened_at: Duration,  // earlier than `typed_at` only for a late K, S or G
  clock: MatchClock,      // just after the event, going by the entries up to this one
  event: Event,
  converts: Int?,  // for a conversion, its try's number
}

pub data Score { home: Int, away: Int }

pub type Refusal =
  | out_of_turn(Phase)
  | before_start
  | before_whistle(Int)
  | behind_entry(Int)  // A late S would set the clock back past this score or card.
  | no_try(Side)
  | in_sin_bin(Player, time_left: Duration)
  | sent_off(Player)
  | no_such_entry(Int)
  | not_latest(Int)
  | has_second_yellow(Int)
  | clock_entry(Int)
  | refused_then(Refusal)  // An amendment's own keys would have been refused.
  | later_refused(Int, Refusal)
  | later_yellow_changes(Int)

// A number is never used again, even after its entry is undone.
pub type Scoresheet {
  pub readonly sin_bin: Duration,
  pub readonly entries: List<Entry> = [],
  pub readonly last_number: Int = 0,
}
  claim @sin_bin > 0s
  claim @last_number >= 0 and every entry in @entries { 1 <= entry.number <= @last_number }
  claim every i in 0..@entries.size {
    every j in 0..i { @entries[j].number < @entries[i].number }
  }

  // Every conversion has an earlier try by the same team, which still stands.
  claim every kick in @entries {
    (kick.converts is not none)
      == (kick.event is :score(scoring) and scoring.method.kind is :conversion)
  }

  claim every kick in @entries {
    if kick.converts is some(number) and kick.event is :score(scoring) {
      number < kick.number and any entry in @entries {
        entry.number == number
          and entry.event is :score(touchdown)
          and touchdown.method.kind is :convertible
          and touchdown.side == scoring.side
      }
    }
  }

  // No other score, and no kick-off, comes between a try and its conversion.
  claim every kick in @entries {
    every touchdown in @entries {
      if kick.converts == touchdown.number { is_chance_open(@entries, touchdown, kick.number) }
    }
  }

  // No try is converted twice.
  claim every a in @entries {
    every b in @entries {
      if a.converts is not none and a.converts == b.converts { a.number == b.number }
    }
  }

  claim every a in @entries {
    every b in @entries {
      if a.number < b.number { a.typed_at <= b.typed_at }
    }
  }

  // No undo or amendment leaves an entry that the cards before it would have ruled out.
  claim every entry in @entries { obeys_cards(entry, @entries, @sin_bin) }

  // Only a K, an S or a G is late, and nothing happens before a whistle that was typed earlier.
  claim every entry in @entries {
    0s <= entry.happened_at <= entry.typed_at
      and (entry.happened_at == entry.typed_at
        or entry.event is :whistle(:kick_off | :stop | :restart))
  }

  claim every a in @entries {
    every b in @entries {
      if a.number < b.number and a.event is :whistle(_) { a.happened_at <= b.happened_at }
    }
  }

  // An entry's clock has the time that the whistles up to it give, whatever has been undone since.
  claim every entry in @entries {
    entry.clock.played.micros() == playing_time(@entries, entry.number, entry.happened_at)
  }

  claim every entry in @entries {
    (entry.clock.phase is :running) == is_in_play(@entries, entry.number)
  }

  claim every a in @entries {
    every b in @entries {
      if a.number < b.number { a.clock.played <= b.clock.played }
    }
  }

  // A K or a G never comes while the clock is running.
  claim every entry in @entries {
    if entry.event is :whistle(:kick_off | :restart) { not is_in_play(@entries, entry.number - 1) }
  }

  // Nothing comes before the first kick-off, and it's full time just while the match is over.
  claim every entry in @entries { entry.clock.phase is not :before_kick_off }
  claim every entry in @entries {
    (entry.clock.phase is :full_time) == is_over(@entries, entry.number)
  }

  // Reopened or not, nothing is played from a final whistle up to the next kick-off.
  claim every end in @entries {
    every entry in @entries {
      if end.event is :whistle(:full_time)
          and end.number <= entry.number
          and not is_blown_between(@entries, :kick_off, end.number, entry.number - 1) {
        entry.clock.played == end.clock.played
          and (entry.clock.phase is :full_time | :interval or entry.event is :whistle(:kick_off))
      }
    }
  }

  // An entry's half is the number of kick-offs so far, and it counts from the latest of them.
  claim every entry in @entries {
    entry.clock.half == @entries.count(other => is_kick_off_by(other, entry.number))
  }

  claim every entry in @entries {
    every start in @entries {
      if is_kick_off_by(start, entry.number) {
        start.clock.half < entry.clock.half
          or (start.clock.half == entry.clock.half
            and entry.clock.played_before_half == start.clock.played)
      }
    }
  }

pub fn Scoresheet.new(sin_bin: Duration) -> Scoresheet {
  require sin_bin > 0s

  Scoresheet { sin_bin }
}

fn Event.points_for(self, side: Side) -> u32 {
  if self is :score(scoring) and scoring.side == side { scoring.method.points } else { 0 }
}

pub fn Scoresheet.entry(self, number: Int) -> Entry? {
  @entries.first_where(entry => entry.number == number)
}

// The score from the standing entries up to this number. It's never stored, so it can't go stale.
pub fn Scoresheet.score_through(self, number: Int) -> Score {
  Score { home: @points_through(number, :home), away: @points_through(number, :away) }
}

fn Scoresheet.points_through(self, number: Int, side: Side) -> Int {
  @entries.sum(entry => if entry.number <= number { Int(entry.event.points_for(side)) } else { 0 })
}

// Scores are accepted at half-time and full time, which is when the scorer can check with the
// referee. `ago` is how long before now a K, an S or a G should have been typed.
pub fn Scoresheet.record(edit self, event: Event, now: Duration, ago: Duration = 0s) -> Entry {
  require ago == 0s or (ago > 0s and event is :whistle(:kick_off | :stop | :restart))
  proved require now >= 0s and every entry in @entries { entry.typed_at <= now }
  claim if fails { identical(self, old self) }
  claim if succeeds {
    @entries == old @entries + [result] and result.number == old @last_number + 1
  }

  claim if succeeds { result.typed_at == now and result.happened_at == now - ago }

  // No whistle, late or not, changes the score.
  claim if event is :whistle(_) {
    @score_through(@last_number) == (old self).score_through(@last_number)
  }

  // A late whistle is accepted just when the plain key would be, unless it goes back past the
  // start, another whistle or an entry's clock.
  claim if ago > 0s and event is :whistle(whistle) {
    succeeds
      == ((old self).clock_at(now).after_whistle(whistle) is not none
        and follows_whistles(old @entries, old @last_number, now - ago)
        and every entry in old @entries {
          entry.clock.played.micros() <= playing_time(old @entries, old @last_number, now - ago)
        })
  }

  // A score or a card is never in the way of a late K or G.
  claim if fails Refusal.behind_entry(_) { event is :whistle(:stop) }

  // What's recorded is what was typed, except that the sheet decides which yellow card it is, and
  // whether an H reopens the match.
  claim if succeeds {
    if event is :card(player, :yellow | :second_yellow) {
      result.event is :card(carded, :yellow | :second_yellow) and carded == player
    } else if event is :whistle(:end_half) and is_over(old @entries, old @last_number) {
      result.event is :whistle(:reopen)
    } else {
      result.event == event
    }
  }

  claim if succeeds and event is :card(player, :yellow) {
    (result.event is :card(_, :second_yellow))
      == any entry in old @entries { entry.event == :card(player, :yellow) }
  }

  // Once the match has begun, a player who has had no card can always score, and can always convert
  // the team's try until a score or a kick-off comes between.
  claim if event is :score(scoring)
      and not (old @entries).is_empty()
      and (scoring.method.kind is not :conversion
        or has_try_waiting(old @entries, scoring.side, old @last_number + 1))
      and not any entry in old @entries {
        entry.event is :card(player, _)
          and player.side == scoring.side
          and scoring.shirt == player.shirt
      } {
    succeeds
  }

  // Whatever has been typed, the match can go on without an undo. H leads to the break after the
  // latest half, and K from there to the next.
  claim if (old @entries).last() is some(latest) {
    if latest.clock.phase is :interval {
      if event is :whistle(:kick_off) and ago == 0s { succeeds }
    } else if event is :whistle(:end_half) {
      succeeds and result.clock.phase is :interval and result.clock.half == latest.clock.half
    }
  }

  // Nobody scores while sent off, or until a whole sin bin has been played since the card was
  // typed.
  claim if succeeds and event is :score(scoring) and scoring.shirt is some(shirt) {
    every entry in old @entries {
      if entry.event is :card(player, card) and player == (Player { side: scoring.side, shirt }) {
        card is :yellow
          and result.clock.played.micros()
            >= sin_bin_end(old @entries, old @last_number, entry, @sin_bin)
      }
    }
  }

  proof cards_are_timed(self, @entries.size, @last_number)
  proof cards_are_timed(self, @entries.size, @last_number + 1)

  happened_at = now - ago
  var recorded = event, clock = @clock_at(happened_at), converts: Int? = none
  match event {
    :whistle(typed) => {
      whistle = if typed is :end_half and clock.phase is :full_time { :reopen } else { typed }
      clock = clock.after_whistle(whistle) else fail Refusal.out_of_turn(clock.phase)
      if ago > 0s { @check_reaches_back(happened_at, clock) }
      recorded = :whistle(whistle)
    }
    :score(_) | :card(_, _) => {
      if clock.phase is :before_kick_off { fail Refusal.out_of_turn(clock.phase) }
      converts = try_converted_by(event, @entries)
      recorded = @allowed_by_cards(event, clock, @entries)
    }
  }

  entry = Entry {
    number: @last_number + 1,
    typed_at: now,
    happened_at,
    clock,
    event: recorded,
    converts,
  }

  proof same_entries(@entries, @last_number, entry.number, happened_at)
  prove every other in @entries { other.clock.played <= clock.played }

  @last_number = entry.number
  @entries.push(entry)
  entry
}

// Fails unless a whistle can be put at this earlier time, with this clock.
fn Scoresheet.check_reaches_back(self, time: Duration, clock: MatchClock) {
  if time < 0s { fail Refusal.before_start }
  if @entries.last_where(entry => entry.event is :whistle(_)) is some(whistle)
      and time < whistle.happened_at {
    fail Refusal.before_whistle(whistle.number)
  }

  // That entry has to keep its clock, and no later update may have an earlier one.
  if @entries.last() is some(latest) and clock.played < latest.clock.played {
    fail Refusal.behind_entry(latest.number)
  }
}
