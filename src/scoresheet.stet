// The entries that still stand, and what's always true of them. The parts in scoresheet/ have the
// rules of rugby, and the three ways to change a sheet. A time such as `now` is real time since the
// program started.
part scoresheet/playing_time, scoresheet/cards, scoresheet/conversions
part scoresheet/recording, scoresheet/undoing, scoresheet/amending
part proofs/playing_time, proofs/sin_bins, proofs/undoing, proofs/amending

import ./clock { MatchClock, Phase, Whistle }
import ./setup { Method, Side }

// There's no shirt number if the scorer didn't see one, or for a penalty try.
pub data Scoring { side: Side, shirt: u32?, method: Method }

pub data Player { side: Side, shirt: u32 }

// Only a first yellow card is temporary.
pub type Card = yellow | second_yellow | red

pub type Event = whistle(Whistle) | score(Scoring) | card(Player, Card)

pub data Entry {
  number: Int,
  typed_at: Duration,
  happened_at: Duration,  // earlier than `typed_at` only for a late K, S or G
  clock: MatchClock,      // just after the event, going by the entries up to this one
  event: Event,
  converts: Int?,  // for a conversion, its try's number
}

pub data Score { home: Int, away: Int }

pub type Refusal =
  | out_of_turn(Phase)
  | before_start
  | before_whistle(Int)
  | behind_entry(Int)  // A late S would set the clock back past this score or card.
  | no_try(Side)
  | in_sin_bin(Player, time_left: Duration)
  | sent_off(Player)
  | no_such_entry(Int)
  | not_latest(Int)
  | has_second_yellow(Int)
  | clock_entry(Int)
  | refused_then(Refusal)  // An amendment's own keys would have been refused.
  | later_refused(Int, Refusal)
  | later_yellow_changes(Int)

// A number is never used again, even after its entry is undone.
pub type Scoresheet {
  pub readonly sin_bin: Duration,
  pub readonly entries: List<Entry> = [],
  pub readonly last_number: Int = 0,
}
  claim @sin_bin > 0s

  // The entries are in the order in which they were typed.
  claim @last_number >= 0 and every entry in @entries { 1 <= entry.number <= @last_number }
  claim is_in_order(@entries)

  claim every a in @entries {
    every b in @entries {
      if a.number < b.number { a.typed_at <= b.typed_at }
    }
  }

  // Every conversion has an earlier try by the same team, which still stands.
  claim every kick in @entries {
    (kick.converts is not none)
      == (kick.event is :score(scoring) and scoring.method.kind is :conversion)
  }

  claim every kick in @entries {
    if kick.converts is some(number) and kick.event is :score(scoring) {
      number < kick.number and any entry in @entries {
        entry.number == number
          and entry.event is :score(touchdown)
          and touchdown.method.kind is :convertible
          and touchdown.side == scoring.side
      }
    }
  }

  // No other score, and no kick-off, comes between a try and its conversion.
  claim every kick in @entries {
    every touchdown in @entries {
      if kick.converts == touchdown.number { is_chance_open(@entries, touchdown, kick.number) }
    }
  }

  // No try is converted twice.
  claim every a in @entries {
    every b in @entries {
      if a.converts is not none and a.converts == b.converts { a.number == b.number }
    }
  }

  // No entry is one that the cards before it rule out, whatever has been undone or amended.
  claim every entry in @entries { obeys_cards(entry, @entries, @sin_bin) }

  // Only a K, an S or a G is late, and nothing happens before a whistle that was typed earlier.
  claim every entry in @entries {
    0s <= entry.happened_at <= entry.typed_at
      and (entry.happened_at == entry.typed_at
        or entry.event is :whistle(:kick_off | :stop | :restart))
  }

  claim every a in @entries {
    every b in @entries {
      if a.number < b.number and a.event is :whistle(_) { a.happened_at <= b.happened_at }
    }
  }

  // An entry's clock has the time that the whistles up to it give, whatever has been undone since.
  claim every entry in @entries {
    entry.clock.played.micros() == playing_time(@entries, entry.number, entry.happened_at)
  }

  claim every entry in @entries {
    (entry.clock.phase is :running) == is_in_play(@entries, entry.number)
  }

  claim every a in @entries {
    every b in @entries {
      if a.number < b.number { a.clock.played <= b.clock.played }
    }
  }

  // A K or a G never comes while the clock is running.
  claim every entry in @entries {
    if entry.event is :whistle(:kick_off | :restart) { not is_in_play(@entries, entry.number - 1) }
  }

  // Nothing comes before the first kick-off, and it's full time just while the match is over.
  claim every entry in @entries { entry.clock.phase is not :before_kick_off }
  claim every entry in @entries {
    (entry.clock.phase is :full_time) == is_over(@entries, entry.number)
  }

  // Reopened or not, nothing is played from a final whistle up to the next kick-off.
  claim every end in @entries {
    every entry in @entries {
      if end.event is :whistle(:full_time)
          and end.number <= entry.number
          and not is_blown_between(@entries, :kick_off, end.number, entry.number - 1) {
        entry.clock.played == end.clock.played
          and (entry.clock.phase is :full_time | :interval or entry.event is :whistle(:kick_off))
      }
    }
  }

  // An entry's half is the number of kick-offs so far, and it counts from the latest of them.
  claim every entry in @entries {
    entry.clock.half == @entries.count(other => is_kick_off_by(other, entry.number))
  }

  claim every entry in @entries {
    every start in @entries {
      if is_kick_off_by(start, entry.number) {
        start.clock.half < entry.clock.half
          or (start.clock.half == entry.clock.half
            and entry.clock.played_before_half == start.clock.played)
      }
    }
  }

spec fn is_in_order(entries: [Entry]) -> Bool {
  every i in 0..entries.size {
    every j in 0..i { entries[j].number < entries[i].number }
  }
}

pub spec fn has_same_place(a: Entry, b: Entry) -> Bool {
  a.number == b.number
    and a.typed_at == b.typed_at
    and a.happened_at == b.happened_at
    and a.clock == b.clock
}

pub fn Scoresheet.new(sin_bin: Duration) -> Scoresheet {
  require sin_bin > 0s

  Scoresheet { sin_bin }
}

pub fn Scoresheet.entry(self, number: Int) -> Entry? {
  @entries.first_where(entry => entry.number == number)
}

// The score from the standing entries up to this number. It's never stored, so it can't go stale.
pub fn Scoresheet.score_through(self, number: Int) -> Score {
  Score { home: @points_through(number, :home), away: @points_through(number, :away) }
}

fn Scoresheet.points_through(self, number: Int, side: Side) -> Int {
  @entries.sum(entry => if entry.number <= number { Int(entry.event.points_for(side)) } else { 0 })
}

fn Event.points_for(self, side: Side) -> u32 {
  if self is :score(scoring) and scoring.side == side { scoring.method.points } else { 0 }
}
