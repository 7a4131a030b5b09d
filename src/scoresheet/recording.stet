// Adding an entry.
part of scoresheet

// Scores are accepted at half-time and full time, which is when the scorer can check with the
// referee. `ago` is how long before now a K, an S or a G should have been typed.
pub fn Scoresheet.record(edit self, event: Event, now: Duration, ago: Duration = 0s) -> Entry {
  require ago == 0s or (ago > 0s and event is :whistle(:kick_off | :stop | :restart))
  proved require now >= 0s and every entry in @entries { entry.typed_at <= now }
  claim if fails { identical(self, old self) }
  claim if succeeds {
    @entries == old @entries + [result] and result.number == old @last_number + 1
  }

  claim if succeeds { result.typed_at == now and result.happened_at == now - ago }

  // No whistle, late or not, changes the score.
  claim if event is :whistle(_) {
    @score_through(@last_number) == (old self).score_through(@last_number)
  }

  // A late whistle is accepted just when the plain key would be, unless it goes back past the
  // start, another whistle or an entry's clock.
  claim if ago > 0s and event is :whistle(whistle) {
    succeeds
      == ((old self).clock_at(now).after_whistle(whistle) is not none
        and follows_whistles(old @entries, old @last_number, now - ago)
        and every entry in old @entries {
          entry.clock.played.micros() <= playing_time(old @entries, old @last_number, now - ago)
        })
  }

  // A score or a card is never in the way of a late K or G.
  claim if fails Refusal.behind_entry(_) { event is :whistle(:stop) }

  // What's recorded is what was typed, except that the sheet decides which yellow card it is, and
  // whether an H reopens the match. The sheet's claim of `obeys_cards` says which card is right.
  claim if succeeds {
    if event is :card(player, :yellow | :second_yellow) {
      result.event is :card(carded, :yellow | :second_yellow) and carded == player
    } else if event is :whistle(:end_half) and is_over(old @entries, old @last_number) {
      result.event is :whistle(:reopen)
    } else {
      result.event == event
    }
  }

  // Once the match has begun, a player who has had no card can always score, and can always convert
  // the team's try until a score or a kick-off comes between.
  claim if event is :score(scoring)
      and not (old @entries).is_empty()
      and (scoring.method.kind is not :conversion
        or has_try_waiting(old @entries, scoring.side, old @last_number + 1))
      and not any entry in old @entries {
        entry.event is :card(player, _)
          and player.side == scoring.side
          and scoring.shirt == player.shirt
      } {
    succeeds
  }

  // Whatever has been typed, the match can go on without an undo. H leads to the break after the
  // latest half, and K from there to the next.
  claim if (old @entries).last() is some(latest) {
    if latest.clock.phase is :interval {
      if event is :whistle(:kick_off) and ago == 0s { succeeds }
    } else if event is :whistle(:end_half) {
      succeeds and result.clock.phase is :interval and result.clock.half == latest.clock.half
    }
  }

  proof earlier_entries_are_enough(self, @entries.size, @last_number)
  proof earlier_entries_are_enough(self, @entries.size, @last_number + 1)

  happened_at = now - ago
  var recorded = event, clock = @clock_at(happened_at), converts: Int? = none
  match event {
    :whistle(typed) => {
      whistle = if typed is :end_half and clock.phase is :full_time { :reopen } else { typed }
      clock = clock.after_whistle(whistle) else fail Refusal.out_of_turn(clock.phase)
      if ago > 0s { @check_reaches_back(happened_at, clock) }
      recorded = :whistle(whistle)
    }
    :score(_) | :card(_, _) => {
      if clock.phase is :before_kick_off { fail Refusal.out_of_turn(clock.phase) }
      converts = try_converted_by(event, @entries)
      recorded = @allowed_by_cards(event, clock, @entries)
    }
  }

  entry = Entry {
    number: @last_number + 1,
    typed_at: now,
    happened_at,
    clock,
    event: recorded,
    converts,
  }

  proof same_entries(@entries, @last_number, entry.number, happened_at)
  prove every other in @entries { other.clock.played <= clock.played }

  @last_number = entry.number
  @entries.push(entry)
  entry
}

// Fails unless a whistle can be put at this earlier time, with this clock.
fn Scoresheet.check_reaches_back(self, time: Duration, clock: MatchClock) {
  if time < 0s { fail Refusal.before_start }
  if @entries.last_where(entry => entry.event is :whistle(_)) is some(whistle)
      and time < whistle.happened_at {
    fail Refusal.before_whistle(whistle.number)
  }

  // That entry has to keep its clock, and no later update may have an earlier one.
  if @entries.last() is some(latest) and clock.played < latest.clock.played {
    fail Refusal.behind_entry(latest.number)
  }
}
