// Decides what followers are told, and when. The feed runs a fixed time behind the scorer, and so
// anything that's undone within that time leaves no trace.
part proofs/returns

import ./clock { MatchClock }
import ./scoresheet {
  Change, Entry, Event, Player, Score, Scoresheet, is_over, latest_entry_has_clock,
  next_entry_has_clock, next_entry_keeps_sin_bins, playing_time, playing_time_grows, says_the_same,
  sin_bin_end, undo_keeps_playing_time,
}
import ./setup { Side }

pub type News =
  | happened(Entry)
  | withdrawn(List<Entry>)
  | amended(List<Change>)
  | returned(SinBin)
  // An undo or an amendment has made it true, and play has moved on.
  | returned_earlier(SinBin, MatchClock)
  | return_withdrawn(SinBin)  // An undo or a late S has set the clock back to before the return.

// `card` is the yellow card's entry number, and `ends` is a playing time.
pub data SinBin { card: Int, player: Player, ends: Duration }

// `score_before` is the score that followers had until this update.
pub data Update { clock: MatchClock, news: News, score_before: Score, score: Score }

// The entries up to the number `published` have been published, and the rest are waiting.
pub type Feed {
  pub readonly sheet: Scoresheet,
  pub readonly hold: Duration,
  pub readonly now: Duration = 0s,
  published: Int = 0,
  announced_returns: List<SinBin> = [],
  set_back_by: Int? = none,  // the number of the latest late S to set the feed's clock back
}
  claim 0 <= @published <= @sheet.last_number
  claim @now >= 0s and every entry in @sheet.entries { entry.typed_at <= @now }

  // Nothing that's published is still within its wait.
  claim @hold >= 0s and every entry in @sheet.entries {
    if entry.number <= @published { entry.typed_at <= @now - @hold }
  }

  // Followers never believe in a return from a card that has been undone or amended.
  claim every sin_bin in @announced_returns {
    any entry in @sheet.entries {
      entry.number <= @published and is_sin_bin_of(sin_bin, entry, @sheet, @published)
    }
  }

// The microseconds of play by which a card is served, going by the published whistles alone.
spec fn Feed.served_by(self, card: Entry) -> Int {
  sin_bin_end(@sheet.entries, @published, card, @sheet.sin_bin)
}

spec fn is_sin_bin_of(sin_bin: SinBin, card: Entry, sheet: Scoresheet, published: Int) -> Bool {
  card.number == sin_bin.card
    and card.event == :card(sin_bin.player, :yellow)
    and sin_bin.ends.micros() == sin_bin_end(sheet.entries, published, card, sheet.sin_bin)
}

// The return that an update announces, and the clock that it gives for it.
spec fn return_in(update: Update) -> (SinBin, MatchClock)? {
  match update.news {
    :returned(sin_bin) => (sin_bin, update.clock)
    :returned_earlier(sin_bin, clock) => (sin_bin, clock)
    :happened(_) | :withdrawn(_) | :amended(_) | :return_withdrawn(_) => none
  }
}

spec fn is_sending_off(entry: Entry, player: Player) -> Bool {
  entry.event == :card(player, :red) or entry.event == :card(player, :second_yellow)
}

// Whether a correction tells followers that a return no longer stands. It takes back the return or
// its card, changes the card, or sends the player off within the sin bin.
spec fn Update.covers(self, sin_bin: SinBin) -> Bool {
  match @news {
    :return_withdrawn(early) => early.card == sin_bin.card
    :withdrawn(entries) => any entry in entries { entry.number == sin_bin.card }
    :amended(changes) => any change in changes { change_covers(change, sin_bin) }
    :happened(_) | :returned(_) | :returned_earlier(_, _) => false
  }
}

spec fn change_covers(change: Change, sin_bin: SinBin) -> Bool {
  change.original.number == sin_bin.card
    or (change.amended is some(entry)
      and is_sending_off(entry, sin_bin.player)
      and entry.clock.played < sin_bin.ends)
}

// Whether the feed has forgotten just those of the earlier returns that this update covers. Only a
// return that's forgotten can be announced again.
spec fn Feed.forgets_just_covered(self, earlier: [SinBin], update: Update?) -> Bool {
  every sin_bin in earlier {
    (any kept in @announced_returns { kept.card == sin_bin.card })
      != (update is some(told) and told.covers(sin_bin))
  }
}

// The real time that the feed has got to: the moment whose wait is just over, or when the next
// entry was typed if that's earlier.
spec fn Feed.horizon(self) -> Duration {
  next = @sheet.entries.first_where(entry => entry.number > @published) else return @now - @hold
  min(next.typed_at, @now - @hold)
}

// Whether this much had been played by then, going by the published whistles alone.
spec fn Feed.has_reached(self, played: Duration) -> Bool {
  played.micros() <= playing_time(@sheet.entries, @published, @horizon())
}

spec fn Feed.is_next(self, entry: Entry) -> Bool {
  entry.number > @published
    and every other in @sheet.entries { not (@published < other.number < entry.number) }
}

spec fn Feed.is_late_stop_next(self, entry: Entry) -> Bool {
  @is_next(entry) and entry.event is :whistle(:stop) and entry.happened_at < entry.typed_at
}

// Whether this is a late S that's the next entry to be published, and makes a return early.
spec fn Feed.will_take_back(self, stop: Entry, sin_bin: SinBin) -> Bool {
  @is_late_stop_next(stop) and stop.clock.played < sin_bin.ends
}

// Whether this is a published yellow card with no return yet, and no published sending-off within
// it.
spec fn Feed.owes_return(self, card: Entry) -> Bool {
  card.number <= @published
    and card.event is :card(player, :yellow)
    and not (any sin_bin in @announced_returns { sin_bin.card == card.number })
    and not any other in @sheet.entries {
      other.number <= @published
        and is_sending_off(other, player)
        and other.clock.played.micros() < @served_by(card)
    }
}

// Followers have every entry that has had its wait, and just the returns that have happened.
pub spec fn Feed.is_up_to_date(self) -> Bool {
  (every entry in @sheet.entries {
    if entry.typed_at <= @now - @hold { entry.number <= @published }
  })
    and (every sin_bin in @announced_returns { @has_reached(sin_bin.ends) })
    and every card in @sheet.entries {
      if @owes_return(card) {
        playing_time(@sheet.entries, @published, @horizon()) < @served_by(card)
      }
    }
}

// The points for one team in the entries that have been published and still stand.
spec fn Feed.published_points(self, side: Side) -> Int {
  @sheet.entries.sum(entry => {
    if entry.number <= @published and entry.event is :score(scoring) and scoring.side == side {
      Int(scoring.method.points)
    } else {
      0
    }
  })
}

spec fn Feed.adds_up_to(self, score: Score) -> Bool {
  score.home == @published_points(:home) and score.away == @published_points(:away)
}

// Whether a clock is no earlier than any entry that followers have, and so goes with their score.
// It says full time just when those entries say that the match is over.
spec fn Feed.is_current(self, clock: MatchClock) -> Bool {
  (clock.phase is :full_time) == is_over(@sheet.entries, @published)
    and every entry in @sheet.entries {
      if entry.number <= @published { entry.clock.played <= clock.played }
    }
}

pub fn Feed.new(sin_bin: Duration, hold: Duration) -> Feed {
  require hold >= 0s

  Feed { sheet: Scoresheet.new(sin_bin), hold }
}

pub fn Feed.advance_to(edit self, now: Duration) {
  require now >= @now
  claim @announced_returns == old @announced_returns

  @now = now
}

// Makes every entry due, without letting any time pass in the match.
pub fn Feed.stop_waiting(edit self) {
  claim @announced_returns == old @announced_returns

  @hold = 0s
}

pub fn Feed.record(edit self, event: Event, ago: Duration = 0s) -> Entry {
  claim @published == old @published and @announced_returns == old @announced_returns
  claim if succeeds { result.typed_at == @now and result.number > @published }
  claim Scoresheet.record(event: event, ago: ago) called and Scoresheet.record.calls.size == 1

  @sheet.record(event, @now, ago)
}

pub fn Feed.is_published(self, entry: Entry) -> Bool { entry.number <= @published }

// Returns the next update that's due. Call it until it returns none.
pub fn Feed.next_update(edit self) -> Update? {
  claim identical(@sheet, old @sheet)
  claim if result is some(update) {
    (old self).adds_up_to(update.score_before) and @adds_up_to(update.score)
  }

  claim if result is some(update) { @is_current(update.clock) }

  // An entry is published only once it has waited, and none is skipped or repeated.
  claim if result is some(update) and update.news is :happened(entry) {
    @sheet.entries.has(entry)
      and update.clock == entry.clock
      and entry.typed_at <= @now - @hold
      and old @published < entry.number == @published
      and every other in @sheet.entries { not (old @published < other.number < entry.number) }
  } else {
    @published == old @published
  }

  // No entry or return is kept waiting for longer than it has to be.
  claim if result is none { @is_up_to_date() }

  // A return is announced only for a yellow card that stands and has been served in playing time.
  // It has the clock at which the sin bin ended.
  claim if result is some(update) and return_in(update) is some((sin_bin, ended)) {
    @has_reached(sin_bin.ends)
      and ended.played == sin_bin.ends
      and ended.phase is :running
      and any entry in @sheet.entries {
        entry.number <= @published and is_sin_bin_of(sin_bin, entry, @sheet, @published)
      }
  }

  // No return gets ahead of an entry with an earlier clock, unless a late S that followers don't
  // have yet has set the clock back.
  claim if result is some(update) and return_in(update) is some((sin_bin, _)) {
    (any stop in @sheet.entries { @will_take_back(stop, sin_bin) })
      or every entry in @sheet.entries {
        if entry.number > @published { entry.clock.played >= sin_bin.ends }
      }
  }

  // Once followers know that a player is off for good, there's no return unless the sin bin had
  // ended first, and then only as a late entry.
  claim if result is some(update) and return_in(update) is some((sin_bin, _)) {
    every entry in @sheet.entries {
      if entry.number <= @published and is_sending_off(entry, sin_bin.player) {
        entry.clock.played >= sin_bin.ends and update.news is :returned_earlier(_, _)
      }
    }
  }

  // A return is taken back only if the match, as far as followers have it, hasn't got that far, or
  // for a late S that has had its wait. It then has that entry's clock.
  claim if result is some(update) and update.news is :return_withdrawn(sin_bin) {
    not @has_reached(sin_bin.ends) or any stop in @sheet.entries {
      @will_take_back(stop, sin_bin)
        and stop.typed_at <= @now - @hold
        and update.clock.played == stop.clock.played
    }
  }

  // An entry isn't published until every return that's later than its clock has been taken back.
  claim if result is some(update) and update.news is :happened(entry) {
    every sin_bin in @announced_returns { sin_bin.ends <= entry.clock.played }
  }

  // The announced returns are what followers were told, and none is told twice.
  claim @forgets_just_covered(old @announced_returns, result)
  claim match result?.news {
    some(:returned(sin_bin) | :returned_earlier(sin_bin, _)) => @announced_returns
        == old @announced_returns + [sin_bin]
      and every other in old @announced_returns { other.card != sin_bin.card }
    some(:return_withdrawn(sin_bin)) => (old @announced_returns).has(sin_bin)
      and @announced_returns == (old @announced_returns).filter(other => other != sin_bin)
    else => @announced_returns == old @announced_returns
  }

  score_before = @score()
  (clock, news) = try @take_next_news()
  Update { clock, news, score_before, score: @score() }
}

// Chooses what followers hear next, and notes that they have heard it.
fn Feed.take_next_news(edit self) -> (MatchClock, News)? {
  clock = @clock_for_followers()

  // What's untrue is put right first. If an undo or a late S has set the clock back, each return
  // that's now early is taken back. This also spares each of those corrections the slower search
  // below.
  if @withdraw_return_after(clock) is some(news) { return (clock, news) }

  // A return that's due comes before the next entry, since the sin bin ended before that was typed.
  if @next_return() is some(sin_bin) and sin_bin.ends <= clock.played {
    @announced_returns.push(sin_bin)
    return @news_of_return(sin_bin, clock)
  }

  entry = try @next_ready_entry()

  // Only a late S has an earlier clock than the feed's. It sets the clock back only now, so that it
  // holds up no return that came due while it waited. Its first correction is made here, and any
  // others above.
  if entry.clock.played < clock.played {
    // An S never ends or reopens the match, so its clock suits what followers have.
    prove is_over(@sheet.entries, entry.number) == is_over(@sheet.entries, @published)
    @set_back_by = entry.number
    if @withdraw_return_after(entry.clock) is some(news) { return (entry.clock, news) }
  }

  proof next_entry_keeps_sin_bins(@sheet, @published, entry)
  @published = entry.number
  (entry.clock, :happened(entry))
}

// Takes back a return that has been announced, and that this clock hasn't reached.
fn Feed.withdraw_return_after(edit self, clock: MatchClock) -> News? {
  early = try @announced_returns.first_where(sin_bin => sin_bin.ends > clock.played)
  @announced_returns.retain(other => other != early)
  :return_withdrawn(early)
}

// A return has the clock at which the sin bin ended. If followers already have an entry from then
// or later, their clock can't go back, so it has the present one instead.
fn Feed.news_of_return(self, sin_bin: SinBin, present: MatchClock) -> (MatchClock, News) {
  ended = @sheet.clock_when_played(@published, sin_bin.ends)
  has_play_moved_on =
    @sheet.entries.any(entry => @is_published(entry) and entry.clock.played >= sin_bin.ends)
  if has_play_moved_on { return (present, :returned_earlier(sin_bin, ended)) }
  (ended, :returned(sin_bin))
}

// Returns the correction, if followers had been told of anything that's removed.
pub fn Feed.undo(edit self, number: Int) -> Update? {
  claim @published == old @published
  claim if fails { identical(self, old self) }
  claim if succeeds {
    every entry in @sheet.entries { entry.number != number }
  }

  // A score that stands can always be undone, however old it is.
  claim every entry in old @sheet.entries {
    if entry.number == number and entry.event is :score(_) { succeeds }
  }

  // Nothing else is lost, except the conversion of an undone try.
  claim every entry in old @sheet.entries {
    @sheet.entries.has(entry) or entry.number == number or entry.converts == number
  }

  claim if succeeds { @forgets_just_covered(old @announced_returns, result) }

  claim if succeeds and result is some(update) {
    (old self).adds_up_to(update.score_before) and @adds_up_to(update.score)
  }

  claim if succeeds and result is some(update) { @is_current(update.clock) }

  // A published entry never disappears without a correction that names it.
  claim if succeeds {
    every entry in old @sheet.entries {
      if entry.number <= @published and not @sheet.entries.has(entry) {
        result is some(update) and update.news is :withdrawn(entries) and entries.has(entry)
      }
    }
  }

  // A correction names something, and only what followers saw and what no longer stands.
  claim if succeeds and result is some(update) {
    update.news is :withdrawn(entries)
      and not entries.is_empty()
      and every entry in entries { entry.number <= @published and not @sheet.entries.has(entry) }
  }

  score_before = @score()
  spec before = @sheet.entries
  removed = @sheet.undo(number)

  // The correction of a card covers its return too.
  @announced_returns.retain(sin_bin => sin_bin.card != number)
  seen = removed.filter(entry => entry.number <= @published)
  prove every card in before {
    if not seen.any(entry => entry.event is :whistle(_)) {
      playing_time(@sheet.entries, @published, card.typed_at)
        == playing_time(before, @published, card.typed_at)
    }
  } by {
    undo_keeps_playing_time(before, number, @published, card.typed_at)
  }

  if seen.is_empty() { return none }

  // If a late whistle went back past a card, its undo moves the sin bin to another playing time.
  if seen.any(entry => entry.event is :whistle(_)) {
    @announced_returns = @announced_returns.map(sin_bin => {
      card = @sheet.entry(sin_bin.card) else panic("an announced return's card still stands")
      SinBin { ..sin_bin, ends: @sheet.return_time(@published, card) }
    })
  }

  Update { clock: @clock_for_followers(), news: :withdrawn(seen), score_before, score: @score() }
}

// Returns the correction, if followers had been told of anything that changes.
pub fn Feed.amend(edit self, number: Int, event: Event) -> Update? {
  claim @published == old @published
  claim if fails { identical(self, old self) }
  claim Scoresheet.amend(number: number, event: event) called and Scoresheet.amend.calls.size == 1
  claim succeeds == (Scoresheet.amend returned _)

  claim if succeeds and result is some(update) {
    (old self).adds_up_to(update.score_before) and @adds_up_to(update.score)
  }

  claim if succeeds and result is some(update) { @is_current(update.clock) }

  // A published entry never changes or disappears without a correction that names it.
  claim if succeeds {
    every entry in old @sheet.entries {
      if entry.number <= @published and not says_the_same(entry, @sheet.entries) {
        result is some(update)
          and update.news is :amended(changes)
          and any change in changes { change.original == entry }
      }
    }
  }

  // A correction names something, and only what followers saw, with what it has become.
  claim if succeeds and result is some(update) {
    update.news is :amended(changes) and not changes.is_empty() and every change in changes {
      change.original.number <= @published
        and (old @sheet.entries).has(change.original)
        and change.is_true_of(@sheet.entries)
    }
  }

  claim if succeeds { @forgets_just_covered(old @announced_returns, result) }

  score_before = @score()
  spec before = self
  changes = @sheet.amend(number, event)
  seen = changes.filter(change => change.original.number <= @published)
  prove every change in seen {
    change.amended is not none or change.original.converts == number
  }

  proof amendment_keeps_returns(before, @sheet, seen)

  // The correction covers any return that it makes untrue.
  @announced_returns.retain(sin_bin => sin_bin.survives(seen))
  if seen.is_empty() { return none }
  Update { clock: @clock_for_followers(), news: :amended(seen), score_before, score: @score() }
}

fn SinBin.survives(self, changes: [Change]) -> Bool {
  not changes.any(change => change.amended is some(entry) and @is_ruled_out_by(entry))
}

// There's no return if the card is no longer this player's yellow, or a sending-off came first.
fn SinBin.is_ruled_out_by(self, entry: Entry) -> Bool {
  if entry.number == @card { return entry.event != :card(@player, :yellow) }
  entry.event.sends_off(@player) and entry.clock.played < @ends
}

fn Feed.score(self) -> Score {
  claim @adds_up_to(result)

  @sheet.score_through(@published)
}

// How far the feed has got. It doesn't pass an entry until that has been published, and a late
// whistle doesn't move it before its own line or corrections.
fn Feed.clock_for_followers(self) -> MatchClock {
  claim @has_reached(result.played) and @is_current(result)
  claim result.played.micros() == playing_time(@sheet.entries, @published, @horizon())
    or any stop in @sheet.entries {
      @is_late_stop_next(stop)
        and stop.typed_at <= @now - @hold
        and result.played == stop.clock.played
    }

  claim (any stop in @sheet.entries { @is_late_stop_next(stop) }) or every entry in @sheet.entries {
    if entry.number > @published { result.played <= entry.clock.played }
  }

  latest = @sheet.entries.last_where(entry => @is_published(entry)) else return MatchClock {}
  proof latest_entry_has_clock(@sheet, latest, @published, @horizon())
  prove every entry in @sheet.entries {
    if @is_next(entry) {
      entry.clock.played == latest.clock_at(entry.happened_at).played
        and (latest.clock.phase is not :running
          or entry.event is not :whistle(:kick_off | :restart))
    }
  } by {
    next_entry_has_clock(@sheet, latest, entry)
  }

  next = @next_ready_entry() else return latest.clock_at(@now - @hold)

  // While the corrections for a late S go out, the clock stays at its whistle. If it went on again
  // to when the S was typed, a return that had just been taken back would be due again, without
  // end.
  latest.clock_at(if @set_back_by == next.number { next.happened_at } else { next.typed_at })
}

// All sin bins are the same length, so the earliest card is the first to end.
fn Feed.next_return(self) -> SinBin? {
  claim if result is some(first) {
    any card in @sheet.entries {
      @owes_return(card) and is_sin_bin_of(first, card, @sheet, @published)
    }
  }

  claim every card in @sheet.entries {
    if @owes_return(card) {
      result is some(first) and first.ends.micros() <= @served_by(card)
    }
  }

  for entry in @sheet.entries {
    if @is_published(entry)
        and entry.event is :card(player, :yellow)
        and not @announced_returns.any(sin_bin => sin_bin.card == entry.number) {
      sin_bin = SinBin { card: entry.number, player, ends: @sheet.return_time(@published, entry) }
      if not @sheet.entries.any(other => @is_published(other) and sin_bin.is_ruled_out_by(other)) {
        prove every card in @sheet.entries {
          if card.number > entry.number { @served_by(entry) <= @served_by(card) }
        } by {
          playing_time_grows(@sheet.entries, @published, entry.typed_at, card.typed_at)
        }

        return sin_bin
      }
    }
  }

  none
}

fn Feed.next_ready_entry(self) -> Entry? {
  claim match result {
    some(next) => @sheet.entries.has(next) and @is_next(next) and next.typed_at <= @now - @hold
    none => every entry in @sheet.entries {
      entry.number <= @published or entry.typed_at > @now - @hold
    }
  }

  entry = try @sheet.entries.first_where(entry => not @is_published(entry))
  if entry.typed_at <= @now - @hold { entry } else { none }
}
