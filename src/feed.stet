// Decides what followers are told, and when. The feed runs a fixed time behind the scorer, and so
// anything that's undone within that time leaves no trace.
import ./clock { MatchClock }
import ./scoresheet { Entry, Event, Score, Scoresheet }
import ./setup { Side }

pub type News = happened(Entry) | withdrawn(List<Entry>)

// `score_before` is the score that followers had until this update.
pub data Update { clock: MatchClock, news: News, score_before: Score, score: Score }

// The entries up to the number `published` have been published, and the rest are waiting.
pub type Feed {
  pub readonly sheet: Scoresheet,
  pub readonly hold: Duration,
  pub readonly now: Duration = 0s,
  published: Int = 0,
}
  claim 0 <= @published <= @sheet.last_number

// The points for one team in the entries that have been published and still stand.
spec fn Feed.published_points(self, side: Side) -> Int {
  @sheet.entries.sum(entry => {
    if entry.number <= @published and entry.event is :score(scoring) and scoring.side == side {
      Int(scoring.method.points)
    } else {
      0
    }
  })
}

spec fn Feed.adds_up_to(self, score: Score) -> Bool {
  score.home == @published_points(:home) and score.away == @published_points(:away)
}

pub fn Feed.new(sin_bin: Duration, hold: Duration) -> Feed {
  Feed { sheet: Scoresheet.new(sin_bin), hold }
}

pub fn Feed.advance_to(edit self, now: Duration) {
  require now >= @now

  @now = now
}

pub fn Feed.record(edit self, event: Event) -> Entry {
  claim @published == old @published
  claim if succeeds { result.typed_at == @now and result.number > @published }

  @sheet.record(event, @now)
}

pub fn Feed.is_published(self, entry: Entry) -> Bool { entry.number <= @published }

// Returns the next update that's due. Call it until it returns none.
pub fn Feed.next_update(edit self) -> Update? {
  claim identical(@sheet, old @sheet)
  claim if result is some(update) { @adds_up_to(update.score) }

  // An entry is published only once it has waited, and none is skipped or repeated.
  claim if result is some(update) and update.news is :happened(entry) {
    @sheet.entries.has(entry)
      and entry.typed_at <= @now - @hold
      and old @published < entry.number == @published
      and every other in @sheet.entries { not (old @published < other.number < entry.number) }
  } else {
    @published == old @published
  }

  score_before = @score()
  entry = try @next_ready_entry()
  @published = entry.number
  Update { clock: entry.clock, news: :happened(entry), score_before, score: @score() }
}

// Returns the correction, if followers had been told of anything that's removed.
pub fn Feed.undo(edit self, number: Int) -> Update? {
  claim @published == old @published
  claim if fails { identical(self, old self) }
  claim if succeeds {
    every entry in @sheet.entries { entry.number != number }
  }

  claim if succeeds and result is some(update) { @adds_up_to(update.score) }

  // A published entry never disappears without a correction that names it.
  claim if succeeds {
    every entry in old @sheet.entries {
      if entry.number <= @published and not @sheet.entries.has(entry) {
        result is some(update) and update.news is :withdrawn(entries) and entries.has(entry)
      }
    }
  }

  // A correction names something, and only what followers saw and what no longer stands.
  claim if succeeds and result is some(update) {
    update.news is :withdrawn(entries)
      and not entries.is_empty()
      and every entry in entries { entry.number <= @published and not @sheet.entries.has(entry) }
  }

  score_before = @score()
  removed = @sheet.undo(number)
  seen = removed.filter(entry => @is_published(entry))
  if seen.is_empty() { return none }
  Update { clock: @delayed_clock(), news: :withdrawn(seen), score_before, score: @score() }
}

fn Feed.score(self) -> Score { @sheet.score_through(@published) }

fn Feed.delayed_clock(self) -> MatchClock { @sheet.clock_at(@now - @hold) }

fn Feed.next_ready_entry(self) -> Entry? {
  entry = try @sheet.entries.first_where(entry => not @is_published(entry))
  if entry.typed_at <= @now - @hold { entry } else { none }
}
