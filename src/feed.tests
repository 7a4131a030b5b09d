import ./clock { Whistle }
import ./samples { scored }

fn Feed.updates_at(edit self, now: Duration) -> List<Update> {
  @advance_to(now)
  var updates = List<Update>()
  while @next_update() is some(update) { updates.push(update) }
  updates
}

// The kick-off is entry 1, at 0s. It has been published, and the time is now 10s.
fn kicked_off() -> Feed {
  var feed = Feed.new(sin_bin: 2m, hold: 5s)
  _ = feed.record(:whistle(:kick_off))
  expect feed.updates_at(10s).size == 1
  feed
}

test "an entry waits, and keeps the match clock at which it was typed" {
  var feed = kicked_off()
  _ = feed.record(scored(:home, "T"))
  expect feed.updates_at(14_999ms).is_empty()
  expect feed.updates_at(15s).map(update => update.clock.played) == [10s]
  expect feed.updates_at(1h).is_empty()
}

test "an update's score leaves out the entries behind it" {
  var feed = kicked_off()
  for code in ["T", "C"] { _ = feed.record(scored(:home, code)) }
  expect feed.updates_at(15s).map(update => update.score.home) == [5, 7]
}

test "an entry that's undone in time is never seen" {
  var feed = kicked_off()
  _ = feed.record(scored(:home, "T"))
  _ = feed.record(scored(:away, "P"))
  expect feed.updates_at(14s).is_empty() and feed.undo(2) is none
  expect feed.updates_at(15s).map(update => update.score) == [Score { home: 0, away: 3 }]
}

test "a correction names the published try, but not its waiting conversion" {
  var feed = kicked_off()
  touchdown = feed.record(scored(:home, "T"))
  _ = feed.updates_at(15s)
  _ = feed.record(scored(:home, "C"))
  expect feed.undo(2) is some(update)
    and update.news == :withdrawn([touchdown])
    and (update.score_before.home, update.score.home) == (5, 0)
  expect feed.updates_at(1h).is_empty()
}

test "a correction doesn't give away a waiting score or whistle" {
  var feed = kicked_off()
  _ = feed.record(scored(:home, "T"))
  _ = feed.updates_at(15s)
  _ = feed.record(scored(:away, "T"))
  _ = feed.record(:whistle(:full_time))
  expect feed.undo(2) is some(update) and update.score.away == 0 and update.clock.phase is :running
}

const seven = Player { side: :home, shirt: 7 }
const served = SinBin { card: 2, player: seven, ends: 130s }

fn Feed.news_at(edit self, now: Duration) -> List<News> {
  @updates_at(now).map(update => update.news)
}

fn Feed.record_at(edit self, now: Duration, event: Event, ago: Duration = 0s) {
  _ = @updates_at(now)
  _ = @record(event, ago)
}

// Entry 2 is a yellow card at 10s.
fn with_yellow_card() -> Feed {
  var feed = kicked_off()
  feed.record_at(10s, :card(seven, :yellow))
  _ = feed.updates_at(15s)
  feed
}

test "a return is announced once, as far behind as the rest of the feed" {
  var feed = with_yellow_card()
  expect feed.news_at(134s).is_empty()
  expect feed.news_at(135s) == [:returned(served)]
  expect feed.news_at(1h).is_empty()
}

test "a sin bin carries over into the second half" {
  var feed = with_yellow_card()
  feed.record_at(100s, :whistle(:end_half))
  feed.record_at(10m, :whistle(:kick_off))
  expect feed.updates_at(1h) is [_, update]
    and update.news == :returned(served)
    and (update.clock.half, update.clock.time_in_half()) == (2, 30s)
}

test "a stoppage that's still waiting holds up a return" {
  var feed = with_yellow_card()
  feed.record_at(129s, :whistle(:stop))
  expect feed.news_at(1h) is [:happened(_)]
}

test "a player returns before scoring, even in the same instant" {
  var feed = with_yellow_card()
  feed.record_at(130s, scored(:home, "T", 7))
  expect feed.news_at(1h) is [:returned(_), :happened(_)]
}

test "a red card cancels the return, unless it's undone" {
  var feed = with_yellow_card()
  feed.record_at(1m, :card(seven, :red))
  expect feed.news_at(1h) is [:happened(_)]
  expect feed.undo(3) is not none and feed.news_at(1h) == [:returned(served)]
}

test "a return that a red card hid is late, once followers have heard of later play" {
  var feed = with_yellow_card()
  feed.record_at(1m, :card(seven, :red))
  feed.record_at(each(130s, 5m), :whistle(:end_half))
  _ = feed.updates_at(6m)
  expect feed.undo(3) is not none
  expect feed.updates_at(6m) is [update]
    and update.clock.phase is :interval
    and update.news
      == :returned_earlier(served, MatchClock { phase: :running, half: 1, played: 130s })
}

test "there's no return from a card that was undone" {
  var feed = with_yellow_card()
  expect feed.undo(2) is not none and feed.news_at(1h).is_empty()
}

test "a return is taken back if the clock turns out to have been stopped" {
  var feed = with_yellow_card()
  feed.record_at(1m, :whistle(:stop))
  feed.record_at(2m, :whistle(:restart))
  expect feed.news_at(5m) is [_, :returned(_)]
  expect feed.undo(4) is not none and feed.news_at(5m) == [:return_withdrawn(served)]
  feed.record_at(6m, :whistle(:restart))
  expect feed.news_at(1h) is [_, :returned(_)]
}

test "a red card just after a return doesn't hide the return" {
  var feed = with_yellow_card()
  feed.record_at(131s, :card(seven, :red))
  expect feed.news_at(1h) is [:returned(_), :happened(_)]
}

test "a sin bin that ends on a whistle ends in the play before it" {
  (pause, resume) = each((Whistle.stop, Whistle.restart), (Whistle.end_half, Whistle.kick_off))
  var feed = with_yellow_card()
  feed.record_at(130s, :whistle(pause))
  feed.record_at(132s, :whistle(resume))
  expect feed.updates_at(1h) is [update, _, _]
    and update.news == :returned(served)
    and update.clock == MatchClock { phase: :running, half: 1, played: 130s }
}

test "the match is over for followers until they get the reopening, even once that's due" {
  var feed = with_yellow_card()
  feed.record_at(1m, :card(seven, :red))
  feed.record_at(5m, :whistle(:full_time))
  feed.record_at(6m, :whistle(:end_half))
  feed.advance_to(6m + each(4s, 5s))
  expect feed.undo(3) is some(correction) and correction.clock.phase is :full_time
  expect feed.updates_at(7m) is [late_return, reopening]
    and late_return.clock.phase is :full_time
    and reopening.clock.phase is :interval
}

test "a waiting entry is amended quietly, and is published when it would have been" {
  var feed = kicked_off()
  _ = feed.record(scored(:home, "T"))
  expect feed.news_at(14s).is_empty() and feed.amend(2, scored(:away, "P")) is none
  expect feed.news_at(15s) is [:happened(entry)] and entry.event == scored(:away, "P")
}

test "an amendment's correction leaves out a conversion that's still waiting" {
  (meant, later_scores) = each((scored(:away, "T"), 1), (scored(:away, "P"), 0))
  var feed = kicked_off()
  touchdown = feed.record(scored(:home, "T"))
  feed.record_at(15s, scored(:home, "C"))
  expect feed.amend(2, meant)?.news is some(:amended([change])) and change.original == touchdown
  expect feed.news_at(1h).size == later_scores
}

test "an amendment that changes nothing publishes nothing, not even the return again" {
  var feed = with_yellow_card()
  _ = feed.news_at(5m)
  expect feed.amend(2, :card(seven, :yellow)) is none and feed.news_at(1h).is_empty()
}

test "an amended card's sin bin runs from the entry's own time" {
  two = Player { side: :home, shirt: 2 }
  var feed = with_yellow_card()
  _ = feed.news_at(each(1m, 135s))
  expect feed.amend(2, :card(two, :yellow)) is not none
  expect feed.news_at(135s) == [:returned(SinBin { ..served, player: two })]
}

test "a red card that's amended into a sin bin takes its return away, until it's amended out" {
  var feed = with_yellow_card()
  feed.record_at(129s, scored(:away, "P"))
  _ = feed.news_at(5m)
  expect feed.amend(3, :card(seven, :red)) is not none and feed.news_at(6m).is_empty()
  expect feed.amend(3, scored(:away, "P")) is not none and feed.news_at(6m) == [:returned(served)]
}

test "a red card that's amended in after a return leaves the return alone" {
  var feed = with_yellow_card()
  feed.record_at(130s, scored(:away, "P"))
  _ = feed.news_at(5m)
  for event in [:card(seven, :red), scored(:away, "P")] {
    expect feed.amend(3, event) is not none and feed.news_at(6m).is_empty()
  }
}

test "a yellow card that's amended in before a red one has a late return, if it was served" {
  (sent_off_at, is_served) = each((129s, false), (130s, true), (4m, true))
  var feed = kicked_off()
  _ = feed.record(scored(:away, "P"))
  feed.record_at(sent_off_at, :card(seven, :red))
  _ = feed.news_at(5m)
  expect feed.amend(2, :card(seven, :yellow)) is not none
  news = feed.news_at(1h)
  expect if is_served { news is [:returned_earlier(_, _)] } else { news.is_empty() }
}

test "a late restart waits from when it's typed, and the return that it brings follows it" {
  var feed = with_yellow_card()
  feed.record_at(2m, :whistle(:stop))
  feed.record_at(5m, :whistle(:restart), ago: 1m)
  expect feed.news_at(5m + 4999ms).is_empty()
  expect feed.updates_at(5m + 5s) is [restart, back]
    and back.news == :returned(served)
    and (restart.clock.played, back.clock.played) == (2m, 130s)
}

test "each return that a late stoppage makes early is corrected just before it, with its clock" {
  var feed = with_yellow_card()
  feed.record_at(20s, :card(Player { side: :away, shirt: 3 }, :yellow))
  feed.record_at(150s, :whistle(:stop), ago: 30s)
  expect feed.news_at(154s).is_empty()
  updates = feed.updates_at(each(155s, 1h))
  expect updates.map(update => update.news)
    is [:return_withdrawn(_), :return_withdrawn(_), :happened(_)]
  expect updates.all(update => update.clock.played == 2m)
}

test "a late stoppage at the very end of a sin bin leaves the return alone" {
  var feed = with_yellow_card()
  feed.record_at(150s, :whistle(:stop), ago: 20s)
  expect feed.news_at(1h) is [:happened(_)]
}

test "a late stoppage that's waiting doesn't hold up a return, however often the feed is read" {
  var feed = with_yellow_card()
  feed.record_at(132s, :whistle(:stop), ago: 30s)
  feed.record_at(133s, :whistle(:end_half))
  updates = feed.updates_at(each(134s, 135s, 1h)) + feed.updates_at(1h)
  expect updates.map(update => update.news)
    is [:returned(_), :return_withdrawn(_), :happened(_), :happened(_)]
  expect updates[0].clock == MatchClock { phase: :running, half: 1, played: 130s }
}

test "a correction's clock doesn't give away a late whistle that's waiting" {
  var feed = with_yellow_card()
  feed.record_at(1m, :whistle(:stop), ago: 30s)
  expect feed.undo(2)?.clock == MatchClock { phase: :running, half: 1, played: 55s }
}

// Entry 3 is a yellow card at 1m, typed with the clock stopped at 10s. Play had resumed at 20s.
fn with_card_before_late_restart() -> Feed {
  var feed = kicked_off()
  feed.record_at(10s, :whistle(:stop))
  feed.record_at(1m, :card(seven, :yellow))
  feed.record_at(70s, :whistle(:restart), ago: 50s)
  feed
}

test "a late stoppage from before a card was typed moves its return only once it's published" {
  var feed = with_card_before_late_restart()
  feed.record_at(170s, :whistle(:stop), ago: 140s)
  expect feed.news_at(174s).is_empty() and feed.news_at(5m) is [:happened(_)]
  feed.record_at(5m, :whistle(:restart))
  expect feed.news_at(1h) is [_, :returned(sin_bin)] and sin_bin.ends == 140s
}

test "a return is judged by the whistles that are left, however many are undone at once" {
  var feed = with_card_before_late_restart()
  feed.record_at(70s, :whistle(:stop), ago: 40s)
  feed.record_at(70s, :whistle(:restart), ago: 20s)
  expect feed.news_at(190s).last() is some(:returned(sin_bin)) and sin_bin.ends == 150s
  for number in [6, 5] { _ = feed.undo(number) }
  expect feed.news_at(190s).is_empty()
  feed.record_at(190s, :whistle(:stop), ago: 11s)
  expect feed.news_at(1h) is [:return_withdrawn(_), :happened(_)]
}
