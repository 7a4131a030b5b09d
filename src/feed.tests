import ./samples { scored }

fn Feed.updates_at(edit self, now: Duration) -> List<Update> {
  @advance_to(now)
  var updates = List<Update>()
  while @next_update() is some(update) { updates.push(update) }
  updates
}

// The kick-off is entry 1, at 0s. It has been published, and the time is now 10s.
fn kicked_off() -> Feed {
  var feed = Feed.new(sin_bin: 2m, hold: 5s)
  _ = feed.record(:whistle(:kick_off))
  expect feed.updates_at(10s).size == 1
  feed
}

test "an entry waits, and keeps the match clock at which it was typed" {
  var feed = kicked_off()
  _ = feed.record(scored(:home, "T"))
  expect feed.updates_at(14_999ms).is_empty()
  expect feed.updates_at(15s).map(update => update.clock.played) == [10s]
  expect feed.updates_at(1h).is_empty()
}

test "an update's score leaves out the entries behind it" {
  var feed = kicked_off()
  for code in ["T", "C"] { _ = feed.record(scored(:home, code)) }
  expect feed.updates_at(15s).map(update => update.score.home) == [5, 7]
}

test "an entry that's undone in time is never seen" {
  var feed = kicked_off()
  _ = feed.record(scored(:home, "T"))
  _ = feed.record(scored(:away, "P"))
  expect feed.updates_at(14s).is_empty() and feed.undo(2) is none
  expect feed.updates_at(15s).map(update => update.score) == [Score { home: 0, away: 3 }]
}

test "a correction names the published try, but not its waiting conversion" {
  var feed = kicked_off()
  touchdown = feed.record(scored(:home, "T"))
  _ = feed.updates_at(15s)
  _ = feed.record(scored(:home, "C"))
  expect feed.undo(2) is some(update)
    and update.news == :withdrawn([touchdown])
    and (update.score_before.home, update.score.home) == (5, 0)
  expect feed.updates_at(1h).is_empty()
}

test "a correction doesn't give away a waiting score or whistle" {
  var feed = kicked_off()
  _ = feed.record(scored(:home, "T"))
  _ = feed.updates_at(15s)
  _ = feed.record(scored(:away, "T"))
  _ = feed.record(:whistle(:full_time))
  expect feed.undo(2) is some(update) and update.score.away == 0 and update.clock.phase is :running
}
