// Plays random matches into the feed and into the slow model. A follower, who knows only the
// updates, has to end up believing what the model says.
import random
import /src/feed { Feed, SinBin, Update }
import /src/scoresheet { Change, Event }
import /src/setup { Side }
import ./generators { HoldSeconds, random_ago, random_amendment, random_event }
import ./model { Model, ModelEntry, at_second }

type Follower {
  events: Map<Int, Event> = Map(),
  clocks: Map<Int, Duration> = Map(),
  returns: List<SinBin> = [],
}

fn Follower.points(self, side: Side) -> Int {
  @events.values().sum(event => {
    if event is :score(scoring) and scoring.side == side { Int(scoring.method.points) } else { 0 }
  })
}

fn Follower.hear(edit self, update: Update) {
  expect (update.score_before.home, update.score_before.away) == (@points(:home), @points(:away))
  match update.news {
    :happened(entry) => {
      expect @events.keys().all(number => number < entry.number)
      @events[entry.number] = entry.event
      @clocks[entry.number] = update.clock.played
    }
    :withdrawn(entries) => for entry in entries {
      expect @events.has(entry.number)
      @events.retain((number, _) => number != entry.number)
      @returns.retain(sin_bin => sin_bin.card != entry.number)
    }
    :amended(changes) => for change in changes { @hear_change(change) }
    :returned(sin_bin) | :returned_earlier(sin_bin, _) => {
      expect not @returns.any(told => told.card == sin_bin.card)
      @returns.push(sin_bin)
    }
    :return_withdrawn(sin_bin) => {
      expect @returns.any(told => told.card == sin_bin.card and told.player == sin_bin.player)
      @returns.retain(told => told.card != sin_bin.card)
    }
  }

  expect (update.score.home, update.score.away) == (@points(:home), @points(:away))
  expect @events.keys().all(number => @clocks[number] <= update.clock.played)
  last_whistle = @events.values().last_where(event => event is :whistle(_))
  expect (update.clock.phase is :full_time) == (last_whistle is some(:whistle(:full_time)))
}

// A correction doesn't say which returns it covers, so the follower has to work that out.
fn Follower.hear_change(edit self, change: Change) {
  number = change.original.number
  expect @events.get(number) == change.original.event
  @returns.retain(sin_bin => sin_bin.card != number)
  entry = change.amended else return @events.retain((other, _) => other != number)
  expect entry.event != change.original.event
  @events[number] = entry.event
  if entry.event is :card(player, :red) {
    @returns.retain(sin_bin => sin_bin.player != player or sin_bin.ends <= entry.clock.played)
  }
}

test "a follower believes just what the model says" (seed: u32, hold: HoldSeconds) {
  var rng = random.new(seed), model = Model { sin_bin_seconds: 12 }, follower = Follower {}
  var feed = Feed.new(1s * model.sin_bin_seconds, 1s * hold)
  for _ in 0..75 {
    if rng.below(5) == 0 and not model.entries.is_empty() {
      index = rng.below(model.entries.size)
      (number, meant) = (model.entries[index].number, random_amendment(model, edit rng))
      if not model.amend(index, meant) {
        if meant is not :whistle(_) { expect feed.amend(number, meant) fails _ }
      } else if feed.amend(number, meant) is some(update) {
        follower.hear(update)
      }
    } else if rng.below(4) == 0 and not model.entries.is_empty() {
      index = if rng.below(2) == 0 { model.entries.size - 1 } else { rng.below(model.entries.size) }
      number = model.entries[index].number
      if not model.undo(index) {
        expect feed.undo(number) fails _
      } else if feed.undo(number) is some(update) {
        follower.hear(update)
      }
    } else {
      event = random_event(model, edit rng)
      ago = random_ago(model, event, edit rng)
      if model.allows(event, ago) {
        entry = feed.record(event, 1s * ago)
        expect entry.clock.played == 1s * model.seconds_played(0, model.now - ago)
        model.entries.push(ModelEntry { number: entry.number, second: model.now, event, ago })
      } else {
        expect feed.record(event, 1s * ago) fails _
      }
    }

    expect feed.sheet.clock_at(feed.now).played == 1s * model.played()
    model.now += rng.below(7)
    feed.advance_to(1s * model.now)
    while feed.next_update() is some(update) { follower.hear(update) }

    seen = model.entries.filter(entry => entry.second + hold <= model.now)
    expect follower.events.keys() == seen.map(entry => entry.number)
    expect follower.returns.map(sin_bin => sin_bin.card).sorted()
      == at_second(model, model.now - hold).returned_cards()
  }
}
