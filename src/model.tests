// Plays random matches into the feed and into a slow model of SPEC.md that counts whole seconds.
// A follower, who knows only the updates, has to end up believing what the model says.
import random
import ./clock { Whistle }
import ./feed { Feed, SinBin, Update }
import ./scoresheet { Change, Event, Player, Scoring }
import ./setup { Kind, Method, Side }

// `second` is when it was typed, and `ago` is the number after a late key.
pub data ModelEntry { number: Int, second: Int, event: Event, ago: Int = 0 }

pub data Model { sin_bin_seconds: Int, entries: List<ModelEntry> = [], now: Int = 0 }

pub fn ModelEntry.moment(self) -> Int { @second - @ago }

// The match as it was just after an entry.
pub fn as_of(model: Model, entry: ModelEntry) -> Model {
  entries = model.entries.filter(other => other.number <= entry.number)
  Model { ..model, entries, now: entry.moment() }
}

// The match as it had been typed at the end of a second.
pub fn at_second(model: Model, second: Int) -> Model {
  Model { ..model, entries: model.entries.filter(entry => entry.second <= second), now: second }
}

fn Model.last_whistle(self, second: Int) -> Event? {
  @entries.last_where(entry => entry.moment() <= second and entry.event is :whistle(_))?.event
}

pub fn Model.seconds_played(self, from: Int, to: Int) -> Int {
  var played = 0
  for second in from..to {
    if @last_whistle(second) is some(:whistle(:kick_off | :restart)) { played += 1 }
  }

  played
}

fn Model.played(self) -> Int { @seconds_played(0, @now) }

pub fn Model.has_served(self, card: ModelEntry) -> Bool {
  @seconds_played(card.second, @now) >= @sin_bin_seconds
}

fn Model.is_sent_off(self, player: Player) -> Bool {
  known = @entries.map(entry => entry.event)
  known.has(:card(player, :red)) or known.count(event => event == :card(player, :yellow)) == 2
}

fn Model.is_on_field(self, player: Player) -> Bool {
  not @is_sent_off(player)
    and @entries.all(entry => entry.event != :card(player, :yellow) or @has_served(entry))
}

fn Model.can_go_back(self, ago: Int) -> Bool {
  then = Model { ..self, now: @now - ago }
  played = then.played()
  then.now >= 0 and @entries.all(entry => {
    if entry.event is :whistle(_) {
      entry.moment() <= then.now
    } else {
      as_of(self, entry).played() <= played
    }
  })
}

pub fn Model.allows(self, event: Event, ago: Int) -> Bool {
  if ago > 0 and not @can_go_back(ago) { return false }
  :whistle(last) = @last_whistle(@now) else return event == :whistle(:kick_off)
  match event {
    :whistle(:kick_off) => last is :end_half
    :whistle(:stop) => last is :kick_off | :restart
    :whistle(:restart) => last is :stop
    :whistle(:end_half) => last is :kick_off | :stop | :restart | :full_time
    :whistle(:full_time) => last is not :full_time
    :whistle(:reopen) => panic("the model keeps an H as it was typed")
    :card(player, :red) => not @is_sent_off(player)
    :card(player, _) => @is_on_field(player)
    :score(scoring) => {
      if scoring.shirt is some(shirt) and not @is_on_field(Player { side: scoring.side, shirt }) {
        return false
      }

      scoring.method.kind is not :conversion or @is_kick_owed(scoring.side)
    }
  }
}

fn Model.is_kick_owed(self, side: Side) -> Bool {
  var owed: Side? = none, scored_at = 0
  for entry in @entries {
    if entry.event is :whistle(:kick_off) and entry.moment() >= scored_at { owed = none }
    if entry.event is :score(scoring) {
      scored_at = entry.second
      owed = if scoring.method.kind is :convertible { scoring.side } else { none }
    }
  }

  owed == side
}

// Returns false if the undo is refused.
pub fn Model.undo(edit self, index: Int) -> Bool {
  event = @entries[index].event
  later = copy @entries[index + 1..]
  if event is :whistle(_) and not later.is_empty() { return false }
  if event is :card(_, :yellow) and later.any(entry => entry.event == event) { return false }

  if @conversion_of(index) is some(kick) { @entries.retain(entry => entry.number != kick) }
  _ = @entries.remove(index)
  true
}

// The number of this entry's conversion, if it's a try that has one.
fn Model.conversion_of(self, index: Int) -> Int? {
  :score(touchdown) = @entries[index].event else return none
  next = try @entries[index + 1..].first_where(entry => entry.event is :score(_))
  is_kick = next.event is :score(kick) and kick.method.kind is :conversion
  if touchdown.method.kind is :convertible and is_kick { next.number } else { none }
}

// Types the whole match again, with one entry changed. Returns false if the amendment is refused.
pub fn Model.amend(edit self, index: Int, meant: Event) -> Bool {
  if @entries[index].event is :whistle(_) or meant is :whistle(_) { return false }
  var again = Model { sin_bin_seconds: @sin_bin_seconds }
  for at, entry in @entries {
    var event = if at == index { meant } else { entry.event }
    if @conversion_of(index) == entry.number and entry.event is :score(kick) {
      :score(touchdown) = meant else continue
      if touchdown.method.kind is not :convertible { continue }
      if touchdown.side != kick.side {
        event = :score(Scoring { side: touchdown.side, shirt: none, method: kick.method })
      }
    }

    again.now = entry.second
    if not again.allows(event, entry.ago) { return false }
    again.entries.push(ModelEntry { ..entry, event })
    if at != index and again.is_second_yellow(entry) != @is_second_yellow(entry) { return false }
  }

  @entries = again.entries
  true
}

pub fn Model.is_second_yellow(self, entry: ModelEntry) -> Bool {
  entry.event is :card(_, :yellow)
    and @entries.any(other => other.number < entry.number and other.event == entry.event)
}

// A player has returned unless he was sent off before the sin bin was served.
pub fn Model.returned_cards(self) -> List<Int> {
  @entries.filter_map(card => {
    :card(player, :yellow) = card.event else return none
    sending_off = @entries.first_where(
      entry => entry.event is :card(_, _) and as_of(self, entry).is_sent_off(player)
    )
    until = if sending_off is some(entry) { as_of(self, entry) } else { self }
    if until.has_served(card) { card.number } else { none }
  })
}

type Follower {
  events: Map<Int, Event> = Map(),
  clocks: Map<Int, Duration> = Map(),
  returns: List<SinBin> = [],
}

fn Follower.points(self, side: Side) -> Int {
  @events.values().sum(event => {
    if event is :score(scoring) and scoring.side == side { Int(scoring.method.points) } else { 0 }
  })
}

fn Follower.hear(edit self, update: Update) {
  expect (update.score_before.home, update.score_before.away) == (@points(:home), @points(:away))
  match update.news {
    :happened(entry) => {
      expect @events.keys().all(number => number < entry.number)
      @events[entry.number] = entry.event
      @clocks[entry.number] = update.clock.played
    }
    :withdrawn(entries) => for entry in entries {
      expect @events.has(entry.number)
      @events.retain((number, _) => number != entry.number)
      @returns.retain(sin_bin => sin_bin.card != entry.number)
    }
    :amended(changes) => for change in changes { @hear_change(change) }
    :returned(sin_bin) | :returned_earlier(sin_bin, _) => {
      expect not @returns.any(told => told.card == sin_bin.card)
      @returns.push(sin_bin)
    }
    :return_withdrawn(sin_bin) => {
      expect @returns.any(told => told.card == sin_bin.card and told.player == sin_bin.player)
      @returns.retain(told => told.card != sin_bin.card)
    }
  }

  expect (update.score.home, update.score.away) == (@points(:home), @points(:away))
  expect @events.keys().all(number => @clocks[number] <= update.clock.played)
  last_whistle = @events.values().last_where(event => event is :whistle(_))
  expect (update.clock.phase is :full_time) == (last_whistle is some(:whistle(:full_time)))
}

// A correction doesn't say which returns it covers, so the follower has to work that out.
fn Follower.hear_change(edit self, change: Change) {
  number = change.original.number
  expect @events.get(number) == change.original.event
  @returns.retain(sin_bin => sin_bin.card != number)
  entry = change.amended else return @events.retain((other, _) => other != number)
  expect entry.event != change.original.event
  @events[number] = entry.event
  if entry.event is :card(player, :red) {
    @returns.retain(sin_bin => sin_bin.player != player or sin_bin.ends <= entry.clock.played)
  }
}

// Half of them are cards for a few players, since those have the most ways to clash with the rest.
pub fn Model.random_amendment(self, edit rng: random.Rng) -> Event {
  if rng.below(2) == 0 { return @random_event(edit rng) }
  player = Player { side: :home, shirt: u32(rng.below(2)) }
  :card(player, if rng.below(3) == 0 { :red } else { :yellow })
}

// Matches often end, and are soon reopened, so that most of the time is still play.
pub fn Model.random_event(self, edit rng: random.Rng) -> Event {
  if @last_whistle(@now) is some(:whistle(:full_time)) {
    if rng.below(3) == 0 { return :whistle(:end_half) }
  } else if rng.below(30) == 0 {
    return :whistle(:full_time)
  }

  player = Player { side: Side.all[rng.below(2)], shirt: u32(rng.below(3)) }
  (kind, points) = match rng.below(20) {
    0..=3 => (Kind.convertible, 5)
    4..=7 => (Kind.conversion, 2)
    8 => (Kind.other, 3)
    9..=10 => return :card(player, :yellow)
    11 => return :card(player, :red)
    12..=18 => return :whistle(Whistle.all[rng.below(4)])
    else => return :whistle(Whistle.all[rng.below(5)])
  }

  method = Method { kind, points: u32(points), name: kind.name }
  :score(Scoring {
    side: player.side,
    shirt: if rng.below(4) == 0 { none } else { player.shirt },
    method,
  })
}

// Half of all K, S and G keys are late, and some go back a second too far.
pub fn Model.random_ago(self, event: Event, edit rng: random.Rng) -> Int {
  if event is not :whistle(:kick_off | :stop | :restart) or rng.below(2) == 0 { return 0 }
  earliest = @entries.last_where(entry => entry.event is :whistle(_))?.moment() else 0
  rng.below(@now - earliest + 2)
}

pub type HoldSeconds = Int where 0 <= it <= 6

test "a follower believes just what the model says" (seed: u32, hold: HoldSeconds) {
  var rng = random.new(seed), model = Model { sin_bin_seconds: 12 }, follower = Follower {}
  var feed = Feed.new(1s * model.sin_bin_seconds, 1s * hold)
  for _ in 0..75 {
    if rng.below(5) == 0 and not model.entries.is_empty() {
      index = rng.below(model.entries.size)
      (number, meant) = (model.entries[index].number, model.random_amendment(edit rng))
      if not model.amend(index, meant) {
        if meant is not :whistle(_) { expect feed.amend(number, meant) fails _ }
      } else if feed.amend(number, meant) is some(update) {
        follower.hear(update)
      }
    } else if rng.below(4) == 0 and not model.entries.is_empty() {
      index = if rng.below(2) == 0 { model.entries.size - 1 } else { rng.below(model.entries.size) }
      number = model.entries[index].number
      if not model.undo(index) {
        expect feed.undo(number) fails _
      } else if feed.undo(number) is some(update) {
        follower.hear(update)
      }
    } else {
      event = model.random_event(edit rng)
      ago = model.random_ago(event, edit rng)
      if model.allows(event, ago) {
        entry = feed.record(event, 1s * ago)
        expect entry.clock.played == 1s * model.seconds_played(0, model.now - ago)
        model.entries.push(ModelEntry { number: entry.number, second: model.now, event, ago })
      } else {
        expect feed.record(event, 1s * ago) fails _
      }
    }

    expect feed.sheet.clock_at(feed.now).played == 1s * model.played()
    model.now += rng.below(7)
    feed.advance_to(1s * model.now)
    while feed.next_update() is some(update) { follower.hear(update) }

    seen = model.entries.filter(entry => entry.second + hold <= model.now)
    expect follower.events.keys() == seen.map(entry => entry.number)
    expect follower.returns.map(sin_bin => sin_bin.card).sorted()
      == at_second(model, model.now - hold).returned_cards()
  }
}
