// A slow model of the rules, which counts whole seconds. It shares no logic with the code.
import /src/clock { Whistle }
import /src/scoresheet { Event, Player, Scoring }
import /src/setup { Side }

// `second` is when it was typed, and `ago` is the number after a late key.
pub data ModelEntry { number: Int, second: Int, event: Event, ago: Int = 0 }

pub data Model { sin_bin_seconds: Int, entries: List<ModelEntry> = [], now: Int = 0 }

pub fn ModelEntry.moment(self) -> Int { @second - @ago }

// The match as it was just after an entry.
pub fn as_of(model: Model, entry: ModelEntry) -> Model {
  entries = model.entries.filter(other => other.number <= entry.number)
  Model { ..model, entries, now: entry.moment() }
}

// The match as it had been typed at the end of a second.
pub fn at_second(model: Model, second: Int) -> Model {
  Model { ..model, entries: model.entries.filter(entry => entry.second <= second), now: second }
}

fn Model.whistle_by(self, second: Int) -> Whistle? {
  entry = try @entries.last_where(entry => entry.moment() <= second and entry.event is :whistle(_))
  if entry.event is :whistle(whistle) { whistle } else { none }
}

pub fn Model.last_whistle(self) -> Whistle? { @whistle_by(@now) }

pub fn Model.seconds_played(self, from: Int, to: Int) -> Int {
  var played = 0
  for second in from..to {
    if @whistle_by(second) is some(:kick_off | :restart) { played += 1 }
  }

  played
}

pub fn Model.played(self) -> Int { @seconds_played(0, @now) }

pub fn Model.has_served(self, card: ModelEntry) -> Bool {
  @seconds_played(card.second, @now) >= @sin_bin_seconds
}

fn Model.is_sent_off(self, player: Player) -> Bool {
  known = @entries.map(entry => entry.event)
  known.has(:card(player, :red)) or known.count(event => event == :card(player, :yellow)) == 2
}

fn Model.is_on_field(self, player: Player) -> Bool {
  not @is_sent_off(player)
    and @entries.all(entry => entry.event != :card(player, :yellow) or @has_served(entry))
}

fn Model.can_go_back(self, ago: Int) -> Bool {
  then = Model { ..self, now: @now - ago }
  played = then.played()
  then.now >= 0 and @entries.all(entry => {
    if entry.event is :whistle(_) {
      entry.moment() <= then.now
    } else {
      as_of(self, entry).played() <= played
    }
  })
}

pub fn Model.allows(self, event: Event, ago: Int) -> Bool {
  if ago > 0 and not @can_go_back(ago) { return false }
  last = @last_whistle() else return event == :whistle(:kick_off)
  match event {
    :whistle(:kick_off) => last is :end_half
    :whistle(:stop) => last is :kick_off | :restart
    :whistle(:restart) => last is :stop
    :whistle(:end_half) => last is :kick_off | :stop | :restart | :full_time
    :whistle(:full_time) => last is not :full_time
    :whistle(:reopen) => panic("the model keeps an H as it was typed")
    :card(player, :red) => not @is_sent_off(player)
    :card(player, _) => @is_on_field(player)
    :score(scoring) => {
      if scoring.shirt is some(shirt) and not @is_on_field(Player { side: scoring.side, shirt }) {
        return false
      }

      scoring.method.kind is not :conversion or @is_kick_owed(scoring.side)
    }
  }
}

fn Model.is_kick_owed(self, side: Side) -> Bool {
  var owed: Side? = none, scored_at = 0
  for entry in @entries {
    if entry.event is :whistle(:kick_off) and entry.moment() >= scored_at { owed = none }
    if entry.event is :score(scoring) {
      scored_at = entry.second
      owed = if scoring.method.kind is :convertible { scoring.side } else { none }
    }
  }

  owed == side
}

// Returns false if the undo is refused.
pub fn Model.undo(edit self, index: Int) -> Bool {
  event = @entries[index].event
  later = copy @entries[index + 1..]
  if event is :whistle(_) and not later.is_empty() { return false }
  if event is :card(_, :yellow) and later.any(entry => entry.event == event) { return false }

  if @conversion_of(index) is some(kick) { @entries.retain(entry => entry.number != kick) }
  _ = @entries.remove(index)
  true
}

// The number of this entry's conversion, if it's a try that has one.
fn Model.conversion_of(self, index: Int) -> Int? {
  :score(touchdown) = @entries[index].event else return none
  next = try @entries[index + 1..].first_where(entry => entry.event is :score(_))
  is_kick = next.event is :score(kick) and kick.method.kind is :conversion
  if touchdown.method.kind is :convertible and is_kick { next.number } else { none }
}

// Types the whole match again, with one entry changed. Returns false if the amendment is refused.
pub fn Model.amend(edit self, index: Int, meant: Event) -> Bool {
  if @entries[index].event is :whistle(_) or meant is :whistle(_) { return false }
  var again = Model { sin_bin_seconds: @sin_bin_seconds }
  for at, entry in @entries {
    var event = if at == index { meant } else { entry.event }
    if @conversion_of(index) == entry.number and entry.event is :score(kick) {
      :score(touchdown) = meant else continue
      if touchdown.method.kind is not :convertible { continue }
      if touchdown.side != kick.side {
        event = :score(Scoring { side: touchdown.side, shirt: none, method: kick.method })
      }
    }

    again.now = entry.second
    if not again.allows(event, entry.ago) { return false }
    again.entries.push(ModelEntry { ..entry, event })
    if at != index and again.is_second_yellow(entry) != @is_second_yellow(entry) { return false }
  }

  @entries = again.entries
  true
}

pub fn Model.is_second_yellow(self, entry: ModelEntry) -> Bool {
  entry.event is :card(_, :yellow)
    and @entries.any(other => other.number < entry.number and other.event == entry.event)
}

// A player has returned unless he was sent off before the sin bin was served.
pub fn Model.returned_cards(self) -> List<Int> {
  @entries.filter_map(card => {
    :card(player, :yellow) = card.event else return none
    sending_off = @entries.first_where(
      entry => entry.event is :card(_, _) and as_of(self, entry).is_sent_off(player)
    )
    until = if sending_off is some(entry) { as_of(self, entry) } else { self }
    if until.has_served(card) { card.number } else { none }
  })
}
