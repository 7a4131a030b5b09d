// The lines that followers should get, word for word, as written from the slow model. It shares no
// wording with the code.
import /src/clock { Whistle }
import /src/scoresheet { Event }
import /src/setup { Kind, Side }
import ./model { Model, ModelEntry, as_of, at_second }

// What the scorer types on one line.
pub type Line =
  | record(Event, ago: Int)
  | amend(Int, Event)
  | undo(Int)
  | undo_latest
  | status
  | typo

pub fn match_file(sin_bin_seconds: Int) -> Text {
  "try T 5 Try\nconversion C 2 Conversion\nscore P 3 Penalty\n"
    + "team B Ba\n0 Jone\n1 Meli\n2 Peni\nteam N Nadi\n0 Semi\n1 Epeli\n2 Ratu\n"
    + "sin-bin {stamp(sin_bin_seconds)}\n"
}

pub fn stamp(seconds: Int) -> Text { "{seconds / 60}:{seconds % 60 / 10}{seconds % 10}" }

table team_name(side: Side) -> Str {
  :home => "Ba"
  :away => "Nadi"
}

fn who(side: Side, shirt: u32) -> Text {
  squad = if side is :home { ["Jone", "Meli", "Peni"] } else { ["Semi", "Epeli", "Ratu"] }
  "{squad[shirt]} ({team_name(side)})"
}

table method_name(kind: Kind) -> Str {
  :convertible => "Try"
  :conversion  => "Conversion"
  :other       => "Penalty"
}

table whistle_key(whistle: Whistle) -> Str {
  :kick_off            => "K"
  :stop                => "S"
  :restart             => "G"
  :end_half or :reopen => "H"
  :full_time           => "F"
}

fn keys_for(event: Event) -> Text {
  match event {
    :whistle(whistle) => whistle_key(whistle)
    :card(player, card) => {
      "{team_name(player.side)[..1]}{player.shirt}{if card is :red { "R" } else { "Y" }}"
    }
    :score(scoring) => {
      shirt = scoring.shirt.map(shirt => "{shirt}") else ""
      "{team_name(scoring.side)[..1]}{shirt}{method_name(scoring.method.kind)[..1]}"
    }
  }
}

pub fn Line.keys(self) -> Text {
  match self {
    :record(event, ago) => if ago == 0 { keys_for(event) } else { "{keys_for(event)}-{ago}" }
    :amend(number, meant) => "{number}={keys_for(meant)}"
    :undo(number) => "U{number}"
    :undo_latest => "U"
    :status => "?"
    :typo => "B9T"
  }
}

fn period(model: Model) -> Text {
  kick_offs = model.entries.count(entry => entry.event is :whistle(:kick_off))
  if kick_offs > 3 { return "Extra period {kick_offs - 2}" }
  ["1st half", "2nd half", "Extra time"][kick_offs - 1]
}

fn clock_text(model: Model) -> Text {
  start = model.entries.last_where(entry => entry.event is :whistle(:kick_off))
    else return "Before kick-off"
  match model.last_whistle() {
    some(:full_time) => "Full time"
    some(:end_half) => if period(model) == "1st half" { "Half-time" } else { "Break" }
    else => "{period(model)}, {stamp(model.seconds_played(start.moment(), model.now))}"
  }
}

fn follows_full_time(model: Model, entry: ModelEntry) -> Bool {
  earlier = Model { ..model, entries: model.entries.filter(other => other.number < entry.number) }
  earlier.last_whistle() is some(:full_time)
}

fn title(model: Model, entry: ModelEntry) -> Text {
  match entry.event {
    :whistle(:kick_off) => "{period(as_of(model, entry))} kicks off"
    :whistle(:stop) => "The clock is stopped"
    :whistle(:restart) => "Play resumes"
    :whistle(:end_half) if follows_full_time(model, entry) => "The match is not over after all"
    :whistle(:end_half) => "{period(as_of(model, entry))} is over"
    :whistle(:full_time) => "The match is over"
    :whistle(:reopen) => panic("the model keeps an H as it was typed")
    :card(player, :red) => "Red card for {who(player.side, player.shirt)}"
    :card(player, _) => {
      color = if model.is_second_yellow(entry) { "Second yellow" } else { "Yellow" }
      "{color} card for {who(player.side, player.shirt)}"
    }
    :score(scoring) => match scoring.shirt {
      some(shirt) => "{method_name(scoring.method.kind)} by {who(scoring.side, shirt)}"
      none => "{method_name(scoring.method.kind)} for {team_name(scoring.side)}"
    }
  }
}

fn story(model: Model, entry: ModelEntry) -> Text {
  text = title(model, entry)
  if entry.event is :whistle(_) { return text }
  whistle = as_of(model, entry).last_whistle()
  if whistle is some(:full_time) { return "Late entry: {text}" }
  late = if whistle is some(:end_half) { "Late entry: " } else { "" }
  if entry.event is :score(_) { return "{late}{text}" }
  if entry.event is :card(_, :red) or model.is_second_yellow(entry) {
    return "{late}{text}. Off for the rest of the match"
  }

  "{late}{text}. Off for {stamp(model.sin_bin_seconds)} of playing time"
}

fn carded_player(card: ModelEntry) -> Text {
  :card(player, _) = card.event else panic("only a card has a return")
  who(player.side, player.shirt)
}

// `told` has the entries that followers believe in, and `back` the cards that they think are
// served.
pub type Transcript {
  pub readonly model: Model,
  hold: Int,
  pub readonly last_number: Int = 0,
  ignores_undo: Bool = false,
  caught_up_to: Int = 0,
  told: List<ModelEntry> = [],
  pub readonly back: List<ModelEntry> = [],
  margin: Int = 0,
  pub readonly text: Text = "",
}

pub fn Transcript.new(sin_bin_seconds: Int, hold: Int) -> Transcript {
  Transcript { model: Model { sin_bin_seconds }, hold }
}

pub fn Transcript.wait(edit self, seconds: Int) {
  @model.now += seconds
  @catch_up(@model.now - @hold)
}

// Returns false if the line is refused.
pub fn Transcript.enter(edit self, line: Line) -> Bool {
  is_accepted = match line {
    :record(event, ago) => @record(event, ago)
    :amend(number, meant) => @amend(number, meant)
    :undo(number) => @undo(number)
    :undo_latest => {
      if @model.entries.last() is some(latest) and not @ignores_undo { _ = @undo(latest.number) }
      true
    }
    :status => true
    :typo => false
  }

  if line is not :status { @ignores_undo = not is_accepted or line is :amend(_, _) }
  @catch_up(@model.now - @hold)
  is_accepted
}

pub fn Transcript.end_input(edit self) { @catch_up(@model.now) }

fn Transcript.points(self, side: Side) -> Int {
  @told.sum(entry => match entry.event {
    :score(scoring) if scoring.side == side => Int(scoring.method.points)
    else => 0
  })
}

fn Transcript.write(edit self, when: Model, news: Str) {
  (home, away) = (@points(:home), @points(:away))
  ahead = if home > away { "Ba" } else { "Nadi" }
  lead = if when.last_whistle() is some(:full_time) {
    if home == away { " It's a draw." } else { " {ahead} win." }
  } else if (home - away).sign() == @margin.sign() {
    ""
  } else if home == away {
    " The scores are level."
  } else {
    if news.starts_with("CORRECTION") { " {ahead} lead." } else { " {ahead} take the lead." }
  }

  @margin = home - away
  @text.add("[{clock_text(when)}] {news}.{lead} Ba {home}, Nadi {away}.\n")
}

// Tells followers whatever they don't know yet about what had been typed by this second.
fn Transcript.catch_up(edit self, horizon: Int) {
  model = @model
  for second in @caught_up_to..=horizon {
    @caught_up_to = second
    @settle_returns(Model { ..model, entries: @told, now: second })
    for entry in model.entries {
      if entry.second == second and not @told.has(entry) {
        @take_back_returns(as_of(model, entry))
        @told.push(entry)
        @write(as_of(model, entry), story(model, entry))
        @settle_returns(Model { ..model, entries: @told, now: second })
      }
    }
  }
}

fn Transcript.take_back_returns(edit self, known: Model) {
  early = @back.filter(card => not known.has_served(card))
  for card in early {
    @write(known, "CORRECTION: {carded_player(card)} is still in the sin bin")
  }

  @back.retain(card => not early.has(card))
}

// Makes the returns agree with the match as followers know it.
fn Transcript.settle_returns(edit self, known: Model) {
  @take_back_returns(known)
  served = known.returned_cards()
  for card in known.entries.filter(card => served.has(card.number) and not @back.has(card)) {
    @back.push(card)
    ended = end_of_sin_bin(known, card)
    if known.entries.any(entry => as_of(known, entry).has_served(card)) {
      news = "{carded_player(card)} came back from the sin bin ({clock_text(ended)})"
      @write(known, "Late entry: {news}")
    } else {
      @write(ended, "{carded_player(card)} is back from the sin bin")
    }
  }
}

// The match at the second when a card had been served, before any whistle in that second.
fn end_of_sin_bin(model: Model, card: ModelEntry) -> Model {
  var then = Model { ..model, now: 0 }
  while not then.has_served(card) { then.now += 1 }
  Model { ..then, entries: model.entries.filter(entry => entry.moment() < then.now) }
}

// Returns false if the entry is refused.
fn Transcript.record(edit self, event: Event, ago: Int) -> Bool {
  if not @model.allows(event, ago) { return false }
  @last_number += 1
  @model.entries.push(ModelEntry { number: @last_number, second: @model.now, event, ago })
  true
}

// Returns false if the undo is refused.
fn Transcript.undo(edit self, number: Int) -> Bool {
  before = @model
  index = before.entries.find_where(entry => entry.number == number) else return false
  if not @model.undo(index) { return false }
  wrong = @told.filter(entry => not @model.entries.has(entry))
  if wrong.is_empty() { return true }

  @told.retain(entry => not wrong.has(entry))
  @back.retain(card => not wrong.has(card))
  @correct("please disregard {wrong.map(entry => cited(before, entry)).join(" and ")}")
  true
}

// Returns false if the amendment is refused.
fn Transcript.amend(edit self, number: Int, meant: Event) -> Bool {
  before = @model
  index = before.entries.find_where(entry => entry.number == number) else return false
  if not @model.amend(index, meant) { return false }
  model = @model
  wrong = @told.filter(entry => not model.entries.has(entry))
  if wrong.is_empty() { return true }

  @told = model.entries.filter(entry => @told.any(known => known.number == entry.number))
  served = at_second(model, model.now - @hold).returned_cards()
  @back.retain(card => not wrong.has(card) and served.has(card.number))
  parts = wrong.map(
    entry => match model.entries.first_where(other => other.number == entry.number) {
      some(right) => "{cited(before, entry)} should read \"{title(model, right)}\""
      none => "please disregard {cited(before, entry)}"
    }
  )

  @correct(parts.join(", and "))
  true
}

fn cited(model: Model, entry: ModelEntry) -> Text {
  "\"{title(model, entry)}\" ({clock_text(as_of(model, entry))})"
}

fn Transcript.correct(edit self, words: Str) {
  when = at_second(@model, @model.now - @hold)
  stopped = if when.last_whistle() is some(:stop) { ". The clock is stopped" } else { "" }

  @write(when, "CORRECTION: {words}{stopped}")
}
