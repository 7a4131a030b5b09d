// Types random matches into the whole program, and compares every line that followers get with a
// transcript that's written from the slow model.
import random
import unix
import server/scenarios { HostProcess, run_command, start_command, wait }
import ../../clock { Whistle }
import ../../desk { Desk }
import ../faults { BrokenInput, SlowReader }
import ../../main
import ./generators {
  HoldSeconds, random_ago, random_amendment, random_event, score_of, seconds_since_whistle,
}
import ./model { Model, ModelEntry, as_of, at_second }
import ../../scoresheet { Event, Player, Scoring }
import ../../setup { Draft, Kind, Method, Side }

const teams: List<Text> = ["Ba", "Nadi"]
const players: List<Text> = ["Jone", "Meli", "Peni", "Semi", "Epeli", "Ratu"]

fn match_file(sin_bin_seconds: Int) -> Text {
  "try T 5 Try\nconversion C 2 Conversion\nscore P 3 Penalty\n"
    + "team B Ba\n0 Jone\n1 Meli\n2 Peni\nteam N Nadi\n0 Semi\n1 Epeli\n2 Ratu\n"
    + "sin-bin {stamp(sin_bin_seconds)}\n"
}

fn stamp(seconds: Int) -> Text { "{seconds / 60}:{seconds % 60 / 10}{seconds % 10}" }

fn who(side: Side, shirt: u32) -> Text {
  "{players[3 * Int(side) + Int(shirt)]} ({teams[Int(side)]})"
}

table method_name(kind: Kind) -> Str {
  :convertible => "Try"
  :conversion  => "Conversion"
  :other       => "Penalty"
}

fn keys_for(event: Event) -> Text {
  match event {
    :whistle(whistle) => ["K", "S", "G", "H", "F"][Int(whistle)]
    :card(player, card) => {
      "{teams[Int(player.side)][..1]}{player.shirt}{if card is :red { "R" } else { "Y" }}"
    }
    :score(scoring) => {
      shirt = scoring.shirt.map(shirt => "{shirt}") else ""
      "{teams[Int(scoring.side)][..1]}{shirt}{method_name(scoring.method.kind)[..1]}"
    }
  }
}

fn period(model: Model) -> Text {
  kick_offs = model.entries.count(entry => entry.event is :whistle(:kick_off))
  if kick_offs > 3 { return "Extra period {kick_offs - 2}" }
  ["1st half", "2nd half", "Extra time"][kick_offs - 1]
}

fn clock_text(model: Model) -> Text {
  start = model.entries.last_where(entry => entry.event is :whistle(:kick_off))
    else return "Before kick-off"
  match model.last_whistle() {
    some(:full_time) => "Full time"
    some(:end_half) => if period(model) == "1st half" { "Half-time" } else { "Break" }
    else => "{period(model)}, {stamp(model.seconds_played(start.moment(), model.now))}"
  }
}

fn follows_full_time(model: Model, entry: ModelEntry) -> Bool {
  earlier = Model { ..model, entries: model.entries.filter(other => other.number < entry.number) }
  earlier.last_whistle() is some(:full_time)
}

fn title(model: Model, entry: ModelEntry) -> Text {
  match entry.event {
    :whistle(:kick_off) => "{period(as_of(model, entry))} kicks off"
    :whistle(:stop) => "The clock is stopped"
    :whistle(:restart) => "Play resumes"
    :whistle(:end_half) if follows_full_time(model, entry) => "The match is not over after all"
    :whistle(:end_half) => "{period(as_of(model, entry))} is over"
    :whistle(:full_time) => "The match is over"
    :whistle(:reopen) => panic("the model keeps an H as it was typed")
    :card(player, :red) => "Red card for {who(player.side, player.shirt)}"
    :card(player, _) => {
      color = if model.is_second_yellow(entry) { "Second yellow" } else { "Yellow" }
      "{color} card for {who(player.side, player.shirt)}"
    }
    :score(scoring) => match scoring.shirt {
      some(shirt) => "{method_name(scoring.method.kind)} by {who(scoring.side, shirt)}"
      none => "{method_name(scoring.method.kind)} for {teams[Int(scoring.side)]}"
    }
  }
}

fn story(model: Model, entry: ModelEntry) -> Text {
  text = title(model, entry)
  if entry.event is :whistle(_) { return text }
  whistle = as_of(model, entry).last_whistle()
  if whistle is some(:full_time) { return "Late entry: {text}" }
  late = if whistle is some(:end_half) { "Late entry: " } else { "" }
  if entry.event is :score(_) { return "{late}{text}" }
  if entry.event is :card(_, :red) or model.is_second_yellow(entry) {
    return "{late}{text}. Off for the rest of the match"
  }

  "{late}{text}. Off for {stamp(model.sin_bin_seconds)} of playing time"
}

fn carded_player(card: ModelEntry) -> Text {
  :card(player, _) = card.event else panic("only a card has a return")
  who(player.side, player.shirt)
}

// `told` has the entries that followers believe in, and `back` the cards that they think are
// served.
type Transcript {
  model: Model,
  hold: Int,
  last_number: Int = 0,
  ignores_undo: Bool = false,
  caught_up_to: Int = 0,
  told: List<ModelEntry> = [],
  back: List<ModelEntry> = [],
  margin: Int = 0,
  text: Text = "",
}

fn Transcript.points(self, side: Side) -> Int {
  @told.sum(entry => match entry.event {
    :score(scoring) if scoring.side == side => Int(scoring.method.points)
    else => 0
  })
}

fn Transcript.write(edit self, when: Model, news: Str) {
  (home, away) = (@points(:home), @points(:away))
  ahead = if home > away { "Ba" } else { "Nadi" }
  lead = if when.last_whistle() is some(:full_time) {
    if home == away { " It's a draw." } else { " {ahead} win." }
  } else if (home - away).sign() == @margin.sign() {
    ""
  } else if home == away {
    " The scores are level."
  } else {
    if news.starts_with("CORRECTION") { " {ahead} lead." } else { " {ahead} take the lead." }
  }

  @margin = home - away
  @text.add("[{clock_text(when)}] {news}.{lead} Ba {home}, Nadi {away}.\n")
}

// Tells followers whatever they don't know yet about what had been typed by this second.
fn Transcript.catch_up(edit self, horizon: Int) {
  model = @model
  for second in @caught_up_to..=horizon {
    @caught_up_to = second
    @settle_returns(Model { ..model, entries: @told, now: second })
    for entry in model.entries {
      if entry.second == second and not @told.has(entry) {
        @take_back_returns(as_of(model, entry))
        @told.push(entry)
        @write(as_of(model, entry), story(model, entry))
        @settle_returns(Model { ..model, entries: @told, now: second })
      }
    }
  }
}

fn Transcript.take_back_returns(edit self, known: Model) {
  early = @back.filter(card => not known.has_served(card))
  for card in early {
    @write(known, "CORRECTION: {carded_player(card)} is still in the sin bin")
  }

  @back.retain(card => not early.has(card))
}

// Makes the returns agree with the match as followers know it.
fn Transcript.settle_returns(edit self, known: Model) {
  @take_back_returns(known)
  served = known.returned_cards()
  for card in known.entries.filter(card => served.has(card.number) and not @back.has(card)) {
    @back.push(card)
    ended = end_of_sin_bin(known, card)
    if known.entries.any(entry => as_of(known, entry).has_served(card)) {
      news = "{carded_player(card)} came back from the sin bin ({clock_text(ended)})"
      @write(known, "Late entry: {news}")
    } else {
      @write(ended, "{carded_player(card)} is back from the sin bin")
    }
  }
}

// The match at the second when a card had been served, before any whistle in that second.
fn end_of_sin_bin(model: Model, card: ModelEntry) -> Model {
  var then = Model { ..model, now: 0 }
  while not then.has_served(card) { then.now += 1 }
  Model { ..then, entries: model.entries.filter(entry => entry.moment() < then.now) }
}

// Returns false if the undo is refused.
fn Transcript.undo(edit self, number: Int) -> Bool {
  before = @model
  index = before.entries.find_where(entry => entry.number == number) else return false
  if not @model.undo(index) { return false }
  wrong = @told.filter(entry => not @model.entries.has(entry))
  if wrong.is_empty() { return true }

  @told.retain(entry => not wrong.has(entry))
  @back.retain(card => not wrong.has(card))
  @correct("please disregard {wrong.map(entry => cited(before, entry)).join(" and ")}")
  true
}

// Returns false if the amendment is refused.
fn Transcript.amend(edit self, number: Int, meant: Event) -> Bool {
  before = @model
  index = before.entries.find_where(entry => entry.number == number) else return false
  if not @model.amend(index, meant) { return false }
  model = @model
  wrong = @told.filter(entry => not model.entries.has(entry))
  if wrong.is_empty() { return true }

  @told = model.entries.filter(entry => @told.any(known => known.number == entry.number))
  served = at_second(model, model.now - @hold).returned_cards()
  @back.retain(card => not wrong.has(card) and served.has(card.number))
  parts = wrong.map(
    entry => match model.entries.first_where(other => other.number == entry.number) {
      some(right) => "{cited(before, entry)} should read \"{title(model, right)}\""
      none => "please disregard {cited(before, entry)}"
    }
  )

  @correct(parts.join(", and "))
  true
}

fn cited(model: Model, entry: ModelEntry) -> Text {
  "\"{title(model, entry)}\" ({clock_text(as_of(model, entry))})"
}

fn Transcript.correct(edit self, words: Str) {
  when = at_second(@model, @model.now - @hold)
  stopped = if when.last_whistle() is some(:stop) { ". The clock is stopped" } else { "" }

  @write(when, "CORRECTION: {words}{stopped}")
}

// Makes up the scorer's next line. Returns its keys, and whether it's accepted.
fn Transcript.type_line(edit self, edit rng: random.Rng) -> (Text, Bool) {
  // A late S seldom meets a return by chance.
  is_just_back = @model.returned_cards() != at_second(@model, @model.now - 4).returned_cards()
  if is_just_back and rng.below(3) == 0 { return @type_entry(:whistle(:stop), ago: rng.below(8)) }

  match rng.below(27) {
    0 => ("B9T", false)
    1 => ("?", true)
    2..=4 => @type_undo()
    5..=7 => {
      number = @last_number + 1 - rng.below(min(@last_number + 2, 7))
      ("U{number}", @undo(number))
    }
    8..=14 => {
      standing = @model.entries.filter(entry => entry.event is not :whistle(_))
      number = if standing.is_empty() or rng.below(4) == 0 {
        @last_number + 1 - rng.below(min(@last_number + 2, 4))
      } else {
        standing[rng.below(standing.size)].number
      }

      meant = random_amendment(@model, edit rng)
      ("{number}={keys_for(meant)}", @amend(number, meant))
    }
    else => {
      is_idle = @model.last_whistle() is none | some(:end_half)
      event = if is_idle and rng.below(2) == 0 {
        :whistle(:kick_off)
      } else {
        random_event(@model, edit rng)
      }

      @type_entry(event, random_ago(@model, event, edit rng))
    }
  }
}

// A line from a scorer who is late with every K, S and G, and keeps changing the latest entry. All
// the cards are for two players, so that late keys, cards and returns often meet.
fn Transcript.type_forgetful_line(edit self, edit rng: random.Rng) -> (Text, Bool) {
  // A red card seldom meets a return that's about to be taken back by chance.
  early = @back.first_where(card => not @model.has_served(card))
  if early?.event is some(:card(carded, _)) and rng.below(3) > 0 {
    red = Event.card(carded, :red)
    if @model.entries.last()?.event is some(:whistle(_)) { return @type_entry(red, ago: 0) }
    return ("{@last_number}={keys_for(red)}", @amend(@last_number, red))
  }

  player = Player { side: :home, shirt: u32(rng.below(2)) }
  kind = [Kind.convertible, Kind.conversion][rng.below(2)]
  event: Event = match rng.below(8) {
    0..=2 => :card(player, :yellow)
    3 => :card(player, :red)
    else => score_of(kind, :home, u32(rng.below(3)))
  }

  match rng.below(16) {
    0 => ("?", true)
    1..=2 => @type_undo()
    3 => {
      number =
        @model.entries.last_where(entry => entry.event is :card(_, _))?.number else @last_number
      ("U{number}", @undo(number))
    }
    4..=6 => ("{@last_number}={keys_for(event)}", @amend(@last_number, event))
    7..=11 => @type_entry(event, ago: 0)
    else => {
      whistle: Whistle = match @model.last_whistle() {
        none | some(:end_half) => :kick_off
        some(:stop) => :restart
        else => :stop
      }

      if whistle is :stop and rng.below(3) == 0 { return @type_entry(:whistle(:end_half), ago: 0) }
      @type_entry(:whistle(whistle), ago: rng.below(seconds_since_whistle(@model) + 1))
    }
  }
}

fn Transcript.type_undo(edit self) -> (Text, Bool) {
  if @model.entries.last() is some(latest) and not @ignores_undo { _ = @undo(latest.number) }
  ("U", true)
}

fn Transcript.type_entry(edit self, event: Event, ago: Int) -> (Text, Bool) {
  keys = if ago == 0 { keys_for(event) } else { "{keys_for(event)}-{ago}" }
  if not @model.allows(event, ago) { return (keys, false) }
  @last_number += 1
  @model.entries.push(ModelEntry { number: @last_number, second: @model.now, event, ago })
  (keys, true)
}

// `published` is all that followers have once the line has been typed.
data Step { second: Int, keys: Text, is_refused: Bool, published: Text }
data Script { steps: List<Step>, published_at_end: Text }

fn random_script(seed: u32, hold: Int, sin_bin_seconds: Int, is_forgetful: Bool = false) -> Script {
  var rng = random.new(seed), steps = List<Step>()
  var transcript = Transcript { model: Model { sin_bin_seconds }, hold }
  for _ in 0..81 {
    transcript.model.now += rng.below(if is_forgetful { 3 } else { 5 })
    now = transcript.model.now
    transcript.catch_up(now - hold)
    (keys, is_accepted) = if is_forgetful {
      transcript.type_forgetful_line(edit rng)
    } else {
      transcript.type_line(edit rng)
    }

    if keys != "?" {
      transcript.ignores_undo = not is_accepted or keys.contains("=")
    }

    transcript.catch_up(now - hold)
    steps.push(Step { second: now, keys, is_refused: not is_accepted, published: transcript.text })
  }

  transcript.catch_up(transcript.model.now)
  Script { steps, published_at_end: transcript.text }
}

// A live script begins this long after the program. It's under a second, so that a late key can go
// back to the script's second 0 and no further.
const start_up = 900ms

type SinBinSeconds = Int where 1 <= it <= 15

test "the desk gives each line of the transcript when it's due" (
  seed: u32,
  hold: HoldSeconds,
  sin_bin: SinBinSeconds,
) {
  check_desk(random_script(seed, hold, sin_bin), hold, sin_bin)
}

test "the desk gives the transcript of a scorer who is late with every whistle" (
  seed: u32,
  hold: HoldSeconds,
  sin_bin: SinBinSeconds,
) {
  check_desk(random_script(seed, hold, sin_bin, is_forgetful: true), hold, sin_bin)
}

fn check_desk(script: Script, hold: Int, sin_bin: Int) {
  var draft = Draft.new()
  draft.add_file(match_file(sin_bin))
  var desk = Desk.new(draft.finish(), 1s * hold), published = ""
  for step in script.steps {
    desk.advance_to(1s * step.second)
    desk.enter(step.keys)
    outputs = desk.take_outputs()
    for output in outputs {
      if output is :update(line) { published.add("{line}\n") }
    }

    expect published == step.published
    expect outputs.any(output => output is :note(text) and text.starts_with("REFUSED"))
      == step.is_refused

    // However a match ends, the scorer is told how to leave without losing what's waiting.
    expect outputs.any(output => output is :note(text) and text.contains("Ctrl-D"))
      == (step.keys == "F" and not step.is_refused)
  }
}

test "a replay prints the transcript" (seed: u32, hold: HoldSeconds, sin_bin: SinBinSeconds)
    with scenarios {
  script = random_script(seed, hold, sin_bin)
  input = script.steps.map(step => "{stamp(step.second)} {step.keys}\n").join("")
  scenarios.run(main.main, autostart: false, files: [("match", match_file(sin_bin))], () => {
    result = run_command("match --replay --hold {hold}s", input: input)
    expect result.stdout == script.published_at_end
    expect result.exit_code == if script.steps.any(step => step.is_refused) { 1 } else { 0 }
  })
}

// Lines are typed exactly on the second, as the model has them.
test "a live match prints the transcript as it goes" (
  seed: u32,
  hold: HoldSeconds,
  sin_bin: SinBinSeconds,
) with scenarios {
  script = random_script(seed, hold, sin_bin)
  scenarios.run(main.main, autostart: false, files: [("match", match_file(sin_bin))], () => {
    process = start_command("match --hold {hold}s")
    wait(start_up)
    var elapsed = 0s
    for steps in script.steps.chunks_by(step => step.second) {
      wait(1s * steps[0].second - elapsed)
      for step in steps { process.type_text("{step.keys}\n") }
      wait(500ms)
      elapsed = 1s * steps[0].second + 500ms
      expect process.stdout() == steps[steps.size - 1].published
    }

    process.close_input()
    expect process.wait_for_exit(1s) is not none
    expect process.stdout() == script.published_at_end
  })
}

table Ending  | signal: unix.SignalKind? | exit_code: Int {
  failed_read | none                     | 2
  interrupt   | :int                     | 130
  shutdown    | :term                    | 143
  hang_up     | :hup                     | 129
}

test "however a match is cut off, followers get every line that was typed in full" (
  seed: u32,
  hold: HoldSeconds,
  is_replay: Bool,
  ending: Ending,
) with scenarios {
  script = random_script(seed, hold, sin_bin_seconds: 12)
  scenarios.run(
    () => with Stdin = BrokenInput {} { main.main() },
    autostart: false,
    files: [("match", match_file(12))],
    () => {
      process = start_command("match --hold {hold}s {if is_replay { "--replay" } else { "" }}")
      type_script(process, script, is_replay)
      process.type_text(if is_replay { "99:00 U" } else { "U" })
      wait(500ms)
      if ending.signal is some(kind) { process.signal(kind) } else { process.close_input() }
      expect process.wait_for_exit(1s) == ending.exit_code
      expect process.stdout() == script.published_at_end
    },
  )
}

fn type_script(process: HostProcess, script: Script, has_times: Bool) {
  wait(start_up)
  var second = 0
  for step in script.steps {
    wait(1s * (step.second - second))
    second = step.second
    process.type_text(if has_times { "{stamp(second)} {step.keys}\n" } else { "{step.keys}\n" })
  }
}

test "a slow reader delays the transcript, but changes none of it" (
  seed: u32,
  hold: HoldSeconds,
  delay_ms: u16,
) with scenarios {
  script = random_script(seed, hold, sin_bin_seconds: 12)
  scenarios.run(
    () => with Stdout = SlowReader { delay: 1ms * Int(delay_ms) } { main.main() },
    autostart: false,
    files: [("match", match_file(12))],
    () => {
      process = start_command("match --hold {hold}s")
      type_script(process, script, has_times: false)
      wait(500ms)
      process.close_input()
      expect process.wait_for_exit(2h) is not none
      expect process.stdout() == script.published_at_end
    },
  )
}
