// Makes up what a scorer types. Each team has the shirts 0 to 2, so that entries often meet.
import random
import /src/clock { Whistle }
import /src/scoresheet { Event, Player, Scoring }
import /src/setup { Kind, Method, Side }
import ./model { Model, at_second }
import ./transcript { Line, Transcript }

pub type HoldSeconds = Int where 0 <= it <= 6
pub type SinBinSeconds = Int where 1 <= it <= 15

table points_for(kind: Kind) -> u32 {
  :convertible => 5
  :conversion  => 2
  :other       => 3
}

fn score_of(kind: Kind, side: Side, shirt: u32?) -> Event {
  :score(Scoring {
    side,
    shirt,
    method: Method { kind, points: points_for(kind), name: kind.name },
  })
}

fn one_of<T: Copy>(choices: [T], edit rng: random.Rng) -> T { choices[rng.below(choices.size)] }

// `reopen` isn't here, since it's typed as the end of a half.
const whistles_but_full_time: List<Whistle> = [:kick_off, :stop, :restart, :end_half]

// Matches often end, and are soon reopened, so that most of the time is still play.
pub fn random_event(model: Model, edit rng: random.Rng) -> Event {
  if model.last_whistle() is some(:full_time) {
    if rng.below(3) == 0 { return :whistle(:end_half) }
  } else if rng.below(30) == 0 {
    return :whistle(:full_time)
  }

  player = Player { side: one_of(Side.all, edit rng), shirt: u32(rng.below(3)) }
  kind: Kind = match rng.below(20) {
    0..=3 => :convertible
    4..=7 => :conversion
    8 => :other
    9..=10 => return :card(player, :yellow)
    11 => return :card(player, :red)
    12..=18 => return :whistle(one_of(whistles_but_full_time, edit rng))
    else => return :whistle(one_of(whistles_but_full_time + [Whistle.full_time], edit rng))
  }

  score_of(kind, player.side, if rng.below(4) == 0 { none } else { player.shirt })
}

// Half of them are cards for a few players, since those have the most ways to clash with the rest.
pub fn random_amendment(model: Model, edit rng: random.Rng) -> Event {
  if rng.below(2) == 0 { return random_event(model, edit rng) }
  player = Player { side: :home, shirt: u32(rng.below(2)) }
  :card(player, if rng.below(3) == 0 { :red } else { :yellow })
}

// Half of all K, S and G keys are late, and some go back a second too far.
pub fn random_ago(model: Model, event: Event, edit rng: random.Rng) -> Int {
  if event is not :whistle(:kick_off | :stop | :restart) or rng.below(2) == 0 { return 0 }
  rng.below(seconds_since_whistle(model) + 2)
}

// Before the first whistle, this counts from the start.
fn seconds_since_whistle(model: Model) -> Int {
  model.now - (model.entries.last_where(entry => entry.event is :whistle(_))?.moment() else 0)
}

// A line of any kind, from a scorer who makes every sort of mistake.
fn careless_line(transcript: Transcript, edit rng: random.Rng) -> Line {
  (model, last_number) = (transcript.model, transcript.last_number)

  // A late S seldom meets a return by chance.
  is_just_back = model.returned_cards() != at_second(model, model.now - 4).returned_cards()
  if is_just_back and rng.below(3) == 0 { return :record(:whistle(:stop), rng.below(8)) }

  match rng.below(27) {
    0 => :typo
    1 => :status
    2..=4 => :undo_latest
    5..=7 => :undo(last_number + 1 - rng.below(min(last_number + 2, 7)))
    8..=14 => {
      standing = model.entries.filter(entry => entry.event is not :whistle(_))
      number = if standing.is_empty() or rng.below(4) == 0 {
        last_number + 1 - rng.below(min(last_number + 2, 4))
      } else {
        one_of(standing, edit rng).number
      }

      :amend(number, random_amendment(model, edit rng))
    }
    else => {
      is_idle = model.last_whistle() is none | some(:end_half)
      event = if is_idle and rng.below(2) == 0 {
        :whistle(:kick_off)
      } else {
        random_event(model, edit rng)
      }

      :record(event, random_ago(model, event, edit rng))
    }
  }
}

// A line from a scorer who is late with every K, S and G, and keeps changing the latest entry. All
// the cards are for two players, so that late keys, cards and returns often meet.
fn forgetful_line(transcript: Transcript, edit rng: random.Rng) -> Line {
  (model, last_number) = (transcript.model, transcript.last_number)

  // A red card seldom meets a return that's about to be taken back by chance.
  early = transcript.back.first_where(card => not model.has_served(card))
  if early?.event is some(:card(carded, _)) and rng.below(3) > 0 {
    red = Event.card(carded, :red)
    if model.entries.last()?.event is some(:whistle(_)) { return :record(red, 0) }
    return :amend(last_number, red)
  }

  player = Player { side: :home, shirt: u32(rng.below(2)) }
  kind = one_of([Kind.convertible, Kind.conversion], edit rng)
  event: Event = match rng.below(8) {
    0..=2 => :card(player, :yellow)
    3 => :card(player, :red)
    else => score_of(kind, :home, u32(rng.below(3)))
  }

  match rng.below(16) {
    0 => :status
    1..=2 => :undo_latest
    3 => {
      latest_card = model.entries.last_where(entry => entry.event is :card(_, _))
      :undo(latest_card?.number else last_number)
    }
    4..=6 => :amend(last_number, event)
    7..=11 => :record(event, 0)
    else => {
      whistle: Whistle = match model.last_whistle() {
        none | some(:end_half) => :kick_off
        some(:stop) => :restart
        else => :stop
      }

      if whistle is :stop and rng.below(3) == 0 { return :record(:whistle(:end_half), 0) }
      :record(:whistle(whistle), rng.below(seconds_since_whistle(model) + 1))
    }
  }
}

// `published` is all that followers have once the line has been typed.
pub data Step { second: Int, keys: Text, is_refused: Bool, published: Text }
pub data Script { steps: List<Step>, published_at_end: Text }

// A whole match, with what followers should get from it.
pub fn random_script(
  seed: u32,
  hold: Int,
  sin_bin_seconds: Int,
  is_forgetful: Bool = false,
) -> Script {
  var rng = random.new(seed), steps = List<Step>()
  var transcript = Transcript.new(sin_bin_seconds, hold)
  for _ in 0..81 {
    transcript.wait(rng.below(if is_forgetful { 3 } else { 5 }))
    line = if is_forgetful {
      forgetful_line(transcript, edit rng)
    } else {
      careless_line(transcript, edit rng)
    }

    is_refused = not transcript.enter(line)
    steps.push(Step {
      second: transcript.model.now,
      keys: line.keys(),
      is_refused,
      published: transcript.text,
    })
  }

  transcript.end_input()
  Script { steps, published_at_end: transcript.text }
}
