// Makes up what a scorer types. Each team has the shirts 0 to 2, so that entries often meet.
import random
import /src/clock { Whistle }
import /src/scoresheet { Event, Player, Scoring }
import /src/setup { Kind, Method, Side }
import ./model { Model }

pub type HoldSeconds = Int where 0 <= it <= 6

table points_for(kind: Kind) -> u32 {
  :convertible => 5
  :conversion  => 2
  :other       => 3
}

pub fn score_of(kind: Kind, side: Side, shirt: u32?) -> Event {
  :score(Scoring {
    side,
    shirt,
    method: Method { kind, points: points_for(kind), name: kind.name },
  })
}

fn one_of<T: Copy>(choices: [T], edit rng: random.Rng) -> T { choices[rng.below(choices.size)] }

// `reopen` isn't here, since it's typed as the end of a half.
const whistles_but_full_time: List<Whistle> = [:kick_off, :stop, :restart, :end_half]

// Matches often end, and are soon reopened, so that most of the time is still play.
pub fn random_event(model: Model, edit rng: random.Rng) -> Event {
  if model.last_whistle() is some(:full_time) {
    if rng.below(3) == 0 { return :whistle(:end_half) }
  } else if rng.below(30) == 0 {
    return :whistle(:full_time)
  }

  player = Player { side: one_of(Side.all, edit rng), shirt: u32(rng.below(3)) }
  kind: Kind = match rng.below(20) {
    0..=3 => :convertible
    4..=7 => :conversion
    8 => :other
    9..=10 => return :card(player, :yellow)
    11 => return :card(player, :red)
    12..=18 => return :whistle(one_of(whistles_but_full_time, edit rng))
    else => return :whistle(one_of(whistles_but_full_time + [Whistle.full_time], edit rng))
  }

  score_of(kind, player.side, if rng.below(4) == 0 { none } else { player.shirt })
}

// Half of them are cards for a few players, since those have the most ways to clash with the rest.
pub fn random_amendment(model: Model, edit rng: random.Rng) -> Event {
  if rng.below(2) == 0 { return random_event(model, edit rng) }
  player = Player { side: :home, shirt: u32(rng.below(2)) }
  :card(player, if rng.below(3) == 0 { :red } else { :yellow })
}

// Half of all K, S and G keys are late, and some go back a second too far.
pub fn random_ago(model: Model, event: Event, edit rng: random.Rng) -> Int {
  if event is not :whistle(:kick_off | :stop | :restart) or rng.below(2) == 0 { return 0 }
  rng.below(seconds_since_whistle(model) + 2)
}

// Before the first whistle, this counts from the start.
pub fn seconds_since_whistle(model: Model) -> Int {
  model.now - (model.entries.last_where(entry => entry.event is :whistle(_))?.moment() else 0)
}
