// Reads the scorer's keystrokes.
import ./clock { Whistle }
import ./scoresheet { Card, Event, Player, Scoring }
import ./setup { Setup, Side, parse_number }

pub type Command =
  | record(Event, ago: Duration)  // `ago` is 0s except for a late K, S or G.
  | amend(Int, Event)
  | undo_latest
  | undo(Int)
  | show_status

pub type Typo =
  | unreadable
  | unknown_team
  | unknown_code
  | unknown_shirt(Player)
  | card_without_shirt
  | not_score_or_card
  | not_seconds
  | takes_no_seconds

const digits = ascii_set("0123456789")

// A team's entry has at least two characters, so a team may share its letter with a whistle.
table whistle_for(keys: Str) -> Whistle? {
  "K"  => :kick_off
  "S"  => :stop
  "G"  => :restart
  "H"  => :end_half
  "F"  => :full_time
  else => none
}

table card_for(code: Str) -> Card? {
  "Y"  => :yellow
  "R"  => :red
  else => none
}

pub fn parse(line: Str, setup: Setup) -> Command {
  keys = line.trim().upper_ascii()
  if whistle_for(keys) is some(whistle) { return :record(:whistle(whistle), 0s) }
  if keys.cut('-') is (key, some(seconds)) and whistle_for(key.trim()) is some(whistle) {
    if whistle is not :kick_off | :stop | :restart { fail Typo.takes_no_seconds }
    ago = Duration.from_seconds(parse_number(seconds.trim()) else fail Typo.not_seconds)
    return :record(:whistle(whistle), ago)
  }

  if keys == "?" { return :show_status }
  if keys == "U" { return :undo_latest }
  if keys.strip_prefix("U") is some(number) {
    return :undo(parse_number(number.trim()) else fail Typo.unreadable)
  }

  if keys.cut('=') is (target, some(meant)) and parse_number(target.trim()) is some(number) {
    event = parse_team_entry(meant.trim(), setup) catch :unreadable { fail Typo.not_score_or_card }
    return :amend(number, event)
  }

  :record(parse_team_entry(keys, setup), 0s)
}

// Reads a team's letter, perhaps a shirt number, and a code.
fn parse_team_entry(keys: Str, setup: Setup) -> Event {
  if keys.size < 2 or not keys[0].is_letter() { fail Typo.unreadable }
  side =
    Side.all.first_where(side => setup.team(side).letter == keys[0]) else fail Typo.unknown_team
  rest = keys[1..].trim()
  digit_count = rest.skip(0, digits)
  code = rest[digit_count..].trim()
  shirt = if digit_count == 0 { none } else { parse_shirt(rest[..digit_count], side, setup) }

  if card_for(code) is some(card) {
    return :card(Player { side, shirt: shirt else fail Typo.card_without_shirt }, card)
  }

  :score(Scoring { side, shirt, method: setup.methods.get(code) else fail Typo.unknown_code })
}

fn parse_shirt(text: Str, side: Side, setup: Setup) -> u32 {
  shirt = parse_number(text) else fail Typo.unreadable
  if not setup.team(side).squad.has(shirt) { fail Typo.unknown_shirt(Player { side, shirt }) }
  shirt
}
