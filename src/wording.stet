// Puts updates into words. Each line has the clock and the score, so that it can be read alone.
import ./clock { MatchClock, format_time }
import ./feed { News, Update }
import ./scoresheet { Card, Change, Entry, Player, Score }
import ./setup { Setup, Side }

spec fn written_score(score: Score, setup: Setup) -> [u8] {
  "{setup.home.name} {score.home}, {setup.away.name} {score.away}".bytes
}

pub fn update_line(update: Update, setup: Setup) -> Text {
  // A line is the clock, the news, any word on the lead, and each team's name with its own points.
  claim result.bytes
    == "[{clock_label(update.clock)}] ".bytes
      + news_sentences(update.news, update.clock, setup).join(". ").bytes
      + (if lead_sentence(update, setup) is some(lead) { ". {lead}".bytes } else { [] })
      + ". ".bytes
      + written_score(update.score, setup)
      + ".".bytes

  var sentences = news_sentences(update.news, update.clock, setup)
  if lead_sentence(update, setup) is some(sentence) { sentences.push(sentence) }
  sentences.push(score_text(update.score, setup))
  "[{clock_label(update.clock)}] {sentences.join(". ")}."
}

pub fn score_text(score: Score, setup: Setup) -> Text {
  "{setup.home.name} {score.home}, {setup.away.name} {score.away}"
}

pub fn clock_label(clock: MatchClock) -> Text {
  match clock.phase {
    :before_kick_off => "Before kick-off"
    :running | :stopped => "{half_name(clock.half)}, {format_time(clock.time_in_half())}"
    :interval => if clock.half == 1 { "Half-time" } else { "Break" }
    :full_time => "Full time"
  }
}

fn half_name(half: Int) -> Text {
  match half {
    1 => "1st half"
    2 => "2nd half"
    3 => "Extra time"
    else => "Extra period {half - 2}"
  }
}

pub fn player_name(player: Player, setup: Setup) -> Text {
  team = setup.team(player.side)
  name = team.squad.get(player.shirt) else panic("shirt numbers are checked as they're typed")
  "{name} ({team.name})"
}

table card_name(card: Card) -> Str {
  :yellow        => "Yellow card"
  :second_yellow => "Second yellow card"
  :red           => "Red card"
}

pub fn headline(entry: Entry, setup: Setup) -> Text {
  match entry.event {
    :whistle(:kick_off) => "{half_name(entry.clock.half)} kicks off"
    :whistle(:stop) => "The clock is stopped"
    :whistle(:restart) => "Play resumes"
    :whistle(:end_half) => "{half_name(entry.clock.half)} is over"
    :whistle(:full_time) => "The match is over"
    :whistle(:reopen) => "The match is not over after all"
    :card(player, card) => "{card_name(card)} for {player_name(player, setup)}"
    :score(scoring) => {
      shirt = scoring.shirt else return "{scoring.method.name} for {setup.team(scoring.side).name}"
      "{scoring.method.name} by {player_name(Player { side: scoring.side, shirt }, setup)}"
    }
  }
}

fn news_sentences(news: News, clock: MatchClock, setup: Setup) -> List<Text> {
  match news {
    :happened(entry) => entry_sentences(entry, setup)
    :returned(sin_bin) => ["{player_name(sin_bin.player, setup)} is back from the sin bin"]
    :returned_earlier(sin_bin, ended) => {
      name = player_name(sin_bin.player, setup)
      ["Late entry: {name} came back from the sin bin ({clock_label(ended)})"]
    }
    :return_withdrawn(sin_bin) => {
      ["CORRECTION: {player_name(sin_bin.player, setup)} is still in the sin bin"]
    }
    :withdrawn(entries) => {
      quotes = entries.map(entry => quote(entry, setup))
      correction_sentences("please disregard {quotes.join(" and ")}", clock)
    }
    :amended(changes) => {
      clauses = changes.map(change => change_clause(change, setup))
      correction_sentences(clauses.join(", and "), clock)
    }
  }
}

fn correction_sentences(text: Str, clock: MatchClock) -> List<Text> {
  correction = "CORRECTION: {text}"
  if clock.phase is :stopped { [correction, "The clock is stopped"] } else { [correction] }
}

fn quote(entry: Entry, setup: Setup) -> Text {
  "\"{headline(entry, setup)}\" ({clock_label(entry.clock)})"
}

fn change_clause(change: Change, setup: Setup) -> Text {
  amended = change.amended else return "please disregard {quote(change.original, setup)}"
  "{quote(change.original, setup)} should read \"{headline(amended, setup)}\""
}

fn entry_sentences(entry: Entry, setup: Setup) -> List<Text> {
  claim if entry.event is :card(_, :yellow) and entry.clock.phase is not :full_time {
    result.last() == "Off for {format_time(setup.sin_bin)} of playing time"
  }

  is_after_half = entry.event is not :whistle(_) and entry.clock.phase is :interval | :full_time
  first = "{if is_after_half { "Late entry: " } else { "" }}{headline(entry, setup)}"
  if entry.clock.phase is :full_time { return [first] }
  match entry.event {
    :card(_, :yellow) => [first, "Off for {format_time(setup.sin_bin)} of playing time"]
    :card(_, :second_yellow | :red) => [first, "Off for the rest of the match"]
    :score(_) | :whistle(_) => [first]
  }
}

// Mentions a change of lead, or once the match is over, the result.
fn lead_sentence(update: Update, setup: Setup) -> Text? {
  spec margin = update.score.home - update.score.away
  spec margin_before = update.score_before.home - update.score_before.away
  spec ahead = if margin > 0 { setup.home.name } else { setup.away.name }
  claim if update.clock.phase is :full_time {
    result == if margin == 0 { "It's a draw" } else { "{ahead} win" }
  } else if margin * margin_before > 0 or margin == margin_before {
    result is none
  } else if margin == 0 {
    result == "The scores are level"
  } else {
    result
      == if update.news is :withdrawn(_) | :amended(_) {
        "{ahead} lead"
      } else {
        "{ahead} take the lead"
      }
  }

  is_over = update.clock.phase is :full_time
  if not is_over and leader(update.score) == leader(update.score_before) { return none }
  side = leader(update.score)
    else return if is_over { "It's a draw" } else { "The scores are level" }
  verb = if is_over {
    "win"
  } else if update.news is :withdrawn(_) | :amended(_) {
    "lead"
  } else {
    "take the lead"
  }

  "{setup.team(side).name} {verb}"
}

fn leader(score: Score) -> Side? {
  if score.home > score.away { :home } else if score.away > score.home { :away } else { none }
}
