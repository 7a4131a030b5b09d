// The scorer's desk: takes typed lines and the time, and gives back the lines to print.
import printf
import ./clock { Phase, format_time, parse_time }
import ./feed { Feed, Update }
import ./scoresheet { Entry, Event, Refusal }
import ./setup { Setup }
import ./shorthand { Command, Typo }
import ./wording { clock_label, headline, player_name, score_text, update_line }

// Updates are for followers, and notes are only for the scorer.
pub type Output = update(Text) | note(Text)

// What a plain U would do now. A ? leaves this as it was.
type PlainUndo = undoes_latest | blocked_by_refusal | blocked_by_amendment

pub type Desk {
  setup: Setup,
  feed: Feed,
  outputs: List<Output> = [],
  plain_undo: PlainUndo = :undoes_latest,
  pub readonly has_refused_any: Bool = false,
}
  // The sin bin that followers read about is the one that's timed.
  claim @feed.sheet.sin_bin == @setup.sin_bin

pub fn Desk.new(take setup: Setup, hold: Duration) -> Desk {
  claim result.feed.hold == hold and identical(result.setup, old setup)

  Desk { feed: Feed.new(setup.sin_bin, hold), setup }
}

pub fn Desk.take_outputs(edit self) -> List<Output> {
  claim result == old @outputs and @outputs.is_empty()

  replace(edit @outputs, [])
}

pub fn Desk.advance_to(edit self, now: Duration) {
  claim @feed.now == now and @feed.hold == old @feed.hold and @feed.is_up_to_date()

  @feed.advance_to(now)
  @publish_due()
}

// No undo can come once the input has ended, so nothing has to wait any longer.
pub fn Desk.finish(edit self) {
  claim identical(@feed.sheet, old @feed.sheet)
  claim every entry in @feed.sheet.entries { @feed.is_published(entry) }

  // Followers get the match up to the moment when the input ended, and no further.
  claim @feed.now - @feed.hold == old @feed.now and @feed.is_up_to_date()

  @feed.stop_waiting()
  @publish_due()
}

pub fn Desk.enter(edit self, line: Str) {
  claim @feed.now == old @feed.now and @feed.hold == old @feed.hold
  claim if (old @feed).is_up_to_date() { @feed.is_up_to_date() }

  // An entry, an amendment or a numbered undo is always tried as it was typed, whatever came
  // before.
  claim is_blank_or_comment(line) or shorthand.parse(line: line) called
  claim after shorthand.parse returned :record(typed, lateness) {
    Feed.record(event: typed, ago: lateness) called
  }

  claim after shorthand.parse returned :undo(asked) { Feed.undo(number: asked) called }
  claim after shorthand.parse returned :amend(asked, meant) {
    Feed.amend(number: asked, event: meant) called
  }

  claim Feed.record.calls.size <= 1
  claim if shorthand.parse returned :show_status { @plain_undo == old @plain_undo }

  // A line undoes or amends at most what it asks for, and every correction that results is
  // published.
  claim Feed.undo.calls.size <= 1
  claim before Feed.undo(feed, number) {
    any shorthand.parse returned command {
      command == :undo(number)
        or (command is :undo_latest and feed.sheet.entries.last()?.number == number)
    }
  }

  claim Feed.amend.calls.size <= 1
  claim before Feed.amend(_, number, event) {
    any shorthand.parse returned command { command == :amend(number, event) }
  }

  claim after Feed.undo returned some(correction) { Desk.publish(update: correction) called }
  claim after Feed.amend returned some(correction) { Desk.publish(update: correction) called }

  if is_blank_or_comment(line) { return }
  @run(shorthand.parse(line, @setup)) catch failure {
    reason = match failure {
      Typo(typo) => explain_typo(typo, @setup)
      Refusal(refusal) => explain_refusal(refusal, @setup)
    }

    return @refuse(line, reason)
  }

  @publish_due()
}

// Takes a line such as "1:12 N7T", which begins with the real time at which it was typed.
pub fn Desk.enter_timed(edit self, line: Str) {
  claim @feed.hold == old @feed.hold
  claim if (old @feed).is_up_to_date() { @feed.is_up_to_date() }

  if is_blank_or_comment(line) { return }
  text = line.trim().replace("\t", " ")
  (stamp, keys) = text.cut(' ')
  now = parse_time(stamp) else return @refuse(line, "expected a time first, such as 1:12")
  if now < @feed.now {
    return @refuse(line, "the time is already {format_time(@feed.now)}")
  }

  @advance_to(now)
  @enter(keys else "")
}

fn is_blank_or_comment(line: Str) -> Bool { line.is_blank() or line.trim().starts_with("#") }

fn Desk.refuse(edit self, line: Str, reason: Str) {
  @plain_undo = :blocked_by_refusal
  @has_refused_any = true
  @note("REFUSED {printf.replace_control_chars(line.trim())}: {reason}")
}

fn Desk.note(edit self, text: Str) {
  claim @outputs == old @outputs + [:note(text)]

  @outputs.push(:note(text))
}

fn Desk.publish(edit self, update: Update) {
  claim @outputs == old @outputs + [:update(update_line(update, @setup))]

  @outputs.push(:update(update_line(update, @setup)))
}

fn Desk.publish_due(edit self) {
  claim @feed.is_up_to_date()
  claim after Feed.next_update returned some(due) { Desk.publish(update: due) called }

  while @feed.next_update() is some(update) { @publish(update) }
}

fn Desk.run(edit self, command: Command) {
  claim if fails { identical(@feed, old @feed) }

  // A ? only prints, so it can't change what any later line does.
  claim if command is :show_status { identical(self, Desk { ..old self, outputs: @outputs }) }

  match command {
    :record(event, ago) => @record(event, ago)
    :amend(number, event) => @amend(number, event)
    :undo(number) => @undo(number)
    :undo_latest => @undo_latest()
    :show_status => return @show_status()
  }

  @plain_undo = if command is :amend(_, _) { :blocked_by_amendment } else { :undoes_latest }
}

fn Desk.record(edit self, event: Event, ago: Duration) {
  entry = @feed.record(event, ago)
  confirmation = numbered(entry, @setup)

  // A score while the clock isn't running often means that a G or a K was forgotten.
  if event is :score(_) and entry.clock.phase is :stopped | :interval {
    return @note("{confirmation} ({explain_phase(entry.clock.phase)})")
  }

  // Ctrl-C would also end a program that the updates are piped to, before it had the result.
  if event is :whistle(:full_time) { return @note("{confirmation} ({full_time_hint})") }

  @note(confirmation)
}

const full_time_hint =
  "Ctrl-D ends the program and publishes what's waiting, and H reopens the match"

// A scorer who sees a typo or a wrong amendment types U by reflex. That mustn't erase a good entry.
fn Desk.undo_latest(edit self) {
  latest = @feed.sheet.entries.last() else return @note("There's nothing to undo")
  reason = match @plain_undo {
    :undoes_latest => return @undo(latest.number)
    :blocked_by_refusal => "That line was refused, so it needs no undo"
    :blocked_by_amendment => "An amendment can't be undone, only amended again"
  }

  @note("{reason}. Another U undoes {numbered(latest, @setup)}")
}

fn Desk.undo(edit self, number: Int) {
  removed = @feed.sheet.entries.filter(entry => entry.falls_with(number))
  correction = @feed.undo(number)
  for entry in removed { @note_undone(entry) }
  if correction is some(update) { @publish(update) }
}

fn Desk.note_undone(edit self, entry: Entry) {
  outcome = if @feed.is_published(entry) { "Corrected" } else { "Erased" }
  @note("{outcome} {numbered(entry, @setup)}")
}

fn Desk.amend(edit self, number: Int, event: Event) {
  affected = @feed.sheet.entries.filter(entry => entry.falls_with(number))
  correction = @feed.amend(number, event)
  for original in affected {
    match @feed.sheet.entry(original.number) {
      none => @note_undone(original)
      some(entry) => if entry.number == number or entry != original {
        @note("Amended {numbered(entry, @setup)}")
      }
    }
  }

  if correction is some(update) { @publish(update) }
}

fn Desk.show_status(edit self) {
  sheet = @feed.sheet
  var lines = sheet.entries.map(entry => {
    mark = if @feed.is_published(entry) { "" } else { " (waiting)" }
    "{numbered(entry, @setup)} [{clock_label(entry.clock)}]{mark}"
  })

  clock = sheet.clock_at(@feed.now)
  stopped = if clock.phase is :stopped { ", clock stopped" } else { "" }
  score = score_text(sheet.score_through(sheet.last_number), @setup)
  lines.push("Now: {clock_label(clock)}{stopped}. {score}")
  for line in lines { @note(line) }
}

fn numbered(entry: Entry, setup: Setup) -> Text { "{entry.number}. {headline(entry, setup)}" }

fn explain_typo(typo: Typo, setup: Setup) -> Text {
  (home, away) = (Char(setup.home.letter), Char(setup.away.letter))
  match typo {
    :unreadable => "expected a team's letter, a shirt number and a code, or K, S, G, H, F, U or ?"
    :unknown_team => "the teams are {home} and {away}"
    :unknown_code => "the codes are {setup.methods.keys().join(", ")}, Y and R"
    :card_without_shirt => "a card needs a shirt number"
    :not_score_or_card => "expected a score or a card after the ="
    :not_seconds => "expected whole seconds after the -, as in G-40"
    :takes_no_seconds => "only K, S and G take a number of seconds"
    :unknown_shirt(player) => {
      "{setup.team(player.side).name} have no number {player.shirt}. {shirt_hint}"
    }
  }
}

const shirt_hint = "A score can be typed without a shirt number"

fn explain_refusal(refusal: Refusal, setup: Setup) -> Text {
  match refusal {
    :out_of_turn(phase) => explain_phase(phase)
    :before_start => "that's before the program started"
    :before_whistle(number) => "that's before the whistle of entry {number}"
    :behind_entry(number) => {
      "entry {number} has a later match clock, so give fewer seconds, or undo it first"
    }
    :no_try(side) => "{setup.team(side).name} have no try waiting for a conversion"
    :in_sin_bin(player, time_left) => {
      "{player_name(player, setup)} is in the sin bin for {format_time(time_left.round_up(1s))} more. {shirt_hint}"
    }
    :sent_off(player) => "{player_name(player, setup)} has been sent off"
    :no_such_entry(number) => "no entry {number} is standing, and ? lists the ones that are"
    :not_latest(number) => "entry {number} set the clock, so undo the entries after it first"
    :has_second_yellow(number) => "undo the second yellow card first, with U{number}"
    :clock_entry(number) =>
      "entry {number} set the clock, and only a score or a card can be amended"
    :refused_then(reason) => "at that point in the match, {explain_refusal(reason, setup)}"
    :later_refused(number, reason) => {
      "entry {number} would then be refused, since {explain_refusal(reason, setup)}"
    }
    :later_yellow_changes(number) => {
      "that would change whether entry {number} is a second yellow card"
    }
  }
}

table explain_phase(phase: Phase) -> Str {
  :before_kick_off => "the match hasn't started, and K kicks off"
  :running         => "the clock is already running"
  :stopped         => "the clock is stopped, and G restarts it"
  :interval        => "the half is over, and K kicks off the next"
  :full_time       => "the match is over, and H reopens it"
}
