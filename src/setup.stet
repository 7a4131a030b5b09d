// Reads the squad lists and the scoring table.
import unicode
import ./clock

const default_sin_bin = 2m

// Home is the team that's listed first.
pub type Side = home | away

pub data Team { letter: u8, name: Text, squad: Map<u32, Text> }

// Only a score of the kind `convertible`, which is a try, earns a conversion.
pub type Kind = convertible | conversion | other

// One row of the scoring table.
pub data Method { kind: Kind, points: u32, name: Text }

pub data Setup { home: Team, away: Team, methods: Map<Text, Method>, sin_bin: Duration }

pub fn Setup.team(self, side: Side) -> read Team {
  match side {
    :home => @home
    :away => @away
  }
}

pub table Problem  | message: Str {
  unknown_line     | "expected team, try, conversion, score, sin-bin or a shirt number"
  unsafe_character | "the line has a control character"
  bad_team         | "expected a letter and a name, as in: team N Namatakula"
  reserved_letter  | "U is for undo, so it can't be a team's letter"
  repeated_letter  | "both teams have the same letter"
  third_team       | "a match has only two teams"
  missing_team     | "a match needs two teams, each with a line such as: team N Namatakula"
  no_team_yet      | "a player has to come after a team line in the same file"
  missing_name     | "expected a name after the shirt number"
  repeated_shirt   | "this team already has that shirt number"
  bad_method       | "expected a code of letters, points and a name, as in: try T 5 Try"
  reserved_code    | "Y and R are for cards, so they can't be scoring codes"
  repeated_code    | "the scoring table already has that code"
  missing_methods  | "a match needs a scoring table, with lines such as: try T 5 Try"
  bad_sin_bin      | "expected a time above zero, as in: sin-bin 2:00"
  repeated_sin_bin | "the sin bin's length is already set"
}

pub data BadLine { number: Int, problem: Problem }

// What has been read so far. A match may be spread over several files.
pub type Draft {
  teams: List<Team> = [],
  methods: Map<Text, Method> = Map(),
  sin_bin: Duration? = none,
}

pub fn Draft.new() -> Draft { Draft {} }

pub fn Draft.add_file(edit self, text: Str) {
  teams_before = @teams.size
  for index, line in text.trim_prefix("\u{feff}").lines() {
    @add_line(line, has_team: @teams.size > teams_before) catch problem {
      fail BadLine { number: index + 1, problem }
    }
  }
}

pub fn Draft.finish(self) -> Setup {
  [home, away] = @teams else fail Problem.missing_team
  if @methods.is_empty() { fail Problem.missing_methods }
  Setup { home, away, methods: @methods, sin_bin: @sin_bin else default_sin_bin }
}

fn Draft.add_line(edit self, line: Str, has_team: Bool) {
  text = unicode.trim(line).replace("\t", " ")
  if text.is_empty() or text.starts_with("#") { return }
  if text.char_list().any(c => c.is_unsafe_to_print()) { fail Problem.unsafe_character }

  (keyword, rest) = first_word(text)
  match keyword.lower_ascii() {
    "team" => @add_team(rest)
    "try" => @add_method(:convertible, rest)
    "conversion" => @add_method(:conversion, rest)
    "score" => @add_method(:other, rest)
    "sin-bin" => @set_sin_bin(rest)
    else => {
      shirt = parse_number(keyword) else fail Problem.unknown_line
      if not has_team { fail Problem.no_team_yet }
      @add_player(shirt, rest)
    }
  }
}

fn Draft.add_team(edit self, text: Str) {
  (word, name) = first_word(text)
  if word.size != 1 or not word[0].is_letter() or name.is_empty() { fail Problem.bad_team }
  letter = word[0].upper_ascii()
  if letter == 'U' { fail Problem.reserved_letter }
  if @teams.size == 2 { fail Problem.third_team }
  if @teams.any(team => team.letter == letter) { fail Problem.repeated_letter }
  @teams.push(Team { letter, name, squad: Map() })
}

fn Draft.add_player(edit self, shirt: u32, name: Str) {
  edit team = @teams[@teams.size - 1]
  if name.is_empty() { fail Problem.missing_name }
  if team.squad.has(shirt) { fail Problem.repeated_shirt }
  team.squad[shirt] = name
}

fn Draft.add_method(edit self, kind: Kind, text: Str) {
  (word, rest) = first_word(text)
  (digits, name) = first_word(rest)
  points = parse_number(digits) else fail Problem.bad_method
  if not word.bytes.all(byte => byte.is_letter()) or name.is_empty() { fail Problem.bad_method }
  code = word.upper_ascii()
  if code is "Y" | "R" { fail Problem.reserved_code }
  if @methods.has(code) { fail Problem.repeated_code }
  @methods[code] = Method { kind, points, name }
}

fn Draft.set_sin_bin(edit self, text: Str) {
  length = clock.parse_time(text) else fail Problem.bad_sin_bin
  if length == 0s { fail Problem.bad_sin_bin }
  if @sin_bin is not none { fail Problem.repeated_sin_bin }
  @sin_bin = length
}

fn first_word(text: Str) -> (Str, Str) {
  (word, rest) = text.cut(' ')
  (word, (rest else "").trim_start())
}

pub fn parse_number(digits: Str) -> u32? { u32.of(try digits.parse_digits(10)) }
