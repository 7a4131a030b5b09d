import ./samples { sample_setup, scored }

fn read_keys(line: Str) -> Command { parse(line, sample_setup()) }

test "a score is a team, a shirt and a code, in either case" {
  expect read_keys(each("N10T", "n10t", " N 10 T ", "N010T")) == :record(scored(:home, "T", 10), 0s)
}

test "a score needs no shirt number" { expect read_keys("VPT") == :record(scored(:away, "PT"), 0s) }

test "cards, whistles and undo" {
  expect read_keys("v3y") == :record(:card(Player { side: :away, shirt: 3 }, :yellow), 0s)
  expect read_keys("v3r") == :record(:card(Player { side: :away, shirt: 3 }, :red), 0s)
  expect read_keys("g") == :record(:whistle(:restart), 0s)
  expect read_keys("u") == :undo_latest
  expect read_keys(each("U12", "u 12")) == :undo(12)
  expect read_keys("?") == :show_status
}

test "an amendment is a number, an equals sign, and a score or a card" {
  expect read_keys(each("4=N2T", " 4 = n2t ", "04\t=N 2 T")) == :amend(4, scored(:home, "T", 2))
  expect read_keys("12=v3y") == :amend(12, :card(Player { side: :away, shirt: 3 }, :yellow))
  expect read_keys(each("4=", "4=K", "4=U", "4=?", "4==NT", "4=5=NT")) fails :not_score_or_card
  expect read_keys(each("=NT", "-4=NT", "4 4=NT", "99999999999=NT", "U4=NT")) fails :unreadable
  expect read_keys("4=N77T") fails :unknown_shirt(_)
}

test "a late whistle is K, S or G, a dash and whole seconds" {
  expect read_keys(each("G-40", " g - 40 ", "G\t-040")) == :record(:whistle(:restart), 40s)
  expect read_keys("K-0") == :record(:whistle(:kick_off), 0s)
  expect read_keys("S-600") == :record(:whistle(:stop), 10m)
  for keys in ["H-5", "F-5", "H-0"] { expect read_keys(keys) fails :takes_no_seconds }
  for keys in ["S-", "S-1.5", "S--5", "S-+5", "S-1:00", "S-4 0", "S-5s", "S-99999999999"] {
    expect read_keys(keys) fails :not_seconds
  }
}

test "a team may have a whistle's letter" {
  var setup = sample_setup()
  setup.home.letter = 'K'
  expect parse("K", setup) == :record(:whistle(:kick_off), 0s)
  expect parse("K-7", setup) == :record(:whistle(:kick_off), 7s)
  expect parse("KT", setup) == :record(scored(:home, "T"), 0s)
}

test "a typo is refused, not guessed at" {
  for keys in ["", "N", "7T", "UU", "U1 2", "U-1", "é7T", "N99999999999T"] {
    expect read_keys(keys) fails :unreadable
  }

  for keys in ["N7", "N7X", "N7TT", "N1 0T", "N7é"] { expect read_keys(keys) fails :unknown_code }
  expect read_keys("X7T") fails :unknown_team
  expect read_keys("N77T") fails :unknown_shirt(Player { side: :home, shirt: 77 })
  expect read_keys("NY") fails :card_without_shirt
}

test "no text makes the parser panic" (rest: Text) {
  _ = read_keys(each("", "N", "N7", "U", "4=", "G-") + rest) catch _ { return }
}
