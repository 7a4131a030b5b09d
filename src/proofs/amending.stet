// Lemmas about what an amendment leaves as it was.
part of scoresheet

spec fn with_amendment(entries: [Entry], replacement: Entry) -> [Entry] {
  entries.filter_map(entry => entry.after_amendment(replacement))
}

// Whether this is a score or a card, in the place of another.
spec fn takes_place(entries: [Entry], replacement: Entry) -> Bool {
  replacement.event is not :whistle(_) and every entry in entries {
    if entry.number == replacement.number {
      entry.event is not :whistle(_) and has_same_place(entry, replacement)
    }
  }
}

proof fn amendment_keeps_order(entries: [Entry], replacement: Entry) {
  require is_in_order(entries)
  claim is_in_order(with_amendment(entries, replacement))
  claim if entries.last() is some(last) {
    every entry in with_amendment(entries, replacement) { entry.number <= last.number }
  }

  if entries.size > 0 {
    amendment_keeps_order(entries[..entries.size - 1], replacement)
  }
}

proof fn amendment_keeps_playing_time(
  entries: [Entry],
  replacement: Entry,
  number: Int,
  time: Duration,
) {
  require takes_place(entries, replacement)
  claim playing_time(with_amendment(entries, replacement), number, time)
    == playing_time(entries, number, time)

  if entries.last() is some(last) {
    amendment_keeps_playing_time(entries[..entries.size - 1], replacement, number, time)
    amendment_keeps_playing_time(entries[..entries.size - 1], replacement, number, last.happened_at)
  }
}

proof fn amendment_keeps_phase(entries: [Entry], replacement: Entry, number: Int) {
  require takes_place(entries, replacement)
  claim is_in_play(with_amendment(entries, replacement), number) == is_in_play(entries, number)
  claim with_amendment(entries, replacement).count(entry => is_kick_off_by(entry, number))
    == entries.count(entry => is_kick_off_by(entry, number))

  if entries.size > 0 {
    amendment_keeps_phase(entries[..entries.size - 1], replacement, number)
  }
}

proof fn amendment_keeps_whistles(entries: [Entry], replacement: Entry) {
  require takes_place(entries, replacement)

  spec amended = with_amendment(entries, replacement)
  claim every number: Int { is_over(amended, number) == is_over(entries, number) }
  claim every from: Int, to: Int {
    is_blown_between(amended, :kick_off, from, to) == is_blown_between(entries, :kick_off, from, to)
  }

  prove every entry in amended {
    if entry.event is :whistle(_) { entries.has(entry) }
  }
}

proof fn amendment_keeps_clocks(sheet: Scoresheet, replacement: Entry) {
  require takes_place(sheet.entries, replacement)

  spec amended = with_amendment(sheet.entries, replacement)
  claim every entry in amended {
    any original in sheet.entries { has_same_place(original, entry) }
  }

  claim has_same_play(amended, sheet.entries) by {
    prove every number: Int, time: Duration {
      playing_time(amended, number, time) == playing_time(sheet.entries, number, time)
    } by {
      amendment_keeps_playing_time(sheet.entries, replacement, number, time)
    }
  }

  claim every entry in amended {
    entry.clock.played.micros() == playing_time(amended, entry.number, entry.happened_at)
      and (entry.clock.phase is :running) == is_in_play(amended, entry.number)
      and is_in_play(amended, entry.number - 1) == is_in_play(sheet.entries, entry.number - 1)
      and entry.clock.half == amended.count(other => is_kick_off_by(other, entry.number))
  } by {
    amendment_keeps_phase(sheet.entries, replacement, entry.number)
    amendment_keeps_phase(sheet.entries, replacement, entry.number - 1)
  }
}

proof fn amendment_keeps_conversions(sheet: Scoresheet, replacement: Entry) {
  spec amended = with_amendment(sheet.entries, replacement)

  require takes_place(sheet.entries, replacement) and amended.has(replacement)
  require is_linked(replacement, sheet.entries)
  require every entry in amended {
    if entry.number > replacement.number { has_its_try(entry, amended) }
  }

  claim every entry in amended { is_linked(entry, amended) }

  prove every original in sheet.entries {
    if original.number != replacement.number
        and original.after_amendment(replacement) is some(entry) {
      is_linked(entry, amended)
    }
  } by {
    amendment_keeps_link(sheet.entries, replacement, original)
  }
}

proof fn amendment_keeps_link(entries: [Entry], replacement: Entry, original: Entry) {
  spec amended = with_amendment(entries, replacement)

  require amended.has(replacement) and replacement.event is not :whistle(_)
  require original.number != replacement.number and is_linked(original, entries)
  require every entry in entries {
    if entry.converts is not none {
      entry.event is :score(kick) and kick.method.kind is :conversion
    }
  }

  claim if original.after_amendment(replacement) is some(entry)
      and (entry.number < replacement.number or has_its_try(entry, amended)) {
    is_linked(entry, amended)
  }
}

proof fn amendment_keeps_earlier_cards(sheet: Scoresheet, replacement: Entry) {
  require obeys_cards(replacement, sheet.entries, sheet.sin_bin)
  require has_same_play(with_amendment(sheet.entries, replacement), sheet.entries)

  spec amended = with_amendment(sheet.entries, replacement)
  claim every entry in amended {
    if entry.number <= replacement.number { obeys_cards(entry, amended, sheet.sin_bin) }
  }

  prove every entry in amended {
    if entry.number < replacement.number { sheet.entries.has(entry) }
  }

  prove every entry in sheet.entries {
    if entry.number < replacement.number { amended.has(entry) }
  }
}

proof fn teammate_rules_out_nothing(sheet: Scoresheet, original: Entry, replacement: Entry) {
  require sheet.entries.has(original) and has_same_place(original, replacement)
  require has_same_play(with_amendment(sheet.entries, replacement), sheet.entries)

  spec amended = with_amendment(sheet.entries, replacement)
  claim if is_for_teammate(replacement.event, original, sheet.entries) {
    every entry in amended {
      if entry.number > original.number { could_be_typed(entry, amended, sheet.sin_bin) }
    }
  }

  if not is_for_teammate(replacement.event, original, sheet.entries) { return }
  prove every entry in sheet.entries {
    if entry.number == original.number { entry == original }
  }

  prove is_mirrored_in(amended, sheet.entries)

  prove every entry in sheet.entries { could_be_typed(entry, amended, sheet.sin_bin) } by {
    scorers_rule_out_nothing(entry, sheet.entries, amended, sheet.sin_bin)
  }
}

// Whether each entry is among the others, apart from who scored and how many points.
spec fn is_mirrored_in(entries: [Entry], others: [Entry]) -> Bool {
  every entry in entries {
    any other in others {
      has_same_place(entry, other)
        and if entry.event is :score(a) and other.event is :score(b) {
          a.side == b.side and a.method.kind == b.method.kind
        } else {
          entry.event == other.event
        }
    }
  }
}

proof fn scorers_rule_out_nothing(
  entry: Entry,
  entries: [Entry],
  others: [Entry],
  sin_bin: Duration,
) {
  require is_mirrored_in(entries, others) and is_mirrored_in(others, entries)
  require has_same_play(others, entries) and could_be_typed(entry, entries, sin_bin)
  claim has_its_try(entry, others)
  claim obeys_cards(entry, others, sin_bin)
}
