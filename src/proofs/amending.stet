// Lemmas about what an amendment leaves as it was.
part of scoresheet

spec fn with_amendment(entries: [Entry], replacement: Entry) -> [Entry] {
  entries.filter_map(entry => entry.after_amendment(replacement))
}

// Whether this is a score or a card, in the place of another.
spec fn takes_place(entries: [Entry], replacement: Entry) -> Bool {
  replacement.event is not :whistle(_) and every entry in entries {
    if entry.number == replacement.number {
      entry.event is not :whistle(_) and has_same_place(entry, replacement)
    }
  }
}

spec fn is_in_order(entries: [Entry]) -> Bool {
  every i in 0..entries.size {
    every j in 0..i { entries[j].number < entries[i].number }
  }
}

proof fn amendment_keeps_order(entries: [Entry], replacement: Entry) {
  require is_in_order(entries)
  claim is_in_order(with_amendment(entries, replacement))
  claim if entries.last() is some(last) {
    every entry in with_amendment(entries, replacement) { entry.number <= last.number }
  }

  if entries.size > 0 {
    amendment_keeps_order(entries[..entries.size - 1], replacement)
  }
}

proof fn amendment_keeps_playing_time(entries: [Entry], replacement: Entry, time: Duration) {
  require takes_place(entries, replacement)
  claim playing_time(with_amendment(entries, replacement), time) == playing_time(entries, time)

  if entries.last() is some(last) {
    amendment_keeps_playing_time(entries[..entries.size - 1], replacement, time)
    amendment_keeps_playing_time(entries[..entries.size - 1], replacement, last.typed_at)
  }
}

proof fn amendment_keeps_phase(entries: [Entry], replacement: Entry, number: Int) {
  require takes_place(entries, replacement)
  claim is_in_play(with_amendment(entries, replacement), number) == is_in_play(entries, number)
  claim with_amendment(entries, replacement).count(entry => is_kick_off_by(entry, number))
    == entries.count(entry => is_kick_off_by(entry, number))

  if entries.size > 0 {
    amendment_keeps_phase(entries[..entries.size - 1], replacement, number)
  }
}

proof fn amendment_keeps_whistles(entries: [Entry], replacement: Entry) {
  require takes_place(entries, replacement)

  spec amended = with_amendment(entries, replacement)
  claim every number: Int { is_over(amended, number) == is_over(entries, number) }
  claim every from: Int, to: Int {
    is_blown_between(amended, :kick_off, from, to) == is_blown_between(entries, :kick_off, from, to)
  }

  prove every entry in amended {
    if entry.event is :whistle(_) { entries.has(entry) }
  }

  prove every entry in entries {
    if entry.event is :whistle(_) { amended.has(entry) }
  }
}
