// The rule for conversions. The spec functions state it, and the code after them is judged by
// those.
part of scoresheet

// Whether no score or kick-off comes between a try and the entry with this number. A kick-off that
// went before the try was typed doesn't.
spec fn is_chance_open(entries: [Entry], touchdown: Entry, number: Int) -> Bool {
  every entry in entries {
    if touchdown.number < entry.number < number {
      entry.event is not :score(_)
        and (entry.event is not :whistle(:kick_off) or entry.happened_at < touchdown.typed_at)
    }
  }
}

// Whether the entry with this number could convert a try by this team.
spec fn has_try_waiting(entries: [Entry], side: Side, number: Int) -> Bool {
  any touchdown in entries {
    touchdown.number < number
      and touchdown.event is :score(scoring)
      and scoring.method.kind is :convertible
      and scoring.side == side
      and is_chance_open(entries, touchdown, number)
  }
}

// Whether this entry, if it's a conversion, has a try by its team to convert.
spec fn has_its_try(entry: Entry, entries: [Entry]) -> Bool {
  :score(kick) = entry.event else return true
  kick.method.kind is not :conversion or has_try_waiting(entries, kick.side, entry.number)
}

// Whether an entry's `converts` is what it should be.
spec fn is_linked(entry: Entry, entries: [Entry]) -> Bool {
  if entry.event is :score(kick) and kick.method.kind is :conversion {
    entry.converts is some(number) and number < entry.number and any other in entries {
      other.number == number
        and other.event.is_try_for(kick.side)
        and is_chance_open(entries, other, entry.number)
    }
  } else {
    entry.converts is none
  }
}

// For a conversion, its try's number. The chance to convert a try ends with the next score,
// conversion attempt or kick-off, though not with a late K that went before the try was typed.
fn try_converted_by(event: Event, earlier: [Entry]) -> Int? {
  :score(kick) = event else return none
  if kick.method.kind is not :conversion { return none }
  index =
    earlier.find_last_where(entry => entry.event is :score(_)) else fail Refusal.no_try(kick.side)
  latest = earlier[index]
  has_kicked_off = earlier[index + 1..].any(entry => {
    entry.event is :whistle(:kick_off) and entry.happened_at >= latest.typed_at
  })

  if has_kicked_off or not latest.event.is_try_for(kick.side) { fail Refusal.no_try(kick.side) }
  latest.number
}

fn Event.is_try_for(self, side: Side) -> Bool {
  self is :score(scoring) and scoring.method.kind is :convertible and scoring.side == side
}
