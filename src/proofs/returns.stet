// A lemma about the returns that followers have been told of.
part of feed

// A return survives an amendment just if its correction doesn't cover it, and then its card stands.
proof fn amendment_keeps_returns(feed: Feed, amended: Scoresheet, seen: List<Change>) {
  require amended.sin_bin == feed.sheet.sin_bin
  require every card in feed.sheet.entries {
    playing_time(amended.entries, feed.published, card.typed_at)
      == playing_time(feed.sheet.entries, feed.published, card.typed_at)
  }

  require every entry in feed.sheet.entries {
    entry.number > feed.published
      or says_the_same(entry, amended.entries)
      or any change in seen { change.original == entry }
  }

  require every change in seen {
    feed.sheet.entries.has(change.original)
      and change.is_true_of(amended.entries)
      and (change.amended is not none or change.original.converts is not none)
  }

  claim every sin_bin in feed.announced_returns {
    sin_bin.survives(seen) != any change in seen { change_covers(change, sin_bin) }
  }

  claim every sin_bin in feed.announced_returns {
    if sin_bin.survives(seen) {
      any entry in amended.entries {
        entry.number <= feed.published and is_sin_bin_of(sin_bin, entry, amended, feed.published)
      }
    }
  }

  claim every a in feed.announced_returns {
    every b in feed.announced_returns {
      if a.card == b.card { a == b }
    }
  }
}
