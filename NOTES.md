# Notes

## Open questions
None.

## Rules that must always hold
1. The score in an update is the sum of the scoring entries that have been published and still stand.
2. A conversion counts only after that team's try, once for each try, and never outlives the try.
3. A sin bin is served only by play that came after its card was typed. A stoppage isn't play, nor is a
   break, nor is the time from an F to the kick-off after its reopening.
4. Every entry that stands is published once, in the order it was typed, and never before its wait is
   over. So an entry that's undone in time is never seen, however slow the screen or the updates are.
5. No published entry is undone or amended without a correction, which gives its old words and any new
   ones. No correction names an entry that's still waiting.
6. No update's clock is earlier than a published entry that still stands.
7. Every line that followers get after an F gives the result, until they're told that the match isn't
   over.
8. After any amendment, the standing entries are a match that could have been typed just so, at the same
   times, with no line refused. Each keeps its number, its place and its match clock, and no other entry
   changes but the try's conversion.
9. After a late K, S or G, the match clock reads as it would if the plain key had been typed at that
   moment. The entries that are already typed keep their clocks.
10. No return is announced again unless a correction has covered the one before.

## Other rules
These are the rules that neither SPEC.md nor README.md gives.

### Keys and files
- Keys may be in either case. A typed line that's blank or starts with # is skipped.
- Spaces may surround the `-` of a late key, and `-0` is the plain key. H and F take no number, not even 0.
- A shirt number that isn't in the squad is refused.
- No team can have the letter U, and no scoring code can be Y or R.
- The sin bin is 2:00 unless a file sets it.

### The clock
- The clock counts up from 0:00 in each half, and the scorer ends the half. K after the second half
  starts extra time.
- The clock ignores changes to the computer's date, and keeps running while the computer is asleep. In a
  replay, the program starts at 0:00.
- Scores and cards are refused before the kick-off. In a break and after full time, they're published as
  late entries.
- K, S, G and another F are refused at full time, with a hint that H reopens the match. A K there may be
  meant for the tournament's next match.
- A reopened match is in a break like any other, and can be ended and reopened again.
- A late key may go back exactly to the start, to a whistle or to an entry's clock. A late K at the very
  moment when a try was typed comes between the try and its conversion.

### Cards and returns
- A player in the sin bin can get a red card, which cancels the return.
- A return that an undo or an amendment makes true, and that's already past, follows the correction. If
  followers have heard of later play, it's a late entry, with the feed's present clock and the time of
  the return in brackets.
- A sin bin that ends exactly on a whistle ends in the play before it, and the return is announced first.
- A return that a late key brings about follows the key's line.
- A late S that's waiting holds back no return. If a sin bin ends at 3:00 and `S-30` is typed at 3:02,
  followers get the return at 3:05, and its correction at 3:07 with the clock of the S.

### Undoing and amending
- A whistle (K, S, G, H or F) can be undone only while it's the latest entry. The clock is then as if it
  had never been typed, so undoing the H that reopened a match puts it back at full time.
- A second yellow card has to be undone before the first can be.
- In a replay, a `?` that's refused for its time counts as a refused line, so a plain U then undoes nothing.
- An amendment gets no number, and doesn't restart the entry's wait. One that changes nothing is accepted,
  and publishes nothing.
- An amended try keeps its conversion, made or missed, while it's a try by the same team. The conversion
  of one that's no longer a try is undone even if an earlier try has none. The scorer gets a note when a
  conversion is moved or undone.
- A card between a try and its conversion can be amended to a try by the same team. The conversion keeps
  its words and belongs to the new try, so it's that try's undo or amendment that takes it along.
- If several later entries are in the way of an amendment, the reason names the earliest.

### Publishing
- The feed runs the length of the wait behind the scorer, returns included. An entry's update has the
  match clock of its moment, which is when it was typed, less the seconds of a late key.
- The correction for an undo or an amendment is published at once, and can't be undone. It has the feed's
  present clock, and any word on a stopped clock, the lead or the result.
- An amendment's correction has no "Off for". It covers any return that the amendment makes untrue, with
  no more words.

### The end of the input
- A player who is still in the sin bin when the input ends isn't announced as back.
- A failed read ends the input, and so do the signals INT (Ctrl-C), TERM and HUP, live or in a replay. A
  half-typed line is then dropped. No other signal is handled, so `Ctrl-\` loses the waiting entries.
- After one of those three signals, the program still waits for notes that are held up, but gives up at
  an update that can't be written within five seconds.
