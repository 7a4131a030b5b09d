# Notes

## Open questions
None.

## Rules that must always hold
1. The score in an update is the sum of the scoring entries that have been published and still stand.
2. A conversion counts only after that team's try, once for each try, and never outlives the try.
3. A sin bin runs on playing time: stoppages and half-time don't shorten it.
4. Nothing is published before its wait is over, so an entry that's undone in time is never seen,
   however slow the screen or the updates are.
5. Undoing something that's been published always produces a correction.
6. Every entry that stands is published, once, in the order it was typed.
7. No update's clock is earlier than a published entry that still stands.
8. Every line that followers get after an F gives the result, until they're told that the match isn't
   over.
9. No time between an F and the kick-off after its reopening counts as play, or shortens a sin bin.
10. Reopening a match never changes the score, and never loses or repeats an entry.
11. After any amendment, the standing entries are a match that could have been typed just so, at the
    same times, with no line refused.
12. An amendment changes no entry's number, place or match clock, and no other entry but the try's
    conversion.
13. No published entry is amended without a correction that gives its old and new words, and no
    correction names an entry that's still waiting.
14. After a late K, S or G, the match clock reads as it would if the plain key had been typed at that
    moment.
15. A late K, S or G changes no score, and no entry that's already typed.
16. A sin bin is served only by play that came after its card was typed.
17. No return is announced again unless a correction has covered the one before.

## Other rules
- The feed runs the length of the wait behind the scorer, returns included. An update has the match
  clock of its entry's moment. That's when it was typed, less the seconds of a late K, S or G. The
  correction for an undo or an amendment is published at once, and can't be undone.
- When the input ends, no undo can come, so every wait is over. The match clock goes no further, and a
  player who is still in the sin bin isn't announced as back.
- A signal or a failed read ends the input too, live or in a replay, and a half-typed line is dropped.
  After a signal, the program still waits for notes that are held up, but gives up at an update that
  can't be written within five seconds.
- The program reads ordinary lines, so the terminal's own keys still act. Ctrl-S freezes the scorer's
  notes until Ctrl-Q.
- A conversion has to be the next scoring entry after its try, with no kick-off between. A late K
  whose moment is before the try was typed isn't between them, but one at the very same moment is. The
  try keeps its label.
- Undoing a try also undoes its conversion.
- Any standing score or card can be amended to any score or card. The amendment gets no number, and
  doesn't restart the entry's wait. One that changes nothing is accepted, and publishes nothing.
- An amended try keeps its conversion, made or missed, while it's a try by the same team. If it goes to
  the other team, so does the conversion, with no kicker named. If it's no longer a try, the conversion
  is undone, even if an earlier try has none. The scorer gets a note of either change.
- A card between a try and its conversion can be amended to a try by the same team. The conversion keeps
  its words and belongs to the new try, so it's that try's undo or amendment that takes it along.
- An amendment is refused if its keys would have been refused at that point in the match. It's also
  refused if a later entry would then have been, or would turn from a first yellow card into a second
  or back. The reason names the earliest such entry.
- An amendment's correction has its label, and any word on a stopped clock, the lead or the result, as
  an undo's does. It has no "Off for". It covers any return that the amendment makes untrue, with no
  more words.
- An amended card's sin bin runs from when the entry was first typed. A return that an amendment makes
  true, and that's already past, follows as it does when a red card is undone. If followers already have
  the player's later red card, the return is a late entry with its own time.
- `K-40`, `S-40` and `G-40` are late keys, whose whistle went 40 seconds ago. The number is whole
  seconds, spaces may surround the `-`, and `-0` is the plain key. H and F take no number, not even 0.
- A late key is refused where the plain key would be, or if its moment is before the program started
  (0:00 in a replay) or before that of the latest standing clock entry. A late S is also refused if its
  clock is before that of a standing score or card, even one that's waiting, since it would break rule 7.
  A tie is always allowed.
- A late key waits from when it's typed, and until it's published the feed runs as if it hadn't been. A
  return that it brings about follows its line, with the time at which the sin bin ended.
- A late S that's waiting holds back no return. One that it makes early is corrected just before its
  line, with the same clock. If a sin bin ends at 3:00 and `S-30` is typed at 3:02, followers get the
  return at 3:05 and its correction at 3:07.
- A clock entry (K, S, G, H or F) can be undone only while it's the latest. The clock is then as if it
  had never been typed, and a return that turns out to be early is corrected.
- The H that reopens a match is a clock entry too, and undoing it puts the match back at full time. The
  F and its late entries keep their "Full time" label. From the H on, lines mention the lead as in any
  break. A later F ends the match again, and can be reopened again.
- K, S, G and another F are refused at full time, with a hint that H reopens the match. A K there may
  be meant for the tournament's next match.
- A plain U straight after a refused line undoes nothing, since it's probably meant for the typo. Nor
  does one straight after an amendment, which can only be amended again. A `?` in between makes no
  difference, unless it's a replay's line that's itself refused for its time.
- The clock counts up from 0:00 in each half, and the scorer ends the half. K after the second half
  starts extra time.
- Scores and cards are refused before the kick-off. At half-time and after full time, they're
  published as late entries.
- A shirt number that isn't in the squad is refused, and so is a score by a player who is off.
- A second yellow card sends the player off for good, and has to be undone before the first can be. A
  player in the sin bin can get a red card, which cancels the return, but not another yellow.
- Undoing that red card brings back the return. If followers have heard of later play, it's a late
  entry, with the feed's present clock and the time of the return in brackets.
- A sin bin that ends exactly on a whistle ends in the play before it, and the return is announced first.
- The sin bin is 2:00 unless a file sets it.
- Keys may be in either case. Blank lines, and lines that start with #, are skipped.
- No team can have the letter U, and no scoring code can be Y or R.
- The clock ignores changes to the computer's date, and keeps running while the computer is asleep.
