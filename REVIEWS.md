# Reviews

## 2027-01-07, at 780b8f1
One bug, which repeats a line. No wrong score, panic or slow input was found.

Each input below is for this command, with a new line in place of each comma:

    tmp/main --replay examples/sevens.txt examples/namatakula.txt examples/votua.txt

### Bug: amending a waiting entry announces a return a second time
**Input.** `0:00 K, 1:00 N7Y, 3:20 S-30, 3:22 N2R, 3:24 4=N7R`

**The right answer** is what followers get if `N7R` is typed at 3:22 in the first place: one return, its
correction, the stoppage and the red card. Entry 4 is still waiting, and README.md says "A waiting entry
changes quietly" and "Each served yellow card gets one return".

**The program** publishes the return again as the amendment is typed, for the player whom it sends off:

    [1st half, 3:00] Waisea Koroi (Namatakula) is back from the sin bin. Namatakula 0, Votua 0.
    [1st half, 3:00] Waisea Koroi (Namatakula) is back from the sin bin. Namatakula 0, Votua 0.
    [1st half, 2:50] CORRECTION: Waisea Koroi (Namatakula) is still in the sin bin. Namatakula 0, Votua 0.

It happens live too, and with these:
- `0:00 K, 1:00 N7Y, 3:20 S-30, 3:22 N7R, 3:24 4=N7R`. NOTES.md says that an amendment that changes
  nothing "publishes nothing".
- `0:00 K, 1:00 N7Y, 3:20 S-30, 3:21 N2R, 3:22 4=N7R, 3:23 U4, 3:24 U3`. Both entries are erased in time,
  yet followers are left with two returns for one card.

### For the owner to decide
README.md or NOTES.md names each of these gaps, so they aren't counted as bugs. Each was tried, and could
hurt. The first three are the open questions in NOTES.md.
1. **A late G or K can wipe out a sin bin** (question 3). With
   `0:00 K, 1:00 S, 4:00 N7Y, 4:05 G-170, 4:15 N7T`, followers read that he's back five seconds after they
   read "Off for 2:00", and his try is accepted. Neither the card nor the G gives the scorer a warning.
2. **A late S after a card is refused** (question 1), though the ticket lists no such refusal. A referee
   often stops the clock to show a card. With `0:00 K, 1:50 N7Y, 2:00 S-20, 3:00 G`, the S and the G are
   both refused, and unless the scorer acts on that, the stoppage counts as time served.
3. **Followers get a return that the scorer has already ruled out** (question 2).
   `0:00 K, 1:00 N7Y, 3:02 S-30` publishes the return, and corrects it two seconds later.
4. **A late K costs a try its conversion.** In `0:00 K, 7:00 H, 9:30 N7T, 9:35 K-35, 9:55 N10C`, the try's
   note prompts the K, and the conversion is then refused with "no try waiting". The try has to be undone
   and typed again, which the reason doesn't say.
5. **A try that's typed before a late G can't be given to a player who had served his sin bin.** In
   `0:00 K, 1:00 N7Y, 1:30 S, 4:00 N7T, 4:03 NT, 4:10 G-150, 4:12 4=N7T`, the first refusal suggests `NT`
   and doesn't mention the stopped clock. The amendment is then refused too.
6. **A mistyped amendment loses a conversion, and amending it back doesn't restore it.** After
   `0:00 K, 1:00 N7T, 1:20 N10C, 1:50 V3T, 2:00 2=N7P, 2:02 2=N7T`, the score is 5 all, and both `N10C`
   and `3=N10C` are refused. Every later score has to be undone to put the conversion back.
7. **Ctrl-S stops the updates too,** where NOTES.md speaks only of the scorer's notes and a late clock.
   With the terminal frozen for eight seconds, nothing went down the pipe. A try that was undone after one
   second was then published and corrected.
8. **Ctrl-C with piped updates loses the waiting ones,** here a last try and the result, as README.md warns.

### What was tried
- By hand: the edges of late keys, and late keys with cards, undos, amendments and conversions. Repeated
  entries, malformed and huge numbers, control characters, and the program's output as its input.
- 60,000 random matches, with waits from 0 to 9 seconds and teams lettered K and G. They checked that the
  last score adds up, that returns and their corrections alternate, that a quick undo or amendment leaves
  no trace, and that a late key gives the plain key's clock. Only the bug above showed.
- Squad files with accents, CR LF, a byte-order mark or bad UTF-8, and ones that were cut short, given
  twice, linked or piped.
- Live on a terminal: Ctrl-D, Ctrl-C once and twice, Ctrl-S, a hang-up and a suspension. Also a full disk
  under each output stream.
- The five long matches of test/long_match.sh, which take two seconds in all.

## 2027-01-08, at 312e53f
No new bug. The code hasn't changed since the review above, and its bug is still there. Inputs are for
the same command.

### For the owner to decide
These follow from what README.md or NOTES.md says, or an owner could fairly want them, so they aren't
counted as bugs. Each was tried, and could hurt. They're numbered on from the list above.

9. **A late K can't reach back past the H that reopens a match.** Say that F was typed for half-time, and
   the second half kicks off at 9:00 before the scorer notices. In
   `0:00 K, 6:30 N7Y, 7:00 F, 9:42 H, 9:45 K-45, 9:47 K-5, 10:35 N7T`, the `K-45` is refused, as the ticket
   asks, and H takes no number. The half's clock stays 42 seconds behind, and the try is refused for a
   player who has really served his sin bin.
10. **A forgotten H counts the break as time served.** If the half ends at 7:00,
    `0:00 K, 6:30 N7Y, 9:05 H, 9:06 K` announces the return at "1st half, 8:30", and never corrects it.
    `S-120` at 9:00, before the H, puts the sin bin right. But neither README.md nor the refusal of `H-120`
    suggests it.
11. **A match can't be picked up after a restart.** One stray Ctrl-D ends the program, and so does the
    next update after the program that sends them on has died. Nothing is saved, and `K-200` is then
    refused as "before the program started". So the clock starts again from 0:00, and followers get each
    retyped score as a new one.
12. **Undoing a try that was typed twice can cost the real try its conversion.** After
    `0:00 K, 1:00 N7T, 1:01 N7T, 1:20 N10C, 3:00 V3T, 3:10 U3`, the score is 5 all and not 7 to 5, and `N10C`
    is refused. `U2` would have kept it. As in 6, every later score has to be undone to put it back.
13. **A `?` between a refused line and a U lets the U undo a good entry.** In
    `0:00 K, 1:00 N7Y, 1:50 V99T, 1:52 ?, 1:55 U`, the yellow card is publicly withdrawn. It can't be
    brought back, and typing it again starts a new sin bin.
14. **Ctrl-\ loses the waiting entries,** here a last try and the result, and prints a stack dump. That's
    usual for the key, but NOTES.md says that "a signal" ends the input, and so publishes them.
15. **Any stall of standard error makes entries late,** not only Ctrl-S. With it on a full pipe, a try
    that was typed at 0:03 was published at 0:06, with no warning. A stall of the updates alone does no
    such harm.
16. **A comment after a name is published.** The squad line `7 Waisea Koroi # captain` gives followers
    "Try by Waisea Koroi # captain". Only a line that starts with # is a comment.

### What was tried
- Real pipes and sockets that stall, under the updates, the notes and both, with undos, signals and the
  end of the input during the stall. Also a sender that dies, closed streams, a reset connection, a
  non-blocking input, `nohup`, and a half-typed line at a signal or at Ctrl-D.
- Live on a terminal: an undo just inside and just outside the wait, Backspace, Ctrl-U and an arrow key.
  Also 60,000 lines at once, while the program was stopped and continued again and again.
- 100,000 random matches, with waits from 0 to an hour, some in parts of a second, and sin bins from a
  second up, often shorter than the wait. They had another scoring table, with two kinds of try and codes
  that begin alike, teams lettered S and Y, and a shirt number 0. A follower who read only the printed
  lines always had the right score, and ended with the entries that `?` lists. Typing just those entries
  again, with no wait, was never refused and gave the same clocks and returns. These matches didn't hit
  the bug above, so they could miss another as rare.
- By hand: undoing published whistles and red cards across a return, late entries at half-time and full
  time, and plain U after each kind of line. Odd values of `--hold`, replays with a byte-order mark,
  CR alone or huge times, an 80 MB line, and two players with one name.
