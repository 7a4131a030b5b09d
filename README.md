# sideline

Sideline is for the volunteer who scores a rugby match, and for the people who follow it from afar. The
scorer types short codes, such as `N7T` for a try by Namatakula's number 7. The program turns each one into
an update with the player's name, the match clock and the score. Each entry waits five seconds before it's
published, so that the scorer can erase a slip before anyone sees it.

## Scoring a match
Build the program, and start it with the scoring table and the two squads:

    stet build -o tmp/sideline
    tmp/sideline examples/sevens.txt examples/namatakula.txt examples/votua.txt

Type `K` at the kick-off, and then type each entry as it happens, followed by Enter.

| Type | For |
|-|-|
| `K`, `H`, `F` | kick off a half, end a half, full time |
| `N7T` | a score: the team's letter, the shirt number and a code from the scoring table |
| `NT`, `NPT` | a score with no player named |
| `N7Y`, `N7R` | a yellow card (the sin bin), or a red card |
| `S`, `G` | stop the clock, go again |
| `?` | list the entries, the clock and the score, for the scorer only |
| `U`, `U4` | undo the latest entry, or entry 4 |
| `4=N2T` | amend entry 4, a score or a card, to be `N2T` |
| `K-40`, `S-40`, `G-40` | a kick-off, a stoppage or a restart that was 40 seconds ago |
| `H` after `F` | reopen the match, in the break after the latest half |

The updates go to standard output, which you can pipe to whatever sends them on. On standard error, you
get a note at once with each entry's number, or with the reason why it was refused. The program refuses a
conversion that isn't the next score after its team's try, and a score or a yellow card for a player who
is off. It announces a player's return from the sin bin by itself, and a second yellow card is for good.

After the `F`, press Ctrl-D. That publishes what's still waiting, and ends the program. **Nothing is saved,
so a restart loses the match.**

To change the wait, add an option such as `--hold 8s`. The exit code is 1 if a line was refused, 2 for a
bad option or file, and 3 if updates couldn't be written.

### An example
With `--replay`, the program runs a whole match at once, from lines that begin with the time at which
they were typed. In this half, the scorer gives a try to the wrong shirt, and undoes it two seconds later.
The command hides the scorer's notes.

    tmp/sideline --replay examples/sevens.txt examples/namatakula.txt examples/votua.txt 2>/dev/null <<END
    0:00 K
    1:12 N7T
    1:40 N10C
    3:05 V4T
    3:07 U
    3:09 V3T
    4:00 N2Y
    7:00 H
    END

Followers get these lines, and never hear of the slip:

    [1st half, 0:00] 1st half kicks off. Namatakula 0, Votua 0.
    [1st half, 1:12] Try by Waisea Koroi (Namatakula). Namatakula take the lead. Namatakula 5, Votua 0.
    [1st half, 1:40] Conversion by Semi Waqa (Namatakula). Namatakula 7, Votua 0.
    [1st half, 3:09] Try by Nemani Tabua (Votua). Namatakula 7, Votua 5.
    [1st half, 4:00] Yellow card for Jone Vakalolo (Namatakula). Off for 2:00 of playing time. Namatakula 7, Votua 5.
    [1st half, 6:00] Jone Vakalolo (Namatakula) is back from the sin bin. Namatakula 7, Votua 5.
    [Half-time] 1st half is over. Namatakula 7, Votua 5.

examples/final.txt has the keys for a whole match.

### Squads and the scoring table
Between them, the files have two teams and a scoring table. Keeping a file for each team suits a
tournament, but one file will do:

    # Kind, code, points and name. Only a `try` earns a `conversion`.
    try        T 5 Try
    conversion C 2 Conversion
    conversion M 0 Missed conversion
    score      P 3 Penalty goal
    sin-bin 2:00

    team N Namatakula
    7 Waisea Koroi

    team V Votua
    3 Nemani Tabua

Only a whole line is a comment in these files. A `#` after a name is published as part of the name.

## Mending mistakes
### Undoing an entry
Type `U` to undo the latest entry, or `U4` to undo entry 4. An entry that's still waiting is erased
quietly, and for one that's published, followers get a correction. A plain `U` straight after a refused
line or an amendment undoes nothing, so that a reflex doesn't cost you a good entry.

Undoing a try undoes its conversion too. A conversion that goes with its try can't be typed again after a
later score. So if a try was typed twice and then converted, **undo the first one**.

### Amending an entry
Type `4=N2T` to make entry 4 read as `N2T`. An amendment turns any standing score or card into any other.
The entry keeps its number, its place and its match clock, and a sin bin runs from when it was first
typed. A waiting entry changes quietly. For a published one, followers get one correction, at once:

    [1st half, 3:55] CORRECTION: "Try by Waisea Koroi (Namatakula)" (1st half, 3:00) should read "Try by Jone Vakalolo (Namatakula)". Namatakula 7, Votua 5.

- If a try goes to the other team, its conversion goes too, with no kicker named. If it's no longer a
  try, the conversion is undone.
- An amendment is refused if the match couldn't have been typed that way, or if it would change whether
  a later yellow card is a second one. The reason names any later entry that's in the way.
- An amendment can't be undone, only amended again.

### A whistle that you missed
If you're late with a `K`, an `S` or a `G`, say by how many whole seconds, as in `G-40`. The match clock
counts from that moment. The entry waits from when it's typed, and has no effect on the feed until it's
published. Followers then get any return that it brings about, or a correction for one that it makes
early.

- It can't go back to before the program started, or before the latest `K`, `S`, `G`, `H` or `F`.
- Entries that are already typed keep their clocks, so type it before any score or card that came after
  the whistle. An `S` that would set the clock back past one is refused. Give fewer seconds, or undo that
  entry and type it again afterward.

A forgotten `H` is mended by a late `S` back to the end of the half, and then `H`. If the half ended two
minutes ago, type `S-120` and then `H`.

### An F that came too soon
If the match goes on after an `F`, ask whether play stopped when it was typed.
- **If play stopped, type `H`.** That's an `F` that was meant for half-time, or a draw that goes to extra
  time. The break isn't counted as play, a sin bin keeps what it had left, and the next `K` starts the
  next half. Followers get the `F` and any late entries, and then "The match is not over after all".
- **If play never stopped, type `U`.** That's a stray key. It's as if the `F` had never been typed, so all
  the time since counts as play, and as time served in the sin bin. Any entries after the `F` have to
  be undone first.

If play stopped but the `F` is still waiting, `U` and then `H` keeps it from followers, and only the
seconds up to that `H` count as play.

## What's proved, and what's tested
An entry *stands* until it's undone, and a *whistle* is a `K`, `S`, `G`, `H` or `F`. These are proved,
for any entries, undos and amendments, and any length of wait or sin bin:
- **The score.** An update's score is the sum of the published scoring entries that still stand, and
  its line ends with each team's name and points. Except at full time, it mentions the lead just when
  that has changed, and names the right team. Its playing time is no earlier than any of those entries'.
- **Full time.** A line gives the result just when followers have a standing `F`, and no standing
  reopening after it. `H` at full time is always accepted, as one entry that scores nothing, and leads
  to the break after the latest half, where a plain `K` is always accepted. From a standing `F` up to the
  next kick-off, no playing time is added, and so no sin bin is served.
- **Accepting a score.** After the kick-off, a player who has had no card can always score, and can
  convert the team's try until another score or a kick-off comes between.
- **Conversions.** Every standing conversion has an earlier, standing try by the same team, with no
  other score or kick-off between. No try has two. A late `K` that went before the try was typed isn't
  between them.
- **The clock.** Playing time is the real time from each kick-off or restart to the next whistle, added
  up. An entry's clock goes by the standing whistles that were typed up to it. Its half is the number
  of kick-offs so far, and its time counts from the latest one.
- **A late `K`, `S` or `G`.** The clock counts from its moment, as it would for the plain key typed then.
  It changes no score and no earlier entry. It's accepted just when the plain key would be, unless it
  goes back past the start or a standing whistle, or is an `S` that goes back past a standing entry's
  clock.
- **The sin bin.** A score is never recorded for a player who has been sent off or is still in the sin
  bin. The length that followers read is the one that's timed. A yellow card is for good just when the
  player already has one.

  A sin bin is served just by the play after its card's entry was first typed, whatever late keys, undos
  and amendments follow.
- **Returns.** A player is announced as back once the sin bin is served, and never before, going by the
  published whistles. The return has the playing time at which the sin bin ended. If a late `S` or an
  undo then makes it early, it's taken back, and for an `S` that comes before its line. Once followers
  know that a player is sent off, they get a return only if the sin bin had ended first, and only as a
  late entry.

  No return is announced again unless a correction has covered it, by taking back the return or its card,
  by changing the card, or by sending the player off within that sin bin.
- **The wait.** An entry is published only after the wait that `--hold` gives, in order, and at most
  once. Whenever the time moves on or a line is entered, everything that's due is published. The end
  of the input ends the wait: every standing entry is then published, and no playing time is added.
- **Undo.** A numbered undo is always tried, whatever came before it, and never refused for a score.
  It removes just that entry and its conversion. A published entry never goes without a correction
  that names it, and a correction names no entry that was still waiting. A `?` only prints, so it doesn't
  change what the next plain `U` does.
- **Amending.** The entry becomes what was typed, and its conversion stays, moves or goes as described
  above. No entry gets another number or clock, no other entry is lost or says anything else, and a
  refused amendment changes none. Afterward, the rules above for conversions and the sin bin still hold
  for every entry, and nobody has a yellow card while in the sin bin, or any card once sent off. A
  score can always be given to a teammate who has had no card.
- **An amendment's correction.** A published entry never changes without a correction that has it as
  it was and as it is. A correction names only published entries that changed.
- **Printing.** Each update and correction is queued for printing once. Standard output gets the updates
  that are taken from that queue, in order, and nothing else. That none is lost or held up in the queue
  is only tested.

Reading the files, the keys and the computer's clock is only tested. So is whether an entry, an undo or
an amendment is accepted, where the list above doesn't say. Of a line's words, the proofs cover only the
score, the lead or result, and which length is given for the sin bin.

Every line that followers get is tested against a slow model, word for word and for when it comes, on
random matches in whole seconds, both replayed and live. That includes the names, how a time is written,
the half of a return, the words and the clock of a correction, which entries, undos and amendments are
accepted, when a plain `U` undoes nothing, and that a late key that's waiting changes no line. The same
matches are run with a slow reader of the updates, and are cut off by INT, TERM, HUP and a failed read.

Examples test mistakes in the files and the keystrokes, the scorer's notes, which entry a refused
amendment names, exit codes, a simulated sleep of the computer, and matches of 10,000 lines. That lines
keep their times while the notes are held up is tested on a real frozen terminal and a real full pipe, by
a script that needs Python 3.

The program checks as it runs that time never goes backward, that the wait isn't negative, that the sin
bin is above zero, that a return follows a kick-off, that a shirt number that's printed is in the squad,
that an amendment is to a score or a card, that only a `K`, an `S` or a `G` is late, and that no sum
overflows.

## Limits
- A sin bin is served only by play after its card was typed, even if a late `K` or `G` shows that play
  had already resumed. The program can't know that a card was shown earlier than it was typed, so a
  card that's typed late keeps the player off for longer than the referee does.
- Ctrl-C tries to publish what's waiting, as Ctrl-D does. But it also ends any program that the updates
  are piped to, and then the waiting ones are lost.
- If the notes are held up, by a full pipe or from Ctrl-S until Ctrl-Q, the updates wait too. Likewise,
  notes wait behind slow updates. Each line that's typed meanwhile keeps its own time, so an undo within
  the wait still erases its entry, and everything then comes out in order.
- If the system won't let the program open standard error a second time, a stall there does make lines
  late.
