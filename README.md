# sideline

Expands a rugby scorer's keystrokes into live updates with names, match clock and score. Each entry
waits five seconds, so that an undo can erase it quietly. A later undo publishes a correction.

    stet build -o tmp/sideline
    tmp/sideline examples/sevens.txt examples/namatakula.txt examples/votua.txt

Type `K`, and later `N7T`, each followed by Enter. Followers get lines like this one:

    [1st half, 1:12] Try by Waisea Koroi (Namatakula). Namatakula take the lead. Namatakula 5, Votua 0.

Updates go to standard output, to be piped to whatever sends them on. The scorer sees each entry's
number, or why it was refused, at once on standard error. Ctrl-D or Ctrl-C publishes what's still
waiting, and ends the program. Nothing is saved.

| Type | For |
|-|-|
| `N7T` | a score: the team's letter, the shirt number and a code from the scoring table |
| `NT`, `NPT` | a score with no player named |
| `N7Y`, `N7R` | a yellow card (the sin bin), or a red card |
| `K`, `H`, `F` | kick off a half, end a half, full time |
| `S`, `G` | stop the clock, go again |
| `U`, `U4` | undo the latest entry, or entry 4 |
| `?` | list the entries, the clock and the score, for the scorer only |

`--hold 8s` changes the wait. `--replay` runs a whole match at once, from lines that begin with the
time at which they were typed:

    tmp/sideline --replay examples/sevens.txt examples/namatakula.txt examples/votua.txt < examples/final.txt

The exit code is 1 if a line was refused, 2 for a bad option or file, and 3 if updates couldn't be
written.

## Squads and the scoring table
Between them, the files have two teams and a scoring table. Keeping a file for each team suits a
tournament, but one file will do:

    # Kind, code, points and name. Only a `try` earns a `conversion`.
    try        T 5 Try
    conversion C 2 Conversion
    conversion M 0 Missed conversion
    score      P 3 Penalty goal
    sin-bin 2:00

    team N Namatakula
    7 Waisea Koroi

    team V Votua
    3 Nemani Tabua

## What's proved, and what's tested
Proved:
- The score that an update carries is the sum of the published scoring entries that still stand.
- Every standing conversion has an earlier, standing try by the same team, and no try has two.
- An entry is published only after its wait, in order, and at most once. When the feed reports that
  nothing is due, no entry that has had its wait is left unpublished.
- An undo never removes a published entry without a correction that names it, and a correction names
  no entry that was still waiting.
- A score is never recorded for a player who has been sent off, or who has yet to serve the whole sin
  bin by the match clock. A return is announced only for a standing yellow card that has been served.
- One step of the match clock adds time only while it's running, and no whistle adds or loses any.

Tested against a slow model, on random matches: that valid entries and undos are accepted, that a
conversion comes straight after its try, working out the match clock from the entries, and that every
return is announced, or taken back when it should be.

Tested by examples: reading the files and the keystrokes, the wording (lead changes, and how the score
is printed), the live timing, signals and exit codes.

Checked at run time: that time never goes backward, and that no sum overflows.
