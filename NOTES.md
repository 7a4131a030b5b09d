# Notes

## Open questions
- **How soon after a try must its conversion come?** SPEC.md says only "after that team's try". Here
  it has to be the next scoring entry, with no kick-off between, since that catches a wrong team
  letter. The price: to change the kicker of an old conversion, the scorer retypes the try too.
- **Should a match survive a restart?** SPEC.md asks for a filter, so nothing is saved. If the
  laptop dies, the match has to be typed again.

## Rules that must always hold
1. The score in an update is the sum of the scoring entries that have been published and still stand.
2. A conversion counts only after that team's try, once for each try, and never outlives the try.
3. A sin bin runs on playing time: stoppages and half-time don't shorten it.
4. Nothing is published before its wait is over, so an entry that's undone in time is never seen.
5. Undoing something that's been published always produces a correction.
6. Every entry that stands is published, once, in the order it was typed.
