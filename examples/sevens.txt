# The scoring table: kind, code, points, and the name that followers read.
try        T  5 Try
conversion C  2 Conversion
conversion M  0 Missed conversion
score      P  3 Penalty goal
score      D  3 Drop goal
score      PT 7 Penalty try

sin-bin 2:00
