#!/bin/sh
# Replays 10,000 lines, which is hundreds of times a real match, through the built program.
set -eu

printf 'try T 5 Try\nconversion C 2 Conversion\nteam A Ba\n1 Jone\nteam B Nadi\n1 Meli\n' > match

# In each minute, Ba keep a converted try. Nadi have one try erased and another corrected.
awk 'BEGIN {
  print "0:00 K"
  for (m = 0; m < 1667; m++) {
    print m ":01 A1T\n" m ":10 A1C\n" m ":20 B1T\n" m ":22 U\n" m ":30 B1T\n" m ":40 U"
  }
  print m ":00 F"
}' > keys

"$PROGRAM" match --replay < keys > updates 2> notes
test "$(grep -c 'CORRECTION' updates)" = 1667
test "$(wc -l < updates)" -eq $((1667 * 4 + 2))
test "$(tail -n 1 updates)" = "[Full time] The match is over. Ba win. Ba 11669, Nadi 0."

# Live, 40,000 lines arrive at once. None may be lost.
awk 'BEGIN { print "K"; for (i = 0; i < 20000; i++) print "B1T\nU"; print "A1T\nF" }' > keys
"$PROGRAM" match --hold 1h < keys > updates 2> notes
test "$(grep -c 'Erased' notes)" = 20000
test "$(tail -n 1 updates)" = "[Full time] The match is over. Ba win. Ba 5, Nadi 0."

# A match is ended and reopened 2,500 times, with a second of play in each period. The sin bin has to
# last until the 120th.
awk 'BEGIN {
  print "0:00 K\n0:00 A1Y"
  for (m = 0; m < 2500; m++) print m ":01 F\n" m ":10 B1T\n" m ":30 H\n" m + 1 ":00 K"
}' > keys

"$PROGRAM" match --replay < keys > updates 2> notes
test "$(grep -c 'not over after all' updates)" = 2500
test "$(wc -l < updates)" -eq $((2500 * 4 + 3))
test "$(grep 'is back' updates)" = \
  "[Extra period 118, 0:01] Jone (Ba) is back from the sin bin. Ba 0, Nadi 595."
test "$(tail -n 1 updates)" = \
  "[Extra period 2499, 0:00] Extra period 2499 kicks off. Ba 0, Nadi 12500."

# In each minute, Ba score a converted try, and the match's first try changes sides and back. Each of
# those amendments has to be checked against every entry since.
awk 'BEGIN {
  print "0:00 K"
  for (m = 0; m < 2500; m++) print m ":01 A1T\n" m ":10 A1C\n" m ":20 2=A1T\n" m ":30 2=B1T"
  print m ":00 F"
}' > keys

"$PROGRAM" match --replay < keys > updates 2> notes
test "$(grep -c 'should read .*, and .* should read' updates)" = 4999
test "$(wc -l < updates)" -eq $((2500 * 4 + 1))
test "$(tail -n 1 updates)" = "[Full time] The match is over. Ba win. Ba 17493, Nadi 7."

# In each minute, play stops at :10 and resumes at :40, and both keys are typed late. The sin bin
# seems to end during the fourth stoppage, and really ends after its restart.
awk 'BEGIN {
  print "0:05 K-5\n0:05 A1Y"
  for (m = 0; m < 3333; m++) print m ":40 S-30\n" m ":45 B1T\n" m ":50 G-10"
}' > keys

"$PROGRAM" match --replay < keys > updates 2> notes
test "$(wc -l < updates)" -eq $((3333 * 3 + 5))
test "$(grep 'CORRECTION' updates)" = \
  "[1st half, 1:40] CORRECTION: Jone (Ba) is still in the sin bin. Ba 0, Nadi 15."
test "$(tail -n 1 updates)" = "[1st half, 1666:10] Play resumes. Ba 0, Nadi 16665."
