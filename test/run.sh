#!/bin/sh
# Types at the built program, $PROGRAM, through a real pipe and in real time.
set -eu

printf 'try T 5 Try\nteam A Ba\n1 Jone\nteam B Nadi\n1 Meli\n' > match

# Waits up to 30 seconds for the text to be published.
wait_for() {
  for _ in $(seq 300); do
    if grep -qF "$1" updates; then return; fi
    sleep 0.1
  done
  echo "never published: $1" >&2
  exit 1
}

mkfifo keys
: > updates
"$PROGRAM" match --hold 1s < keys > updates 2> notes &
exec 3> keys
printf 'K\nB1T\nU\nA1T\n' >&3
wait_for 'Try by Jone'
printf 'U\nF\n' >&3
exec 3>&-
wait $!

# The match clock depends on how busy this machine is.
sed 's/[0-9]*:[0-9][0-9]/M:SS/g' updates > actual
diff - actual <<'END'
[1st half, M:SS] 1st half kicks off. Ba 0, Nadi 0.
[1st half, M:SS] Try by Jone (Ba). Ba take the lead. Ba 5, Nadi 0.
[1st half, M:SS] CORRECTION: please disregard "Try by Jone (Ba)" (1st half, M:SS). The scores are level. Ba 0, Nadi 0.
[Full time] The match is over. It's a draw. Ba 0, Nadi 0.
END
