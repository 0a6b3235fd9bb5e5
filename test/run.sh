#!/bin/sh
# Plays the built program, $PROGRAM, through pipes. It runs in an empty folder.
set -eu

# Each prompt has to arrive before its answer is typed.
mkfifo typed printed
timeout 30 "$PROGRAM" --seed 1 --rounds 1 < typed > printed &
exec 3> typed
while IFS= read -r line; do
  case $line in
    'Press Enter'*) echo >&3 ;;
    'Your move?'*) echo 3s >&3 ;;
  esac
  printf '%s\n' "$line"
done < printed > out
wait $!
grep -q '^Scores: ' out

# A long game ends, and every line fits an 80-column terminal.
yes 3w | "$PROGRAM" --seed 2 --rounds 300 > out
[ "$(grep -c '^Scores: ' out)" = 300 ]
[ "$(awk 'length > 80' out | wc -l)" = 0 ]

# Nothing in it changes by accident. Before you replace these, compare the old rounds with the new.
[ "$(grep '^Scores: ' out | tail -n 1)" = 'Scores: Zoe 24777, Rex 24048, You 2052' ]
[ "$(cksum < out)" = '3192795397 9731307' ]

# A long game that's all waiting ends too.
yes wait | "$PROGRAM" --seed 2 --rounds 300 > out
[ "$(grep -c '^Scores: ' out)" = 300 ]
[ "$(grep -c '^== Round .*, turn 1 of 40' out)" = 300 ]

# A very long line is just a mistake.
{ echo; head -c 10000000 /dev/zero | tr '\0' 3; echo; } | "$PROGRAM" > out
grep -q '^Type a speed' out
