#!/bin/sh
# Plays 200 games of three rounds, always typing what the hint says.
set -eu

mkfifo typed
for seed in $(seq 200); do
  timeout 60 "$PROGRAM" --seed "$seed" < typed | tee -a out |
    grep --line-buffered -E '^(Press Enter|Your move|The computer would play)' |
    {
      answer=hint
      while IFS= read -r line; do
        case $line in
          'Press Enter'*) echo ;;
          'Your move?'*) echo "$answer"; answer=hint ;;
          *) answer=${line#The computer would play }; answer=${answer%.} ;;
        esac
      done
    } > typed
done

count() { grep -c -E "$1" out || true; }

# Every round ends, no advice is refused, and every line fits an 80-column terminal.
[ "$(count '^Scores: ')" = 600 ]
[ "$(count "^(Type a speed|Name a space|You've used|Only an aisle)|already closed")" = 0 ]
[ "$(awk 'length > 80' out | wc -l)" = 0 ]

# Everyone finds a use for their cone.
[ "$(count '^\* Rex pays')" -ge 30 ]
[ "$(count '^\* Zoe pays')" -ge 30 ]
[ "$(count '^\* You pay')" -ge 30 ]
[ "$(count '^\* You pay')" = "$(count '^The computer would play cone')" ]
