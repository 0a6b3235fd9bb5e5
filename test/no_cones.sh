#!/bin/sh
# With --no-cones, the game is line for line as it was before cones. The checksum is of that game.
set -eu

yes 3w | "$PROGRAM" --no-cones --seed 2 --rounds 2000 > out
[ "$(grep '^Scores: ' out | tail -n 1)" = 'Scores: Zoe 172075, Rex 161968, You 40247' ]
[ "$(cksum < out)" = '1548583482 60347682' ]
