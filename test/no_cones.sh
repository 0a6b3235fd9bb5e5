#!/bin/sh
# With --no-cones, the game is line for line as it was before cones, but for the line on wait in
# the opening rules. The checksum is of that game.
set -eu

yes 3w | "$PROGRAM" --no-cones --seed 2 --rounds 2000 > out
[ "$(grep '^Scores: ' out | tail -n 1)" = 'Scores: Zoe 172075, Rex 161968, You 40247' ]
[ "$(sed -n 15p out)" = '      wait      stay where you are until something happens' ]
[ "$(sed 15d out | cksum)" = '1548583482 60347682' ]
