#!/bin/sh
# Holds a long game with --no-cones to a checksum, so that no choice by a computer driver and no
# line changes by accident. Before you replace it, compare the old rounds with the new.
set -eu

yes 3w | "$PROGRAM" --no-cones --seed 2 --rounds 2000 > out
[ "$(grep '^Scores: ' out | tail -n 1)" = 'Scores: Zoe 172078, Rex 161989, You 40247' ]
[ "$(cksum < out)" = '1702860871 60348905' ]
