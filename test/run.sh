#!/bin/sh
# Runs the built game, $PROGRAM.
set -eu

"$PROGRAM" > out
grep -q 'THE CAROUSEL BREAKOUT' out
