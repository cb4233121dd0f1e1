#!/bin/sh
# Opens every deal, and the hardest kinds of made puzzle, in the built game, $PROGRAM.
set -eu

deals() { for size in $(seq 5 12); do seq -f "deal $size %g" 999; done; }

# Puts each deal's answer on one line.
by_deal() { awk '/^Deal / { printf "\n" } { printf "%s|", $0 } END { printf "\n" }' | tail -n +2; }

# Every deal opens, and is the same in another run that plays them in the opposite order.
deals | timeout 100 "$PROGRAM" | by_deal > forward
deals | tac | timeout 100 "$PROGRAM" | by_deal | tac > backward
[ "$(grep -c '^Deal [0-9]* with [0-9]* horses|It has 1 winning arrangement.||' forward)" = 7992 ]
cmp forward backward

# Players share deals, so each has to stay as it is. Change this sum only if the deals are the same
# and are just printed in a new way.
[ "$(cksum < forward)" = '1190587796 8844412' ]

# With eight free poles, a make and a hint come within a second, even when every arrangement wins.
opens_with() {
  printf 'make %s\nember b\nhint\n' "$2" | timeout 1 "$PROGRAM" > out
  grep -qF "It has $1 winning arrangements." out
  grep -qF 'Hint: so far so good.' out
}

cast='ember flint tango acorn button clover sprout major'
opens_with 40320 "poles 8 1; horses $cast; bolt major w"
opens_with 18412 "poles 8 2; horses $cast kite vesper; bolt major w kite x"

# So does a new count for such a puzzle.
printf 'make %s\nember b\ncount 9\n' "poles 8 1; horses $cast; bolt major w" |
  timeout 1 "$PROGRAM" > out
[ "$(grep -c 'It has 40320 winning arrangements.' out)" = 2 ]

# A very long make or count is refused like a short one.
{ printf 'make poles 8; horses'; yes ' m' | head -n 1000000 | tr -d '\n'; } | "$PROGRAM" > out
grep -qF 'Major is listed twice.' out
{ printf 'count'; yes ' 3' | head -n 1000000 | tr -d '\n'; } | "$PROGRAM" > out
grep -qF 'Give an opening count from 0 to 9' out
