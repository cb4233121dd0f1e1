#!/bin/sh
# Plays the built game, $PROGRAM. It runs in an empty folder.
set -eu

expect_text() {
  grep -qF -- "$1" out || { echo "expected '$1', but got: $(tail -n 30 out)"; exit 1; }
}

# The largest puzzle: a wrong arrangement, a hint, and then the right one.
"$PROGRAM" 10 > out <<'MOVES'
kite b dahlia z juniper x acorn e clover a rosie h vesper y tango f
ride
hint
swap vesper tango
ride
MOVES
expect_text 'First wish broken: 6. Major, the leader, wants to leave last.'
expect_text 'at least 2 horses have to move'
expect_text 'Every wish came true.'

# A very long take, of a horse that's named by its pole.
{ printf 'pip a\ntake'; head -c 1000000 /dev/zero | tr '\0' a | sed 's/a/ a/g'; printf '.\n'; } |
  "$PROGRAM" > out
[ "$(grep -c 'To place: Clover 1, Pip 2, Major 2' out)" = 2 ]

# A very long put, in which each horse's last pole is far from its first.
{ yes 'clover a' | head -n 500000; yes 'pip a' | head -n 500000; echo 'clover b'; } | tr '\n' ' ' |
  timeout 10 "$PROGRAM" > out
expect_text 'A Pip        B Clover'

# A very long line whose spaces are all no-break ones.
{ printf 'pip a\ntake'; yes "$(printf '\302\240pip')" | head -n 1000000 | tr -d '\n'; } |
  "$PROGRAM" > out
[ "$(grep -c 'To place: Clover 1, Pip 2, Major 2' out)" = 2 ]

# Bytes that aren't text, and a very long line, are answered like any other mistake.
{ printf '\377\000\n'; head -c 10000000 /dev/zero | tr '\0' x; printf '\nquit\n'; } | "$PROGRAM" > out
[ "$(grep -ac "I don't understand" out)" = 2 ]
expect_text 'The music winds down.'
