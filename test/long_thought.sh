#!/bin/sh
# Plays the built game, $PROGRAM, with a thought of 20,000 things, and then of one word of 200,000
# letters. The last of thirteen long answers has its plural, so the largest mind is respelled.
set -eu

word() { head -c 200000 /dev/zero | tr '\0' z; }
things() { seq "$(($1 * 10000))" "$(($1 * 10000 + 19999))" | sed 's/^/qq/' | tr '0-9\n' 'f-o '; }

{
  echo No
  printf '/think '; things 0; echo
  printf '/think '; word; echo
  for answer in 1 2 3 4 5 6 7 8 9 10 11; do printf 'cake '; things "$answer"; echo; done
  word; printf 's '; things 12; echo
  echo 13
} > answers

"$PROGRAM" --seed 1 < answers > out
test "$(grep -c 'Think of just one thing' out)" -eq 1
grep -q '^      ZZ*S \[==========/\.*\]  52  JUMPS$' out
test "$(grep -c 'You thought of them together at question 2' out)" -eq 1
