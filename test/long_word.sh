#!/bin/sh
# Plays the built game, $PROGRAM, with 20,000 things whose chains all pass through one word of
# 200,000 letters. A copy of that word for each thing would take 4 GB at every later question.
set -eu

word() { head -c 200000 /dev/zero | tr '\0' z; }
things() { seq 20000 | sed 's/^/qq/' | tr '0-9\n' 'f-o '; }

{
  printf 'cake '; word; echo
  yes No | head -n 5
  word; printf ' '; things; echo
  things; echo
  yes No | head -n 5
  echo all
} > answers

"$PROGRAM" --seed 1 < answers > out
grep -q 'ate the CAKE' out
test "$(grep -c ' 52 -> Z\{200\}\.\.\. 92$' out)" -ge 20000
