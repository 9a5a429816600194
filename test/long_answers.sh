#!/bin/sh
# Plays the built game, $PROGRAM, with thirteen answers of 20,000 things each. Half of each answer
# repeats the one before it, so the needle jumps at all of those.
set -eu

for answer in 0 1 2 3 4 5 6 7 8 9 10 11 12; do
  printf 'cake '
  seq "$((answer * 10000))" "$((answer * 10000 + 19999))" | sed 's/^/zz/' | tr '0-9\n' 'f-o '
  echo
done > answers
echo all >> answers

"$PROGRAM" --seed 1 < answers > out
grep -q 'ate the CAKE' out
grep -q 'You said CAKE, and the needle read 100' out
test "$(grep -c '  60  JUMPS' out)" -ge 120000
test "$(grep -c ' 60 -> CAKE 100' out)" -ge 120000
