#!/bin/sh
# Plays the built game, $PROGRAM, with the same 20,000 things in all thirteen answers, and reads the
# notebook at every question and after the chart.
set -eu

for answer in 0 1 2 3 4 5 6 7 8 9 10 11 12; do
  printf '/notes\ncake '
  seq 20000 | sed 's/^/zz/' | tr '0-9\n' 'f-o '
  echo
done > answers
echo /notes >> answers

"$PROGRAM" --seed 1 < answers > out
grep -q '^=== CAUGHT ===' out
test "$(grep -c 'You read his notebook' out)" -eq 14

# Counts the things from the last line that matches $1 to the next that matches $2.
listed() { tac out | sed "/$1/q" | tac | sed "/$2/q" | grep -o 'ZZ[F-O]*' | wc -l; }
test "$(listed '^P\.S\.' '^$')" -eq 20000
test "$(listed '^      Doubted:' '^$')" -eq 20000
