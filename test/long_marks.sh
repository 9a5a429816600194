#!/bin/sh
# Plays the built game, $PROGRAM, with 200,000 invisible characters round a command and after
# /think, and with an answer of 100,000 titles, ellipses and adverbs.
set -eu

many() { yes "$1" | head -n 100000 | tr -d '\n'; }
unseen() { many "$(printf '\302\240\342\200\213')"; }

{
  unseen; echo
  unseen; printf /think; unseen; printf 'a gazebo'; unseen; echo
  printf 'In the '; many 'lovely '; printf 'gazebo'; many '…'; many ' mr.'; echo ' brown'
  unseen; printf /quit; unseen; echo
} > answers

"$PROGRAM" --seed 3 < answers > out
grep -q 'Subject says nothing' out
grep -q 'You think hard about GAZEBO' out
grep -q '^I recommend that the GAZEBO be sealed, that BROWN be offered immunity' out
grep -q '^YOU:  /quit$' out
