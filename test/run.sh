#!/bin/sh
# Plays the built game, $PROGRAM, through a pipe.
set -eu

# Lines after the thirteenth only bring the offer again, and /quit leaves though the input goes on.
# The output is capped, so that a game that never leaves can't fill the disk.
{ yes 'My llama likes it.' | head -n 20; yes /quit; } |
  { "$PROGRAM" --seed 1; echo "exit $?"; } | head -n 1000 > out
grep -q 'Question 13 of 13' out
test "$(grep -c '^To see why it moved' out)" -eq 8
test "$(tail -n 1 out)" = 'exit 0'

# Bytes that aren't text, and a terminal's escapes, don't reach the screen.
printf '\377\376\n\033[2Jllama\r\nno newline' | "$PROGRAM" > out
grep -q 'Question 4 of 13' out
if LC_ALL=C grep -q "$(printf '[\033\377]')" out; then exit 1; fi

# A folder is input that can't be read.
code=0
"$PROGRAM" < . > out 2> errors || code=$?
test "$code" -eq 2
grep -q '^marmalade: ' errors
