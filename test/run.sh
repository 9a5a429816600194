#!/bin/sh
# Plays the built game, $PROGRAM, through a pipe.
set -eu

yes 'My llama likes it.' | "$PROGRAM" --seed 1 > out
grep -q 'Question 13 of 13' out

# Bytes that aren't text, and a terminal's escapes, don't reach the screen.
printf '\377\376\n\033[2Jllama\r\nno newline' | "$PROGRAM" > out
grep -q 'Question 4 of 13' out
if LC_ALL=C grep -q "$(printf '[\033\377]')" out; then exit 1; fi

# A folder is input that can't be read.
code=0
"$PROGRAM" < . > out 2> errors || code=$?
test "$code" -eq 2
grep -q '^marmalade: ' errors
