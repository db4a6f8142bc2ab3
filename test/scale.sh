#!/bin/sh
# A line's time should depend on the pixels that it touches, and not on what the workbench holds.
set -e

# Runs standard input as a script. Each of these takes a few seconds at most, and would take many
# minutes if every line paid for all that the workbench holds.
run() { timeout 60 "$PROGRAM" > out || { echo "$1: exit code $?"; exit 1; }; }

many_masks() { seq 200000 | sed 's/.*/mask m& 1/'; }

many_masks | run "defining masks"
test "$(wc -l < out)" -eq 200000

# Repeats each kind of line beside many masks, the largest mask and the largest screen.
{
  many_masks
  echo 'mask large 16384,16384 rows'
  echo 'screen 16384 16384 32'
  yes '# a comment

fill 5,5,2,2 count
mask m1 10/01
mask m1 2,2 checker
mask m1
blit xor 5,5,2,2 6,6
blit xor 5,5,2,2 6,6 large
blit set all all large
n
show 5,5,2,2' | head -n 220000
} | run "each kind of line"
test "$(grep -c '^skipped$' out)" -eq 20000
