#!/bin/sh
# A line's time should depend on the pixels that it touches, and not on what the workbench holds.
set -e

# Runs standard input as a script. Each of these takes a few seconds at most, and would take many
# minutes if every line paid for all that the workbench holds.
run() { timeout 60 "$PROGRAM" > out || { echo "$1: exit code $?"; exit 1; }; }

many_masks() { seq 200000 | sed 's/.*/mask m& 1/'; }

many_masks | run "defining masks"
test "$(wc -l < out)" -eq 200000

# Repeats each kind of line beside many masks, the largest mask and the largest screen.
{
  many_masks
  echo 'mask large 16384,16384 rows'
  echo 'screen 16384 16384 32'
  yes '# a comment

fill 5,5,2,2 count
mask m1 10/01
mask m1 2,2 checker
mask m1
blit xor 5,5,2,2 6,6
blit xor 5,5,2,2 6,6 large
blit set all all large
n
show 5,5,2,2' | head -n 220000
} | run "each kind of line"
test "$(grep -c '^skipped$' out)" -eq 20000

# A clip of a few rectangles costs the same on the largest screen as on any other.
{
  echo 'screen 16384 16384 32'
  yes 'clip all minus 100,100,9000,9000 plus 200,200,50,50' | head -n 200000
} | run "setting clips"
test "$(grep -c '^a clip of 9 boxes$' out)" -eq 200000

# A small fill, blit or repaint doesn't pay for the rest of a clip of 40,000 boxes.
{
  echo 'screen 1920 1080 32'
  seq 0 199 | awk '{ printf "%s %d,%d,4,680", NR == 1 ? "clip" : " plus", 9 * $1, 2 * $1 }'
  yes '
fill 900,500,2,2 count
blit xor 899,500,2,2 900,501
fill exposed 1' | head -n 800000
} | run "drawing through a large clip"
test "$(grep -c '^exposed 900,501,1,2$' out)" -eq 200000
test "$(grep -c '^filled 900,501,1,2$' out)" -eq 200000
