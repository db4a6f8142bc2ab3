#!/bin/sh
# A script's time should grow in step with its length.
set -e

# Runs standard input as a script. Each of these takes about a second, and would take many minutes
# if every line paid for all that the workbench holds.
run() { timeout 60 "$PROGRAM" > out || { echo "$1: exit code $?"; exit 1; }; }

many_masks() { seq 200000 | sed 's/.*/mask m& 1/'; }

many_masks | run "defining masks"
test "$(wc -l < out)" -eq 200000
