#!/usr/bin/env python3
"""Pastes without marks at a real pseudo-terminal, at a waiting prompt and during a command."""
import os, signal, subprocess, sys, time

sys.dont_write_bytecode = True
from pty_session import *


def start_busy():
    pid, terminal = start()
    press(terminal, "screen 16384 16384 32\r", "bits each", PROMPT)
    press(terminal, "fill all count\r", "\r\n")
    wait_until_at_work(terminal)
    return pid, terminal


def rows(digit):
    row = " ".join(digit * 4)
    return f"0  {row}\r\n1  {row}\r\n"


signal.alarm(600)

FLIP = ["screen 4 2 4", "blit invert all all"]
for begin in [start, start_busy]:
    # The rest of a paste waits for my answer, and Ctrl-C drops it.
    for blank in [[""], []]:
        pid, terminal = begin()
        press(terminal, unmarked(*FLIP, *blank, "fill all 7", "show"), QUESTION)
        press(terminal, "n\r", "skipped", "filled 0,0,4,2", rows("7"), PROMPT)
        leave(pid, terminal)

    pid, terminal = begin()
    press(terminal, unmarked(*FLIP, "", "fill all 7", "show"), QUESTION)
    assert b"filled" not in press(terminal, CTRL_C, "skipped", PROMPT)
    press(terminal, "show\r", rows("0"), PROMPT)
    leave(pid, terminal)

    # Only the very next line answers.
    pid, terminal = begin()
    press(terminal, unmarked(*FLIP, "y", "show"), QUESTION, rows("f"), rows("f"), PROMPT)
    leave(pid, terminal)

    pid, terminal = begin()
    press(terminal, unmarked(*FLIP, "", "y", "show"), QUESTION)
    press(terminal, "n\r", "skipped", "unknown command `y`", rows("0"), PROMPT)
    leave(pid, terminal)

# A long line is quick, and can be recalled.
pid, terminal = start()
began = time.monotonic()
press(terminal, unmarked(ones(200, 200)), "a mask of 200 by 200 pixels", PROMPT)
assert time.monotonic() - began < 2, time.monotonic() - began
press(terminal, UP + "\r", "a mask of 200 by 200 pixels", PROMPT)
leave(pid, terminal)

# A long line runs whole or is refused, and at a waiting prompt it always runs.
TOO_LONG = "the line is too long"
pid, terminal = start_busy()
seen = press(terminal, unmarked(ones(46, 100), "show 0,0,1,1"), "0  00000000", PROMPT)
if b"a mask of 46 by 100 pixels" not in seen:
    assert TOO_LONG.encode() in seen, seen[-1000:]
    press(terminal, UP * 2 + "\r", TOO_LONG, PROMPT)  # Recalling it doesn't get it through.
    press(terminal, "mask m\r", "there's no mask named `m`", PROMPT)
for keys in [unmarked(ones(46, 100)), paste(ones(46, 100), "")]:
    press(terminal, keys, "a mask of 46 by 100 pixels", PROMPT)
leave(pid, terminal)

# The terminal also cuts what's pasted while the program is suspended.
pid, terminal = spawn_in_shell('"$0"; echo stopped; sleep 2; fg', options="-mc")
press(terminal, "", PROMPT)
press(terminal, "\x1a", "stopped")
seen = press(terminal, unmarked(ones(46, 100), "mask k 01/10"), "a mask of 2 by 2 pixels", PROMPT)
assert TOO_LONG.encode() in seen or b"a mask of 46 by 100 pixels" in seen, seen[-1000:]
press(terminal, unmarked(ones(46, 100)), "a mask of 46 by 100 pixels", PROMPT)
leave(pid, terminal)

# Without the editor, the terminal always cuts it. A pipe doesn't.
MASKS = [ones(46, 100), ones(64, 64), "mask k 01/10"]
for launch in ['TERM=dumb "$0"', 'set -o pipefail; "$0" | cat']:
    pid, terminal = spawn_in_shell(launch)
    seen = press(terminal, unmarked(*MASKS), "a mask of 2 by 2 pixels")
    assert seen.count(b"a mask of") == 1, seen[-1000:]
    assert f"line 1: {TOO_LONG}".encode() in seen and f"line 2: {TOO_LONG}".encode() in seen
    leave(pid, terminal, expected_code=1)

run = subprocess.run([os.environ["PROGRAM"]], input="\n".join(MASKS), capture_output=True, text=True)
sizes = ["46 by 100", "64 by 64", "2 by 2"]
assert (run.returncode, run.stdout) == (0, "".join(f"a mask of {size} pixels\n" for size in sizes))
