#!/usr/bin/env python3
"""Pastes without marks at a real pseudo-terminal, at a waiting prompt and during a command."""
import signal, sys

sys.dont_write_bytecode = True
from pty_session import *


def rows(digit):
    row = " ".join(digit * 4)
    return f"0  {row}\r\n1  {row}\r\n"


signal.alarm(600)

FLIP = ["screen 4 2 4", "blit invert all all"]
for begin in [start, start_busy]:
    # The rest of a paste waits for my answer, and Ctrl-C drops it.
    for blank in [[""], []]:
        pid, terminal = begin()
        press(terminal, unmarked(*FLIP, *blank, "fill all 7", "show"), QUESTION)
        press(terminal, "n\r", "skipped", "filled 0,0,4,2", rows("7"), PROMPT)
        leave(pid, terminal)

    pid, terminal = begin()
    press(terminal, unmarked(*FLIP, "", "fill all 7", "show"), QUESTION)
    assert b"filled" not in press(terminal, CTRL_C, "skipped", PROMPT)
    press(terminal, "show\r", rows("0"), PROMPT)
    leave(pid, terminal)

    # Only the very next line answers.
    pid, terminal = begin()
    press(terminal, unmarked(*FLIP, "y", "show"), QUESTION, rows("f"), rows("f"), PROMPT)
    leave(pid, terminal)

    pid, terminal = begin()
    press(terminal, unmarked(*FLIP, "", "y", "show"), QUESTION)
    press(terminal, "n\r", "skipped", "unknown command `y`", rows("0"), PROMPT)
    leave(pid, terminal)
