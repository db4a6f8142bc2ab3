#!/usr/bin/env python3
"""Types at the built program through a real pseudo-terminal."""
import os, signal, sys

sys.dont_write_bytecode = True
from pty_session import *

signal.alarm(120)

pid, terminal = start()
press(terminal, "screen 2 1 4\r", "4 bits each", PROMPT)
press(terminal, "blit inv\tall all\r", QUESTION)
press(terminal, "n\r", "skipped", PROMPT)
press(terminal, UP + "\r", QUESTION)
press(terminal, "y\r", "0  f f", PROMPT)

# Keys that are typed ahead aren't lost, whether they're for the question or the next prompt.
press(terminal, "blit clear all all\ry\rfill all 3\rshow\r", "0  0 0", "0  3 3", PROMPT)

# Ctrl-C drops those before it, and keeps those after it.
press(terminal, f"blit clear all all\ry\rabc{CTRL_C}show\r", "interrupted", "0  3 3", PROMPT)
press(terminal, f"abc{CTRL_C}fill all 4\rshow\r", "0  4 4", PROMPT)
leave(pid, terminal, CTRL_D)

# A signal during the question ends the program.
pid, terminal = start()
press(terminal, "screen 2 1 4\r", "4 bits each", PROMPT)
press(terminal, "blit set all all\r", QUESTION)
os.kill(pid, signal.SIGTERM)
assert exit_code(pid) == -signal.SIGTERM

# Lines that arrived behind `quit` neither run nor reach the shell.
shell = '"$0"; echo "exit $?"; read line; echo "read <$line>"'
pid, terminal = spawn_in_shell(shell)
press(terminal, "", PROMPT)
press(terminal, "screen 2 1 4\r", "4 bits each", PROMPT)
seen = press(terminal, "bogus\rquit\rfill all 7\r", "unknown command `bogus`", "exit 0")
assert b"filled" not in seen
press(terminal, "next\r", "read <next>")
assert exit_code(pid) == 0
