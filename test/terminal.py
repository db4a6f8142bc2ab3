#!/usr/bin/env python3
"""Types at the built program through a real pseudo-terminal."""
import os, signal, sys

sys.dont_write_bytecode = True
from pty_session import exit_code, press, spawn, start

signal.alarm(120)

pid, terminal = start()
press(terminal, "screen 2 1 4\r", "4 bits each", "blitter>")
press(terminal, "blit inv\tall all\r", "Apply it?")
press(terminal, "n\r", "skipped", "blitter>")
press(terminal, "\x1b[A\r", "Apply it?")
press(terminal, "y\r", "0  f f", "blitter>")

# Keys that are typed ahead aren't lost, whether they're for the question or the next prompt.
press(terminal, "blit clear all all\ry\rfill all 3\rshow\r", "0  0 0", "0  3 3", "blitter>")

# Ctrl-C drops those before it, and keeps those after it.
press(terminal, "blit clear all all\ry\rabc\x03show\r", "interrupted", "0  3 3", "blitter>")
press(terminal, "abc\x03fill all 4\rshow\r", "0  4 4", "blitter>")
press(terminal, "\x04")
assert exit_code(pid) == 0

# A signal during the question ends the program.
pid, terminal = start()
press(terminal, "screen 2 1 4\r", "4 bits each", "blitter>")
press(terminal, "blit set all all\r", "Apply it?")
os.kill(pid, signal.SIGTERM)
assert exit_code(pid) == -signal.SIGTERM

# Lines that arrived behind `quit` neither run nor reach the shell.
shell = '"$0"; echo "exit $?"; read line; echo "read <$line>"'
pid, terminal = spawn("bash", "-c", shell, os.environ["PROGRAM"])
press(terminal, "", "blitter>")
press(terminal, "screen 2 1 4\r", "4 bits each", "blitter>")
seen = press(terminal, "bogus\rquit\rfill all 7\r", "unknown command `bogus`", "exit 0")
assert b"filled" not in seen
press(terminal, "next\r", "read <next>")
assert exit_code(pid) == 0
