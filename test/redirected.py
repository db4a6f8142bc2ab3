#!/usr/bin/env python3
"""Types at the built program through a real pseudo-terminal, wherever its output is sent."""
import signal, sys

sys.dont_write_bytecode = True
from pty_session import *

# Like `| tee log`, but it always loses the race with the program's next prompt.
SLOW_PIPE = """| while IFS= read -r line; do sleep 0.1; printf '%s\\n' "$line"; done"""

signal.alarm(120)

# Wherever the output goes, I see the question, and each row of a dump starts at the left margin.
# I'm offered the editor's keys just when I get the editor, which is on a terminal that can move its
# cursor and shows the output directly.
DUMP = "   0 1\n0  f f\n1  f f\n"
for term in ["xterm", "dumb"]:
    for errors in ["", "2>/dev/null", "2>&1"]:
        for output in ["", SLOW_PIPE]:
            launch = f'TERM={term} "$0" {errors} {output}'
            pid, terminal = spawn_in_shell(launch)
            seen = press(terminal, "screen 2 2 4\n", "4 bits each")
            seen += press(terminal, "blit set all all\n", QUESTION)
            seen += press(terminal, "y\n", DUMP.replace("\n", "\r\n"))
            has_editor = term == "xterm" and output == ""
            assert (PROMPT.encode() in seen) == has_editor, launch
            assert (b"Tab completes" in seen) == has_editor, launch
            leave(pid, terminal)

    pid, terminal = spawn_in_shell(f'TERM={term} "$0" > log')
    press(terminal, "screen 2 2 4\nblit set all all\n", QUESTION)
    press(terminal, "y\n", "y")
    leave(pid, terminal)
    assert open("log").read().endswith(DUMP), term

# With the mistakes redirected too, the question goes with the output.
typed = "screen 2 1 4\nblit invert all all\ny\nbogus\nquit\n"
pid, terminal = spawn_in_shell('"$0" > log 2>&1; echo exit $?')
seen = press(terminal, typed, "exit 1\r\n")
assert seen.decode() == (typed + "exit 1\n").replace("\n", "\r\n"), seen
assert open("log").read().splitlines() == [
    "2 by 1 pixels, 4 bits each",
    "This blit covers the whole screen. Apply it? [y/N]",
    "invert 0,0,2,1 to 0,0,2,1: top to bottom, left to right",
    "   0 1",
    "0  f f",
    "line 4: unknown command `bogus`: try `help`",
]
