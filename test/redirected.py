#!/usr/bin/env python3
"""Types at the built program through a real pseudo-terminal, wherever its output is sent."""
import fcntl, os, pty, select, signal, struct, termios

# Like `| tee log`, but it always loses the race with the program's next prompt.
SLOW_PIPE = """| while IFS= read -r line; do sleep 0.1; printf '%s\\n' "$line"; done"""


class Session:
    def __init__(self, redirection, term="xterm"):
        self.name = f"TERM={term} blitter {redirection}"
        self.seen = b""
        self.pid, self.terminal = pty.fork()
        if self.pid == 0:
            fcntl.ioctl(0, termios.TIOCSWINSZ, struct.pack("4H", 24, 80, 0, 0))
            command = f'"$PROGRAM" {redirection}'
            os.execve("/bin/sh", ["sh", "-c", command], {**os.environ, "TERM": term})

    def press(self, keys, expected):
        """Types the keys, and waits for the terminal to show the text."""
        start = len(self.seen)
        os.write(self.terminal, keys.encode())
        while expected.encode() not in self.seen[start:]:
            is_ready = select.select([self.terminal], [], [], 30)[0]
            assert is_ready, f"{self.name}: no {expected!r} in {self.seen!r}"
            self.seen += os.read(self.terminal, 4096)

    def quit(self):
        os.write(self.terminal, b"quit\n")
        assert os.waitpid(self.pid, 0)[1] == 0, self.name
        os.close(self.terminal)


signal.alarm(120)

# Wherever the output goes, I see the question, and each row of a dump starts at the left margin.
# I'm offered the editor's keys just when I get the editor, which is on a terminal that can move its
# cursor and shows the output directly.
DUMP = "   0 1\n0  f f\n1  f f\n"
for term in ["xterm", "dumb"]:
    for errors in ["", "2>/dev/null", "2>&1"]:
        for output in ["", SLOW_PIPE]:
            session = Session(f"{errors} {output}", term)
            session.press("screen 2 2 4\n", "4 bits each")
            session.press("blit set all all\n", "Apply it?")
            session.press("y\n", DUMP.replace("\n", "\r\n"))
            has_editor = term == "xterm" and output == ""
            assert (b"blitter> " in session.seen) == has_editor, session.name
            assert (b"Tab completes" in session.seen) == has_editor, session.name
            session.quit()

    session = Session("> log", term)
    session.press("screen 2 2 4\nblit set all all\n", "Apply it?")
    session.press("y\n", "y")
    session.quit()
    assert open("log").read().endswith(DUMP), session.name

# With the mistakes redirected too, the question goes with the output.
typed = "screen 2 1 4\nblit invert all all\ny\nbogus\nquit\n"
session = Session("> log 2>&1; echo exit $?")
session.press(typed, "exit 1\r\n")
assert session.seen.decode() == (typed + "exit 1\n").replace("\n", "\r\n"), session.seen
assert open("log").read().splitlines() == [
    "2 by 1 pixels, 4 bits each",
    "This blit covers the whole screen. Apply it? [y/N]",
    "invert 0,0,2,1 to 0,0,2,1: top to bottom, left to right",
    "   0 1",
    "0  f f",
    "line 4: unknown command `bogus`: try `help`",
]
