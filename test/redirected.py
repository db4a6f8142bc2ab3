#!/usr/bin/env python3
"""Types at the built program through a real pseudo-terminal, with its output sent elsewhere."""
import fcntl, os, pty, select, signal, struct, termios

# Like `| tee log`, but it always loses the race with the program's next prompt.
SLOW_PIPE = """| while IFS= read -r line; do sleep 0.1; printf '%s\\n' "$line"; done"""


class Session:
    def __init__(self, redirection, term="xterm"):
        self.name = f"TERM={term} blitter {redirection}"
        self.seen = b""
        self.pid, self.terminal = pty.fork()
        if self.pid == 0:
            fcntl.ioctl(0, termios.TIOCSWINSZ, struct.pack("4H", 24, 80, 0, 0))
            command = f'"$PROGRAM" {redirection}'
            os.execve("/bin/sh", ["sh", "-c", command], {**os.environ, "TERM": term})

    def press(self, keys, expected):
        """Types the keys, and waits for the terminal to show the text."""
        start = len(self.seen)
        os.write(self.terminal, keys.encode())
        while expected.encode() not in self.seen[start:]:
            is_ready = select.select([self.terminal], [], [], 30)[0]
            assert is_ready, f"{self.name}: no {expected!r} in {self.seen!r}"
            self.seen += os.read(self.terminal, 4096)

    def quit(self):
        os.write(self.terminal, b"quit\n")
        assert os.waitpid(self.pid, 0)[1] == 0, self.name
        os.close(self.terminal)


signal.alarm(120)

# Each row of a dump starts at the left margin, so it needs a carriage return.
session = Session(SLOW_PIPE)
session.press("screen 2 2 4\n", "4 bits each")
session.press("show\n", "   0 1\r\n0  0 0\r\n1  0 0\r\n")
session.quit()
