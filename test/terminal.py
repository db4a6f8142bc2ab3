#!/usr/bin/env python3
"""Types at the built program through a real pseudo-terminal."""
import fcntl, os, pty, select, signal, struct, termios


def start():
    pid, terminal = pty.fork()
    if pid == 0:
        fcntl.ioctl(0, termios.TIOCSWINSZ, struct.pack("4H", 24, 80, 0, 0))
        os.execve(os.environ["PROGRAM"], ["blitter"], {"TERM": "xterm"})
    press(terminal, "", "blitter>")
    return pid, terminal


def press(terminal, keys, *expected):
    """Types the keys, and waits for each expected text in turn."""
    os.write(terminal, keys.encode())
    seen = b""
    for text in expected:
        while text.encode() not in seen:
            assert select.select([terminal], [], [], 30)[0], f"no {text!r} in {seen!r}"
            seen += os.read(terminal, 4096)
        seen = seen.split(text.encode(), 1)[1]


def exit_code(pid):
    return os.waitstatus_to_exitcode(os.waitpid(pid, 0)[1])


signal.alarm(120)

pid, terminal = start()
press(terminal, "screen 2 1 4\r", "4 bits each", "blitter>")
press(terminal, "blit inv\tall all\r", "Apply it?")
press(terminal, "n\r", "skipped", "blitter>")
press(terminal, "\x1b[A\r", "Apply it?")
press(terminal, "y\r", "0  f f", "blitter>")
press(terminal, "\x04")
assert exit_code(pid) == 0

# A signal during the question ends the program.
pid, terminal = start()
press(terminal, "screen 2 1 4\r", "4 bits each", "blitter>")
press(terminal, "blit set all all\r", "Apply it?")
os.kill(pid, signal.SIGTERM)
assert exit_code(pid) == -signal.SIGTERM
