"""Helpers for the scripts that type at the built program through a real pseudo-terminal."""
import fcntl, os, pty, select, struct, termios


def spawn(*command):
    pid, terminal = pty.fork()
    if pid == 0:
        fcntl.ioctl(0, termios.TIOCSWINSZ, struct.pack("4H", 24, 80, 0, 0))
        os.execvpe(command[0], command, {"TERM": "xterm", "PATH": os.environ["PATH"]})
    return pid, terminal


def start(*parent):
    pid, terminal = spawn(*parent, os.environ["PROGRAM"])
    press(terminal, "", "blitter>")
    return pid, terminal


def press(terminal, keys, *expected):
    """Types the keys, waits for each expected text in turn, and returns all that it read."""
    os.write(terminal, keys.encode())
    seen, at = bytearray(), 0
    for text in map(str.encode, expected):
        while seen.find(text, at) < 0:
            assert select.select([terminal], [], [], 30)[0], f"no {text!r} in {seen[-500:]!r}"
            at = max(at, len(seen) - len(text))
            seen += os.read(terminal, 65536)
        at = seen.find(text, at) + len(text)
    return bytes(seen)


def paste(*lines):
    """Returns the keys that paste these lines and press Enter."""
    return "\x1b[200~" + "\r".join(lines) + "\x1b[201~\r"


def exit_code(pid):
    return os.waitstatus_to_exitcode(os.waitpid(pid, 0)[1])
