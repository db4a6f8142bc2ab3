"""Helpers for the scripts that type at the built program through a real pseudo-terminal."""
import fcntl, os, pty, select, struct, termios, time

CTRL_C = "\x03"
CTRL_D = "\x04"
CTRL_Z = "\x1a"
UP = "\x1b[A"
PROMPT = "blitter>"
QUESTION = "Apply it? [y/N]"
INTERRUPTED = "\ninterrupted\r\n"


def spawn(*command):
    pid, terminal = pty.fork()
    if pid == 0:
        fcntl.ioctl(0, termios.TIOCSWINSZ, struct.pack("4H", 24, 80, 0, 0))
        os.execvpe(command[0], command, {"TERM": "xterm", "PATH": os.environ["PATH"]})
    return pid, terminal


def spawn_in_shell(launch, options="-c"):
    """Runs a line of bash, in which "$0" is the program."""
    return spawn("bash", options, launch, os.environ["PROGRAM"])


def start(*parent):
    pid, terminal = spawn(*parent, os.environ["PROGRAM"])
    press(terminal, "", PROMPT)
    return pid, terminal


def start_busy():
    """Starts the program, and leaves it at work on a long fill."""
    pid, terminal = start()
    press(terminal, "screen 16384 16384 32\r", "bits each", PROMPT)
    press(terminal, "fill all count\r", "\r\n")
    wait_until_at_work(terminal)
    return pid, terminal


def press(terminal, keys, *expected):
    """Types the keys, waits for each expected text in turn, and returns all that it read."""
    seen, at = send(terminal, keys), 0
    for text in map(str.encode, expected):
        while seen.find(text, at) < 0:
            assert select.select([terminal], [], [], 30)[0], f"no {text!r} in {seen[-500:]!r}"
            at = max(at, len(seen) - len(text))
            seen += os.read(terminal, 65536)
        at = seen.find(text, at) + len(text)
    return bytes(seen)


def send(terminal, keys):
    """Like a real terminal, it reads while it waits to write more, and returns what it read."""
    unsent, seen = memoryview(keys.encode()), bytearray()
    os.set_blocking(terminal, False)
    while unsent:
        readable, writable, _ = select.select([terminal], [terminal], [], 30)
        assert readable or writable, f"no room for keys after {seen[-500:]!r}"
        if writable:
            unsent = unsent[os.write(terminal, unsent) :]
        else:
            seen += os.read(terminal, 65536)
    os.set_blocking(terminal, True)
    return seen


def read_on(terminal, size):
    while size > 0:
        size -= len(os.read(terminal, min(size, 65536)))


def wait_until_at_work(terminal):
    """The terminal echoes only while a command is at work."""
    while not termios.tcgetattr(terminal)[3] & termios.ECHO:
        time.sleep(0.001)


def ones(width, height):
    return "mask m " + "/".join(["1" * width] * height)


def marked(*lines):
    return "\x1b[200~" + "\r".join(lines) + "\x1b[201~"


def unmarked(*lines):
    return "".join(line + "\r" for line in lines)


def paste(*lines):
    """Returns the keys that paste these lines and press Enter."""
    return marked(*lines) + "\r"


def exit_code(pid):
    return os.waitstatus_to_exitcode(os.waitpid(pid, 0)[1])


def leave(pid, terminal, keys="quit\r", expected_code=0):
    press(terminal, keys)
    code = exit_code(pid)
    assert code == expected_code, code
    os.close(terminal)
