"""Reads what the workbench holds, to compare a session at a terminal with a piped run."""
import piped
from pty_session import PROMPT, paste, press

MARKER = "nothing is left after clipping"


def with_markers(*commands):
    """Returns a dump: lines that print what these commands do, between two markers."""
    return ["show 0,0,0,0", *commands, "show 0,0,0,0"]


def between_markers(output):
    return output.replace(b"\r\n", b"\n").split(MARKER.encode())[-2]


def state_after(lines, dump):
    return between_markers(piped.run(lines + dump))


def state_at(terminal, dump):
    return between_markers(press(terminal, paste(*dump), MARKER, MARKER, PROMPT))
