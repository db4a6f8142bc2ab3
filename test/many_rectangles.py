#!/usr/bin/env python3
"""Sets clips of thousands of rectangles on the largest screen, and checks their boxes and time."""
import os, resource, subprocess


def set_clip(terms):
    """Returns the lines that it prints, and its processor time."""
    words = " ".join(f"{change} {x},{y},{width},{height}" for change, x, y, width, height in terms)
    script = f"screen 16384 16384 1\nclip {words.removeprefix('plus ')}\n".encode()
    before = resource.getrusage(resource.RUSAGE_CHILDREN)
    run = subprocess.run([os.environ["PROGRAM"]], input=script, capture_output=True, check=True)
    after = resource.getrusage(resource.RUSAGE_CHILDREN)
    seconds = after.ru_utime + after.ru_stime - before.ru_utime - before.ru_stime
    return run.stdout.decode().splitlines()[1:], seconds


def stripes(count, change="plus"):
    return [(change, 8 * i, 2 * i, 4, 9000) for i in range(count)]


for count, limit, last in [(1000, 3, "7992,10996,4,2"), (2000, 10, "15992,12996,4,2")]:
    lines, seconds = set_clip(stripes(count))
    assert (lines[0], lines[1], lines[-1]) == (f"a clip of {count**2} boxes", "0,0,4,2", last)
    assert seconds < limit, (count, seconds)

DIAGONAL = [("plus", i, i, 1, 1) for i in range(16384)]
lines, seconds = set_clip(DIAGONAL)
assert lines == ["a clip of 16384 boxes"] + [f"{i},{i},1,1" for i in range(16384)]
assert seconds < 3, seconds
