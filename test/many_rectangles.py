#!/usr/bin/env python3
"""Sets clips of thousands of rectangles on the largest screen, and checks their boxes and time."""
import math, random, sys

sys.dont_write_bytecode = True
from piped import timed_run


def set_clip(terms):
    """Returns the lines that it prints, and its processor time."""
    words = " ".join(f"{change} {x},{y},{width},{height}" for change, x, y, width, height in terms)
    output, seconds = timed_run(["screen 16384 16384 1", "clip " + words.removeprefix("plus ")])
    return output.decode().splitlines()[1:], seconds


def stripes(count, change="plus"):
    return [(change, 8 * i, 2 * i, 4, 9000) for i in range(count)]


for count, limit, last in [(1000, 3, "7992,10996,4,2"), (2000, 10, "15992,12996,4,2")]:
    lines, seconds = set_clip(stripes(count))
    assert (lines[0], lines[1], lines[-1]) == (f"a clip of {count**2} boxes", "0,0,4,2", last)
    assert seconds < limit, (count, seconds)

DIAGONAL = [("plus", i, i, 1, 1) for i in range(16384)]
lines, seconds = set_clip(DIAGONAL)
assert lines == ["a clip of 16384 boxes"] + [f"{i},{i},1,1" for i in range(16384)]
assert seconds < 3, seconds

# Any shape is quick, whether it's built up or cut out, and its boxes don't depend on the order.
rng = random.Random(0)
ALL = ("plus", 0, 0, 16384, 16384)
HALVES = [math.isqrt(8192**2 - (i - 8192) ** 2) for i in range(16384)]
SHAPES = {
    "stripes": stripes(1000),
    "diagonal": DIAGONAL,
    "round, by rows": [("plus", 8192 - half, i, 2 * half, 1) for i, half in enumerate(HALVES)],
    "round, by columns": [("plus", 8 * i, 8192 - h, 8, 2 * h) for i, h in enumerate(HALVES[::8])],
    "windows": [
        ("plus", *rng.choices(range(16384), k=2), *rng.choices(range(200), k=2)) for _ in range(8000)
    ],
}
for name, shape in SHAPES.items():
    for start, change in [([], "plus"), ([ALL], "minus")]:
        terms = [(change, *term[1:]) for term in shape]
        orders = [terms, terms[::-1], rng.sample(terms, len(terms))]
        results = [set_clip(start + order) for order in orders]
        assert all(lines == results[0][0] for lines, _ in results), (name, change)
        assert all(seconds < 3 for _, seconds in results), (name, change, [s for _, s in results])

# Rectangles that change nothing cost next to nothing, however many boxes they'd make by themselves.
for terms in [[ALL] + stripes(2000) * 20, [("plus", 4, 0, 1, 1)] + stripes(2000, "minus") * 20]:
    lines, seconds = set_clip(terms)
    assert lines[0] == "a clip of 1 box" and seconds < 1, (lines[0], seconds)
