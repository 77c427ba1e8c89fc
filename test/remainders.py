#!/usr/bin/env python3
"""Keys a dictionary by the remainder of each kind of number, as it is and rounded in each way."""
import itertools
import random
import time

from real_runs import FRAMES, complaint, expect_none, put

PROGRAM = """\
import math, random, time
def wrap(number, limit): return number % limit
a = {}; frame = 0; x = 0; t = 0.0; start = time.time(); SLOW = 0.0137; WHOLE, PART = SPEEDS = 1, 0.31
while more():
    frame += 1
    FIND
    a[KEY] = 0
"""
STEPS = [
    "1", "0.5", "0.125", "0.0137", "SLOW", "SPEEDS[0]", "PART", "math.pi / 100", "random.random()",
]
NUMBERS = [
    "frame", "frame / 4", "frame * 0.25 + 0.5", "frame * SLOW", "frame / 997", "frame // 0.7",
    "frame % 4 * 0.31", "time.time()", "time.time() - start", "int(time.time())",
    "random.uniform(0, 9)", "math.sin(frame)", "abs(float(frame * SLOW))",
]
FINDS = [
    *(f"x = (x + {step}) % 3" for step in STEPS), *(f"t += {step}; x = t % 3" for step in STEPS),
    *(f"x = ({number}) % 3" for number in NUMBERS), "x = (x + 1) % 2.5", "x = frame % 2.7183",
    "x += SLOW; x %= math.e", "x = wrap(x + SLOW, 3)", "_, x = divmod(frame * SLOW, 3)",
    "x = frame * SLOW % 3; x = int(x)",
]
DERIVED = ["(x, 'left')", "f'at {x}'", "'%s' % x", "str(x)", "abs(x * 2 - 1)", "min(x, 9)"]
ROUNDED = ["int(x)", "round(x, 1)", "math.floor(x * 4) / 4", "x // 0.5", "f'{x:.1f}'", "'%d' % x",
           "'%s %.1f' % ('at', x)", "'{:.1f}'.format(x)", "(round(x), x > 1)"]

moments = itertools.count()
time.time = lambda: 1_800_000_000 + next(moments) * 100_000 / FRAMES / 3.1
rng = random.Random(0)
expect_none(complaint(put(PROGRAM, FIND=find).replace("KEY", key)) for find in FINDS
            for key in ["x", *rng.sample(DERIVED, 2), *rng.sample(ROUNDED, 3)])
