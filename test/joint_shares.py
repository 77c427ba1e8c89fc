#!/usr/bin/env python3
"""Puts an addition under several shares, nested and joined, in each order. They all have to get the
same report. For remainders of one counter, that's the count of a real run."""
import itertools
import random

from real_runs import expect_none, forecasts, indented, run

FRAMES = 86400
RATES = "--fps 1 --visitors 0 --opens 2027-05-08 --closes 2027-05-08".split()
SETUP = """\
import random
def every(count, period): return count % period == 0
a = []; frame = 0; other = 0
while more():
    frame += 1; other += 1; phase = frame % 12
"""
REMAINDERS = [
    "frame % 30 == 0", "frame % 1800 == 0", "frame % 4 == 0", "frame % 6 == 3", "frame % 2",
    "not frame % 9", "frame % 10 != 0", "frame % 8 < 3", "60 > frame % 100", "(frame + 1) % 6 == 0",
    "phase == 6", "every(frame, 20)", "not every(frame, 3)",
]
OTHERS = {
    "random.random() < 0.3": 0.3, "not random.random() < 1 / 7": 6 / 7, "other % 14 == 0": 1 / 14,
}


def spellings(tests):
    nested = "a.append(0)"
    for test in reversed(tests):
        nested = f"if {test}:\n{indented(nested)}"
    skips = "".join(f"if not ({test}): continue\n" for test in tests)
    return [nested, f"if {' and '.join(tests)}: a.append(0)", f"{skips}a.append(0)"]


def check(remainders, others):
    real = len(run(SETUP + indented(spellings(remainders)[0]), frames=FRAMES)["a"])
    for test in others:
        real *= OTHERS[test]
    tests = [*remainders, *others]
    sources = [SETUP + indented(body) for body in spellings(tests) + spellings(tests[::-1])[:2]]
    expected = {"a": ("about", round(real))} if real else {}
    for source in sources:
        if (found := forecasts(source, RATES)) != expected:
            return f"{real} items are counted as {found}:\n{source}"


rng = random.Random(0)
pairs = rng.sample([*itertools.combinations(REMAINDERS, 2)], 30)
expect_none([*(check(pair, []) for pair in pairs),
             *(check(rng.sample(REMAINDERS, 3), []) for _ in range(10)),
             *(check(rng.sample(REMAINDERS, rng.randint(1, 2)), rng.sample([*OTHERS], 2))
               for _ in range(10))])
