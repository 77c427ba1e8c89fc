#!/usr/bin/env python3
"""Makes up programs, and really runs each for the frames between two restarts. No "up to" ceiling is
passed, no ceiling is raised by the restart, and what's bounded stays bounded."""
import itertools
import os
import random
import re
import subprocess
import sys

import made_up
from real_runs import FRAMES, run

TEN_DAYS = "--fps 0.01 --visitors 0 --opens 2027-05-08 --closes 2027-05-17".split()
WITH_SCHEDULES = made_up.FOR_LISTS + [
    f"if frame % {period} == 0: X.clear()" for period in (3, 50, FRAMES, FRAMES + 1)]


def report(*options):
    """Returns the names that are ranked, the hedge and ceiling of each level, and what's bounded."""
    result = subprocess.run([os.environ["PROGRAM"], "piece.py", *TEN_DAYS, *options],
                            capture_output=True, text=True)
    ranked = re.findall(r"^\d+\. (\S+)", result.stdout, re.MULTILINE)
    levels = re.findall(r"^Levels off: (\S+) .* at (\D+) ([\d,]+) item", result.stdout, re.MULTILINE)
    bounded = re.findall(r"^Bounded: (.*)", result.stdout, re.MULTILINE)
    assert result.returncode == (1 if ranked else 0), result
    return ranked, {name: (hedge, int(n.replace(",", ""))) for name, hedge, n in levels}, bounded


def check(seed):
    rng = random.Random(seed)
    maker = made_up.Maker(rng, rng.choices(made_up.HOMES, k=2),
                          rng.choice([WITH_SCHEDULES, made_up.FOR_DICTS]),
                          rng.choice([(), (), made_up.CALLBACKS, made_up.GENERATORS]))
    source = maker.program()
    with open("piece.py", "w") as file:
        file.write(source)
    _, usual_levels, usually_bounded = report()
    ranked, levels, bounded = report("--restart", "1")

    # None of these programs adds to a collection from a loop over itself.
    assert not ranked and bounded == usually_bounded, (source, ranked, bounded)
    for name, (_, ceiling) in usual_levels.items():
        assert levels[name][1] <= ceiling, (source, name, levels)

    for outside in map(made_up.Outside, [lambda: False, lambda: True, lambda: rng.random() < 0.5]):
        passes = iter(range(FRAMES, -1, -1))  # Nothing is called back after the last one.
        variables = run(source, coin=outside.coin, outside=outside, new=itertools.count().__next__,
                        more=lambda: next(passes) and outside.more())
        for name, reached in zip(maker.names, maker.reached):
            hedge, ceiling = levels.get(name, (None, None))
            size = len(eval(reached, variables))
            assert hedge != "up to" or size <= ceiling, (source, name, size, ceiling)


if __name__ == "__main__":
    for each in range(int(sys.argv[1]) if sys.argv[1:] else 100):
        check(each)
