#!/usr/bin/env python3
"""Makes up programs, and really runs each for the frames between two restarts. No "up to" ceiling is
passed, no ceiling is raised by the restart, and what's bounded stays bounded."""
import itertools
import random
import sys

import grows
import made_up
from real_runs import FRAMES, TEN_DAYS, run

WITH_SCHEDULES = made_up.FOR_LISTS + [
    f"if frame % {period} == 0: X.clear()" for period in (3, 50, FRAMES, FRAMES + 1)]


def check(seed):
    rng = random.Random(seed)
    maker = made_up.Maker(rng, rng.choices(made_up.HOMES, k=2),
                          rng.choice([WITH_SCHEDULES, made_up.FOR_DICTS]),
                          rng.choice([(), (), made_up.CALLBACKS, made_up.GENERATORS]))
    source = maker.program()
    usual = grows.report(source, *TEN_DAYS)
    restarted = grows.report(source, *TEN_DAYS, "--restart", "1")
    levels = grows.counts(restarted.levels)

    # None of these programs adds to a collection from a loop over itself.
    assert not restarted.ranked and restarted.bounded == usual.bounded, (source, restarted)
    for name, (_, ceiling) in grows.counts(usual.levels).items():
        assert levels[name][1] <= ceiling, (source, name, levels)

    for outside in map(made_up.Outside, [lambda: False, lambda: True, lambda: rng.random() < 0.5]):
        passes = iter(range(FRAMES, -1, -1))  # Nothing is called back after the last one.
        variables = run(source, coin=outside.coin, outside=outside, new=itertools.count().__next__,
                        more=lambda: next(passes) and outside.more())
        for name, reached in zip(maker.names, maker.reached):
            hedge, ceiling = levels.get(name, (None, None))
            size = len(eval(reached, variables))
            assert hedge != "up to" or size <= ceiling, (source, name, size, ceiling)


if __name__ == "__main__":
    for each in range(int(sys.argv[1]) if sys.argv[1:] else 100):
        check(each)
