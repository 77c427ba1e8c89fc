"""Shared by the scripts that really run a made-up program, and compare that with $PROGRAM."""
import itertools
import random

import grows

FRAMES = 864
ONE_DAY = "--fps 0.01 --visitors 0 --opens 2027-05-08 --closes 2027-05-08".split()
TEN_DAYS = "--fps 0.01 --visitors 0 --opens 2027-05-08 --closes 2027-05-17".split()
FEW = 40  # No bounded collection in these programs holds more.


def indented(code):
    return "".join(f"    {line}\n" for line in code.splitlines())


def run(source, frames=FRAMES, **variables):
    """Runs a program whose main loop is `while more():`, and returns its variables."""
    countdown = iter(range(frames, -1, -1))
    variables = {"more": lambda: next(countdown), **variables}
    exec(source, variables)
    return variables


def forecasts(source, rates=ONE_DAY):
    """Returns the hedge, such as "up to", and the count of each collection that's said to grow."""
    return grows.counts(grows.report(source, *rates).ranked)


def projections(source, rates=ONE_DAY):
    """Returns just the counts."""
    return {name: count for name, (_, count) in forecasts(source, rates).items()}


def put(template, **parts):
    """Puts some code in place of each line that's only its name, with that line's margin."""
    return "".join(
        "".join(f"{line.removesuffix(word)}{each}\n" for each in parts[word].splitlines())
        if (word := line.strip()) in parts else f"{line}\n" for line in template.splitlines())


def largest(source):
    """Returns the most that `a` ends up with, whether `coin()` holds never, always or by luck."""
    rng = random.Random(0)
    coins = [lambda: False, lambda: True, lambda: rng.random() < 0.5]
    if "coin" not in source:
        del coins[1:]
    return max(len(run(source, coin=coin, new=itertools.count().__next__)["a"]) for coin in coins)


def complaint(source, may_be_high=False):
    """Returns what's wrong with the count for a program in which only `a` may grow, if anything."""
    real, count = largest(source), sum(projections(source).values())
    if real > count + FEW or count > real + FEW and not may_be_high:
        return f"{real} items are counted as {count}:\n{source}"


def expect_none(complaints):
    complaints = list(complaints)
    wrong = [each for each in complaints if each]
    assert not wrong, f"{len(wrong)} of {len(complaints)} are wrong. For one, {wrong[0]}"
