"""Shared by the scripts that really run a made-up program with a pretend clock, and compare the most
that its collections hold between passes with the ceilings that $PROGRAM gives."""
import itertools
import random
import sys
import types

import grows

FPS = 8  # A frame is then an exact fraction of a second.
FRAMES = 600
RATES = f"--fps {FPS} --visitors 1000 --opens 2027-05-08 --closes 2027-05-08".split()


def ceilings(source):
    """Returns the hedge and the ceiling of each collection that's said to level off."""
    said = grows.report(source, *RATES)
    names = grows.names(said.ranked + said.levels) + said.bounded
    assert names.count("a") == 1 and len(set(names)) == len(names), (source, said)
    return grows.counts(said.levels)


def sizes(source, measure, coin):
    """Returns what `measure` makes of the program's variables, before each pass."""
    found = []

    def more():
        found.append(measure(variables))
        return len(found) <= FRAMES

    def now():
        return 1024 + len(found) / FPS

    real, random_state = sys.modules["time"], random.getstate()
    sys.modules["time"] = types.SimpleNamespace(time=now, monotonic=lambda: now() - 1000,
                                                sleep=lambda _: None)
    random.seed(0)
    variables = {"more": more, "coin": coin, "new": itertools.count().__next__}
    try:
        exec(source, variables)
    finally:
        sys.modules["time"] = real
        random.setstate(random_state)
    return found


def complaint(source, name="a", measure=lambda variables: len(variables["a"]), slack=None):
    """Returns what's wrong with what's said of one collection, if anything. With `slack`, it has to
    level off, and at no more than that above the most that it really holds."""
    rng = random.Random(0)
    coins = [lambda: False, lambda: True, lambda: rng.random() < 0.5]
    most = max(max(sizes(source, measure, coin)) for coin in coins)
    hedge, ceiling = ceilings(source).get(name, (None, None))
    if hedge is None:
        return slack is not None and f"{name} holds at most {most}, and is ranked:\n{source}"

    # A loop that skips every other item may leave each for twice as long, and then drop half.
    if most > (ceiling if hedge == "up to" else 3 * ceiling):
        return f"{name} holds {most}, past {hedge} {ceiling}:\n{source}"
    if slack is not None and ceiling > most + slack:
        return f"{name} holds only {most}, and not {hedge} {ceiling}:\n{source}"
