#!/usr/bin/env python3
"""Keeps one list under two names, adds and trims by each of them, and may give the second name the
first one's new list. Whatever really grows is counted, and nothing else is."""
import itertools
import random

from real_runs import complaint, expect_none, put

PROGRAM = """\
class Box:
    def __init__(self, items): self.items = items
def push(items): items.append(0)
def trimmed(items): return items[-5:] if len(items) > 5 else items
def keeper(items): return lambda: items
MAKE
while more():
    BODY
a = max(FIRST, SECOND, key=len)
"""

# How each name is set up, and how it's reached.
FIRSTS = [("trail = []", "trail"), ("own = Box([])", "own.items"), ("own = {'k': []}", "own['k']")]
SECONDS = [("other = FIRST", "other"), ("box = Box(FIRST)", "box.items"),
           ("shelf = {'k': FIRST}", "shelf['k']"), ("box = Box(Box(FIRST))", "box.items.items")]

# These can't be given another list.
KEPT = [("get = keeper(FIRST)", "get()"), ("def get(items=FIRST): return items", "get()"),
        ("pair = 0, FIRST", "pair[1]")]

# These give the name a list of limited length, and do nothing else.
CUT = ["X = X[-5:]", "if len(X) > 5: X = X[-5:]", "X = trimmed(X)", "X = []"]
REPLACED = CUT + ["X = X[1:]", "print(end=''.join(X[:0])); X = []"]
IN_PLACE = ["del X[:-5]", "X[:] = X[-5:]", "if len(X) > 5: X.pop(0)", "X.clear()"]
ADDS = ["X.append(0)", "push(X)", "X.extend([0])"]
GIVE = "SECOND = FIRST"


def by(name, code):
    return code.replace("X", name)


def bodies():
    """Each comes with whether it assigns to the second name."""
    for adder, trimmer in itertools.product(["FIRST", "SECOND"], repeat=2):
        for trim in REPLACED + IN_PLACE:
            yield [by(adder, rng.choice(ADDS)), by(trimmer, trim)], trimmer == "SECOND"
    for trim in CUT:
        add, trim = by("SECOND", rng.choice(ADDS)), by("FIRST", trim)
        for order in itertools.permutations([add, trim, GIVE]):
            yield order, True
        yield [add, trim, f"if coin(): {GIVE}"], True
        yield [add, trim, "SECOND = SECOND"], True
        yield [add, trim, by("SECOND", rng.choice(IN_PLACE))], False
    add = "SECOND.append(0)"
    yield [add, f"if len(FIRST) > 5: FIRST = FIRST[-5:]; {GIVE}"], True
    yield [add, f"if len(FIRST) > 5: {GIVE}; FIRST = FIRST[-5:]"], True
    yield [add, "SECOND = FIRST = FIRST[-5:]"], True
    for trim in IN_PLACE:
        grow, trim = "FIRST = FIRST + [0]", by("SECOND", trim)
        yield [grow, trim], False
        for order in [grow, GIVE, trim], [GIVE, grow, trim], [grow, trim, GIVE]:
            yield order, True


def program(first, second, body):
    source = put(PROGRAM, MAKE=f"{first[0]}\n{second[0]}", BODY="\n".join(body))
    return source.replace("SECOND", second[1]).replace("FIRST", first[1])


def programs():
    for body, assigns in bodies():
        for second in rng.sample(SECONDS + KEPT * (not assigns), 2):
            yield program(rng.choice(FIRSTS), second, body)

    # A method keeps its list too.
    for trim in REPLACED + IN_PLACE:
        yield program(rng.choice(FIRSTS), ("add = FIRST.append", "add.__self__"),
                      ["add(0)", by("FIRST", trim)])


rng = random.Random(0)
expect_none(map(complaint, programs()))
