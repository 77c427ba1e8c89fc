#!/usr/bin/env python3
"""Adds to some of the lists that share a name, and takes from the same ones, others or all."""
import itertools
import random

from real_runs import complaint, expect_none, forecasts, put

PROGRAM = """\
class Voice:
    def __init__(self): self.heard = []
def pick(): return 2 if coin() else 1
def call(function, argument): function(argument)
rows = MADE; i = 0; frame = 0
while more():
    frame += 1
    BODY
a = [item for i in range(3) for item in LIST]
"""

# How the lists are made, how to go through their holders, and how to get from a holder to its list.
HOMES = [
    ("[[], [], []]", "rows", ""), ("[[] for _ in range(3)]", "rows", ""),
    ("{n: [] for n in range(3)}", "rows.values()", ""),
    ("[Voice() for _ in range(3)]", "rows", ".heard"),
    ("[{'in': [[], []]} for _ in range(3)]", "rows", "['in'][1]"),
]

# Ways to DO something to a list, with @ for the way from its holder.
ONE = ["rows[0]@", "rows[1]@", "rows[i]@", "rows[frame % 2]@"]
SINGLE = [
    *(f"DO {way}" for way in ONE), "i = pick()\nDO rows[i]@", "i = 0\nDO rows[i]@",
    "one = rows[pick()]\nDO one@", "if coin(): i = 2\nDO rows[i]@",
    "one = rows[0] if coin() else rows[2]\nDO one@",
]

# These loops may miss a list, or come to one twice. A removal from every list isn't sure to keep up
# with what they add, so they're left out of the exact counts.
PARTIAL_LOOPS = [
    "for one in list(ALL)[1:]:\n    DO one@",
    "for i in range(2):\n    DO rows[i]@", "for one in ALL:\n    DO one@\n    if coin(): break",
    "for one in ALL:\n    DO rows[0]@", "for one, _ in zip(ALL, [0]):\n    DO one@",
    "i = 0\nfor _ in range(2):\n    DO rows[i]@\n    i = 1",
]
SOME = SINGLE + PARTIAL_LOOPS
PLAIN_LOOP = "for one in ALL:\n    DO one@"
EVERY = [
    PLAIN_LOOP, "for i in KEYS:\n    DO rows[i]@",
    "for i in range(3):\n    DO rows[i]@", "for i, one in enumerate(list(ALL)):\n    DO one@",
]
ADDS = ["X.append(0)", "X += [0]", "call(X.append, 0)"]
TRIMS = ["X.clear()", "del X[:-5]", "if len(X) > 5: X.pop(0)", "while len(X) > 5: X.pop()"]

# These need a place to assign to.
ASSIGNED_ADDS = ["X = X + [0]"]
ASSIGNED_TRIMS = ["X = []", "X = X[-5:]", "X = X[1:]"]


def program(home, *steps):
    made, holders, way = home

    def line(code, action):
        head, found, place = code.partition("DO ")
        return head + action.replace("X", place) if found else code

    body = "\n".join(line(code, action) for how, action in steps for code in how.splitlines())
    body = body.replace("KEYS", "range(len(rows))" if holders == "rows" else "rows")
    return (put(PROGRAM, BODY=body.replace("ALL", holders)).replace("MADE", made)
            .replace("LIST", "rows[i]@").replace("@", way))


def step(how, actions, assigned):
    return how, rng.choice(actions + assigned * ("DO rows" in how))


def adding(how):
    return step(how, ADDS, ASSIGNED_ADDS)


def trimming(how):
    return step(how, TRIMS, ASSIGNED_TRIMS)


def hidden_leak(source):
    """A loop over a dictionary that's assigned to has no known length, so its count is open."""
    wrong = complaint(source, may_be_high=True)
    if wrong and all(hedge != "perhaps more than" for hedge, _ in forecasts(source).values()):
        return wrong


rng = random.Random(0)

# What's taken from the same list, or from all, is counted. Nothing else hides a leak.
same = [(f"DO {way}", f"DO {way}") for way in ONE * 8]
exact = [program(rng.choice(HOMES), adding(add), trimming(trim))
         for add, trim in [*same, *itertools.product(SINGLE + EVERY, EVERY)]]
mixed = [program(rng.choice(HOMES), *rng.sample([adding(add), trimming(trim)], 2))
         for add, trim in itertools.product(SOME + [PLAIN_LOOP], SOME)]
mixed += [program(rng.choice(HOMES), *(make(rng.choice(SOME + EVERY))
                                       for make in rng.sample([adding, trimming] * 2, 4)))
          for _ in range(80)]
expect_none([*map(complaint, exact), *map(hidden_leak, mixed)])
