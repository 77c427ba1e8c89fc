#!/usr/bin/env python3
"""Adds, steps and drops particles in each way and each order, and with things that may keep one or
its trail. No ceiling is passed, and a plain lifetime has a close one."""
import itertools

from level_runs import complaint
from real_runs import expect_none, put

PROGRAM = """\
import random, time
class Mote:
    def __init__(self, life):
        self.life, self.age, self.is_dead, self.trail = life, 0, False, [0]
    def fade(self):
        self.life -= 0.1
        self.trail.append(1)
        if self.life <= 0: self.is_dead = True
a = []; album = []
while more():
    time.sleep(0)
    BODY
"""

# How an item is added, stepped and dropped.
ADDING, STEPPING = "a.append(Mote(1.0))", "for m in a: m.fade()"
DROPPING = "a = [m for m in a if m.life > 0]"
LIFETIMES = [
    (ADDING, STEPPING, DROPPING),
    ("a += [Mote(1.0)]", "for m in a: m.fade()", "a[:] = [m for m in a if not m.is_dead]"),
    ("a = a + [Mote(0)]", "for i in range(len(a)): a[i].age += 3",
     "for m in list(a):\n    if m.age > 30: a.remove(m)"),
    ("a.append([random.randint(9, 11)])", "for m in a: m[0] -= 1",
     "for i in range(len(a) - 1, -1, -1):\n    if a[i][0] <= 0: a.pop(i)"),
    ("a.append((0, 12))", "a = [(x, n - 1) for x, n in a]", "a = [m for m in a if m[1] >= 0]"),
    ("a.append({'r': 0})", "for m in a: m['r'] += 5",
     "kept = []\nfor m in a:\n    if m['r'] < 52: kept.append(m)\na = kept"),
]

# Loops that both step and drop.
TOGETHER = [
    "for m in a[:]:\n    m.fade()\n    if m.life <= 0: a.remove(m)",
    "for m in a[:]:\n    if m.life <= 0: a.remove(m)\n    else: m.fade()",
    "for m in a[:]:\n    before = m.life\n    m.fade()\n    if before <= 0: a.remove(m)",
    "for m in a[:]:\n    if m.is_dead: a.remove(m); continue\n    m.fade()",
]
SKIPPING = "for m in a:\n    m.fade()\n    if m.life <= 0: a.remove(m)"

SPOILERS = [
    "if coin(): continue", "for m in a:\n    if coin(): m.life = 1.0",
    "for m in random.sample(a, min(len(a), 9)): m.life += 1", "max(a, key=id).life = 99",
    "a += [Mote(m.life) for m in a[:1]]", "a += album\nalbum = a[-1:]",
    "for m in a[:]:\n    if m.life <= 0: a.append(Mote(1.0))",
]
KEEPERS = [
    "album.append(a[-1])", "album.append(a[-1].trail)", "album.append(a[:])",
    "a[-1].trail = a[0].trail", "a[-1].trail += a[0].trail[-3:]", "a[-1].parent = a[0]",
    "album.append(a[-1].fade)", "album += random.sample(a, 1)",
]


def program(*lines):
    return put(PROGRAM, BODY="\n".join(lines))


def trails(variables):
    """Counts the points of the trails that can still be reached."""
    seen, pending, total = set(), [variables["a"], variables["album"][-30:]], 0
    while pending:
        each = pending.pop()
        if id(each) in seen or len(seen) > 200:
            continue
        seen.add(id(each))
        if isinstance(each, list) and each and isinstance(each[0], int):
            total += len(each)
        elif isinstance(each, list):
            pending += each
        else:
            pending += [getattr(each, name) for name in ("trail", "parent", "__self__")
                        if hasattr(each, name)]
    return total


expect_none(itertools.chain(
    (complaint(program(*lines), slack=2)
     for each in LIFETIMES for lines in itertools.permutations(each)),
    (complaint(program(*lines), slack=1)
     for loop in TOGETHER for lines in itertools.permutations([ADDING, loop])),
    (complaint(program(*[ADDING] * count, SKIPPING), slack=0) for count in (1, 3)),
    (complaint(program(ADDING, STEPPING, spoiler, DROPPING)) for spoiler in SPOILERS),
    (complaint(program(*lines), "a[…].trail", trails, slack=90)
     for lines in itertools.permutations([ADDING, STEPPING, DROPPING])),
    (complaint(program(ADDING, keeper, STEPPING, DROPPING), "a[…].trail", trails)
     for keeper in KEEPERS),
))
