#!/usr/bin/env python3
"""Makes up small programs, really runs each one, and compares that with what $PROGRAM says."""
import random
import sys

from real_runs import FEW, projections, run

SETUP = """\
a = []; b = []; d = {}; frame = 0
def push(items): items.append(0)
def drop(items):
    if not items: return
    items.pop()
def trimmed(items): return items[-5:] if len(items) > 5 else items
while more():
    frame += 1
"""

# X stands for either list. The scratch list and the fixed keys must never be reported.
STATEMENTS = [
    "X.append(0)", "X.append(0)", "push(X)", "X += [0, 0]", "X = X + [0]", "X = [*X, 0]",
    "drop(X)", "if X: X.pop()", "X = X[1:]", "del X[:2]", "if len(X) > 5: X.pop(0)",
    "X.clear()", "X = []", "X = trimmed(X)", "del X[:-5]", "while len(X) > 5: X.pop()",
    "if len(X) < 5: X.append(0)", "if len(X) == 7: X.clear()", "X = [x for x in X if not coin()]",
    "other = X; other.append(0)", "other = X[:]; other.clear()", "other = X; drop(other)",
    "scratch = []; push(scratch); scratch += [0]", "d[frame % 4] = 0", "d['last'] = frame",
    "if coin(): continue",
]


def block(rng, depth):
    lines = []
    for _ in range(rng.randint(1, 5 if depth == 0 else 2)):
        heads = rng.choice([["if coin():"], ["if coin():", "else:"], ["for _ in range(2):"]])
        if depth < 2 and rng.random() < 0.3:
            for head in heads:
                lines += [head, *block(rng, depth + 1)]
        else:
            lines.append(rng.choice(STATEMENTS).replace("X", rng.choice("aab")))
    return ["    " + line for line in lines]


def check(source, rng):
    projected = projections(source)
    assert set(projected) <= {"a", "b"}, (source, projected)
    runs = [run(source, coin=coin)
            for coin in [lambda: False, lambda: True, lambda: rng.random() < 0.5]]
    for name in "ab":
        largest = max(len(variables[name]) for variables in runs)
        count = projected.get(name, 0)

        # No list ends up larger than projected, beyond the few items that a bounded one holds.
        assert largest <= count + FEW, (source, name, largest, count)

        # With no guessing to do, a projection is right.
        if not any(guess in source for guess in ["coin", "other", "== 7"]):
            assert count <= largest + FEW, (source, name, largest, count)


for seed in range(int(sys.argv[1]) if sys.argv[1:] else 250):
    rng = random.Random(seed)
    check(SETUP + "\n".join(block(rng, 0)) + "\n", rng)
