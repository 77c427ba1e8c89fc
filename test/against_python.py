#!/usr/bin/env python3
"""Makes up small programs, really runs each one, and compares that with what $PROGRAM says."""
import os
import random
import re
import subprocess
import sys

FRAMES = 864
RATES = "--fps 0.01 --visitors 0 --opens 2027-05-08 --closes 2027-05-08".split()
SETUP = """\
a = []; b = []; d = {}; frame = 0
def push(items): items.append(0)
def drop(items):
    if not items: return
    items.pop()
def trimmed(items): return items[-5:] if len(items) > 5 else items
while more():
    frame += 1
"""

# X stands for either list. The scratch list and the fixed keys must never be reported.
STATEMENTS = [
    "X.append(0)", "X.append(0)", "push(X)", "X += [0, 0]", "X = X + [0]", "X = [*X, 0]",
    "drop(X)", "if X: X.pop()", "X = X[1:]", "del X[:2]", "if len(X) > 5: X.pop(0)",
    "X.clear()", "X = []", "X = trimmed(X)", "del X[:-5]", "while len(X) > 5: X.pop()",
    "if len(X) < 5: X.append(0)", "if len(X) == 7: X.clear()", "X = [x for x in X if not coin()]",
    "other = X; other.append(0)", "other = X[:]; other.clear()", "other = X; drop(other)",
    "scratch = []; push(scratch); scratch += [0]", "d[frame % 4] = 0", "d['last'] = frame",
    "if coin(): continue",
]


def block(rng, depth):
    lines = []
    for _ in range(rng.randint(1, 5 if depth == 0 else 2)):
        heads = rng.choice([["if coin():"], ["if coin():", "else:"], ["for _ in range(2):"]])
        if depth < 2 and rng.random() < 0.3:
            for head in heads:
                lines += [head, *block(rng, depth + 1)]
        else:
            lines.append(rng.choice(STATEMENTS).replace("X", rng.choice("aab")))
    return ["    " + line for line in lines]


def final_sizes(source, coin):
    frames = iter(range(FRAMES, -1, -1))
    variables = {"more": lambda: next(frames), "coin": coin}
    exec(source, variables)
    return {name: len(variables[name]) for name in "ab"}


def projections(source):
    with open("piece.py", "w") as file:
        file.write(source)
    run = subprocess.run([os.environ["PROGRAM"], "piece.py", *RATES], capture_output=True, text=True)
    found = re.findall(r"^\d+\. (\S+) .*\n   (\D+) ([\d,]+) item", run.stdout, re.MULTILINE)
    assert run.returncode == (1 if found else 0), (source, run)
    return {name: (hedge, int(count.replace(",", ""))) for name, hedge, count in found}


def check(source, rng):
    projected = projections(source)
    assert set(projected) <= {"a", "b"}, (source, projected)
    runs = [final_sizes(source, coin)
            for coin in [lambda: False, lambda: True, lambda: rng.random() < 0.5]]
    for name in "ab":
        largest = max(sizes[name] for sizes in runs)
        _, count = projected.get(name, ("", 0))

        # No list ends up larger than projected, beyond the few items that a bounded one holds.
        assert largest <= count + 40, (source, name, largest, count)

        # With no guessing to do, a projection is right.
        if not any(guess in source for guess in ["coin", "other", "== 7"]):
            assert count <= largest + 40, (source, name, largest, count)


for seed in range(int(sys.argv[1]) if sys.argv[1:] else 250):
    rng = random.Random(seed)
    check(SETUP + "\n".join(block(rng, 0)) + "\n", rng)
