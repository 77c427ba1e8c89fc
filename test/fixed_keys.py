#!/usr/bin/env python3
"""Makes up counters and clamps, uses each as a key, and sees whether the dictionary really grows."""
import random
import re
import sys

from real_runs import FEW, indented, projections, run

SETUP = """\
import enum, itertools, random
class Mood(enum.Enum):
    CALM = enum.auto(); STORM = enum.auto(); FOG = 'fog'
    def label(self): return self.name.lower()
class Level(enum.IntEnum):
    LOW = 1; HIGH = 2
Tide = enum.Enum('Tide', 'IN OUT')
class Holder:
    def __init__(self): self.n = 0
def clamp(x, low, high):
    if x < low: return low
    if x > high: return high
    return x
d = {}; n = 0; state = {'n': 0}; it = Holder(); many = [Holder() for _ in range(2)]
TEN = 10; COLORS = [1, 2, 3]; moods = itertools.cycle(Mood)
while more():
"""

MEMBERS = ["random.choice(list(Mood))", "Mood.CALM if coin() else Mood.FOG", "next(moods)",
           "Mood['FOG' if coin() else 'CALM']", "Level(1 + coin())", "random.choice(list(Tide))"]
USES = ["KEY", "f'at {KEY}'", "(KEY, 'x')", "str(KEY)"]

# Each of these keeps N between constants, and says where the key is written.
KEPT = [
    "N += 1\nif N >= 10: N = 0\nWRITE", "N += 1\nWRITE\nif N > TEN: N = 0",
    "WRITE\nN += 1\nif N == 10: N = 0", "N += 2\nif N == 10: N = 0\nWRITE",
    "N += 1\nif N == len(COLORS): N = 0\nWRITE", "N += 3\nif 10 <= N: N -= 10\nWRITE",
    "if N < 9: N += 1\nelse: N = 0\nWRITE", "N = N + 1 if N < 9 else 0\nWRITE",
    "N -= 1\nif N < 0: N = 9\nWRITE", "if N: N -= 1\nelse: N = 9\nWRITE",
    "if coin():\n    N += 1\n    if N >= 10: N = 0\nWRITE",
    "N += 1\nfor _ in range(3): coin()\nif not N < 10: N = 0\nWRITE",
    "N += 1\nif N > 9 or coin(): N = 0\nWRITE", "N = min(N + 1, 9)\nWRITE",
    "N = 0\nwhile N < 8:\n    WRITE\n    N += 1", "N = 8\nwhile N != 0:\n    N -= 1\n    WRITE",
    "N = 0\nwhile True:\n    WRITE\n    N += 1\n    if N >= 8: break",
    "N = 0\nfor _ in COLORS:\n    N += 1\n    WRITE",
    "N = max(0, min(9, int(read())))\nWRITE", "N = round(min(max(read(), -3), TEN))\nWRITE",
    "N = clamp(int(read()), 0, 9)\nWRITE", "N = min(abs(int(read())), 9)\nWRITE",
    "N = int(read())\nif N > 9: N = 9\nelif N < 0: N = 0\nWRITE",
    "N = int(read())\nif 0 <= N < 10:\n    WRITE",
    "N = int(read())\nif N < 0 or N > 9: continue\nWRITE",
    "N = clamp(N + random.choice([-1, 1]), -4, 4)\nWRITE",
]

# These are mixed at random, and most of the mixtures let N get away.
PIECES = [
    "N += 1", "N += 1", "N += 2", "N -= 1", "N += 0.001", "N = 0", "N = int(read())", "N = read()",
    "N = -N", "N = min(N, 9)", "N = max(N, 0)", "N = clamp(N, 0, 9)", "if N >= 10: N = 0",
    "if N == 9: N = 0", "if N < 0: N = 9", "if N > 9: N -= 1", "if N > 9 and coin(): N = 0",
    "if N < 9: N += 1", "if coin(): continue", "if N > 5: continue", "1 / coin()", "many[0].n = 0",
    "many[1].n += 1", "n = N + 1",
]
HEADS = ["if coin():", "if N < 5:", "for _ in range(2):", "for _ in range(some()):", "try:"]


def mixture(rng, depth=0):
    parts = []
    for _ in range(rng.randint(2, 4) if depth == 0 else rng.randint(1, 2)):
        if depth == 2 or rng.random() < 0.75:
            piece = rng.choice(PIECES)
            parts.append(piece if depth or piece != "1 / coin()" else "N += 1")
            continue
        head = rng.choice(HEADS)
        tail = rng.choice(["except: pass", "except: N += 1", "finally: N += 1"]) * (head == "try:")
        parts.append(f"{head}\n{indented(mixture(rng, depth + 1))}{tail}".rstrip())
    if depth == 0:
        parts.insert(rng.randint(0, len(parts)), "WRITE")
    return "\n".join(parts)


def program(body, key, rng):
    place = rng.choice(["n", "n", "it.n", "state['n']", "each.n"])
    write = f"d[{rng.choice(USES)}] = 1".replace("'", '"').replace("KEY", key)
    body = re.sub(r"\bN\b", place, body.replace("WRITE", write))
    if place == "each.n":
        body = f"for each in many:\n{indented(body)}"
    return SETUP + indented(f"try:\n{indented(body)}except ZeroDivisionError: pass")


def really_grows(source, rng):
    def read():
        return rng.choice([1, 1e6]) * rng.uniform(-9, 9)

    def size(coin):
        return len(run(source, coin=coin, read=read, some=lambda: rng.randrange(3))["d"])

    coins = [lambda: False, lambda: True, lambda: rng.random() < 0.5]
    return any(size(coin) > 2 * FEW for coin in coins)


rng = random.Random(0)
bounded = [program(body, "N", rng) for body in KEPT for _ in range(2)]
bounded += [program(f"mood = {member}\nWRITE", f"mood{part}", rng)
            for member in MEMBERS for part in ["", ".name", ".value"]]
bounded += [program(f"for mood in {source}:\n    WRITE", key, rng)
            for source in ["Mood", "Mood.__members__.values()"] for key in ["mood", "mood.label()"]]
assert not any(really_grows(source, rng) for source in bounded)
wrong = [f"fixed keys are said to grow:\n{source}" for source in bounded if projections(source)]

count = int(sys.argv[1]) if sys.argv[1:] else 200
mixtures = [program(mixture(rng), "N", rng) for _ in range(count)]
wrong += [f"new keys are said to be bounded:\n{source}" for source in mixtures
          if really_grows(source, rng) and "d" not in projections(source)]
assert not wrong, f"{len(wrong)} are wrong. For one, {wrong[0]}"
