#!/usr/bin/env python3
"""Makes up programs that treat three collections alike, and check the size of only the first. All
must be bounded. Each is then spoiled in one place, and none may be larger than projected."""
import random
import sys

from real_runs import FEW, indented, projections, run

SETUP = """\
import collections
def push(items): items.append(0)
a = FIRST; b = [0]; c = collections.deque(); frame = 0
while more():
    frame += 1; flag = coin()
"""

# X stands for each collection in turn.
GAINS = ["X.append(0)", "push(X)", "X.extend([0, 0])", "for _ in range(2): X.append(0)",
         "if flag: X.append(0)"]
HEADS = ["", "", "if coin():", "if frame % 3 == 0:", "for _ in range(2):", "for _ in range(some()):"]
TRIMS = [("while len(a) > 5:", "del X[0]"), ("if len(a) > 5:", "X.clear()"),
         ("if 5 <= len(a):", "X = list(X)[-3:]"), ("for _ in range(len(a) - 5):", "X.pop()"),
         ("if len(a) < 5: continue\nif True:", "X.clear()")]

# Each of these takes the place of one line.
SPOILERS = ["pass", "if coin(): LINE", "if not flag: LINE", "if frame % 3 == 1: LINE", "LINE\nLINE",
            "flag = not flag\nLINE", "if coin(): continue\nLINE", "LINE\nif len(a) > 5: a.pop()",
            "LINE\nif coin(): a.clear()", "LINE\nif a: a.pop()", "LINE\nb.append(0)"]
ODD_LEADERS = [("collections.deque(maxlen=3)", "a.append(0)"), ("set()", "a.add(some())"),
               ("{}", "a[some()] = 0")]


def sections(rng):
    """Returns a list of headings, each with its lines."""
    return [(head, [line.replace("X", name) for name in rng.sample("abc", 3)])
            for head, line in [*((rng.choice(HEADS), rng.choice(GAINS))
                                 for _ in range(rng.randint(1, 2))), rng.choice(TRIMS)]]


def program(parts, first="[]"):
    blocks = [f"{head}\n{indented(chr(10).join(lines))}" if head else "\n".join(lines) + "\n"
              for head, lines in parts]
    return SETUP.replace("FIRST", first) + indented("".join(blocks))


def spoiled(parts, rng):
    lines = rng.choice(parts)[1]
    at, spoiler = rng.randrange(3), rng.choice(SPOILERS)
    lines[at] = spoiler.replace(": LINE", ":\n    LINE").replace("LINE", lines[at])
    return program(parts)


def hidden_growth(source, rng):
    projected = projections(source)
    for coin in [lambda: False, lambda: True, lambda: rng.random() < 0.5]:
        try:
            variables = run(source, frames=200, coin=coin, some=lambda: rng.randrange(2),
                            len=limited_len())
        except (IndexError, TimeoutError):
            continue  # The program stops, or never finishes its pass.
        if any(len(variables[name]) > FEW and name not in projected for name in "abc"):
            return True


def limited_len():
    calls = iter(range(100_000))

    def measure(sized):
        if next(calls, None) is None:
            raise TimeoutError
        return len(sized)
    return measure


rng = random.Random(0)
wrong, others = [], []
for _ in range(int(sys.argv[1]) if sys.argv[1:] else 100):
    parts = sections(rng)
    if projections(program(parts)):
        wrong.append(f"collections in step are said to grow:\n{program(parts)}")
    others.append(spoiled(parts, rng))

clearing = ("if len(a) > 5:", ["a.clear()", "b.clear()"])
others += [program([("", [gain, "b.append(0)"]), clearing], first) for first, gain in ODD_LEADERS]
wrong += [f"growth is hidden:\n{source}" for source in others if hidden_growth(source, rng)]
assert not wrong, f"{len(wrong)} are wrong. For one, {wrong[0]}"
