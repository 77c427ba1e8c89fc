#!/usr/bin/env python3
"""Puts code that fails, and code that can't, between an addition and its removal. Python itself
says which of them leak, and $PROGRAM has to agree."""
import random
import sys
from types import SimpleNamespace

from real_runs import FEW, indented, projections, run

SETUP = """\
import math, random, time
from contextlib import suppress
class Eye:
    def __init__(self, has_lens):
        self.size = 1
        if has_lens: self.lens = 1
def find():
    if zero(): return Eye(True)
a = []; empty = []; COLORS = [1, 2, 3]; options = {"size": 1}; spare = {"x": 1}; frame = 0
eye = Eye(zero()); del spare["x"]
while more():
    frame += 1
"""
OUTSIDE = {"zero": lambda: 0, "word": lambda: "x", "thing": lambda: SimpleNamespace(),
           "record": dict, "pair": lambda: (1, 2)}
READINGS = "n = zero(); text = word(); it = thing(); fields = record(); both = pair()"

FAILING = [
    "1 / n", "1 // n", "1 % n", "n ** -1", "x = 1; x /= n", "1 / (frame % 2)", "1 / len(empty)",
    "fields['x']", "options[text]", "options['x']", "spare['x']", "options[text] += 1",
    "del options[text]", "options.pop(text)", "both[2]", "COLORS[3]", "COLORS[frame]",
    "COLORS[frame % 4]", "COLORS[frame] = 1", "empty[0]", "empty[-1]", "empty.pop()", "(n, n)[2]",
    "random.choice(empty)", "max(empty)", "next(iter(empty))", "COLORS.remove(n)",
    "COLORS.index(n)", "it.nose", "it.nose.x", "eye.lens", "eye.lid", "eye.blink()", "find().size",
    "options.get(text).real", "n.strip()", "int(text)", "float(text)", "int('x')", "math.log(n)",
    "time.strptime(text, '%H')", "x, y, z = both", "x, y = COLORS", "x, y = n, n, n",
    "for x, y in COLORS: pass", "assert n", "assert len(empty) > 0", "f'{1 / n}'",
    "[1 / n for _ in range(2)]", "if frame % 2: 1 / n", "raise ValueError",
]
SAFE = [
    "frame / 2", "frame % 8", "'%d' % n", "n ** 2", "n * 2", "sum(a) / len(a)", "a[0]", "a[-1]",
    "COLORS[2]", "COLORS[frame % 3]", "COLORS[frame % len(COLORS)]", "options['size']",
    "options.get(text)", "options[text] = 1", "random.choice(COLORS)", "max(a)", "max(n, 1)",
    "eye.size", "math.pi", "math.sin(frame)", "int(time.time())", "int('7')", "x, y = n, n",
    "x, y, z = COLORS", "(n, n)[1]", "assert True", "for x in COLORS: pass",
]
REMOVALS = ["a.pop(0)", "del a[0]", "a = a[-9:]", "a.clear()", "if len(a) > 9: a.pop(0)",
            "while len(a) > 9: a.pop(0)"]

# CODE is the code and the removal, and NAME is what the code raises.
SKIPPING = [
    "try:\n    CODE\nexcept NAME: pass",
    "try:\n    CODE\nexcept (OSError, NAME): continue",
    "try:\n    CODE\nexcept Exception: pass",
    "try:\n    CODE\nexcept: pass",
    "with suppress(NAME):\n    CODE",
    "try:\n    try: FIRST\n    finally: frame += 0\n    SECOND\nexcept NAME: pass",
    "try:\n    try: FIRST\n    except OSError: pass\n    SECOND\nexcept NAME: pass",
    "try: FIRST\nexcept NAME: pass\nelse:\n    SECOND",
]

# In these, the removal comes whether the code fails or not.
NEVER_SKIPPING = [
    "try: FIRST\nexcept NAME: pass\nSECOND",
    "try:\n    try: FIRST\n    finally:\n        SECOND\nexcept NAME: pass",
]
BLOCKS = SKIPPING + NEVER_SKIPPING


def program(code):
    return SETUP + indented(f"{READINGS}\na.append(0)\n{code}")


def raised_by(code):
    try:
        run(program(code), **OUTSIDE)
    except Exception as error:
        return type(error)


def check(code, block, rng):
    error = raised_by(code)
    assert (error is None) == (code in SAFE), code
    error = error or rng.choice(
        [ZeroDivisionError, KeyError, IndexError, AttributeError, ValueError])
    name = rng.choice(error.__mro__[:-2]).__name__
    lines = []
    for line in block.replace("CODE", "FIRST\n    SECOND").replace("NAME", name).splitlines():
        margin = " " * (len(line) - len(line.lstrip()))
        lines.append(line.replace(": FIRST", f":\n{margin}    FIRST"))
    guarded = "\n".join(lines).replace("FIRST", code).replace("SECOND", rng.choice(REMOVALS))
    source = program(guarded)

    # Code that fails only in some frames leaks if the removal takes out just one item.
    size = len(run(source, **OUTSIDE)["a"])
    count = projections(source).get("a", 0)
    if size > count + FEW:
        return f"a leak is missed after `{code}`:\n{source}"
    if count > 0 and (code in SAFE or block in NEVER_SKIPPING):
        return f"a list that can't leak is reported after `{code}`:\n{source}"


rng = random.Random(0)
wrong = [complaint for code in FAILING + SAFE
         for block in (BLOCKS if sys.argv[1:] == ["all"] else rng.sample(BLOCKS, 3))
         if (complaint := check(code, block, rng))]
assert not wrong, f"{len(wrong)} are wrong. For one, {wrong[0]}"
