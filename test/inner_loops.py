#!/usr/bin/env python3
"""Starts one loop from another, and really runs the inner one for a whole season without a failure.
If its list keeps growing there's no all-clear, and otherwise there is."""
import itertools
import sys
import types

import grows
from real_runs import FEW, FRAMES, ONE_DAY, expect_none, put

PROGRAM = """\
import device, itertools, time
a = []
def frames():
    while True: yield device.read()
OUTER
"""
CALLED = "def run():\n    MAKE\n    INNER\n"
OUTERS = [
    CALLED + "while True:\n    try: run()\n    except Exception: time.sleep(5)",
    CALLED + "while True: run()",
    "while True:\n    MAKE\n    try:\n        INNER\n    except OSError: pass",
    "while True:\n    MAKE\n    INNER\n    time.sleep(5)",
]
INNERS = [
    "while True:  # inner\n    BODY",
    "while True:  # inner\n    try: device.read()\n    except OSError: break\n    BODY",
    "while True:  # inner\n    if not device.read(): raise OSError\n    BODY",
    "for _ in itertools.count():  # inner\n    BODY",
    "for _ in frames():  # inner\n    BODY",
    "while True:  # inner\n    if not device.read(): break\n    BODY\n    device.imshow()",
    "while device.is_open():  # inner\n    BODY\n    time.sleep(0.1)",
    "while device.is_open():  # inner\n    BODY\n    if device.read(): device.flip()\n    else: break",
    "for _ in device.frames():  # inner\n    BODY\n    device.tick(30)",
]
MAKES = ["a = []", "a.clear()"]
GROWING = ["a.append(0)", "a += [0, 0]\na.pop()", "a.append(0)\nif not device.read(): a.clear()"]
BOUNDED = ["a.append(0)\ndel a[:-5]", "a.append(0)\nif len(a) > 5: a.pop(0)",
           "scratch = []\nscratch.append(0)"]


class Closing(BaseException):
    pass


def real_size(source):
    """Returns the size of the list in the inner loop, on closing day."""
    rounds = iter(range(FRAMES))

    def count(items):
        if next(rounds, None) is None:
            raise Closing(len(items))

    idle = lambda *_: True
    device = types.SimpleNamespace(count=count, read=idle, is_open=idle, imshow=idle, flip=idle,
                                   tick=idle, frames=itertools.count)
    real = sys.modules["time"]
    sys.modules.update(device=device, time=types.SimpleNamespace(sleep=idle))
    try:
        exec(source, {})
    except Closing as closing:
        return closing.args[0]
    finally:
        sys.modules["time"] = real


def complaint(outer, inner, make, body):
    if make == "a.clear()" and outer.startswith("def"):
        make = "global a; a.clear()"
    inner = put(inner, BODY=f"{body}\ndevice.count(a)")
    source = put(PROGRAM, OUTER=put(outer, MAKE=make, INNER=inner))
    said = grows.attempt(source, *ONE_DAY)
    line = source[:source.index("# inner")].count("\n") + 1
    is_refused = (said.exit_code == 2 and not said.stdout
                  and f"piece.py:{line}:" in said.stderr and "--loop" in said.stderr)
    is_ranked = said.exit_code == 1 and grows.names(said.ranked[:1]) == ["a"]
    size = real_size(source)
    if not (is_refused or is_ranked if size > FEW else said.exit_code == 0):
        return f"it exits with {said.exit_code} for {size} items:\n{source}"


growing, bounded = itertools.cycle(GROWING), itertools.cycle(BOUNDED)
expect_none(complaint(outer, inner, make, next(bodies))
            for outer, inner, make, bodies in itertools.product(OUTERS, INNERS, MAKES, [growing, bounded]))
