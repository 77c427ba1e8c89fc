#!/usr/bin/env python3
"""Uses each kind of collection as a plain list or dictionary is used. It has to get the same count,
and that has to cover a real run."""
import itertools
import random

from real_runs import FEW, expect_none, forecasts, put, run

PROGRAM = """\
import asyncio, collections, queue
CLASSES
class Box: pass
box = Box(); frame = 0
X = MADE
while more():
    frame += 1
    BODY
"""
CLASSES = """\
class Trail(list): pass
class Deeper(Trail):
    def __init__(self): super().__init__(); self.width = 2
    def append(self, item): super().append(item)
    def __len__(self): return list.__len__(self)
class Line(collections.deque): pass
class Bag(set): pass
class Diary(dict): pass
class Ordered(collections.OrderedDict):
    def __setitem__(self, key, value): super().__setitem__(key, value)
class Jobs(queue.Queue): pass
"""

# How to ADD an item, TAKE one out and find the SIZE, and the failure when there's NOTHING to take.
LIST = dict(ADD="X.append(0)", TAKE="X.pop()", SIZE="len(X)", NOTHING="IndexError")
DICT = dict(LIST, ADD="X[new()] = 0", TAKE="X.popitem()", NOTHING="KeyError")
SET = dict(DICT, ADD="X.add(new())", TAKE="X.pop()")
QUEUE = dict(ADD="X.put(0)", TAKE="X.get_nowait()", SIZE="X.qsize()", NOTHING="queue.Empty")
ASYNC = dict(QUEUE, ADD="X.put_nowait(0)", NOTHING="asyncio.QueueEmpty")
REBUILT = dict(LIST, ADD="X = X + [0]", TAKE="X = X[1:]")
TUPLE = dict(REBUILT, ADD="X += (0,)")
TUPLES = [TUPLE, *(dict(REBUILT, ADD=add) for add in [
    "X = (frame,) + X", "X = (*X, 0)", "X = tuple(list(X) + [0])"])]

# Each plain collection, and those that have to match it.
KINDS = [
    (("[]", LIST), [*((made, LIST) for made in ["Trail()", "Deeper()", "Line()"]),
                    *((made, QUEUE) for made in ["queue.Queue()", "queue.LifoQueue(0)",
                                                 "queue.SimpleQueue()", "Jobs()"]),
                    ("asyncio.Queue()", ASYNC)]),
    (("{}", DICT), [("Diary()", DICT), ("Ordered()", DICT), ("Bag()", SET)]),
    (("[0, 0]", REBUILT), [("(0, 0)", words) for words in TUPLES]),
    (("[]", REBUILT), [("()", TUPLE), ("tuple()", TUPLE)]),
]
USES = [
    "ADD", "ADD\nTAKE", "ADD\nADD\nTAKE", "if coin(): ADD", "if frame % 4 == 0: ADD",
    "ADD\nif coin(): TAKE", "ADD\nif SIZE > 5: TAKE", "ADD\nADD\nif SIZE > 5: TAKE",
    "if SIZE < 5: ADD", "ADD\nADD\nwhile SIZE > 0: TAKE", "ADD\nADD\nfor _ in range(SIZE): TAKE",
    "for _ in range(3): ADD", "X = MADE\nADD", "ADD\nif coin(): X = MADE",
]
DRAINS = ["ADD\nADD\nwhile True:\n    try: TAKE\n    except NOTHING: break",
          "ADD\nADD\ntry:\n    while True: TAKE\nexcept NOTHING: pass"]


def program(use, home, made, words):
    source = put(PROGRAM, BODY=use, CLASSES=CLASSES)
    for word, code in {**words, "MADE": made, "X": home}.items():
        source = source.replace(word, code)
    return source


def check(use, home, plain, other):
    source = program(use, home, *other)
    expected, found = forecasts(program(use, home, *plain)), forecasts(source)
    count = sum(count for _, count in found.values())
    real = max(eval(other[1]["SIZE"].replace("X", home),
                    run(source, coin=lambda: answer, new=itertools.count().__next__))
               for answer in [False, True])
    if found != expected or real > count + FEW or use in DRAINS and found:
        return f"{real} items are counted as {found}, and in the plain kind as {expected}:\n{source}"


rng = random.Random(0)
expect_none(check(use, rng.choice(["a", "box.a"]), plain, other)
            for plain, others in KINDS for other in others
            for use in USES + DRAINS * (plain[1] is not REBUILT))
