#!/usr/bin/env python3
"""Lets code fail inside each kind of block that may catch the failure, or change a list itself."""
import itertools

from real_runs import complaint, expect_none, put

PROGRAM = """\
import contextlib
a = []
class Manager:
    def __enter__(self): ENTER; return a
    def __exit__(self, kind, *_): EXIT; return ANSWER
@contextlib.contextmanager
def managed():
    ENTER
    try: yield a
    except ZeroDivisionError: HANDLER
    finally: EXIT
while more():
    BLOCK
"""
BLOCKS = ["with Manager() as xs: BODY", "with managed() as xs: BODY",
          "with contextlib.nullcontext(), Manager() as xs: BODY"]
ENDS = [("pass", "pass"), ("a.append(0)", "pass"), ("pass", "a.append(0)"),
        ("a.append(0)", "a.pop()")]

# What `__exit__` returns, what the generator's handler does, and the code that they're given.
OUTCOMES = [("True", "pass", "1 / coin()"), ("kind is not None", "pass", "1 / coin()"),
            ("False", "raise", "1 / (1 + coin())"), ("None", "raise", "1 / (1 + coin())")]
BODIES = ["RISK", "xs.append(0); RISK; xs.pop()", "xs.append(0); xs.pop(); RISK"]


def check(block, ends, outcome, body):
    source = put(PROGRAM, BLOCK=block)
    for word, code in zip(["BODY", "ENTER", "EXIT", "ANSWER", "HANDLER", "RISK"],
                          [body, *ends, *outcome]):
        source = source.replace(word, code)
    return complaint(source)


expect_none(itertools.starmap(check, itertools.product(BLOCKS, ENDS, OUTCOMES, BODIES)))
