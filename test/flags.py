#!/usr/bin/env python3
"""Flips a global flag from a function that's called in each way, seen or not."""
import itertools

from real_runs import complaint, expect_none, put

PROGRAM = """\
a = []; flag = START
def flip(*_):
    global flag
    flag = not START
while more():
    CALL
    BODY
"""
CALLS = ["flip()", "globals()['flip']()", "eval('flip()')", "sorted([0], key=flip)"]
BODIES = ["if flag: a.append(0)", "if not flag: a.append(0)", "a.append(0)\nif flag: a.pop()",
          "a.append(0) if flag else None", "flag or a.append(0)"]

expect_none(complaint(put(PROGRAM, CALL=call, BODY=body).replace("START", start), may_be_high=True)
            for start, call, body in itertools.product(["False", "True"], CALLS, BODIES))
