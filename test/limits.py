#!/usr/bin/env python3
"""Starts a collection below, at and above its limit, and sees whether the limit really holds."""
import itertools

from real_runs import complaint, expect_none, put

PROGRAM = """\
from collections import deque
LIMIT = 9; ON = True; OFF = False
START
while more():
    BODY
"""
CHECKS = ["len(a) == LIMIT", "len(a) - 1 == LIMIT", "len(a) + 1 == LIMIT", "len(a) >= LIMIT"]
BODIES = ["a.append(0)\nif {}: a.pop(0)", "if {}: a.pop(0)\na.append(0)",
          "a.append(0)\nif {}: a = []", "if {}: continue\na.append(0)"]
MAXLENS = ["LIMIT", "None", "None if coin() else LIMIT", "None if ON else LIMIT",
           "None if OFF else LIMIT", "{}.get('size')", "{}.get('size', LIMIT)",
           "{}.get('size') or LIMIT", "{'size': LIMIT}.get('size')"]

cases = [(f"a = [0] * {size}", body.format(check))
         for size, check, body in itertools.product(range(6, 13), CHECKS, BODIES)]
cases += [(f"a = deque(maxlen={maxlen})", "a.append(0)") for maxlen in MAXLENS]
expect_none(complaint(put(PROGRAM, START=start, BODY=body)) for start, body in cases)
