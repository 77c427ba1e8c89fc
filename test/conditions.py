#!/usr/bin/env python3
"""Joins every two conditions, and checks that no count is lower than a real run's."""
import itertools

from real_runs import complaint, expect_none, put

PROGRAM = """\
a = []; frame = 0
while more():
    frame += 1
    BODY
"""
TESTS = ["coin()", "frame % 1 == 0", "frame % 4 == 0", "frame % 4 == 1", "frame % 3", "len(a) > 5"]
ARMS = ["if {}: a.append(0)", "if {}: continue\na.append(0)", "if {}: a.clear()\nelse: a.append(0)",
        "if {}: a += [0, 0]\nelse: a.append(0)"]

expect_none(complaint(put(PROGRAM, BODY=arms.format(" ".join(test))), may_be_high=True)
            for arms, *test in itertools.product(ARMS, TESTS, ["and", "or"], TESTS))
