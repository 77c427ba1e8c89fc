#!/usr/bin/env python3
"""Adds an item for each one in a short sequence of each kind."""
import itertools

from real_runs import complaint, expect_none, put

PROGRAM = """\
a = []; buttons = ROW
def row(): return ROW
while more():
    ADD
    TRIM
"""
ROWS = ["[1, 2, 3]", "(1, 2, 3)", "(new(), new(), new())", "{1, 2, 3}", "range(3)", "()"]
ADDS = ["a.extend(ROW)", "a += row()", "for x in row(): a.append(x)",
        "for button in buttons: a.append(button)", "a = [*a, *buttons]"]
TRIMS = ["pass", "del a[:2]", "del a[:3]"]

expect_none(complaint(put(PROGRAM, ADD=add, TRIM=trim).replace("ROW", row))
            for row, add, trim in itertools.product(ROWS, ADDS, TRIMS))
