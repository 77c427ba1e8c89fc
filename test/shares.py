#!/usr/bin/env python3
"""Compares a remainder or a throw of the dice with each number, in each way. The dice show every
face in turn, so there's no luck to allow for."""
import itertools
import random

from real_runs import FRAMES, complaint, expect_none, projections

PROGRAM = """\
import random
a = []; frame = 0
while more():
    frame += 1; roll = {}
    if {}: a.append(0)
"""
ROLLS = ["frame % 4", "random.randint(0, 3)", "random.randint(1, 4)"]
TESTS = ["roll", *(f"roll {operator} {number}" for operator in ["<", "<=", "==", "!=", ">", ">="]
                   for number in [0, 1, 1.5, 3, 4]), "2 >= roll", "2 > roll", "2 == roll"]


def check(roll, test):
    """A count is either right, or the guess that the condition always holds."""
    source = PROGRAM.format(roll, test)
    return complaint(source) if projections(source) != {"a": FRAMES} else None


throws = itertools.count()
random.randint = lambda low, high: low + next(throws) % (high + 1 - low)
expect_none(itertools.starmap(check, itertools.product(ROLLS, TESTS)))
