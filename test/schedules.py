#!/usr/bin/env python3
"""Resets a list on each kind of schedule, with each kind of addition before or after it, and with
things that may put the reset off. No ceiling is passed, and a plain schedule has a close one."""
import itertools

from level_runs import RATES, complaint
from real_runs import expect_none, projections, put

PROGRAM = """\
import random, time
a = [0, 0]; same = a; n = hits = 0; last = shot = time.time()
while more():
    time.sleep(0)
    BODY
"""

SCHEDULES = [
    "n += 1\nif n % 24 == 0: RESET", "if n % 24 == 5: RESET\nn = (n + 1) % 48",
    "n += 1\nif n >= 24: n = 0; RESET", "if n == 23: n = 0; RESET\nelse: n += 1",
    "n += 1\nif time.time() - last > 3: last = time.time(); RESET",
    "n += 1\nif time.time() >= last: last = time.time() + 2.9; RESET",
]
FULL_RESETS = ["a.clear()", "a = [0]"]  # These keep none of the items.
RESETS = FULL_RESETS + ["a = a[-5:]", "del a[:-1]"]

# Each with the most that it adds in a frame. A stay in seconds may be two frames more than the truth.
ADDITIONS = [
    ("a.append(1)", 1), ("if coin(): a += [1, 2]\nelse: a.append(1)", 2),
    ("if time.time() - shot >= 0.625: shot = time.time(); a.append(1)", 1),
]
BUNCHED = [
    "if n % 5 == 0: a.append(1)", "if n % 100 < 30: a.append(1)",
    "if n % 2 == 0 and n % 3 != 1: a.append(1)\nelse: a += [1, 2]",
    "if coin(): hits += 1\nif hits % 7 == 0: a.append(1)",
    "if time.time() - shot > 1: a.append(1)", "if random.random() < 0.9: a.append(1)",
    "a += [1] * (n // 9)",
]
SPOILERS = [
    "if coin(): continue", "if coin(): n = 1; last = time.time() + 1", "if coin(): n -= 1",
    "same.append(1)", "kept = a[:]\nif n % 24 == 23: hits = kept\nif n % 24 == 1: a += hits or []",
]


def check(schedule, reset, lines, slack=None, measure=lambda variables: len(variables["a"])):
    body = "\n".join(line or schedule.replace("RESET", reset) for line in lines)
    source = put(PROGRAM, BODY=body)
    if "same.append" in body and "same" in projections(source, RATES):
        return complaint(source)  # The old list is ranked under the name that holds it.
    return complaint(source, slack=slack, measure=measure)


def largest(variables):
    return max(len(variables["a"]), len(variables["same"]))


resets = itertools.cycle(RESETS)
expect_none(itertools.chain(
    (check(schedule, next(resets), lines, 2 + 2 * most) for schedule in SCHEDULES
     for adding, most in ADDITIONS for lines in [(adding, None), (None, adding)]),
    (check(schedule, next(resets), (adding, None)) for schedule in SCHEDULES for adding in BUNCHED),
    (check(schedule, reset, ("a.append(1)", spoiler, None), measure=largest)
     for schedule in SCHEDULES for spoiler in SPOILERS for reset in FULL_RESETS),
))
