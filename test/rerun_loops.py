#!/usr/bin/env python3
"""Leaves a main loop in every way and at every point, and starts it again."""
import itertools

from real_runs import complaint, expect_none, put

PROGRAM = """\
import time
a = []; is_open = True
def running():
    global is_open
    is_open = is_open and more()
    return is_open
def scene():
    MAKE
    while running():
        time.sleep(0)
        BODY
while is_open:
    try: scene()
    except Exception: time.sleep(0)
"""
EXITS = ["if coin(): return", "if coin(): break", "if coin(): raise OSError", "1 / coin()",
         "for _ in range(2):\n    if coin(): return"]
BODIES = [
    "EXIT\na.append(0)\na.pop()", "a.append(0)\nEXIT\na.pop()", "a.append(0)\na.pop()\nEXIT",
    "a.append(0)\nEXIT\ndel a[:-5]", "a.append(0)\nif len(a) > 5: a.pop(0)\nEXIT",
]

expect_none(complaint(put(PROGRAM, MAKE=make, BODY=put(body, EXIT=way_out)))
            for make, body, way_out in itertools.product(["pass", "a = []"], BODIES, EXITS))
