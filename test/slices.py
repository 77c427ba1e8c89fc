#!/usr/bin/env python3
"""Keeps, deletes and replaces the slice between every two bounds."""
import itertools

from real_runs import complaint, expect_none, put

PROGRAM = """\
a = []; ZERO = 0
while more():
    a += [0, 0, 0]; n = len(a); half = n // 2; last = n - 1
    BODY
"""
BOUNDS = ["", "2", "-2", "-ZERO", "len(a)", "n - 2", "last", "len(a) // 2", "half"]
USES = ["a = a[{}:{}]", "del a[{}:{}]", "a[{}:{}] = [0]"]

# A count is exact for a slice that's open at an end, if the other is a known distance from one.
expect_none(complaint(put(PROGRAM, BODY=use.format(*ends)), "" not in ends or "last" in ends)
            for use, *ends in itertools.product(USES, BOUNDS, BOUNDS))
