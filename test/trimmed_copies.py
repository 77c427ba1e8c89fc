#!/usr/bin/env python3
"""Copies a list, changes the copy in place, and empties the list and refills it from the copy."""
import itertools

from real_runs import complaint, expect_none, put

PROGRAM = """\
a = []
while more():
    a.append(new())
    BODY
"""
PLAIN_COPY = "kept = a.copy()"
COPIES = [
    PLAIN_COPY, "kept = sorted(a)", "kept = [x for x in a if x >= 0]",
    "kept = []\nfor x in a: kept.append(x)", "kept = a[:] if coin() else list(a)",
]
TRIMS = [
    "del kept[:-5]", "del kept[5:]", "kept[:] = kept[-5:]", "kept.clear()",
    "while len(kept) > 5: kept.pop(0)", "if len(kept) > 5: kept.pop(0)", "kept.pop()",
    "if len(kept) > 5: del kept[:len(kept) - 5]", "if len(a) > 5: del kept[:-5]",
    "if coin(): del kept[:-5]", "if coin(): kept.pop()", "kept[:] = [x for x in kept if coin()]",
    "other = kept[:]\ndel other[:-5]", "other = kept[:]\ndel kept[:-5]\nkept[:] = other",
    "other = kept[:]\nkept.clear()\nkept.extend(other)", "kept.append(new())",
    "kept.append(new())\nkept.pop(0)", "kept.append(new())\ndel kept[:-5]",
    "other = a[:]\neither = kept if coin() else other\ndel either[:-5]",
]
CUTS = ["del kept[:-5]", "while len(kept) > 5: kept.pop(0)", "kept[:] = kept[-5:]"]
PLAIN_REFILL = "TRIM\na.clear()\na.extend(kept)"
REFILLS = [
    PLAIN_REFILL, "del a[:]\nTRIM\na += kept",
    "TRIM\na[:] = []\na.extend(sorted(kept))", "TRIM\na.clear()\nfor x in kept: a.append(x)",
    "TRIM\na.clear()\nif kept: a.extend(kept)", "TRIM\na = []\na.extend(kept)",
    "if len(a) > 9:\n    TRIM\n    a.clear()\n    a.extend(kept)",
]
# Whatever is done to the copy, the list may keep every item.
LEAKS = [
    "a.clear()\na.extend(kept)\nTRIM", "TRIM\nif coin():\n    a.clear()\n    a.extend(kept)",
    "whole = a[:]\nTRIM\na.clear()\na.extend(whole)",
    "whole = a[:]\nTRIM\na.clear()\nif coin(): a.extend(kept)\nelse: a.extend(whole)",
    "a.clear()\nif coin():\n    TRIM\n    a.extend(kept)\nelse: a.extend(kept)",
    "whole = a[:]\nTRIM\na.clear()\na.extend(kept if coin() else whole)",
]


def program(copy, trim, refill):
    return put(PROGRAM, BODY=f"{copy}\n{put(refill, TRIM=trim)}")


pairs = enumerate(itertools.product(TRIMS, REFILLS))
expect_none([
    *(complaint(program(COPIES[at % len(COPIES)], trim, refill)) for at, (trim, refill) in pairs),
    *(complaint(program(copy, cut, PLAIN_REFILL)) for copy in COPIES for cut in CUTS),
    *(complaint(program(PLAIN_COPY, cut, leak), may_be_high=True)
      for cut in CUTS for leak in LEAKS),
])
