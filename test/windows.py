#!/usr/bin/env python3
"""Stamps items and drops the old ones in each way, in either order, and with things that may keep
one. No ceiling is passed, and a plain window has a close one."""
import itertools

from level_runs import complaint
from real_runs import expect_none, put

PROGRAM = """\
import collections, random, time
a = START; b = []; n = 0
while more():
    time.sleep(0); now = time.time(); n += 1
    BODY
"""

# What it starts as, how an item is added, how the old are dropped, and how one is stamped again.
WINDOWS = [
    ("[]", "a.append(now)", "a = [t for t in a if not now - t OLD]", "a[:] = [now for t in a]"),
    ("[]", "a += [(now, 1)]", "a[:] = filter(lambda x: not now - x[0] OLD, a)", "a[0] = (now, 1)"),
    ("[]", "a.append([now])", "for x in a[:]:\n    if now - x[0] OLD: a.remove(x)",
     "for x in a: x[0] = now"),
    ("collections.deque()", "a.append(now)", "while a and now - a[0] OLD: a.popleft()",
     "a.reverse()"),
    ("[]", "a.insert(0, [now])", "while a and now - a[-1][0] OLD: a.pop()", "a[-1][0] = now"),
    ("{}", "a[new()] = now", "for k, t in list(a.items()):\n    if now - t OLD: del a[k]",
     "for k in a: a[k] = now"),
]
USUAL_SPAN = "> 2"
SPANS = [USUAL_SPAN, ">= 2", "> 1.3"]
COPYING = "for x in a: b.append(1)"
CLEARING = "if n % 5 == 0: b.clear()"


def program(start, lines, span=USUAL_SPAN):
    return put(PROGRAM, BODY="\n".join(lines)).replace("START", start).replace("OLD", span)


def complaints(start, adding, dropping, stamping):
    for span, lines in itertools.product(SPANS, itertools.permutations([adding, dropping])):
        yield complaint(program(start, lines, span), slack=1)
    for lines in itertools.permutations([adding, dropping, COPYING]):
        source = program(start, [CLEARING, *lines])
        yield complaint(source, "b", lambda variables: len(variables["b"]), slack=5)
    for lines in [[adding, stamping, dropping], [adding, "if coin(): continue", dropping],
                  [adding, dropping.replace("now", "(now if coin() else 0)")],
                  [adding, "now = time.monotonic()", dropping],
                  [adding.replace("now", "now + n"), dropping]]:
        yield complaint(program(start, lines))


expect_none(each for window in WINDOWS for each in complaints(*window))
