#!/usr/bin/env python3
"""Puts an addition, and the line that sets a time again, in each position around a check on that
time. A timer gets its real count, and no other count is too low."""
import itertools
import time

from real_runs import FRAMES, complaint, expect_none, put

PROGRAM = """\
import time
class Watch:
    def __init__(self): self.last = time.time()
    def age(self): return time.time() - self.last
    def start(self): self.last = time.time()
def age(moment): return time.time() - moment
a = []; last = other = time.time(); watch = Watch(); watches = [Watch() for _ in range(2)]
times = {'a': last, 'b': last}
while more():
    time.sleep(0)
    BODY
"""

# How long it's been, how that time is set again, and how another one is.
TIMES = [
    ("time.time() - last", "last = time.time()", "other = time.time()"),
    ("age(last)", "last += 1000", "last = 0"),
    ("watch.age()", "watch.start()", "watches[0].start()"),
    ("watch.age()", "watch = Watch()", "other = Watch()"),
    ("watches[1].age()", "watches[1].start()", "watches[0].start()"),
    ("time.time() - times['a']", "times['a'] = time.time()", "times['b'] = time.time()"),
]
TIMERS = [
    "if DUE: SET; ADD", "if DUE: ADD; SET", "if WAITING: continue\nSET; ADD",
    "if DUE and coin(): SET; ADD", "if DUE:\n    if coin(): SET; ADD",
    "if DUE:\n    SET\n    if coin(): ADD", "if DUE: ADD\nif DUE: SET",
    "if DUE:\n    ADD\n    if coin(): SET\n    else: SET",
]
IDLE = [
    "if coin(): SET\nif DUE: ADD", "if coin(): SET\nelif DUE: ADD", "if DUE: ADD\nif coin(): SET",
    "if coin(): SET\nif WAITING: continue\nADD", "if DUE:\n    ADD\n    if coin(): SET",
    "if DUE:\n    if coin(): SET\n    else: ADD",
    "if DUE:\n    ADD\n    if coin(): continue\n    SET",
    "if coin(): SET\nif DUE: ADD; OTHER", "if coin(): SET\nif DUE and not coin(): ADD",
    "if coin(): SET\nif WAITING: ADD",
    "try:\n    if DUE: ADD; 1 / coin(); SET\nexcept ZeroDivisionError: pass",
]

# Its second addition is counted on top of the first one's every frame, though setting the time
# holds both back. So its count may be too high.
PARTLY_TIMED = "if DUE:\n    ADD\n    if coin(): SET; ADD"


def check(body, age, renew, other):
    source = put(PROGRAM, BODY=body)
    for word, code in [("DUE", f"{age} > 1000"), ("WAITING", f"{age} < 1000"), ("SET", renew),
                       ("OTHER", other), ("ADD", "a.append(0)")]:
        source = source.replace(word, code)
    return complaint(source, may_be_high=body == PARTLY_TIMED)


def sleep(_):
    """Runs a hair fast, so that a timer goes off on its frame and not on the next."""
    global now
    now += 86400 / FRAMES + 1e-3


now = 1e6
time.time, time.sleep = lambda: now, sleep
expect_none(check(body, *words)
            for body, words in itertools.product([*TIMERS, *IDLE, PARTLY_TIMED], TIMES))
