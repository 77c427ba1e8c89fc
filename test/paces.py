#!/usr/bin/env python3
"""Really runs a loop that adds beside a loop that removes, as threads, timers or the main loop, by a
pretend clock. What keeps growing is ranked, and beside a main loop the counts and ceilings are right."""
import builtins
import heapq
import itertools
import threading
from types import SimpleNamespace

import grows
from real_runs import expect_none, projections, put

FRAME, SECONDS, DAY = 0.125, 32, 86400
RATES = f"--fps {1 / FRAME} --visitors 0 --opens 2027-05-08 --closes 2027-05-09".split()
WAITS = [FRAME / 4, FRAME, FRAME * 2, FRAME * 3, 2]

THREAD = "def NAME():\n    while True:\n        BODY\n        time.sleep(WAIT)\n"
START = "threading.Thread(target=NAME).start()"
MAIN = "while True:\n    BODY\n    time.sleep(WAIT)"
ON_A_THREAD = THREAD + START
AT_INTERVALS = "def NAME(dt):\n    BODY\nclock.schedule_interval(NAME, WAIT)"
SETTING_ITSELF = "def NAME():\n    BODY\n    root.after(WAIT * 1000, NAME)\nroot.after(0, NAME)"
BESIDE = [ON_A_THREAD, AT_INTERVALS, SETTING_ITSELF]
ADD_ONE, TAKE_ONE = "a.append(0)", "if a: a.pop()"
ADDS = [ADD_ONE, "a.extend([0, 0])"]
REMOVES = [TAKE_ONE, "for _ in range(3):\n    if a: a.pop()", "if len(a) > 3: a.pop(0)"]


class World:
    """Stands in for the clock, the timers and the threads, which run one at a time, as they wake."""

    def __init__(self):
        self.now, self.waiting, self.order = 0, [], itertools.count()
        self.is_idle = threading.Semaphore(0)

    def after(self, ms, hook):
        heapq.heappush(self.waiting, (self.now + ms / 1000, next(self.order), hook))

    def schedule_interval(self, hook, seconds):
        self.after(seconds * 1000, lambda: (hook(seconds), self.schedule_interval(hook, seconds)))

    def Thread(self, target):
        def body():
            try:
                target()
            finally:
                self.is_idle.release()

        def begin():
            threading.Thread(target=body).start()
            self.is_idle.acquire()

        return SimpleNamespace(start=lambda: self.after(0, begin))

    def sleep(self, seconds):
        turn = threading.Semaphore(0)
        self.after(seconds * 1000, lambda: (turn.release(), self.is_idle.acquire()))
        self.is_idle.release()
        turn.acquire()
        if self.now > 2 * SECONDS:
            raise SystemExit

    def gain(self, source):
        """Returns the items that `a` gains in a day, going by the second half of a short run."""
        variables = {"__builtins__": {**vars(builtins), "__import__": lambda *_: self}}
        self.Thread(lambda: exec(source, variables)).start()
        sizes = []
        for end in SECONDS, 2 * SECONDS:
            self.after(end * 1000, lambda: sizes.append(len(variables["a"])))
        while self.waiting and self.waiting[0][0] < 2 * SECONDS + 8:
            self.now, _, hook = heapq.heappop(self.waiting)
            hook()
        return (sizes[1] - sizes[0]) * DAY // SECONDS if sizes[1] - sizes[0] > 3 else 0


def program(*loops):
    parts = [put(kind, BODY=body).replace("NAME", f"loop{at}").replace("WAIT", str(wait))
             for at, (kind, body, wait) in enumerate(loops)]
    return "import clock, root, threading, time\na = []\n" + "".join(parts)


def daily_ceiling(source):
    [level] = grows.report(source, *RATES, "--restart", "1").levels
    assert level.hedge == "up to", (source, level)
    return level.count


def complaint(source, is_exact=False, may_be_high=False, has_ceiling=False):
    real, count = World().gain(source), projections(source, RATES).get("a", 0) // 2
    is_right = count > 0 if real else may_be_high or count == 0
    if is_exact:
        is_right = is_right and abs(count - real) <= real / 20
    if not is_right:
        return f"it gains {real} a day, and is said to gain {count}:\n{source}"
    if has_ceiling and abs((ceiling := daily_ceiling(source)) - real) > real / 20:
        return f"it gains {real} a day, and is said to level off at {ceiling}:\n{source}"


def complaints():
    adds, removes, kinds = map(itertools.cycle, [ADDS, REMOVES, itertools.product(BESIDE, repeat=2)])
    for kind, wait in itertools.product(BESIDE, WAITS):
        adding = (kind, next(adds), wait)
        yield complaint(program(adding, (MAIN, "pass", FRAME)), is_exact=True, has_ceiling=True)
        for remove in REMOVES:
            yield complaint(program(adding, (MAIN, remove, FRAME)), is_exact=True)
            yield complaint(program((kind, remove, wait), (MAIN, next(adds), FRAME)))

    # With no main loop, the fastest is taken to go at --fps, which is only right if it does.
    for adding, removing, _ in itertools.product(WAITS, WAITS, range(3)):
        first, second = next(kinds)
        loops = [(first, next(adds), adding), (second, next(removes), removing)]
        yield complaint(program(*loops, (MAIN, "pass", FRAME)))
        yield complaint(program(*loops), may_be_high=min(adding, removing) != FRAME)

    # Several threads may share the adding, and a wait may be in parts or be only sometimes.
    several = THREAD + f"for _ in range(4): {START}"
    for wait in WAITS:
        yield complaint(program((several, ADD_ONE, wait), (MAIN, TAKE_ONE, FRAME)))
    for more in ["time.sleep(WAIT)", "if time: time.sleep(WAIT)", "for _ in range(2): time.sleep(WAIT)",
                 "if not a: time.sleep(1)"]:
        yield complaint(program((ON_A_THREAD, f"{TAKE_ONE}\n{more}", FRAME), (MAIN, ADD_ONE, FRAME)))
    yield complaint(program((AT_INTERVALS, "if len(a) == 7: a.clear()", 0.25), (MAIN, ADD_ONE, FRAME)))


expect_none(complaints())
