#!/usr/bin/env python3
"""Plays a season to made-up programs, with visitors at the door and a pretend clock, and compares
what each one really keeps with the count at closing."""
import builtins
import contextlib
import itertools
import random
import sys
from types import SimpleNamespace

from real_runs import indented, projections, run

SETUP = """\
import random, threading, time
import door, scheduler
a = []; frame = 0; last1 = last2 = 0
"""
PASS = "while more():\n    frame += 1\n"

# BODY is what runs at that rate, and # tells the outer rate from the inner one.
VISITORS = [
    "if door.new_visitor():\n    BODY", "for event in door.poll():\n    BODY",
    "if not door.new_visitor(): continue\nBODY",
    "person# = door.look()\nif person# is not None:\n    BODY",
    "for event in door.poll():\n    if event.type == door.KEYDOWN: pass\n"
    "    elif event.type == door.MOUSEBUTTONDOWN:\n        BODY",
]
NOBODY = ["if not door.new_visitor():\n    BODY", "if door.new_visitor(): pass\nelse:\n    BODY"]
TIMERS = [
    "if time.time() - last# > SECONDS:\n    last# = time.time()\n    BODY",
    "now = time.monotonic()\nif now - last# < SECONDS: continue\nlast# = now\nBODY",
]
SHARES = ["if frame % EVERY == 0:\n    BODY", "if random.random() < 1 / EVERY:\n    BODY"]
RATES = VISITORS + NOBODY + TIMERS + SHARES

# Each of these calls `hook` from outside the main loop.
HOOKS = ["door.when_pressed = hook", "door.on_motion(hook)",
         "scheduler.schedule_interval(hook, SECONDS)"]
THREAD = ("def work():\n    while True: time.sleep(SECONDS); hook()\n"
          "threading.Thread(target=work).start()")
BODIES = ["a.append(0)", "a.extend([0, 0])", "for _ in range(3): a.append(0)\na.pop()"]


def nested(rates, body, rng):
    """The timers' periods are whole frames, and have no factor in common with the shares'."""
    for depth, rate in reversed([*enumerate(rates, 1)]):
        rate = rate.replace("#", str(depth)).replace("EVERY", str([7, 11][depth - 1]))
        before, margin = rate.replace("SECONDS", period(rng)).removesuffix("BODY").rsplit("\n", 1)
        body = before + "".join(f"\n{margin}{line}" for line in body.splitlines())
    return body


def period(rng):
    return str(rng.choice([60, 600, 3600]))


class Season:
    """Stands in for the door, the clock, the dice, the scheduler and a thread."""
    KEYDOWN, MOUSEBUTTONDOWN = "key", "click"

    def __init__(self, rng):
        self.rng, self.seconds_per_frame = rng, rng.choice([10, 20])
        days, daily = rng.randint(1, 2), rng.choice([0, 30, 100, 500, 3000])
        self.frames = days * 86400 // self.seconds_per_frame
        self.arrivals = set(rng.sample(range(1, self.frames + 1), days * daily))
        self.rates = (f"--fps {1 / self.seconds_per_frame} --visitors {daily} "
                      f"--opens 2027-05-08 --closes 2027-05-0{7 + days}").split()

    def items_kept(self, source):
        self.frame, self.when_pressed, self.scheduled = 0, lambda: None, []
        pretend = {**vars(builtins), "__import__": lambda *_: self}
        return len(run(source, more=self.next_frame, __builtins__=pretend)["a"])

    def next_frame(self):
        self.frame += 1
        if self.new_visitor():
            self.when_pressed()
        for hook, seconds in self.scheduled:
            if self.frame * self.seconds_per_frame % seconds == 0:
                hook()
        return self.frame <= self.frames

    def new_visitor(self):
        return self.frame in self.arrivals

    def look(self):
        return "someone" if self.new_visitor() else None

    def poll(self):
        return [SimpleNamespace(type=self.MOUSEBUTTONDOWN)] * self.new_visitor()

    def on_motion(self, hook):
        self.when_pressed = hook

    def schedule_interval(self, hook, seconds):
        self.scheduled.append((hook, seconds))

    def Thread(self, target):
        """Plays the thread's whole season first, and then the main loop's."""
        with contextlib.suppress(SystemExit):
            target()
        self.frame = 0
        return SimpleNamespace(start=lambda: None)

    def sleep(self, seconds):
        self.frame += seconds // self.seconds_per_frame
        if self.frame > self.frames:
            raise SystemExit

    def time(self):
        """Runs a hair fast, so that a timer goes off on its frame and not on the next."""
        return self.frame * (self.seconds_per_frame + 1e-6)

    monotonic = time

    def random(self):
        return self.rng.random()


def in_main_loop(rates, body, rng):
    return SETUP + PASS + indented(nested(rates, body, rng))


def in_hook(hook, rates, body, rng):
    code = nested(rates, body, rng).replace("continue", "return")
    return (f"{SETUP}def hook(*_):\n    global last1\n{indented(code)}"
            f"{hook.replace('SECONDS', period(rng))}\n{PASS}")


def check(source, rng, is_exact):
    season = Season(rng)
    real = season.items_kept(source)
    count = projections(source, season.rates).get("a", 0)

    # Under a share, luck has a say: this is five standard deviations of items that come in twos.
    luck = 5 * (2 * count) ** 0.5 + 2 if "random.random" in source or "%" in source else 0
    facts = (source, season.rates, real, count)
    assert real <= count + luck, facts
    assert count > 0 or real == 0, facts
    assert count <= real + luck or not is_exact, facts


for seed in range(int(sys.argv[1]) if sys.argv[1:] else 1):
    rng = random.Random(seed)

    # One rate gives the real count.
    for body in BODIES:
        for rate in RATES:
            check(in_main_loop([rate], body, rng), rng, is_exact=True)
        for hook in [*HOOKS, THREAD]:
            check(in_hook(hook, [], body, rng), rng, is_exact=True)

    # Two may seldom hold together, and then their count is only an upper limit.
    for outer, inner in itertools.product(RATES, repeat=2):
        is_exact = inner in SHARES and outer not in TIMERS or {outer, inner} <= {*VISITORS}
        check(in_main_loop([outer, inner], rng.choice(BODIES), rng), rng, is_exact)
    for hook, inner in itertools.product(HOOKS, RATES):
        check(in_hook(hook, [inner], rng.choice(BODIES), rng), rng, is_exact=False)
