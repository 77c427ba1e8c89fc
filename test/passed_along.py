#!/usr/bin/env python3
"""Hands two lists to a callback, in each way that frameworks offer. The report has to be the one for
the same callback using those lists directly."""
import itertools
import re

import grows
from real_runs import ONE_DAY, expect_none, put

PROGRAM = """\
import cv2, functools, pyglet, sched, schedule, threading, tkinter, world
from matplotlib.animation import FuncAnimation
a = [0]; b = []; root = tkinter.Tk()
def hook(PARAMETERS):
    BODY
REGISTER
while world.is_open(): world.wait()
"""

# The arguments that the framework gives first, the call, and the ways to pass X and Y along in it.
BY_POSITION = [", X, Y", ", *(X, Y)"]
BY_NAME = [", X, ys=Y", ", ys=Y, xs=X"]
PACKED = [", args=(X, Y)", ", args=[X, Y]", ", kwargs={'xs': X, 'ys': Y}"]
WAYS = [
    ("i", "FuncAnimation(world.figure, hook@, interval=33)",
     [", fargs=(X, Y)", ", fargs=[X, Y]", ", None, None, (X, Y)"]),
    ("dt", "pyglet.clock.schedule_interval(hook, 1 / 30@)", BY_POSITION + BY_NAME),
    ("dt", "pyglet.clock.schedule_interval(hook, 3600@)", BY_POSITION),
    ("dt", "pyglet.clock.schedule_interval_soft(hook, 1@)", BY_POSITION),
    ("dt", "pyglet.clock.schedule(hook@)", BY_POSITION),
    ("", "schedule.every(1).seconds.do(hook@)", BY_POSITION + BY_NAME),
    ("", "world.scheduler.add_job(hook, 'interval'@, seconds=5)", PACKED + [", (X, Y)"]),
    ("", "sched.scheduler().enter(5, 1, hook@)", [", (X, Y)", ", argument=(X, Y)"]),
    ("", "world.canvas.new_timer().add_callback(hook@)", BY_POSITION),
    ("", "world.hook(functools.partial(hook@))", BY_POSITION + BY_NAME),
    ("widget", "world.window.connect('clicked', hook@)", BY_POSITION),
]

# These set themselves again.
TIMERS = [
    ("root.after(16, hook@)", BY_POSITION),
    ("threading.Timer(3600, hook@).start()", PACKED + [", (X, Y)"]),
]
BODIES = [
    "X.append(0); Y.append(0); del Y[:-5]", "X.extend([0, 0]); X.pop(); Y.append(0); Y.pop()",
    "if world.new_visitor(): X.append(0)\nif len(Y) < 5: Y.append(0)",
]


def report(source):
    said = grows.report(source, *ONE_DAY, "--visitors", "9")
    text = said.stdout.replace("data[0]", "a").replace("data[1]", "b")  # by the tuple that has them
    return said.exit_code, re.sub(r"(piece.py:\d+ [a-z' ]+): .*", r"\1", text)


def named(code, x, y):
    return re.sub(r"\b[XY]\b", lambda found: {"X": x, "Y": y}[found[0]], code)


def program(parameters, body, call, passing, x, y):
    source = put(PROGRAM, BODY=named(body.replace("@", passing), x, y),
                 REGISTER=named(call.replace("@", passing), "a", "b"))
    return source.replace("PARAMETERS", ", ".join(filter(None, parameters)))


def complaint(first, body, call, passing, own="xs, ys", x="xs", y="ys"):
    source = program([first, own], body, call, passing, x, y)
    passed, direct = report(source), report(program([first], body, call, "", "a", "b"))
    if passed != direct or direct[0] != 1:
        return f"it says {passed}, and not {direct}:\n{source}"


def complaints():
    for body, (first, call, ways) in itertools.product(BODIES, WAYS):
        yield from (complaint(first, body, call, way) for way in ways)
    for body, (call, ways) in itertools.product(BODIES, TIMERS):
        yield from (complaint("", f"{body}\n{call}", call, way) for way in ways)
    for body, way in itertools.product(BODIES, [", (X, Y)", ", param=(X, Y)"]):
        yield complaint("event, x, y, flags", body, "cv2.setMouseCallback('w', hook@)", way,
                        "data=None", "data[0]", "data[1]")


expect_none(complaints())
