#!/usr/bin/env python3
"""Changes a list from code that Python runs by a roundabout way."""
import itertools

from real_runs import complaint, expect_none, put

PROGRAM = """\
import contextlib, functools, typing
a = []
def change(xs): CHANGE
SETUP
while more():
    BEFORE
    CALL
"""

# What's done in the main loop, and what's done by the detour.
CHANGES = [("pass", "xs.append(0)"), ("a.append(0)", "xs.pop()"), ("a.append(0)", "xs.clear()"),
           ("pass", "xs.append(0); del xs[:-5]"), ("pass", "xs = []; xs.append(0)")]

# Each detour is what comes before the main loop, and what's in it.
LAZY = [("", reader.format(lazy))
        for lazy in ["map(change, [a])", "(change(a) for _ in range(1))"]
        for reader in ["{}", "list({})", "[*{}]", "for _ in {}: pass", "sum(1 for _ in {})",
                       "later = {}\nif coin(): set(later)", "max(map(str, {}))"]]
PASSING = """\
def call(f, *args, **options): f(*args, **options)
def second(*args): change(args[1])
def named(**options): change(options["xs"])
def last(*_, xs): change(xs)
"""
PACKED = [(PASSING, way.format(function, arguments))
          for way in ["{}({})", "call({}, {})", "call(call, {}, {})"]
          for function, arguments in [("change", "a"), ("change", "xs=a"), ("change", "*(a,)"),
                                      ("change", "**{'xs': a}"), ("second", "[], a"),
                                      ("named", "ys=[], xs=a"), ("last", "[], xs=a")]]
DECORATORS = """\
def plain(f): return f
def wrapped(f):
    @functools.wraps(f)
    def wrapper(*args, **options): return f(*args, **options)
    return wrapper
def throttled(f):
    def wrapper(*args):
        if coin(): f(*args)
    return wrapper
def repeated(times):
    def decorate(f): return lambda *args: [f(*args) for _ in range(times)]
    return decorate
"""
DECORATED = [(DECORATORS + code.format(*marks), call)
             for marks in itertools.combinations_with_replacement(
                 ["plain", "wrapped", "throttled", "repeated(1)"], 2)
             for code, call in [
                 ("@{}\n@{}\ndef f(xs): change(xs)", "f(a)"),
                 ("@{}\ndef f(xs): change(xs)\n@{}\ndef g(): f(a)", "g()"),
                 ("class C:\n    @{}\n    @{}\n    def f(self, xs): change(xs)", "C().f(a)")]]
DETOURS = LAZY + PACKED + DECORATED


def check(detour, change):
    (setup, call), (before, code) = detour, change
    source = put(PROGRAM, SETUP=setup, BEFORE=before, CALL=call).replace("CHANGE", code)
    is_unread = call.startswith(("map", "("))
    return complaint(source, may_be_high=is_unread)


expect_none(itertools.starmap(check, itertools.product(DETOURS, CHANGES)))
