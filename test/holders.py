#!/usr/bin/env python3
"""Reaches one list by each of the ways that Python offers, to add to it and to trim it."""
import itertools

from real_runs import complaint, expect_none, put

PROGRAM = """\
import functools, typing
a = []
class Holder:
    def __init__(self): self.items = a
    def __iter__(self): yield a
    def __iadd__(self, change): change(a); return self
    def __delitem__(self, change): change(a)
    def private(self): __items = a; return __items
    @property
    def job(self): return a
    @job.setter
    def job(self, change): change(a)
    @functools.cached_property
    def cached(self): return a
class Source:
    def __next__(self): return a
class Record(typing.NamedTuple):
    items: list
holder = Holder(); source = Source(); record = Record(a); table = dict.fromkeys(["x"], a)
setattr(holder, "named", a)
while more():
    ADD
    TRIM
"""
WAYS = [
    *(f"{way}.CALL" for way in [
        "holder.private()", "holder.job", "holder.cached", "holder.named", "record.items",
        "getattr(holder, 'items')", "getattr(holder, 'items', None)", "next(source)",
        "list(holder)[0]", "table['x']", "(lambda f=lambda a: 0: a)()"]),
    "for xs in holder: xs.CALL", "for _, xs in enumerate(holder): xs.CALL",
    "holder += lambda xs: xs.CALL", "del holder[lambda xs: xs.CALL]",
    "holder.job = lambda xs: xs.CALL",
]

expect_none(complaint(put(PROGRAM, ADD=add.replace("CALL", "append(0)"),
                          TRIM=trim.replace("CALL", "pop()")))
            for add, trim in itertools.product(WAYS, ["pass", *WAYS]))
