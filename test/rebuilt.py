#!/usr/bin/env python3
"""Makes a new list from an old one in many ways, and puts it in the old one's place."""
import itertools

from real_runs import complaint, expect_none, put

PROGRAM = """\
import heapq, itertools, json, operator, random
a = []
while more():
    ADD
    BODY
"""
ADDS = ["a.append(new())", "pass"]
COPIES = [
    "[x for x in a if coin()]", "sorted(a)", "a[-5:]", "list(dict.fromkeys(a))",
    "list(itertools.dropwhile(lambda x: coin(), a))", "list(itertools.chain(a, []))",
    "list(itertools.filterfalse(lambda x: coin(), itertools.accumulate(a, max)))",
    "random.sample(a, len(a))", "random.sample(a, min(5, len(a)))", "heapq.nlargest(5, a)",
    "list(itertools.islice(a, 5))", "list(itertools.islice(a, 0, None))", "list(heapq.merge(a))",
    "json.loads(json.dumps(a))", "operator.concat(a[:], [])", "json.loads('[]')",
]
REPLACEMENTS = [
    "a = COPY", "a[:] = COPY", "kept = COPY\na = list(kept)",
    "kept = COPY\na.clear()\na.extend(kept)", "kept = COPY\na[:] = []\na += sorted(kept)",
    "kept = COPY\ndel a[:]\nfor x in kept:\n    if x >= 0: a.append(x)",
    "kept = COPY\na.clear()\nfor x in kept:\n    if len(a) < 5: a.append(x)",
    "if len(a) > 5: kept = COPY; a.clear(); a.extend(kept)", "kept = COPY\na.clear()",
    "a = COPY; kept = []\nwhile a: kept.append(a.pop())\na = kept",
    "a[:] = COPY; kept = []\nwhile a: kept.append(a.pop())\na[:] = kept",
]

expect_none(complaint(put(PROGRAM, ADD=add, BODY=body.replace("COPY", copy)))
            for add, body, copy in itertools.product(ADDS, REPLACEMENTS, COPIES))
