#!/usr/bin/env python3
"""Takes a key from each kind of source, uses it in each way, and sees whether it's really fixed."""
import itertools

from real_runs import complaint, expect_none, put

PROGRAM = """\
import itertools, os, time
from itertools import count, cycle
a = EMPTY; frame = 0; NAMES = ["x", "y"]; camera = itertools.takewhile(lambda _: more(), count())
HEAD
    time.sleep(0); frame += 1
    BODY
"""

# Each gives a value to `k`: the main loop's first line, and what's around the key's use.
MAIN_LOOPS = [(f"for {head}:", "USE") for head in [
    "k in range(864)", "k in camera", "k, _ in enumerate(camera)", "_, k in enumerate(camera)",
    "k, _ in zip(count(), camera)", "k, _ in zip(cycle(NAMES), camera)",
    "_, (k, _) in enumerate(zip(cycle(NAMES), camera))", "k, _ in zip(range(10 ** 9), camera)"]]
INNER_LOOPS = [("while more():", f"for {head}:\n    USE") for head in [
    "k, _ in enumerate(NAMES)", "k, _ in enumerate(NAMES, 1)",
    "k, _ in enumerate(NAMES, 2 * frame)",
    "k, _ in enumerate(NAMES, start=2 * frame)", "k, _ in enumerate([new(), new()])",
    "k in range(len([new(), new()]))", "k in 'x'.split()", "k in str(frame).split()",
    "k in [divmod(frame, 4)[1]]", "k in [divmod(frame, 1)[0]]"]]
SOURCES = MAIN_LOOPS + INNER_LOOPS
KEYS = ["k", "f'at {k}'", "os.path.join('pictures', str(k).replace(' ', '_').capitalize())"]
USES = [("{}", "a[KEY] = 0"), ("set()", "a.add(KEY)"), ("[]", "if KEY not in a: a.append(KEY)"),
        ("[]", "if KEY not in a: a.append([KEY])")]


def check(source, key, use):
    (head, around), (empty, code) = source, use
    body = put(around, USE=code.replace("KEY", key))
    return complaint(put(PROGRAM, HEAD=head, BODY=body).replace("EMPTY", empty))


expect_none(itertools.starmap(check, itertools.product(SOURCES, KEYS, USES)))
