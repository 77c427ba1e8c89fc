#!/usr/bin/env python3
"""Saves and loads a list in many ways, and really starts each program three times in one folder.
What ends each run larger is reported as it is without a restart, and what doesn't levels off."""
import itertools
import os
import tempfile

import grows
from real_runs import TEN_DAYS, expect_none, put, run

PROGRAM = """\
import glob, json, os, pathlib, pickle
class State:
    def __init__(self): self.items = []
state = State(); table = {"items": []}; a = []; b = []; is_first = True; frame = 0; font = None
BEFORE
while more():
    DURING
    HOME.append("x")
    b.append("x")
    is_first = False; frame += 1
SAVE
"""

# How it's saved, and how it's read back. `archive` stands for code that isn't read.
LINES = "open('lines', 'w').write('x\\n' * len(HOME))"
FILES = "for n in range(len(HOME)): open(f'folder/{n}', 'w').close()"
STORES = [
    (LINES, "open('lines').read().splitlines()"), (LINES, "[n.strip() for n in open('lines')]"),
    (LINES, "pathlib.Path('lines').read_text().split()"),
    (FILES, "os.listdir('folder')"), (FILES, "sorted(glob.glob('folder/*'))"),
    ("open('json', 'w').write(json.dumps(dict(all=HOME)))", "json.load(open('json'))['all']"),
    ("archive.keep(HOME)", "archive.fetch()"),
]
LOADS = ["HOME = SAVED", "HOME.extend(SAVED)", "HOME[:] = SAVED", "HOME = HOME + list(SAVED)",
         "for each in SAVED: HOME.append(each)"]
FIRST_PASS = ["if is_first:", "if frame == 0:", "if not HOME:", "if font is None:\n    font = ready()"]
FILLS = [
    ("state.items", "state.__dict__.update(DATA)"), ("state.items", "vars(state).update(DATA)"),
    ("state.items", "state.__dict__ = DATA"), ("table['items']", "table.update(DATA)"),
    ("state.items", "for name, value in DATA.items(): setattr(state, name, value)"),
    ("state.items", "for name, value in DATA.items(): state.__dict__[name] = value"),
    ("state.items", "state.__dict__.update({**DATA})"), ("state.items", "vars(state).update(**DATA)"),
    ("table['items']", "for name, value in DATA.items(): table[name] = value"),
]


class Archive:
    def __init__(self): self.kept = []
    def keep(self, items): self.kept = list(items)
    def fetch(self): return list(self.kept)
    def everything(self): return {"items": self.fetch()}


def complaint(home, save, before="pass", during="pass"):
    source = put(PROGRAM, BEFORE=before, DURING=during, SAVE=save).replace("HOME", home)
    os.chdir(tempfile.mkdtemp(dir=START))
    os.mkdir("folder")
    for name, text in [("lines", ""), ("json", '{"all": []}')]:
        with open(name, "w") as file:
            file.write(text)
    archive = Archive()
    first, _, last = (len(eval(home, run(source, 20, archive=archive, ready=object)))
                      for _ in range(3))
    usual = grows.report(source, *TEN_DAYS).ranked
    restarted = grows.report(source, *TEN_DAYS, "--restart", "1")
    ranked = restarted.ranked
    expected = [each for each in usual if last > first and each.name != "b"]
    if ranked != expected or last > first and not ranked or "b" not in grows.names(restarted.levels):
        return f"runs end with {first} and then {last} items, and {ranked} is ranked:\n{source}"


def programs():
    homes = itertools.cycle(["a", "state.items", "table['items']"])
    for (save, saved), load in itertools.product(STORES, LOADS):
        load = load.replace("SAVED", saved)
        yield next(homes), save, load
        for head in FIRST_PASS:
            yield next(homes), save, "pass", f"{head}\n    {load}"
    for home, fill in FILLS:
        fill = fill.replace("DATA", "archive.everything()")
        yield home, "archive.keep(HOME)", fill
        yield home, "archive.keep(HOME)", "pass", f"if is_first:\n    {fill}"

    # A folder may be looked at again in every pass.
    yield "a", FILES, "pass", "for name in os.listdir('folder'):\n    if name not in a: a.append(name)"

    # These load nothing into it.
    for save, saved in STORES:
        yield next(homes), save, f"other = {saved}"
    for head in ["if ready():", "if not is_first:", "if frame > 0:", "if frame % 5 == 0:"]:
        yield next(homes), "pass", "pass", f"{head}\n    HOME.extend(archive.fetch())"
    yield "state.items", "pass", "for name in 'xy': setattr(state, name, 0)"
    yield "state.items", "pass", "state.volume = archive.fetch()"


START = os.getcwd()
expect_none(complaint(*each) for each in programs())
