#!/usr/bin/env python3
"""Makes up programs that make a collection, fill it and drop it, all in one pass. It must never be
reported. The same program is then changed to make it just once, and it must be."""
import gc
import itertools
import random
import sys

from real_runs import FEW, FRAMES, indented, projections, put, run

SETUP = """\
import collections, dataclasses, types
class Box:
    def __init__(self, items=None): self.items = items
class Own:
    def __init__(self): self.items = NEW
@dataclasses.dataclass
class Record:
    items: object = dataclasses.field(default_factory=lambda: NEW)
def make(): return NEW
def made_with(items=None):
    if items is None: items = NEW
    return items
def enclosed():
    items = NEW
    return lambda: items
def fill(items): FILL
keeper = Box(); table = {}; kept = []
"""

# Each kind has its ways to be made, and to be filled. X stands for the collection.
KINDS = [
    (["[]", "list()", "[0] * 3", "[n for n in range(3)]", "kept[-3:]", "sorted([2, 1])"],
     ["X.append(0)", "X.insert(0, 0)", "X.extend([0, 0])", "X += [0]", "X[:0] = [0]"]),
    (["{}", "dict(last=0)", "collections.OrderedDict()"],
     ["X[new()] = 0", "X.setdefault(new(), 0)", "X.update({new(): 0})"]),
    (["collections.defaultdict(list)"], ["X[new()].append(0)"]),
    (["collections.Counter()"], ["X[new()] += 1"]),
    (["set()", "{0}"], ["X.add(new())", "X.update([new()])"]),
    (["collections.deque()"], ["X.append(0)", "X.appendleft(0)"]),
]

# How it's made, and how it's reached afterward.
HOLDERS = [
    ("row = NEW", "row"), ("row = make()", "row"), ("row = made_with()", "row"),
    ("row, box = NEW, 0", "row"), ("row = box = NEW", "box"), ("len(row := NEW)", "row"),
    ("row = NEW if coin() else NEW", "row"), ("if coin(): row = NEW\nelse: row = make()", "row"),
    ("try: draw(); row = NEW\nexcept OSError: row = NEW", "row"),
    ("box = Box(NEW)", "box.items"), ("box = Own()", "box.items"), ("box = Record()", "box.items"),
    ("box = Box(Own())", "box.items.items"),
    ("box = types.SimpleNamespace(items=NEW)", "box.items"),
    ("box = {'items': NEW}", "box['items']"), ("box = [NEW]", "box[0]"),
    ("box = [NEW for _ in range(2)]", "box[1]"), ("box = 0, [NEW]", "box[1][0]"),
    ("row = enclosed()()", "row"), ("keeper.items = NEW", "keeper.items"),
    ("keeper.items = Own()", "keeper.items.items"), ("table['items'] = NEW", "table['items']"),
]
BETWEEN = ["pass", "draw()", "if coin(): draw()", "if coin(): SKIP", "for _ in range(2): draw()"]
FILLINGS = ["FILL", "fill(X)", "if coin():\n    FILL", "for _ in range(some()):\n    FILL",
            "same = X\nfill(same)", "(lambda: fill(X))()", "[fill(X) for _ in range(2)]",
            "try:\n    draw(); FILL\nexcept OSError:\n    pass"]

# Where that happens: what comes before the main loop, what's in it, and how to skip the rest.
PLACES = [
    ("", "BODY", "continue"), ("", "if coin():\n    BODY", "continue"),
    ("", "for _ in range(2):\n    BODY", "break"),
    ("", "try:\n    BODY\nexcept Exception:\n    pass", "continue"),
    ("def step():\n    BODY", "step()", "return"),
    ("class Scene:\n    def step(self):\n        BODY\nscene = Scene()", "scene.step()", "return"),
    ("def steps():\n    BODY\n    yield", "for _ in steps(): pass", "return"),
    ("def steps():\n    while True:\n        yield\n        BODY\nlater = steps()", "next(later)",
     "continue"),
    ("def hook():\n    BODY\nregister(hook)", "pass", "return"),
]


def programs(holder, place, rng):
    """Returns a program that makes the collection in each pass, and one that makes it once."""
    (making, reached), (before, step, skip) = holder, place
    new, fill = map(rng.choice, rng.choice(KINDS))
    filling = rng.choice(FILLINGS).replace("FILL", fill).replace("X", reached)
    using = f"{rng.choice(BETWEEN).replace('SKIP', skip)}\n{filling}"

    def program(once, body):
        return (SETUP.replace("FILL", fill.replace("X", "items")) + once + put(before, BODY=body)
                + "while more():\n    kept.append(0)\n" + indented(put(step, BODY=body))
                ).replace("NEW", new)

    shared = "global row, box\n" if before else ""
    return (program("", f"{rng.choice(['', shared])}{making}\n{using}"),
            program(f"{making}\n", shared + using))


def largest_besides_kept(source, rng):
    hooks, frames = [], iter(range(FRAMES, -1, -1))

    def more():
        for hook in hooks:
            hook()
        return next(frames)

    variables = run(source, more=more, register=hooks.append, draw=lambda: None,
                    coin=lambda: rng.random() < 0.5, some=lambda: rng.randrange(3),
                    new=itertools.count(1).__next__)
    found = [variables.get(name) for name in ["row", "box", "keeper", "table"]]
    for _ in range(5):
        found += [each for each in gc.get_referents(*found) if not callable(each)]
    return max(len(each) for each in found if hasattr(each, "__len__"))


rng = random.Random(0)
wrong = []
rounds = int(sys.argv[1]) if sys.argv[1:] else 1
for holder, place in [*itertools.product(HOLDERS, PLACES)] * rounds:
    passing, lasting = programs(holder, place, rng)
    assert largest_besides_kept(passing, rng) <= FEW < largest_besides_kept(lasting, rng), passing
    if projections(passing) != {"kept": FRAMES}:
        wrong.append(f"what's dropped in each pass is reported:\n{passing}")
    if len(projections(lasting)) < 2:
        wrong.append(f"what's made just once isn't reported:\n{lasting}")
assert not wrong, f"{len(wrong)} are wrong. For one, {wrong[0]}"
