"""Makes up small programs, really runs each one, and compares that with what $PROGRAM says."""
import itertools
import sys

from real_runs import FEW, FRAMES, indented, projections, run

SETUP = """\
import functools
class Box:
    def __init__(self, items=None): self.items = items
shelf = Box(); table = {}; d = {}; frame = 0
def push(items): items.append(0)
def drop(items):
    if not items: return
    items.pop()
def trimmed(items): return items[-5:] if len(items) > 5 else items
def note(items): items[new()] = 0
def call(function): function()
"""
PASS = "while more():\n    frame += 1\n"

# X stands for either collection. The scratch list and the fixed keys must never be reported.
FOR_LISTS = [
    "X.append(0)", "X.append(0)", "push(X)", "X += [0, 0]", "X = X + [0]", "X = [*X, 0]",
    "drop(X)", "if X: X.pop()", "X = X[1:]", "del X[:2]", "if len(X) > 5: X.pop(0)",
    "X.clear()", "X = []", "X = trimmed(X)", "del X[:-5]", "while len(X) > 5: X.pop()",
    "if len(X) < 5: X.append(0)", "if len(X) == 7: X.clear()", "X = [x for x in X if not coin()]",
    "other = X; other.append(0)", "other = X[:]; other.clear()", "other = X; drop(other)",
    "scratch = []; push(scratch); scratch += [0]", "d[frame % 4] = 0", "d['last'] = frame",
    "if coin(): continue",
]
FOR_DICTS = [
    "X[new()] = 0", "X[new()] = 0", "note(X)", "X.setdefault(new(), 0)", "X = {**X, new(): 0}",
    "X.update({new(): 0, new(): 0})", "X |= {new(): 0}", "key = new(); X[key] = 0; del X[key]",
    "if X: X.popitem()", "if len(X) > 5: del X[next(iter(X))]", "if X: X.pop(min(X))",
    "X.clear()", "X = {}", "while len(X) > 5: X.popitem()", "if len(X) < 5: X[new()] = 0",
    "X.pop(new(), None)", "X = {k: v for k, v in X.items() if not coin()}",
    "for key in list(X)[:3]: X[key] = 1", "other = X; other[new()] = 0",
    "other = X.copy(); other.clear()", "scratch = {}; note(scratch)", "d[frame % 4] = 0",
    "if coin(): continue",
]

WITH_SLICES = FOR_LISTS + ["X = X + [0] + X[-1:]", "X = X[1:] + X[:1]", "X = X[-3:] + [0]",
                           "for other in X[-2:]: X.append(other)"]

# Where collection N is kept: how it's put there, how it's reached, and what the report calls it.
VARIABLE = ("N = EMPTY", "N", "N")
HOMES = [
    VARIABLE,
    ("N = Box(EMPTY)", "N.items", "N.items"),
    ("N = Box(Box(EMPTY))", "N.items.items", "N.items.items"),
    ("class N: items = EMPTY", "N.items", "N.items"),
    ("shelf.N = EMPTY", "shelf.N", "shelf.N"),
    ("table['N'] = EMPTY", "table['N']", 'table["N"]'),
    ("N = [EMPTY]", "N[0]", "N[…]"),
    ("N = [Box(EMPTY)]", "N[0].items", "N[…].items"),
    ("N = 0, {'items': EMPTY}", "N[1]['items']", 'N[1]["items"]'),
]

# Ways to get function F run: what's done before the main loop, and what's done in it.
CALLBACKS = [
    ("", "call(F)"), ("", "call(lambda: F())"), ("", "list(map(F, [0, 0]))"),
    ("F_hooks = [F, F]", "for hook in F_hooks: hook()"), ("shelf.F = F", "shelf.F()"),
    ("outside.register(F)", "pass"), ("outside.register(functools.partial(F, 0))", "pass"),
    ("", "outside.submit(F)"), ("", "outside.after(0, F)"),
]
GENERATORS = [
    ("", "for _ in F(): pass"), ("", "list(F())"), ("", "for _ in enumerate(F()): continue"),
    ("", "for _ in F():\n    if coin(): break"), ("", "other = F()"), ("", "other = next(F(), 0)"),
    ("", "other = F()\nif coin(): list(other)"), ("", "other = next(iter(F()), 0)"),
    ("", "try:\n    for _ in F(): 1 / coin()\nexcept ZeroDivisionError: pass"),
    ("def F_again(): yield from F()", "list(F_again())"),
    ("def F_again(): yield from F()", "other = next(F_again(), 0)"),
    ("def F_again():\n    while True: list(F()); yield\nF_later = F_again()", "next(F_later)"),
    ("def F_again():\n    while frame >= 0: yield from F(); yield\nF_later = F_again()",
     "other = next(F_later)"),
]
HANDED_OVER = ["outside.submit(push, X)", "outside.after(0, push, X)", "outside.after(0, drop, X)",
               "outside.submit(X.append, 0)", "outside.submit(functools.partial(push, X))"]

# With one of these in a program, the count may be more than any real run comes to. A slice
# may be shorter than its limit.
GUESSES = ["coin", "other", "== 7", "setdefault", "[-1:]", "[:1]", "[:3]", "outside"]


class Outside:
    """Calls back between passes, if the coin says so."""
    def __init__(self, coin):
        self.coin, self.hooks, self.due = coin, [], []
        self.countdown = iter(range(FRAMES, -1, -1))

    def register(self, hook):
        self.hooks.append(hook)

    def submit(self, function, *arguments):
        self.due.append(lambda: function(*arguments))

    def after(self, _, *call):
        self.submit(*call)

    def more(self):
        calls, self.due = self.hooks + self.due, []
        for call in calls:
            if self.coin():
                call()
        return next(self.countdown)


class Maker:
    def __init__(self, rng, homes, statements, detours=()):
        self.rng, self.statements, self.detours = rng, statements, detours
        self.numbers = itertools.count()
        empty = "{}" if statements is FOR_DICTS else "[]"
        made, self.reached, self.names = zip(*(
            [part.replace("N", name).replace("EMPTY", empty) for part in home]
            for name, home in zip("ab", homes)))
        self.setup = SETUP + "".join(f"{line}\n" for line in made)

    def program(self):
        body = self.block(0)
        return self.setup + PASS + indented(body)

    def block(self, depth):
        rng, code = self.rng, ""
        for _ in range(rng.randint(1, 5 if depth == 0 else 2)):
            heads = rng.choice([["if coin():"], ["if coin():", "else:"], ["for _ in range(2):"]])
            if depth < 2 and rng.random() < 0.3:
                for head in heads:
                    code += f"{head}\n{indented(self.block(depth + 1))}"
            elif self.detours and depth < 2 and rng.random() < 0.4:
                code += self.detour() + "\n"
            else:
                code += self.statement() + "\n"
        return code

    def detour(self):
        """Puts some statements in a function, and returns what gets them run."""
        name, detours, self.detours = f"f{next(self.numbers)}", self.detours, ()
        body = self.block(1)
        if detours is GENERATORS:
            body += self.rng.choice(["yield\n", "_ = yield\n"]) + self.block(1)
        body = body.replace("continue", "return")
        self.detours = detours
        before, during = (code.replace("F", name) for code in self.rng.choice(detours))
        self.setup += f"def {name}(*_):\n    global a, b\n{indented(body)}{before}\n"
        return during

    def statement(self):
        (a, b), rng = self.reached, self.rng
        return rng.choice(self.statements).replace("X", rng.choice([a, a, b]))


def check(maker):
    source = maker.program()
    projected = projections(source)
    assert set(projected) <= set(maker.names), (source, projected)
    coins = [lambda: False, lambda: True, lambda: maker.rng.random() < 0.5]
    runs = [run(source, coin=each.coin, outside=each, more=each.more,
                new=itertools.count().__next__) for each in map(Outside, coins)]
    for name, reached in zip(maker.names, maker.reached):
        largest = max(len(eval(reached, variables)) for variables in runs)
        count = projected.get(name, 0)

        # None ends up larger than projected, beyond the few items that a bounded one holds.
        assert largest <= count + FEW, (source, name, largest, count)

        # With no guessing to do, a projection is right.
        if not any(guess in source for guess in GUESSES):
            assert count <= largest + FEW, (source, name, largest, count)


def seeds():
    return range(int(sys.argv[1]) if sys.argv[1:] else 250)
