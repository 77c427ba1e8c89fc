#!/usr/bin/env python3
"""Gives $PROGRAM a program of 4,800 lines, with 800 collections, of which all but one level off."""
import collections

import grows

COUNT = 200
lines = ["import random, time"]
for n in range(COUNT):
    lines += f"""\
class Spark{n}:
    def __init__(self):
        self.life, self.trail = random.randint(10, 40), []
    def update(self):
        self.life -= 1
        self.trail.append(read())
class Layer{n}:
    def __init__(self):
        self.sparks, self.recent, self.batch, self.frame = [], [], [], 0
    def update(self):
        self.frame += 1
        self.sparks.append(Spark{n}())
        for spark in self.sparks:
            spark.update()
        self.sparks = [spark for spark in self.sparks if spark.life > 0]
        now = time.time()
        self.recent.append(now)
        while self.recent and now - self.recent[0] > 2:
            self.recent.pop(0)
        self.batch.append(read())
        if self.frame % 50 == 0{" and read()" if n == 7 else ""}:
            self.batch.clear()
layer{n} = Layer{n}()
""".splitlines()
lines += ["while True:"] + [f"    layer{n}.update()" for n in range(COUNT)]

source = "\n".join(lines)
rates = "--fps 30 --visitors 0 --opens 2027-05-08".split()
said = grows.attempt(source, *rates, "--closes", "2027-05-08")
ranked = grows.names(said.ranked)
assert (said.exit_code, ranked) == (1, ["layer7.batch"]), (said.stderr, said.stdout[:2000])
levels = collections.Counter(
    (each.name.partition(".")[2], each.hedge, each.count) for each in said.levels)
assert levels == {
    ("sparks[…].trail", "up to", 1600): COUNT,
    ("recent", "up to", 61): COUNT,
    ("batch", "up to", 50): COUNT - 1,
    ("sparks", "up to", 40): COUNT,
}, levels

# A nightly restart levels off the last one too, and leaves the others as they are.
again = grows.attempt(source, *rates, "--closes", "2027-05-09", "--restart", "1")
assert again.exit_code == 0 and again.levels[1:] == said.levels, (again.stderr, again.stdout[:2000])
highest = again.levels[0]
assert (highest.name, highest.hedge, highest.count) == ("layer7.batch", "up to", 2_592_000), highest
assert highest.text.endswith(" items, by the restart"), highest
