#!/usr/bin/env python3
"""Gives $PROGRAM a program of 4,800 lines, with 800 collections, of which all but one level off."""
import collections
import os
import re
import subprocess

COUNT = 200
lines = ["import random, time"]
for n in range(COUNT):
    lines += f"""\
class Spark{n}:
    def __init__(self):
        self.life, self.trail = random.randint(10, 40), []
    def update(self):
        self.life -= 1
        self.trail.append(read())
class Layer{n}:
    def __init__(self):
        self.sparks, self.recent, self.batch, self.frame = [], [], [], 0
    def update(self):
        self.frame += 1
        self.sparks.append(Spark{n}())
        for spark in self.sparks:
            spark.update()
        self.sparks = [spark for spark in self.sparks if spark.life > 0]
        now = time.time()
        self.recent.append(now)
        while self.recent and now - self.recent[0] > 2:
            self.recent.pop(0)
        self.batch.append(read())
        if self.frame % 50 == 0{" and read()" if n == 7 else ""}:
            self.batch.clear()
layer{n} = Layer{n}()
""".splitlines()
lines += ["while True:"] + [f"    layer{n}.update()" for n in range(COUNT)]

with open("piece.py", "w") as file:
    file.write("\n".join(lines))
rates = "--fps 30 --visitors 0 --opens 2027-05-08 --closes 2027-05-08".split()
run = subprocess.run([os.environ["PROGRAM"], "piece.py", *rates], capture_output=True, text=True)
ranked = [line.split()[1] for line in run.stdout.splitlines() if line[:1].isdigit()]
assert (run.returncode, ranked) == (1, ["layer7.batch"]), (run.stderr, run.stdout[:2000])
levels = collections.Counter(re.findall(r"Levels off: layer\d+\.(\S+) .* at up to (\S+)", run.stdout))
assert levels == {
    ("sparks[…].trail", "1,600"): COUNT,
    ("recent", "61"): COUNT,
    ("batch", "50"): COUNT - 1,
    ("sparks", "40"): COUNT,
}, levels

# A nightly restart levels off the last one too, and leaves the others as they are.
again = subprocess.run([os.environ["PROGRAM"], "piece.py", *rates[:-1], "2027-05-09", "--restart", "1"],
                       capture_output=True, text=True)
before, (first, *after) = (re.findall(r"Levels off: .*", each.stdout) for each in (run, again))
assert again.returncode == 0 and after == before, (again.stderr, again.stdout[:2000])
assert re.fullmatch(r"Levels off: layer7.batch .* up to 2,592,000 items, by the restart", first), first
