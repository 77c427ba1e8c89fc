#!/usr/bin/env python3
"""Gives $PROGRAM a program of 11,000 lines, with long chains of calls and of early returns."""
import grows

COUNT = 500
lines = []
for n in range(COUNT):
    lines += f"""\
class Layer{n}:
    def __init__(self):
        self.points, self.counts, self.age = [], {{}}, 0
    def update(self):
        self.age += 1
        self.counts[self.age % 8] = read()
        self.points.append([x * 2 for x in read()])
        if len(self.points) > 100 and {n != 7}:
            self.points = self.points[-50:]
    def draw(self):
        try:
            for point in self.points:
                screen.plot(point)
        except OSError:
            print("lost a frame")
layer{n} = Layer{n}()
def step{n}():
    layer{n}.update()
    layer{n}.draw()
    {f"step{n + 1}()" if n + 1 < COUNT else "last()"}
""".splitlines()
lines += ["log = []", "def last():"]
lines += [f"    if read() == {n}: return" for n in range(1000)]
lines += ["    log.append(1); log.append(2)", "while True: step0()"]

rates = "--fps 1 --visitors 0 --opens 2027-05-08 --closes 2027-05-08".split()
said = grows.attempt("\n".join(lines), *rates)
ranked = grows.names(said.ranked)
assert (said.exit_code, ranked) == (1, ["log", "layer7.points"]), (said.stderr, said.stdout[:2000])
