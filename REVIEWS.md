# Reviews

## 2027-01-08, at 3a424a4
I ran the built command on about 200 small programs: aliases and imports, lists rebuilt from
themselves, size checks, near misses of schedules, windows and lifetimes, and many ways of saving and
loading under `--restart`. I also tried odd values of `--restart`, the largest season and rates, a
file that's cut short, linked or given twice, other line endings and encodings, and 86 of Python's own
modules with `--restart 1`. Nothing panicked. Two modules ran past my limit of 40 s, turtle.py and
modulefinder.py, which README.md already calls slow.

Each input below is piece.py, run with `--fps 30 --visitors 500 --opens 2027-05-08 --closes 2027-11-21`.
The real sizes come from running it in Python with a stand-in for the sensor.

### Bugs, worst first
The first five all print "No collection appears to grow without bound." and exit with 0.

**1. Trimming by assignment hides a list that's still added to under another name.**

    import sensor
    class Recorder:
        def __init__(self, log): self.log = log
    trail = []
    recorder = Recorder(trail)
    while True:
        recorder.log.append(sensor.read())
        trail = trail[-100:]

- Right: ranked at about 513,216,000 items, exit 1. The slice makes a new list, and the recorder keeps
  the old one, which really has 1,000 items after 1,000 passes. Rules 5 and 8 of NOTES.md.
- It said: `Bounded: trail`.
- Likewise with the slice behind `if len(trail) > 100`; with `b = a` or `add = a.append` before the
  loop; with a thread that's given the list in `args`; and with `from state import trail, trim`, where
  `trim` assigns state.py's global. So too when the stale name is the one that's trimmed: `b = a`,
  and then `a = a + [1]` and `if len(b) > 100: b.pop(0)` in each pass.

**2. A list that's reordered, and loses nothing, is taken to be reset.**

    import sensor
    names = ["a"]
    while True:
        if sensor.new_visitor(): names.append(sensor.read())
        first, *rest = names
        names = rest + [first]

- Right: ranked at 99,001 items, exit 1 (rule 5), as it is with `names = names[1:] + [names[0]]`. It
  really has 1,001 after 1,000 visitors. No unread code is involved.
- It said: `Bounded: names`.
- Likewise with `half = len(names) // 2` and `names = names[half:] + names[:half]`, and with
  `names = names[::2] + names[1::2]`. NOTES.md says that a slice is no reset if the rest is kept too.

**3. A list that doubles isn't in the report at all.**

    import sensor
    cells = [0]
    while True:
        if sensor.new_visitor():
            cells = cells + [c + 1 for c in cells]

- Right: ranked, exit 1 (rules 5 and 13), as it is with `cells += [c + 1 for c in cells]`. It really
  has 1,048,576 items after 20 visitors.
- It said: the all-clear, with no line for `cells`, with or without `--restart 1`.
- Likewise with `a = a + a`, `a = a * 2`, `a = [*a, *a]`, `a = a + a[::-1]` and
  `a = a + [p for p in a if p.splits()]` (which is "Bounded" if another line seeds it when it's empty).
- Two related answers are wrong too. `cells *= 2` for each visitor, with `--restart 1`, "levels off" at
  "perhaps more than 501 items" and exits with 0, though what's added to from itself has to stay ranked.
  And `turns = turns + [1] + [-t for t in reversed(turns)]`, which doubles too, is ranked at "about
  99,001 items".

**4. With `--restart 1`, an object's list that's saved and loaded again by `json` or `pickle` levels off.**

    import json, os, sensor
    class State:
        def __init__(self): self.names = []
    state = State()
    if os.path.exists("state.json"):
        state.__dict__.update(json.load(open("state.json")))
    while True:
        if sensor.new_visitor():
            state.names.append(sensor.read())
            with open("state.json", "w") as f: json.dump(state.__dict__, f)

- Right: ranked at 99,000 items, exit 1, by "A regular restart" in README.md and rules 11 and 12. Three
  real runs of 500 visitors end with 500, 1,000 and 1,500 items.
- It said: `Levels off: state.names (list, piece.py:3) at up to 500 items, by the restart`. That's "up
  to", so README.md's advice to check a "perhaps more than" doesn't catch it.
- Likewise with `pickle` and `self.__dict__`, and with `setattr` and `json.dump(vars(state), f)`.
- It levels off at "perhaps more than 500" with a dataclass that's loaded by `State(**json.load(f))`
  and saved by `json.dump(asdict(state), f)`; with `state.names = json.load(f)["names"]` and
  `json.dump(state.__dict__, f)`; and with a plain `json` list that's loaded in the first pass.

**5. A loop that waits for a device is taken for the main loop, and the real one is ignored.**

    import time, camera
    frames = []
    while not camera.ready():
        time.sleep(1)
    for frame in camera.frames():
        frames.append(frame)

- Right: `frames` ranked, as it is with `--loop 5`, or else exit 2, as it is without lines 3 and 4.
  Rule 6: all isn't said to be well when the main loop wasn't found.
- It said: `Main loop: piece.py:3`, and the all-clear. Likewise with `for line in port:` on a serial port.
- This follows NOTES.md's rule for choosing the loop, and README.md says to check the first line. But
  the exit code gives no warning.

**6. Loaded lists inside a list get an "up to" ceiling that leaves out what they start with.**

    import json
    rooms = [json.load(open(f)) for f in ("a", "b", "c")]
    frame = 0
    while True:
        frame += 1
        rooms[frame % 3].append(1)
        if frame % 60 == 0:
            for r in rooms: r.clear()

- Right: "perhaps more than 60 items", since the starting size isn't known (README.md, and rule 12).
  With 1,000 items in each file, they really hold 3,059 after 59 passes.
- It said: `Levels off: rooms[…] (loaded, piece.py:2) at up to 60 items, by piece.py:8`. With
  `--restart 1` it says "perhaps more than 60", so the restart seems to make things worse.

### Known gaps, for the owner to decide
README.md or NOTES.md names most of these. I tried each, and it could hurt an installer.

With `--restart 1`, exit 0 for a list that keeps growing:
- A list that's loaded at the start, and saved a line at a time, by `numpy.save` or from `atexit`,
  levels off at "perhaps more than 500 items". So does one from `os.listdir("photos")`.

Exit 0, and "Bounded" or no line at all, for something that grows in every frame:
- A value that can't be traced is a reset. That takes in everyday code, such as
  `xs = (np.array(xs) * 0.9).tolist()` and `xs, ys = map(list, zip(*sorted(zip(xs, ys))))`, as well as
  `a = sum([a, [x]], [])`. Yet `a = sensor.smooth(a)` is ranked.
- `kept = list(a)`, `a.clear()`, and then `while kept: a.append(kept.pop())`.
- A size check that always fails under `except Exception`, as `len(a) > "100"` does.
- A size check that the season can't reach, as `len(a) > 10**12`. No page names this one.
- Keys such as `sensor.level() % 1`, `time.time_ns() & 0xFFFFFFFFFF` or a tuple of random numbers, and
  a `popitem` that keeps taking a fixed key.
- `lru_cache(maxsize=None)`, a string that's added to, and a chain such as `a = [x, a]`.

Counts that are too low, though worded "about" or "up to":
- `a[(today, zone)]`, with one of 100 zones read in each pass, is "about 198 items". It may be 19,800.
- `if sensor.face_present(): a.append(1)`, with an hourly reset, is "up to 500 items". One visitor who
  stays for a minute adds 1,800.
- `if n % 100 == 0` is "about" 1 frame in 100, even if `n` stays at 0 and it holds in every frame.
