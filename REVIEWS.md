# Reviews
Bugs 1, 4, 7, 8 and 10 have since been mended, and so has the first point of 17. These parts remain:
- of 7, an inner `for` that neither sleeps nor draws, and a fade-out that follows the real loop;
- of 10, the counts and ceilings of threads that are started by one line.

## 2027-01-08, at 3a424a4
I ran the built command on about 200 small programs: aliases and imports, lists rebuilt from
themselves, size checks, near misses of schedules, windows and lifetimes, and many ways of saving and
loading under `--restart`. I also tried odd values of `--restart`, the largest season and rates, a
file that's cut short, linked or given twice, other line endings and encodings, and 86 of Python's own
modules with `--restart 1`. Nothing panicked. Two modules ran past my limit of 40 s, turtle.py and
modulefinder.py, which README.md already calls slow.

Each input below is piece.py, run with `--fps 30 --visitors 500 --opens 2027-05-08 --closes 2027-11-21`.
The real sizes come from running it in Python with a stand-in for the sensor.

### Bugs, worst first
The first five all print "No collection appears to grow without bound." and exit with 0.

**1. Trimming by assignment hides a list that's still added to under another name.**

    import sensor
    class Recorder:
        def __init__(self, log): self.log = log
    trail = []
    recorder = Recorder(trail)
    while True:
        recorder.log.append(sensor.read())
        trail = trail[-100:]

- Right: ranked at about 513,216,000 items, exit 1. The slice makes a new list, and the recorder keeps
  the old one, which really has 1,000 items after 1,000 passes. Rules 5 and 8 of NOTES.md.
- It said: `Bounded: trail`.
- Likewise with the slice behind `if len(trail) > 100`; with `b = a` or `add = a.append` before the
  loop; with a thread that's given the list in `args`; and with `from state import trail, trim`, where
  `trim` assigns state.py's global. So too when the stale name is the one that's trimmed: `b = a`,
  and then `a = a + [1]` and `if len(b) > 100: b.pop(0)` in each pass.

**2. A list that's reordered, and loses nothing, is taken to be reset.**

    import sensor
    names = ["a"]
    while True:
        if sensor.new_visitor(): names.append(sensor.read())
        first, *rest = names
        names = rest + [first]

- Right: ranked at 99,001 items, exit 1 (rule 5), as it is with `names = names[1:] + [names[0]]`. It
  really has 1,001 after 1,000 visitors. No unread code is involved.
- It said: `Bounded: names`.
- Likewise with `half = len(names) // 2` and `names = names[half:] + names[:half]`, and with
  `names = names[::2] + names[1::2]`. NOTES.md says that a slice is no reset if the rest is kept too.

**3. A list that doubles isn't in the report at all.**

    import sensor
    cells = [0]
    while True:
        if sensor.new_visitor():
            cells = cells + [c + 1 for c in cells]

- Right: ranked, exit 1 (rules 5 and 13), as it is with `cells += [c + 1 for c in cells]`. It really
  has 1,048,576 items after 20 visitors.
- It said: the all-clear, with no line for `cells`, with or without `--restart 1`.
- Likewise with `a = a + a`, `a = a * 2`, `a = [*a, *a]`, `a = a + a[::-1]` and
  `a = a + [p for p in a if p.splits()]` (which is "Bounded" if another line seeds it when it's empty).
- Two related answers are wrong too. `cells *= 2` for each visitor, with `--restart 1`, "levels off" at
  "perhaps more than 501 items" and exits with 0, though what's added to from itself has to stay ranked.
  And `turns = turns + [1] + [-t for t in reversed(turns)]`, which doubles too, is ranked at "about
  99,001 items".

**4. With `--restart 1`, an object's list that's saved and loaded again by `json` or `pickle` levels off.**

    import json, os, sensor
    class State:
        def __init__(self): self.names = []
    state = State()
    if os.path.exists("state.json"):
        state.__dict__.update(json.load(open("state.json")))
    while True:
        if sensor.new_visitor():
            state.names.append(sensor.read())
            with open("state.json", "w") as f: json.dump(state.__dict__, f)

- Right: ranked at 99,000 items, exit 1, by "A regular restart" in README.md and rules 11 and 12. Three
  real runs of 500 visitors end with 500, 1,000 and 1,500 items.
- It said: `Levels off: state.names (list, piece.py:3) at up to 500 items, by the restart`. That's "up
  to", so README.md's advice to check a "perhaps more than" doesn't catch it.
- Likewise with `pickle` and `self.__dict__`, and with `setattr` and `json.dump(vars(state), f)`.
- It levels off at "perhaps more than 500" with a dataclass that's loaded by `State(**json.load(f))`
  and saved by `json.dump(asdict(state), f)`; with `state.names = json.load(f)["names"]` and
  `json.dump(state.__dict__, f)`; and with a plain `json` list that's loaded in the first pass.

**5. A loop that waits for a device is taken for the main loop, and the real one is ignored.**

    import time, camera
    frames = []
    while not camera.ready():
        time.sleep(1)
    for frame in camera.frames():
        frames.append(frame)

- Right: `frames` ranked, as it is with `--loop 5`, or else exit 2, as it is without lines 3 and 4.
  Rule 6: all isn't said to be well when the main loop wasn't found.
- It said: `Main loop: piece.py:3`, and the all-clear. Likewise with `for line in port:` on a serial port.
- This follows NOTES.md's rule for choosing the loop, and README.md says to check the first line. But
  the exit code gives no warning.

**6. Loaded lists inside a list get an "up to" ceiling that leaves out what they start with.**

    import json
    rooms = [json.load(open(f)) for f in ("a", "b", "c")]
    frame = 0
    while True:
        frame += 1
        rooms[frame % 3].append(1)
        if frame % 60 == 0:
            for r in rooms: r.clear()

- Right: "perhaps more than 60 items", since the starting size isn't known (README.md, and rule 12).
  With 1,000 items in each file, they really hold 3,059 after 59 passes.
- It said: `Levels off: rooms[…] (loaded, piece.py:2) at up to 60 items, by piece.py:8`. With
  `--restart 1` it says "perhaps more than 60", so the restart seems to make things worse.

### Known gaps, for the owner to decide
README.md or NOTES.md names most of these. I tried each, and it could hurt an installer.

With `--restart 1`, exit 0 for a list that keeps growing:
- A list that's loaded at the start, and saved a line at a time, by `numpy.save` or from `atexit`,
  levels off at "perhaps more than 500 items". So does one from `os.listdir("photos")`.

Exit 0, and "Bounded" or no line at all, for something that grows in every frame:
- A value that can't be traced is a reset. That takes in everyday code, such as
  `xs = (np.array(xs) * 0.9).tolist()` and `xs, ys = map(list, zip(*sorted(zip(xs, ys))))`, as well as
  `a = sum([a, [x]], [])`. Yet `a = sensor.smooth(a)` is ranked.
- `kept = list(a)`, `a.clear()`, and then `while kept: a.append(kept.pop())`.
- A size check that always fails under `except Exception`, as `len(a) > "100"` does.
- A size check that the season can't reach, as `len(a) > 10**12`. No page names this one.
- Keys such as `sensor.level() % 1`, `time.time_ns() & 0xFFFFFFFFFF` or a tuple of random numbers, and
  a `popitem` that keeps taking a fixed key.
- `lru_cache(maxsize=None)`, a string that's added to, and a chain such as `a = [x, a]`.

Counts that are too low, though worded "about" or "up to":
- `a[(today, zone)]`, with one of 100 zones read in each pass, is "about 198 items". It may be 19,800.
- `if sensor.face_present(): a.append(1)`, with an hourly reset, is "up to 500 items". One visitor who
  stays for a minute adds 1,800.
- `if n % 100 == 0` is "about" 1 frame in 100, even if `n` stays at 0 and it holds in every frame.

## 2027-01-08, at 932a569
I looked where the review above didn't, with about 370 small programs: loops that start the real one
again, threads, timers and callbacks, packages with several files, state that's rebuilt in each pass,
class features, star imports, kinds of key, rates, and long tables of constants. Nothing panicked.

The options are as above, and the bugs are numbered on from there. The real sizes come from running
the input in Python with stand-ins for its imports.

### Bugs, worst first
Bugs 7 to 16 all print "No collection appears to grow without bound." and exit with 0.

**7. A loop that starts the real one again after a failure hides the real one's lists.**

    import port, time
    def run():
        lines = []
        while True:
            lines.append(port.readline())
    while True:
        try: run()
        except Exception: time.sleep(5)

- Right: `lines` ranked at 513,216,000 items, exit 1 (rules 5 and 6), as it is with `--loop 4` or with
  a plain `run()`. Line 6 goes round only if the port fails, and `lines` really has 1,000 after 1,000 reads.
- It said: `Main loop: piece.py:6`, with no line for `lines`.
- Likewise with `for frame in camera.frames():` in `run`, even if it sleeps in each round; with
  `while True: run()` around a loop that draws and has `if not ok: break`; and with `while running:`
  or `while cap.isOpened():` written directly inside the outer loop, even if it draws in each round.
- The wrong loop is also taken when `while datetime.date.today() <= datetime.date(2027, 11, 21):`,
  which sleeps in each round, is followed by a fade-out such as `while level > 0: level -= 5`.
  NOTES.md says that a loop of unknown length that sleeps is a main loop.

**8. A list that a framework passes to its callback isn't in the report at all.**

    import matplotlib.pyplot as plt, sensor
    from matplotlib.animation import FuncAnimation
    ys = []
    def animate(i, ys):
        ys.append(sensor.read())
    anim = FuncAnimation(plt.figure(), animate, fargs=(ys,), interval=33)
    plt.show()

- Right: `ys` ranked at 513,216,000 items, exit 1 (rule 5), as it is when `animate` uses the global.
  It really has 1,000 after 1,000 frames. The addition is in code that's read.
- It said: `Main loop: piece.py:6`, with no line for `ys` and no "Not checked".
- Likewise with `pyglet.clock.schedule_interval(update, 1/30, a)`, `schedule.every(1).seconds.do(job, a)`
  and `cv2.setMouseCallback("w", mouse, a)`.

**9. A list in a dictionary or an object that's rebuilt in each pass is taken to be reset.**

    import sensor
    state = {"trail": []}
    while True:
        state = {"trail": state["trail"] + [sensor.read()]}

- Right: ranked at 513,216,000 items, exit 1 (rule 5), as it is with `{**state, "trail": …}`. It really
  has 1,000 after 1,000 passes.
- It said: `Bounded: state["trail"]`.
- Likewise with `state = State(state.trail + [x])`, for a plain class or a dataclass. With
  `s = dataclasses.replace(s, trail=s.trail + [x])` there's no line for it.

**10. A slow removal cancels a faster addition in another timer or thread.**

    import pyglet
    jobs = []
    def update(dt): jobs.append(dt)
    def work(dt):
        if jobs: jobs.pop(0)
    pyglet.clock.schedule_interval(update, 1 / 30)
    pyglet.clock.schedule_interval(work, 0.5)
    pyglet.app.run()

- Right: ranked, exit 1 (rule 3), as it is with 1 in place of 0.5. It gains 30 a second and loses 2,
  and really has 932 after 1,000 frames.
- It said: `Bounded: jobs`. Likewise with tkinter's `after(33, …)` and `after(500, …)`.
- Likewise when a thread does `q.put(x)` and `time.sleep(0.01)`, and the main loop takes one in each
  frame: the queue really had 682 after 10 s. So too with four threads that are started by one `for`,
  each adding 30 a second, against one `pop` in each frame.
- Such threads, and tasks from `asyncio.gather(*[…])`, are counted as one. Four that each add one a
  second are "about 17,107,200 items", where 68,428,800 is right.
- Ceilings are too low as well (rule 12). With `--restart 1`, a thread that adds 100 a second is "up to
  2,592,000 items", where a day has 8,640,000.

**11. A thread that stops, or never starts, still bounds the list that it would have emptied.**

    import threading, time, sensor
    readings = []
    def upload():
        while True:
            time.sleep(60)
            try: sensor.upload(readings)
            except OSError: break
            readings.clear()
    threading.Thread(target=upload).start()
    while True: readings.append(sensor.read())

- Right: ranked, exit 1 (rule 3), as it is with `continue` for `break`. One failure ends the thread and
  not the program, and then the list really has 1,000 after 1,000 passes.
- It said: `Bounded: readings`.
- Likewise with no handler at all, with `while sensor.online():` as the thread's loop, with a thread
  that's started only `if "--upload" in sys.argv`, and with one that's never started. So too with a
  timer that sets itself again only sometimes, as in `if sensor.online(): root.after(5000, clean)`.

**12. Two files of the same name, in different folders, are taken for one.**

    # piece.py
    import audio.engine, video.engine
    while True:
        video.engine.step()
        audio.engine.step()
    # audio/engine.py
    from .state import log
    def step(): log.clear()
    # video/engine.py
    from .state import log
    def step(): log.append(1)
    # audio/state.py and video/state.py
    log = []

- Right, with all five files given: video's `log` ranked at 513,216,000 items, exit 1 (rules 5 and 8).
  It really has 1,000 after 1,000 passes.
- It said: `Bounded: log`, whichever folder is named first. Likewise with `from . import state`.
- `import utils` reads lib/utils.py if that's named before utils.py, so the order of the files changes
  the exit code. And giving art/queue.py hides a leak in a standard `queue.Queue()`.

**13. An attribute in capitals is a fixed set of keys, even on something that's just been read.**

    import tracker
    seen = {}
    while True:
        for t in tracker.tracks(): seen[t.ID] = t

- Right: ranked, exit 1 (rule 5), as it is with `t.id`. It really gains an item for each new track.
- It said: `Bounded: seen`. Likewise with `tag.UID`, `(p.X, p.Y)`, and a name with no Latin letters.

**14. A list or a dictionary that's reached by some everyday features of classes isn't in the report.**

    class Particle:
        everyone = []
        def __init__(self): self.__class__.everyone.append(self)
    while True: Particle()

- Right: ranked at 513,216,000 items, exit 1 (rule 5), as it is with `Particle.everyone`. This and each
  form below really has 1,000 after 1,000 passes.
- It said: nothing of `everyone`, and no "Not checked".
- Likewise with `type(self).everyone`; with a dictionary that a dataclass inherits, as
  `seen: dict = field(default_factory=dict)` in its base; with a dictionary in a `namedtuple`; and with
  the list of a singleton that's made in `__new__`. A base's `self.__h` is "Bounded" if a subclass
  resets its own `self.__h`, which is another list.

**15. Standard collections and additions are missed after a star import.**

    from collections import *
    import time
    counts = defaultdict(int)
    while True: counts[time.time()] += 1

- Right: ranked at 513,216,000 items, exit 1 (rule 5), as a `deque` from the same import is.
- It said: nothing of `counts`. Likewise with `Queue` from `queue` and `heappush` from `heapq`.
- With plain imports, `bisect.insort_left(a, x)` and `insort_right` are missed too.

**16. `int` rounds to the nearest, so a removal counts for more than it takes.**

    import sensor
    FPS = 30
    RATE = 80
    a = []
    while True:
        for i in range(3): a.append(sensor.read())
        del a[:int(RATE / FPS)]

- Right: ranked at 513,216,000 items, exit 1 (rule 5). Each pass adds 3 and takes out 2.
- It said: `Bounded: a`. Likewise with one addition and `del a[:int(20 / 30)]`, which takes out nothing.
- Other removals are overcounted too. `del a[0:4:2]` bounds ten additions in each pass, and a `pop`
  under `zip(range(3), range(2))` bounds three.

**17. Some counts that are worded "about" are far too low.** These all exit with 1.
- `FuncAnimation(fig, step, 200, interval=33)`, where 200 is the number of frames and `step` appends,
  is "about 85,536 items". It should be 513,216,000, as it is with `frames=200`. Likewise with
  `schedule_interval(update, 1/30, 200)`, where 200 is an argument for `update`.
- With `n += 2` in each pass, an addition under `n % 60 == 0` is "about 8,553,600", which is half.
- With `r = random.random()`, one under both `r < 0.01` and `r < 0.02` is "about 102,643", not 5,132,160.

**18. Some fixed sets of keys are ranked,** against SPEC.md and rule 2.

    import itertools
    d = {}
    while True:
        for x, y in itertools.product(range(8), range(8)): d[x, y] = 1

- Right: bounded, exit 0, as it is with two nested loops. It really has 64 items.
- It said: "perhaps more than 513,216,000 items", exit 1. Likewise with keys from `random.sample(K, 2)`
  or `random.choices(K, weights=…)[0]`, where `K` is a constant list of three.

**19. A long table of constants takes minutes.**
- Input: `PATH = [(0, 0), (1, 0), …]`, with 50,000 pairs `(i % 640, i // 640)` written out (735 KB), and
  a main loop of `for x, y in PATH: plotter.move(x, y)`.
- Right: an answer in seconds. Python compiles it in one.
- It took 397 s. With 5,000, 10,000 and 20,000 pairs it took 4, 13 and 48 s. The four runs began together.

**20. A list is ranked twice,** as both 1 and 2, if it's made in a `@click.command()` function that has
the main loop and is then called as `main()`. There's one list, so it should have one place (rule 13).

### Known gaps, for the owner to decide
README.md or NOTES.md names most of these, and the review above doesn't. I tried each.

Exit 0, and "Bounded" or no line at all, for something that grows:
- A loop whose names have a visitor word is one item for each visitor. So
  `for point in camera.face_landmarks(): points.append(point)`, with `if len(points) > 1000: points.pop(0)`,
  is "Bounded". With 468 points in each frame it really has 467,470 after 1,000 passes.
- A thread that empties a list in every round bounds it, even if a round waits for `input()` or sleeps
  for a year.
- An audio callback is taken to run once in a frame, so one `q.get()` in each frame bounds its queue.
- `seen = seen.union([x])` is a value that can't be traced, though `seen = seen | {x}` is ranked.
- Anything's `.key` is a fixed set, as in `seen[message.key]`. So is `n % 2**32`.
- A dictionary from another package, such as `ujson.load(f)`, `SortedDict()` or `Manager().dict()`,
  and a `bytearray` that's added to by `+=`.
- A list that's added to in a sprite's `update`, by way of `group.update()`, or in Qt's `paintEvent`.
  These get "Not checked", unless they add by `+=`.

Counts that are too low, though worded "about":
- A setting with a visitor word, such as `if args.motion_trails:`, makes what's added in every frame
  "about 99,000 items".
