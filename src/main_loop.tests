// Finding the main loop.
import ./helpers { growing }

test "a main loop comes in many forms" {
  head = each(
    "while True:",
    "while running:",
    "while camera.isOpened():",
    "while time.time() < closing:",
    "for frame in itertools.count():",
    "for frame in frames():",
  )

  generator = "def frames():\n  while True: yield read()"
  expect growing("import itertools, time\n{generator}\na = []\n{head}\n  a.append(1)") == "a 864"
}

test "a `for` is a main loop if it waits in each round" {
  expect growing("a = []\nfor frame in camera.frames():\n  a.append(1); clock.tick(30)") == "a 864"
  expect growing("a = []\nfor line in open('words'): a.append(line)") == "no main loop"
}

test "loops that load or tidy up aren't main loops" {
  expect growing("""
    words = []; samples = []; saved = []; trail = []; running = True
    while True:
        line = file.readline()
        if not line: break
        words.append(line)
    while time() - start < 5:
        samples.append(read()); sleep(0.1)
    while running:
        trail.append(1); clock.tick(30)
        if closed(): running = False
    while pending(): saved.append(1)
    """)
    == "trail 864"
}

test "a loop that waits to connect doesn't hide the main loop" {
  expect growing("a = []\nwhile not connected(): sleep(1)\nwhile camera.isOpened(): a.append(1)")
    == "a 864"
}

test "a loop that only reruns the real one doesn't hide it" {
  expect growing("""
    def main():
        trail = []
        while not done():
            trail.append(1); clock.tick(30)
    while True:
        try: main()
        except Exception: sleep(5)
    """)
    == "trail 864"
}

test "an inner loop that ends is part of one pass" {
  expect growing("""
    def drain():
        batch = []
        try:
            while True: batch.append(queue.get_nowait())
        except Empty: return batch
    while True:
        drain()
        recording = []
        while someone_is_there():
            recording.append(1); sleep(0.1)
    """)
    == ""
}

test "one loop's reset doesn't cancel another's additions" {
  expect growing("a = []\nif demo():\n  while True: a.clear()\nelse:\n  while True: a.append(1)")
    == "a <=864"
}

// `scene` has this main loop, and is started again whenever it ends.
fn rerun(setup: Str, body: Str) -> Text {
  growing("""
    kept = []
    def scene():
        {setup}
        while running():
            clock.tick(30)
            {body.replace("\n", "\n        ")}
    while True:
        try: scene()
        except Exception: pass
    """)
}

test "a way out of a loop that's started again skips a removal" {
  leave = each("draw()", "if done(): return", "if done(): break", "if done(): raise OSError")
  expect rerun("pass", "kept.append(1)\n{leave}\nkept.pop()") == "kept <=864"
  expect rerun("own = []", "own.append(1)\n{leave}\nown.pop()") == ""
}

expect rerun("pass", "if done(): kept.append(1); return") == "kept <=864"

test "what a main loop counts or reads is a new key in each pass" {
  head = each(
    "n in range(10 ** 9)",
    "n, frame in enumerate(camera)",
    "_, n in enumerate(camera)",
    "frame, n in zip(camera, itertools.count())",
  )
  expect growing("import itertools\na = \{}\nfor {head}:\n  a[n] = 1; clock.tick(30)") == "a 864"
}
