// Programs whose code is run by threads, frameworks and callbacks.
import ./helpers { growing, looping }

const imports = "import asyncio, threading, time\na = []\n"

test "a thread's loop goes at its own pace" {
  poller = imports + """
    def poll(into):
        while True: into.append(1); time.sleep(3600)
    threading.Thread(target=poll, args=(a,)).start()
    """
  expect looping(poller, "draw()") == "into 24"
  expect looping(poller, "if a: a.pop()") == ""
}

test "a thread that keeps up with a list bounds it, and so does a slow one that drains it" {
  worker = imports
    + "class Worker(threading.Thread):\n  def run(self):\n    while True:\n      WORK\nWorker().start()"
  expect looping(worker.replace("WORK", "a.pop()"), "a.append(1)") == ""
  expect looping(worker.replace("WORK", "a.pop()"), "a.append(1); a.append(2)") == "a 1728"
  expect looping(worker.replace("WORK", "if ready(): a.pop()"), "a.append(1)") == "a 864"
  expect looping(worker.replace("WORK", "while a: a.pop()"), "a.append(1)") == ""
}

test "async tasks run beside each other" {
  expect growing(
    imports + """
      b = []
      async def fill():
          while True: a.append(1); b.append(1); await asyncio.sleep(1 / 30)
      async def empty():
          while True: a.clear(); await asyncio.sleep(60)
      async def main(): await asyncio.gather(fill(), empty())
      asyncio.run(main())
      """
  ) == "b 864"
}

test "a callback runs for each visitor if its names suggest that" {
  expect looping(imports + "button.when_pressed = lambda: a.append(1)", "pass") == "a 10"
  expect looping(imports + "osc.map('/x', lambda x: a.append(1))", "pass") == "a <=864"
  expect looping(imports + "osc.map('/x', lambda x: a.clear())", "a.append(1)") == "a 864"
  expect growing(imports + "button.when_pressed = lambda: a.append(1)\npause()") == "a 10"
  expect growing(imports + "button.when_pressed = lambda: a.append(1)") == "no main loop"
}

test "a callback gets the collection that's handed over with it" {
  push = imports + "b = []\ndef push(into): into.append(1)\n"
  expect looping(push, "root.after(0, push, a)") == "a <=864"
  expect looping(push, "threading.Timer(5, push, args=(a,)).start()") == "a <=864"
  expect looping(push, "functools.partial(push, a)()") == "a <=864"
  expect looping(push + "for each in a, b: osc.map(functools.partial(push, each))", "pass")
    == "a <=864, b <=864"
  expect growing("a = []\ndef tick(xs): xs.append(1); root.after(16, tick, xs)\ntick(a)") == "a 865"
}

test "a collection's own method may be a callback" {
  expect looping(imports + "door.on_motion(a.append)", "pass") == "a 10"
  expect looping(imports + "stream.on_data = a.append", "pass") == "a <=864"
  expect looping(imports, "pool.submit(a.append, 1)") == "a <=864"
  expect looping(imports + "stream.on_data = a.append", "del a[:-9]") == ""
}

test "what a timer works out for its next round isn't taken to stay the same" {
  expect growing("def tick(xs): xs.append(1); root.after(16, tick, [])\ntick([])") == ""
  expect growing("a = \{}\ndef tick(n): a[n] = 1; root.after(16, tick, n + 1)\ntick(0)") == "a 865"
}

test "a counter that a callback changes isn't a fixed key" {
  counter = "a = \{}; n = 0\ndef bump():\n  global n\n  n += 1\nbutton.on(bump)"
  expect looping(counter, "a[n] = 1") == "a 864"
}

test "a framework may own the main loop" {
  expect growing("a = []; b = []\ndef update(): a.append(1); b.append(1)\ndef draw(): b.pop()")
    == "a 864"
  expect growing("a = []\n@window.event\ndef on_draw(): a.append(1)\napp.run()") == "a 864"
  expect growing("a = []\nclock.schedule_interval(lambda dt: a.append(1), 3600)") == "a 24"
  expect growing("""
    class Piece(arcade.Window):
        def __init__(self): self.a = []
        def on_update(self, dt): self.a.append(1)
    piece = Piece()
    """)
    == "piece.a 864"
}

test "a timer is a main loop if it sets itself again" {
  again = each("tick", "lambda: tick()")
  expect growing("a = []\ndef tick(): a.append(1); root.after(16, {again})\nroot.after(0, tick)")
    == "a 865"  // It runs once to start the loop.
  expect looping("a = []\nroot.after(16, lambda: a.clear())", "a.append(1)") == "a 864"
}

test "outside code may pass a callback any arguments" {
  passing = "def note(on=False):\n  if on: a.append(1)\nosc.map(lambda *args: note(*args))"
  expect looping(imports + passing, "pass") == "a <=864"
}

test "one function may be handed over twice, with different lists" {
  animate = "a = []; b = []\ndef step(i, xs): xs.append(i)\n"
  expect growing(
    animate + "FuncAnimation(fig, step, fargs=(a,)); FuncAnimation(fig, step, fargs=(b,))"
  ) == "a 864, b 864"
}

test "a number that's passed along isn't a timer's delay" {
  timer = each("clock.schedule_interval(step, 1 / 30, 200)", "FuncAnimation(fig, step, 200)")
  expect growing("a = []\ndef step(*_): a.append(1)\n{timer}") == "a 864"
}

test "a number that follows a callback may not be meant for it" {
  expect looping("a = \{}\ndef note(key): a[key] = 1\nreader.on_tag(note, 5)", "pass") == "a <=864"
}

test "a timer that passes on a list that it rebuilds is still one loop" {
  tick = "a = []\ndef tick(xs):\n  global a\n  a = a + [1]; root.after(16, tick, a)\ntick(a)"
  expect growing(tick) == "a 865"
}
