// Whole reports on inner loops, callbacks, timers and threads.
import server/scenarios { run_command }
import ./command { all_clear, grows, heading, leaks, rates, refusal, with_piece }

const retrying = """
  import time
  import port
  def run():
      lines = []
      while True:
          lines.append(port.readline())
  while True:
      try:
          run()
      except Exception:
          time.sleep(5)
  """

test "a loop that retries doesn't hide the real one" with scenarios {
  message = "piece.py:5: this loop keeps adding to lines, and may be the real main loop. "
    + "Name the right one with --loop"
  with_piece(retrying, () => {
    expect run_command("piece.py {rates}") == refusal(message)
    expect run_command("piece.py {rates} --restart 1") == refusal(message)
    expect run_command("piece.py {rates} --loop 5").stdout.contains("1. lines (list, piece.py:4)")
    expect run_command("piece.py {rates} --loop 7").exit_code == 0
  })
}

test "a loop that empties a queue, or lasts while a visitor stays, isn't refused" with scenarios {
  python = """
    import queue, time
    import sensor
    inbox = queue.Queue()
    sensor.connect(inbox)
    while True:
        batch = []
        try:
            while True:
                batch.append(inbox.get_nowait())
        except queue.Empty:
            sensor.draw(batch)
        clip = []
        while sensor.visitor_present():
            clip.append(sensor.read())
            time.sleep(1 / 30)
        sensor.play(clip)
    """
  stdout = """
    Main loop: piece.py:5
    {heading}

    No collection appears to grow without bound.

    Imported but not read: sensor

    """
  expect grows(python) == all_clear(stdout)
}

test "a list that an animation hands to its callback is weighed" with scenarios {
  python = """
    import matplotlib.pyplot as plt
    from matplotlib.animation import FuncAnimation
    import sensor
    xs = []
    ys = []
    def animate(i, xs, ys):
        xs.append(i)
        ys.append(sensor.read())
        del xs[:-20]
        ys = ys[-20:]
        plt.plot(xs, ys)
    anim = FuncAnimation(plt.figure(), animate, fargs=(xs, ys), interval=33)
    plt.show()
    """
  stdout = """
    Main loop: piece.py:12
    {heading}

    1. ys (list, piece.py:5)
       about 513,216,000 items at closing, gaining 2,592,000 a day
       piece.py:8 adds every frame: ys.append(sensor.read())

    Bounded: xs
    Imported but not read: matplotlib.pyplot, matplotlib.animation, sensor

    """
  expect grows(python) == leaks(stdout)
}

test "a slow timer's removal doesn't cancel a faster one's addition" with scenarios {
  python = """
    import pyglet
    import sensor
    jobs = []
    greetings = []
    def update(dt):
        jobs.append(dt)
        if sensor.new_visitor():
            greetings.append(sensor.read())
    def work(dt):
        if jobs:
            jobs.pop(0)
        if greetings:
            greetings.pop(0)
    pyglet.clock.schedule_interval(update, 1 / 30)
    pyglet.clock.schedule_interval(work, 0.5)
    pyglet.app.run()
    """
  stdout = """
    Main loop: piece.py:14, piece.py:15
    {heading}

    1. jobs (list, piece.py:3)
       about 513,216,000 items at closing, gaining 2,592,000 a day
       piece.py:6 adds every frame: jobs.append(dt)
       piece.py:11 removes at intervals: jobs.pop(0)
       What's taken out only sometimes is set only against what's added along with it.

    Bounded: greetings
    Imported but not read: pyglet, sensor

    """
  expect grows(python) == leaks(stdout)
}

test "a thread that adds faster than the main loop removes is ranked" with scenarios {
  python = """
    import queue, threading, time
    import sensor
    samples = queue.Queue()
    def listen():
        while True:
            samples.put(sensor.read())
            time.sleep(0.01)
    threading.Thread(target=listen).start()
    while True:
        sensor.draw(samples.get())
        time.sleep(1 / 30)
    """
  stdout = """
    Main loop: piece.py:9, piece.py:5
    {heading}

    1. samples (queue, piece.py:3)
       about 1,197,504,000 items at closing, gaining 6,048,000 a day
       piece.py:6 adds at intervals: samples.put(sensor.read())
       piece.py:10 removes every frame: sensor.draw(samples.get())

    Imported but not read: sensor

    """
  expect grows(python) == leaks(stdout)
}

test "timers that set themselves again each go at their own pace" with scenarios {
  python = """
    import threading, tkinter
    import sensor
    root = tkinter.Tk()
    def draw(trail):
        trail.append(sensor.read())
        root.after(33, draw, trail)
    def photograph(album):
        album.append(sensor.photograph())
        threading.Timer(60, photograph, [album]).start()
    def listen():
        levels.append(sensor.level())
        root.after(250, listen)
    trail = []
    album = []
    levels = []
    draw(trail)
    photograph(album)
    listen()
    root.mainloop()
    """
  stdout = """
    Main loop: piece.py:6, piece.py:9, piece.py:12
    {heading}

    1. trail (list, piece.py:13)
       about 513,216,001 items at closing, gaining 2,592,000 a day
       piece.py:5 adds every frame: trail.append(sensor.read())

    2. levels (list, piece.py:15)
       about 68,428,801 items at closing, gaining 345,600 a day
       piece.py:11 adds at intervals: levels.append(sensor.level())

    3. album (list, piece.py:14)
       about 285,121 items at closing, gaining 1,440 a day
       piece.py:8 adds at intervals: album.append(sensor.photograph())

    Imported but not read: sensor

    """
  expect grows(python) == leaks(stdout)
}
