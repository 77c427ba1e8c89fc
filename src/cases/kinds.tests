// Whole reports on other kinds of collection than the plain list and dictionary.
import server/scenarios
import ./command { all_clear, grows, heading, leaks }

test "a subclass, a queue and a tuple are weighed as a list is" with scenarios {
  python = """
    import queue
    import time
    import sensor
    class Trail(list):
        def draw(self):
            sensor.draw(len(self))
    class Diary(dict):
        def note(self, entry):
            self[time.time()] = entry
    trail = Trail([0])
    diary = Diary()
    jobs = queue.Queue()
    path = (0, 0)
    while True:
        trail.append(sensor.read())
        trail.draw()
        path += (sensor.read(),)
        jobs.put(sensor.read())
        if sensor.is_ready():
            sensor.send(jobs.get())
        if sensor.new_visitor():
            diary.note(sensor.read())
    """
  stdout = """
    Main loop: piece.py:14
    {heading}

    1. path (tuple, piece.py:13)
       about 513,216,002 items at closing, gaining 2,592,000 a day
       piece.py:17 adds every frame: path += (sensor.read(),)

    2. trail (list, piece.py:10)
       about 513,216,001 items at closing, gaining 2,592,000 a day
       piece.py:15 adds every frame: trail.append(sensor.read())

    3. jobs (queue, piece.py:12)
       about 513,216,000 items at closing, gaining 2,592,000 a day
       piece.py:18 adds every frame: jobs.put(sensor.read())
       piece.py:20 removes only sometimes: sensor.send(jobs.get())
       What's taken out only sometimes is set only against what's added along with it.

    4. diary (dict, piece.py:11)
       about 99,000 items at closing, gaining 500 a day
       piece.py:9 adds for each visitor: self[time.time()] = entry

    Imported but not read: sensor

    """
  expect grows(python) == leaks(stdout)
}

test "an array and a sprite group are listed as not weighed" with scenarios {
  python = """
    import queue
    import numpy as np
    import pygame
    import sensor
    latest = queue.Queue(maxsize=4)
    inbox = queue.Queue()
    recent = ()
    samples = np.array([])
    sparks = pygame.sprite.Group()
    while True:
        if not latest.full():
            latest.put(sensor.read())
        inbox.put(sensor.read())
        while not inbox.empty():
            sensor.play(inbox.get())
        recent = (recent + (sensor.read(),))[-60:]
        samples = np.append(samples, sensor.read())
        sparks.add(sensor.sprite())
    """
  stdout = """
    Main loop: piece.py:10
    {heading}

    No collection appears to grow without bound.

    Bounded: latest, inbox, recent
    Not weighed: samples (piece.py:17)
    Not weighed: sparks (piece.py:18)
    Imported but not read: numpy, pygame, sensor

    """
  expect grows(python) == all_clear(stdout)
}
