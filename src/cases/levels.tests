// Whole reports on collections that level off by a schedule, a window or a lifetime.
import server/scenarios
import ./command { all_clear, grows, heading, leaks }

test "what's reset on a schedule levels off" with scenarios {
  python = """
    import time
    import sensor
    batch = []
    minute = []
    takes = []
    log = []
    frame = 0
    count = 0
    last = time.time()
    while True:
        frame += 1
        batch.append(sensor.read())
        if frame % 3600 == 0:
            log.append(sum(batch))
            batch.clear()
        minute.append(sensor.read())
        minute.append(sensor.read())
        if time.time() - last > 60:
            last = time.time()
            minute = []
        takes.append(sensor.read())
        count += 1
        if count >= 900:
            count = 0
            takes.clear()
    """
  stdout = """
    Main loop: piece.py:10
    {heading}

    1. log (list, piece.py:6)
       about 142,560 items at closing, gaining 720 a day
       piece.py:14 adds at intervals: log.append(sum(batch))

    Levels off: minute (list, piece.py:4) at up to 3,602 items, by piece.py:20
    Levels off: batch (list, piece.py:3) at up to 3,600 items, by piece.py:15
    Levels off: takes (list, piece.py:5) at up to 900 items, by piece.py:25
    Imported but not read: sensor

    """
  expect grows(python) == leaks(stdout)
}

test "a ceiling goes by the rates, unless the stay lasts all season" with scenarios {
  python = """
    import time
    import sensor
    hourly = [0, 0]
    guests = []
    blobs = []
    yearly = []
    frame = 0
    shot = time.time()
    hour = time.time()
    year = time.time()
    while True:
        frame += 1
        if time.time() - shot > 7:
            shot = time.time()
            hourly.append(sensor.read())
        if sensor.new_visitor():
            guests.append(sensor.read())
        if time.time() - hour > 3600:
            hour = time.time()
            hourly.clear()
            guests.clear()
        for blob in sensor.blobs():
            blobs.append(blob)
        if frame % 90 == 0:
            blobs.clear()
        yearly.append(sensor.read())
        if time.time() - year > 31536000:
            year = time.time()
            yearly.clear()
    """
  stdout = """
    Main loop: piece.py:11
    {heading}

    1. yearly (list, piece.py:6)
       about 513,216,000 items at closing, gaining 2,592,000 a day
       piece.py:26 adds every frame: yearly.append(sensor.read())
       piece.py:29 resets at intervals: yearly.clear()
       What's taken out only sometimes is set only against what's added along with it.

    Levels off: hourly (list, piece.py:3) at up to 517 items, by piece.py:20
    Levels off: guests (list, piece.py:4) at up to 500 items, by piece.py:21
    Levels off: blobs (list, piece.py:5) at perhaps more than 90 items, by piece.py:25
    Imported but not read: sensor

    """
  expect grows(python) == leaks(stdout)
}

test "a schedule that can be skipped or put off is ranked" with scenarios {
  python = """
    import time
    import sensor
    outbox = []
    quiet = []
    score = []
    frame = 0
    hits = 0
    last = time.time()
    while True:
        frame += 1
        for _ in range(3):
            outbox.append(sensor.read())
        if frame % 600 == 0:
            try:
                sensor.upload(outbox)
                outbox.clear()
            except OSError:
                pass
        for _ in range(2):
            quiet.append(sensor.read())
        if sensor.new_visitor():
            last = time.time()
        if time.time() - last > 60:
            last = time.time()
            quiet.clear()
        score.append(sensor.read())
        if sensor.ready():
            hits += 1
        if hits % 100 == 0:
            score.clear()
    """
  stdout = """
    Main loop: piece.py:9
    {heading}

    1. outbox (list, piece.py:3)
       about 1,539,648,000 items at closing, gaining 7,776,000 a day
       piece.py:12 adds every frame: outbox.append(sensor.read())
       piece.py:16 resets only sometimes: outbox.clear()
       What's taken out only sometimes is set only against what's added along with it.

    2. quiet (list, piece.py:4)
       about 1,026,432,000 items at closing, gaining 5,184,000 a day
       piece.py:20 adds every frame: quiet.append(sensor.read())
       piece.py:25 resets at intervals: quiet.clear()
       What's taken out only sometimes is set only against what's added along with it.

    3. score (list, piece.py:5)
       about 513,216,000 items at closing, gaining 2,592,000 a day
       piece.py:26 adds every frame: score.append(sensor.read())
       piece.py:30 resets at intervals: score.clear()
       What's taken out only sometimes is set only against what's added along with it.

    Imported but not read: sensor

    """
  expect grows(python) == leaks(stdout)
}

test "a window of time levels off" with scenarios {
  python = """
    import time
    from collections import deque
    import sensor
    stamps = deque()
    levels = []
    seen = \{}
    recent = deque(maxlen=60)
    while True:
        now = time.time()
        stamps.append(now)
        while stamps and now - stamps[0] > 1:
            stamps.popleft()
        levels.append((now, sensor.read()))
        levels = [(t, v) for t, v in levels if now - t < 300]
        seen[sensor.tag()] = now
        for tag in list(seen):
            if now - seen[tag] > 10:
                del seen[tag]
        recent.append(now)
    """
  stdout = """
    Main loop: piece.py:8
    {heading}

    No collection appears to grow without bound.

    Levels off: levels (list, piece.py:5) at up to 9,001 items, by piece.py:14
    Levels off: seen (dict, piece.py:6) at up to 301 items, by piece.py:18
    Levels off: stamps (deque, piece.py:4) at up to 31 items, by piece.py:12
    Bounded: recent
    Imported but not read: sensor

    """
  expect grows(python) == all_clear(stdout)
}

test "what has a lifetime levels off" with scenarios {
  python = """
    import random
    import sensor
    ripples = []
    sparks = []
    drops = []
    while True:
        if sensor.new_visitor():
            for _ in range(12):
                ripples.append(\{"radius": 0})
        for ripple in ripples[:]:
            ripple["radius"] += 3
            if ripple["radius"] >= 300:
                ripples.remove(ripple)
        if random.random() < 0.1:
            sparks.append([sensor.read(), random.randint(30, 90)])
        for spark in sparks:
            spark[1] -= 1
        sparks = [spark for spark in sparks if spark[1] > 0]
        drops.append(\{"age": 0})
        for drop in drops:
            drop["age"] += 1
            if drop["age"] >= 50:
                drops.remove(drop)
    """
  stdout = """
    Main loop: piece.py:6
    {heading}

    No collection appears to grow without bound.

    Levels off: ripples (list, piece.py:3) at up to 1,200 items, by piece.py:13
    Levels off: sparks (list, piece.py:4) at up to 90 items, by piece.py:18
    Levels off: drops (list, piece.py:5) at perhaps more than 50 items, by piece.py:23
    Imported but not read: sensor

    """
  expect grows(python) == all_clear(stdout)
}

test "a lifetime that can be put off is ranked" with scenarios {
  python = """
    import sensor
    class Mote:
        def __init__(self):
            self.life = 60
    fed = []
    paused = []
    exact = []
    cells = [Mote()]
    while True:
        for _ in range(3):
            fed.append(Mote())
        for mote in fed:
            mote.life -= 1
            if sensor.near(mote.life):
                mote.life = 60
        fed = [mote for mote in fed if mote.life > 0]
        for _ in range(2):
            paused.append(Mote())
        if sensor.ready():
            for mote in paused:
                mote.life -= 1
        paused = [mote for mote in paused if mote.life > 0]
        exact.append(Mote())
        for mote in exact:
            mote.life -= 7
        exact = [mote for mote in exact if mote.life != 0]
        for cell in cells[:]:
            cell.life -= 1
            if sensor.ready():
                cells.append(Mote())
        cells = [cell for cell in cells if cell.life > 0]
    """
  stdout = """
    Main loop: piece.py:9
    {heading}

    1. fed (list, piece.py:5)
       about 1,539,648,000 items at closing, gaining 7,776,000 a day
       piece.py:11 adds every frame: fed.append(Mote())
       piece.py:16 removes only sometimes: fed = [mote for mote in fed if mote.life > 0]
       What's taken out only sometimes is set only against what's added along with it.

    2. paused (list, piece.py:6)
       about 1,026,432,000 items at closing, gaining 5,184,000 a day
       piece.py:18 adds every frame: paused.append(Mote())
       piece.py:22 removes only sometimes: paused = [mote for mote in paused if mote.life > 0]
       What's taken out only sometimes is set only against what's added along with it.

    3. cells (list, piece.py:8)
       perhaps more than 513,216,001 items at closing, gaining 2,592,000 a day
       piece.py:30 adds only sometimes: cells.append(Mote())
       piece.py:31 removes only sometimes: cells = [cell for cell in cells if cell.life > 0]
       What's taken out only sometimes is set only against what's added along with it.

    4. exact (list, piece.py:7)
       about 513,216,000 items at closing, gaining 2,592,000 a day
       piece.py:23 adds every frame: exact.append(Mote())
       piece.py:26 removes only sometimes: exact = [mote for mote in exact if mote.life != 0]
       What's taken out only sometimes is set only against what's added along with it.

    Imported but not read: sensor

    """
  expect grows(python) == leaks(stdout)
}

test "a loop over what levels off is as long as its ceiling" with scenarios {
  python = """
    import sensor
    class Ember:
        def __init__(self):
            self.life = 255
            self.trail = []
        def update(self):
            self.life -= 2
            self.trail.append(sensor.read())
    embers = []
    marks = []
    while True:
        for _ in range(5):
            embers.append(Ember())
        for ember in embers:
            ember.update()
            marks.append(ember.life)
        embers = [ember for ember in embers if ember.life > 0]
    """
  stdout = """
    Main loop: piece.py:11
    {heading}

    1. marks (list, piece.py:10)
       up to 328,458,240,000 items at closing, gaining 1,658,880,000 a day
       piece.py:16 adds only sometimes: marks.append(ember.life)

    Levels off: embers[…].trail (list, piece.py:5) at up to 81,920 items, by piece.py:17
    Levels off: embers (list, piece.py:9) at up to 640 items, by piece.py:17
    Imported but not read: sensor

    """
  expect grows(python) == leaks(stdout)
}

test "a trail is ranked if something else keeps its ember" with scenarios {
  python = """
    import sensor
    class Ember:
        def __init__(self):
            self.life = 10
            self.trail = []
    embers = []
    album = []
    while True:
        new = Ember()
        embers.append(new)
        album.append(new)
        for ember in embers:
            ember.life -= 1
            ember.trail.append(sensor.read())
        embers = [ember for ember in embers if ember.life > 0]
    """
  stdout = """
    Main loop: piece.py:8
    {heading}

    1. embers[…].trail (list, piece.py:5)
       up to 5,132,160,000 items at closing, gaining 25,920,000 a day
       piece.py:14 adds only sometimes: ember.trail.append(sensor.read())

    2. album (list, piece.py:7)
       about 513,216,000 items at closing, gaining 2,592,000 a day
       piece.py:11 adds every frame: album.append(new)

    Levels off: embers (list, piece.py:6) at up to 10 items, by piece.py:15
    Imported but not read: sensor

    """
  expect grows(python) == leaks(stdout)
}

test "a window may go by any of the clocks, each in its own units" with scenarios {
  python = """
    import time
    import pygame
    from datetime import datetime, timedelta
    sparks = []
    echoes = []
    faces = []
    while True:
        sparks.append(pygame.time.get_ticks())
        sparks = [t for t in sparks if pygame.time.get_ticks() - t < 2000]
        echoes.append(time.monotonic_ns())
        echoes = [t for t in echoes if time.monotonic_ns() - t < 5_000_000_000]
        faces.append(datetime.now())
        faces = [t for t in faces if datetime.now() - t < timedelta(minutes=1)]
        pygame.display.flip()
    """
  stdout = """
    Main loop: piece.py:7
    {heading}

    No collection appears to grow without bound.

    Levels off: faces (list, piece.py:6) at up to 1,801 items, by piece.py:13
    Levels off: echoes (list, piece.py:5) at up to 151 items, by piece.py:11
    Levels off: sparks (list, piece.py:4) at up to 61 items, by piece.py:9
    Imported but not read: pygame

    """
  expect grows(python) == all_clear(stdout)
}
