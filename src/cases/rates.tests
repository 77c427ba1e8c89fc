// Whole reports on visitors, cooldowns and shares of the frames.
import server/scenarios
import ./command { grows, heading, leaks }

test "a short cooldown leaves one addition for each visitor, however it's written" with scenarios {
  python = """
    import time
    import door
    photos = [0, 0]
    sounds = [0]
    prints = []
    last_photo = 0
    last_sound = 0
    last_print = 0
    while True:
        if door.new_visitor():
            if time.time() - last_photo > 5:
                last_photo = time.time()
                photos.append(door.photograph())
        if door.new_visitor() and time.time() - last_sound > 5:
            last_sound = time.time()
            sounds.append(door.record())
        if time.time() - last_print > 5 and door.new_visitor():
            last_print = time.time()
            prints.append(door.scan())
    """
  stdout = """
    Main loop: piece.py:9
    {heading}

    1. photos (list, piece.py:3)
       about 99,002 items at closing, gaining 500 a day
       piece.py:13 adds for each visitor: photos.append(door.photograph())

    2. sounds (list, piece.py:4)
       about 99,001 items at closing, gaining 500 a day
       piece.py:16 adds for each visitor: sounds.append(door.record())

    3. prints (list, piece.py:5)
       about 99,000 items at closing, gaining 500 a day
       piece.py:19 adds for each visitor: prints.append(door.scan())

    Imported but not read: door

    """
  expect grows(python) == leaks(stdout)
}

test "a long cooldown sets the pace, however it's written" with scenarios {
  python = """
    import time
    import door
    photos = [0, 0]
    sounds = [0]
    prints = []
    last_photo = 0
    last_sound = 0
    last_print = 0
    while True:
        if door.new_visitor():
            if time.time() - last_photo > 600:
                last_photo = time.time()
                photos.append(door.photograph())
        if door.new_visitor() and time.time() - last_sound > 600:
            last_sound = time.time()
            sounds.append(door.record())
        if time.time() - last_print > 600 and door.new_visitor():
            last_print = time.time()
            prints.append(door.scan())
    """
  stdout = """
    Main loop: piece.py:9
    {heading}

    1. photos (list, piece.py:3)
       about 28,514 items at closing, gaining 144 a day
       piece.py:13 adds at intervals: photos.append(door.photograph())

    2. sounds (list, piece.py:4)
       about 28,513 items at closing, gaining 144 a day
       piece.py:16 adds at intervals: sounds.append(door.record())

    3. prints (list, piece.py:5)
       about 28,512 items at closing, gaining 144 a day
       piece.py:19 adds at intervals: prints.append(door.scan())

    Imported but not read: door

    """
  expect grows(python) == leaks(stdout)
}

test "an idle check has no known rate" with scenarios {
  python = """
    import time
    import door
    dreams = []
    snaps = []
    last_seen = time.time()
    last_snap = time.time()
    while True:
        if door.new_visitor():
            last_seen = time.time()
        if time.time() - last_seen > 60:
            dreams.append(door.picture())
        if time.time() - last_snap > 60:
            last_snap = time.time()
            snaps.append(door.picture())
    """
  stdout = """
    Main loop: piece.py:7
    {heading}

    1. dreams (list, piece.py:3)
       up to 513,216,000 items at closing, gaining 2,592,000 a day
       piece.py:11 adds only sometimes: dreams.append(door.picture())

    2. snaps (list, piece.py:4)
       about 285,120 items at closing, gaining 1,440 a day
       piece.py:14 adds at intervals: snaps.append(door.picture())

    Imported but not read: door

    """
  expect grows(python) == leaks(stdout)
}

test "two shares count the frames on which both hold" with scenarios {
  python = """
    import random
    import sensor
    nested = [0]
    joined = []
    beats = []
    sparks = []
    frame = 0
    while True:
        frame += 1
        if frame % 30 == 0:
            if frame % 1800 == 0:
                nested.append(sensor.read())
        if frame % 30 == 0 and frame % 1800 == 0:
            joined.append(sensor.read())
        if frame % 6 == 0 and frame % 4 == 0:
            beats.append(sensor.read())
        if frame % 10 == 0 and random.random() < 0.1:
            sparks.append(sensor.read())
    """
  stdout = """
    Main loop: piece.py:8
    {heading}

    1. beats (list, piece.py:5)
       about 42,768,000 items at closing, gaining 216,000 a day
       piece.py:16 adds at intervals: beats.append(sensor.read())

    2. sparks (list, piece.py:6)
       about 5,132,160 items at closing, gaining 25,920 a day
       piece.py:18 adds at intervals: sparks.append(sensor.read())

    3. nested (list, piece.py:3)
       about 285,121 items at closing, gaining 1,440 a day
       piece.py:12 adds at intervals: nested.append(sensor.read())

    4. joined (list, piece.py:4)
       about 285,120 items at closing, gaining 1,440 a day
       piece.py:14 adds at intervals: joined.append(sensor.read())

    Imported but not read: sensor

    """
  expect grows(python) == leaks(stdout)
}
