// Whole reports with --restart.
import server/scenarios
import ./command { all_clear, grows, heading, leaks }

test "a restart levels off what no line removes from" with scenarios {
  python = """
    import time
    import sensor
    trail = []
    portraits = \{}
    snapshots = []
    recent = []
    last = time.time()
    while True:
        trail.append(sensor.read())
        if sensor.new_visitor():
            portraits[time.time()] = sensor.read()
        if time.time() - last > 60:
            last = time.time()
            snapshots.append(sensor.read())
        recent.append(sensor.read())
        if len(recent) > 100:
            recent.pop(0)
    """
  stdout = """
    Main loop: piece.py:8
    {heading}, restarted every day

    No collection appears to grow without bound.

    Levels off: trail (list, piece.py:3) at up to 2,592,000 items, by the restart
    Levels off: snapshots (list, piece.py:5) at up to 1,440 items, by the restart
    Levels off: portraits (dict, piece.py:4) at up to 500 items, by the restart
    Bounded: recent
    Imported but not read: sensor

    """
  expect grows(python, "--restart 1") == all_clear(stdout)
}

test "a restart's ceiling is worked out and worded as any other is" with scenarios {
  python = """
    import random
    import sensor
    stars = [0, 0, 0]
    marks = []
    names = []
    while True:
        if random.random() < 0.01:
            stars.append(sensor.read())
        for blob in sensor.blobs():
            marks.append(blob)
        if sensor.new_visitor():
            names.append(sensor.read())
            stars.clear()
    """
  stdout = """
    Main loop: piece.py:6
    {heading}, restarted every 7 days

    No collection appears to grow without bound.

    Levels off: stars (list, piece.py:3) at up to 18,144,003 items, by the restart
    Levels off: marks (list, piece.py:4) at perhaps more than 18,144,000 items, by the restart
    Levels off: names (list, piece.py:5) at up to 3,500 items, by the restart
    Imported but not read: sensor

    """
  expect grows(python, "--restart 7") == all_clear(stdout)
}

test "the shortest stay counts, and the program's line wins a tie with the restart" with scenarios {
  python = """
    import time
    import sensor
    batch = []
    daily = []
    week = []
    timed = []
    frame = 0
    last = time.time()
    while True:
        frame += 1
        batch.append(sensor.read())
        if frame % 3600 == 0:
            batch.clear()
        daily.append(sensor.read())
        if frame % 2592000 == 0:
            daily.clear()
        week.append(time.time())
        week = [t for t in week if time.time() - t < 604800]
        timed.append(sensor.read())
        if time.time() - last > 86400:
            last = time.time()
            timed.clear()
    """
  stdout = """
    Main loop: piece.py:9
    {heading}, restarted every day

    No collection appears to grow without bound.

    Levels off: daily (list, piece.py:4) at up to 2,592,000 items, by piece.py:16
    Levels off: week (list, piece.py:5) at up to 2,592,000 items, by the restart
    Levels off: timed (list, piece.py:6) at up to 2,592,000 items, by the restart
    Levels off: batch (list, piece.py:3) at up to 3,600 items, by piece.py:13
    Imported but not read: sensor

    """
  expect grows(python, "--restart 1") == all_clear(stdout)
}

test "a loop over what the restart levels off is as long as its ceiling" with scenarios {
  python = """
    import sensor
    names = []
    echoes = []
    while True:
        for name in names:
            echoes.append(name)
        if sensor.new_visitor():
            names.append(sensor.read())
    """
  stdout = """
    Main loop: piece.py:4
    {heading}, restarted every day

    No collection appears to grow without bound.

    Levels off: echoes (list, piece.py:3) at up to 1,296,000,000 items, by the restart
    Levels off: names (list, piece.py:2) at up to 500 items, by the restart
    Imported but not read: sensor

    """
  expect grows(python, "--restart 1") == all_clear(stdout)
}

test "what's added to from a loop over itself is ranked in spite of a restart" with scenarios {
  python = """
    import sensor
    branches = [0]
    trail = []
    while True:
        for branch in branches[:]:
            branches.append(branch + 1)
        trail.append(sensor.read())
    """
  stdout = """
    Main loop: piece.py:4
    {heading}, restarted every day

    1. branches (list, piece.py:2)
       perhaps more than 513,216,001 items at closing, gaining 2,592,000 a day
       piece.py:6 adds once it's large: branches.append(branch + 1)

    Levels off: trail (list, piece.py:3) at up to 2,592,000 items, by the restart
    Imported but not read: sensor

    """
  expect grows(python, "--restart 1") == leaks(stdout)
}

test "a restart's frames are rounded up" with scenarios {
  python = """
    import sensor
    trail = []
    while True:
        trail.append(sensor.read())
    """
  stdout = """
    Main loop: piece.py:3
    From 2027-05-08 through 2027-11-21: 198 days, 410,162,228 frames, 99,000 visitors, restarted every 197 days

    No collection appears to grow without bound.

    Levels off: trail (list, piece.py:2) at up to 408,090,701 items, by the restart
    Imported but not read: sensor

    """
  expect grows(python, "--fps 23.976 --restart 197") == all_clear(stdout)
}

test "a restart doesn't empty what's kept in a text file or a folder" with scenarios {
  python = """
    import os, time
    import sensor
    wishes = open("wishes.txt").read().splitlines()
    faces = [sensor.load(name) for name in os.listdir("faces")]
    arrivals = []
    while True:
        if sensor.new_visitor():
            wish = sensor.listen()
            wishes.append(wish)
            with open("wishes.txt", "a") as file:
                file.write(wish + "\\n")
            for side in ("left", "right"):
                face = sensor.photograph(side)
                faces.append(face)
                face.save(f"faces/\{time.time()}\{side}.png")
            arrivals.append(time.time())
    """
  stdout = """
    Main loop: piece.py:6
    {heading}, restarted every day

    1. faces (list, piece.py:4)
       about 198,000 items at closing, gaining 1,000 a day
       piece.py:14 adds for each visitor: faces.append(face)

    2. wishes (list, piece.py:3)
       about 99,000 items at closing, gaining 500 a day
       piece.py:9 adds for each visitor: wishes.append(wish)

    Levels off: arrivals (list, piece.py:5) at up to 500 items, by the restart
    Imported but not read: sensor

    """
  expect grows(python, "--restart 1") == leaks(stdout)
}

test "a restart doesn't empty the lists of an object that's filled from loaded data"
    with scenarios {
  python = """
    import json, os
    import sensor
    class State:
        def __init__(self):
            self.names = []
    state = State()
    if os.path.exists("state.json"):
        state.__dict__.update(json.load(open("state.json")))
    trail = []
    while True:
        trail.append(sensor.read())
        if sensor.new_visitor():
            state.names.append(sensor.read())
            with open("state.json", "w") as file:
                json.dump(state.__dict__, file)
    """
  stdout = """
    Main loop: piece.py:10
    {heading}, restarted every day

    1. state.names (list, piece.py:5)
       about 99,000 items at closing, gaining 500 a day
       piece.py:13 adds for each visitor: state.names.append(sensor.read())

    Levels off: trail (list, piece.py:9) at up to 2,592,000 items, by the restart
    Imported but not read: sensor

    """
  expect grows(python, "--restart 1") == leaks(stdout)
}

test "a loop as long as a counter starts short again after a restart, but what's loaded doesn't"
    with scenarios {
  python = """
    import json, time
    import sensor
    names = json.load(open("names.json"))
    petals = []
    count = 0
    while True:
        if sensor.new_visitor():
            count += 1
            names.append(sensor.name())
            for i in range(count):
                petals.append(i)
        time.sleep(1 / 30)
    """
  stdout = """
    Main loop: piece.py:6
    {heading}, restarted every 7 days

    1. names (loaded, piece.py:3)
       about 99,000 items at closing, gaining 500 a day
       piece.py:9 adds for each visitor: names.append(sensor.name())

    Levels off: petals (list, piece.py:4) at perhaps more than 3,500 items, by the restart
    Imported but not read: sensor

    """
  expect grows(python, "--restart 7") == leaks(stdout)
}
