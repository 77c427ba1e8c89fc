// These tests run the real main on a simulated machine.
import server/scenarios { CommandResult, run_command, write_file }

const rates = "--fps 30 --visitors 500 --opens 2027-05-08 --closes 2027-11-21"
const heading = "From 2027-05-08 through 2027-11-21: 198 days, 513,216,000 frames, 99,000 visitors"

fn with_piece(python: Str, scene: fn()) {
  scenarios.run(main, autostart: false, () => {
    write_file("piece.py", python)
    scene()
  })
}

fn refusal(message: Str) -> CommandResult {
  CommandResult { exit_code: 2, stderr: "grows: {message}\n" }
}

test "what grows is ranked, with the lines that explain it" with scenarios {
  python = """
    log = []; trail = []; queue = []; state = \{}
    while True:
        if failed(): log.append(1)
        trail.append(1)
        trail.append(2)
        if pressed(): trail.clear()  # \x1b[2J
        queue.append(1); queue.pop(); state['x'] = 1
    """
  stdout = """
    Main loop: piece.py:2
    {heading}

    1. trail (list, piece.py:1)
       about 1,026,432,000 items at closing, gaining 5,184,000 a day
       piece.py:4 adds every frame: trail.append(1)
       piece.py:5 adds every frame: trail.append(2)
       piece.py:6 resets for each visitor: if pressed(): trail.clear()  # \u{fffd}[2J
       What's taken out only sometimes is set only against what's added along with it.

    2. log (list, piece.py:1)
       up to 513,216,000 items at closing, gaining 2,592,000 a day
       piece.py:3 adds only sometimes: if failed(): log.append(1)

    Bounded: queue, state

    """
  with_piece(python, () => {
    expect run_command("piece.py {rates}") == CommandResult { exit_code: 1, stdout }
  })
}

test "a program that keeps nothing is all clear" with scenarios {
  stdout = "Main loop: piece.py:1\n{heading}\n\nNo collection appears to grow without bound.\n"
  with_piece("while True: row = []; row.append(1)", () => {
    expect run_command("piece.py {rates}") == CommandResult { stdout }
  })
}

test "a program that can't be examined is never all clear" with scenarios {
  with_piece("a = []\na.append(1)", () => {
    expect run_command("piece.py {rates}")
      == refusal("piece.py: no main loop was found. Name its line with --loop")
    expect run_command("gone.py {rates}") == refusal(`"gone.py": no such file or folder`)

    write_file("old.py", "\nwhile True print 1")
    expect run_command("old.py {rates}")
      == refusal("old.py:2: can't be read as Python: invalid syntax")
  })
}

test "the report says what it couldn't look into" with scenarios {
  with_piece(
    "import os, pygame, memory\ndef unused(a): a.append(1)\nwhile True: memory.remember()",
    () => {
      write_file("memory.py", "seen = []\ndef remember(): seen.append(1)")
      unused = "Not checked, since nothing was seen to call it: unused (piece.py:2)"
      alone = run_command("piece.py {rates}").stdout
      expect alone.ends_with("{unused}\nImported but not read: pygame, memory\n")

      together = run_command("piece.py memory.py {rates}").stdout
      expect together.contains("1. seen (list, memory.py:1)")
      expect together.ends_with("{unused}\nImported but not read: pygame\n")
    },
  )
}

test "a loop that isn't recognized can be named" with scenarios {
  with_piece("a = []\nfor message in port: a.append(message)", () => {
    expect run_command("piece.py {rates}").exit_code == 2
    expect run_command("piece.py {rates} --loop 2").stdout.contains("about 513,216,000 items")
    expect run_command("piece.py {rates} --loop 1")
      == refusal("piece.py:1: the program reaches no loop on this line")
  })
}

test "rates and dates that make no sense are refused" with scenarios {
  (wrong, complaint) = each(
    ("--fps 0", "--fps"),
    ("--visitors -1", "--visitors"),
    ("--opens 2027-02-30", "--opens"),
    ("--closes 2027-05-07", "--closes is before --opens"),
  )

  with_piece("while True: pass", () => {
    result = run_command("piece.py {rates} {wrong}")
    expect result.exit_code == 2 and result.stdout == "" and result.stderr.contains(complaint)
  })
}

const lagoon: [u8] = embed "../examples/lagoon.py"

test "the example has three leaks" with scenarios {
  with_piece(lagoon.utf8_lossy(), () => {
    lines = run_command("piece.py {rates}").stdout.lines().map(line => copy line.trim())
    expect lines.filter(line => line.contains("at closing")) == [
      "about 513,216,000 items at closing, gaining 2,592,000 a day",
      "about 285,120 items at closing, gaining 1,440 a day",
      "about 99,000 items at closing, gaining 500 a day",
    ]
    expect lines.has("Bounded: lagoon.ripples, lagoon.arrivals_by_hour, lagoon.frame_times")
  })
}

test "a removal that follows a caught failure is reported as happening only sometimes"
    with scenarios {
  python = """
    import camera
    centres = [0, 0, 0]
    replies = [0, 0]
    levels = [0]
    poses = []
    recent = []
    while True:
        reading = camera.read()
        centres.append(reading)
        replies.append(reading)
        levels.append(reading)
        poses.append(reading)
        area = camera.area()
        try:
            scale = 100 / area
            centres.pop(0)
        except ZeroDivisionError:
            pass
        try:
            reply = reading["reply"]
            replies.pop(0)
        except KeyError:
            pass
        try:
            level = int(reading)
            levels.pop(0)
        except ValueError:
            pass
        try:
            nose = reading.pose.nose
            poses.pop(0)
        except AttributeError:
            pass
        try:
            recent.append(100 / area)
            if len(recent) > 60:
                recent.pop(0)
        except ZeroDivisionError:
            pass
    """
  stdout = """
    Main loop: piece.py:7
    {heading}

    1. centres (list, piece.py:2)
       about 513,216,003 items at closing, gaining 2,592,000 a day
       piece.py:9 adds every frame: centres.append(reading)
       piece.py:16 removes only sometimes: centres.pop(0)
       What's taken out only sometimes is set only against what's added along with it.

    2. replies (list, piece.py:3)
       about 513,216,002 items at closing, gaining 2,592,000 a day
       piece.py:10 adds every frame: replies.append(reading)
       piece.py:21 removes only sometimes: replies.pop(0)
       What's taken out only sometimes is set only against what's added along with it.

    3. levels (list, piece.py:4)
       about 513,216,001 items at closing, gaining 2,592,000 a day
       piece.py:11 adds every frame: levels.append(reading)
       piece.py:26 removes only sometimes: levels.pop(0)
       What's taken out only sometimes is set only against what's added along with it.

    4. poses (list, piece.py:5)
       about 513,216,000 items at closing, gaining 2,592,000 a day
       piece.py:12 adds every frame: poses.append(reading)
       piece.py:31 removes only sometimes: poses.pop(0)
       What's taken out only sometimes is set only against what's added along with it.

    Bounded: recent
    Imported but not read: camera

    """
  with_piece(python, () => {
    expect run_command("piece.py {rates}") == CommandResult { exit_code: 1, stdout }
  })
}

test "an enumeration's members, and whole numbers between constants, are fixed keys"
    with scenarios {
  python = """
    from enum import Enum, auto
    import sensor
    class Mood(Enum):
        CALM = auto()
        STORM = auto()
    lights = \{}
    time_in = \{}
    ring = \{}
    channels = \{}
    bins = \{}
    takes = \{}
    mood = Mood.CALM
    slot = 0
    shot = 0
    while True:
        for each in Mood:
            lights[each] = sensor.read()
        if sensor.is_loud():
            mood = Mood.STORM
        time_in[mood.name] = time_in.get(mood.name, 0) + 1
        slot += 1
        if slot >= 10:
            slot = 0
        ring[slot] = sensor.read()
        channel = 0
        while channel < 8:
            channels[channel] = sensor.read()
            channel += 1
        bins[max(0, min(9, int(sensor.read())))] = 1
        shot += 1
        if sensor.is_dark():
            shot = 0
        takes[shot] = sensor.read()
    """
  stdout = """
    Main loop: piece.py:15
    {heading}

    1. takes (dict, piece.py:11)
       about 513,216,000 items at closing, gaining 2,592,000 a day
       piece.py:33 adds every frame: takes[shot] = sensor.read()

    Bounded: lights, time_in, ring, channels, bins
    Imported but not read: sensor

    """
  with_piece(python, () => {
    expect run_command("piece.py {rates}") == CommandResult { exit_code: 1, stdout }
  })
}

test "a visitor's key from the clock adds no more often than either" with scenarios {
  python = """
    import time
    import door
    days = \{}
    arrivals = \{}
    while True:
        if door.new_visitor():
            days[time.strftime("%Y-%m-%d")] = True
            arrivals[time.strftime("%Y-%m-%d %H:%M:%S")] = door.photograph()
    """
  stdout = """
    Main loop: piece.py:5
    {heading}

    1. arrivals (dict, piece.py:4)
       about 99,000 items at closing, gaining 500 a day
       piece.py:8 adds for each visitor: arrivals[time.strftime("%Y-%m-%d %H:%M:%S")] = door.photograph()

    2. days (dict, piece.py:3)
       about 198 items at closing, gaining 1 a day
       piece.py:7 adds at intervals: days[time.strftime("%Y-%m-%d")] = True

    Imported but not read: door

    """
  with_piece(python, () => {
    expect run_command("piece.py {rates}") == CommandResult { exit_code: 1, stdout }
  })
}

test "a key from the clock grows at the pace of its finest part, if it holds the date"
    with scenarios {
  python = """
    import time
    from datetime import date, datetime
    import sensor
    by_hour = \{}
    by_weekday = \{}
    by_day = \{}
    by_minute = \{}
    by_second = \{}
    while True:
        now = datetime.now()
        level = sensor.read()
        by_hour[time.strftime("%H:00")] = level
        by_weekday[now.strftime("%A")] = level
        by_day[date.today()] = level
        by_minute[now.strftime("%Y-%m-%d %H:%M")] = level
        by_second[f"\{now.month}-\{now.day} \{now.hour}:\{now.minute}:\{now.second}"] = level
    """
  stdout = """
    Main loop: piece.py:9
    {heading}

    1. by_second (dict, piece.py:8)
       about 17,107,200 items at closing, gaining 86,400 a day
       piece.py:16 adds at intervals: by_second[f"\{now.month}-\{now.day} \{now.hour}:\{now.minute}:\{now.second}"] = level

    2. by_minute (dict, piece.py:7)
       about 285,120 items at closing, gaining 1,440 a day
       piece.py:15 adds at intervals: by_minute[now.strftime("%Y-%m-%d %H:%M")] = level

    3. by_day (dict, piece.py:6)
       about 198 items at closing, gaining 1 a day
       piece.py:14 adds at intervals: by_day[date.today()] = level

    Bounded: by_hour, by_weekday
    Imported but not read: sensor

    """
  with_piece(python, () => {
    expect run_command("piece.py {rates}") == CommandResult { exit_code: 1, stdout }
  })
}

test "a short cooldown leaves one addition for each visitor, however it's written" with scenarios {
  python = """
    import time
    import door
    photos = [0, 0]
    sounds = [0]
    prints = []
    last_photo = 0
    last_sound = 0
    last_print = 0
    while True:
        if door.new_visitor():
            if time.time() - last_photo > 5:
                last_photo = time.time()
                photos.append(door.photograph())
        if door.new_visitor() and time.time() - last_sound > 5:
            last_sound = time.time()
            sounds.append(door.record())
        if time.time() - last_print > 5 and door.new_visitor():
            last_print = time.time()
            prints.append(door.scan())
    """
  stdout = """
    Main loop: piece.py:9
    {heading}

    1. photos (list, piece.py:3)
       about 99,002 items at closing, gaining 500 a day
       piece.py:13 adds for each visitor: photos.append(door.photograph())

    2. sounds (list, piece.py:4)
       about 99,001 items at closing, gaining 500 a day
       piece.py:16 adds for each visitor: sounds.append(door.record())

    3. prints (list, piece.py:5)
       about 99,000 items at closing, gaining 500 a day
       piece.py:19 adds for each visitor: prints.append(door.scan())

    Imported but not read: door

    """
  with_piece(python, () => {
    expect run_command("piece.py {rates}") == CommandResult { exit_code: 1, stdout }
  })
}

test "a long cooldown sets the pace, however it's written" with scenarios {
  python = """
    import time
    import door
    photos = [0, 0]
    sounds = [0]
    prints = []
    last_photo = 0
    last_sound = 0
    last_print = 0
    while True:
        if door.new_visitor():
            if time.time() - last_photo > 600:
                last_photo = time.time()
                photos.append(door.photograph())
        if door.new_visitor() and time.time() - last_sound > 600:
            last_sound = time.time()
            sounds.append(door.record())
        if time.time() - last_print > 600 and door.new_visitor():
            last_print = time.time()
            prints.append(door.scan())
    """
  stdout = """
    Main loop: piece.py:9
    {heading}

    1. photos (list, piece.py:3)
       about 28,514 items at closing, gaining 144 a day
       piece.py:13 adds at intervals: photos.append(door.photograph())

    2. sounds (list, piece.py:4)
       about 28,513 items at closing, gaining 144 a day
       piece.py:16 adds at intervals: sounds.append(door.record())

    3. prints (list, piece.py:5)
       about 28,512 items at closing, gaining 144 a day
       piece.py:19 adds at intervals: prints.append(door.scan())

    Imported but not read: door

    """
  with_piece(python, () => {
    expect run_command("piece.py {rates}") == CommandResult { exit_code: 1, stdout }
  })
}

test "lists that are trimmed together are bounded" with scenarios {
  python = """
    import camera
    xs = []
    ys = []
    times = []
    levels = []
    while True:
        xs.append(camera.x())
        ys.append(camera.y())
        if len(xs) > 300:
            xs.pop(0)
            ys.pop(0)
        times.append(camera.time())
        levels.append(camera.level())
        if len(times) > 300:
            times = times[-300:]
            levels = levels[-300:]
    """
  stdout = """
    Main loop: piece.py:6
    {heading}

    No collection appears to grow without bound.

    Bounded: xs, ys, times, levels
    Imported but not read: camera

    """
  with_piece(python, () => {
    expect run_command("piece.py {rates}") == CommandResult { stdout }
  })
}

test "lists that are out of step aren't bounded by each other's size" with scenarios {
  python = """
    import camera
    names = []
    images = []
    xs = []
    ys = [0]
    while True:
        if camera.new_visitor():
            names.append(camera.name())
        images.append(camera.read())
        if len(names) > 300:
            names.pop(0)
            images.pop(0)
        xs.append(camera.x())
        ys.append(camera.y())
        if len(xs) > 300:
            xs.clear()
            ys.pop(0)
    """
  stdout = """
    Main loop: piece.py:6
    {heading}

    1. ys (list, piece.py:5)
       about 513,216,001 items at closing, gaining 2,592,000 a day
       piece.py:14 adds every frame: ys.append(camera.y())
       piece.py:17 removes only sometimes: ys.pop(0)
       What's taken out only sometimes is set only against what's added along with it.

    2. images (list, piece.py:3)
       about 513,216,000 items at closing, gaining 2,592,000 a day
       piece.py:9 adds every frame: images.append(camera.read())
       piece.py:12 removes only sometimes: images.pop(0)
       What's taken out only sometimes is set only against what's added along with it.

    Bounded: names, xs
    Imported but not read: camera

    """
  with_piece(python, () => {
    expect run_command("piece.py {rates}") == CommandResult { exit_code: 1, stdout }
  })
}

test "emptying one row hides no other's leak" with scenarios {
  python = """
    import sensor
    class Voice:
        def __init__(self):
            self.heard = []
    rows = [[], []]
    lanes = [[] for _ in range(4)]
    voices = [Voice() for _ in range(3)]
    while True:
        rows[1].append(sensor.read())
        rows[0].clear()
        for lane in lanes:
            lane.append(sensor.read())
        lanes[sensor.shown()].clear()
        for voice in voices:
            voice.heard.append(sensor.read())
        voices[0].heard.clear()
    """
  stdout = """
    Main loop: piece.py:8
    {heading}

    1. lanes[…] (list, piece.py:6)
       about 2,052,864,000 items at closing, gaining 10,368,000 a day
       piece.py:12 adds every frame: lane.append(sensor.read())
       piece.py:13 resets only sometimes: lanes[sensor.shown()].clear()
       What's taken out only sometimes is set only against what's added along with it.

    2. voices[…].heard (list, piece.py:4)
       about 1,539,648,000 items at closing, gaining 7,776,000 a day
       piece.py:15 adds every frame: voice.heard.append(sensor.read())
       piece.py:16 resets only sometimes: voices[0].heard.clear()
       What's taken out only sometimes is set only against what's added along with it.

    3. rows[…] (list, piece.py:5)
       about 513,216,000 items at closing, gaining 2,592,000 a day
       piece.py:9 adds every frame: rows[1].append(sensor.read())
       piece.py:10 resets only sometimes: rows[0].clear()
       What's taken out only sometimes is set only against what's added along with it.

    Imported but not read: sensor

    """
  with_piece(python, () => {
    expect run_command("piece.py {rates}") == CommandResult { exit_code: 1, stdout }
  })
}

test "a subclass, a queue and a tuple are weighed as a list is" with scenarios {
  python = """
    import queue
    import time
    import sensor
    class Trail(list):
        def draw(self):
            sensor.draw(len(self))
    class Diary(dict):
        def note(self, entry):
            self[time.time()] = entry
    trail = Trail([0])
    diary = Diary()
    jobs = queue.Queue()
    path = (0, 0)
    while True:
        trail.append(sensor.read())
        trail.draw()
        path += (sensor.read(),)
        jobs.put(sensor.read())
        if sensor.is_ready():
            sensor.send(jobs.get())
        if sensor.new_visitor():
            diary.note(sensor.read())
    """
  stdout = """
    Main loop: piece.py:14
    {heading}

    1. path (tuple, piece.py:13)
       about 513,216,002 items at closing, gaining 2,592,000 a day
       piece.py:17 adds every frame: path += (sensor.read(),)

    2. trail (list, piece.py:10)
       about 513,216,001 items at closing, gaining 2,592,000 a day
       piece.py:15 adds every frame: trail.append(sensor.read())

    3. jobs (queue, piece.py:12)
       about 513,216,000 items at closing, gaining 2,592,000 a day
       piece.py:18 adds every frame: jobs.put(sensor.read())
       piece.py:20 removes only sometimes: sensor.send(jobs.get())
       What's taken out only sometimes is set only against what's added along with it.

    4. diary (dict, piece.py:11)
       about 99,000 items at closing, gaining 500 a day
       piece.py:9 adds for each visitor: self[time.time()] = entry

    Imported but not read: sensor

    """
  with_piece(python, () => {
    expect run_command("piece.py {rates}") == CommandResult { exit_code: 1, stdout }
  })
}

test "an array and a sprite group are listed as not weighed" with scenarios {
  python = """
    import queue
    import numpy as np
    import pygame
    import sensor
    latest = queue.Queue(maxsize=4)
    inbox = queue.Queue()
    recent = ()
    samples = np.array([])
    sparks = pygame.sprite.Group()
    while True:
        if not latest.full():
            latest.put(sensor.read())
        inbox.put(sensor.read())
        while not inbox.empty():
            sensor.play(inbox.get())
        recent = (recent + (sensor.read(),))[-60:]
        samples = np.append(samples, sensor.read())
        sparks.add(sensor.sprite())
    """
  stdout = """
    Main loop: piece.py:10
    {heading}

    No collection appears to grow without bound.

    Bounded: latest, inbox, recent
    Not weighed: samples (piece.py:17)
    Not weighed: sparks (piece.py:18)
    Imported but not read: numpy, pygame, sensor

    """
  with_piece(python, () => {
    expect run_command("piece.py {rates}") == CommandResult { stdout }
  })
}

test "a fraction's remainder is a new key each time" with scenarios {
  python = """
    import time
    import screen
    turned = \{0.0: None}
    phases = \{}
    halves = \{}
    degrees = \{}
    seconds = \{}
    angle = 0.0
    half = 0.0
    while True:
        angle = (angle + 0.0137) % 6.283
        turned[angle] = screen.rotate(angle)
        phases[time.time() % 60] = screen.level()
        half = (half + 0.5) % 360
        halves[half] = screen.rotate(half)
        degrees[round(angle, 2)] = screen.rotate(angle)
        seconds[int(time.time() % 60)] = screen.level()
    """
  stdout = """
    Main loop: piece.py:10
    {heading}

    1. turned (dict, piece.py:3)
       about 513,216,001 items at closing, gaining 2,592,000 a day
       piece.py:12 adds every frame: turned[angle] = screen.rotate(angle)

    2. phases (dict, piece.py:4)
       about 513,216,000 items at closing, gaining 2,592,000 a day
       piece.py:13 adds every frame: phases[time.time() % 60] = screen.level()

    Bounded: halves, degrees, seconds
    Imported but not read: screen

    """
  with_piece(python, () => {
    expect run_command("piece.py {rates}") == CommandResult { exit_code: 1, stdout }
  })
}

test "an idle check has no known rate" with scenarios {
  python = """
    import time
    import door
    dreams = []
    snaps = []
    last_seen = time.time()
    last_snap = time.time()
    while True:
        if door.new_visitor():
            last_seen = time.time()
        if time.time() - last_seen > 60:
            dreams.append(door.picture())
        if time.time() - last_snap > 60:
            last_snap = time.time()
            snaps.append(door.picture())
    """
  stdout = """
    Main loop: piece.py:7
    {heading}

    1. dreams (list, piece.py:3)
       up to 513,216,000 items at closing, gaining 2,592,000 a day
       piece.py:11 adds only sometimes: dreams.append(door.picture())

    2. snaps (list, piece.py:4)
       about 285,120 items at closing, gaining 1,440 a day
       piece.py:14 adds at intervals: snaps.append(door.picture())

    Imported but not read: door

    """
  with_piece(python, () => {
    expect run_command("piece.py {rates}") == CommandResult { exit_code: 1, stdout }
  })
}

test "two shares count the frames on which both hold" with scenarios {
  python = """
    import random
    import sensor
    nested = [0]
    joined = []
    beats = []
    sparks = []
    frame = 0
    while True:
        frame += 1
        if frame % 30 == 0:
            if frame % 1800 == 0:
                nested.append(sensor.read())
        if frame % 30 == 0 and frame % 1800 == 0:
            joined.append(sensor.read())
        if frame % 6 == 0 and frame % 4 == 0:
            beats.append(sensor.read())
        if frame % 10 == 0 and random.random() < 0.1:
            sparks.append(sensor.read())
    """
  stdout = """
    Main loop: piece.py:8
    {heading}

    1. beats (list, piece.py:5)
       about 42,768,000 items at closing, gaining 216,000 a day
       piece.py:16 adds at intervals: beats.append(sensor.read())

    2. sparks (list, piece.py:6)
       about 5,132,160 items at closing, gaining 25,920 a day
       piece.py:18 adds at intervals: sparks.append(sensor.read())

    3. nested (list, piece.py:3)
       about 285,121 items at closing, gaining 1,440 a day
       piece.py:12 adds at intervals: nested.append(sensor.read())

    4. joined (list, piece.py:4)
       about 285,120 items at closing, gaining 1,440 a day
       piece.py:14 adds at intervals: joined.append(sensor.read())

    Imported but not read: sensor

    """
  with_piece(python, () => {
    expect run_command("piece.py {rates}") == CommandResult { exit_code: 1, stdout }
  })
}

test "a copy that's trimmed in place bounds the list that it refills" with scenarios {
  python = """
    import sensor
    lanes = [[] for _ in range(4)]
    rows = [[] for _ in range(4)]
    pads = [[] for _ in range(4)]
    recent = []
    while True:
        for lane in lanes:
            lane.append(sensor.read())
        for each in lanes:
            if len(each) > 60:
                each.pop(0)
        channel = sensor.channel()
        rows[channel].append(sensor.read())
        if len(rows[channel]) > 60:
            rows[channel].pop(0)
        pad = pads[channel]
        pad.append(sensor.read())
        del pads[channel][:-60]
        recent.append(sensor.read())
        kept = recent.copy()
        del kept[:-100]
        recent.clear()
        recent.extend(kept)
    """
  stdout = """
    Main loop: piece.py:6
    {heading}

    No collection appears to grow without bound.

    Bounded: lanes[…], rows[…], pads[…], recent
    Imported but not read: sensor

    """
  with_piece(python, () => {
    expect run_command("piece.py {rates}") == CommandResult { stdout }
  })
}

test "what's reset on a schedule levels off" with scenarios {
  python = """
    import time
    import sensor
    batch = []
    minute = []
    takes = []
    log = []
    frame = 0
    count = 0
    last = time.time()
    while True:
        frame += 1
        batch.append(sensor.read())
        if frame % 3600 == 0:
            log.append(sum(batch))
            batch.clear()
        minute.append(sensor.read())
        minute.append(sensor.read())
        if time.time() - last > 60:
            last = time.time()
            minute = []
        takes.append(sensor.read())
        count += 1
        if count >= 900:
            count = 0
            takes.clear()
    """
  stdout = """
    Main loop: piece.py:10
    {heading}

    1. log (list, piece.py:6)
       about 142,560 items at closing, gaining 720 a day
       piece.py:14 adds at intervals: log.append(sum(batch))

    Levels off: minute (list, piece.py:4) at up to 3,602 items, by piece.py:20
    Levels off: batch (list, piece.py:3) at up to 3,600 items, by piece.py:15
    Levels off: takes (list, piece.py:5) at up to 900 items, by piece.py:25
    Imported but not read: sensor

    """
  with_piece(python, () => {
    expect run_command("piece.py {rates}") == CommandResult { exit_code: 1, stdout }
  })
}

test "a ceiling goes by the rates, unless the stay lasts all season" with scenarios {
  python = """
    import time
    import sensor
    hourly = [0, 0]
    guests = []
    blobs = []
    yearly = []
    frame = 0
    shot = time.time()
    hour = time.time()
    year = time.time()
    while True:
        frame += 1
        if time.time() - shot > 7:
            shot = time.time()
            hourly.append(sensor.read())
        if sensor.new_visitor():
            guests.append(sensor.read())
        if time.time() - hour > 3600:
            hour = time.time()
            hourly.clear()
            guests.clear()
        for blob in sensor.blobs():
            blobs.append(blob)
        if frame % 90 == 0:
            blobs.clear()
        yearly.append(sensor.read())
        if time.time() - year > 31536000:
            year = time.time()
            yearly.clear()
    """
  stdout = """
    Main loop: piece.py:11
    {heading}

    1. yearly (list, piece.py:6)
       about 513,216,000 items at closing, gaining 2,592,000 a day
       piece.py:26 adds every frame: yearly.append(sensor.read())
       piece.py:29 resets at intervals: yearly.clear()
       What's taken out only sometimes is set only against what's added along with it.

    Levels off: hourly (list, piece.py:3) at up to 517 items, by piece.py:20
    Levels off: guests (list, piece.py:4) at up to 500 items, by piece.py:21
    Levels off: blobs (list, piece.py:5) at perhaps more than 90 items, by piece.py:25
    Imported but not read: sensor

    """
  with_piece(python, () => {
    expect run_command("piece.py {rates}") == CommandResult { exit_code: 1, stdout }
  })
}

test "a schedule that can be skipped or put off is ranked" with scenarios {
  python = """
    import time
    import sensor
    outbox = []
    quiet = []
    score = []
    frame = 0
    hits = 0
    last = time.time()
    while True:
        frame += 1
        for _ in range(3):
            outbox.append(sensor.read())
        if frame % 600 == 0:
            try:
                sensor.upload(outbox)
                outbox.clear()
            except OSError:
                pass
        for _ in range(2):
            quiet.append(sensor.read())
        if sensor.new_visitor():
            last = time.time()
        if time.time() - last > 60:
            last = time.time()
            quiet.clear()
        score.append(sensor.read())
        if sensor.ready():
            hits += 1
        if hits % 100 == 0:
            score.clear()
    """
  stdout = """
    Main loop: piece.py:9
    {heading}

    1. outbox (list, piece.py:3)
       about 1,539,648,000 items at closing, gaining 7,776,000 a day
       piece.py:12 adds every frame: outbox.append(sensor.read())
       piece.py:16 resets only sometimes: outbox.clear()
       What's taken out only sometimes is set only against what's added along with it.

    2. quiet (list, piece.py:4)
       about 1,026,432,000 items at closing, gaining 5,184,000 a day
       piece.py:20 adds every frame: quiet.append(sensor.read())
       piece.py:25 resets at intervals: quiet.clear()
       What's taken out only sometimes is set only against what's added along with it.

    3. score (list, piece.py:5)
       about 513,216,000 items at closing, gaining 2,592,000 a day
       piece.py:26 adds every frame: score.append(sensor.read())
       piece.py:30 resets at intervals: score.clear()
       What's taken out only sometimes is set only against what's added along with it.

    Imported but not read: sensor

    """
  with_piece(python, () => {
    expect run_command("piece.py {rates}") == CommandResult { exit_code: 1, stdout }
  })
}

test "a window of time levels off" with scenarios {
  python = """
    import time
    from collections import deque
    import sensor
    stamps = deque()
    levels = []
    seen = \{}
    recent = deque(maxlen=60)
    while True:
        now = time.time()
        stamps.append(now)
        while stamps and now - stamps[0] > 1:
            stamps.popleft()
        levels.append((now, sensor.read()))
        levels = [(t, v) for t, v in levels if now - t < 300]
        seen[sensor.tag()] = now
        for tag in list(seen):
            if now - seen[tag] > 10:
                del seen[tag]
        recent.append(now)
    """
  stdout = """
    Main loop: piece.py:8
    {heading}

    No collection appears to grow without bound.

    Levels off: levels (list, piece.py:5) at up to 9,001 items, by piece.py:14
    Levels off: seen (dict, piece.py:6) at up to 301 items, by piece.py:18
    Levels off: stamps (deque, piece.py:4) at up to 31 items, by piece.py:12
    Bounded: recent
    Imported but not read: sensor

    """
  with_piece(python, () => {
    expect run_command("piece.py {rates}") == CommandResult { stdout }
  })
}

test "what has a lifetime levels off" with scenarios {
  python = """
    import random
    import sensor
    ripples = []
    sparks = []
    drops = []
    while True:
        if sensor.new_visitor():
            for _ in range(12):
                ripples.append(\{"radius": 0})
        for ripple in ripples[:]:
            ripple["radius"] += 3
            if ripple["radius"] >= 300:
                ripples.remove(ripple)
        if random.random() < 0.1:
            sparks.append([sensor.read(), random.randint(30, 90)])
        for spark in sparks:
            spark[1] -= 1
        sparks = [spark for spark in sparks if spark[1] > 0]
        drops.append(\{"age": 0})
        for drop in drops:
            drop["age"] += 1
            if drop["age"] >= 50:
                drops.remove(drop)
    """
  stdout = """
    Main loop: piece.py:6
    {heading}

    No collection appears to grow without bound.

    Levels off: ripples (list, piece.py:3) at up to 1,200 items, by piece.py:13
    Levels off: sparks (list, piece.py:4) at up to 90 items, by piece.py:18
    Levels off: drops (list, piece.py:5) at perhaps more than 50 items, by piece.py:23
    Imported but not read: sensor

    """
  with_piece(python, () => {
    expect run_command("piece.py {rates}") == CommandResult { stdout }
  })
}

test "a lifetime that can be put off is ranked" with scenarios {
  python = """
    import sensor
    class Mote:
        def __init__(self):
            self.life = 60
    fed = []
    paused = []
    exact = []
    cells = [Mote()]
    while True:
        for _ in range(3):
            fed.append(Mote())
        for mote in fed:
            mote.life -= 1
            if sensor.near(mote.life):
                mote.life = 60
        fed = [mote for mote in fed if mote.life > 0]
        for _ in range(2):
            paused.append(Mote())
        if sensor.ready():
            for mote in paused:
                mote.life -= 1
        paused = [mote for mote in paused if mote.life > 0]
        exact.append(Mote())
        for mote in exact:
            mote.life -= 7
        exact = [mote for mote in exact if mote.life != 0]
        for cell in cells[:]:
            cell.life -= 1
            if sensor.ready():
                cells.append(Mote())
        cells = [cell for cell in cells if cell.life > 0]
    """
  stdout = """
    Main loop: piece.py:9
    {heading}

    1. fed (list, piece.py:5)
       about 1,539,648,000 items at closing, gaining 7,776,000 a day
       piece.py:11 adds every frame: fed.append(Mote())
       piece.py:16 removes only sometimes: fed = [mote for mote in fed if mote.life > 0]
       What's taken out only sometimes is set only against what's added along with it.

    2. paused (list, piece.py:6)
       about 1,026,432,000 items at closing, gaining 5,184,000 a day
       piece.py:18 adds every frame: paused.append(Mote())
       piece.py:22 removes only sometimes: paused = [mote for mote in paused if mote.life > 0]
       What's taken out only sometimes is set only against what's added along with it.

    3. cells (list, piece.py:8)
       perhaps more than 513,216,001 items at closing, gaining 2,592,000 a day
       piece.py:30 adds only sometimes: cells.append(Mote())
       piece.py:31 removes only sometimes: cells = [cell for cell in cells if cell.life > 0]
       What's taken out only sometimes is set only against what's added along with it.

    4. exact (list, piece.py:7)
       about 513,216,000 items at closing, gaining 2,592,000 a day
       piece.py:23 adds every frame: exact.append(Mote())
       piece.py:26 removes only sometimes: exact = [mote for mote in exact if mote.life != 0]
       What's taken out only sometimes is set only against what's added along with it.

    Imported but not read: sensor

    """
  with_piece(python, () => {
    expect run_command("piece.py {rates}") == CommandResult { exit_code: 1, stdout }
  })
}

test "a loop over what levels off is as long as its ceiling" with scenarios {
  python = """
    import sensor
    class Ember:
        def __init__(self):
            self.life = 255
            self.trail = []
        def update(self):
            self.life -= 2
            self.trail.append(sensor.read())
    embers = []
    marks = []
    while True:
        for _ in range(5):
            embers.append(Ember())
        for ember in embers:
            ember.update()
            marks.append(ember.life)
        embers = [ember for ember in embers if ember.life > 0]
    """
  stdout = """
    Main loop: piece.py:11
    {heading}

    1. marks (list, piece.py:10)
       up to 328,458,240,000 items at closing, gaining 1,658,880,000 a day
       piece.py:16 adds only sometimes: marks.append(ember.life)

    Levels off: embers[…].trail (list, piece.py:5) at up to 81,920 items, by piece.py:17
    Levels off: embers (list, piece.py:9) at up to 640 items, by piece.py:17
    Imported but not read: sensor

    """
  with_piece(python, () => {
    expect run_command("piece.py {rates}") == CommandResult { exit_code: 1, stdout }
  })
}

test "a trail is ranked if something else keeps its ember" with scenarios {
  python = """
    import sensor
    class Ember:
        def __init__(self):
            self.life = 10
            self.trail = []
    embers = []
    album = []
    while True:
        new = Ember()
        embers.append(new)
        album.append(new)
        for ember in embers:
            ember.life -= 1
            ember.trail.append(sensor.read())
        embers = [ember for ember in embers if ember.life > 0]
    """
  stdout = """
    Main loop: piece.py:8
    {heading}

    1. embers[…].trail (list, piece.py:5)
       up to 5,132,160,000 items at closing, gaining 25,920,000 a day
       piece.py:14 adds only sometimes: ember.trail.append(sensor.read())

    2. album (list, piece.py:7)
       about 513,216,000 items at closing, gaining 2,592,000 a day
       piece.py:11 adds every frame: album.append(new)

    Levels off: embers (list, piece.py:6) at up to 10 items, by piece.py:15
    Imported but not read: sensor

    """
  with_piece(python, () => {
    expect run_command("piece.py {rates}") == CommandResult { exit_code: 1, stdout }
  })
}

test "a restart levels off what no line removes from" with scenarios {
  python = """
    import time
    import sensor
    trail = []
    portraits = \{}
    snapshots = []
    recent = []
    last = time.time()
    while True:
        trail.append(sensor.read())
        if sensor.new_visitor():
            portraits[time.time()] = sensor.read()
        if time.time() - last > 60:
            last = time.time()
            snapshots.append(sensor.read())
        recent.append(sensor.read())
        if len(recent) > 100:
            recent.pop(0)
    """
  stdout = """
    Main loop: piece.py:8
    {heading}, restarted every day

    No collection appears to grow without bound.

    Levels off: trail (list, piece.py:3) at up to 2,592,000 items, by the restart
    Levels off: snapshots (list, piece.py:5) at up to 1,440 items, by the restart
    Levels off: portraits (dict, piece.py:4) at up to 500 items, by the restart
    Bounded: recent
    Imported but not read: sensor

    """
  with_piece(python, () => {
    expect run_command("piece.py {rates} --restart 1") == CommandResult { stdout }
  })
}

test "a restart's ceiling is worked out and worded as any other is" with scenarios {
  python = """
    import random
    import sensor
    stars = [0, 0, 0]
    marks = []
    names = []
    while True:
        if random.random() < 0.01:
            stars.append(sensor.read())
        for blob in sensor.blobs():
            marks.append(blob)
        if sensor.new_visitor():
            names.append(sensor.read())
            stars.clear()
    """
  stdout = """
    Main loop: piece.py:6
    {heading}, restarted every 7 days

    No collection appears to grow without bound.

    Levels off: stars (list, piece.py:3) at up to 18,144,003 items, by the restart
    Levels off: marks (list, piece.py:4) at perhaps more than 18,144,000 items, by the restart
    Levels off: names (list, piece.py:5) at up to 3,500 items, by the restart
    Imported but not read: sensor

    """
  with_piece(python, () => {
    expect run_command("piece.py {rates} --restart 7") == CommandResult { stdout }
  })
}

test "the shortest stay counts, and the program's line wins a tie with the restart" with scenarios {
  python = """
    import time
    import sensor
    batch = []
    daily = []
    week = []
    timed = []
    frame = 0
    last = time.time()
    while True:
        frame += 1
        batch.append(sensor.read())
        if frame % 3600 == 0:
            batch.clear()
        daily.append(sensor.read())
        if frame % 2592000 == 0:
            daily.clear()
        week.append(time.time())
        week = [t for t in week if time.time() - t < 604800]
        timed.append(sensor.read())
        if time.time() - last > 86400:
            last = time.time()
            timed.clear()
    """
  stdout = """
    Main loop: piece.py:9
    {heading}, restarted every day

    No collection appears to grow without bound.

    Levels off: daily (list, piece.py:4) at up to 2,592,000 items, by piece.py:16
    Levels off: week (list, piece.py:5) at up to 2,592,000 items, by the restart
    Levels off: timed (list, piece.py:6) at up to 2,592,000 items, by the restart
    Levels off: batch (list, piece.py:3) at up to 3,600 items, by piece.py:13
    Imported but not read: sensor

    """
  with_piece(python, () => {
    expect run_command("piece.py {rates} --restart 1") == CommandResult { stdout }
  })
}

test "a loop over what the restart levels off is as long as its ceiling" with scenarios {
  python = """
    import sensor
    names = []
    echoes = []
    while True:
        for name in names:
            echoes.append(name)
        if sensor.new_visitor():
            names.append(sensor.read())
    """
  stdout = """
    Main loop: piece.py:4
    {heading}, restarted every day

    No collection appears to grow without bound.

    Levels off: echoes (list, piece.py:3) at up to 1,296,000,000 items, by the restart
    Levels off: names (list, piece.py:2) at up to 500 items, by the restart
    Imported but not read: sensor

    """
  with_piece(python, () => {
    expect run_command("piece.py {rates} --restart 1") == CommandResult { stdout }
  })
}

test "what's added to from a loop over itself is ranked in spite of a restart" with scenarios {
  python = """
    import sensor
    branches = [0]
    trail = []
    while True:
        for branch in branches[:]:
            branches.append(branch + 1)
        trail.append(sensor.read())
    """
  stdout = """
    Main loop: piece.py:4
    {heading}, restarted every day

    1. branches (list, piece.py:2)
       perhaps more than 513,216,001 items at closing, gaining 2,592,000 a day
       piece.py:6 adds once it's large: branches.append(branch + 1)

    Levels off: trail (list, piece.py:3) at up to 2,592,000 items, by the restart
    Imported but not read: sensor

    """
  with_piece(python, () => {
    expect run_command("piece.py {rates} --restart 1") == CommandResult { exit_code: 1, stdout }
  })
}

test "a restart's frames are rounded up" with scenarios {
  python = """
    import sensor
    trail = []
    while True:
        trail.append(sensor.read())
    """
  stdout = """
    Main loop: piece.py:3
    From 2027-05-08 through 2027-11-21: 198 days, 410,162,228 frames, 99,000 visitors, restarted every 197 days

    No collection appears to grow without bound.

    Levels off: trail (list, piece.py:2) at up to 408,090,701 items, by the restart
    Imported but not read: sensor

    """
  with_piece(python, () => {
    expect run_command("piece.py {rates} --fps 23.976 --restart 197") == CommandResult { stdout }
  })
}

const plain_leak = "import sensor\ntrail = []\nwhile True:\n    trail.append(sensor.read())"

test "a restart that never comes changes nothing" with scenarios {
  days = each("198", "199", "99999999999999999999")
  stdout = """
    Main loop: piece.py:3
    {heading}

    1. trail (list, piece.py:2)
       about 513,216,000 items at closing, gaining 2,592,000 a day
       piece.py:4 adds every frame: trail.append(sensor.read())

    Imported but not read: sensor

    """
  with_piece(plain_leak, () => {
    expect run_command("piece.py {rates} --restart {days}")
      == CommandResult { exit_code: 1, stdout }
  })
}

test "the days between restarts are a whole number, 1 or more" with scenarios {
  days = each("0", "-1", "-99999999999999999999", "1.5", "7d", "weekly", "")
  with_piece(plain_leak, () => {
    result = run_command("piece.py {rates} --restart {days}")
    expect result.exit_code == 2 and result.stdout == "" and result.stderr.contains("--restart")
  })
}

test "the help gives the restart" with scenarios {
  with_piece(plain_leak, () => {
    expect run_command("--help").stdout.contains("--restart DAYS")
  })
}

test "a restart doesn't empty what's kept in a text file or a folder" with scenarios {
  python = """
    import os, time
    import sensor
    wishes = open("wishes.txt").read().splitlines()
    faces = [sensor.load(name) for name in os.listdir("faces")]
    arrivals = []
    while True:
        if sensor.new_visitor():
            wish = sensor.listen()
            wishes.append(wish)
            with open("wishes.txt", "a") as file:
                file.write(wish + "\\n")
            for side in ("left", "right"):
                face = sensor.photograph(side)
                faces.append(face)
                face.save(f"faces/\{time.time()}\{side}.png")
            arrivals.append(time.time())
    """
  stdout = """
    Main loop: piece.py:6
    {heading}, restarted every day

    1. faces (list, piece.py:4)
       about 198,000 items at closing, gaining 1,000 a day
       piece.py:14 adds for each visitor: faces.append(face)

    2. wishes (list, piece.py:3)
       about 99,000 items at closing, gaining 500 a day
       piece.py:9 adds for each visitor: wishes.append(wish)

    Levels off: arrivals (list, piece.py:5) at up to 500 items, by the restart
    Imported but not read: sensor

    """
  with_piece(python, () => {
    expect run_command("piece.py {rates} --restart 1") == CommandResult { exit_code: 1, stdout }
  })
}

test "a restart doesn't empty the lists of an object that's filled from loaded data"
    with scenarios {
  python = """
    import json, os
    import sensor
    class State:
        def __init__(self):
            self.names = []
    state = State()
    if os.path.exists("state.json"):
        state.__dict__.update(json.load(open("state.json")))
    trail = []
    while True:
        trail.append(sensor.read())
        if sensor.new_visitor():
            state.names.append(sensor.read())
            with open("state.json", "w") as file:
                json.dump(state.__dict__, file)
    """
  stdout = """
    Main loop: piece.py:10
    {heading}, restarted every day

    1. state.names (list, piece.py:5)
       about 99,000 items at closing, gaining 500 a day
       piece.py:13 adds for each visitor: state.names.append(sensor.read())

    Levels off: trail (list, piece.py:9) at up to 2,592,000 items, by the restart
    Imported but not read: sensor

    """
  with_piece(python, () => {
    expect run_command("piece.py {rates} --restart 1") == CommandResult { exit_code: 1, stdout }
  })
}

test "trimming one name doesn't hide a list that grows under another" with scenarios {
  python = """
    import sensor
    class Recorder:
        def __init__(self, log):
            self.log = log
    trail = []
    recorder = Recorder(trail)
    levels = []
    shown = levels
    recent = []
    while True:
        recorder.log.append(sensor.read())
        trail = trail[-100:]
        levels.append(sensor.read())
        shown[:] = shown[-100:]
        recent.append(sensor.read())
        recent = recent[-100:]
    """
  stdout = """
    Main loop: piece.py:10
    {heading}

    1. recorder.log (list, piece.py:5)
       about 513,216,000 items at closing, gaining 2,592,000 a day
       piece.py:11 adds every frame: recorder.log.append(sensor.read())

    Bounded: levels, recent
    Imported but not read: sensor

    """
  with_piece(python, () => {
    expect run_command("piece.py {rates}") == CommandResult { exit_code: 1, stdout }
  })
}

test "a list that an animation hands to its callback is weighed" with scenarios {
  python = """
    import matplotlib.pyplot as plt
    from matplotlib.animation import FuncAnimation
    import sensor
    xs = []
    ys = []
    def animate(i, xs, ys):
        xs.append(i)
        ys.append(sensor.read())
        del xs[:-20]
        ys = ys[-20:]
        plt.plot(xs, ys)
    anim = FuncAnimation(plt.figure(), animate, fargs=(xs, ys), interval=33)
    plt.show()
    """
  stdout = """
    Main loop: piece.py:12
    {heading}

    1. ys (list, piece.py:5)
       about 513,216,000 items at closing, gaining 2,592,000 a day
       piece.py:8 adds every frame: ys.append(sensor.read())

    Bounded: xs
    Imported but not read: matplotlib.pyplot, matplotlib.animation, sensor

    """
  with_piece(python, () => {
    expect run_command("piece.py {rates}") == CommandResult { exit_code: 1, stdout }
  })
}

const retrying = """
  import time
  import port
  def run():
      lines = []
      while True:
          lines.append(port.readline())
  while True:
      try:
          run()
      except Exception:
          time.sleep(5)
  """

test "a loop that retries doesn't hide the real one" with scenarios {
  message = "piece.py:5: this loop keeps adding to lines, and may be the real main loop. "
    + "Name the right one with --loop"
  with_piece(retrying, () => {
    expect run_command("piece.py {rates}") == refusal(message)
    expect run_command("piece.py {rates} --restart 1") == refusal(message)
    expect run_command("piece.py {rates} --loop 5").stdout.contains("1. lines (list, piece.py:4)")
    expect run_command("piece.py {rates} --loop 7").exit_code == 0
  })
}

test "a loop that empties a queue, or lasts while a visitor stays, isn't refused" with scenarios {
  python = """
    import queue, time
    import sensor
    inbox = queue.Queue()
    sensor.connect(inbox)
    while True:
        batch = []
        try:
            while True:
                batch.append(inbox.get_nowait())
        except queue.Empty:
            sensor.draw(batch)
        clip = []
        while sensor.visitor_present():
            clip.append(sensor.read())
            time.sleep(1 / 30)
        sensor.play(clip)
    """
  stdout = """
    Main loop: piece.py:5
    {heading}

    No collection appears to grow without bound.

    Imported but not read: sensor

    """
  with_piece(python, () => {
    expect run_command("piece.py {rates}") == CommandResult { stdout }
  })
}

test "a slow timer's removal doesn't cancel a faster one's addition" with scenarios {
  python = """
    import pyglet
    import sensor
    jobs = []
    greetings = []
    def update(dt):
        jobs.append(dt)
        if sensor.new_visitor():
            greetings.append(sensor.read())
    def work(dt):
        if jobs:
            jobs.pop(0)
        if greetings:
            greetings.pop(0)
    pyglet.clock.schedule_interval(update, 1 / 30)
    pyglet.clock.schedule_interval(work, 0.5)
    pyglet.app.run()
    """
  stdout = """
    Main loop: piece.py:14, piece.py:15
    {heading}

    1. jobs (list, piece.py:3)
       about 513,216,000 items at closing, gaining 2,592,000 a day
       piece.py:6 adds every frame: jobs.append(dt)
       piece.py:11 removes at intervals: jobs.pop(0)
       What's taken out only sometimes is set only against what's added along with it.

    Bounded: greetings
    Imported but not read: pyglet, sensor

    """
  with_piece(python, () => {
    expect run_command("piece.py {rates}") == CommandResult { exit_code: 1, stdout }
  })
}

test "a thread that adds faster than the main loop removes is ranked" with scenarios {
  python = """
    import queue, threading, time
    import sensor
    samples = queue.Queue()
    def listen():
        while True:
            samples.put(sensor.read())
            time.sleep(0.01)
    threading.Thread(target=listen).start()
    while True:
        sensor.draw(samples.get())
        time.sleep(1 / 30)
    """
  stdout = """
    Main loop: piece.py:9, piece.py:5
    {heading}

    1. samples (queue, piece.py:3)
       about 1,197,504,000 items at closing, gaining 6,048,000 a day
       piece.py:6 adds at intervals: samples.put(sensor.read())
       piece.py:10 removes every frame: sensor.draw(samples.get())

    Imported but not read: sensor

    """
  with_piece(python, () => {
    expect run_command("piece.py {rates}") == CommandResult { exit_code: 1, stdout }
  })
}
