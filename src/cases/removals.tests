// Whole reports on removals that do or don't cancel an addition.
import server/scenarios
import ./command { all_clear, grows, heading, leaks }

test "a removal that follows a caught failure is reported as happening only sometimes"
    with scenarios {
  python = """
    import camera
    centres = [0, 0, 0]
    replies = [0, 0]
    levels = [0]
    poses = []
    recent = []
    while True:
        reading = camera.read()
        centres.append(reading)
        replies.append(reading)
        levels.append(reading)
        poses.append(reading)
        area = camera.area()
        try:
            scale = 100 / area
            centres.pop(0)
        except ZeroDivisionError:
            pass
        try:
            reply = reading["reply"]
            replies.pop(0)
        except KeyError:
            pass
        try:
            level = int(reading)
            levels.pop(0)
        except ValueError:
            pass
        try:
            nose = reading.pose.nose
            poses.pop(0)
        except AttributeError:
            pass
        try:
            recent.append(100 / area)
            if len(recent) > 60:
                recent.pop(0)
        except ZeroDivisionError:
            pass
    """
  stdout = """
    Main loop: piece.py:7
    {heading}

    1. centres (list, piece.py:2)
       about 513,216,003 items at closing, gaining 2,592,000 a day
       piece.py:9 adds every frame: centres.append(reading)
       piece.py:16 removes only sometimes: centres.pop(0)
       What's taken out only sometimes is set only against what's added along with it.

    2. replies (list, piece.py:3)
       about 513,216,002 items at closing, gaining 2,592,000 a day
       piece.py:10 adds every frame: replies.append(reading)
       piece.py:21 removes only sometimes: replies.pop(0)
       What's taken out only sometimes is set only against what's added along with it.

    3. levels (list, piece.py:4)
       about 513,216,001 items at closing, gaining 2,592,000 a day
       piece.py:11 adds every frame: levels.append(reading)
       piece.py:26 removes only sometimes: levels.pop(0)
       What's taken out only sometimes is set only against what's added along with it.

    4. poses (list, piece.py:5)
       about 513,216,000 items at closing, gaining 2,592,000 a day
       piece.py:12 adds every frame: poses.append(reading)
       piece.py:31 removes only sometimes: poses.pop(0)
       What's taken out only sometimes is set only against what's added along with it.

    Bounded: recent
    Imported but not read: camera

    """
  expect grows(python) == leaks(stdout)
}

test "lists that are trimmed together are bounded" with scenarios {
  python = """
    import camera
    xs = []
    ys = []
    times = []
    levels = []
    while True:
        xs.append(camera.x())
        ys.append(camera.y())
        if len(xs) > 300:
            xs.pop(0)
            ys.pop(0)
        times.append(camera.time())
        levels.append(camera.level())
        if len(times) > 300:
            times = times[-300:]
            levels = levels[-300:]
    """
  stdout = """
    Main loop: piece.py:6
    {heading}

    No collection appears to grow without bound.

    Bounded: xs, ys, times, levels
    Imported but not read: camera

    """
  expect grows(python) == all_clear(stdout)
}

test "lists that are out of step aren't bounded by each other's size" with scenarios {
  python = """
    import camera
    names = []
    images = []
    xs = []
    ys = [0]
    while True:
        if camera.new_visitor():
            names.append(camera.name())
        images.append(camera.read())
        if len(names) > 300:
            names.pop(0)
            images.pop(0)
        xs.append(camera.x())
        ys.append(camera.y())
        if len(xs) > 300:
            xs.clear()
            ys.pop(0)
    """
  stdout = """
    Main loop: piece.py:6
    {heading}

    1. ys (list, piece.py:5)
       about 513,216,001 items at closing, gaining 2,592,000 a day
       piece.py:14 adds every frame: ys.append(camera.y())
       piece.py:17 removes only sometimes: ys.pop(0)
       What's taken out only sometimes is set only against what's added along with it.

    2. images (list, piece.py:3)
       about 513,216,000 items at closing, gaining 2,592,000 a day
       piece.py:9 adds every frame: images.append(camera.read())
       piece.py:12 removes only sometimes: images.pop(0)
       What's taken out only sometimes is set only against what's added along with it.

    Bounded: names, xs
    Imported but not read: camera

    """
  expect grows(python) == leaks(stdout)
}

test "emptying one row hides no other's leak" with scenarios {
  python = """
    import sensor
    class Voice:
        def __init__(self):
            self.heard = []
    rows = [[], []]
    lanes = [[] for _ in range(4)]
    voices = [Voice() for _ in range(3)]
    while True:
        rows[1].append(sensor.read())
        rows[0].clear()
        for lane in lanes:
            lane.append(sensor.read())
        lanes[sensor.shown()].clear()
        for voice in voices:
            voice.heard.append(sensor.read())
        voices[0].heard.clear()
    """
  stdout = """
    Main loop: piece.py:8
    {heading}

    1. lanes[…] (list, piece.py:6)
       about 2,052,864,000 items at closing, gaining 10,368,000 a day
       piece.py:12 adds every frame: lane.append(sensor.read())
       piece.py:13 resets only sometimes: lanes[sensor.shown()].clear()
       What's taken out only sometimes is set only against what's added along with it.

    2. voices[…].heard (list, piece.py:4)
       about 1,539,648,000 items at closing, gaining 7,776,000 a day
       piece.py:15 adds every frame: voice.heard.append(sensor.read())
       piece.py:16 resets only sometimes: voices[0].heard.clear()
       What's taken out only sometimes is set only against what's added along with it.

    3. rows[…] (list, piece.py:5)
       about 513,216,000 items at closing, gaining 2,592,000 a day
       piece.py:9 adds every frame: rows[1].append(sensor.read())
       piece.py:10 resets only sometimes: rows[0].clear()
       What's taken out only sometimes is set only against what's added along with it.

    Imported but not read: sensor

    """
  expect grows(python) == leaks(stdout)
}

test "a copy that's trimmed in place bounds the list that it refills" with scenarios {
  python = """
    import sensor
    lanes = [[] for _ in range(4)]
    rows = [[] for _ in range(4)]
    pads = [[] for _ in range(4)]
    recent = []
    while True:
        for lane in lanes:
            lane.append(sensor.read())
        for each in lanes:
            if len(each) > 60:
                each.pop(0)
        channel = sensor.channel()
        rows[channel].append(sensor.read())
        if len(rows[channel]) > 60:
            rows[channel].pop(0)
        pad = pads[channel]
        pad.append(sensor.read())
        del pads[channel][:-60]
        recent.append(sensor.read())
        kept = recent.copy()
        del kept[:-100]
        recent.clear()
        recent.extend(kept)
    """
  stdout = """
    Main loop: piece.py:6
    {heading}

    No collection appears to grow without bound.

    Bounded: lanes[…], rows[…], pads[…], recent
    Imported but not read: sensor

    """
  expect grows(python) == all_clear(stdout)
}

test "trimming one name doesn't hide a list that grows under another" with scenarios {
  python = """
    import sensor
    class Recorder:
        def __init__(self, log):
            self.log = log
    trail = []
    recorder = Recorder(trail)
    levels = []
    shown = levels
    recent = []
    while True:
        recorder.log.append(sensor.read())
        trail = trail[-100:]
        levels.append(sensor.read())
        shown[:] = shown[-100:]
        recent.append(sensor.read())
        recent = recent[-100:]
    """
  stdout = """
    Main loop: piece.py:10
    {heading}

    1. recorder.log (list, piece.py:5)
       about 513,216,000 items at closing, gaining 2,592,000 a day
       piece.py:11 adds every frame: recorder.log.append(sensor.read())

    Bounded: levels, recent
    Imported but not read: sensor

    """
  expect grows(python) == leaks(stdout)
}
