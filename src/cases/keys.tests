// Whole reports on dictionaries and their keys.
import server/scenarios
import ./command { grows, heading, leaks }

test "an enumeration's members, and whole numbers between constants, are fixed keys"
    with scenarios {
  python = """
    from enum import Enum, auto
    import sensor
    class Mood(Enum):
        CALM = auto()
        STORM = auto()
    lights = \{}
    time_in = \{}
    ring = \{}
    channels = \{}
    bins = \{}
    takes = \{}
    mood = Mood.CALM
    slot = 0
    shot = 0
    while True:
        for each in Mood:
            lights[each] = sensor.read()
        if sensor.is_loud():
            mood = Mood.STORM
        time_in[mood.name] = time_in.get(mood.name, 0) + 1
        slot += 1
        if slot >= 10:
            slot = 0
        ring[slot] = sensor.read()
        channel = 0
        while channel < 8:
            channels[channel] = sensor.read()
            channel += 1
        bins[max(0, min(9, int(sensor.read())))] = 1
        shot += 1
        if sensor.is_dark():
            shot = 0
        takes[shot] = sensor.read()
    """
  stdout = """
    Main loop: piece.py:15
    {heading}

    1. takes (dict, piece.py:11)
       about 513,216,000 items at closing, gaining 2,592,000 a day
       piece.py:33 adds every frame: takes[shot] = sensor.read()

    Bounded: lights, time_in, ring, channels, bins
    Imported but not read: sensor

    """
  expect grows(python) == leaks(stdout)
}

test "a visitor's key from the clock adds no more often than either" with scenarios {
  python = """
    import time
    import door
    days = \{}
    arrivals = \{}
    while True:
        if door.new_visitor():
            days[time.strftime("%Y-%m-%d")] = True
            arrivals[time.strftime("%Y-%m-%d %H:%M:%S")] = door.photograph()
    """
  stdout = """
    Main loop: piece.py:5
    {heading}

    1. arrivals (dict, piece.py:4)
       about 99,000 items at closing, gaining 500 a day
       piece.py:8 adds for each visitor: arrivals[time.strftime("%Y-%m-%d %H:%M:%S")] = door.photograph()

    2. days (dict, piece.py:3)
       about 198 items at closing, gaining 1 a day
       piece.py:7 adds at intervals: days[time.strftime("%Y-%m-%d")] = True

    Imported but not read: door

    """
  expect grows(python) == leaks(stdout)
}

test "a key from the clock grows at the pace of its finest part, if it holds the date"
    with scenarios {
  python = """
    import time
    from datetime import date, datetime
    import sensor
    by_hour = \{}
    by_weekday = \{}
    by_day = \{}
    by_minute = \{}
    by_second = \{}
    while True:
        now = datetime.now()
        level = sensor.read()
        by_hour[time.strftime("%H:00")] = level
        by_weekday[now.strftime("%A")] = level
        by_day[date.today()] = level
        by_minute[now.strftime("%Y-%m-%d %H:%M")] = level
        by_second[f"\{now.month}-\{now.day} \{now.hour}:\{now.minute}:\{now.second}"] = level
    """
  stdout = """
    Main loop: piece.py:9
    {heading}

    1. by_second (dict, piece.py:8)
       about 17,107,200 items at closing, gaining 86,400 a day
       piece.py:16 adds at intervals: by_second[f"\{now.month}-\{now.day} \{now.hour}:\{now.minute}:\{now.second}"] = level

    2. by_minute (dict, piece.py:7)
       about 285,120 items at closing, gaining 1,440 a day
       piece.py:15 adds at intervals: by_minute[now.strftime("%Y-%m-%d %H:%M")] = level

    3. by_day (dict, piece.py:6)
       about 198 items at closing, gaining 1 a day
       piece.py:14 adds at intervals: by_day[date.today()] = level

    Bounded: by_hour, by_weekday
    Imported but not read: sensor

    """
  expect grows(python) == leaks(stdout)
}

test "a fraction's remainder is a new key each time" with scenarios {
  python = """
    import time
    import screen
    turned = \{0.0: None}
    phases = \{}
    halves = \{}
    degrees = \{}
    seconds = \{}
    angle = 0.0
    half = 0.0
    while True:
        angle = (angle + 0.0137) % 6.283
        turned[angle] = screen.rotate(angle)
        phases[time.time() % 60] = screen.level()
        half = (half + 0.5) % 360
        halves[half] = screen.rotate(half)
        degrees[round(angle, 2)] = screen.rotate(angle)
        seconds[int(time.time() % 60)] = screen.level()
    """
  stdout = """
    Main loop: piece.py:10
    {heading}

    1. turned (dict, piece.py:3)
       about 513,216,001 items at closing, gaining 2,592,000 a day
       piece.py:12 adds every frame: turned[angle] = screen.rotate(angle)

    2. phases (dict, piece.py:4)
       about 513,216,000 items at closing, gaining 2,592,000 a day
       piece.py:13 adds every frame: phases[time.time() % 60] = screen.level()

    Bounded: halves, degrees, seconds
    Imported but not read: screen

    """
  expect grows(python) == leaks(stdout)
}

test "each line that writes a key is worded for its own rate" with scenarios {
  python = """
    import time
    import sensor
    tones = \{}
    frame = 0
    while True:
        frame += 1
        if len(tones) < 5:
            tones[sensor.name()] = 0
        if frame % 10 == 0:
            tones["beat"] = frame
        else:
            tones[frame] = sensor.read()
        time.sleep(1 / 30)
    """
  stdout = """
    Main loop: piece.py:5
    {heading}

    1. tones (dict, piece.py:3)
       about 461,894,400 items at closing, gaining 2,332,800 a day
       piece.py:8 adds only while it's small: tones[sensor.name()] = 0
       piece.py:10 writes a fixed key at intervals: tones["beat"] = frame
       piece.py:12 adds on most frames: tones[frame] = sensor.read()

    Imported but not read: sensor

    """
  expect grows(python) == leaks(stdout)
}
