// Dictionaries and sets, which grow only when they're given new keys.
import ./helpers { looping }

const setup = """
  import datetime, json, random
  COLORS = ["red", "green"]; WIDTH = screen.width(); config = json.load(file)
  seen = \{}; frame = 0; options = ArgumentParser().parse_args()
  """

fn seen(body: Str) -> Text { looping(setup, "frame += 1\n{body}") }

test "writing again and again to a fixed set of keys is bounded" {
  key = each(
    `"latest"`,
    "WIDTH",
    "frame % 60",
    "frame % WIDTH",
    "frame & 255",
    "(frame % 8, read() % len(COLORS))",
    `"left" if read() else "right"`,
    `f"cell {frame % 4}".upper()`,
    "read() > 3",
    "COLORS[read()]",
    "random.choice(COLORS)",
    "random.randint(0, len(COLORS) - 1)",
    "random.randrange(-5, 5)",
    `config["zone"]`,
    "datetime.datetime.now().hour",
    "type(read()).__name__",
    "random.randrange(options.zones)",
  )

  expect seen("seen[{key}] = frame") == ""
  expect seen("key = {key}\nseen.setdefault(key, frame)") == ""
}

test "writing to keys from a fixed collection, or from the dictionary itself, is bounded" {
  source =
    each("COLORS", "range(len(COLORS))", "range(WIDTH)", `("a", "b")`, `config["zones"]`, "seen")
  expect seen("for key in {source}: seen[key] = frame") == ""
  expect seen("key = read()\nif key in {source}: seen[key] = frame") == ""
}

test "new keys are additions" {
  key = each(
    "frame",
    "frame // 60",
    "read()",
    "sensor.value",
    `f"visit {frame}"`,
    `"visit %d" % frame`,
    `(frame, "x")`,
    "len(seen)",
    "max(seen) + 1",
    `f"{seen}"`,
    "frame % (len(seen) + 1)",
    "random.random()",
    "random.randrange(2 ** 64)",
  )

  expect seen("seen[{key}] = 1") == "seen 864"
}

test "keys are told apart by the loop that they come from" {
  expect seen("for key in read(): print(key)\nfor key in COLORS: seen[key] = 1") == ""
  expect seen("seen[frame] = 0\nfor key in seen: seen[key] = 1") == "seen 864"
  expect seen("COLORS.append(read())\nseen[random.choice(COLORS)] = 1") == "COLORS 866, seen 864"
}

test "a deleted key is a removal, if it's sure to be a new one and to be there" {
  expect seen("seen[frame] = 1\ndel seen[frame - 1]") == ""
  expect seen("seen[frame] = 1\nif len(seen) > 9: seen.popitem()") == ""
  expect seen("seen[frame] = 1\nif len(seen) > 9: seen.pop(next(iter(seen)), None)") == ""
  expect seen("seen[frame] = 1\nseen.pop(read(), None)") == "seen 864"
  expect seen("seen[frame] = 1\nseen['a'] = 1\ndel seen['a']") == "seen 864"
}

test "a set is like a dictionary, and so is a list that's checked first" {
  expect looping("a = \{0}", "a.add(read())") == "a 865"
  expect looping("a = \{0}", "a.add(read() % 9)") == ""
  expect looping("a = []", "x = read() % 9\nif x not in a: a.append(x)") == ""
  expect looping("a = []", "x = read()\nif x not in a: a.append(x)") == "a <=864"
}

test "writing to an index doesn't grow a list, or a device" {
  expect looping("a = [0]; strip = Lights()", "a[read()] = 1; strip[read()] = 1") == ""
}

test "a list inside a dictionary grows, though the keys are fixed" {
  state = `state = {"log": [], "keys": []}`
  expect looping(state, `state["log"].append(1); state["keys"].clear()`) == `state["log"] 864`
  expect seen("seen.setdefault(frame % 4, []).append(1)") == "seen[…] 864"
  expect seen(`config["visits"].append(1)`) == `config["visits"] 864`
  expect looping("", `made = {"a": []}; made["a"].append(1)`) == ""
}

expect looping("a = \{}; sensor = connect().bus.devices.first", "a[sensor[0]] = 1") == "a 864"
expect looping(`a = {"città": []}`, `a["città"].append(1)`) == `a["città"] 864`

const moods = """
  import enum, random
  class Base(enum.Enum):
      def slot(self): return (self, self.name)
  class Mood(Base):
      CALM = enum.auto(); STORM = pygame.Color(1, 2, 3)
  class Word(str, enum.Enum):
      YES = "yes"
  Tide = enum.Enum("Tide", "IN OUT")
  seen = \{}; mood = Mood.CALM
  """

test "an enumeration's members, names and values are fixed keys" {
  key = each("mood", "mood.name", "mood.value", `f"{mood}"`, "mood.name.lower()")
  source =
    each("Mood.STORM", "Mood(read())", "Mood[read()]", "random.choice(list(Mood))", "Tide.IN")
  expect looping(moods, "if ready(): mood = {source}\nseen[{key}] = 1") == ""
}

test "whatever a loop over an enumeration gives is a fixed key" {
  expect looping(moods, "for each in Mood: seen[each.slot()] = 1") == ""
  expect looping(moods, "for name, each in Mood.__members__.items(): seen[name, each] = 1") == ""
  expect looping(moods, "for each in Word: seen[each.upper()] = 1") == ""
}

expect looping(moods, "mood ^= Mood.STORM; seen[mood] = 1") == ""

test "the name or value of anything but an enumeration's member isn't a fixed key" {
  expect looping(moods, "seen[read().name] = 1") == "seen 864"
  expect looping(moods, "if ready(): mood = read()\nseen[mood.value] = 1") == "seen 864"
  expect looping(moods, "seen[mood, read()] = 1") == "seen 864"
}

test "a whole number that's clamped is a fixed key" {
  key = each(
    "max(0, min(9, int(read())))",
    "int(min(max(read(), 0), WIDTH))",
    "min(abs(round(read())), len(COLORS) - 1) / 2",
    "min(frame, 9)",
    "int(numpy.clip(read(), 0, 9))",
  )

  expect seen("import numpy\nseen[{key}] = 1") == ""
  expect seen("import numpy\nkey = {key}\nseen[key, f'zone \{key}'] = 1") == ""
}

test "a number that's open at an end, or may not be whole, isn't a fixed key" {
  key = each("min(9, int(read()))", "max(0, min(9, read()))", "max(0, min(frame, int(read())))")
  expect seen("seen[{key}] = 1") == "seen 864"
}

const counting = """
  class Ring:
      def __init__(self): self.n = 0
      def step(self):
          self.n += 1
          if self.n < LIMIT: return
          self.n = 0
  LIMIT = screen.width(); seen = \{}; n = 0; ring = Ring(); rings = [Ring() for _ in range(3)]
  """

test "a counter that's kept between constants is a fixed key" {
  body = each(
    "n += 1\nif n >= 10: n = 0\nseen[n] = 1",
    "n += 1\nseen[n] = 1\nif n == LIMIT: n = 0",
    "n = n - 1 if n > 0 else 9\nseen[n] = 1",
    "n = n + 1 if n + 1 < 9 else 0\nseen[n] = 1",
    "if new_visitor():\n  n += 5\n  if n == 100: n = 0\nseen[n] = 1",
    "n = 0\nwhile n < 8: seen[n] = 1; n += 1",
    "n, m = 0, 0\nfor _ in range(8): n += 1; seen[n] = 1",
    "n = int(read())\nif n > 9: n = 9\nif n < 0: n = 0\nseen[n] = 1",
    "for i, x in enumerate(read()):\n  if i < 8: seen[i] = 1",
    "ring.step(); seen[ring.n] = 1",
    "for each in rings: each.step(); seen[each.n] = 1",
  )

  expect looping(counting, body) == ""
}

test "a counter that can get away isn't a fixed key" {
  body = each(
    "n += 1\nif dark(): n = 0",
    "n += 1\nif n >= 10 and dark(): n = 0",
    "n += 2\nif n == 9: n = 0",
    "n -= 1\nif n >= 10: n = 0",
    "n += 2\nif n >= 10: n -= 1",
    "n += 0.37\nif n >= 10: n -= 10",
    "n += 1\nif n > len(seen): n = 0",
    "for _ in range(8): n += 1",
    "n = 0\nfor _ in read(): n += 1",
    "n += 1\ntry:\n  draw()\n  if n >= 10: n = 0\nexcept: pass",
    "ring.n += 1\nrings[0].n = 0\nn = ring.n",
    "one = rings[0]; one.n += 1\nother = rings[1]; other.n = 0\nn = one.n",
  )

  expect looping(counting, "{body}\nseen[n] = 1") == "seen 864"
}

expect looping(counting, "n += 1; seen[n] = 1\nif paused(): continue\nif n > 9: n = 0")
  == "seen 864"

fn timed(key: Str) -> Text {
  looping(
    "import time\nfrom datetime import date, datetime\nseen = \{}; start = datetime.now(); text = ''",
    "now = datetime.now(); text += str(now.hour)\nseen[{key}] = 1",
  )
}

test "parts of the time without the date are a fixed set" {
  key = each(
    `time.strftime("%H:00")`,
    `now.strftime("%A")`,
    `f"{now:%H}:{now.minute:02d}"`,
    "(now.day, now.hour, now.minute, now.second)",
    "now.year",
    "time.localtime()[3:5]",
    "now.isoformat()[11:16]",
    "(start.month, start.day, now.hour)",
    `start.strftime("%F")`,
  )

  expect timed(key) == ""
}

test "a key with fractions of a second, or a format that can't be read, is new each time" {
  key = each(
    "now",
    "now.isoformat()",
    `now.strftime("%S.%f")`,
    "(now.second, now.microsecond)",
    "now.replace(second=0)",
    "time.strftime(settings.FORMAT)",
    `f"{now:{settings.FORMAT}}"`,
    "(date.today(), read())",
    "text",
  )

  expect timed(key) == "seen 864"
}

test "a part of the time still gives a rate, and so does a timer made of dates" {
  start = "from datetime import datetime\na = []; last = datetime.now()"
  expect looping(start, "if datetime.now().second % 4 == 0: a.append(1)") == "a 216"
  expect looping(
    start,
    "now = datetime.now()\nif (now - last).total_seconds() > 3600: last = now; a.append(1)",
  ) == "a 24"
}

fn dated(body: Str) -> Text {
  looping(
    "import collections, time\nseen = collections.Counter(); hours = []; frame = 0",
    "frame += 1; hour = time.strftime('%j %H'); second = time.ctime()\n{body}",
  )
}

test "a key that holds the date adds an item each time that the clock moves on" {
  body = each(
    "seen[hour] = 1",
    "seen[hour] += 1",
    "seen.setdefault(hour, 0)",
    "if hour not in seen: seen[hour] = 0",
    "if hour in seen: seen[hour] = seen[hour] + 1\nelse: seen[hour] = 1",
    "if frame % 2 == 0: seen[hour] = 1",
    "if new_visitor(): seen[hour] = 1\nelse: seen[hour] = 0",
    "for _ in range(3): seen[hour] = 1",
    "seen[int(time.time()) // 3600] = 1",
    "seen[hour] = 1\nif ready(): seen.clear()",
  )

  expect dated(body) == "seen 24"
  expect dated("if hour not in hours: hours.append(hour)") == "hours 24"
  expect dated("if ready(): seen[hour] = 1") == "seen <=24"
}

test "a key that holds the date never adds more often than it's written" {
  expect dated("seen[second] = 1") == "seen 864"
  expect dated("if new_visitor(): seen[hour] = 0; seen[hour] = 1") == "seen 10"
  expect dated("if frame % 100 == 0: seen[second] = 1") == "seen 9"
}

test "different keys from the same clock are all counted" {
  expect dated("seen[hour + ' low'] = 1; seen[f'\{hour} high'] = 1") == "seen 48"
  expect dated("for zone in range(3): seen[hour, zone] = 1") == "seen 72"
  expect dated("seen[hour] = 1; seen[frame] = 1") == "seen 888"
  expect dated("hours.append(hour)") == "hours 864"
  expect dated("if hour not in seen: seen[frame] = 1") == "seen <=864"
}

test "a size check bounds keys from the clock" {
  trim = "if len(seen) > 7: del seen[min(seen)]"
  expect dated("seen[hour] = 1\n{trim}") == ""
  expect dated("if hour not in seen:\n  seen[hour] = 1\n  {trim}") == ""
}

expect seen("for n, _ in enumerate(COLORS, 2 * frame): seen[n] = 1") == "seen 1728"

test "a list is like a set only for the item that was checked" {
  expect looping("a = []", "x = read() % 9\nif x not in a: a.append((x, read()))") == "a <=864"
}

test "what's worked out in each pass from constants alone is a fixed set of keys" {
  body = each(
    "for name in 'left right'.split(): seen[name] = 1",
    "for n, level in enumerate([read(), read()]): seen[n] = level",
    "seen[COLORS[0].replace(' ', '_')] = 1",
    "seen[os.path.join('pictures', COLORS[0])] = 1",
    "seen[divmod(frame, 4)[1]] = 1",
    "_, name = (lambda: (frame, 'left'))(); seen[name] = 1",
  )

  expect seen("import os\n{body}") == ""
}

fn turning(body: Str) -> Text {
  looping(
    "import math, time\nfrom datetime import datetime\nseen = \{}; a = []; angle = 0.3; frame = 0; start = datetime.now()",
    "frame += 1\n{body}",
  )
}

test "a fraction's remainder is a new key each time" {
  step = each(
    "angle = (angle + 0.0625) % 360",
    "angle = (angle + 1) % (2 * math.pi)",
    "angle = frame / 30 % 2",
    "angle = (datetime.now() - start).total_seconds() % 60",
    "angle = math.radians(frame) % math.tau",
  )

  expect turning("{step}\nseen[angle] = 1") == "seen 864"
  expect turning("{step}\nseen[int(math.degrees(angle)), round(angle, ndigits=2)] = 1") == ""
}

test "a remainder is a fixed key if it goes in eighths, or its fraction is one of a fixed set" {
  step = each(
    "angle = (angle + 0.375) % 359.5",
    "angle += 0.5; angle %= 360",
    "angle = (frame + 0.3) % 10",
    "angle = round((angle + 0.0137) % 6.283, 3)",
    "angle = math.radians(frame % 360) % math.tau",
    "angle = read() % 9",
  )

  expect turning("{step}\nseen[angle] = 1") == ""
}

expect turning("seen[round(angle, 2)] = 1; angle += 0.0137; angle %= 6.283") == ""
expect turning("if time.time() % 60 < 15: a.append(1)") == "a 216"
