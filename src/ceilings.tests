import ./helpers { levelling, restarting }

// `a` is cleared on every 60th frame, which is every 6 seconds.
fn batch(adding: Str, setup: Str = "") -> Text {
  levelling(
    "a = []; n = 0; last = time.time()\n{setup}",
    "n += 1\n{adding}\nif n % 60 == 0: a.clear()",
  )
}

test "a ceiling is the starting size, and the most that one stay can add" {
  expect batch("a.append(1)") == "a to 60"
  expect batch("a.append(1); a += [2, 3]", "a.extend([0] * 5)") == "a to 185"
  expect batch("for _ in range(random.randint(1, 3)): a.append(1)") == "a to 180"
  expect batch("a = a + [1]") == "a to 60"
  expect batch("a.append(1); a.append(2); a.pop()") == "a to 120"
}

test "dice and unknown conditions hold every time" {
  expect batch("if {each("random.random() < 0.1", "sensor.ready()")}: a.append(1)") == "a to 60"
  expect batch("if sensor.ready(): a.append(1)\nelse: a += [1, 2]") == "a to 120"
}

test "remainders and timers add at their rates, rounded up" {
  expect batch("if n % 7 == 0: a.append(1)") == "a to 9"
  expect batch("if n % 7 != 0: a.append(1)") == "a to 52"
  expect batch("if n % 2 == 0 and n % 7 == 0: a.append(1)") == "a to 5"
  expect batch("if n % 2 == 0: a += [1, 2]\nelse: a.append(1)") == "a to 90"
  expect batch("if time.time() - last > 0.7: last = time.time(); a.append(1)") == "a to 9"
}

test "a rate that can bunch up counts the most that can fall in one stay" {
  expect batch("if n % 1000 < 500: a.append(1)") == "a to 60"
  expect batch("if sensor.ready(): m += 1\nif m % 7 == 0: a.append(1)", "m = 0") == "a to 60"
  expect batch("if time.time() - last > 1: a.append(1)") == "a to 60"
  timer = "if time.time() - last > 1: last = time.time(); a.append(1)"
  expect batch("{timer}\nif sensor.ready(): last = 0") == "a to 60"
  expect batch("if time.time() - old > 1: old += 1; a.append(1)", "old = 0") == "a to 60"
}

test "a visitor may arrive in every frame, up to a day's visitors" {
  expect batch("if sensor.visitor(): a.append(1)") == "a to 10"
  expect batch("for event in sensor.poll(): a += [1, 2]") == "a to 20"
  expect batch("a.append(1)", "def press(): a.append(1)\nsensor.when_pressed = press") == "a to 70"
  expect batch("if sensor.visitor(): a += [1, 2, 3]\nelse: a.append(1)") == "a to 80"
  expect batch("if sensor.visitor() and n % 30 == 0: a.append(1)") == "a to 2"
}

test "what a reset leaves counts in place of the starting size" {
  expect batch("a.append(1)\nif n % 30 == 0: a = a[-9:]") == "a to 39"
  expect batch("a.append(1)\nif n % 30 == 0: {each("a", "a[:]")} = [0, 0]") == "a to 32"
}

test "a constant key counts once" {
  body = "n += 1; d[sensor.read()] = 1; d['total'] = n\nif n % 60 == 0: d.clear()"
  expect levelling("d = \{}; n = 0", body) == "d to 61"
}

test "a loop of unknown length leaves a ceiling open" {
  expect batch("for x in sensor.read(): a.append(x)") == "a past 60"
  expect batch("i = 0\nwhile i < sensor.read(): i += 1; a.append(i)") == "a past 60"
  expect batch("a.append(1)", "a.extend(sensor.read())") == "a past 60"
}

test "there's no ceiling if a loop over something that grows adds to it" {
  adding = each(
    "a.extend(log)",
    "a += [x for x in log if x]",
    "for _ in range(2 * len(log)): a.append(1)",
    "for x in sensor.sift(log): a.append(x)",
    "same.clear(); same.extend(log); a.extend(same)",
    "for _ in range(n // 100): a.append(1)",
    "a += [0] * n",
    "i = 0\nwhile i < n: i += 1; a.append(i)",
    "for _ in range(int(time.time() - last)): a.append(1)",
  )

  expect batch("log.append(1)\n{adding}", "log = []; same = []").contains("a >=")
  expect batch("log.append(1); a.extend(log[-3:])", "log = []") == "log 864000, a to 180"
}

test "a loop over a collection that levels off goes round as often as its ceiling" {
  over = each("a", "a[:]", "enumerate(a)", "range(len(a))", "[x for x in a if x]")
  expect batch("a.append(1)\nfor x in {over}: log.append(x)", "log = []")
    == "log <=51840000, a to 60"
  expect batch("a.append(1)\nfor x in {over}: b.append(x)\nif n % 5 == 0: b = []", "b = []")
    == "b to 300, a to 60"
}

test "what's added to by a loop over a collection that levels off gets its ceiling's wording" {
  adding = "a.extend(sensor.read())\nfor x in a: b.append(x)"
  expect batch(adding, "b = []") == "b >=51840000, a past 60"
  expect batch("{adding}\nif n % 5 == 0: b.clear()", "b = []") == "b past 300, a past 60"
}

test "two collections that are filled from each other have no ceiling" {
  expect not batch("a.append(1); b += a; a += b\nif n % 60 == 30: b.clear()", "b = []")
    .contains(" to ")
}

test "a loop that comes between the adding and the dropping meets another pass's items" {
  adding = "now = time.time(); a.append(now)"
  dropping = each(
    "a = [t for t in a if now - t <= 1]",
    "while now - a[0] > 1: a.pop(0)",
    "while a and now - a[0] > 1: a.pop()",
  )
  copying = "for t in a: b.append(t)"
  setup = "a = []; b = []; n = 0"
  clearing = "n += 1\nif n % 10 == 0: b.clear()"
  expect levelling(setup, "{adding}\n{dropping}\n{copying}\n{clearing}") == "b to 110, a to 11"
  expect levelling(setup, "{adding}\n{copying}\n{dropping}\n{clearing}") == "b to 120, a to 11"
}

// There are 10 embers at most, and each adds to its trail in every frame.
fn trails(more: Str, setup: Str = "", trail: Str = "[]") -> Text {
  class = "class Ember:\n  def __init__(self): self.life = 10; self.trail = {trail}\n  def poke(self): pass"
  levelling(
    "{class}\nembers = []\n{setup}",
    "new = Ember(); embers.append(new)\nfor e in embers: e.life -= 1; e.trail.append(1)\n{more}\n"
      + "embers = [e for e in embers if e.life > 0]",
  )
}

test "the collections that belong to the items leave with them" {
  harmless = each(
    "pass",
    "for e in embers: sensor.draw(e.trail); sensor.draw(e)",
    "near = [e for e in embers if sensor.near(e)]",
    "for e in embers: e.trail = [x + 1 for x in e.trail]",
  )

  expect trails(harmless) == "embers[…].trail to 100, embers to 10"
  expect trails("pass", trail: "[0, 0]") == "embers[…].trail to 120, embers to 10"
  expect trails("pass", "for _ in range(3): embers.append(Ember())", trail: "[0]")
    == "embers[…].trail to 143, embers to 13"
}

test "an item's collections are ranked if anything else can keep them, or that item" {
  keeping = each(
    "album.append(new.trail)",
    "album.append((1, new))",
    "album.append(embers)",
    "album.append(new.poke)",
    "album.append(lambda e=new: e)",
    "album.append(max(embers, key=sensor.size))",
    "album.extend(random.sample(embers, 1))",
    "sensor.world.add(new)",
    "new.parent = embers[0]",
    "new.trail = embers[0].trail",
    "new.trail = embers[0].trail[:]",
    "if best is None: best = new\nbest.trail.append(1)",
  )

  found = trails(keeping, "album = []; best = None")
  expect found.contains("embers to 10")
    and not found.contains("trail to")
    and not found.contains("trail past")
}

test "an item's collections are ranked if it can be put back after a reset" {
  body =
    "n += 1; a.append([]); a[0].append(1)\nif n % 60 == 0: first = a[0]; a.clear(); a.append(first)"
  expect levelling("a = []; n = 0", body) == "a[…] 864000, a to 61"
}

test "collections that share a name level off together if a loop reaches each of them" {
  setup = "rows = [[] for _ in range(4)]; n = 0"
  adding = "n += 1; rows[sensor.read()].append(1)"
  reset = each("for row in rows: row.clear()", "for i in range(len(rows)): rows[i] = []")
  expect levelling(setup, "{adding}\nif n % 60 == 0:\n  {reset}") == "rows[…] to 60"
  partial = each(
    "rows[0].clear()",
    "for row in rows[1:]: row.clear()",
    "for row in rows: row.clear(); break",
  )
  expect levelling(setup, "{adding}\nif n % 60 == 0:\n  {partial}") == "rows[…] 864000"

  grouping = "n += 1; rows.setdefault(n % 4, []).append(1)\nif n % 60 == 0: rows.clear()"
  expect levelling("rows = \{}; n = 0", grouping) == "rows[…] to 60"
}

test "each of several objects may keep its own particles" {
  class = """
    class Fountain:
      def __init__(self): self.drops = []
      def update(self):
        self.drops.append([10])
        for drop in self.drops: drop[0] -= 1
        self.drops = [drop for drop in self.drops if drop[0] > 0]
    """
  expect levelling("{class}\nall = [Fountain() for _ in range(3)]", "for f in all: f.update()")
    == "all[…].drops to 30"
  expect levelling("{class}\nf = Fountain()", "f.update()\nif sensor.ready(): f = Fountain()")
    == "f.drops to 10"
}

test "a remainder of a counter that starts again keeps its rate if the lap fits it" {
  body = "n += 1\nif n % EVERY == 0: a.append(1)\nif n >= 90: n = 0; a.clear()"
  expect levelling("a = []; n = 0", body.replace("EVERY", "10")) == "a to 9"
  expect levelling("a = []; n = 0", body.replace("EVERY", "7")) == "a to 90"
}

type Period = Int where 1 <= it <= 12
type Passes = Int where 0 <= it <= 300
data Tested { period: Period, constant: Period, lead: Period, is_below: Bool, holds: Bool }

test "remainders count the most passes in a row that a search finds" (
  first: Tested,
  second: Tested?,
  passes: Passes,
) {
  cycles = [some(first), second].filter_map(each => each).map(each => {
    counter = schedules.Counter { cell: none }
    operator = if each.is_below { "<" } else { "==" }
    (
      Cycle {
        counter,
        period: each.period,
        lead: each.lead,
        operator,
        constant: F64(each.constant - 1),
      },
      each.holds,
    )
  })

  var most = 0
  for start in 0..12 * 11 {
    counts = List.filled_by(passes, at => start + at)
    most =
      max(most, counts.count(count => cycles.all(((cycle, holds)) => cycle.holds(count) == holds)))
  }

  expect most_in_step(cycles, passes) == most
}

// `a` gains an item in each of the 864 frames between restarts.
fn restarted(more: Str, setup: Str = "", days: Int? = 1) -> Text {
  restarting("import sensor, time\na = []\n{setup}", "a.append(1)\n{more}", days)
}

test "a restart drops the items, even if they can't be followed" {
  more = each(
    "a = sensor.sift(a)",
    "a[:] = sensor.sift(a)",
    "if sensor.ready(): a = None\nif a is None: a = []",
    "for i in range(len(a) - 1): a[i] = a[i + 1]",
    "for x in a: a[0] = x",
    "a = sensor.sift([x for x in a if x])",
    "sensor.draw([x for x in a if x > sensor.read()])\n".repeat(12),
    "b = []; c = []\nfor x in a:\n  if x > 1: b.append(x)\n  else: c.append(x)\na = b + c",
  )

  expect restarted(more) == "a to 864"
}

test "a restart gives no ceiling to what's added to from a loop over itself" {
  more = each(
    "a += a",
    "a = a + a",
    "a = [y for x in a for y in (x, x)]",
    "for i in range(len(a)): a.append(i)",
    "for x in a[:]:\n  if x: a.remove(x); a.append(0)",
    "a.extend(sensor.sift(a))",
    "a = a + sensor.sift(a)",
    "a = sensor.sift(a)\nfor x in a[:]: a.append(x)",
    "i = 0\nwhile i < len(a): i += 2; a.append(1)",
  )

  expect restarted(more) == restarted(more, days: none)
  expect restarted(more) is "a 8640" | "a <=8640" | "a >=17280"
}

test "a restart gives no ceiling to what's filled from one that's still ranked" {
  more = each("a += a; b += a", "b += a; a += b")
  expect restarted(more, "b = []") == restarted(more, "b = []", days: none)
}

test "a collection that's refilled from another may hold all of that one's items" {
  expect restarted("b += [1, 2]\nif sensor.ready(): a[:] = b", "b = []") == "a to 2592, b to 1728"
  expect restarted("if sensor.ready(): a, b = b, a", "b = []") == "a to 864, b to 864"
}

test "collections that share a name level off by a restart, unless one is copied to another" {
  setup = "rows = [[], []]"
  rebuilt = each(
    "rows[k] = rows[k] + [1]",
    "rows[k].append(1); rows[k] = [x for x in rows[k] if x]",
    "row = rows[k]; row.append(1); rows[k] = row",
  )

  expect restarting(setup, "k = read(); {rebuilt}") == "rows[…] to 864"
  expect restarting("rows = \{}", "k = read() % 4; rows[k] = rows.get(k, []) + [1]")
    == "rows[…] to 864"
  expect restarting(setup, "rows.append(rows[-1] + [1])") == "rows[…] 8640, rows to 866"
}

test "a loop that gets longer only until the restart leaves a ceiling open" {
  head = each(
    "for _ in range(n // 100)",
    "for _ in range(int(time.time() - began))",
    "for sprite in group",
    "while len(a) < 100",
    "while len(a) < n",
    "for _ in range(100 - len(a))",
  )

  setup = "import pygame\nn = 0; began = time.time(); group = pygame.sprite.Group()"
  expect restarted("n += 1; group.add(sensor.read())\n{head}: a.append(1)", setup) == "a past 1728"
}

test "a list that's topped up to another's size levels off if that one does" {
  topping = "while len(b) < len(a): b.append(1)"
  expect restarted(topping, "b = []") == "a to 864, b past 864"
  expect restarted("a += a\n{topping}", "b = []") == "a >=17280, b >=8640"
}

test "a restart levels off what a generator rebuilds" {
  setup = "a = []\ndef steps():\n  global a\n  while True: a = a + MORE; yield\nlater = steps()"
  expect restarting(setup.replace("MORE", "[1]"), "next(later)") == "a to 864"
  doubling = setup.replace("MORE", "a + [1]")
  expect restarting(doubling, "next(later)") == restarting(doubling, "next(later)", none)
}
