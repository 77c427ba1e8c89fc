import ./helpers { levelling, one_day, walked_closely, with_imports }
import ./subjects
import ./writes

// The stay of the items in `a` at 10 frames a second, and the line in the loop's body that removes
// them, as in "60 by 3".
fn stay(setup: Str, body: Str) -> Text {
  season = Season { ..one_day, fps: 10 }
  program = walked_closely(with_imports(setup, body))
  subject =
    copy subjects.find(program.heap).first_where(each => each.name == "a") else panic("no a")
  all = writes.find(program, counts_exits: true)
  found = find(Scene(all, subject), season) else return "none"
  skips = if found.skips { ", skipping" } else { "" }
  kept = if found.kept > 0 { ", keeping {found.kept}" } else { "" }
  line = found.line else panic("there's no restart")
  "{found.frames} by {line.number - program.loops[0].line.number}{skips}{kept}"
}

fn scheduled(reset: Str, setup: Str = "") -> Text {
  stay("a = []; n = 0; last = time.time()\n{setup}", "n += 1; a.append(sensor.read())\n{reset}")
}

test "a reset on a schedule gives a stay of its period" {
  reset = each(
    "a.clear()",
    "a = []",
    "del a[:]",
    "a[:] = []",
    "b = a; b.clear()",
    "sensor.send(a); a = list()",
  )
  expect scheduled("if n % 60 == 0: {reset}") == "60 by 2"
  expect scheduled("if n >= 90: n = 0; {reset}") == "90 by 2"
  expect scheduled("if time.time() - last > 2.55: last = time.time(); {reset}") == "27 by 2"
}

test "a schedule is followed through what can't skip it" {
  expect scheduled("if n % 60: continue\na.clear()") == "60 by 3"
  expect scheduled("if n % 60 == 0 or sensor.ready(): a.clear()") == "60 by 2"
  expect scheduled("if n % 60 == 0 and len(a) > 0: a.clear()") == "60 by 2"
  expect scheduled("if n % 10 == 0:\n  if n % 60 == 0: a.clear()") == "60 by 3"
  expect scheduled("if n % 60 == 0:\n  while a:\n    sensor.send(a.pop())") == "60 by 4"
  expect scheduled("if n % 60 == 0:\n  try: sensor.send(a)\n  finally: a.clear()") == "60 by 4"
  expect scheduled("if due(): flush()", "def due(): return n % 60 == 0\ndef flush(): a.clear()")
    == "60 by -1"
  expect scheduled("a = [x * 2 for x in a]\nif n % 60 == 0: a = []") == "60 by 3"
}

test "the shortest stay counts, and the first line on a tie" {
  expect scheduled("if n % 60 == 0: a.clear()\nif n % 50 == 0: a.clear()") == "50 by 3"
  expect scheduled("if n % 60 == 0: a.clear()\nif n % 60 == 1: a.clear()") == "60 by 2"
}

test "a reset may leave some behind" {
  expect scheduled("if n % 60 == 0: {each("a = a[-9:]", "del a[:-9]")}") == "60 by 2, keeping 9"
  expect scheduled("if n % 60 == 0:\n  for x in a: a.remove(x)") == "60 by 3, skipping"
  expect scheduled("if n % 60 == 0: {each("a = a[::2]", "a.pop()", "a = sensor.thin(a)")}")
    == "none"
}

test "there's no stay if the reset can be skipped or undone" {
  reset = each(
    "if n % 60 == 0 and sensor.ready(): a.clear()",
    "if sensor.ready(): continue\nif n % 60 == 0: a.clear()",
    "if n % 10 == 0: pass\nelif n % 60 == 0: a.clear()",
    "if n % 60 == 0:\n  try: sensor.send(a); a.clear()\n  except OSError: pass",
    "if n % 60 == 0:\n  for _ in sensor.read(): a.clear()",
    "if n % 60 == 0: kept = a[:]; a.clear(); a.extend(kept)",
    "if n % 60 == 0: old = a; a = []; a += old",
    "if n % 864000 == 0: a.clear()",
  )

  expect scheduled(reset) == "none"
}

test "there's no stay if a loop over the collection adds to it" {
  more = each("for x in a[:]: a.append(x)", "a = a + a", "a = [y for x in a for y in (x, x)]")
  expect scheduled("{more}\nif n % 60 == 0: a = []") == "none"
}

test "giving the name a new list does nothing for another name that has the old one" {
  body = "n += 1; a.append(1); same.append(1)\nif n % 60 == 0: a = []"
  expect levelling("a = []; same = a; n = 0", body) == "same 864000, a to 120"
  expect scheduled("same.append(1)\nif n % 60 == 0: a.clear()", "same = a") == "60 by 3"
}

fn window(setup: Str, adding: Str, dropping: Str) -> Text {
  stay("import collections\n{setup}", "now = time.time(); {adding}\n{dropping}")
}

test "a window gives a stay of its span" {
  expect window("a = []", "a.append(now)", "a = [t for t in a if now - t < 5]") == "51 by 2"
  expect window("a = []", "a += [(now, 1)]", "a[:] = [(t, v) for t, v in a if t > now - 5]")
    == "51 by 2"
  expect window("a = []", "a.append([1, now])", "a = list(x for x in a if now - x[1] <= 0.25)")
    == "4 by 2"
  expect window("a = []", "a.append(\{'end': now + 5})", "a = [x for x in a if x['end'] > now]")
    == "51 by 2"
  expect window("a = \{}", "a[now] = 1", "a = \{t: v for t, v in a.items() if now - t < 5}")
    == "51 by 2"

  class = "class Mark:\n  def __init__(self): self.t = time.time()\n  def age(self): return time.time() - self.t"
  expect window(
    "{class}\na = [Mark()]",
    "a.append(Mark())",
    "a = [x for x in a if not x.age() > 5]",
  ) == "51 by 2"
}

test "a loop may drop the old items" {
  expect window("a = []", "a.append(now)", "for t in a[:]:\n  if now - t > 5: a.remove(t)")
    == "51 by 3"
  expect window("a = []", "a.append(now)", "for t in a:\n  if now - t > 5: a.remove(t)")
    == "51 by 3, skipping"
  positions = each("range(len(a) - 1, -1, -1)", "reversed(range(len(a)))")
  expect window("a = []", "a.append(now)", "for i in {positions}:\n  if now - a[i] > 5: del a[i]")
    == "51 by 3"

  dropping = each(
    "for k in list(a):\n  if now - a[k] > 5: del a[k]",
    "for k, t in a.copy().items():\n  if now - t > 5: a.pop(k, None)",
    "old = [k for k, t in a.items() if now - t > 5]\nfor k in old: del a[k]",
  )

  expect window("a = \{}", "a[sensor.read()] = now", dropping) == "51 by 3"
}

test "a window may be taken from its oldest end" {
  deque = "a = collections.deque()"
  expect window(deque, "a.append(now)", "while a and now - a[0] > 5: a.popleft()") == "51 by 2"
  expect window(deque, "a.appendleft((now, 1))", "while a[-1][0] < now - 5: a.pop()") == "51 by 2"
  expect window(
    "a = []",
    "a.append(now)",
    "while len(a) > 0:\n  if now - a[0] < 5: break\n  del a[0]",
  ) == "51 by 4"

  dropping = each(
    "if a and now - a[0] > 5: a.popleft()",
    "while a and now - a[-1] > 5: a.pop()",
    "a.rotate(1)\nwhile a and now - a[0] > 5: a.popleft()",
    "a[0] = now\nwhile a and now - a[0] > 5: a.popleft()",
    "while a and now - a[0] > 5 and sensor.ready(): a.popleft()",
  )

  expect window(deque, "a.append(now)", dropping) == "none"
}

test "there's no window unless every item is stamped once, and all that are old are dropped" {
  filter = "a = [x for x in a if now - x['t'] < 5]"
  adding = "a.append(\{'t': now})"
  expect window("a = []", "{adding}; a.append(\{'t': sensor.read()})", filter) == "none"
  expect window("a = []", "a.append(\{'t': time.monotonic()})", filter) == "none"
  dropping = each(
    "if sensor.ready(): {filter}",
    "a[0]['t'] = now\n{filter}",
    "a[0].update(sensor.read())\n{filter}",
    "a[:] = [\{'t': now} for x in a]\n{filter}",
    "a = [x for x in a if now - x['t'] < 5 or sensor.ready()]",
    "a = [x for x in a if now - x['t'] > 5]",
    "a = [\{'t': now} for x in a if now - x['t'] < 5]",
    "for x in a[1:]:\n  if now - x['t'] > 5: a.remove(x)",
    "for x in a[:]:\n  if now - x['t'] > 5: a.remove(x); break",
    "for i, x in enumerate(a[:]):\n  if now - x['t'] > 5: del a[i]",
  )

  expect window("a = []", adding, dropping) == "none"
}

const mote = """
  class Mote:
    def __init__(self, life=60): self.life = life; self.x = 0
    def update(self): self.x += 1; self.life -= 2
    def is_alive(self): return self.life > 0
  a = []
  """

const aging = "for m in a: m.update()"
const sifting = "a = [m for m in a if m.is_alive()]"

test "a lifetime gives a stay of the most steps that it can take" {
  expect stay(mote, "a.append(Mote())\n{aging}\n{sifting}") == "30 by 3"
  expect stay(mote, "a.append(Mote(61))\n{aging}\n{sifting}") == "31 by 3"
  expect stay(mote, "a.append(Mote(random.randint(9, 99)))\n{aging}\n{sifting}") == "50 by 3"
  expect stay(mote, "a += [Mote(), Mote(80)]\n{aging}\n{sifting}") == "40 by 3"
  expect stay(mote, "a.append(Mote())\n{aging}\na = [m for m in a if m.life >= 0]") == "31 by 3"
  expect stay(mote, "a.append(Mote())\n{aging}\na = [m for m in a if m.life > 0 and m.x < 9]")
    == "9 by 3"
  expect stay("{mote}\na.append(Mote(200))", "a.append(Mote())\n{aging}\n{sifting}") == "100 by 3"
}

test "a step is rounded as Python rounds it" {
  fading = "for m in a: m['alpha'] -= 0.1\na = [m for m in a if m['alpha'] > 0]"
  expect stay("a = []", "a.append(\{'alpha': 1.0})\n{fading}") == "11 by 3"
}

test "an item stays a frame longer if a pass checks, then steps, then adds" {
  adding = "a.append(Mote())"
  expect stay(mote, "{sifting}\n{aging}\n{adding}") == "31 by 1"
  expect stay(mote, "{sifting}\n{adding}\n{aging}") == "30 by 1"
  expect stay(mote, "{aging}\n{adding}\n{sifting}") == "30 by 3"
  expect stay(mote, "{aging}\n{sifting}\n{adding}") == "30 by 2"
  expect stay(mote, "{adding}\n{sifting}\n{aging}") == "30 by 2"
}

test "the step and the check may share a loop" {
  body = each(
    "for m in a[:]:\n  m.update()\n  if m.life <= 0: a.remove(m)",
    "for m in list(a):\n  if m.life > 0: m.life -= 2\n  else: a.remove(m)",
    "for m in reversed(a):\n  m.update()\n  if sensor.hit(m.x) or not m.is_alive(): a.remove(m)",
    "kept = []\nfor m in a:\n  m.life -= 2; m.life > 0 and kept.append(m)\na = kept",
  )

  expect stay(mote, "a.append(Mote())\n{body}") == "30 by 4"
  early = "for m in a[:]:\n  if sensor.hit(m.x): a.remove(m); continue\n  m.update()\n  if m.life <= 0: a.remove(m)"
  expect stay(mote, "a.append(Mote())\n{early}") == "30 by 5"
}

test "an item may be made anew with each step" {
  expect stay("a = []", "a.append((1, 60))\na = [(x, n - 2) for x, n in a if n - 2 > 0]")
    == "30 by 2"
  expect stay("a = []", "a.append(60)\na = [n - 2 for n in a]\na = [n for n in a if n > 0]")
    == "30 by 3"
  expect stay(
    "a = \{}",
    "a[sensor.read()] = 60\nfor k in list(a):\n  a[k] -= 2\n  if a[k] <= 0: del a[k]",
  ) == "30 by 4"
  expect stay("a = []", "a.append(60)\nb = [n - 2 for n in a]\na = [n for n in a if n > 0]")
    == "none"
}

test "there's no lifetime unless every pass takes one step toward the limit" {
  step = each(
    "pass",
    "for m in a: m.life += 2",
    "for m in a: m.life -= sensor.read()",
    "for m in a: m.life *= 0.9",
    "for m in a[1:]: m.update()",
    "for m in a:\n  if sensor.ready(): continue\n  m.update()",
    "for m in a:\n  m.update()\n  if sensor.ready(): break",
    "for m, _ in zip(a, sensor.read()): m.update()",
    "any(m.update() for m in a)",
    "import copy\nfor m in copy.deepcopy(a): m.update()",
    "try:\n  for m in a: m.update(); sensor.draw(m.x)\nexcept OSError: pass",
    "try:\n  for m in a:\n    m.update()\n    if m.x == sensor.x: raise ValueError\nexcept ValueError: pass",
    "{aging}\na[0].life = 60",
    "{aging}\nfor m in a:\n  if m.life < 9: m.life = 60",
    "{aging}\nfor m in a:\n  for other in a: other.life += 1",
    "{aging}\nfor m in a[:]:\n  if m.life <= 0: a.append(Mote())",
  )

  expect stay(mote, "a.append(Mote())\n{step}\n{sifting}") == "none"
  expect stay(mote, "a.append(Mote(sensor.read()))\n{aging}\n{sifting}") == "none"
}

test "a method that's never seen to run may still set a lifetime, if anything names it" {
  class = mote.replace("a = []", "  def feed(self): self.life = 60\na = []")
  body = "a.append(Mote())\n{aging}\n{sifting}"
  expect stay(class, body) == "30 by 3"
  expect stay(class, "{body}\nsensor.choose([Mote.feed], a)") == "none"
  expect stay(class, "{body}\ngetattr(a[0], sensor.read())()") == "none"
}

// The stay of a Mote with these methods, which counts down from 60 by 2.
fn with_methods(methods: Str, body: Str) -> Text {
  start = "def __init__(self): self.life = 60; self.alive = True"
  stay(
    "class Mote:\n  {start}\n  {methods.replace("\n", "\n  ")}\na = []",
    "a.append(Mote())\n{body}",
  )
}

test "what a check finds may be returned" {
  ending = each(
    "return self.life > 0",
    "if self.life <= 0: return False\n  return True",
    "if self.life > 0: return True",
    "return True if self.life > 0 else False",
    "ok = True\n  if self.life <= 0: ok = False\n  return ok",
  )

  body = each("a = [m for m in a if m.update()]", "a = list(filter(lambda m: m.update(), a))")
  expect with_methods("def update(self):\n  self.life -= 2\n  {ending}", body) == "30 by 2"
  doubtful =
    "def update(self):\n  self.life -= 2\n  if sensor.ready(): return True\n  return self.life > 0"
  expect with_methods(doubtful, body) == "none"
}

test "what a check finds may be kept in the item" {
  update = each(
    "self.life -= 2; self.alive = self.life > 0",
    "self.life -= 2\n  if self.life <= 0 or sensor.hit(): self.alive = False",
    "if not self.alive: return\n  self.life -= 2\n  if self.life <= 0: self.alive = False",
  )

  method = "def update(self):\n  {update}"
  filter = "a = [m for m in a if m.alive]"
  expect with_methods(method, "{aging}\n{filter}") == "30 by 3"
  expect with_methods(method, "{filter}\n{aging}") == "30 by 2"
  expect with_methods(method, "{aging}\nrandom.choice(a).alive = True\n{filter}") == "none"
}

test "a timer may be kept in an object that says when it's due" {
  class = """
    class Every:
      def __init__(self, period): self.period = period; self.last = time.time()
      def is_due(self):
        if time.time() - self.last < self.period: return False
        self.last = time.time()
        return True
    minute = Every(60)
    """
  expect scheduled("if minute.is_due(): a.clear()", class) == "601 by 2"
}

test "each class of item has its own lifetime" {
  classes = """
    class Spark:
      def __init__(self, fade): self.life = 60; self.fade = fade
      def update(self): self.life -= self.fade
      @property
      def alive(self): return self.life > 0
    class Smoke:
      age = 0
      def update(self): self.age += 1
      @property
      def alive(self): return self.age < LIMIT
    a = []
    """
  body = "a += [Spark(2), Spark(3), Smoke()]\n{aging}\na = [m for m in a if m.alive]"
  expect stay(classes.replace("LIMIT", "20"), body) == "30 by 3"
  expect stay(classes.replace("LIMIT", "40"), body) == "40 by 3"
  expect stay(classes.replace("LIMIT", "sensor.read()"), body) == "none"
}

test "a dataclass's lifetime is what it's given, or else its default" {
  class =
    "import dataclasses\n@dataclasses.dataclass\nclass Mote:\n  x: int\n  life: int = 60\na = []"
  rest = "for m in a: m.life -= 2\na = [m for m in a if m.life > 0]"
  expect stay(class, "a.append(Mote(1))\n{rest}") == "30 by 3"
  expect stay(class, "a.append(Mote(1, life=20))\n{rest}") == "10 by 3"
}

test "an item that comes back from a library may have its lifetime set" {
  setting = each(
    "min(a, key=sensor.distance).life = 60",
    "for m in random.sample(a, 1): m.life = 60",
    "sensor.nearest(a).life = 60",
    "setattr(a[0], sensor.read(), 60)",
  )

  body = "a.append(Mote())\n{aging}\n{sifting}"
  expect stay(mote, "{body}\n{setting}") == "none"
  expect stay(mote, "{body}\nsensor.nearest(a).color = 1") == "30 by 3"
  expect stay(mote, "{body}\nsensor.lamp().life = 60") == "30 by 3"
}

test "a step isn't taken for a write to something that a library handed back" {
  body = "a.append(\{'life': 9})\nfor m in a: m['life'] -= 1; sensor.draw(m)"
  expect stay("a = []", "{body}\na = [m for m in a if m['life'] > 0]") == "9 by 3"
}

test "a step may stop at the limit, but not short of it" {
  adding = "a.append(Mote())"
  expect stay(mote, "{adding}\nfor m in a: m.life = max(0, m.life - 2)\n{sifting}") == "30 by 3"
  expect stay(mote, "{adding}\nfor m in a: m.life = max(1, m.life - 2)\n{sifting}") == "none"
  in_one = "{adding}\nfor m in a[:]:\n  m.life = max(m.life - 2, 0)\n  if m.life"
  expect stay(mote, "{in_one} <= 0: a.remove(m)") == "30 by 4"
  expect stay(mote, "{in_one} < 0: a.remove(m)") == "none"
}
