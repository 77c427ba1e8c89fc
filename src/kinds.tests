// Collections of other kinds than the plain list, dictionary, set and deque.
import ./helpers { looping, walked, with_loop }

const subclasses = """
  import collections, typing
  class Trail(list[int]):
      def __init__(self, *points):
          super().__init__(points)
          self.seen = []
      def on_visitor(self): self.append(1)
  class Short(Trail):
      def append(self, point):
          list.append(self, point)
          if len(self) > 9: del self[0]
  class Ring(collections.deque):
      def __init__(self, size): super().__init__(maxlen=size)
  class Recent(collections.OrderedDict):
      def __setitem__(self, key, value):
          super().__setitem__(key, value)
          if len(self) > 9: self.popitem(last=False)
  class Cache(dict):
      def __missing__(self, key): self[key] = key
  class Tally(collections.Counter): pass
  """

fn made_as(made: Str, body: Str) -> Text { looping("{subclasses}\na = {made}", body) }

test "a subclass is weighed as its base, with what it starts with" {
  expect made_as("Trail(1, 2)", each("a.append(1)", "a += [1]", "a.on_visitor()")) == "a 866"
  expect made_as("Trail()", "a.append(1); a = Trail(*a[-9:])") == ""
  expect made_as("Trail()", "a.seen.append(1)") == "a.seen 864"
  expect made_as("None", "a = Trail(); a.append(1)") == ""
  expect made_as("Tally()", "a[read()] += 1") == "a <=864"
}

test "a subclass's own methods run in place of the base's" {
  expect made_as("Short()", "a.append(1)") == ""
  expect made_as("Short()", "try: a.append(1)\nexcept Exception: pass") == ""
  expect made_as("Short()", "a.extend([1])") == "a 864"
  expect made_as("Ring(9)", "a.append(1)") == ""
  expect made_as("Ring(None)", "a.append(1)") == "a 864"
  expect made_as("Recent()", "a[read()] = 1") == ""
  expect made_as("Cache()", "draw(a[read()])") == "a <=864"
  expect made_as("Cache()", "draw(a[read() % 9])") == ""
}

fn queued(made: Str, body: Str) -> Text { looping("import asyncio, queue\na = {made}", body) }

test "only a positive maxsize bounds a queue" {
  bounded = each("queue.Queue(4)", "asyncio.Queue(maxsize=4)", "queue.Queue(settings.depth)")
  expect queued(bounded, "a.put(1)") == ""
  size = each("", "0", "-1", "maxsize=0 if archiving() else 4")
  expect queued("queue.PriorityQueue({size})", "a.put(1)") == "a 864"
}

test "taking from a queue until it's empty bounds it" {
  drain = each(
    "while not a.empty(): play(a.get())",
    "while True:\n  try: play(a.get(block=False))\n  except queue.Empty: break",
    "try:\n  while True: play(a.get_nowait())\nexcept queue.Empty: pass",
    "with a.mutex: a.queue.clear()",
  )

  expect queued("queue.Queue()", "a.put(1); a.put(2)\n{drain}") == ""
}

test "taking from a queue doesn't bound it if something else can stop the taking" {
  drain = each(
    "while not a.empty():\n  if play(a.get()): break",
    "while True:\n  try: play(a.get_nowait())\n  except Exception: break",
    "try:\n  while True: play(a.get_nowait())\nexcept (queue.Empty, OSError): pass",
  )

  expect queued("queue.Queue()", "a.put(1); a.put(2)\n{drain}") == "a 864"
}

expect queued("queue.Queue(); door.on_motion(a.put)", "pass") == "a 10"

expect queued("[]", "a.append(1)\ntry: other.get_nowait(); a.pop()\nexcept queue.Empty: pass")
  == "a 864"

const tuples = """
  import collections
  EMPTY = (); a = b = EMPTY; rows = [(), ()]; lists = collections.defaultdict(tuple); seen = \{}
  def push(items, item): return items + (item,)
  """

test "a tuple that's rebuilt from itself is weighed as a list is" {
  add = each("a += (1,)", "a = (*a, 1)", "a = push(a, 1)", "old = a; a = (read(),) + old")
  expect looping(tuples, add) == "a 864"
  trim = each("a = a[-9:]", "if len(a) > 9: a = a[1:]", "a = ()", "if len(a) > 9: a = EMPTY")
  expect looping(tuples, "{add}\n{trim}") == ""
}

test "each place that a rebuilt tuple is kept in has its own count" {
  expect looping(tuples, "a += (1,); b += (1, 2)") == "b 1728, a 864"
  expect looping(tuples, "rows[1] += (1,); rows[0] = ()") == "rows[…] 864"
  expect looping(tuples, "lists[read() % 3] += (1,)") == "lists[…] 864"
}

test "a tuple that isn't rebuilt from one pass to the next isn't reported" {
  expect looping(tuples, "seen[EMPTY + (read() % 3,)] = 1") == ""
  expect looping(tuples, "row = ()\nfor n in range(3): row += (n,)") == ""
}

const outside = """
  import numpy as np, pygame
  class Spark(pygame.sprite.Sprite): pass
  class Swarm(pygame.sprite.Group): pass
  class Star(pygame.sprite.Sprite):
      def __init__(self, *groups): super().__init__(*groups)
  class Scope:
      def __init__(self): self.wave = np.zeros(3); self.dots = pygame.sprite.Group()
      def step(self): self.wave = np.hstack((self.wave, read())); self.dots.add(Spark())
  a = np.array([]); b = None; left = Scope(); right = Scope()
  sparks = pygame.sprite.Group(Spark()); swarm = Swarm(); sparks.add(Spark())
  """

// Each name with its line. The body begins on line 12.
fn unweighed(body: Str) -> Text {
  program = walked(with_loop(outside, body)).program
  program.unweighed.map(each => "{each.name} {each.first_addition.number}").join(", ")
}

test "an array that's rebuilt from itself is named, with the first line that adds to it" {
  expect unweighed(
    each(
      "a = np.append(a, 1)\na = np.append(a, 2)",
      "a = np.concatenate((a, [1]))[-9:]",
      "a = np.vstack([a[alive()], read()])",
      "a = np.append(arr=a[1:], values=[1, 2]).reshape(-1, 2)",
      "longer = np.append(a, 1)\na = np.unique(longer); b = smooth(b, a)",
    )
  ) == "a 12"
}

test "a sprite group that a pass adds to is named" {
  expect unweighed(each("sparks.add(Spark())", "Spark(sparks)", "Spark().add([sparks])"))
    == "sparks 12"
  expect unweighed("Star(sparks)") == "sparks 5"
  expect unweighed("swarm.add(sparks)") == "swarm 12"
}

test "arrays and groups come in source order, under the names of the objects that they're in" {
  expect unweighed("sparks.add(1)\nb = np.append(b, 1)\nleft.step(); right.step()")
    == "left.dots 8, right.dots 8, left.wave 8, right.wave 8, sparks 12, b 13"
}

test "an array or a group that's made in each pass, or isn't added to, isn't named" {
  expect unweighed(
    each(
      "row = np.array([])\nfor n in range(3): row = np.append(row, n)",
      "b = np.append(a, 1)",
      "draw(b); b = np.hstack([read(), read()])",
      "hits = pygame.sprite.Group(); hits.add(sparks)",
      "sparks.update(); sparks.draw(screen)",
    )
  ) == ""
}
