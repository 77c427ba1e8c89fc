// Collections that are changed from a generator.
import ./helpers { growing, looping }

const generators = """
  a = []; b = []
  def tidy():
      yield
      a.pop()
  def drain():
      while a: yield a.pop()
  def pair():
      yield 1
      _ = yield 2
  def pairs():
      yield from pair()
      yield from pair()
  """

test "what a generator takes out counts if it's read to its end" {
  reader = each("for _ in tidy(): pass", "list(tidy())", "b.extend(tidy()); b.clear()")
  expect looping(generators, "a.append(1)\n{reader}") == ""
  expect looping(generators, "a += [1, 2]\nfor x in drain(): draw(x)") == ""
}

test "what a generator takes out happens only sometimes if it may be left unfinished" {
  reader = each(
    "tidy()",
    "next(tidy())",
    "for _ in tidy():\n  if done(): break",
    "steps = tidy()\nif ready(): list(steps)",
    "try:\n  for _ in tidy(): draw()\nexcept OSError: pass",
  )

  expect looping(generators, "a.append(1)\n{reader}") == "a 864"
}

test "a loop is sure to run a generator as far as its first `yield`" {
  reader = "\nfor x in drain():\n  if done(): break"
  expect looping(generators, "a += [1]" + reader) == ""
  expect looping(generators, "a += [1, 2]" + reader) == "a 864"
}

test "every kind of `yield` gives an item" {
  expect looping(generators, "for x in pairs(): a.append(x)") == "a 3456"
  expect looping(generators, "odd = lambda: (yield)\nodd()") == ""
}

test "a `with` runs its generator to the end" {
  marking = "a = []\n@contextmanager\ndef marked():\n  a.append(1); yield; a.pop()"
  expect looping(marking, "with marked(): draw()") == ""
}

test "a counter that's set back after a `yield` may never be" {
  counting = "a = \{}; n = 0\ndef count():\n  global n\n  n += 1; yield\n  if n > 9: n = 0"
  expect looping(counting, "next(count()); a[n] = 1") == "a 864"
}

// `later` is made before the main loop, from a function with this body.
fn resuming(body: Str, pass: Str) -> Text {
  looping("a = []\ndef steps():\n  {body.replace("\n", "\n  ")}\nlater = steps()", pass)
}

test "a generator's loop goes round as often as the main loop asks it for an item" {
  adding = each("while True: a.append(1); yield", "for n in itertools.count(): a.append((yield))")
  expect resuming(adding, "next(later)") == "a 864"
  expect resuming(adding, "next(later); later.send(1)") == "a 1728"
  expect resuming(adding, "if new_visitor(): next(later)") == "a 10"
  expect resuming(adding, "next(later); a.pop()") == ""
  expect resuming(adding, "for x in later:\n  if done(): break") == "a >=864"
}

test "a loop that may end, or that doesn't yield once in each round, gives a less certain count" {
  expect resuming("while camera.is_open(): a.append(1); yield", "next(later)") == "a <=864"
  expect resuming("for line in port: a.append(1); yield", "next(later)") == "a <=864"
  expect resuming("while True:\n  a.append(1)\n  if ready(): yield", "next(later)") == "a >=864"
  expect resuming("while True: a.pop(); yield; yield", "a.append(1); next(later)") == "a 864"
  expect resuming("for _ in range(9): a.append(1); yield", "next(later, None)") == ""
}

test "a generator's own variables last, unless each round makes them afresh" {
  expect resuming("seen = []\nwhile ready(): seen.append(1); yield", "next(later)") == "seen <=864"
  expect resuming("while ready(): row = []; yield; row.append(1)", "next(later)") == ""
  expect resuming("while ready(): a.append(1); del a[:-9]; yield", "next(later)") == ""
}

test "an endless generator doesn't hide the main loop" {
  frames = "a = []\ndef frames():\n  while True: yield read()\n"
  expect growing(frames + "later = frames()\nwhile is_open(): a.append(next(later))") == "a 864"
  expect growing(frames + "while is_open(): a.append(next(frames()))") == "a 864"
  expect growing(frames + "later = frames()\nfor frame in later: a.append(frame)") == "a 864"
}

test "a loop over a generator that comes to an end isn't a main loop" {
  loading = """
    def lines():
        while True:
            line = file.readline()
            if not line: break
            yield line
    words = []
    for line in lines(): words.append(line)
    """
  expect looping(loading, "draw(words)") == ""
}

test "one generator may be fed by another" {
  inner = "def inner():\n  while True: a.append(1); yield\n"
  expect resuming(inner + "yield from inner()", "next(later); next(later)") == "a 1728"
  expect resuming("while True: a.append(1); yield next(later)", "next(later)") == "a 864"
}

test "`map` and a generator expression take nothing out unless they're read to their end" {
  lazy = each("map(lambda _: a.pop(), range(2))", "(a.pop() for _ in range(2))")
  expect looping("a = []", "a += [1, 2]; {lazy}") == "a 1728"
  expect looping("a = []", "a += [1, 2]; any({lazy})") == "a 1728"
  expect looping("a = []", "a += [1, 2]; {each("list", "sum", "''.join")}({lazy})") == ""
}
