// Collections that are changed from a generator.
import ./helpers { looping }

const generators = """
  a = []; b = []
  def tidy():
      yield
      a.pop()
  def drain():
      while a: yield a.pop()
  def pair():
      yield 1
      _ = yield 2
  def pairs():
      yield from pair()
      yield from pair()
  """

test "what a generator takes out counts if it's read to its end" {
  reader = each("for _ in tidy(): pass", "list(tidy())", "b.extend(tidy()); b.clear()")
  expect looping(generators, "a.append(1)\n{reader}") == ""
  expect looping(generators, "a += [1, 2]\nfor x in drain(): draw(x)") == ""
}

test "it happens only sometimes if the generator may be left unfinished" {
  reader = each(
    "tidy()",
    "next(tidy())",
    "for _ in tidy():\n  if done(): break",
    "steps = tidy()\nif ready(): list(steps)",
    "try:\n  for _ in tidy(): draw()\nexcept OSError: pass",
  )

  expect looping(generators, "a.append(1)\n{reader}") == "a 864"
}

test "a loop is sure to run a generator as far as its first `yield`" {
  reader = "\nfor x in drain():\n  if done(): break"
  expect looping(generators, "a += [1]" + reader) == ""
  expect looping(generators, "a += [1, 2]" + reader) == "a 864"
}

test "every kind of `yield` gives an item" {
  expect looping(generators, "for x in pairs(): a.append(x)") == "a 3456"
  expect looping(generators, "odd = lambda: (yield)\nodd()") == ""
}

test "a `with` runs its generator to the end" {
  marking = "a = []\n@contextmanager\ndef marked():\n  a.append(1); yield; a.pop()"
  expect looping(marking, "with marked(): draw()") == ""
}

test "a counter that's set back after a `yield` may never be" {
  counting = "a = \{}; n = 0\ndef count():\n  global n\n  n += 1; yield\n  if n > 9: n = 0"
  expect looping(counting, "next(count()); a[n] = 1") == "a 864"
}
