// What can fail, and so skip a removal.
import ./helpers { indented, looping }

fn trail(body: Str) -> Text { looping("trail = []", body) }

// What grows if the whole pass is one `try`.
fn trying(body: Str, handler: Str = "pass") -> Text {
  trail("try:\n{indented(body)}\nexcept Exception:\n{indented(handler)}")
}

test "a removal that a caught failure can skip happens only sometimes" {
  expect trying("trail.append(1)\ndraw()\ntrail.pop()") == "trail 864"
  expect trying("trail.append(1)\nif bad: raise ValueError\ntrail.pop()") == "trail 864"
  expect trying("trail.append(1)", handler: "trail.clear()") == "trail 864"
  expect trying("trail.append(read())\ntrail.pop()\ndraw()") == ""
  expect trying("trail.append(1)\ndraw()\ntrail.pop()", handler: "break") == ""
  expect trail("trail.append(1)\ntry: draw()\nexcept OSError: continue\nfinally: trail.pop()") == ""
  expect trail("with lock:\n  trail.append(1); draw(); trail.pop()") == ""
}

test "a list that's made in a `try` is still made in this pass" {
  expect looping("", "try: draw(); row = []\nexcept OSError: continue\nrow.append(1)") == ""
  expect looping("", "try: row = read()\nexcept OSError: row = []\nrow.append(1)") == ""
}

test "a failure skips all that lies between it and the `try` that catches it" {
  nested = "trail.append(1)\ntry: draw()\n"
  expect trying(nested + "except OSError: pass\ntrail.pop()") == "trail 864"
  expect trying(nested + "except Exception: pass\ntrail.pop()") == ""
  expect trying(nested + "finally: pass\ntrail.pop()") == "trail 864"
  expect trying(nested + "finally: trail.pop()") == ""
  expect trying(nested + "except: pass\nelse: draw()\ntrail.pop()") == "trail 864"

  raising = "trail.append(1)\ntry:\n  if bad: raise\n"
  expect trying(raising + "except OSError: pass\ntrail.pop()") == "trail 864"
  expect trying(raising.replace("raise", "raise OSError") + "except OSError: pass\ntrail.pop()")
    == ""
}

test "a `try` doesn't catch what fails in its `else`" {
  expect trail("try: x = read()\nexcept: pass\nelse: trail.append(x); draw(); trail.pop()") == ""
}

test "a failure cuts a loop short" {
  expect trying("trail += [1, 2]\nwhile len(trail) > 9: draw(trail.pop())") == "trail 864"
  expect trying("trail += [1]\nwhile len(trail) > 9: draw(trail.pop())") == ""
  expect trying("trail += [1, 2]\nfor _ in range(2): draw(trail.pop())") == "trail 864"
}

test "a handler can make up for a removal, and a half-built copy does no harm" {
  expect trying("trail.append(1)\ndraw()\ntrail.pop()", handler: "trail.pop()") == ""
  expect trying("trail = trail[1:] + [read()]") == ""
}

const setup = """
  import math, random
  class Eye:
      def __init__(self):
          self.size = 1; self.target = None; self.points = []
          if has_lens(): self.lens = 1
      def look(self): self.seen = 1; self.target = Eye()
  a = []; b = []; COLORS = [1, 2, 3]; RED = (255, 0, 0); frame = 0
  eye = Eye(); options = \{"size": 1}; rows = \{"left": [], "right": []}
  """

// What grows if `code` comes between an addition and its size check.
fn between(code: Str, caught: Str = "Exception") -> Text {
  body = indented("a.append(x)\n{code}\nif len(a) > 9: a.pop(0)")
  looping(setup, "frame += 1; x = read()\ntry:\n{body}\nexcept {caught}: pass")
}

test "arithmetic, conversions, unpacking and assertions can fail" {
  (code, exception) = each(
    ("100 / x", "ZeroDivisionError"),
    ("100 % len(b)", "ArithmeticError"),
    ("int(x)", "ValueError"),
    ("math.sqrt(x)", "ValueError"),
    ("max(b)", "ValueError"),
    ("left, right = x", "ValueError"),
    ("left, right = COLORS", "ValueError"),
    ("left, right = RED", "ValueError"),
    ("assert x", "AssertionError"),
  )

  expect between(code, caught: each(exception, "Exception", "(OSError, {exception})")) == "a 864"
  expect between(code, caught: "OSError") == ""
  expect between(code, caught: "{exception}: exit()\nexcept Exception") == ""
}

test "a size check stays good if nothing before it can fail" {
  code = each(
    "x / 2",
    "100 / max(x, 1)",
    "'%d' % x",
    "sum(a) / len(a)",
    "frame % len(COLORS)",
    "int(frame / 2)",
    "left, right = x, x",
    "red, green, blue = COLORS",
    "red, green, blue = RED",
    "random.choice(COLORS)",
    "if b: max(b)",
    "b.append(x); max(b); b.clear()",
  )

  expect between(code) == ""
}

test "what seldom fails counts only where a handler names it" {
  (code, exception) = each(("x + 1", "TypeError"), ("camera.DEPTH", "AttributeError"))
  expect between(code, caught: exception) == "a 864"
  expect between(code) == ""
}

expect looping(
  "a = []; ERRORS = (KeyError, ValueError)",
  """
    a.append(1)
    try: int(read); a.pop()
    except ERRORS: pass
    """,
) == "a 864"

test "a key, a position or an attribute can be missing" {
  (code, exception) = each(
    ("x['pose']", "KeyError"),
    ("options[x]", "LookupError"),
    ("options['shape']", "KeyError"),
    ("options.pop('size')", "KeyError"),
    ("options[x] += 1", "KeyError"),
    ("x[0]", "IndexError"),
    ("b[0]", "IndexError"),
    ("b.pop()", "IndexError"),
    ("RED[3]", "IndexError"),
    ("COLORS[3]", "IndexError"),
    ("COLORS[x] = 1", "IndexError"),
    ("b.remove(x)", "ValueError"),
    ("x.pose", "AttributeError"),
    ("frame.pose", "AttributeError"),
    ("b.pose", "AttributeError"),
    ("x.strip()", "AttributeError"),
    ("camera.pose", "AttributeError"),
    ("eye.lens", "AttributeError"),
    ("eye.blink()", "AttributeError"),
    ("if ready: eye.look()\neye.seen", "AttributeError"),
    ("if ready: eye.look()\neye.target.size", "AttributeError"),
    ("eye.size\nif ready: del eye.size", "AttributeError"),
  )

  expect between(code, caught: each(exception, "Exception")) == "a 864"
}

test "what's known to be there isn't missing" {
  code = each(
    "a[-1] - a[-2]",
    "sorted(a)[len(a) // 2]",
    "COLORS[2]",
    "COLORS[frame % 3]",
    "COLORS[frame % len(COLORS)]",
    "options['size']",
    "if x in options: options[x]",
    "eye.size; eye.points; math.pi",
    "b.append(x)\nif len(b) > 3: b.pop(0)",
  )

  expect between(code, caught: each("Exception", "(LookupError, AttributeError)")) == ""
}

// What grows if `body` is in a `try` that catches everything, and `before` comes just above it.
fn after(before: Str, body: Str) -> Text {
  looping(setup, "x = read(); {before}\ntry:\n{indented(body)}\nexcept: pass")
}

test "a removal doesn't fail for want of what was just added" {
  expect after("a.append(x)", "a.pop(0)") == ""
  expect after("a.append(x)", "first = a[0]; del a[0]") == ""
  expect after("a.append(x)", "pygame.draw.circle(a.pop(0))") == ""
  expect after("a.append(x)", "if len(a) > 9: a.remove(min(a))") == ""
  expect after("", "rows[x].append(1)\nif len(rows[x]) > 9: rows[x].pop(0)") == ""
  expect after("", "eye.points.append(1)\nif len(eye.points) > eye.size: eye.points.pop()") == ""
}

test "a removal that fails takes nothing out" {
  expect after("options[x] = 1", "del options[other]") == "options 865"
  expect after("a.append(x)", "a.remove(other)") == "a 864"
}

const managers = """
  a = []
  class Guard:
      def __enter__(self): return a
      def __exit__(self, *failure): return True
  class Timer:
      def __enter__(self): pass
      def __exit__(self, *failure): a.append(1)
  @contextmanager
  def quiet():
      try: yield a
      except Exception: pass
  """

test "the program's own context managers run, and may catch a failure" {
  expect looping(managers, "with {each("Guard", "quiet")}() as xs: xs.append(1); draw(); xs.pop()")
    == "a 864"
  expect looping(managers, "with Timer(): draw()") == "a 864"
  expect looping(managers, "with Timer(): draw(); a.pop()") == ""
}

test "a `finally` that leaves catches a failure" {
  expect looping("a = []", "try: a.append(1); draw(); a.pop()\nfinally: continue") == "a 864"
}

test "a file's `replace` may fail, unlike a text's" {
  expect looping(
    "a = []; draft = temporary()",
    "try: a.append(1); draft.replace(path); a.pop()\nexcept OSError: pass",
  ) == "a 864"
}
