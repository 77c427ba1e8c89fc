// What can fail, and so skip a removal.
import ./helpers { looping }

const setup = """
  import math, random
  a = []; b = []; COLORS = [1, 2, 3]; RED = (255, 0, 0); frame = 0
  """

// What grows if `code` comes between an addition and its size check.
fn between(code: Str, caught: Str = "Exception") -> Text {
  body = "a.append(x)\n{code}\nif len(a) > 9: a.pop(0)".replace("\n", "\n  ")
  looping(setup, "frame += 1; x = read()\ntry:\n  {body}\nexcept {caught}: pass")
}

test "arithmetic, conversions, unpacking and assertions can fail" {
  (code, exception) = each(
    ("100 / x", "ZeroDivisionError"),
    ("100 % len(b)", "ArithmeticError"),
    ("int(x)", "ValueError"),
    ("math.sqrt(x)", "ValueError"),
    ("max(b)", "ValueError"),
    ("left, right = x", "ValueError"),
    ("left, right = COLORS", "ValueError"),
    ("assert x", "AssertionError"),
  )

  expect between(code, caught: each(exception, "Exception", "(OSError, {exception})")) == "a 864"
  expect between(code, caught: "OSError") == ""
  expect between(code, caught: "{exception}: exit()\nexcept Exception") == ""
}

test "a size check stays good if nothing before it can fail" {
  code = each(
    "x / 2",
    "'%d' % x",
    "sum(a) / len(a)",
    "frame % len(COLORS)",
    "int(frame / 2)",
    "left, right = x, x",
    "red, green, blue = COLORS",
    "random.choice(COLORS)",
    "if b: max(b)",
    "b.append(x); max(b); b.clear()",
  )

  expect between(code) == ""
}

test "what seldom fails counts only where a handler names it" {
  (code, exception) = each(("x + 1", "TypeError"), ("red, green, blue = RED", "ValueError"))
  expect between(code, caught: exception) == "a 864"
  expect between(code) == ""
}

expect looping(
  "a = []; ERRORS = (KeyError, ValueError)",
  """
    a.append(1)
    try: int(read); a.pop()
    except ERRORS: pass
    """,
) == "a 864"
