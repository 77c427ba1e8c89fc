import ./helpers { looping }

fn pair(body: Str, setup: Str = "xs = []; ys = []") -> Text { looping(setup, body) }

const gain = "xs.append(1); ys.append(1)\n"
const trim = "if len(xs) > 9: xs.pop(0); ys.pop(0)"

test "a check on one list counts for another that's in step" {
  body = each(
    gain + trim,
    gain + "if len(xs) > 9: xs = xs[-9:]; ys = ys[-9:]",
    gain + "if len(xs) > 9: xs = xs[1:]; del ys[0]",
    gain + "if len(xs) == 9: xs.clear(); ys = []",
    gain + "if len(xs) > 99: del xs[:50]; del ys[:50]",
    gain + "while len(xs) > 9: ys.pop(); xs.pop()",
    gain + "for _ in range(len(xs) - 9): xs.pop(); ys.pop()",
    gain + "if ready(): xs.clear(); ys.clear()\n" + trim,
    "if ready(): xs.append(1)\nelse: xs.append(0)\nys.append(1)\n" + trim,
    "if new_visitor():\n  " + gain + trim,
    "for x in read():\n  " + gain + "  " + trim,
    "if len(xs) < 9: " + gain,
  )

  expect pair(body) == ""
}

test "behind a check on a list that's out of step, a removal happens only sometimes" {
  expect pair("if ready(): xs.append(1)\nys.append(1)\n" + trim) == "ys 864"
  expect pair(gain + "ys.append(2)\n" + trim) == "ys 1728"
  expect pair(gain + "if ready(): xs.clear()\n" + trim) == "ys 864"
  expect pair(gain + "if len(xs) > 9: xs.clear(); ys.pop()") == "ys 864"
  expect pair(gain + "if len(xs) > 9: xs.pop()\nif len(xs) > 9: ys.pop()") == "ys 864"
  expect pair("if face(): xs.append(1)\nif touch(): ys.append(1)\n" + trim) == "ys 10"
  expect pair("xs.extend(read()); ys.extend(read())\nif len(xs) > 9: xs.clear(); ys.clear()")
    == "ys >=864"
}

test "a collection that may never get large leads no other" {
  both = "ys.append(1)\nif len(xs) > 9: xs.clear(); ys.clear()"
  expect pair(
    "xs.append(1)\n" + both,
    "from collections import deque\nxs = deque(maxlen=5); ys = []",
  ) == "ys 864"
  expect pair("xs.add(read())\n" + both, "xs = set(); ys = []") == "ys 864"
  expect pair("xs = rows[read()]; xs.append(1)\n" + both, "rows = [[] for _ in read()]; ys = []")
    == "ys 864"
  expect pair("box.xs.append(1); xs = box.xs\nif ready(): box = Box()\n" + both, """
    class Box:
        def __init__(self): self.xs = []
    box = Box(); ys = []
    """)
    == "ys 864"
}

test "the lists in an object can be in step" {
  classes = """
    class Trail:
        def __init__(self): self.xs = []; self.ys = []
        def add(self):
            self.xs.append(1); self.ys.append(1)
            if len(self.xs) > 9: self.xs.pop(0); self.ys.pop(0)
    left = Trail(); right = Trail(); many = [Trail() for _ in range(5)]
    """
  expect looping(
    classes,
    each("left.add()", "for t in many: t.add()", "for t in left, right: t.add()"),
  ) == ""
}

test "a caught failure puts them out of step only if it can come between them" {
  setup = "xs = []; ys = []; zs = []"
  adding = "xs.append(1); ys.append(1); zs.append(1)\ntry:\n  if len(xs) > 9: "
  expect pair(adding + "ys.pop(0); zs.pop(0); xs.pop(0)\nexcept: pass", setup) == ""
  expect pair(adding + "xs.pop(0); ys.pop(0); draw(); zs.pop(0)\nexcept: pass", setup) == "zs 864"
}

test "a condition may be written for each, if nothing can change it in between" {
  twice = "frame += 1; on = read()\nif TEST: xs.append(1)\nBETWEEN\nif TEST: ys.append(1)\n" + trim
  setup = "xs = []; ys = []; frame = 0; queue = []"
  condition = each("on", "frame % 2 == 0", "not on or frame > 9")
  expect pair(twice.replace("TEST", condition).replace("BETWEEN", "draw()"), setup) == ""
  expect pair(twice.replace("TEST", condition).replace("BETWEEN", "on = read(); frame += 1"), setup)
    != ""
  expect pair(
    twice.replace("TEST", each("ready()", "on.is_high", "queue")).replace("BETWEEN", "pass"),
    setup,
  ) == "ys <=864"
}

test "a dictionary leads only if its keys are sure to be new, or the other has the same ones" {
  setup = "import time\nxs = \{}; ys = []; zs = \{}; frame = 0"
  cut = "\nif len(xs) > 9: xs.popitem(); ys.pop()"
  fill = each(
    "frame += 1; xs[frame] = 1; ys.append(1)",
    "xs[frame] = 1; ys.append(1); frame += 1",
    "if ready(): frame += 1; xs[frame] = 1; ys.append(1)",
    "xs[time.time()] = 1; ys.append(1)",
    "key = read()\nif key not in xs: xs[key] = 1; ys.append(key)",
  )

  expect pair(fill + cut, setup) == ""
  expect pair("key = read(); xs[key] = 1; zs[key] = 1" + cut.replace("ys.pop", "zs.popitem"), setup)
    == ""
  expect pair("xs[read()] = 1; ys.append(1)\nif len(ys) > 9: xs.popitem(); ys.pop()", setup) == ""

  repeating = each(
    "xs[read()] = 1",
    "frame += 1; xs[frame // 60] = 1",
    "if ready(): frame += 1\nxs[frame] = 1",
    "frame += 1\nif ready(): frame = 0\nxs[frame] = 1",
    "xs[time.strftime('%F')] = 1",
  )

  expect pair(repeating + "\nys.append(1)" + cut, setup) == "ys 864"
}

test "dropping as many as another list has too many of is a check on that list's size" {
  (by_xs, by_excess) =
    each(("del ys[:len(xs) - 9]", "del ys[:excess]"), ("ys = ys[len(xs) - 9:]", "ys = ys[excess:]"))

  cut = each("del xs[:-9]", "xs = xs[-9:]")
  expect pair("{gain}{by_xs}; {cut}") == ""
  expect pair("{gain}excess = len(xs) - 9\nif excess > 0: {cut}; {by_excess}") == ""

  // By now there are none too many.
  expect pair("{gain}if len(xs) > 9: {cut}; {by_xs}") == "ys 864"
  expect pair("{gain}ys.append(1); excess = len(xs) - 9; {cut}; {by_excess}") == "ys 1728"
}

expect pair(gain + "if len(xs) > 9: xs.pop(0)\nys = ys[-len(xs):]") == ""
