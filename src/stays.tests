import time
import ./helpers { closely }
import ./subjects
import ./writes

// The stay of the items in `a` at 10 frames a second, and the line in the loop's body that removes
// them, as in "60 by 3".
fn stay(setup: Str, body: Str) -> Text {
  day = time.Date { year: 2027, month: 5, day: 8 }
  season = Season { opens: day, closes: day, fps: 10, visitors_per_day: 10 }
  program = closely("import random, time, sensor\n{setup}", body)
  subject =
    copy subjects.find(program.heap).first_where(each => each.name == "a") else panic("no a")
  all = writes.find(program, counts_exits: true)
  found = find(Scene(all, subject), season) else return "none"
  skips = if found.skips { ", skipping" } else { "" }
  kept = if found.kept > 0 { ", keeping {found.kept}" } else { "" }
  "{found.frames} by {found.line.number - program.loops[0].line.number}{skips}{kept}"
}

fn scheduled(reset: Str, setup: Str = "") -> Text {
  stay("a = []; n = 0; last = time.time()\n{setup}", "n += 1; a.append(sensor.read())\n{reset}")
}

test "a reset on a schedule gives a stay of its period" {
  reset = each(
    "a.clear()",
    "a = []",
    "del a[:]",
    "a[:] = []",
    "b = a; b.clear()",
    "sensor.send(a); a = list()",
  )
  expect scheduled("if n % 60 == 0: {reset}") == "60 by 2"
  expect scheduled("if n >= 90: n = 0; {reset}") == "90 by 2"
  expect scheduled("if time.time() - last > 2.55: last = time.time(); {reset}") == "27 by 2"
}

test "a schedule is followed through what can't skip it" {
  expect scheduled("if n % 60: continue\na.clear()") == "60 by 3"
  expect scheduled("if n % 60 == 0 or sensor.ready(): a.clear()") == "60 by 2"
  expect scheduled("if n % 60 == 0 and len(a) > 0: a.clear()") == "60 by 2"
  expect scheduled("if n % 10 == 0:\n  if n % 60 == 0: a.clear()") == "60 by 3"
  expect scheduled("if n % 60 == 0:\n  while a:\n    sensor.send(a.pop())") == "60 by 4"
  expect scheduled("if n % 60 == 0:\n  try: sensor.send(a)\n  finally: a.clear()") == "60 by 4"
  expect scheduled("if due(): flush()", "def due(): return n % 60 == 0\ndef flush(): a.clear()")
    == "60 by -1"
  expect scheduled("a = [x * 2 for x in a]\nif n % 60 == 0: a = []") == "60 by 3"
}

test "the shortest stay counts, and the first line on a tie" {
  expect scheduled("if n % 60 == 0: a.clear()\nif n % 50 == 0: a.clear()") == "50 by 3"
  expect scheduled("if n % 60 == 0: a.clear()\nif n % 60 == 1: a.clear()") == "60 by 2"
}

test "a reset may leave some behind" {
  expect scheduled("if n % 60 == 0: {each("a = a[-9:]", "del a[:-9]")}") == "60 by 2, keeping 9"
  expect scheduled("if n % 60 == 0:\n  for x in a: a.remove(x)") == "60 by 3, skipping"
  expect scheduled("if n % 60 == 0: {each("a = a[::2]", "a.pop()", "a = sensor.thin(a)")}")
    == "none"
}

test "there's no stay if the reset can be skipped or undone" {
  reset = each(
    "if n % 60 == 0 and sensor.ready(): a.clear()",
    "if sensor.ready(): continue\nif n % 60 == 0: a.clear()",
    "if n % 10 == 0: pass\nelif n % 60 == 0: a.clear()",
    "if n % 60 == 0:\n  try: sensor.send(a); a.clear()\n  except OSError: pass",
    "if n % 60 == 0:\n  for _ in sensor.read(): a.clear()",
    "if n % 60 == 0: kept = a[:]; a.clear(); a.extend(kept)",
    "if n % 60 == 0: old = a; a = []; a += old",
    "if n % 864000 == 0: a.clear()",
  )

  expect scheduled(reset) == "none"
}

test "there's no stay if a loop over the collection adds to it" {
  more = each("for x in a[:]: a.append(x)", "a = a + a", "a = [y for x in a for y in (x, x)]")
  expect scheduled("{more}\nif n % 60 == 0: a = []") == "none"
}

test "giving the name a new list does nothing for another name that has the old one" {
  expect scheduled("same.append(1)\nif n % 60 == 0: a = []", "same = a") == "none"
  expect scheduled("same.append(1)\nif n % 60 == 0: a.clear()", "same = a") == "60 by 3"
}
