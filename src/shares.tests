import ./helpers { looping }

type Period = Int where 1 <= it <= 12

data Test { period: Period, start: Period, length: Period, is_negated: Bool }

fn Test.holds(self, frame: Int) -> Bool {
  ((frame - @start).floor_mod(@period) < @length) != @is_negated
}

fn Test.condition(self) -> Condition {
  found = remainder(1, F64(@period), F64(@start), F64(@length)) else panic("it's small")
  if @is_negated { :negated(:remainder(found)) } else { :remainder(found) }
}

test "the share of some remainders is that of the frames on which they all hold" (
  a: Test,
  b: Test,
  c: Test,
) {
  frames = a.period * b.period * c.period
  var held = 0
  for frame in 0..frames {
    if [a, b, c].all(each => each.holds(frame)) { held += 1 }
  }

  share = of_all([a, b, c].map(each => each.condition()))
  expect (share * F64(frames) - F64(held)).abs() < 1e-9
  expect share == of_all([c, a, b].map(each => each.condition()))
}

fn counted(body: Str) -> Text {
  looping("import random\na = []; frame = 0", "frame += 1\n{body}")
}

test "an `else` has the frames that are left" {
  expect counted("if frame % 8 == 0: pass\nelif frame % 4 == 0: a.append(1)") == "a 108"
  expect counted("if frame % 4 == 0 and frame % 6 == 0: pass\nelse: a.append(1)") == "a 792"
  expect counted("if frame % 4 == 0 and frame % 6 == 0: continue\nif frame % 4 == 0: a.append(1)")
    == "a 144"
}

test "other conditions may come between two shares" {
  expect counted("if frame % 4 == 0 and ready() and frame % 8 == 0: a.append(1)") == "a 108"
  expect counted("if frame % 4 == 0:\n  for _ in range(3):\n    if frame % 8 == 0: a.append(1)")
    == "a 324"
}

test "a counter is the same only while it has the same value, or is a known amount ahead" {
  expect counted("if frame % 4 == 0:\n  frame = read()\n  if frame % 4 == 0: a.append(1)") == "a 54"
  expect counted("if frame % 2 == 0 and (frame + 1) % 4 == 0: a.append(1)") == ""
  expect counted("if frame % 2 == 0 and frame % 10 ** 9 != 0: a.append(1)") == "a 432"
}
