import ./helpers { looping, restarting }

fn trail(body: Str) -> Text { looping("trail = []", body) }

test "additions are weighed against removals and resets" {
  expect trail("trail.append(1)") == "trail 864"
  expect trail("trail.append(1); trail.insert(0, 1); trail.pop()") == "trail 864"
  expect trail("trail.append(1); trail.pop(0)") == ""
  expect trail("trail.append(1); trail.clear()") == ""
  expect trail("trail.append(1); trail = []") == ""
  expect trail("if ready(): trail.append(1)") == "trail <=864"
}

test "a removal that happens only sometimes doesn't cancel an addition that happens every time" {
  expect trail("trail.append(1)\nif ready(): trail.pop(); trail.pop()") == "trail 864"
  expect trail("trail.append(1)\nif ready(): trail.clear()") == "trail 864"
  expect trail("trail.append(1)\nfresh = []\nif ready(): trail = fresh") == "trail 864"
  expect trail("trail.append(1)\nif ready(): trail.pop()\nelse: trail.clear()") == ""
}

test "a list that's created and discarded within one pass isn't reported" {
  expect looping("", "row = []\nrow.append(1)") == ""
  expect looping("", "if ready(): row = []; row.append(1)") == ""
  expect trail("row = []\nrow.append(1)\ntrail.append(row)") == "trail 864"
  expect trail("row = []\nrow.append(1)\nif ready(): trail = row") == ""
}

test "a list is followed under other names" {
  expect trail("same = trail\nsame.append(1)") == "trail 864"
  expect trail("same = trail\nsame.append(1)\nsame = []") == "trail 864"
  expect trail("same = trail\nsame.append(1)\nsame = trail[:]\nsame.clear()") == "trail 864"
  expect trail("same = trail\ntrail.append(1)\nsame.pop()") == ""
}

test "a removal that may be meant for another list doesn't count" {
  choose = "if ready(): which = a\nelse: which = b\n"
  expect looping("a = []; b = []", choose + "a.append(1); which.pop()") == "a 864"
  expect looping("a = []; b = []", choose + "which.append(1); which.pop()") == ""
  expect looping("a = []; b = []", "which = a; which.append(1); which = b; which.pop()") == "a 864"
  expect looping("a = []; b = []", choose + "which.append(1); a.clear()") == "b <=864"
}

expect looping("a = []; b = []; c = []", "c.append(1); b.append(1); b.append(1); a.append(1)")
  == "b 1728, a 864, c 864"

test "a size check bounds a list if it takes out enough" {
  expect trail("trail.append(1)\nif len(trail) > 100: trail.pop(0)") == ""
  expect trail("trail.append(1)\nif not 100 > len(trail): trail = []") == ""
  expect trail("trail.append(1)\nsize = len(trail)\nif size >= settings.limit: trail.clear()") == ""
  expect trail("trail.append(1)\nif trail: trail.pop()") == ""
  expect trail("if ready() and len(trail) < 100: trail.append(1)") == ""
  expect trail("trail.append(1)\nif ready() or len(trail) > 100: trail.pop()") == ""
  expect trail("trail.append(1); trail.append(2)\nif len(trail) > 100: trail.pop(0)") == "trail 864"
  expect trail("trail.append(1)\nif ready() and len(trail) > 100: trail.pop()") == "trail 864"
  expect trail("trail.append(1)\nif len(trail) < 100: trail.pop()") == "trail 864"
}

test "a check of something else, or one that's out of date, bounds nothing" {
  expect looping("a = []; b = []", "a.append(1)\nif len(b) > 9: a.pop()") == "a 864"
  expect looping("a = []; size = len(a)", "if size < 9: a.append(1)") == "a <=864"
  expect looping("a = []; limit = 9", "limit += 1\nif len(a) < limit: a.append(1)") == "a <=864"
}

test "a check for an exact size works only if items come one at a time" {
  expect trail("trail.append(1)\nif len(trail) == 101: trail.clear()") == ""
  expect trail("trail.append(1); trail.append(2)\nif len(trail) == 101: trail.clear()")
    == "trail 1728"
}

test "an addition for each visitor goes by the visitor rate" {
  expect trail("if sensor.new_visitor(): trail.append(1)") == "trail 10"
  expect trail("person = look()\nif person is not None: trail.append(1)") == "trail 10"
  expect trail("if len(find_faces()) > 0 or pir.is_high: trail.append(1)") == "trail 10"
  expect trail("if not sensor.new_visitor(): trail.append(1)") == "trail 854"
  expect trail("trail.append(1)\nif visitor_left(): trail.pop()") == "trail 864"
  expect looping("visitors = []", "visitors.append(1)\nif visitors: visitors.pop()") == ""
  expect looping("a = []; visitors = 0", "visitors += 1\nif visitors: a.append(1)") == "a <=864"
}

test "one visitor condition doesn't hide what's added under another, or when nobody is there" {
  events =
    "for event in poll():\n  if event.type == KEYDOWN: KEY\n  elif event.type == FINGERDOWN: "
  on_key = each("pass", "trail.clear()", "trail.append(1)")
  expect trail(events.replace("KEY\n", "{on_key}\n") + "trail.append(1)") == "trail 10"
  expect trail("if motion():\n  if not pressed(): trail.append(1)") == "trail 10"
  expect looping(
    "import time\na = []; last = 0",
    "if time.time() - last > 43200:\n  last = time.time()\n  if not motion(): a.append(1)",
  ) == "a 2"
}

test "an addition at intervals goes by the frame rate or the clock" {
  setup = "import random, time\ntrail = []; frame = 0; last = time.time()"
  expect looping(setup, "frame += 1\nif frame % 8 == 0: trail.append(1)") == "trail 108"
  expect looping(setup, "frame += 1\nif not frame % 8: trail.append(1)") == "trail 108"
  expect looping(setup, "if random.random() < 0.25: trail.append(1)") == "trail 216"
  expect looping(setup, "if time.time() - last > 60 * 60: last = time.time(); trail.append(1)")
    == "trail 24"
  expect looping(setup, "frame += 1; trail.append(1)\nif frame % 8 == 0: trail.clear()")
    == "trail to 8"
}

test "code that's switched off adds nothing" {
  expect looping("DEBUG = False; log = []", "if DEBUG: log.append(1)") == ""
  expect looping("on = False; log = []", "if on: log.append(1)\non = ready()") == "log <=864"
}

test "what a `continue` can skip happens only sometimes" {
  expect trail("trail.append(1)\nif paused(): continue\ntrail.pop()") == "trail 864"
  expect trail("trail.append(1)\nif a():\n  if b(): continue\ntrail.clear()") == "trail 864"
  expect trail("if paused(): continue\ntrail.append(1)\ntrail.pop()") == ""
  expect trail("trail.append(1)\nif len(trail) < 100: continue\ntrail.pop()") == ""
  expect trail("if not visitor(): continue\ntrail.append(1)") == "trail 10"
  expect looping("", "if ready(): row = []\nelse: continue\nrow.append(1)") == ""
}

test "a way out of the program skips nothing that matters" {
  leave = each("break", "exit()", "raise SystemExit", "raise ValueError")
  expect trail("trail.append(1)\nif done(): {leave}\ntrail.pop()") == ""
  expect trail("if done(): trail.clear(); {leave}\ntrail.append(1)") == "trail 864"
}

test "an inner loop multiplies what it adds" {
  expect trail("for i in range(3):\n  for j in range(10, 0, -2): trail.append(1)") == "trail 12960"
  expect looping("a = []; b = [1, 2]; b.append(3)", "for x in b: a.append(x)") == "a 2592"
  expect trail("row = []\nfor i in range(4): row.append(i)\nfor x in row: trail.append(x)")
    == "trail 3456"
  expect looping("import random; a = []", "for _ in range(random.randint(1, 3)): a.append(1)")
    == "a <=2592"
  expect trail("for event in poll(): trail.append(event)") == "trail 10"
  expect trail("for _ in range(10**9):\n  for _ in range(10**9): trail.append(1)")
    == "trail beyond counting"
}

test "one removal doesn't keep up with a loop of unknown length" {
  expect trail("for x in read(): trail.append(x)\ntrail.pop()") == "trail >=864"
  expect trail("for x in read(): trail.append(x); trail.pop()") == ""
}

test "a list that takes a copy of a growing one each time outgrows it" {
  expect looping("a = []; b = []", "a.append(1)\nfor x in a: b.append(x)") == "b >=373248, a 864"
  expect looping("a = []; b = []", "a.append(1); b.extend(a); b = b[-9:]") == "a 864"
}

test "a loop may not get as far as its removal" {
  expect trail("trail.append(1)\nfor x in read(): trail.pop()") == "trail 864"
  expect trail("trail.append(1)\nfor _ in range(0): trail.clear()") == "trail 864"
  expect trail("trail.append(1)\nfor _ in range(3):\n  if done(): break\n  trail.pop()")
    == "trail 864"
  expect trail("trail.append(1)\nfor x in trail:\n  if x.is_dead: trail.remove(x)") == "trail 864"
  expect trail("trail.append(1)\nfor _ in range(3): trail.pop()") == ""
}

test "a loop that drains or tops up a list bounds it" {
  fill = "for x in read(): trail.append(x)\n"
  expect trail(fill + "while len(trail) > 100: trail.pop(0)") == ""
  expect trail(fill + "while True:\n  if not trail: break\n  trail.pop()") == ""
  expect trail(fill + "for _ in range(len(trail) - 100): trail.pop()") == ""
  expect trail(fill + "while trail and is_old(): trail.pop()") == "trail >=864"
  expect trail("while len(trail) < 100: trail.append(1)") == ""
  expect trail("for _ in range(100 - len(trail)): trail.append(1)") == ""
}

expect looping("a = [1, 2]\nfor i in range(100): a.append(i)", "a.append(1)") == "a 966"

test "a rate that's joined to another condition may never hold" {
  setup = "import time\na = []; frame = 0; last = time.time()"
  timer = "if time.time() - last > 1 and ready(): last = time.time(); continue"
  expect looping(setup, "{timer}\na.append(1)") == "a <=864"
  expect looping(setup, "frame += 1\nif frame % 2 == 0 and ready(): pass\nelse: a.append(1)")
    == "a <=864"
  expect looping(setup, "frame += 1\nif frame % 8 == 0 or frame % 8 == 4: a.append(1)") == "a <=864"
}

test "a check for an exact size is no use to a list that's already past it" {
  check = "if len(a) == 100: a.pop(0)"
  expect looping("a = [0] * 100", "a.append(1)\n{check}") == "a 964"
  expect looping("a = [0] * 100", "{check}\na.append(1)") == ""
  expect looping("a = [0] * 99", "a.append(1)\n{check}") == ""
}

test "a share counts the numbers at both ends of its range" {
  setup = "import random\na = []; frame = 0"
  half = each("frame % 4 <= 1", "random.randint(1, 2) == 1", "random.randint(1, 4) < 3")
  expect looping(setup, "frame += 1\nif {half}: a.append(1)") == "a 432"
  expect looping(setup, "frame += 1\nif frame % 2 == 2: continue\na.append(1)") == "a <=864"
}

test "a tuple's length is known, as a list's is" {
  expect trail("for x in 1, 2, 3: trail.append(x)") == "trail 2592"
  expect trail("trail.extend((x(), y())); del trail[:2]") == ""
  expect looping("a = []; buttons = 17, 22, 27", "for button in buttons: a.append(1)") == "a 2592"
}

test "what's bounded because another levels off stays bounded with a restart" {
  setup = "a = []; b = []; n = 0"
  body = "n += 1; a.append(1)\nfor x in a: b.append(x)\ndel b[:5]\nif n % 3 == 0: a.clear()"
  expect looping(setup, body) == "a to 3"
  expect restarting(setup, body) == "a to 3"
}

test "a restart doesn't raise a ceiling by giving a loop a length" {
  setup = "from collections import deque\na = []; b = []; n = 0"
  body = "n += 1; a.append(1); few = deque(maxlen=3); few.extend(a); b.extend(few)\n"
    + "if n % 60 == 0: b.clear()"
  expect looping(setup, body) == "a 864, b past 60"
  expect restarting(setup, body) == "a to 864, b past 60"
}

test "a collection is ranked if its ceiling is too large to count" {
  body = "for _ in range(10**9):\n  for _ in range(10**COUNT): a.append(1)"
  expect restarting("a = []", body.replace("COUNT", "9")) == "a beyond counting"
  expect restarting("a = []", body.replace("COUNT", "7")) == "a to 8640000000000000000"
}
