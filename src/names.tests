import ./helpers { growing_in, looping, restarting }

const recorder = "class Recorder:\n  def __init__(self, log): self.log = log\na = [0]\n"

test "a list that its first name has let go of goes by the name that holds it" {
  trim = each("a = a[-9:]", "if len(a) > 9: a = a[-9:]", "draw(a); a = []")
  expect looping(recorder + "r = Recorder(a)", "r.log.append(1)\n{trim}") == "r.log 865"
  expect restarting(recorder + "r = Recorder(a)", "r.log.append(1)\n{trim}") == "r.log to 865"
  expect looping(recorder + "r = Recorder(a)", "r.log.append(1); r = Recorder(a)\n{trim}") == ""
}

test "a thread, a method or a callback may hold the old list" {
  work = "a = []\ndef work(into):\n  while True: into.append(1); time.sleep(3600)\n"
  expect looping("import time\n{work}Thread(target=work, args=(a,)).start()", "a = a[-9:]")
    == "into 24"
  expect looping("a = []; add = a.append", "add(1); a = a[-9:]") == "a 864"
  expect looping("a = []; add = a.append", "add(1); a = a[-9:]; add = a.append") == ""
  expect looping("a = []; door.on_motion(a.append)", "a = a[-9:]") == "a 10"
}

test "another file may hold the old list" {
  state = ("state.py", "a = []\ndef trim():\n  global a\n  a = a[-9:]")
  copied = "from state import a, trim\nwhile True: a.append(1); trim()"
  expect growing_in([("piece.py", copied), state]) == "a 864"
  expect growing_in([
    ("piece.py", "import state\nwhile True: state.a.append(1); state.trim()"),
    state,
  ]) == ""
}

test "each of many objects may hold the old list, or be given the new one" {
  setup = recorder + "all = [Recorder(a) for _ in range(3)]"
  body = "for r in all: r.log.append(1)\na = a[-9:]"
  expect looping(setup, body) == "all[…].log 2593"
  expect looping(setup, body + "\nfor r in all: r.log = a") == ""
}

test "a list's first name may be inside a list or an object that's replaced" {
  rows = "rows = [[], []]; first = rows[0]"
  expect looping(rows, "first.append(1)\nfor i in range(2): rows[i] = rows[i][-9:]") == "first 864"
  expect looping(recorder + "r = Recorder([]); b = r.log", "b.append(1); r = Recorder([])")
    == "b 864"
}

test "a name that's only read changes nothing" {
  expect looping("a = []; b = a", "a.append(1); a = a[-9:]; draw(b)") == ""
}

test "a new list that's trimmed in place after a `try` is still trimmed" {
  body = "try: a = a + [1]; draw()\nexcept OSError: pass\nif len(a) > 9: a.pop(0)"
  expect looping("a = []", body) == ""
}

test "a list that's first kept under a name of its own isn't reset by the name that takes it" {
  body = "b.append(1)\nif x(): b = a[-9:]\nif y(): a = b\ndraw(a); a = []"
  expect looping("a = []; b = []", body) != ""
}
