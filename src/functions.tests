// What the main loop does by way of the program's own functions.
import ./helpers { growing, looping }

const tools = """
  a = []; b = []
  def push(items, limit=None):
      items.append(1)
      if limit is not None and len(items) > limit: items.pop(0)
  def trimmed(items):
      if len(items) <= 9: return items
      return items[-9:]
  def is_full(items): return len(items) >= 9
  def fresh():
      if ready(): return []
      return [0]
  """

test "each call is followed with its own arguments" {
  expect looping(tools, "push(a, limit=9); push(b)") == "b 864"
  expect looping(tools, "a.append(1); b.append(1); a = trimmed(a); trimmed(b)") == "b 864"
  expect looping(tools, "if not is_full(a): a.append(1)") == ""
  expect looping(tools + "\nadd = a.append; later = lambda: add(1)", "later()") == "a 864"
}

test "a function's own lists are discarded" {
  expect looping(tools, "row = fresh(); push(row); push(fresh()); push([])") == ""
  expect looping("a = []\ndef draw():\n  a = []\n  a.append(1)", "draw()") == ""
  expect looping("def draw():\n  if x(): a = []\n  if x(): a.append(1)", "draw()") == ""
}

test "a local name doesn't reset the global one" {
  expect looping("a = []\ndef wipe(): a = []", "a.append(1); wipe()") == "a 864"
  expect looping("a = []\ndef wipe():\n  global a\n  a = []", "a.append(1); wipe()") == ""
}

test "a closure, a default and a lazily made global all last" {
  closure =
    "def recorder():\n  kept = []\n  def add(): kept.append(1)\n  return add\nadd = recorder()"
  expect looping(closure, "add()") == "kept 864"
  expect looping(closure, "recorder()()") == ""
  expect looping("def note(seen=[]): seen.append(1)", "note()") == "seen 864"
  expect looping("def note(seen=[]): seen.append(1)", "note([])") == ""

  lazy = "log = None\ndef get():\n  global log\n  if log is None: log = []\n  return log"
  expect looping(lazy, "mine = get(); mine.append(1)") == "log 864"
}

test "the locals of the function that has the main loop last" {
  expect growing("""
    def main():
        trail = []
        while True:
            row = []
            row.append(1)
            trail.append(1)
            if done(): return
    main()
    """)
    == "trail 864"
}

test "an early return makes a removal happen only sometimes" {
  expect looping("a = []\ndef tidy():\n  if busy(): return\n  a.pop()", "a.append(1); tidy()")
    == "a 864"
  expect looping("a = []\ndef wait():\n  if busy(): return", "a.append(1); wait(); a.pop()") == ""
  search = "a = []\ndef tidy():\n  for x in read():\n    if x: return\n  a.pop()"
  expect looping(search, "a.append(1); tidy()") == "a 864"
}

test "recursion adds an unknown number" {
  branch = "a = []\ndef branch():\n  a.append(1)\n  if more(): branch()"
  expect looping(branch, "branch(); a.pop()") == "a >=864"
}

expect looping("a = []\ndef pair():\n  yield 1\n  yield 2", "a.extend(pair())") == "a 1728"

test "a list is followed through packed arguments" {
  passing = tools + "\ndef call(f, *args, **options): f(*args, **options)"
  expect looping(passing, "call(push, a); call(push, b, limit=9)") == "a 864"
  expect looping(passing, "call(call, push, items=a)") == "a 864"
  expect looping(passing, "push(*[a])") == "a 864"

  worker = "a = []\ndef work(n=0, into=None):\n  while True: into.append(1); time.sleep(3600)\n"
  packed = each("args=[3, a]", "kwargs=dict(into=a)")
  expect looping(worker + "Thread(target=work, {packed}).start()", "draw(a)") == "a 24"
}

const decorators = """
  a = []; b = []
  def timed(f):
      @functools.wraps(f)
      def wrapper(*args): a.append(1); return f(*args)
      return wrapper
  def safe(f):
      def wrapper(*args):
          try: f(*args)
          except Exception: pass
      return wrapper
  """

test "a decorator's wrapper runs in its function's place" {
  expect looping(decorators + "\n@timed\ndef step(): pass", "step()") == "a 864"
  expect looping(decorators + "\n@safe\ndef step(xs): xs.append(1); draw(); xs.pop()", "step(a)")
    == "a 864"
  expect looping(decorators + "\n@timed\ndef f(): b.append(1)\n@timed\ndef g(): f()", "g()")
    == "a 1728, b 864"
}

test "a framework still knows a decorated function by its name" {
  expect growing(decorators + "\n@safe\ndef draw(): a.append(1)\n@safe\ndef update(): b.append(1)")
    == "a 864, b 864"
  expect looping(decorators + "\n@door.on\n@safe\ndef on_visitor(): a.append(1)", "pass") == "a 10"
}

test "a flag isn't constant if a function that wasn't followed can set it" {
  flag = "a = []; is_recording = False\ndef start():\n  global is_recording\n  is_recording = True"
  expect looping(flag + "\nHotKeys(\{'r': start})", "if is_recording: a.append(1)") == "a <=864"
}
