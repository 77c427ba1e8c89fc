import ./helpers { one_day, walked, with_loop }

// What's found, as in "a by 3", where that's the line of the inner loop.
fn hidden(python: Str) -> Text {
  piece = walked(python)
  found = find(piece.sources, piece.program, one_day) else return ""
  "{found.collection} by {found.line.number}"
}

// The same for a main loop that makes `a`, and then has this on its line 4.
fn inside(code: Str) -> Text {
  hidden(with_loop("import queue, time; q = queue.Queue()", "a = []\n{code}"))
}

test "a loop of unknown length hides a list only if it sleeps or draws in each round" {
  expect inside("while ok(): a.append(1); time.sleep(1)") == "a by 4"
  expect inside("while ok(): a.append(1)") == ""
  expect inside("while ok():\n  a.append(1)\n  if slow(): time.sleep(1)") == ""
  expect inside("for _ in range(30): a.append(1); time.sleep(1)") == ""
  expect inside(
    "while True:\n  try: connect(); break\n  except OSError: a.append(1); time.sleep(1)"
  ) == ""
}

test "a loop that's for each visitor is left alone" {
  visit = each(
    "while visitor_present() and ok(): STEP",
    "for event in poll(): STEP",
    "if new_visitor():\n  while recording(): STEP",
    "while True:\n  if not visitor_present(): break\n  STEP",
  )

  expect inside(visit.replace("STEP", "a.append(1); time.sleep(1)")) == ""
  expect inside("while ok():\n  if new_visitor(): a.append(1)\n  time.sleep(1)") == "a by 4"
}

test "a loop that only empties a queue is left alone" {
  emptying = each(
    "while not q.empty(): a.append(q.get()); time.sleep(1)",
    "while not port.inbox.empty(): a.append(port.inbox.get()); time.sleep(1)",
    "try:\n  while True: a.append(q.get(timeout=1))\nexcept queue.Empty: pass",
    "while True:\n  try: a.append(q.get_nowait())\n  except queue.Empty: break",
  )

  expect inside(emptying) == ""
}

test "a loop that waits on a queue doesn't only empty it" {
  waiting = each("a.append(q.get())", "try: a.append(q.get_nowait())\n    except queue.Empty: pass")
  expect inside("try:\n  while True:\n    {waiting}\nexcept OSError: pass") == "a by 5"
}

test "a list that levels off in the inner loop isn't hidden" {
  expect inside(
    "n = 0\nwhile ok():\n  n += 1; a.append(1); time.sleep(1)\n  if n % 60 == 0: a.clear()"
  ) == ""
}

test "the outer loop may be a thread's or a framework's, but not a callback" {
  step = "def step():\n  a = []\n  while ok(): a.append(1); time.sleep(1)\n"
  expect hidden(step + "clock.schedule(step)") == "a by 3"
  expect hidden(step + "def work():\n  while True: step()\nThread(target=work).start()") == "a by 3"
  expect hidden(step + "osc.map(step)\nwhile True: pass") == ""
}
