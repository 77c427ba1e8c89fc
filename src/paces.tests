// Timers and threads that go at different paces. A day has 864,000 frames, at 10 a second.
import ./helpers { growing, levelling }

// A list `a`, and a thread with this body.
fn thread(body: Str) -> Text {
  "import threading\na = []\ndef work():\n  while True:\n    {body.replace("\n", "\n    ")}\n"
    + "threading.Thread(target=work).start()\n"
}

test "a thread beside the main loop adds at the pace of its wait, or in each frame" {
  expect levelling(thread("a.append(1); time.sleep(0.01)"), "pass") == "a 8640000"
  expect levelling(thread("a.append(1); time.sleep(0.5)"), "pass") == "a 172800"
  expect levelling(thread("a.append(1); time.sleep(0.2); time.sleep(0.3)"), "pass") == "a 172800"
  expect levelling(thread("a.append(sensor.read())"), "pass") == "a <=864000"
}

test "a fast thread meets each visitor once" {
  expect levelling(thread("if sensor.visitor(): a.append(1)\ntime.sleep(0.01)"), "pass") == "a 10"
}

test "the main loop's removal doesn't bound what a faster thread adds" {
  expect levelling(thread("a.append(1); time.sleep(0.01)"), "if a: a.pop()") == "a 7776000"
  expect levelling(thread("a.append(1); time.sleep(0.1)"), "if a: a.pop()") == ""
}

test "a thread's removal bounds a list if it keeps up, and otherwise counts for nothing" {
  expect levelling(thread("a.pop(); time.sleep(0.1)"), "a.append(1)") == ""
  expect levelling(thread("a.pop(); time.sleep(0.11)"), "a.append(1)") == "a 864000"
  expect levelling(thread("a.pop(); a.pop(); time.sleep(0.2)"), "a.append(1)") == ""
  expect levelling(thread("a.pop(); time.sleep(60)"), "if sensor.visitor(): a.append(1)") == ""
  expect levelling(thread("a.pop(); time.sleep(10000)"), "if sensor.visitor(): a.append(1)")
    == "a 10"
}

test "two slow threads may keep up between them" {
  slow = thread("a.pop(); time.sleep(0.2)")
  expect levelling(slow + slow.replace("work", "help").replace("a = []", ""), "a.append(1)") == ""
}

test "a removal goes by the longest that its round can wait" {
  waits = ["if sensor.busy(): time.sleep(1)", "stop.wait(1)", "time.sleep(random.uniform(1, 5))"]
  for wait in waits {
    expect levelling(thread("a.pop()\n{wait}"), "a.append(1)") == "a 864000"
  }

  expect levelling(thread("if a: a.pop()\nelse: time.sleep(1)"), "a.append(1)") == ""
}

test "a thread that may stop, or may not be started, isn't sure to keep up" {
  expect levelling(thread("try: sensor.send(a.pop())\nexcept OSError: break"), "a.append(1)")
    == "a 864000"
  expect levelling(
    thread("a.pop()").replace("threading.Thread", "if sensor.online: threading.Thread"),
    "a.append(1)",
  ) == "a 864000"
}

test "a ceiling goes by the pace of the loop that adds" {
  expect levelling(
    thread("a.append(1); time.sleep(0.01)") + "n = 0",
    "n += 1\nif n % 60 == 0: a.clear()",
  ) == "a to 600"
}

// Here a day has 864 frames.
test "with no other main loop, the fastest timer goes at --fps" {
  timers = """
    a = []; b = []
    clock.schedule_interval(lambda dt: a.append(1), 0.25)
    clock.schedule_interval(lambda dt: b.append(1), 3600)
    """
  expect growing(timers) == "a 864, b 24"
}
