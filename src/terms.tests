import ./helpers { closely }
import ./notes

// The range of what a pass puts in `x`, as in "30..90".
fn range(value: Str) -> Text {
  program = closely("import random, sensor\nFPS = 30", "x = {value}")
  found = notes.find(program.loops[0].pass, note => note.act is :put(:field("x"), _))
  :put(_, item) = found[0].note.act else panic("it's a put")
  known = range_of([item.path], program.paths) else return "unknown"
  "{known.low}..{known.high}"
}

test "a number is known to be drawn between constants" {
  expect range("2 * FPS") == "60..60"
  expect range("random.randint(FPS, 90)") == "30..90"
  expect range("random.randrange(30, 90)") == "30..89"
  expect range("100 - 20 * random.random()") == "80..100"
  expect range("int(random.uniform(1, 2.5))") == "1..3"
  expect range("random.choice((5, 9, 7))") == "5..9"
  expect range("random.choice([5, 9, 7])") == "5..9"
  expect range("5 if sensor.ready() else 9") == "5..9"
  expect range("int(255 / 90)") == "2..2"
  expect range("random.randint(1, sensor.read())") == "unknown"
}

// How long a test takes to hold of a stamp that a pass makes.
fn seconds(stamp: Str, test: Str) -> F64? {
  setup =
    "import time, pygame, sensor\nfrom datetime import datetime, timedelta\nstart = time.time()"
  program = closely(setup, "if {test}: x = {stamp}")
  found = notes.find(program.loops[0].pass, note => note.act is :put(:field("x"), _))[0]
  :put(_, item) = found.note.act else panic("it's a put")
  [:compared(comparison, _)] = found.conditions else return none
  threshold = (try test_of(comparison, program.paths, _ => none)).threshold
  threshold.seconds_after(item.path, program.paths, is_in_setup: false)
}

test "an age is read in seconds, however it's written" {
  expect seconds("time.time()", "time.time() - x > 5") == 5.0
  expect seconds("time.time()", "x <= time.time() - 5") == 5.0
  expect seconds("time.monotonic() + 5", "time.monotonic() >= x") == 5.0
  expect seconds("time.time() * 1000", "time.time() * 1000 - x > 500") == 0.5
  expect seconds("pygame.time.get_ticks()", "pygame.time.get_ticks() - x > 500") == 0.5
  expect seconds("datetime.now()", "datetime.now() - x > timedelta(minutes=2)") == 120.0
  expect seconds("datetime.now()", "(datetime.now() - x).total_seconds() > 5") == 5.0
}

test "a stamp has no age unless it's from the same clock, and that's read afresh" {
  expect seconds("time.time()", "time.monotonic() - x > 5") is none
  expect seconds("time.time() * 1000", "time.time() - x > 5") is none
  expect seconds("time.time()", "start - x > 5") is none
  expect seconds("time.time()", "x - time.time() > 5") is none
  expect seconds("sensor.read()", "time.time() - x > 5") is none
}
