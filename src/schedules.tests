import ./helpers { closely }
import ./walk { Program }

// The period of the first schedule that the test around `x = 1` keeps.
fn period(setup: Str, body: Str) -> Text {
  period_in(closely("import time, sensor\n{setup}", body))
}

fn period_in(program: Program) -> Text {
  all = writes.find(program, counts_exits: true)
  found = notes.find(program.loops[0].pass, note => note.act is :put(:field("x"), _))[0]
  comparisons = found.conditions.flat_map(condition => condition.comparisons())
  match comparisons.flat_map(each => find(all, 0, each)).first()?.period {
    some(:passes(count)) => "{count}"
    some(:seconds(seconds)) => "{seconds}s"
    none => "none"
  }
}

fn counting(body: Str) -> Text { period("n = 0", body) }

test "a remainder comes round if its counter goes up by one in every pass" {
  test = each("n % 60 == 0", "not n % 60", "(n + 1) % 60 == 7", "5 > n % 60")
  expect counting("n += 1\nif {test}: x = 1") == "60"
  expect counting("if {test}: x = 1\nn = (n + 1) % 600") == "60"
  expect counting("n += 1; n %= 60\nif {test}: x = 1") == "60"
  expect counting("if n == 0: x = 1\nn = (n + 1) % 60") == "60"
  expect period("s = \{'n': 0}", "s['n'] += 1\nif s['n'] % 9 == 0: x = 1") == "9"
  expect period("class A: n = 0\na = A()", "a.n += 1\nif a.n % 9 == 0: x = 1") == "9"
}

test "a remainder of a counter that doesn't go up by one in every pass may never come round" {
  step = each(
    "n += 2",
    "pass",
    "if sensor.ready(): n += 1",
    "for _ in range(2): n += 1",
    "n = (n + 1) % 50",
    "n += 1\nif sensor.ready(): n = 1",
    "try: sensor.read(); n += 1\nexcept OSError: pass",
  )

  expect counting("{step}\nif n % 60 == 55: x = 1") == "none"
  setup = each(
    "n = 0.5",
    "n = 0\ndef f(): global n; n = 1",
    "n = 0\ndef f(): global n; n = 1\nsensor.on(f)",
  )
  expect period(setup, "n += 1\nif n % 60 == 0: x = 1") == "none"
}

test "a counter that starts again comes round in the passes that it takes" {
  expect counting("n += 1\nif {each("n >= 900", "n == 900", "899 < n")}: n = 0; x = 1") == "900"
  expect counting("n += 1\nif n > 900: n = 0; x = 1") == "901"
  expect counting("if n >= 900: n = 0; x = 1\nn += 1") == "900"
  expect counting("if n < 900: n += 1\nelse: n = 0; x = 1") == "901"
  expect period("n = -100", "n += 1\nif n >= 900: n = 0; x = 1") == "999"
  expect period("n = 900", "n += 1\nif n == 900: n = 0; x = 1") == "none"
  expect counting("n += 1\nif n == 900: x = 1") == "none"
  expect counting("n += 1\nif n >= 900 or sensor.ready(): n = 0; x = 1") == "none"
}

fn timing(body: Str) -> Text { period("last = {each("time.time()", "0")}", body) }

test "a timer comes round if nothing else sets it" {
  due = "if time.time() - last > 60"
  expect timing("{due}: last = time.time(); x = 1") == "60s"
  expect timing("{due}: last += 60; x = 1") == "60s"
  expect timing("now = time.time()\nif now < last: continue\nlast = now + 60; x = 1") == "60s"
  expect timing("{due}: x = 1") == "none"
  expect timing("{due}: last = sensor.read(); x = 1") == "none"
  expect timing("{due}: last = time.time(); x = 1\nif sensor.ready(): last = time.time()") == "none"
}

test "a main loop's own `for` may count its passes" {
  head =
    each("for n in itertools.count(1)", "for n in range(10**9)", "for n, _ in enumerate(camera)")
  program = helpers.walked_closely(
    "import itertools, time\n{head}:\n  time.sleep(0.1)\n  if n % 9 == 0: x = 1"
  )
  expect period_in(program) == "9"
}
