// Code that's under both a visitor condition and a timer.
import ./helpers { looping, one_day, walked, with_loop }
import ./ledger { Frequency }
import ./season { Season }

// VISITOR and TIMER are conditions, and WAITING is the timer's opposite.
const spellings: List<Text> = [
  "if VISITOR:\n  if TIMER: TAKE",
  "if TIMER:\n  if VISITOR: TAKE",
  "if VISITOR and TIMER: TAKE",
  "if TIMER and VISITOR: TAKE",
  "if VISITOR and (TIMER and VISITOR): TAKE",
  "if not VISITOR: continue\nif WAITING: continue\nTAKE",
  "if WAITING or not VISITOR: continue\nTAKE",
  "if VISITOR:\n  if WAITING: pass\n  else: TAKE",
  "for event in poll():\n  if TIMER: TAKE",
  "if TIMER:\n  for event in poll(): TAKE",
  "def wanted(): return VISITOR and TIMER\nif wanted(): TAKE",
  "def wanted(): return TIMER and VISITOR\nif wanted(): TAKE",
]

type Seconds = Int where 1 <= it <= 100_000
type Visitors = Int where 1 <= it <= 100_000

// The count for one day, and how the line is worded.
fn photos(spelling: Str, cooldown: Seconds, visitors: Visitors) -> (Int, List<Frequency>) {
  body = spelling
    .replace("VISITOR", "door.new_visitor()")
    .replace("TIMER", "time.time() - last > {cooldown}")
    .replace("WAITING", "time.time() - last < {cooldown}")
    .replace("TAKE", "last = time.time(); photos.append(1)")
  piece = walked(with_loop("import time\nphotos = []; last = 0", body))
  season = Season { ..one_day, fps: 30, visitors_per_day: visitors }
  [finding] = piece.findings(season) else panic("there's one list")
  :grows(projection) = finding.outlook else return (0, [])
  (projection.at_closing, finding.entries.map(entry => entry.frequency))
}

test "under a visitor condition and a timer, the smaller count holds and words the line" (
  cooldown: Seconds,
  visitors: Visitors,
) {
  set_time_limit(120s)
  ticks = 86_400.mul_div(1, cooldown, :half_up) else panic("it's small")
  wording: Frequency = if visitors <= ticks { :for_each_visitor } else { :at_intervals }
  for spelling in spellings {
    expect photos(spelling, cooldown, visitors) == (min(visitors, ticks), [wording])
  }
}

test "a tie between a visitor condition and a timer goes to the visitor" {
  spelling = each(spellings)
  expect photos(spelling, 600, 144) == (144, [:for_each_visitor])
  expect photos(spelling, 600, 145) == (144, [:at_intervals])
}

// Here a day has 864 frames and 10 visitors.
fn timed(body: Str) -> Text {
  looping(
    "import time\na = []; b = []; last = 0; frame = 0",
    "frame += 1\n{body.replace("TAKE", "last = time.time(); a.append(1)")}",
  )
}

test "a timer is a limit, whatever else holds the code back" {
  expect timed("if frame % 2 == 0:\n  if time.time() - last > 3600: TAKE") == "a 24"
  expect timed("for _ in range(3):\n  if time.time() - last > 3600: TAKE") == "a 72"
  expect timed("if (face() or motion()) and time.time() - last > 43200: TAKE") == "a 2"
  expect timed("if (face() or ready()) and time.time() - last > 3600: TAKE") == "a 24"
}

test "the visitors that a cooldown turns away aren't lost" {
  cooldown = "if new_visitor():\n  if time.time() - last > 3600: TAKE\n  else: "
  expect timed(cooldown + "b.append(1)") == "a 10, b 9"
  expect timed(cooldown + "a.append(1)") == "a 10"
}

test "a callback for each visitor can have a cooldown" {
  callback = """
    import time
    a = []; last = 0
    def shoot():
        global last
        if time.time() - last > 43200: last = time.time(); a.append(1)
    button.when_pressed = shoot
    """
  expect looping(callback, "pass") == "a 2"
  expect looping(callback.replace("43200", "600"), "pass") == "a 10"
}

test "a check on the time is no timer for code that doesn't set that time again" {
  idle = "if new_visitor(): last = time.time()\nif time.time() - last > 3600: "
  expect timed(idle + "a.append(1)") == "a <=864"
  expect timed(idle + "a.append(1); frame = time.time()") == "a <=864"
  expect timed(idle + "a.append(1)\nlast = time.time() if ready() else last") == "a <=864"
  expect timed(idle + "pass\nelse: a.append(1)") == "a <=864"
  expect timed(idle + "\n  b.append(1)\n  if new_visitor(): TAKE") == "b <=864, a 10"
  expect timed(idle + "\n  a.append(1)\n  if ready(): TAKE") == "a <=888"
  expect timed(idle + "\n  if frame % 8 == 0: a.append(1)") == "a <=108"
}

test "a check on the time is a timer however that time is kept" {
  setup = "import time\na = []; last = None; seen = 0; times = \{}"
  expect looping(setup, "if time.time() - (last or 0) > 3600: last = time.time(); a.append(1)")
    == "a 24"
  expect looping(
    setup,
    "if time.time() - times.get('a', 0) > 3600: times.update(a=time.time()); a.append(1)",
  ) == "a 24"
  expect looping(setup, "if time.time() - seen > 3600: seen = time.time() + jitter(); a.append(1)")
    == "a 24"
  expect looping(setup, "if time.time() - a[-1] > 3600: a.append(time.time())") == "a 24"
  expect looping(
    setup,
    "if new_visitor():\n  if time.time() - seen > 43200: a.append(1)\n  seen = time.time()",
  ) == "a 2"
}
