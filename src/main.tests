// The command line, and the report as a whole. cases/ has whole reports for each feature.
import server/scenarios { run_command, write_file }
import ./cases/command { all_clear, grows, heading, leaks, rates, refusal, with_piece }

test "what grows is ranked, with the lines that explain it" with scenarios {
  python = """
    log = []; trail = []; queue = []; state = \{}
    while True:
        if failed(): log.append(1)
        trail.append(1)
        trail.append(2)
        if pressed(): trail.clear()  # \x1b[2J
        queue.append(1); queue.pop(); state['x'] = 1
    """
  stdout = """
    Main loop: piece.py:2
    {heading}

    1. trail (list, piece.py:1)
       about 1,026,432,000 items at closing, gaining 5,184,000 a day
       piece.py:4 adds every frame: trail.append(1)
       piece.py:5 adds every frame: trail.append(2)
       piece.py:6 resets for each visitor: if pressed(): trail.clear()  # \u{fffd}[2J
       What's taken out only sometimes is set only against what's added along with it.

    2. log (list, piece.py:1)
       up to 513,216,000 items at closing, gaining 2,592,000 a day
       piece.py:3 adds only sometimes: if failed(): log.append(1)

    Bounded: queue, state

    """
  expect grows(python) == leaks(stdout)
}

test "a count that's too large to give is ranked first" with scenarios {
  python = """
    import time
    stars = []
    dust = []
    while True:
        dust.append(0)
        for x in range(1000000):
            for y in range(1000000):
                stars.append((x, y))
        time.sleep(1 / 30)
    """
  stdout = """
    Main loop: piece.py:4
    {heading}

    1. stars (list, piece.py:2)
       more items at closing than can be counted
       piece.py:8 adds every frame: stars.append((x, y))

    2. dust (list, piece.py:3)
       about 513,216,000 items at closing, gaining 2,592,000 a day
       piece.py:5 adds every frame: dust.append(0)

    """
  expect grows(python) == leaks(stdout)
}

test "a program that keeps nothing is all clear" with scenarios {
  stdout = "Main loop: piece.py:1\n{heading}\n\nNo collection appears to grow without bound.\n"
  expect grows("while True: row = []; row.append(1)") == all_clear(stdout)
}

test "a program that can't be examined is never all clear" with scenarios {
  with_piece("a = []\na.append(1)", () => {
    expect run_command("piece.py {rates}")
      == refusal("piece.py: no main loop was found. Name its line with --loop")
    expect run_command("gone.py {rates}") == refusal(`"gone.py": no such file or folder`)

    write_file("old.py", "\nwhile True print 1")
    expect run_command("old.py {rates}")
      == refusal("old.py:2: can't be read as Python: invalid syntax")
  })
}

test "the report says what it couldn't look into" with scenarios {
  with_piece(
    "import os, pygame, memory\ndef unused(a): a.append(1)\nwhile True: memory.remember()",
    () => {
      write_file("memory.py", "seen = []\ndef remember(): seen.append(1)")
      unused = "Not checked, since nothing was seen to call it: unused (piece.py:2)"
      alone = run_command("piece.py {rates}").stdout
      expect alone.ends_with("{unused}\nImported but not read: pygame, memory\n")

      together = run_command("piece.py memory.py {rates}").stdout
      expect together.contains("1. seen (list, memory.py:1)")
      expect together.ends_with("{unused}\nImported but not read: pygame\n")
    },
  )
}

test "a list in another file is reported with that file's lines" with scenarios {
  python = """
    import time
    import sensor
    import garden
    while True:
        if sensor.new_visitor():
            garden.plant(sensor.read())
        time.sleep(1 / 30)
    """
  garden = """
    seeds = ["fig", "olive"]
    weeds = []
    def plant(seed):
        seeds.append(seed)
    def neglect(weed):
        weeds.append(weed)
    """
  stdout = """
    Main loop: piece.py:4
    {heading}

    1. seeds (list, garden.py:1)
       about 99,002 items at closing, gaining 500 a day
       garden.py:4 adds for each visitor: seeds.append(seed)

    Not checked, since nothing was seen to call it: neglect (garden.py:5)
    Imported but not read: sensor

    """
  with_piece(python, () => {
    write_file("garden.py", garden)
    expect run_command("piece.py garden.py {rates}") == leaks(stdout)
  })
}

test "a syntax error in another file is refused with that file's line" with scenarios {
  with_piece("import garden\nwhile True:\n    garden.plant(1)\n", () => {
    write_file("garden.py", "seeds = []\ndef plant(seed)\n    seeds.append(seed)\n")
    expect run_command("piece.py garden.py {rates}")
      == refusal("garden.py:2: can't be read as Python: expected ':'")
  })
}

test "a loop of fixed length isn't taken for the main loop" with scenarios {
  expect grows(
    "import sensor\nframes = []\nfor i in range(10):\n    frames.append(sensor.read())\n"
  ) == refusal("piece.py: no main loop was found. Name its line with --loop")
}

test "a loop that isn't recognized can be named" with scenarios {
  with_piece("a = []\nfor message in port: a.append(message)", () => {
    expect run_command("piece.py {rates}").exit_code == 2
    expect run_command("piece.py {rates} --loop 2").stdout.contains("about 513,216,000 items")
    expect run_command("piece.py {rates} --loop 1")
      == refusal("piece.py:1: the program reaches no loop on this line")
  })
}

test "rates and dates that make no sense are refused" with scenarios {
  (wrong, complaint) = each(
    ("--fps 0", "--fps"),
    ("--visitors -1", "--visitors"),
    ("--opens 2027-02-30", "--opens"),
    ("--closes 2027-05-07", "--closes is before --opens"),
  )

  result = grows("while True: pass", wrong)
  expect result.exit_code == 2 and result.stdout == "" and result.stderr.contains(complaint)
}

const lagoon: [u8] = embed "../examples/lagoon.py"

test "the example has three leaks" with scenarios {
  with_piece(lagoon.utf8_lossy(), () => {
    lines = run_command("piece.py {rates}").stdout.lines().map(line => copy line.trim())
    expect lines.filter(line => line.contains("at closing")) == [
      "about 513,216,000 items at closing, gaining 2,592,000 a day",
      "about 285,120 items at closing, gaining 1,440 a day",
      "about 99,000 items at closing, gaining 500 a day",
    ]
    expect lines.has("Bounded: lagoon.ripples, lagoon.arrivals_by_hour, lagoon.frame_times")
  })
}

const plain_leak = "import sensor\ntrail = []\nwhile True:\n    trail.append(sensor.read())"

test "a restart that never comes changes nothing" with scenarios {
  days = each("198", "199", "99999999999999999999")
  stdout = """
    Main loop: piece.py:3
    {heading}

    1. trail (list, piece.py:2)
       about 513,216,000 items at closing, gaining 2,592,000 a day
       piece.py:4 adds every frame: trail.append(sensor.read())

    Imported but not read: sensor

    """
  expect grows(plain_leak, "--restart {days}") == leaks(stdout)
}

test "the days between restarts are a whole number, 1 or more" with scenarios {
  days = each("0", "-1", "-99999999999999999999", "1.5", "7d", "weekly", "")
  result = grows(plain_leak, "--restart {days}")
  expect result.exit_code == 2 and result.stdout == "" and result.stderr.contains("--restart")
}

test "the help gives the restart" with scenarios {
  with_piece(plain_leak, () => {
    expect run_command("--help").stdout.contains("--restart DAYS")
  })
}
