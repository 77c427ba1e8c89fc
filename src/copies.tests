// Collections that are rebuilt, sliced or filled from others.
import ./helpers { looping }

fn trail(body: Str) -> Text { looping("trail = []; LIMIT = 100", body) }

test "building a longer copy in its place is an addition" {
  expect trail("trail = trail + [1]") == "trail 864"
  expect trail("trail = [*trail, 1, 2]") == "trail 1728"
  expect trail("longer = trail.copy()\nlonger.append(1)\ntrail = longer") == "trail 864"
  expect trail("trail += [1] * 3") == "trail 2592"
  expect trail("trail[:0] = [1]") == "trail 864"
  expect looping("a = \{}", "a = \{**a, read(): 1}") == "a 864"
  expect looping("a = \{}", "a = \{**a, 'last': 1}") == ""
  expect looping("a = \{}", "a.update(\{read(): 1}, last=2)") == "a 864"
}

test "a copy that's thrown away changes nothing" {
  expect trail("longer = trail + [1]\nlonger.append(2)") == ""
  expect trail("trail.append(1)\nrecent = trail[-9:]\nrecent.clear()") == "trail 864"
  expect trail("trail.append(1)\nrecent = trail[-9:]\nif ready(): trail = recent") == "trail 864"
}

test "keeping a slice of limited length is a reset" {
  trim = each(
    "trail = trail[-100:]",
    "trail = trail[:LIMIT]",
    "trail = (trail + [1])[-LIMIT:]",
    "trail = trail[len(trail) - 9:]",
    "trail = trail[-9:] if len(trail) > 9 else trail",
    "trail[:] = trail[-9:]",
    "trail[:] = []",
    "del trail[:-LIMIT]",
    "del trail[9:]",
    "if len(trail) > LIMIT: del trail[:len(trail) // 2]",
    "extra = len(trail) - LIMIT\nif extra > 0: del trail[:extra]",
    "for x in trail[:]: trail.remove(x)",
  )

  expect trail("trail.extend(read())\n{trim}") == ""
}

test "a slice is no reset if the rest is kept too" {
  expect trail("trail = trail + trail[-1:]") == "trail <=864"
  expect trail("trail[:] = trail[:2] + trail") == "trail <=1728"
  expect trail("trail.append(1)\ntrail = trail[1:] + trail[:1]") == "trail <=864"
  expect looping(
    "a = [\{}]",
    "a[0] = \{**a[0], read(): 1}\nfor key in list(a[0])[:3]: a[0][key] = 2",
  ) == "a[…] 864"
  expect trail("trail = trail + [1]\nfor x in trail[-1:]: trail.append(x)") == "trail <=1728"
  expect trail("extra = trail[-1:] + [1]\ntrail = trail + extra") == "trail <=1728"
  expect looping("a = [[]]", "a[0] = a[0] + [1]\na[0] = a[0] + a[0][-1:]") == "a[…] <=1728"
  expect trail("trail = trail[1:] + trail[:1]") == ""
  expect trail("trail = trail + [1]\ntrail = trail[-9:] + [1] + [2]") == ""
  expect trail("trail.append(1)\ntrail = trail[:3] + trail[-3:]") == ""
  expect trail("trail = (trail[-9:] if len(trail) > 9 else trail) + [1]") == ""
}

test "a loop over what a slice kept doesn't bring the rest back" {
  expect trail("trail = trail[-9:] + [1]\nfor x in trail:\n  if x.splits: trail.append(1)") == ""
  expect trail("trail = trail[-9:] + [1]\ntrail.extend([x for x in trail if x.splits])") == ""
  latest = "a[read()] = 1\na = \{key: a[key] for key in sorted(a)[-9:]}\n"
  expect looping("a = \{}", latest + "for key, count in a.items(): a[key] = count + 1") == ""
}

test "dropping a few items is a removal of that many" {
  expect trail("trail = trail[1:] + [1]") == ""
  expect trail("trail = trail[1:] + [1, 2]") == "trail 864"
  expect trail("trail = trail[:len(trail) - 1] + [1, 2]") == "trail 864"
  expect trail("trail += [1, 2, 3]\ndel trail[:2]") == "trail 864"
  expect trail("trail += [1, 2, 3]\ndel trail[-3:]") == ""
}

test "a filter is a removal that happens only sometimes" {
  keep = each(
    "trail = [x for x in trail if x.is_alive]",
    "trail[:] = [x for x in trail if x.is_alive]",
    "alive = []\nfor x in trail:\n  if x.is_alive: alive.append(x)\ntrail = alive",
    "for x in [x for x in trail if x.is_dead]: trail.remove(x)",
    "trail = [x + 1 for x in trail]",
  )

  expect trail("trail.append(1)\n{keep}") == "trail 864"
  expect trail(keep) == ""
  expect looping("a = \{}", "a[read()] = 1\na = \{k: v for k, v in a.items() if v}") == "a 864"
}

expect trail("trail = [half for x in trail for half in x.split()]") == "trail >=864"

expect looping("at = numpy.zeros(2)", "at += [1, 0]\nat = at + [0, 1]") == ""
expect looping("at = numpy.zeros(2)", "at += [1, 0]\nat = at + [0, 1]\nat += at[:2]") == ""
expect looping("a = []; b = []", "a.append(1); b.extend(a[-10:])") == "b <=8640, a 864"

test "a slice that's measured from the list's own end may be all of it, or none" {
  expect trail("trail[len(trail):] = [1]") == "trail 864"
  expect trail("trail.append(1); n = len(trail); trail = trail[:n]") == "trail 864"
  expect trail("trail += [1, 2]; n = len(trail); del trail[n - 1:]") == "trail 864"
  expect trail("middle = len(trail) // 2; trail[middle:middle] = [1]") == "trail 864"
  expect looping("a = []; KEPT = 0", "a.append(1); a = a[-KEPT:]") == "a 864"
}

test "what another package makes from a list may keep all of it" {
  setup = "import heapq, itertools, random\na = []"
  kept = each("tidy(a)", "list(itertools.dropwhile(is_old, a))", "random.sample(a, len(a))")
  expect looping(setup, "a.append(1); a = {kept}") == "a 864"
  expect looping(setup, "a = {kept}") == ""
  expect looping(setup, "a = list(itertools.chain(a, [1]))") == "a 864"
  expect looping(setup, "a.append(1); a = heapq.nlargest(9, a)") == ""
  expect looping(setup, "a.append(1); send(a); a = read()") == ""
}

test "emptying a list is no reset if its items are put back" {
  keep = each(
    "alive = [x for x in trail if x.is_alive]; trail.clear(); trail.extend(alive)",
    "batch = trail[:]; del trail[:]\nfor x in batch:\n  if not send(x): trail.append(x)",
    "moved = []\nwhile trail: moved.append(trail.pop())\ntrail = moved",
  )

  expect trail("trail.append(1)\n{keep}") == "trail 864"
  expect trail(keep) == ""
  expect trail("trail.append(1); del trail[:-9]\n{keep}") == ""
  expect trail("trail.append(1)\n{keep}\ndel trail[:-9]") == ""
}

expect trail(
  "trail.append(1); alive = []\nwhile trail:\n  if x := trail.pop(): alive.append(x)\ntrail = alive"
) == "trail <=864"

test "what's done to a copy counts for the list that's emptied and refilled from it" {
  cycle = "trail.append(1); kept = trail[:]\nCHANGE\ntrail.clear(); trail.extend(kept)"
  cut = each("del kept[:-9]", "if len(kept) > 9: kept.pop(0)", "if len(kept) > 9: kept = kept[-9:]")
  expect trail(cycle.replace("CHANGE", cut)) == ""
  expect trail(cycle.replace("CHANGE", "kept.append(2)")) == "trail 1728"
  expect trail(cycle.replace("CHANGE", "trail.append(2); kept.pop()")) == "trail 864"
}

test "cutting a copy does no good if the list may get all of its items back" {
  keep = each(
    "if ready(): del kept[:-9]\ntrail.clear(); trail.extend(kept)",
    "if ready(): kept = kept[-9:]\ntrail.clear(); trail.extend(kept)",
    "trail.clear(); trail.extend(kept); del kept[:-9]",
    "trail.clear()\nif len(trail) > 9: del kept[:-9]\ntrail.extend(kept)",
    "whole = sorted(kept); del kept[:-9]; trail.clear(); trail.extend(whole)",
    "kept[:] = kept[-9:]\nif ready(): trail = kept",
  )

  expect trail("trail.append(1); kept = trail[:]\n{keep}") == "trail 864"
}

test "a row that's refilled from a copy of itself is bounded only if that copy was cut" {
  setup = "rows = [[], []]"
  cycle = "rows[1].append(1)\nfor row in rows: kept = row[:]; CHANGE; row.clear(); row.extend(kept)"
  expect looping(setup, cycle.replace("CHANGE", "del kept[:-9]")) == ""
  expect looping(setup, cycle.replace("CHANGE", "pass")) == "rows[…] 864"
  expect looping(
    setup,
    "rows[1].append(1); copies = [row[:] for row in rows]; del copies[0][:-9]\n"
      + "for row, kept in zip(rows, copies): row.clear(); row.extend(kept)",
  ) == "rows[…] 864"
}
