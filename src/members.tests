// Collections that share a name.
import ./helpers { looping }

fn rows(body: Str) -> Text {
  looping("import random\nrows = [[] for _ in range(4)]; i = 0; current = rows[0]", body)
}

const trim_each = "\nfor row in rows:\n  if len(row) > 9: row.pop(0)"

test "what's done to another row, or to one that may be another, happens only sometimes" {
  other = each(
    "rows[0].clear()",
    "rows[0] = []",
    "rows[0] = rows[1][-9:]",
    "current.clear()",
    "rows[read()].pop()",
    "if len(rows[0]) > 9: rows[1].pop(0)",
    "del rows[1][:len(rows[0]) - 9]",
    "for row in rows[:1]: row.clear()",
    "for row in rows:\n  if len(row) > 9: row.clear(); break",
    "for i in range(3): rows[i].clear()",
  )

  expect rows("rows[1].append(1)\n{other}") == "rows[…] 864"
  expect rows("{other}\nrows[1].append(1)") == "rows[…] 864"
}

expect rows("if len(rows[0]) < 9: rows[1].append(1)") == "rows[…] <=864"

test "what's done to the same row counts" {
  expect rows(
    each(
      "current.append(1); del rows[0][:-9]",
      "if len(rows[1]) < 9: rows[1].append(1)",
      "rows[1].append(1); size = len(rows[1])\nif size > 9: rows[1].pop(0)",
      "i = read(); rows[i] = (rows[i] + [1])[-9:]",
      "rows[i].append(1); i = (i + 1) % 4; rows[i].clear()",
    )
  ) == ""
}

test "what's done to every row counts" {
  add = each("rows[1].append(1)", "random.choice(rows).append(1)", "for r in rows: r.append(1)")
  trim = each(
    trim_each,
    "\nfor i in range(4): rows[i] = rows[i][-9:]",
    "\nlist(map(lambda row: row.clear(), rows))",
    "\nrows = [row[-9:] for row in rows]",
  )

  expect rows(add + trim) == ""
}

test "a removal from every row takes just one item from each" {
  expect rows("rows[1] += [1, 2, 3]" + trim_each) == "rows[…] 1728"
  expect rows("rows[0].append(1); rows[1].append(1)" + trim_each) == ""
  expect rows("rows[0].append(1); rows[read()].append(1)" + trim_each) == "rows[…] 864"
  expect rows("for r in rows: r.append(1)\nrows[0].append(1)" + trim_each) == "rows[…] 864"
  expect rows("for r in rows: rows[0].append(1); r.pop()") == "rows[…] 2592"
}

test "each row has its own balance" {
  expect rows("rows[0].append(1); rows[1].append(1); rows[0].clear()") == "rows[…] 864"
  expect rows("if ready(): rows[0].append(1)\nelse: rows[1].append(1)\nrows[2].clear()")
    == "rows[…] <=864"
  expect rows("rows[0].append(1); rows[1] = rows[1] + rows[0]; rows[0] = []") != ""
}

test "a loop reaches every row if it goes through what they were made from" {
  setup =
    "N = count(); NAMES = ['a', 'b']; rows = [[] for _ in range(N)]; d = \{n: [] for n in NAMES}"
  expect looping(setup, "rows[read()].append(1)\nfor i in range(N): rows[i].clear()") == ""
  expect looping(setup, "for r in rows: r.append(1)" + trim_each) == ""
  expect looping(setup, "d[read()].append(1)\nfor n in NAMES: del d[n][:-9]") == ""
  expect looping(setup, "d['a'].append(1); d['b'].clear()") == "d[…] 864"
}

test "in a grid, both positions have to match" {
  grid = "grid = [[[] for _ in range(3)] for _ in range(3)]"
  add = "x = read(); y = read(); grid[y][x].append(1)\n"
  expect looping(grid, add + "for row in grid:\n  for cell in row: cell.clear()") == ""
  other = each(
    "grid[x][y].clear()",
    "for n in range(3): grid[n][n].clear()",
    "for c in grid[0]: c.clear()",
  )
  expect looping(grid, add + other) == "grid[…][…] 864"
}

const voices = """
  class Voice:
      def __init__(self): self.xs = []; self.ys = []
      def add(self): self.xs.append(1)
      def trim(self): self.xs = self.xs[-9:]
  voices = [Voice() for _ in range(3)]
  """

test "a removal counts only if it's in the same object as the addition" {
  (same, other) =
    each(("voices[1].trim()", "voices[0].trim()"), ("voices[1] = Voice()", "voices[0] = Voice()"))

  expect looping(voices, "voices[1].add(); {same}") == ""
  expect looping(voices, "voices[1].add(); {other}") == "voices[…].xs 864"
}

test "lists in different objects aren't in step" {
  trim = "\nfor v in voices:\n  if len(v.xs) > 9: v.xs.pop(0); v.ys.pop(0)"
  expect looping(voices, "voices[1].add(); voices[1].ys.append(1)" + trim) == ""
  expect looping(voices, "voices[0].add(); voices[1].ys.append(1)" + trim) == "voices[…].ys 864"
}

test "two changes that may each be to either list aren't sure to be to the same one" {
  either = "(a if ready() else b)"
  expect looping("a = []; b = []", "{either}.append(1); {either}.pop()") == "a <=864, b <=864"
  expect looping("a = []; b = []", "b.append(1); a, b = b, a; b.clear()") == ""
  expect looping("a = []; b = []", "for e in a, b: e.append(1)\nfor e in a, b: e.pop()") == ""
}

test "a row that's poured into another and emptied is counted as a list of its own would be" {
  pour = each("B.extend(A); A.clear()", "kept = A[:]; A.clear(); B.extend(kept)")
  body = "A.append(1); {pour}"
  expect looping("a = []; b = []", body.replace("A", "a").replace("B", "b")) == "b >=864"
  expect looping("rows = [[], []]", body.replace("A", "rows[0]").replace("B", "rows[1]"))
    == "rows[…] >=864"
}
