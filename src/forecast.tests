import ./helpers { looping }

fn trail(body: Str) -> Text { looping("trail = []", body) }

test "additions are weighed against removals and resets" {
  expect trail("trail.append(1)") == "trail 864"
  expect trail("trail.append(1); trail.insert(0, 1); trail.pop()") == "trail 864"
  expect trail("trail.append(1); trail.pop(0)") == ""
  expect trail("trail.append(1); trail.clear()") == ""
  expect trail("trail.append(1); trail = []") == ""
  expect trail("if ready(): trail.append(1)") == "trail <=864"
}

test "a removal that happens only sometimes doesn't cancel an addition that happens every time" {
  expect trail("trail.append(1)\nif ready(): trail.pop(); trail.pop()") == "trail 864"
  expect trail("trail.append(1)\nif ready(): trail.clear()") == "trail 864"
  expect trail("trail.append(1)\nfresh = []\nif ready(): trail = fresh") == "trail 864"
  expect trail("trail.append(1)\nif ready(): trail.pop()\nelse: trail.clear()") == ""
}

test "a list that's created and discarded within one pass isn't reported" {
  expect looping("", "row = []\nrow.append(1)") == ""
  expect looping("", "if ready(): row = []; row.append(1)") == ""
  expect trail("row = []\nrow.append(1)\ntrail.append(row)") == "trail 864"
  expect trail("row = []\nrow.append(1)\nif ready(): trail = row") == ""
}

test "a list is followed under other names" {
  expect trail("same = trail\nsame.append(1)") == "trail 864"

  // A variable stands for all that it's ever given, so this addition is only a possible one.
  expect trail("same = trail\nsame.append(1)\nsame = []") == "trail <=864"
  expect trail("same = trail\ntrail.append(1)\nsame.pop()") == ""
}

test "a removal that may be meant for another list doesn't count" {
  choose = "if ready(): which = a\nelse: which = b\n"
  expect looping("a = []; b = []", choose + "a.append(1); which.pop()") == "a 864"
  expect looping("a = []; b = []", choose + "which.append(1); which.pop()") == ""
  expect looping("a = []; b = []", choose + "which.append(1); a.clear()") == "b <=864"
}

expect looping("a = []; b = []; c = []", "c.append(1); b.append(1); b.append(1); a.append(1)")
  == "b 1728, a 864, c 864"
