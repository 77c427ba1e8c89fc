import ./helpers { restarting }

fn loaded(loading: Str, more: Str = "pass") -> Text {
  restarting("import json, pickle\n{loading}", "a.append(1)\n{more}")
}

test "a restart doesn't empty what's saved and loaded again" {
  loading = each(
    "a = json.load(file)",
    "a = list(pickle.loads(text))",
    "try: a = json.load(file)['a']\nexcept OSError: a = []",
  )
  saving = each(
    "json.dump(a, file)",
    "file.write(json.dumps(\{'a': a}))",
    "if ready(): pickle.dump([x + 1 for x in a], file)",
  )

  expect loaded(loading, saving) == "a 8640"
}

test "a restart doesn't empty what's saved on the way out, or by a shelf" {
  expect loaded("a = json.load(file)", "if done(): json.dump(list(a), file); break") == "a 8640"
  expect restarting("import shelve\nd = shelve.open('d')", "d[read()] = 1") == "d 8640"
}

test "what starts with an unknown number of items is ranked, saved or not" {
  saving = each("pass", "json.dump(a[-9:], file)", "json.dump(\{'count': len(a)}, file)")
  expect loaded("a = json.load(file)", saving) == "a 8640"
  expect loaded("a = list(read())", "send(json.dumps(a))") == "a 8640"
}

test "what's only saved, or is cut short as it's loaded, levels off" {
  expect loaded("a = []; settings = json.load(file)", "json.dump(a, file)") == "a to 864"
  expect loaded("a = json.load(file)[-9:]", "json.dump(a, file)") == "a to 873"
}

test "a loaded list's own stay still counts, even if a restart would come sooner" {
  clearing = "n += 1\nif n % 1000 == 0: a.clear()"
  expect loaded("a = json.load(file); n = 0", clearing) == "a past 1000"
}

test "a restart doesn't empty what's loaded in the first pass" {
  expect loaded("a = []", "if sensor.ready(): a = {each("sensor.read()", "[0] * sensor.size()")}")
    == "a 8640"
  expect loaded("a = []; n = 0", "n += 1\nif n == 1: a += read()") == "a >=17280"
  once = "a = []; done = False\ndef load():\n  global done\n  if done: return\n  done = True; a.extend(read())"
  expect loaded(once, "load()") == "a >=17280"
}

test "an object may be filled from loaded data" {
  state =
    "import types\nclass State:\n  shared = []\n  def __init__(self): self.a = []\ns = State()\n"
  expect restarting(state + "vars(s).update(read())", "s.shared.append(1)") == "State.shared 8640"
  expect restarting(state + "vars(s).update(other=read())", "s.a.append(1)") == "s.a to 864"
  expect restarting(state + "if saved(): s = types.SimpleNamespace(**read())", "s.a.append(1)")
    == "s.a 8640"
  expect restarting("a = []; globals().update(read())", "a.append(1)") == "a 8640"
}

test "the collections inside what's loaded start with an unknown number of items" {
  expect restarting("import json\nrows = json.load(file)", "rows[read()].append(1)")
    == "rows[…] 8640"
  expect restarting("rows = [[], []]\nfor n in file: rows[n].append(1)", "rows[read()].append(1)")
    == "rows[…] 8640"
}

test "what a generator adds as it's read isn't loaded" {
  steps = "a = []\ndef steps():\n  while level() > 0: a.append(1); yield\nlater = steps()"
  expect restarting(steps, "next(later)") == "a past 864"
}
