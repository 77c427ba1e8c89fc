import ./helpers { restarting }

fn loaded(loading: Str, more: Str = "pass") -> Text {
  restarting("import json, pickle\n{loading}", "a.append(1)\n{more}")
}

test "a restart doesn't empty what's saved and loaded again" {
  loading = each(
    "a = json.load(file)",
    "a = list(pickle.loads(text))",
    "try: a = json.load(file)['a']\nexcept OSError: a = []",
  )
  saving = each(
    "json.dump(a, file)",
    "file.write(json.dumps(\{'a': a}))",
    "if ready(): pickle.dump([x + 1 for x in a], file)",
  )

  expect loaded(loading, saving) == "a 8640"
}

test "it may be saved on the way out, or by a shelf" {
  expect loaded("a = json.load(file)", "if done(): json.dump(list(a), file); break") == "a 8640"
  expect restarting("import shelve\nd = shelve.open('d')", "d[read()] = 1") == "d 8640"
}

test "what's only loaded or only saved levels off" {
  saving = each("pass", "json.dump(a[-9:], file)", "json.dump(\{'count': len(a)}, file)")
  expect loaded("a = json.load(file)", saving) == "a past 864"
  expect loaded("a = []; settings = json.load(file)", "json.dump(a, file)") == "a to 864"
  expect loaded("a = list(read())", "send(json.dumps(a))") == "a past 864"
}

test "the collections inside what's loaded start with an unknown number of items" {
  expect restarting("import json\nrows = json.load(file)", "rows[read()].append(1)")
    == "rows[…] past 864"
}
