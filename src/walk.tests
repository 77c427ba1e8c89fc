import ./helpers { walked, with_loop }

// A word for each event in the main loop's pass.
fn pass_of(python: Str) -> Text { outline(walked(python).program.loops[0].pass) }

fn outline(pass: [Event]) -> Text {
  words = pass.map(event => match event {
    :make(_) => "make"
    :cut_to(_, _) => "cut"
    :change(change, targets, _, _) => {
      "{change.name}:{if targets.any(target => target.is_old) { "old" } else { "new" }}"
    }
    :rebind(places, _, _, _) => "{places[0].field}="
    :repeat(_, body, _) => "[{outline(body)}]"
    :refill(_, _, _) => "refill"
    :may_fail(_) | :note(_) => "may_fail"
    :sleep(_) => "sleep"
    :renew(_) => "renew"
    :leave_loop => "leave"
    :branch(_, yes, no) => "({outline(yes)} | {outline(no)})"
  })

  words.join(" ")
}

test "a list from before the loop is old, under any name" {
  expect pass_of("""
    trail = []
    while True:
        same = trail
        same.append(1)
        if ready: trail.pop()
    """)
    == "same= add:old (remove:old | )"
}

test "a list is new only if the pass is certain to have made it" {
  expect pass_of("""
    while True:
        if ready: a = []
        else: a = []
        a.append(1)
        if ready: b = []
        b.append(1)
    """)
    == "(make a= | make a=) add:new (make b= | ) add:old"
}

fn changed_paths(block: [Event]) -> List<Path> {
  block.flat_map(event => match event {
    :change(_, targets, _, _) if targets[0].is_old => [values.path_to(targets)]
    :branch(_, yes, no) => changed_paths(yes) + changed_paths(no)
    :repeat(_, body, _) => changed_paths(body)
    else => []
  })
}

// Whether the two rows that a pass changes are known to be one.
fn is_one_row(body: Str) -> Bool {
  setup = "rows = [[] for _ in range(4)]; i = 0\ndef wipe(row): row.clear()"
  program = walked(with_loop(setup, body)).program
  [first, second] = changed_paths(program.loops[0].pass) else panic("two rows are changed")
  first == second and first != paths.unknown
}

test "a row keeps its path through variables, calls and loops" {
  expect is_one_row(
    each(
      "rows[1].append(1); rows[1].clear()",
      "i = read(); row = rows[i]; row.append(1); wipe(rows[i])",
      "i += 1; rows[i % 4].append(1)\nwhile rows[i % 4]: rows[i % 4].pop()",
      "note = read(); rows[note.channel].append(1); rows[note.channel].clear()",
      "for i, row in enumerate(list(rows)): row.append(1); rows[i].clear()",
      "i, j = read(), read(); rows[i].append(1); i, j = j, i; rows[j].clear()",
    )
  )
}

test "a row has another path once what picked it out may have changed" {
  expect not is_one_row(
    each(
      "rows[1].append(1); rows[0].clear()",
      "rows[read()].append(1); rows[read()].clear()",
      "rows[knob.value].append(1); rows[knob.value].clear()",
      "i = read(); rows[i].append(1)\nif ready(): i = 0\nrows[i].clear()",
      "i = read(); rows[i].clear()\nfor _ in read(): rows[i].append(1); i = read()",
      "for _ in read(): i = read(); rows[i].append(1)\nrows[i].clear()",
      "rows[0].append(1); rows.reverse(); rows[0].clear()",
    )
  )
}
