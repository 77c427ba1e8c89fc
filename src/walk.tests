import ./syntax { Parser }

// A word for each event in the main loop's pass.
fn pass_of(python: Str) -> Text {
  program = follow([Source { path: "piece.py", tree: Parser.parse(python) }])
  outline(program.loops[0].pass)
}

fn outline(pass: [Event]) -> Text {
  words = pass.map(event => match event {
    :make(_) => "make"
    :cut_to(_, _) => "cut"
    :change(change, targets, _, _) => {
      "{change.name}:{if targets.any(target => target.is_old) { "old" } else { "new" }}"
    }
    :rebind(places, _, _) => "{places[0].field}="
    :repeat(_, body) => "[{outline(body)}]"
    :refill(_, _, _) => "refill"
    :may_fail(_) => "may_fail"
    :sleep(_) => "sleep"
    :leave_loop => "leave"
    :branch(_, yes, no) => "({outline(yes)} | {outline(no)})"
  })

  words.join(" ")
}

test "a list from before the loop is old, under any name" {
  expect pass_of("""
    trail = []
    while True:
        same = trail
        same.append(1)
        if ready: trail.pop()
    """)
    == "same= add:old (remove:old | )"
}

test "a list is new only if the pass is certain to have made it" {
  expect pass_of("""
    while True:
        if ready: a = []
        else: a = []
        a.append(1)
        if ready: b = []
        b.append(1)
    """)
    == "(make a= | make a=) add:new (make b= | ) add:old"
}
