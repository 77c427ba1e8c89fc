// These tests call the real Python, in its sandbox.

// The variables that a function's statements evaluate or return.
fn scopes_read_by(function: Function) -> List<Site?> {
  function.body.map(statement => match statement.action {
    :evaluate(:variable(scope, _)) | :leave(_, :variable(scope, _)) => some(scope)
    else => none
  })
}

test "each name is tied to the scope that owns it" {
  tree = Parser.parse("""
    a = b = c = 0
    def outer(a, c):
        class Inner:
            b = 1
            def method(self):
                global c
                a; b; c; self; len
    """)
  [method, outer] = tree.functions else panic("there are two functions")
  expect scopes_read_by(method) == [outer.scope, module_scope, module_scope, method.scope, none]
}

test "a lambda has its own parameters, and sees the variables around it" {
  tree = Parser.parse("def outer(a):\n  return (lambda a: a), (lambda b: a)")
  [first, second, outer] = tree.functions else panic("there are three functions")
  expect scopes_read_by(first) == [first.scope] and scopes_read_by(second) == [outer.scope]
}

test "a file's own encoding is respected" {
  tree = Parser.parse(concat(["# coding: latin-1\r\ncaf", [0xe9], " = '\\ud800'\r\n"]))
  expect tree.lines[1] == `café = '\ud800'`
}

test "what isn't Python is refused" {
  expect Parser.parse("a = 1\nwhile True print(a)") fails InvalidPython { line: 2, .. }
  expect Parser.parse("def f():\n  nonlocal a") fails InvalidPython { line: 2, .. }
  expect Parser.parse("return") fails InvalidPython { line: 1, .. }
  expect Parser.parse([0xff, 0xfe, 0]) fails InvalidPython { .. }
  expect Parser.parse("a = 1\0") fails InvalidPython { .. }
  expect Parser.parse("# coding: runes") fails InvalidPython { .. }
  expect Parser.parse("a = " + "-".repeat(100_000) + "1") fails InvalidPython { .. }
}

test "long chains are read" {
  expect Parser.parse("a = 1" + " + 1".repeat(900)).body.size == 1
  expect Parser.parse("if a: pass\n" + "elif a: pass\n".repeat(500)).body.size == 1
  expect Parser.parse("match a:\n" + "  case 1: pass\n".repeat(500)).body.size == 2
  expect Parser.parse("a" + " or a".repeat(500)).body.size == 1
  expect Parser.parse("a" + ".b()".repeat(500)).body.size == 1
  expect Parser.parse("[".repeat(190) + "]".repeat(190)).body.size == 1
}
