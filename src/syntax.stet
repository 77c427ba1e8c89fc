// A Python file as a small tree, with every name tied to the scope that owns it. syntax.py builds
// it with Python's ast and symtable modules, and leaves out what can't affect a collection's size.

// Identifies an expression or a statement within its file. A scope is known by the site of the
// function or class that opens it.
pub type Site = Int

// `file` is a position among the files that were given.
pub data FileSite { file: Int, site: Site }

pub const module_scope: Site = 0

pub data Module {
  body: List<Statement>,
  functions: List<Function>,
  lines: List<Text>,
  imports: List<Text>,  // the modules that it imports from outside the standard library
  loops_with_yield: List<Site>,
  set_by_functions: List<Text>,  // the globals that a function assigns
  mentioned: List<Text>,         // the names and attributes that it reads

  // A value from Python can nest only about 250 deep, which a long chain of `elif` or `+` exceeds.
  // So the tree is cut at intervals, and a `continued` case gives the position of the rest here.
  deep_blocks: List<List<Statement>>,
  deep_expressions: List<Expression>,
}

pub data Function {
  scope: Site,
  name: Text,
  parameters: List<Parameter>,
  role: Role,
  line: Int,
  may_add: Bool,  // It has something like `a.append(b)` or `a[b] = c`.
  sets: List<Setting>,
  body: List<Statement>,
}

// An outer variable, an attribute or a literal key that a function assigns. It's the function's own
// if it's an attribute of the first parameter.
pub data Setting { name: Text, is_own: Bool }

pub type Role = plain | static_method | class_method | property
pub data Parameter { name: Text, passing: Passing }

// The last two are `*args` and `**options`.
pub type Passing = by_position | by_name | other_positions | other_names

pub data Statement { line: Int, action: Action }

// allow(deep-input): syntax.py cuts the tree before it gets deep.
pub type Action =
  | evaluate(Expression)
  | assign(targets: List<Expression>, value: Expression)
  | update(site: Site, target: Expression, operator: Text, value: Expression)  // as in `a += b`
  | delete(Expression)
  | assert(Expression)
  | choose(condition: Expression, yes: List<Statement>, no: List<Statement>)
  | loop_while(site: Site, condition: Expression, body: List<Statement>)
  | loop_over(site: Site, target: Expression, source: Expression, body: List<Statement>)
  | attempt(body: List<Statement>, handlers: List<Handler>, cleanup: List<Statement>)
  // A `with` is these two. Each of its managers is kept in a hidden variable.
  | enter(site: Site, manager: Expression, targets: List<Expression>, variable: Expression)
  | managed(site: Site, managers: List<Expression>, body: List<Statement>, handlers: List<Handler>)
  | stop_catching  // The rest of the body is the `else` of its `try`.
  | leave(Exit, Expression)
  | collect(key: Expression?, value: Expression)  // adds to the collection that's being built
  | import_all(module: Text)
  | continued(Int)

pub data Handler { caught: List<Expression>, body: List<Statement> }

pub type Exit = next_round | end_loop | end_call | raise | quit

pub type Expression =
  | variable(scope: Site, name: Text)
  | unbound(name: Text)  // a builtin, or a name from `import *`
  | imported(name: Text)
  | nothing
  | number(F64)  // True and False are 1 and 0.
  | text(Text)
  | attribute(site: Site, Expression, name: Text)
  | index(site: Site, Expression, key: Expression)
  | slice(site: Site, Expression, low: Expression, high: Expression, has_step: Bool)
  | call(site: Site, callee: Expression, arguments: List<Argument>)
  | operation(site: Site, operator: Text, Expression, Expression)  // `-a` is `0 - a`.
  | comparison(operator: Text, Expression, Expression)
  | negation(Expression)
  | both(Expression, Expression)
  | either(Expression, Expression)
  | choice(condition: Expression, yes: Expression, no: Expression)
  | tuple(site: Site, List<Expression>)
  | build(site: Site, Kind, List<Statement>)  // a display or a comprehension
  | generator(site: Site, List<Statement>)    // what a function with a `yield` returns
  | lazy(site: Site, List<Statement>)         // a generator expression
  | yielded(Expression)
  | function(index: Int, defaults: List<Argument>)
  | decorated(site: Site, decorator: Expression, function: Expression)
  | class(scope: Site, bases: List<Expression>, body: List<Statement>)
  | bind(target: Expression, value: Expression)  // as in `a := b`
  | format(List<Expression>)                     // an f-string's pieces
  | other(List<Expression>)                      // has an unknown value, after these are evaluated
  | continued(Int)

pub data Argument { keyword: Text?, value: Expression }

pub type Kind = list | dict | set | deque | queue | tuple

pub data InvalidPython { line: Int?, message: Text }

pub port Parser {
  parse(source: [u8]) readonly -> Module fails InvalidPython
}
