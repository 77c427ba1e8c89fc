// What may fail. A failure matters only if a `try` catches it and the main loop carries on.
part of walk

// The exceptions that some code may raise.
data Risk { names: List<Text>, likelihood: Likelihood = :likely, unless: Stock? = none }

type Likelihood =
  | unlikely  // It counts only where a handler expects it by name.
  | likely
  | anything  // Any handler may catch it.

table base_class(exception: Str) -> Str {
  "IndexError" or "KeyError"             => "LookupError"
  "OverflowError" or "ZeroDivisionError" => "ArithmeticError"
  else                                   => "Exception"
}

fn Catch.expects(self, risk: Risk) -> Bool {
  risk.names
    .flat_map(name => [name, copy base_class(name)])
    .any(name => name != "Exception" and @names.has(name))
}

fn Catch.is_general(self) -> Bool { @names.has("Exception") or @names.has("BaseException") }

// The depth of the outermost `try` that may catch it and carry on.
fn Walker.catcher(self, risk: Risk) -> Int? {
  var found: Int? = none
  for depth, guard in reverse @pass.guards {
    if guard.is_in_else { continue }
    for each in guard.catches {
      is_expected = each.expects(risk)
      is_general = each.is_general()
      counts = match risk.likelihood {
        :unlikely => is_expected
        :likely => is_expected or is_general
        :anything => is_expected or not (guard.is_for_queue and each.names.keys() == [queue_empty])
      }

      if counts and each.recovers { found = depth }
      if is_expected or is_general { return found }
    }
  }

  found
}

fn Walker.can_catch(self) -> Bool { @is_in_pass() and @is_guarded() }

fn Walker.take_risk(edit self, risk: Risk) {
  if not @is_in_pass()
      or risk.unless is some(stock) and @lessons.has_in_stock(stock, @around.loops) {
    return
  }

  if @catcher(risk) is some(depth) {
    @go_to_guards(_ => true)
    @so_far.events.push(:may_fail(Failure { depth, unless: risk.unless }))
  }
}

fn Walker.may_raise(edit self, names: [Text]) { @take_risk(Risk { names: copy names }) }

fn Walker.might_raise(edit self, names: [Text]) {
  @take_risk(Risk { names: copy names, likelihood: :unlikely })
}

fn Walker.needs_items(edit self, refs: [Ref], count: Int, exception: Str) {
  @take_risk(Risk { names: [exception], unless: Stock { refs: copy refs, count } })
}

// The flow already says what a `raise` skips, as far as the nearest `try`.
fn Walker.note_raise(edit self, exception: Value) {
  risk = Risk { names: @exception_names(exception), likelihood: :anything }
  if @catcher(risk) != @pass.guards.find_last_where(guard => guard.can_recover()) {
    @take_risk(risk)
  }
}

fn is_dependable(name: Str) -> Bool {
  name.cut('.').0 is "datetime" | "logging" | "math" | "random" | "time"
}

fn Walker.note_outside_call(edit self, name: Str) {
  if not is_dependable(name) { @take_risk(Risk { names: [], likelihood: :anything }) }
}

// The standard functions that refuse some arguments.
fn Walker.check_arguments(edit self, name: Str, call: Call) {
  if not @can_catch() { return }
  match (name, call.arguments) {
    ("int" | "float", [given, ..]) if not is_number(given.scalar) => {
      @may_raise(["ValueError", "TypeError", "OverflowError"])
    }
    ("min" | "max", [source]) if not call.keywords.has("default") => {
      @check_not_empty(source, "ValueError")
    }
    (_, [source]) if dice.known_in_full(name) == :choice => @check_not_empty(source, "IndexError")
    ("next", [source]) if @is_kept_collection(source.refs) => @might_raise(["StopIteration"])
    ("next", [source]) => @check_not_empty(source, "StopIteration")
    ("math.sqrt" | "math.log" | "math.log2" | "math.log10" | "math.asin" | "math.acos", _)
      | ("math.pow" | "math.exp" | "math.fmod" | "random.sample" | "time.strptime", _)
      | ("datetime.datetime.strptime" | "datetime.datetime.fromisoformat", _)
      | ("datetime.date.fromisoformat", _) => @may_raise(["ValueError", "OverflowError"])
    ("int" | "float" | "print" | "str" | "repr" | "format" | "bool" | "isinstance", _) => {}
    else => if call.arguments.any(each => @is_of_unknown_type(each)) { @might_raise(["TypeError"]) }
  }
}

fn is_number(scalar: Scalar) -> Bool {
  if scalar is :text(text) { return text.to_int() is not none }
  scalar is :number(_)
    | :below(_)
    | :random
    | :clock
    | :time(_)
    | :elapsed(_)
    | :size_of(_, _)
    | :room_in(_)
    | :test(_)
    | :drifting
}

fn Walker.is_of_unknown_type(self, value: Value) -> Bool {
  value.scalar is :unknown | :nothing and not @acts_as_collection(value)
}

fn Walker.check_not_empty(edit self, source: Value, exception: Str) {
  if source.length is none | some(0) { @needs_items(@original_of(source), 1, exception) }
}

fn Walker.check_operands(edit self, operator: Str, left: Value, right: Value) {
  if not @can_catch() { return }
  if @is_of_unknown_type(left) or @is_of_unknown_type(right) { @might_raise(["TypeError"]) }
  match (left.scalar, operator, right.scalar) {
    (:text(_), "%", _) | (_, _, :text(_)) => {}
    (_, "/" | "//" | "%", :size_of(refs, _)) => @needs_items(refs, 1, "ZeroDivisionError")
    (_, "/" | "//" | "%", _) if not right.extent().may_be_zero() => {}
    (_, "**", :number(power)) if power >= 0.0 => {}
    (_, "/" | "//" | "%" | "**", _) => @may_raise(["ZeroDivisionError"])
    else => {}
  }
}

fn Walker.check_assertion(edit self, condition: Condition) {
  if condition != :always { @may_raise(["AssertionError"]) }
}

fn Walker.check_unpacking(edit self, value: Value, count: Int) {
  if value.length == count { return }
  stock = Stock { refs: value.refs, count, is_exact: true }
  @take_risk(Risk { names: ["ValueError", "TypeError"], unless: stock })
}

fn Walker.learn_stock(edit self, refs: [Ref], count: Int) {
  if @is_in_pass() {
    @lessons.note_stock(Stock { refs: copy refs, count }, @around.loops)
  }
}

// A size check on a collection that's kept is taken to ask for as many items as the code needs.
fn Walker.learn_from(edit self, condition: Condition) {
  match condition {
    :is_large(refs) | :is_full(refs, _) => {
      @learn_stock(refs, if @is_kept_collection(refs) { Int.max_value() } else { 1 })
    }
    :both(first, second) => for each in [first, second] { @learn_from(each) }
    :compared(_, plain) => @learn_from(plain)
    :negated(:compared(_, plain)) => @learn_from(plain.opposite())
    else => {}
  }
}
