// What outside code passes on to a function of the program's that it's given.
part of walk

// The keywords that give a sequence of such arguments.
const packing_keywords: List<Text> = ["args", "fargs", "argument"]

// `at` is the function's place among the arguments of the call to `outside`.
fn Walker.passed_along(edit self, outside: Str, call: Call, at: Int, callee: Callee) -> Call {
  rest = call.arguments[min(at + 1, call.arguments.size)..]
  var later = Call { site: call.site }

  // A keyword such as `daemon=True` is meant for the outside function itself.
  forwards = outside is "submit" | "to_thread" | "partial" | "do" or outside.starts_with("schedule")
  for name in @parameters_of(callee).map(each => each.name) {
    value = call.keywords.get(name) else continue
    is_packing = name == "kwargs" or packing_keywords.has(name)
    if forwards or not is_packing and not @data_in(value).is_empty() {
      later.keywords[name] = value
    }
  }

  for name in ["kwargs", "**"] {
    if call.keywords.get(name) is some(mapping) { @spread_names(edit later, mapping) }
  }

  packed =
    copy call.keywords.get(packing_keywords.first_where(name => call.keywords.has(name)) else "")
  match outside {
    "FuncAnimation" => {
      animation = copy call.keywords.get("func") else copy call.arguments.get(1) else unset
      if not @callees_in(animation).has(callee) { return Call { site: call.site } }
      later.arguments.push(Value {})
      if (packed else copy call.arguments.get(4)) is some(given) { @spread(edit later, given) }
    }
    "setMouseCallback" => {
      data = copy rest.first() else copy call.keywords.get("param") else return later
      later.arguments = List.filled(4, Value {}) + [data]
    }
    _ if packed is some(given) => @spread(edit later, given)
    "Timer" | "enter" | "enterabs" | "start_new_thread" => if rest is [given, ..] {
      @spread(edit later, given)
    }
    "add_job" => if rest is [_, given, ..] { @spread(edit later, given) }
    "schedule" => later.arguments = [Value {}] + rest
    "schedule_interval" | "schedule_interval_soft" | "schedule_once" => {
      later.arguments = [Value {}] + rest[min(1, rest.size)..]
    }
    "submit" | "to_thread" | "run_in_executor" | "after" | "call_later" | "partial" | "do" =>
      later.arguments = copy rest
    else => later.arguments = @after_own_arguments(callee, later, rest)
  }

  later
}

// Passes `**mapping`, each key by its name if the source shows them all.
fn Walker.spread_names(edit self, edit call: Call, mapping: Value) {
  if mapping.refs is [only] and @form(only) == :collection(:dict) and not @has_field(only, items) {
    for field in @heap.item_fields(only.id) {
      if key_in(field) is some(name) { call.keywords[name] = @load(only, field) }
    }
  } else {
    call.keywords["**"] = mapping
  }
}

// Other code is taken to give a callback its own arguments first, and then the program's data. The
// numbers and texts that follow a callback may be meant for that code instead.
fn Walker.after_own_arguments(self, callee: Callee, later: Call, rest: [Value]) -> List<Value> {
  if rest.all(each => @data_in(each).is_empty()) { return [] }
  :function(function, receivers) = callee else return []
  needed = @parameters_of(callee).count(each => {
    each.passing == :by_position
      and not later.keywords.has(each.name)
      and not @has_field(@unwrapped(function), each.name)
  })

  own = needed - rest.size - min(receivers.size, 1)
  List.filled(max(own, 0), Value {})
    + rest.map(each => Value { refs: each.refs, length: each.length })
}

fn Walker.parameters_of(self, callee: Callee) -> List<Parameter> {
  :function(function, _) = callee else return []
  @definition(@code_of(@unwrapped(function))).parameters
}

// The objects in a value that may be collections, or hold them.
fn Walker.data_in(self, value: Value) -> List<Ref> {
  value.refs.filter(ref => {
    @form(ref) is :collection(_) | :instance(_) | :namespace | :tuple
      or @acts_as_collection(Value { refs: [ref] })
  })
}

// Only a tuple's items can be told apart, so a list of arguments that's written out is taken for
// one.
fn Walker.evaluate_argument(edit self, callees: [Callee], argument: Argument) -> Value {
  is_named = packing_keywords.any(name => argument.keyword == name)
  is_packed = not callees.is_empty() and callees.all(callee => match callee {
    :library(name) => is_named or name == "threading.Timer"
    :method(_, _) => is_named
    else => false
  })

  if is_packed and argument.value is :build(site, :list, body) {
    parts =
      body.filter_map(each => if each.action is :collect(_, part) { some(part) } else { none })
    if parts.size == body.size { return @tuple(site, parts.map(each => @evaluate(each))) }
  }

  @evaluate(argument.value)
}
