// What outside code passes on to a function of the program's that it's given.
part of walk

// The keywords that give a sequence of such arguments.
const packing_keywords: List<Text> = ["args", "fargs", "argument"]

// `at` is the function's place among the arguments of the call to the scheduler.
fn Walker.passed_along(
  edit self,
  scheduler: Scheduler,
  call: Call,
  at: Int,
  callee: Callee,
) -> Call {
  rest = call.arguments[min(at + 1, call.arguments.size)..]
  var later = Call { site: call.site }
  for name in @parameters_of(callee).map(each => each.name) {
    value = call.keywords.get(name) else continue
    is_packing = name == "kwargs" or packing_keywords.has(name)
    if scheduler.forwards_keywords or not is_packing and not @data_in(value).is_empty() {
      later.keywords[name] = value
    }
  }

  for name in ["kwargs", "**"] {
    if call.keywords.get(name) is some(mapping) { @spread_names(edit later, mapping) }
  }

  packed =
    copy call.keywords.get(packing_keywords.first_where(name => call.keywords.has(name)) else "")
  match scheduler.passes {
    :frame_and_packed => {
      animation = copy call.keywords.get("func") else copy call.arguments.get(1) else unset
      if not @callees_in(animation).has(callee) { return Call { site: call.site } }
      later.arguments.push(Value {})
      if (packed else copy call.arguments.get(4)) is some(given) { @spread(edit later, given) }
    }
    :mouse_and_data => {
      data = copy rest.first() else copy call.keywords.get("param") else return later
      later.arguments = List.filled(4, Value {}) + [data]
    }
    _ if packed is some(given) => @spread(edit later, given)
    :packed(position) => if rest.get(position) is some(given) { @spread(edit later, given) }
    :time_and_rest(skipped) => later.arguments = [Value {}] + rest[min(skipped, rest.size)..]
    :the_rest => later.arguments = copy rest
    :guess => later.arguments = @after_own_arguments(callee, later, rest)
  }

  later
}

// Passes `**mapping`, each key by its name if the source shows them all.
fn Walker.spread_names(edit self, edit call: Call, mapping: Value) {
  if mapping.refs is [only] and @form(only) == :collection(:dict) and not @has_field(only, items) {
    for field in @heap.item_fields(only.id) {
      if key_in(field) is some(name) { call.keywords[name] = @load(only, field) }
    }
  } else {
    call.keywords["**"] = mapping
  }
}

// Other code is taken to give a callback its own arguments first, and then the program's data. The
// numbers and texts that follow a callback may be meant for that code instead.
fn Walker.after_own_arguments(self, callee: Callee, later: Call, rest: [Value]) -> List<Value> {
  if rest.all(each => @data_in(each).is_empty()) { return [] }
  :function(function, receivers) = callee else return []
  needed = @parameters_of(callee).count(each => {
    each.passing == :by_position
      and not later.keywords.has(each.name)
      and not @has_field(@unwrapped(function), each.name)
  })

  own = needed - rest.size - min(receivers.size, 1)
  List.filled(max(own, 0), Value {})
    + rest.map(each => Value { refs: each.refs, length: each.length })
}

fn Walker.parameters_of(self, callee: Callee) -> List<Parameter> {
  :function(function, _) = callee else return []
  @definition(@code_of(@unwrapped(function))).parameters
}

// The objects in a value that may be collections, or hold them.
fn Walker.data_in(self, value: Value) -> List<Ref> {
  value.refs.filter(ref => {
    @form(ref) is :collection(_) | :instance(_) | :namespace | :tuple
      or @acts_as_collection(Value { refs: [ref] })
  })
}

// Only a tuple's items can be told apart, so a list of arguments that's written out is taken for
// one.
fn Walker.evaluate_argument(edit self, callees: [Callee], argument: Argument) -> Value {
  :build(site, :list, body) = argument.value else return @evaluate(argument.value)
  is_named = packing_keywords.any(name => argument.keyword == name)
  is_packed = not callees.is_empty() and callees.all(callee => match callee {
    :library(name) => is_named or schedulers.named(name).takes_list
    :method(_, _) => is_named
    else => false
  })

  if is_packed {
    parts =
      body.filter_map(each => if each.action is :collect(_, part) { some(part) } else { none })
    if parts.size == body.size { return @tuple(site, parts.map(each => @evaluate(each))) }
  }

  @evaluate(argument.value)
}
