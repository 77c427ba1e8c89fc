// The program's own functions, each of which is walked afresh at every call.
part of walk

// A call that's under way.
data Activation {
  frame: Id,
  function: Ref,
  code: Code,
  receivers: List<Ref>,
  hooks: List<Ref>,  // the functions among its arguments
  result: Value = unset,
  assigned_at_return: Set<Assignment>? = none,
  is_recursive: Bool = false,
  answer: Path = paths.unknown,  // In a close walk, it stands for whichever value is returned.
  is_resumed: Bool = false,      // It's a generator's, from before the main loop.
}

// One decorator's wrappers share their code, but are different functions. One that's made during
// this call counts as the same, or there could be no end of them.
fn Activation.runs(self, code: Code, function: Ref) -> Bool {
  @code == code and (function.id == @function.id or function.id > @frame)
}

// A call that was made in the main loop outlives its pass only by way of a closure that's kept.
fn Walker.is_old_frame(self, frame: Id) -> Bool {
  if @calls.find_where(call => call.frame == frame) is some(at) {
    return at < @pass.calls_before or @calls[at].is_resumed
  }

  @heap.objects[frame].is_from_setup
    or @calls.any(
      call => call.function.is_old and not @heap.objects[call.function.id].is_from_setup
    )
}

fn Walker.define(edit self, index: Int, defaults: [Argument]) -> Value {
  code = Code { file: @line.file, index }
  function = @make(@definition(code).scope, :function(code, @frame), detail: "function")
  for default in defaults {
    name = default.keyword else panic("a default has its parameter's name")
    @store(function.id, name, @evaluate(default.value))
  }

  Value { refs: [function] }
}

// A hidden field of a decorator's wrapper, which holds the function that it stands in for.
const wrapped_field = "#wrapped"

// A decorator from outside, or one that returns an object, is taken to leave the function as it is.
fn Walker.decorate(edit self, site: Site, decorator: Value, function: Value) -> Value {
  result = @call_one_of(@callees_in(decorator), Call { site, arguments: [function] })
  wrappers = result.refs.filter(ref => @form(ref) is :function(_, _))
  if wrappers.is_empty() { return function }
  original = @unwrapped(function.refs[0])
  for wrapper in wrappers {
    @store(wrapper.id, wrapped_field, Value { refs: [original] })
  }

  Value { refs: wrappers }
}

// A wrapper has this function's name and role.
fn Walker.unwrapped(self, function: Ref) -> Ref {
  @heap.get(Place { owner: function.id, field: wrapped_field }).refs.first() else function
}

fn Walker.code_of(self, function: Ref) -> Code {
  :function(code, _) = @form(function) else panic("only a function has code")
  code
}

fn Walker.definition(self, code: Code) -> read Function {
  @sources[code.file].tree.functions[code.index]
}

fn Walker.call_function(edit self, function: Ref, receivers: [Ref], call: Call) -> Value {
  :function(code, around) = @form(function) else panic("only a function is called this way")

  // A method may be entered again for another object, as a scene's is for its parts, and a helper
  // to run another function.
  hooks = call.arguments.flat_map(each => each.refs).filter(ref => @form(ref) is :function(_, _))
  earlier = @calls.find_where(
    each => each.runs(code, function)
      and values.without_paths(each.receivers) == values.without_paths(receivers)
      and each.hooks == hooks
  )
  if earlier is not none or @calls.count(each => each.runs(code, function)) >= 2 {
    at = earlier
      else @calls.find_where(each => each.runs(code, function))
      else panic("it was counted")
    @calls[at].is_recursive = true
    return Value {}
  }

  frame = @make(call.site, :frame(@definition(code).scope, around), detail: "call {function.id}")
  @pass_arguments(frame, function, receivers, call)
  @reached.add(code)
  activation = Activation { frame: frame.id, function, code, receivers, hooks }
  @run_as(activation, Line { file: code.file, number: 1 }, walker => {
    walker.block(walker.sources[code.file].tree.functions[code.index].body)
  })
}

// Walks some code as the body of a call.
fn Walker.run_as(edit self, take call: Activation, start: Line, walk: fn(edit Walker)) -> Value {
  frame = call.frame
  if @is_close { call.answer = @paths.fresh() }
  @calls.push(call)
  caller = replace(edit @frame, frame)
  line = replace(edit @line, start)
  loop_depth = replace(edit @pass.loop_depth, 0)
  stretch = @stretches.current
  outer_returns = @pass.held_at_exits.swap_remove(:end_call)
  body = @arm(walker => {
    walker.stretches.rejoin(stretch)
    walk(edit walker)
    if walker.so_far.flow.can_proceed() {
      walker.note_return(values.nothing)
      walker.note_exit(:end_call)
    }
  })

  if @pass.held_at_exits.swap_remove(:end_call) is some(returned) { @return_with(returned, frame) }
  if outer_returns is some(numbers) { @pass.held_at_exits[:end_call] = numbers }
  @frame = caller
  @line = line
  @pass.loop_depth = loop_depth
  @finish_call(body)
}

fn Walker.pass_arguments(edit self, frame: Ref, function: Ref, receivers: [Ref], call: Call) {
  code = @code_of(function)
  var positional = copy call.arguments
  if not receivers.is_empty() {
    receiver = if receivers.all(ref => @is_member(ref)) { fixed } else { Value {} }
    positional.insert(0, Value { ..receiver, refs: receivers, path: values.path_to(receivers) })
  }

  parameters = copy @definition(code).parameters
  named = parameters.count(parameter => parameter.passing == :by_position)
  for at, parameter in parameters {
    value = match parameter.passing {
      :by_position if at < positional.size => positional[at]
      :by_position | :by_name =>
        call.keywords.get(parameter.name) else @unnamed_argument(function, parameter, call)
      :other_positions => @pack_positions(frame, positional[min(named, positional.size)..], call)
      :other_names => @pack_names(frame, parameters, call)
    }

    @rebind(Ref { ..frame, path: @paths.of(:object(frame.id)) }, parameter.name, value)

    // It's what was handed over, whatever the function goes on to assign to it.
    if call.is_callback {
      @note_latest(Place { owner: frame.id, field: parameter.name }, value)
    }
  }
}

// What a parameter gets if the call doesn't give it outright: its default, or something packed.
fn Walker.unnamed_argument(edit self, function: Ref, parameter: Parameter, call: Call) -> Value {
  var value = unset
  if parameter.passing == :by_position and call.keywords.get("*") is some(packed) {
    value = @get_item(packed, Value {}).join(Value {})
  }

  if call.keywords.get("**") is some(packed) {
    key = Value { scalar: :text(parameter.name) }
    value = value.join(@get_item(packed, key))
    is_sure =
      packed.refs.all(ref => @heap.always_has(Place { owner: ref.id, field: @field_for(ref, key) }))
    if is_sure and not packed.refs.is_empty() { return value }
  }

  value = value.join(@load(function, parameter.name))
  if value != unset { return value }
  is_field = @is_close and @definition(@code_of(function)).name == "__init__"
  Value { path: if is_field { @paths.of(:missing) } else { paths.unknown } }
}

fn Walker.pack_positions(edit self, frame: Ref, parts: [Value], call: Call) -> Value {
  made = @intern(Origin { context: frame.id, site: 0, detail: "*" }, :tuple)

  // Outside code may give a callback any number of arguments.
  if parts.is_empty() and not call.keywords.has("*") { return Value { refs: [made] } }
  for at, each in parts { @store(made.id, "[{at}]", each) }
  packed = call.keywords.get("*") else return Value {
    scalar: computed_from(parts.map(each => each.as_key())),
    refs: [made],
    length: parts.size,
  }

  @store(made.id, items, @get_item(packed, Value {}))
  Value { refs: [made] }
}

fn Walker.pack_names(edit self, frame: Ref, parameters: [Parameter], call: Call) -> Value {
  made = @intern(Origin { context: frame.id, site: 0, detail: "**" }, :collection(:dict))
  @stretches.note_object(made.id)
  @store(made.id, keys, fixed)
  var given = Map<Text, Value>()
  for name, value in call.keywords {
    if name is not "*" | "**" { given[key_field(name)] = value }
  }

  for ref in call.keywords.get("**")?.refs else [] {
    for field in @heap.item_fields(ref.id) {
      given[field] = @load(ref, field).join(given.get(field) else unset)
    }
  }

  for parameter in parameters { _ = given.swap_remove(key_field(parameter.name)) }
  for field, value in given { @store(made.id, field, value) }
  Value { refs: [made] }
}

fn Walker.note_return(edit self, value: Value) {
  if @is_close and @calls.last()?.answer is some(answer) {
    @note(:answer(answer, @truth_of(value)), [])
  }

  edit activation = @calls.last() else panic("Python allows `return` only in a function")
  activation.result = activation.result.join(value)
  activation.assigned_at_return =
    (activation.assigned_at_return else @so_far.assigned).intersection(@so_far.assigned)
}

fn Walker.finish_call(edit self, take body: Arm) -> Value {
  activation = @calls.pop() else panic("the call was pushed")
  if activation.is_recursive {
    @so_far.events.push(:repeat(:counted(:unknown), body.events, paths.unknown))
  }

  @so_far.events += take body.events
  if not body.flow.exits.is_empty() { @note(:come_back(@calls.size + 1), []) }
  if body.flow.exits.has(:raise) { @may_leave(:raise) }
  if activation.assigned_at_return is some(assigned) {
    @so_far.assigned = assigned
  } else {
    @leave(:quit)
  }

  result = activation.result
  is_one_of_several = result.path == paths.unknown or result.may_be_none and result.refs.is_empty()
  Value {
    ..result,
    path: if @is_close and is_one_of_several {
      activation.answer
    } else {
      @paths.or_fresh(result.path)
    },
  }
}
