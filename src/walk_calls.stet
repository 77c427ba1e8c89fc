// Finds what a call may run.
part of walk

data Call {
  site: Site,
  arguments: List<Value> = [],
  keywords: Map<Text, Value> = Map(),
  is_callback: Bool = false,  // Outside code makes it.
}

type Callee =
  | library(name: Text)
  | method(receiver: Value, name: Text)
  | function(Ref, receivers: List<Ref>)
  | class(Ref)
  | instance(Ref)

fn Walker.call(edit self, site: Site, callee: Expression, arguments: [Argument]) -> Value {
  callees = if callee is :attribute(_, owner, name) {
    @methods_named(site, @receiver(owner, name), name)
  } else {
    @callees_in(@evaluate(callee))
  }

  var call = Call { site }
  for argument in arguments {
    value = @evaluate_argument(callees, argument)
    match argument.keyword {
      some("*") => @spread(edit call, value)
      some(keyword) => call.keywords[keyword] = value
      none => call.arguments.push(value)
    }
  }

  if callee is :attribute(_, mapping, "update") { @note_update(mapping, call) }
  if callee is :attribute(_, _, method) { @note_taking(method, callees, call) }
  @call_one_of(callees, call)
}

// Passes `*packed`. Only a tuple's items can be told apart.
fn Walker.spread(edit self, edit call: Call, packed: Value) {
  if packed.length is some(length) {
    for at in 0..length { call.arguments.push(@part(packed, at)) }
  } else {
    call.keywords["*"] = packed
  }
}

// An outside call may fail whatever it's called on, but not until it has its arguments.
fn Walker.receiver(edit self, owner: Expression, name: Str) -> Value {
  start = @so_far.events.size
  value = @evaluate(owner)
  if @is_package(value) {
    @so_far.events += @so_far.events.split_off(start).filter(event => event is not :may_fail(_))
  } else if not value.refs.any(
    ref => @form(ref) is :outside(_, _) | :collection(_)
      or @standard_receiver(ref, name) is not none
  ) {
    @check_attribute(owner, value, name)
  }

  value
}

// A method is called once for all of the objects that it may be bound to.
fn Walker.callees_in(self, value: Value) -> List<Callee> {
  var callees = List<Callee>(), receivers = Map<Id, List<Ref>>()
  for ref in value.reached() {
    match @form(ref) {
      :outside(name, _) => callees.push(:library(name))
      :function(_, _) => callees.push(:function(ref, []))
      :bound(function, id) => receivers.get_or_insert(function, []).push(Ref { ..ref, id })
      :method(id, name) =>
        callees.push(:method(Value { refs: [Ref { ..ref, id }], path: ref.path }, name))
      :class(_, _) => callees.push(:class(ref))
      :instance(_) => callees.push(:instance(ref))
      else => {}
    }
  }

  callees + receivers.map((id, refs) => Callee.function(Ref { id, is_old: true }, refs))
}

// The collections are called together, so that `a.pop()` is one removal whichever list `a` is.
fn Walker.methods_named(edit self, site: Site, owner: Value, name: Str) -> List<Callee> {
  containers = @containers_with(owner, name)
  var others =
    owner.refs.filter(ref => not ref.is_among(containers) and @standard_receiver(ref, name) is none)
  var callees = @callees_in(@attribute(site, Value { refs: others, path: owner.path }, name))

  // A class that extends Thread inherits its `start`.
  if name == "start" and callees.is_empty() {
    instances = Value { refs: others.filter(ref => @form(ref) is :instance(_)) }
    for run in @callees_in(@attribute(site, instances, "run")) {
      @run_later(run, Call { site }, none)
    }
  }

  // A member has the methods of its value.
  if callees.is_empty() and others.all(ref => @is_member(ref)) { others.clear() }
  if callees.is_empty() and not others.is_empty() { callees.push(:library("?.{name}")) }
  if others.is_empty() or not containers.is_empty() {
    callees.push(:method(Value { ..owner, refs: containers }, name))
  }

  callees
}

fn Walker.call_one_of(edit self, callees: [Callee], call: Call) -> Value {
  [callee, ..] = callees else return @call_outside("?", call)
  if callees.size == 1 {
    result = @run(callee, call)
    @note_from_file(callee, call, result)
    return result
  }

  var value = unset, other = unset
  half = callees.size / 2
  first = @arm(walker => value = walker.call_one_of(callees[..half], call))
  second = @arm(walker => other = walker.call_one_of(callees[half..], call))
  condition = @goes_to(callees[..half], callees[half..])
  @fork(condition, first, second)
  @either_value(condition, value, other)
}

fn Walker.run(edit self, callee: Callee, call: Call) -> Value {
  match callee {
    :library(name) => {
      var result = @call_library(name, call)
      if @is_close and name is "min" | "max" { result.refs = @objects_among(call) }
      Value {
        ..result,
        bounds: @bounds_of_call(name, call, result.scalar) else result.bounds,
        grain: grain_of_call(name, call) else result.grain,
        path: if result.path == paths.unknown { @path_of_call(name, call) } else { result.path },
      }
    }
    :function(function, receivers) => @call_function(function, receivers, call)
    :class(class) => {
      if @has_field(class, members_field) { @may_raise(["ValueError"]) }
      @instantiate(class, call)
    }
    :instance(instance) => @call_special(
      Value { refs: [instance], path: instance.path },
      "__call__",
      call,
    ) else Value {}
    :method(receiver, name) => @call_method(receiver, name, call)
  }
}
