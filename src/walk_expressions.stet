// What expressions evaluate to, and when conditions hold.
part of walk

fn Walker.evaluate(edit self, expression: Expression) -> Value {
  if @is_close { @annotate(@value_of(expression)) } else { @value_of(expression) }
}

fn Walker.value_of(edit self, expression: Expression) -> Value {
  match expression {
    :variable(scope, name) => @read_variable(scope, name)
    :unbound(name) => @unbound(name)
    :imported(name) => @import_module(name) else @library(name)
    :nothing => values.nothing
    :number(number) => number_value(number)
    :text(text) => Value { scalar: :text(text) }
    :attribute(site, owner, name) => {
      value = @evaluate(owner)
      @check_attribute(owner, value, name)
      @check_plain_attribute(value, name)
      @read_through(owner, value.refs, name, @attribute(site, value, name))
    }
    :index(site, owner, position) => {
      container = @evaluate(owner)
      key = @evaluate(position)
      @check_index(owner, position, container, key)
      @read_item(site, owner, container, key)
    }
    :slice(site, owner, low, high, has_step) => {
      source = @evaluate(owner)
      if not has_step and slice_of_time(source, low, high) is some(parts) { return parts }
      @slice(site, source, @span_in(source, low, high, has_step, is_deleted: false))
    }
    :call(site, callee, arguments) => @call(site, callee, arguments)
    :operation(site, operator, left, right) => {
      @operate(site, operator, @evaluate(left), @evaluate(right))
    }
    :comparison(operator, left, right) => @test_value(@compare(operator, left, right))
    :negation(inner) => @test_value(@condition(inner).opposite())
    :both(left, right) => @short_circuit(left, right, is_and: true)
    :either(left, right) => @short_circuit(left, right, is_and: false)
    :choice(condition, yes, no) => @choice(condition, yes, no)
    :tuple(site, parts) => @tuple_display(site, parts.map(each => @evaluate(each)))
    :build(site, kind, body) => @build(site, kind, body)
    :generator(site, body) => @generate(site, body)
    :lazy(site, body) => @make_lazily(site, (walker, made) => _ = walker.build_into(made, body))
    :yielded(item) => @yield_item(@evaluate(item))
    :function(index, defaults) => @define(index, defaults)
    :decorated(site, decorator, function) =>
      @decorate(site, @evaluate(decorator), @evaluate(function))
    :class(scope, bases, body) => @define_class(scope, bases, body)
    :bind(target, inner) => {
      value = @evaluate(inner)
      @assign(target, value)
      value
    }
    :format(parts) => {
      pieces = parts.map(each => @evaluate(each))
      scalar = computed_from(pieces.map(each => @contents_of(each)))
      Value { scalar, path: @worked_out("format", pieces) }
    }
    :other(parts) => {
      for each in parts { _ = @evaluate(each) }
      Value {}
    }
    :continued(position) => @evaluate(@sources[@line.file].tree.deep_expressions[position])
  }
}

fn Walker.attribute(edit self, site: Site, owner: Value, name: Str) -> Value {
  @read_field(owner, name, @stored_attribute(site, owner, name))
}

fn Walker.stored_attribute(edit self, site: Site, owner: Value, name: Str) -> Value {
  if @part_of_time(owner, name) is some(scalar) { return Value { scalar } }
  if owner.refs.is_empty() { return Value { scalar: outside_attribute(name) } }
  owners = owner.reached()
  @for_each_owner(owners, owners.map(ref => match @form(ref) {
    :frame(_, _) => @module_attribute(ref, name)
    :outside(package, _) if math_constant("{package}.{name}") is some(number) =>
      number_value(number)
    :outside(package, _) => {
      is_option = package.ends_with(".parse_args()")
      scalar = if is_option { fixed.scalar } else { outside_attribute(name) }
      @import_module("{package}.{name}") else @outside_field(ref, name, scalar)
    }
    :collection(_)
      if @class_of(ref) is not none and (@overrides(ref, name) or not is_standard_method(name)) =>
        @member(ref, name, site)
    :collection(:queue) if name == "queue" => Value { refs: [ref], path: owner.path }
    :collection(_) => {
      method = @intern(Origin { context: ref.id, site: 0, detail: name }, :method(ref.id, name))
      Value { refs: [Ref { ..method, is_old: ref.is_old }] }
    }
    :instance(_) | :member(_) | :class(_, _) | :above(_, _) => @member(ref, name, site)
    else => @load(ref, name)
  }))
}

fn Walker.operate(edit self, site: Site, operator: Str, left: Value, right: Value) -> Value {
  @check_operands(operator, left, right)
  is_flag = not left.refs.is_empty() and (left.refs + right.refs).all(ref => @is_member(ref))
  if is_flag and operator is "|" | "&" | "^" and not right.refs.is_empty() {
    return Value { ..fixed, refs: left.join(right).refs }
  }

  if operator != "%" and @combine(site, operator, left, right) is some(made) { return made }
  if operator == "%" and @fill_template(left, right) is some(text) { return text }
  operand = if operator == "%" { @settle(right.scalar) } else { right.scalar }
  var scalar = values.operate(operator, left.scalar, operand)
  if scalar is :elapsed(_) { scalar = @elapsed_since(right) }
  if scalar is :unknown | :drifting
      and (left.as_key(), right.as_key()) != (left.scalar, right.scalar) {
    as_keys = computed_from([left.as_key(), right.as_key()])
    if as_keys is :fixed(_) | :time(_) { scalar = as_keys }
  }

  Value {
    scalar,
    bounds: bounds.operate(operator, left.extent(), right.extent()),
    grain: grain_of_operation(operator, left, right, scalar),
    makers: if operator is "+" | "*" { @makers_of_sum(site, left, right) } else { [] },
    path: @worked_out(operator, [left, right]),
  }
}

fn Walker.choice(edit self, test: Expression, yes: Expression, no: Expression) -> Value {
  if @is_close and test is :other([]) { return @argument_or_default(yes, no) }
  condition = @condition(test)
  if condition == :always { return @evaluate(yes) }
  if condition == never_holds { return @evaluate(no) }
  var value = unset, other = unset
  first = @arm_where(condition, walker => {
    walker.narrow(test, holds: true)
    value = walker.evaluate(yes)
  })

  second = @arm_where(condition.opposite(), walker => {
    walker.narrow(test, holds: false)
    other = walker.evaluate(no)
  })

  @fork(condition, first, second)
  var chosen = @either_value(condition, value, other)
  if chosen.path == paths.unknown {
    chosen.path = @paths.of(:either([@paths.fresh(), value.path, other.path]))
  }

  chosen
}

fn Walker.short_circuit(edit self, left: Expression, right: Expression, is_and: Bool) -> Value {
  first = @evaluate(left)
  first_holds = @truth(left, first)
  var second = unset
  goes_on = if is_and { copy first_holds } else { first_holds.opposite() }
  @only_if(goes_on, walker => second = walker.evaluate(right))
  second_holds = @truth(right, second)
  both_hold = first_holds.and_also(second_holds)
  var value = @one_of(first, second, is_and, if @is_close { both_hold.plain() } else { both_hold })
  if @is_close and (value.refs.is_empty() or value.path == paths.unknown) {
    value.path = @path_of_test(if is_and { both_hold } else { first_holds.or_else(second_holds) })
  }

  value
}

// `a or b` gives one of its operands. It's a plain test only if both of them are.
fn Walker.one_of(
  edit self,
  first: Value,
  second: Value,
  is_and: Bool,
  both_hold: Condition,
) -> Value {
  if first.scalar is :test(a) and second.scalar is :test(b) {
    return Value { scalar: :test(if is_and { a.and_also(b) } else { a.or_else(b) }) }
  }

  if is_and and both_hold.cooldown() is not none {
    return Value { ..first.join(second), scalar: :test(both_hold) }
  }

  either = Value { ..first, may_be_none: is_and and first.may_be_none }.join(second)
  if either.refs.is_empty() {
    Value { ..either, path: @worked_out(if is_and { "and" } else { "or" }, [first, second]) }
  } else {
    either
  }
}

// Evaluates an expression for its truth.
fn Walker.condition(edit self, expression: Expression) -> Condition {
  match expression {
    :both(left, right) => @condition_after(@condition(left), right, is_and: true)
    :either(left, right) => @condition_after(@condition(left), right, is_and: false)
    else => @truth(expression, @evaluate(expression))
  }
}

fn Walker.condition_after(
  edit self,
  first: Condition,
  right: Expression,
  is_and: Bool,
) -> Condition {
  var second = Condition.unknown
  goes_on = if is_and { first } else { first.opposite() }
  @only_if(goes_on, walker => second = walker.condition(right))
  if is_and { first.and_also(second) } else { first.or_else(second) }
}

fn Walker.plain_truth(self, expression: Expression, value: Value) -> Condition {
  refs = if value.scalar is :size_of(sized, _) { sized } else { @containers(value) }
  if value.scalar is :test(condition) and condition != :unknown { return condition }

  if value.scalar is :number(number) and (not @may_be_flipped(expression) or number > 1.0) {
    return if number == 0.0 { never_holds } else { :always }
  }

  if value.scalar.as_number() is :below(limit) { return @share_where(value, limit, "!=", 0.0) }

  is_plain = expression is not :negation(_) | :comparison(_, _, _)
  if is_plain and @may_be_visitor(expression, value) { return :visitor }
  if refs.is_empty() { :unknown } else { :is_large(refs) }
}

// Whether code that isn't walked could change a flag.
fn Walker.may_be_flipped(self, flag: Expression) -> Bool {
  :variable(scope, name) = flag else return flag is not :number(_)
  @is_in_pass() and scope == module_scope and @sources[@line.file].tree.set_by_functions.has(name)
}

// A list or a count of all the visitors so far says nothing about one who's arriving now.
fn Walker.may_be_visitor(self, expression: Expression, value: Value) -> Bool {
  refs = if value.scalar is :size_of(sized, _) { sized } else { value.refs }
  value.scalar is not :drifting | :elapsed(_)
    and not @is_kept_collection(refs)
    and clues.suggests_visitor(expression)
}

fn Walker.compare(edit self, operator: Str, left: Expression, right: Expression) -> Condition {
  if left is :unbound("__name__") and right is :text("__main__") {
    return if (operator == "==") == (@line.file == 0) { :always } else { never_holds }
  }

  a = @evaluate(left)
  b = @evaluate(right)
  is_size_check = a.scalar is :size_of(_, _) or b.scalar is :size_of(_, _)
  if operator is not "==" | "!=" and not is_size_check { @check_operands(operator, a, b) }
  known = match (a.scalar.as_number(), b.scalar.as_number()) {
    (:below(limit), :number(n)) => @share_where(a, limit, operator, n)
    (:number(n), :below(limit)) if relatives(operator) is some((_, mirrored)) => {
      @share_where(b, limit, mirrored, n)
    }
    (:size_of(_, _), :size_of(_, _)) =>
      values.compare(operator, @settle(a.scalar), @settle(b.scalar))
    else => values.compare(operator, a.scalar.as_number(), b.scalar.as_number())
  }

  is_about_visitor = (known == :unknown or a.scalar is :size_of(_, _))
    and (@may_be_visitor(left, a) or operator == "==" and @may_be_visitor(right, b))
  plain = if is_about_visitor { visitor_comparison(operator, b.scalar) } else { known }
  @compared(plain, operator, a, b)
}

fn visitor_comparison(operator: Str, other: Scalar) -> Condition {
  is_nobody = other is :nothing or other == :number(0.0)
  match operator {
    ">" | ">=" => :visitor
    "<" | "<=" => :negated(:visitor)
    "==" => if is_nobody { :negated(:visitor) } else { :visitor }
    "!=" if is_nobody => :visitor
    else => :unknown
  }
}
