// What each kind of statement does.
part of walk

fn Walker.act(edit self, action: Action) {
  match action {
    :evaluate(expression) => _ = @evaluate(expression)
    :assign([:tuple(_, targets)], :tuple(site, parts)) if targets.size == parts.size => {
      given = parts.map(each => @evaluate(each))
      value = @tuple(site, given)
      for at, target in targets {
        @assign(target, Value { ..@part(value, at), bounds: given[at].bounds })
      }
    }
    :assign(targets, expression) => {
      value = @evaluate(expression)
      for at, target in targets { @assign(target, @own_tuple(value, at)) }
    }
    :update(site, target, operator, operand) => {
      @update(site, target, operator, @evaluate(operand))
    }
    :choose(condition, yes, no) => @choose(condition, yes, no)
    :loop_while(site, condition, body) => @loop_while(site, condition, body)
    :loop_over(site, target, source, body) => @loop_over(site, target, source, body)
    :attempt(body, handlers, cleanup) => @attempt(body, handlers, cleanup)
    :enter(site, manager, targets, variable) => @enter(site, @evaluate(manager), targets, variable)
    :managed(site, managers, body, handlers) => @manage(site, managers, body, handlers)
    :stop_catching => @stop_catching()
    :leave(exit, expression) => {
      value = @evaluate(expression)
      if exit == :raise { @note_raise(value) }
      if exit == :end_call { @note_return(value) }
      @leave(exit)
    }
    :assert(test) => @check_assertion(@condition(test))
    :delete(target) => @delete(target)
    :collect(key, value) => @collect(key.map(given => @evaluate(given)), @evaluate(value))
    :continued(position) => @block(@sources[@line.file].tree.deep_blocks[position])
    :import_all(name) => @import_all(name)
  }
}

fn Walker.assign(edit self, target: Expression, value: Value) {
  match target {
    :variable(scope, name) => @write_variable(scope, name, value)
    :attribute(site, owner, name) => {
      holder = @evaluate(owner)
      var owners = holder.reached()
      setter = "{name}#setter"
      _ = @call_special(holder, setter, Call { site, arguments: [value] })
      owners.retain(ref => not @overrides(ref, setter))
      @write_through(@field_handle(owner, owners, name), value, (walker, rest) => {
        walker.rebind_one_of(owners, name, rest)
      })

      if value == unset { @lose_fields(owners) }
      if name == "__dict__" { @note_fills(owners, value) }
      if owners.any(ref => @form(ref) is :outside(_, _)) {
        for callee in @callees_in(value) { @add_callback(callee, Call { site }, name) }
      }
    }
    :index(site, owner, position) => {
      container = @evaluate(owner)
      key = @evaluate(position)
      if not container.refs.any(ref => @is_mapping(ref)) {
        @check_index(owner, position, container, key)
      }

      known = @describe_key(owner, position, key)
      @note_found(target)
      @note_fill(@objects_behind(owner), value, if key.scalar is :text(name) { name } else { none })
      _ = @call_special(container, "__setitem__", Call { site, arguments: [key, value] })
      @write_through(@item_handle(owner, container, key), value, (walker, rest) => {
        walker.set_item(walker.containers_with(container, "__setitem__"), key, rest, known)
      })
    }
    :slice(_, owner, low, high, has_step) => {
      list = @evaluate(owner)
      targets = list.reached().filter(ref => @form(ref) is :collection(_))
      @replace_span(targets, @span_in(list, low, high, has_step, is_deleted: true), value)
    }
    :tuple(_, parts) => {
      @check_unpacking(value, parts.size)
      for at, each in parts { @assign(each, @part(value, at)) }
    }
    else => {}
  }
}

fn Walker.update(edit self, site: Site, target: Expression, operator: Str, operand: Value) {
  :index(_, owner, position) = target else {
    result = @operate_in_place(site, operator, @evaluate(target), operand) else return
    if @is_in_pass()
        and operator == "+"
        and operand.bounds.low > 0.0
        and last_name(target) is some(name) {
      @versions.note_rise(Rise { name, stretch: @stretches.current })
    }

    return @assign(target, result)
  }

  // A plain dictionary must have the key already, so this adds nothing to one.
  container = @evaluate(owner)
  var key = @evaluate(position)
  key.path = @paths.or_fresh(key.path)
  @check_index(owner, position, container, key)
  counters = container.reached().filter(ref => @has_field(ref, counts_items))
  @insert_if_missing(counters, key, unset)
  handle = @item_handle(owner, container, key)
  item = @read_item(site, owner, container, key)
  result = @operate_in_place(site, operator, item, operand) else return
  if @kind_of(result) == :tuple and @containers(container) is [first, ..] {
    return @rebind_one_of(@containers(container), @field_for(first, key), result, @path_of(key))
  }

  @note_put(container.reached(), :key(@path_of(key)), result)
  @write_through(handle, result, (walker, rest) => {
    for ref in walker.containers(container) {
      field = walker.field_for(ref, key)
      walker.store(ref.id, field, rest)
      walker.write_slot(walker.slot([ref], field, walker.path_of(key)), rest)
    }
  })
}

// Returns none if the target was changed in place, as a list is.
fn Walker.operate_in_place(
  edit self,
  site: Site,
  operator: Str,
  target: Value,
  operand: Value,
) -> Value? {
  if operator == "+"
      and @call_special(target, "__iadd__", Call { site, arguments: [operand] }) is some(result) {
    return result
  }

  is_collection = @kind_of(target) is not none or @kind_of(operand) is not none
  targets = @containers(target)
  if not is_collection or not @acts_as_collection(target) or @kind_of(target) == :tuple {
    return @operate(site, operator, target, operand)
  }

  if operator is "-" | "&" {
    @sometimes(walker => walker.change(:remove, targets))
  } else {
    @extend(targets, operand)
  }

  none
}

fn Walker.delete(edit self, target: Expression) {
  match target {
    :index(site, owner, position) => {
      container = @evaluate(owner)
      key = @evaluate(position)
      @check_index(owner, position, container, key)
      _ = @call_special(container, "__delitem__", Call { site, arguments: [key] })
      @remove_key(@containers_with(container, "__delitem__"), key)
    }
    :slice(_, owner, low, high, has_step) => {
      list = @evaluate(owner)
      span = @span_in(list, low, high, has_step, is_deleted: true)
      if low is :nothing or high is :nothing { @note_cut(@containers(list), span) }
      @delete_span(@containers(list), span)
    }
    :tuple(_, parts) => for each in parts { @delete(each) }
    else => @assign(target, unset)
  }
}

fn Walker.choose(edit self, test: Expression, yes: [Statement], no: [Statement]) {
  condition = @condition(test)
  if condition == :always { return @block(yes) }
  if condition == never_holds { return @block(no) }
  label = if @is_in_pass() and @is_settled(test) { @label(test) } else { none }
  (handovers, loops) = (@handovers.all.size, @loops.size)
  (first, second) = @both_arms(
    outer => outer.arm_where(condition, walker => walker.block_if(test, yes)),
    outer => outer.arm_where(condition.opposite(), walker => walker.block_unless(test, no)),
  )

  is_branch = not first.flow.ends_program() and not second.flow.ends_program()
  if is_branch { @doubt_threads(handovers, loops) }
  start = @so_far.events.size
  @fork(@test_for_new_date(test, first, second) else condition, first, second)
  if not is_branch or @so_far.events.size == start { return }
  if label is some(text) and edit @so_far.events[start] is :branch(inner, _, _) {
    inner = :labeled(text, inner)
  }
}

fn Walker.block_if(edit self, test: Expression, body: [Statement]) {
  @narrow(test, holds: true)
  outer = @assumed
  @assume(test)
  @block(body)
  @assumed = outer
}

fn Walker.block_unless(edit self, test: Expression, body: [Statement]) {
  @narrow(test, holds: false)
  @block(body)
}

// Whether a test gives the same answer until something in it is assigned. A device's attribute or a
// collection's size may change at any time.
fn Walker.is_settled(edit self, test: Expression) -> Bool {
  match test {
    :variable(scope, name) => not @acts_as_collection(@read_variable(scope, name))
    :attribute(_, :variable(scope, owner), name) => {
      owners = @read_variable(scope, owner).refs
      not owners.is_empty() and owners.all(ref => {
        @class_of(ref) is not none
          and @has_field(ref, name)
          and not @acts_as_collection(@heap.get(Place { owner: ref.id, field: name }))
      })
    }
    :operation(_, _, a, b) | :comparison(_, a, b) | :both(a, b) | :either(a, b) => {
      @is_settled(a) and @is_settled(b)
    }
    :negation(inner) => @is_settled(inner)
    :nothing | :number(_) | :text(_) => true
    else => false
  }
}

// `if today not in days: days[today] = 0` goes at the clock's pace.
fn Walker.test_for_new_date(edit self, test: Expression, yes: Arm, no: Arm) -> Condition? {
  :comparison(operator, item, container) = test else return none
  if operator is not "in" | "not in" { return none }
  key = try @peek(item).dated_key()
  refs = @peek(container).reached()
  is_added = (if operator == "in" { no } else { yes }).events.any(event => {
    event is :change(:add, targets, _, added)
      and values.without_paths(targets) == values.without_paths(refs)
      and added == key
  })

  if not is_added { return none }
  if operator == "in" { :negated(:lacks(refs, key)) } else { :lacks(refs, key) }
}

// Learns from a test that has passed.
fn Walker.assume(edit self, test: Expression) {
  @note_found(match test {
    :comparison("in", key, owner) => :index(0, owner, key)
    :comparison("not in", key, owner) => :negation(:index(0, owner, key))
    :comparison("!=", operand, :nothing) => operand
    else => test
  })

  match test {
    :both(left, right) => for each in [left, right] { @assume(each) }
    :comparison("not in", item, container) => {
      key = @peek(item)
      if key.as_key().is_fixed() or key.dated_key() is not none {
        @assumed.checked_for_item += @peek(container).refs.map(ref => (ref, key.as_key()))
      }
    }
    :comparison("in", :variable(scope, name), container) => {
      scalar = @items_of(@peek(container)).as_key()
      if scalar.is_fixed() or scalar is :key_of(_) {
        value = Value { ..@read_variable(scope, name).rounded(), scalar }
        @rebind(@variables_of(scope), @add_alias(scope, name, "line {@line.number}"), value)
      }
    }
    else => {}
  }
}

// Evaluates an expression again, without repeating its effects.
fn Walker.peek(edit self, expression: Expression) -> Value {
  var value = unset
  _ = @arm(walker => value = walker.evaluate(expression))
  value
}
