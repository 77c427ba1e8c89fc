// Statements, and which of them are certain to run.
part of walk

// The part of the walk's state that one arm of a branch leaves behind.
data Arm { events: List<Event>, assigned: Set<Place> }

fn Walker.block(edit self, statements: [Statement]) {
  for statement in statements {
    @line.number = statement.line
    @act(statement.action)
  }
}

fn Walker.act(edit self, action: Action) {
  match action {
    :evaluate(expression) => _ = @evaluate(expression)
    :assign(targets, expression) => {
      value = @evaluate(expression)
      for target in targets { @assign(target, value) }
    }
    :update(site, target, operator, operand) => {
      @assign(target, @operate(site, operator, @evaluate(target), @evaluate(operand)))
    }
    :choose(condition, yes, no) => {
      test = @condition(condition)
      first = @arm(walker => walker.block(yes))
      second = @arm(walker => walker.block(no))
      @fork(test, first, second)
    }
    :loop_while(_, _, body) => @main_loop(body)
    :collect(_, value) => @collect(@evaluate(value))
    :continued(position) => @block(@sources[@line.file].tree.deep_blocks[position])
    else => {}
  }
}

fn Walker.assign(edit self, target: Expression, value: Value) {
  if target is :variable(scope, name) { @rebind(@frame_of(scope), name, value) }
}

// Walks code that may not run, and returns its effects in place of applying them.
fn Walker.arm(edit self, walk: fn(edit Walker)) -> Arm {
  events = replace(edit @events, [])
  assigned = @assigned
  walk(edit self)
  Arm { events: replace(edit @events, events), assigned: replace(edit @assigned, assigned) }
}

fn Walker.fork(edit self, condition: Condition, take yes: Arm, take no: Arm) {
  @assigned = yes.assigned.intersection(no.assigned)
  @emit_branch(condition, yes.events, no.events)
}

fn Walker.emit_branch(
  edit self,
  condition: Condition,
  take yes: List<Event>,
  take no: List<Event>,
) {
  if not yes.is_empty() or not no.is_empty() { @events.push(:branch(condition, yes, no)) }
}

fn Walker.main_loop(edit self, body: [Statement]) {
  line = @line
  was_in_pass = replace(edit @is_in_pass, true)
  pass = @arm(walker => walker.block(body))
  @is_in_pass = was_in_pass
  @loops.push(Loop { line, pass: pass.events })
}
