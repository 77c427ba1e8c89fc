// What each kind of statement does.
part of walk

fn Walker.act(edit self, action: Action) {
  match action {
    :evaluate(expression) => _ = @evaluate(expression)
    :assign(targets, expression) => {
      value = @evaluate(expression)
      for target in targets { @assign(target, value) }
    }
    :update(site, target, operator, operand) => {
      @assign(target, @operate(site, operator, @evaluate(target), @evaluate(operand)))
    }
    :choose(condition, yes, no) => @choose(@condition(condition), yes, no)
    :loop_while(_, condition, body) => @loop_while(condition, body)
    :loop_over(site, target, source, body) => @loop_over(site, target, source, body)
    :leave(exit, expression) => {
      _ = @evaluate(expression)
      @leave(exit)
    }
    :collect(_, value) => @collect(@evaluate(value))
    :continued(position) => @block(@sources[@line.file].tree.deep_blocks[position])
    else => {}
  }
}

fn Walker.assign(edit self, target: Expression, value: Value) {
  if target is :variable(scope, name) { @write_variable(scope, name, value) }
}

fn Walker.choose(edit self, condition: Condition, yes: [Statement], no: [Statement]) {
  if condition == :always { return @block(yes) }
  if condition == never_holds { return @block(no) }
  first = @arm(walker => walker.block(yes))
  second = @arm(walker => walker.block(no))
  @fork(condition, first, second)
}
