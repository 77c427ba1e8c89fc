// Loops, and how many times they go round.
part of walk

fn Walker.loop_while(edit self, condition: Expression, body: [Statement]) {
  if not @is_in_pass { return @main_loop(body) }
  test = @condition(condition)
  if test == never_holds { return }
  @finish_loop(:while_holds(test), @round([], walker => walker.block(body)))
}

fn Walker.loop_over(
  edit self,
  site: Site,
  target: Expression,
  source: Expression,
  body: [Statement],
) {
  sequence = @evaluate(source)
  rounds = @rounds_over(sequence)
  is_for_visitors = clues.suggests_arrivals(target, source)
    and sequence.scalar is not :range(_)
    and not @is_kept_collection(sequence.refs)

  round = @round(@original_of(sequence), walker => walker.visit_item(site, target, sequence, body))
  @finish_loop(if is_for_visitors { :counted(:per_visitor) } else { rounds }, round)
}

// Programs use the same few names for their loops' variables, so each loop gets a copy of its own.
fn Walker.visit_item(
  edit self,
  site: Site,
  target: Expression,
  sequence: Value,
  body: [Statement],
) {
  aliases = @aliases
  parts: List<Expression> = if target is :tuple(_, each) { each } else { [target] }
  for each in parts {
    if each is :variable(scope, name) { _ = @add_alias(scope, name, "{site}") }
  }

  @assign(target, @items_of(sequence))
  @block(body)
  @aliases = aliases
}

fn Walker.rounds_over(self, sequence: Value) -> Rounds {
  match sequence.scalar {
    :range(length) => rounds_up_to(length)
    else => :each_of(@original_of(sequence))
  }
}

fn rounds_up_to(length: Scalar) -> Rounds {
  match length {
    :number(n) => :counted(:exactly(n.ceil().to_int_clamped(0, Int.max_value())))
    :below(n) => :counted(:at_most((n - 1.0).ceil().to_int_clamped(0, Int.max_value())))
    :size_of(refs) => :each_of(refs)
    :room_in(refs) => :while_holds(:negated(:is_large(refs)))
    else => :counted(:unknown)
  }
}

fn Walker.round(edit self, sources: [Ref], walk: fn(edit Walker)) -> Arm {
  @loop_depth += 1
  @iterating.extend(sources)
  round = @arm(walk)
  @iterating.truncate(@iterating.size - sources.size)
  @loop_depth -= 1
  round
}

fn Walker.finish_loop(edit self, rounds: Rounds, round: Arm) {
  if round.events.any(event => event is not :leave_loop) {
    @events.push(:repeat(rounds, round.events))
  }

  for exit in round.flow.exits {
    if exit is not :next_round | :end_loop { @may_leave(exit) }
  }
}

fn Walker.main_loop(edit self, body: [Statement]) {
  line = @line
  was_in_pass = replace(edit @is_in_pass, true)
  loop_depth = replace(edit @loop_depth, 0)
  calls_before_pass = @calls_before_pass
  @calls_before_pass = @calls.size
  was_guarded = replace(edit @is_guarded, false)
  pass = @arm(walker => walker.block(body))
  @is_in_pass = was_in_pass
  @loop_depth = loop_depth
  @calls_before_pass = calls_before_pass
  @is_guarded = was_guarded
  @loops.push(Loop { line, pass: pass.events })
}
