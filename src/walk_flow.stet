// Which code is certain to run, and which may be skipped.
part of walk

// How the code so far can finish. An exit that ends the program isn't listed, since what it skips
// doesn't matter to a program that's still running at closing.
data Flow { proceeds: Condition = :always, exits: Set<Exit> = Set() }

fn Flow.can_proceed(self) -> Bool { @proceeds != never_holds }

fn Flow.ends_program(self) -> Bool { not @can_proceed() and @exits.is_empty() }

fn Flow.then(take self, take next: Flow) -> Flow {
  if not @can_proceed() { return self }
  Flow { proceeds: @proceeds.and_also(next.proceeds), exits: @exits.union(next.exits) }
}

// What one arm of a branch does, or any other code that may not run.
data Arm {
  events: List<Event> = [],
  assigned: Set<Assignment> = Set(),  // certain to have been made in this pass, by the arm's end
  held: Numbers = Map(),
  flow: Flow = Flow {},
}

fn Walker.block(edit self, statements: [Statement]) {
  earlier = replace(edit @so_far.flow, Flow {})
  for at, statement in statements {
    @line.number = statement.line
    @act(statement.action)
    if not @so_far.flow.can_proceed() { break }
    if not @so_far.flow.exits.is_empty() {
      @unless_skipped(statements[at + 1..])
      break
    }
  }

  @so_far.flow = earlier.then(@so_far.flow)
}

// What follows `if paused: continue` happens only sometimes.
fn Walker.unless_skipped(edit self, statements: [Statement]) {
  rest = @arm_where(copy @so_far.flow.proceeds, walker => walker.block(statements))
  if not (@is_in_pass() and rest.flow.ends_program()) {
    @emit_branch(@unless_left(), take rest.events, [])
  }

  @so_far.assigned = rest.assigned
  @so_far.held = rest.held
  @so_far.flow = @so_far.flow.then(rest.flow)
}

fn Walker.leave(edit self, exit: Exit) {
  exits = if @ends_program(exit) { Set<Exit>() } else { Set.of([exit]) }
  if not exits.is_empty() {
    if exit != :raise {
      @note(:leave(@calls.size), [])
      @note_exit(exit)
    }

    @go_to_guards(guard => exit == :raise or guard.has_cleanup)
  }

  if exit is :end_loop | :end_call and @is_in_pass() and exits.is_empty() {
    @loop_search.note_way_out()
  }

  if exit is :end_loop | :end_call and @pass.loop_depth > 0 { @so_far.events.push(:leave_loop) }
  @so_far.flow = @so_far.flow.then(Flow { proceeds: never_holds, exits })
}

fn Walker.may_leave(edit self, exit: Exit) { @sometimes(walker => walker.leave(exit)) }

fn Walker.ends_program(self, exit: Exit) -> Bool {
  match exit {
    :next_round => false
    :end_loop => @pass.loop_depth == 0 and not @pass.survives_exits
    :end_call => @is_in_pass() and @calls.size == @pass.calls_before and not @pass.survives_exits
    :raise => not @is_guarded()
    :quit => true
  }
}

// Walks code that may not run, and returns its effects in place of applying them.
fn Walker.arm(edit self, walk: fn(edit Walker)) -> Arm {
  outer = replace(edit @so_far, Arm { assigned: @so_far.assigned, held: @so_far.held })
  learned = @lessons.mark()
  outer_stretch = @stretches.begin()
  walk(edit self)
  @stretches.end(outer_stretch)
  @lessons.forget_since(learned)
  replace(edit @so_far, outer)
}

// The same for code that runs only if the condition holds.
fn Walker.arm_where(edit self, condition: Condition, walk: fn(edit Walker)) -> Arm {
  @for_visitor_if(condition.needs_visitor(), outer => outer.arm(walker => {
    walker.learn_from(condition)
    walk(edit walker)
  }))
}

fn Walker.for_visitor_if(edit self, needs_visitor: Bool, walk: fn(edit Walker) -> Arm) -> Arm {
  was_for_visitor = @pass.is_for_visitor
  @pass.is_for_visitor = was_for_visitor or needs_visitor
  arm = walk(edit self)
  @pass.is_for_visitor = was_for_visitor
  arm
}

fn Walker.sometimes(edit self, walk: fn(edit Walker)) { @only_if(:unknown, walk) }

fn Walker.only_if(edit self, condition: Condition, walk: fn(edit Walker)) {
  @fork(condition, @arm_where(condition, walk), @arm(_ => {}))
}

fn Walker.adopt(edit self, take arm: Arm) {
  @so_far.events += arm.events
  @so_far.assigned = arm.assigned
  @so_far.held = arm.held
  @so_far.flow = @so_far.flow.then(arm.flow)
}

fn Walker.fork(edit self, condition: Condition, take yes: Arm, take no: Arm) {
  if condition == :always or @is_in_pass() and no.flow.ends_program() { return @adopt(yes) }
  if condition == never_holds or @is_in_pass() and yes.flow.ends_program() { return @adopt(no) }

  (assigned, held) = match (yes.flow.can_proceed(), no.flow.can_proceed()) {
    (true, false) => (take yes.assigned, take yes.held)
    (false, true) => (take no.assigned, take no.held)
    else => (yes.assigned.intersection(no.assigned), @either_of(take yes.held, no.held))
  }

  @so_far.assigned = assigned
  @so_far.held = held

  proceeds = proceeds_after(condition, yes.flow.proceeds, no.flow.proceeds)
  @so_far.flow = @so_far.flow.then(Flow { proceeds, exits: yes.flow.exits.union(no.flow.exits) })
  @emit_branch(condition, take yes.events, take no.events)
}

fn proceeds_after(condition: Condition, yes: Condition, no: Condition) -> Condition {
  if yes == no { return yes }
  if no == never_holds { return condition.and_also(yes) }
  if yes == never_holds { return condition.opposite().and_also(no) }
  if no == :always { return condition.opposite().or_else(yes) }
  if yes == :always { return condition.or_else(no) }
  :unknown
}

fn Walker.emit_branch(
  edit self,
  condition: Condition,
  take yes: List<Event>,
  take no: List<Event>,
) {
  if yes.is_empty() and no.is_empty() { return }
  @so_far.events.push(:branch(condition, yes, no))
}
