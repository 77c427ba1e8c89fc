// The loops inside a pass that may go on until closing, for all that the source shows.
part of walk

pub data InnerLoop {
  at: FileSite,
  line: Line,
  rounds: Rounds,
  is_endless: Bool,              // It has no way out but a failure.
  generator: Id? = none,         // It goes round only as that one is read.
  outers: List<FileSite> = [],   // the main loops around it
  handed_over_at: Line? = none,  // the timer or the framework's frame that it's in
}

fn InnerLoop.is_in_main_loop(self) -> Bool { not @outers.is_empty() or @handed_over_at is not none }

// `found` lasts for the whole walk, and `habits` for a round.
data InnerSearch { found: List<InnerLoop> = [], habits: Habits = Habits {} }

// What this round of the innermost loop is sure to have done, if it gets this far.
data Habits {
  is_sure_to_wait: Bool = false,
  takes: List<List<Ref>> = [],  // an item from each of these, where finding none would end the loop
  guards_outside: Int = 0,      // how many `try` statements are around that loop
}

// Walks both arms of an `if`. A habit is sure after it only if it's sure after each that goes on.
fn Walker.both_arms(
  edit self,
  walk_yes: fn(edit Walker) -> Arm,
  walk_no: fn(edit Walker) -> Arm,
) -> (Arm, Arm) {
  before = @inner_search.habits
  yes = walk_yes(edit self)
  if_yes = replace(edit @inner_search.habits, before)
  no = walk_no(edit self)
  if yes.flow.can_proceed() and no.flow.can_proceed() {
    @inner_search.habits.is_sure_to_wait =
      @inner_search.habits.is_sure_to_wait and if_yes.is_sure_to_wait
    @inner_search.habits.takes = if_yes.takes.filter(each => @inner_search.habits.takes.has(each))
  } else if yes.flow.can_proceed() {
    @inner_search.habits = if_yes
  }

  (yes, no)
}

fn Walker.note_taking(edit self, method: Str, callees: [Callee], call: Call) {
  if not @is_in_pass()
      or @around.loops < 2
      or not call.arguments.all(each => each.scalar is :number(_)) {
    return
  }

  refs = callees.flat_map(each => if each is :method(owner, _) { owner.refs } else { [] })
  kind = @kind_of(Value { refs })
  takes = match method {
    "get_nowait" | "popleft" => true
    "pop" | "popitem" => kind is not none
    "get" => kind != :dict and call.arguments.size + call.keywords.size > 0
    else => false
  }

  dry = Risk { names: [queue_empty, "Empty", "IndexError", "KeyError"] }
  carries_on = @pass.guards[min(@inner_search.habits.guards_outside, @pass.guards.size)..].any(
    guard => {
      guard.catches.any(each => each.stays_in_loop and (each.expects(dry) or each.is_general()))
    }
  )

  if takes and not carries_on { @inner_search.habits.takes.push(refs) }
}

// Walks a round, and notes the loop if it's one of these. `inner` says what its head shows.
fn Walker.inner_round(
  edit self,
  take inner: InnerLoop,
  body: [Statement],
  feeders: [InnerLoop],
  walk: fn(edit Walker) -> Arm,
) -> Arm {
  is_for_visitors = inner.rounds is :counted(:per_visitor)
    or inner.rounds is :while_holds(test) and test.needs_visitor()
  outer = replace(edit @inner_search.habits, Habits { guards_outside: @pass.guards.size })
  round = @for_visitor_if(is_for_visitors, walk)
  Habits { is_sure_to_wait, takes, .. } = replace(edit @inner_search.habits, outer)
  if is_sure_to_wait { @inner_search.habits.is_sure_to_wait = true }
  only_drains = (takes + taken_until_empty(inner.rounds, round)).any(refs => empties(round, refs))
  if not @is_in_pass() or is_for_visitors or only_drains { return round }

  inner.is_endless = inner.is_endless and not @has_way_out(body)
  ends_with_visit = @pass.is_for_visitor
    or round.flow.proceeds.needs_visitor() and not round.flow.exits.has(:next_round)
  is_paced = is_sure_to_wait or not feeders.is_empty()
  if not inner.is_endless and (ends_with_visit or not is_paced) { return round }

  if @has_yield(inner.at.site) { inner.generator = @around.building.last()?.id }
  for feeder in feeders {
    @inner_search.found.push(InnerLoop { ..feeder, generator: inner.generator })
  }

  @inner_search.found.push(inner)
  round
}

// As in `while not q.empty(): q.get()`.
fn taken_until_empty(rounds: Rounds, round: Arm) -> List<List<Ref>> {
  :while_holds(test) = rounds else return []
  test.checks().filter(refs => events.has(round.events, event => {
    event is :change(:remove, targets, _, _) and targets.any(ref => ref.is_among(refs))
  }))
}

// Whether a round leaves less in a collection that it takes from.
fn empties(round: Arm, refs: [Ref]) -> Bool {
  not events.has(round.events, event => match event {
    :make(id) => refs.any(ref => ref.id == id)
    :change(:add, targets, _, _) => targets.any(ref => ref.is_among(refs))
    else => false
  })
}

// Whether a loop's body has a `break` or a `return` that isn't in a handler.
fn Walker.has_way_out(self, block: [Statement], is_nested: Bool = false) -> Bool {
  block.any(statement => match statement.action {
    :leave(exit, _) => exit == :end_call or exit == :end_loop and not is_nested
    :choose(_, first, second) | :attempt(first, _, second) =>
      @has_way_out(first, is_nested) or @has_way_out(second, is_nested)
    :managed(_, _, body, _) => @has_way_out(body, is_nested)
    :loop_while(_, _, body) | :loop_over(_, _, _, body) => @has_way_out(body, is_nested: true)
    :continued(position) => @has_way_out(@sources[@line.file].tree.deep_blocks[position], is_nested)
    else => false
  })
}
