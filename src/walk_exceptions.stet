// `try` statements. One that catches a failure keeps the program running, with the rest of its
// body skipped.
part of walk

// A handler recovers unless it ends the program.
data Catch { names: Set<Text>, recovers: Bool, stays_in_loop: Bool }

data Guard {
  catches: List<Catch>,
  has_cleanup: Bool,
  junction: Junction,  // where its handlers and its cleanup begin
  start: Numbers,
  is_in_else: Bool = false,
  // It has taken from a queue, which is what `queue.Empty` is caught for.
  is_for_queue: Bool = false,
}

fn Guard.can_recover(self) -> Bool { @catches.any(each => each.recovers) }

// Whether a failure here may be caught, so that the main loop carries on.
fn Walker.is_guarded(self) -> Bool {
  @pass.guards.any(guard => guard.can_recover() and not guard.is_in_else)
}

fn Walker.go_to_guards(edit self, is_chosen: fn(Guard) -> Bool) {
  if not @is_in_pass() { return }
  for guard in @pass.guards.filter(is_chosen) { @go_to(guard.junction, guard.start) }
}

fn Walker.stop_catching(edit self) {
  edit guard = @pass.guards.last() else panic("only a `try` has an `else`")
  guard.is_in_else = true
}

fn Walker.attempt(edit self, body: [Statement], handlers: [Handler], cleanup: [Statement]) {
  junction = @junction("try")
  arrivals = @heap.arrivals_at(junction)
  before = copy @so_far.held
  var catches = List<Catch>(), recoveries = List<Arm>()
  habits = @inner_search.habits
  for handler in handlers {
    names = Set.of(handler.caught.flat_map(each => @exception_names(@peek(each))))
    recovery = @arm(walker => {
      walker.allow_for(arrivals)
      walker.block(handler.body)
    })

    recovers = not recovery.flow.ends_program()
    stays_in_loop = recovery.flow.can_proceed() or recovery.flow.exits.has(:next_round)
    catches.push(Catch { names, recovers, stays_in_loop })
    if recovers { recoveries.push(recovery) }
  }

  @inner_search.habits = habits
  start = @so_far.events.size
  @pass.guards.push(Guard { catches, has_cleanup: not cleanup.is_empty(), junction, start: before })
  if recoveries.is_empty() { @block(body) } else { @guarded_block(body, recoveries) }
  _ = @pass.guards.pop()
  if cleanup.is_empty() { return }

  // A failure on its way to an outer `try` doesn't skip the cleanup.
  var events = @so_far.events.split_off(start)
  failures = skip_after_failures(edit events, _ => [])
  @so_far.events += events
  is_left_early = not failures.is_empty() or not @so_far.flow.exits.is_empty()
  if is_left_early {
    @so_far.held = @either_of(copy @so_far.held, before)
    @allow_for(arrivals)
  }

  @block(cleanup)
  if is_left_early { @go_to_guards(_ => true) }
  for exit in @so_far.flow.exits.filter(exit => exit != :raise) { @note_exit(exit) }
  @pass_on(failures)
}

// A hidden field of a generator, which says that it catches a failure at a `yield`.
const catches_field = "#catches"

// A manager that's a list was made by a generator, and gives what that yields.
fn Walker.enter(
  edit self,
  site: Site,
  manager: Value,
  targets: [Expression],
  variable: Expression,
) {
  given = @call_special(manager, "__enter__", Call { site })
    else if @kind_of(manager) is some(:list) { @items_of(manager) } else { manager }
  for target in targets { @assign(target, given) }
  @assign(variable, manager)
}

// The body of a `with` is like that of a `try`, whose handler and cleanup are its managers'.
fn Walker.manage(
  edit self,
  site: Site,
  managers: [Expression],
  body: [Statement],
  take handlers: List<Handler>,
) {
  var cleanup = List<Statement>()
  for variable in reverse managers {
    manager = @evaluate(variable)
    exit = Expression.call(site, :attribute(site, variable, "__exit__"), [])
    has_exit =
      manager.refs.any(ref => @form(ref) is :instance(class) and @has_in_lineage(class, "__exit__"))
    if has_exit {
      cleanup.push(Statement { line: @line.number, action: :evaluate(exit) })
    }

    if has_exit and @peek(exit).bounds.high > 0.0
        or manager.refs.any(ref => @has_field(ref, catches_field)) {
      handlers.push(Handler { caught: [:unbound("Exception")], body: [] })
    }
  }

  @attempt(body, handlers, cleanup)
}

// The names of a class of exceptions, of a tuple of them, or of one that's raised.
fn Walker.exception_names(edit self, value: Value) -> List<Text> {
  parts = @get_item(Value { refs: value.refs.filter(ref => @form(ref) is :tuple) }, Value {})
  (value.refs + parts.refs).filter_map(ref => match @form(ref) {
    :outside("asyncio.QueueEmpty", _) => some(copy queue_empty)
    :outside("asyncio.QueueFull", _) => some(copy queue_full)
    :outside(name, _) => some(copy name.trim_suffix("()"))
    :class(_, _) => some("class {ref.id}")
    :instance(class) => some("class {class}")
    else => none
  })
}

fn Walker.guarded_block(edit self, body: [Statement], recoveries: [Arm]) {
  depth = @pass.guards.size - 1
  var tried = @arm(walker => walker.block(body))

  // A handler can make up for a removal that was skipped.
  amends: List<Event> = if recoveries is [only] and not changes_old(only.events, [:add]) {
    only.events
  } else {
    []
  }

  failures = skip_after_failures(edit tried.events, found => {
    if found.all(failure => failure.depth == depth) { amends } else { [] }
  })

  @so_far.events += replace(edit tried.events, [])
  exits = tried.flow.exits.filter(exit => exit != :raise)

  // A handler may end a loop only once there's nothing left to take.
  stocks = failures.filter_map(failure => failure.unless)
  is_drain = recoveries is [only]
    and only.flow.exits.any(exit => exit is :end_loop | :end_call)
    and @pass.loop_depth > 0
    and exits == tried.flow.exits
    and 0 < stocks.size == failures.size
  proceeds = if exits.is_empty() and tried.flow.can_proceed() {
    :always
  } else {
    tried.flow.proceeds
  }

  var outcome = Arm { ..tried, flow: Flow { proceeds, exits } }
  for recovery in recoveries {
    outcome = @arm(walker => if is_drain {
      walker.fork(:in_stock(stocks), outcome, recovery)
    } else {
      walker.fork(:unknown, recovery, outcome)
    })
  }

  @adopt(outcome)
  @pass_on(failures.filter(failure => failure.depth < depth))
}

fn Walker.pass_on(edit self, failures: [Failure]) {
  for failure in Set.of(failures) { @so_far.events.push(:may_fail(failure)) }
}

fn changes_old(block: [Event], kinds: [Change]) -> Bool {
  events.has(block, event => {
    event is :change(change, targets, _, _) and kinds.has(change) and targets.any(ref => ref.is_old)
  })
}

// Puts what follows each failure under a condition, whose other arm is given by `instead`. Returns
// those failures.
fn skip_after_failures(
  edit block: List<Event>,
  instead: fn([Failure]) -> List<Event>,
  is_in_loop: Bool = false,
) -> List<Failure> {
  var all = List<Failure>(), end = block.size
  while end > 0 {
    at = end - 1
    failures: List<Failure> = match edit block[at] {
      :may_fail(failure) => [failure]
      :branch(_, yes, no) => skip_inside(edit yes, is_in_loop) + skip_inside(edit no, is_in_loop)
      :repeat(_, body, _) => skip_inside(edit body, is_in_loop: true)
      else => []
    }

    end = at
    if failures.is_empty() { continue }
    var rest = block.split_off(at + 1)
    if block[at] is :may_fail(_) {
      _ = block.pop()

      // What was being built is thrown away, as if it had never been started.
      while end > 0 and only_builds(block[end - 1]) { end -= 1 }
      rest = block.split_off(end) + rest
    }

    otherwise: List<Event> = if is_in_loop { [:leave_loop] } else { instead(failures) }
    stocks = failures.filter_map(failure => failure.unless)
    goes_on: Condition = if stocks.size == failures.size { :in_stock(stocks) } else { :unknown }
    if rest is [:branch(:unknown, _, other)] and other == otherwise {
      block += rest
    } else if not rest.is_empty() or not otherwise.is_empty() {
      block.push(:branch(goes_on, rest, otherwise))
    }

    all += failures
  }

  all
}

fn skip_inside(edit block: List<Event>, is_in_loop: Bool) -> List<Failure> {
  skip_after_failures(edit block, _ => [], is_in_loop)
}

fn only_builds(event: Event) -> Bool {
  match event {
    :make(_) | :cut_to(_, _) => true
    :change(_, targets, _, _) => not targets.any(target => target.is_old)
    :repeat(_, body, _) => body.all(each => only_builds(each))
    else => false
  }
}
