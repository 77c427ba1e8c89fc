// `try` statements. One that catches a failure keeps the program running, with the rest of its
// body skipped.
part of walk

fn Walker.attempt(edit self, body: [Statement], handlers: [List<Statement>], cleanup: [Statement]) {
  recoveries = handlers
    .map(handler => @arm(walker => walker.block(handler)))
    .filter(recovery => not recovery.flow.ends_program())
  if recoveries.is_empty() { @block(body) } else { @guarded_block(body, recoveries) }
  @block(cleanup)
}

fn Walker.guarded_block(edit self, body: [Statement], recoveries: [Arm]) {
  was_guarded = replace(edit @is_guarded, true)
  tried = @arm(walker => walker.block(body))
  @is_guarded = was_guarded
  @events += skippable_after_failures(tried.events).0

  exits = tried.flow.exits.filter(exit => exit != :raise)
  proceeds = if exits.is_empty() and tried.flow.can_proceed() {
    :always
  } else {
    tried.flow.proceeds
  }

  var outcome = Arm { events: [], assigned: tried.assigned, flow: Flow { proceeds, exits } }
  for recovery in recoveries {
    outcome = @arm(walker => walker.fork(:unknown, recovery, outcome))
  }

  @adopt(outcome)
}

// Puts what follows each call that may fail under a condition. Also says whether there was one.
fn skippable_after_failures(block: [Event]) -> (List<Event>, Bool) {
  var later = List<Event>(), has_failure = false  // `later` is in reverse.
  for event in reverse block {
    (kept, may_fail) = split_failure(event)
    if may_fail and not later.is_empty() and later is not [:branch(:unknown, _, [])] {
      later = [:branch(:unknown, later.reversed(), [])]
    }

    later += kept
    has_failure = has_failure or may_fail
  }

  (later.reversed(), has_failure)
}

fn split_failure(event: Event) -> (List<Event>, Bool) {
  match event {
    :may_fail => ([], true)
    :branch(condition, yes, no) => {
      (first, first_may_fail) = skippable_after_failures(yes)
      (second, second_may_fail) = skippable_after_failures(no)
      ([:branch(condition, first, second)], first_may_fail or second_may_fail)
    }
    :repeat(rounds, body) => {
      (round, may_fail) = skippable_after_failures(body)
      ([:repeat(rounds, round)], may_fail)
    }
    else => ([event], false)
  }
}

fn Walker.note_outside_call(edit self, name: Str) {
  is_dependable = name.cut('.').0 is "datetime" | "logging" | "math" | "random" | "time"
  if @is_guarded and @is_in_pass and not is_dependable { @events.push(:may_fail) }
}
