// `try` statements. One that catches a failure keeps the program running, with the rest of its
// body skipped.
part of walk

fn Walker.attempt(edit self, body: [Statement], handlers: [List<Statement>], cleanup: [Statement]) {
  recoveries = handlers
    .map(handler => @arm(walker => walker.block(handler)))
    .filter(recovery => not recovery.flow.ends_program())
  if recoveries.is_empty() { @block(body) } else { @guarded_block(body, recoveries) }
  @block(cleanup)
}

fn Walker.guarded_block(edit self, body: [Statement], recoveries: [Arm]) {
  was_guarded = replace(edit @is_guarded, true)
  var tried = @arm(walker => walker.block(body))
  @is_guarded = was_guarded
  _ = skip_after_failures(edit tried.events)
  @events += replace(edit tried.events, [])

  exits = tried.flow.exits.filter(exit => exit != :raise)
  proceeds = if exits.is_empty() and tried.flow.can_proceed() {
    :always
  } else {
    tried.flow.proceeds
  }

  var outcome = Arm { events: [], assigned: tried.assigned, flow: Flow { proceeds, exits } }
  for recovery in recoveries {
    outcome = @arm(walker => walker.fork(:unknown, recovery, outcome))
  }

  @adopt(outcome)
}

// Puts what follows each call that may fail under a condition. Returns whether there was one.
fn skip_after_failures(edit block: List<Event>) -> Bool {
  var has_failure = false
  for at in reverse 0..block.size {
    may_fail = match edit block[at] {
      :may_fail => true
      :branch(_, yes, no) => [skip_after_failures(edit yes), skip_after_failures(edit no)].has(true)
      :repeat(_, body) => skip_after_failures(edit body)
      else => false
    }

    if not may_fail { continue }
    has_failure = true
    if block[at + 1..] is not [] | [:branch(:unknown, _, [])] {
      rest = block.split_off(at + 1)
      block.push(:branch(:unknown, rest, []))
    }

    if block[at] is :may_fail { _ = block.remove(at) }
  }

  has_failure
}

fn Walker.note_outside_call(edit self, name: Str) {
  is_dependable = name.cut('.').0 is "datetime" | "logging" | "math" | "random" | "time"
  if @is_guarded and @is_in_pass and not is_dependable { @events.push(:may_fail) }
}
