// Which loops are main loops. A loop is first walked as an ordinary one, and if it then looks as
// though it runs until closing, the whole walk starts again with it as a main loop.
part of walk

type Evidence =
  | possible  // It's of unknown length, but may just be loading or tidying up.
  | likely    // It also waits in each round, and isn't counting toward an end.
  | certain

data Candidate { at: FileSite, evidence: Evidence, has_yield: Bool }

// A generator's loop goes round only when something else asks it to, so it rules out no other.
fn Candidate.rules_out_others(self, least: Evidence) -> Bool {
  Int(@evidence) >= Int(least) and not @has_yield
}

// How much had been seen when a loop began.
data Tally { pauses: Int, frames_drawn: Int, candidates: Int }

fn Walker.tally(self) -> Tally {
  Tally { pauses: @pauses, frames_drawn: @frames_drawn, candidates: @candidates.size }
}

fn Walker.note_pacing(edit self, name: Str, call: Call) {
  function = name.cut_last('.').1 else name
  is_frame = function is "tick" | "tick_busy_loop" | "flip" | "waitKey" | "imshow" | "swap_buffers"
    or name == "pygame.display.update"
  if is_frame { @frames_drawn += 1 }
  if is_frame or function is "sleep" | "wait" | "delay" {
    @pauses += 1
    @habits.pauses += 1
  }

  if name == "asyncio.sleep" { @async_pauses += 1 }
  if function == "sleep" and call.arguments.first()?.scalar is some(:number(seconds)) {
    @events.push(:sleep(seconds))
  } else if (@is_in_thread or name == "asyncio.sleep")
      and longest_wait(name, function, call) is some(seconds) {
    @emit_branch(:unknown, [:sleep(seconds)], [])
  }
}

// Of a wait that may end sooner, or whose length isn't known. It may be infinite.
fn longest_wait(name: Str, function: Str, call: Call) -> F64? {
  given = if call.arguments.is_empty() {
    try call.keywords.get("timeout")
  } else {
    call.arguments[0]
  }

  limit = given.bounds.high
  if limit <= 0.0 { return none }
  match function {
    "wait" | "delay" if name.starts_with("pygame.") => limit / 1000.0
    "wait" | "sleep" => limit
    "tick" | "tick_busy_loop" if given.scalar is :number(rate) => 1.0 / rate
    else => none
  }
}

fn Walker.is_main_loop(self, site: Site) -> Bool {
  @choices.main_loops.has(FileSite { file: @line.file, site }) or @choices.named_loop == @line
}

fn Walker.evidence_for_while(self, test: Expression, is_endless: Bool, before: Tally) -> Evidence? {
  is_paced = @pauses > before.pauses

  // A loop with no way out may still be ended by a failure that's caught, or be a generator's.
  never_ends = is_endless and (is_paced or not @is_guarded())
  if @is_in_pass {
    // The main loop may only be there to start the real one again.
    is_rerun = @calls.size > @calls_before_pass
      and (is_paced and clues.suggests_running(test)
        or @is_guarded() and @frames_drawn > before.frames_drawn)
    return if @building.is_empty() and (never_ends or is_rerun) { :certain } else { none }
  }

  if never_ends or is_paced and (test is :number(_) or clues.suggests_running(test)) {
    return :certain
  }

  if is_paced and test is not :comparison(_, _, _) { :likely } else { :possible }
}

fn Walker.evidence_for_for(self, source: Expression, rounds: Rounds, before: Tally) -> Evidence? {
  if @is_in_pass { return none }
  if clues.suggests_endless(source) { return :certain }
  if @pauses == before.pauses { return none }
  is_from_outside = rounds is :each_of(refs, _) and refs.any(ref => @form(ref) is :outside(_, _))
  if is_from_outside { :likely } else { :possible }
}

// A loop that's taken as a main loop makes those inside it ordinary, until they're seen again.
fn Walker.propose(edit self, site: Site, evidence: Evidence?, before: Tally) {
  found = evidence else return
  has_better_inside = @candidates[before.candidates..].any(inner => inner.rules_out_others(:likely))
  if found == :possible and has_better_inside { return }
  @candidates.truncate(before.candidates)
  @add_candidate(site, found)
}

fn Walker.add_candidate(edit self, site: Site, evidence: Evidence) {
  at = FileSite { file: @line.file, site }
  if evidence == :certain { @note_endless(at) }
  @candidates.push(Candidate { at, evidence, has_yield: @has_yield(site) })
}

// If none is certain, the last loop is taken too, since a program ends up in its main loop.
fn Walker.choose_main_loops(edit self) {
  candidates = replace(edit @candidates, [])
  has_certain = candidates.any(candidate => candidate.rules_out_others(:certain))
    or @handovers.any(handover => handover.goes_by_frames())
  for at, candidate in candidates {
    if candidate.evidence != :possible or not has_certain and at == candidates.size - 1 {
      @chosen_loops.add(candidate.at)
    }
  }
}

fn Walker.main_loop(edit self, site: Site, walk: fn(edit Walker)) {
  line = @line
  generator = if @has_yield(site) { @building.last()?.id } else { none }
  @add_candidate(site, :certain)
  loops_before = @loops.size
  async_pauses = @async_pauses
  ways_out = @ways_out
  inner_loops = @inner_loops.size
  var pass = @walk_pass(walk)

  // A loop around another main loop goes round only when that one ends.
  var pass_with_exits: List<Event>? = none
  if @loops.size > loops_before {
    pass = [:branch(:unknown, pass, [])]
  } else if @is_in_pass and generator is none {
    pass_with_exits = @walk_pass(walk, survives_exits: true)
  }

  for edit inner in @inner_loops[inner_loops..] {
    inner.outers.push(FileSite { file: line.file, site })
  }

  is_beside_others = @is_in_thread or @async_pauses > async_pauses
  pace: Pace = if is_beside_others {
    may_stop = @start.is_in_doubt or @ways_out > ways_out
    :background(Beat { ..paces.of_thread(pass), may_stop, started_by: @start.loops })
  } else {
    :main
  }

  @loops.push(Loop { line, pace, pass, generator, pass_with_exits })
}

fn Walker.walk_pass(edit self, walk: fn(edit Walker), survives_exits: Bool = false) -> List<Event> {
  was_in_pass = replace(edit @is_in_pass, true)
  survived_exits = replace(edit @survives_exits, survives_exits)
  guards = @guards
  if not survives_exits { @guards.clear() }
  loop_depth = replace(edit @loop_depth, 0)
  was_for_visitor = replace(edit @is_for_visitor, false)
  assigned = replace(edit @assigned, Set())
  iterating = replace(edit @iterating, [])
  calls_before_pass = @calls_before_pass
  @calls_before_pass = @calls.size
  @loops_around += 1
  @release((_, _) => true)
  held_at_exits = replace(edit @held_at_exits, Map())
  whole_pass = @whole_pass
  var pass = @moving(between_passes, outer => outer.arm(walker => {
    walker.whole_pass = walker.stretch
    walker.pass_began = walker.moment
    walker.first_reads.clear()
    walk(edit walker)
    if walker.flow.can_proceed() {
      walker.note_exit(:next_round)
      walker.carry_paths()
    }
  }))

  @held = replace(edit @held_at_exits, held_at_exits).swap_remove(:next_round) else Map()
  @release((_, _) => true)
  @loops_around -= 1
  @is_in_pass = was_in_pass
  @survives_exits = survived_exits
  @guards = guards
  @whole_pass = whole_pass
  @loop_depth = loop_depth
  @is_for_visitor = was_for_visitor
  @assigned = assigned
  @iterating = iterating
  @calls_before_pass = calls_before_pass
  if survives_exits { _ = skip_after_failures(edit pass.events, _ => []) }
  pass.events
}
