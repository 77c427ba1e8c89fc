// Which loops are main loops. A loop is first walked as an ordinary one, and if it then looks as
// though it runs until closing, the whole walk starts again with it as a main loop.
part of walk

fn Walker.note_pacing(edit self, name: Str, call: Call) {
  function = name.cut_last('.').1 else name
  is_frame = function is "tick" | "tick_busy_loop" | "flip" | "waitKey" | "imshow" | "swap_buffers"
    or name == "pygame.display.update"
  if is_frame { @loop_search.note_frame() }
  if is_frame or function is "sleep" | "wait" | "delay" {
    @loop_search.note_wait()
    @inner_search.habits.is_sure_to_wait = true
  }

  if name == "asyncio.sleep" { @loop_search.note_async_wait() }
  if function == "sleep" and call.arguments.first()?.scalar is some(:number(seconds)) {
    @so_far.events.push(:sleep(seconds))
  } else if (@handovers.is_in_thread or name == "asyncio.sleep")
      and longest_wait(name, function, call) is some(seconds) {
    @emit_branch(:unknown, [:sleep(seconds)], [])
  }
}

// Of a wait that may end sooner, or whose length isn't known. It may be infinite.
fn longest_wait(name: Str, function: Str, call: Call) -> F64? {
  given = if call.arguments.is_empty() {
    try call.keywords.get("timeout")
  } else {
    call.arguments[0]
  }

  limit = given.bounds.high
  if limit <= 0.0 { return none }
  match function {
    "wait" | "delay" if name.starts_with("pygame.") => limit / 1000.0
    "wait" | "sleep" => limit
    "tick" | "tick_busy_loop" if given.scalar is :number(rate) => 1.0 / rate
    else => none
  }
}

fn Walker.is_main_loop(self, site: Site) -> Bool {
  @choices.main_loops.has(FileSite { file: @line.file, site }) or @choices.named_loop == @line
}

fn Walker.evidence_for_while(self, test: Expression, is_endless: Bool, round: Signs) -> Evidence? {
  // A loop with no way out may still be ended by a failure that's caught, or be a generator's.
  never_ends = is_endless and (round.waits or not @is_guarded())
  if @is_in_pass() {
    // The main loop may only be there to start the real one again.
    is_rerun = @calls.size > @pass.calls_before
      and (round.waits and clues.suggests_running(test) or @is_guarded() and round.draws)
    return if @around.building.is_empty() and (never_ends or is_rerun) { :certain } else { none }
  }

  if never_ends or round.waits and (test is :number(_) or clues.suggests_running(test)) {
    return :certain
  }

  if round.waits and test is not :comparison(_, _, _) { :likely } else { :possible }
}

fn Walker.evidence_for_for(self, source: Expression, rounds: Rounds, round: Signs) -> Evidence? {
  if @is_in_pass() { return none }
  if clues.suggests_endless(source) { return :certain }
  if not round.waits { return none }
  is_from_outside = rounds is :each_of(refs, _) and refs.any(ref => @form(ref) is :outside(_, _))
  if is_from_outside { :likely } else { :possible }
}

fn Walker.propose(edit self, site: Site, evidence: Evidence?, before: Mark) {
  found = evidence else return
  if @loop_search.make_way_for(found, before) { @add_candidate(site, found) }
}

fn Walker.add_candidate(edit self, site: Site, evidence: Evidence) {
  at = FileSite { file: @line.file, site }
  if evidence == :certain { @note_endless(at) }
  @loop_search.add(Candidate { at, evidence, has_yield: @has_yield(site) })
}

fn Walker.choose_main_loops(edit self) {
  @loop_search.choose(has_frames: @handovers.all.any(handover => handover.goes_by_frames()))
}

fn Walker.main_loop(edit self, site: Site, walk: fn(edit Walker)) {
  line = @line
  generator = if @has_yield(site) { @around.building.last()?.id } else { none }
  @add_candidate(site, :certain)
  loops_before = @loops.size
  before = @loop_search.mark()
  inner_loops = @inner_search.found.size
  var pass = @walk_pass(walk)

  // A loop around another main loop goes round only when that one ends.
  var pass_with_exits: List<Event>? = none
  if @loops.size > loops_before {
    pass = [:branch(:unknown, pass, [])]
  } else if @is_in_pass() and generator is none {
    pass_with_exits = @walk_pass(walk, survives_exits: true)
  }

  for edit inner in @inner_search.found[inner_loops..] {
    inner.outers.push(FileSite { file: line.file, site })
  }

  signs = @loop_search.signs_since(before)
  is_beside_others = @handovers.is_in_thread or signs.waits_for_tasks
  pace: Pace = if is_beside_others {
    may_stop = @handovers.start.is_in_doubt or signs.has_way_out
    :background(Beat { ..paces.of_thread(pass), may_stop, started_by: @handovers.start.loops })
  } else {
    :main
  }

  @loops.push(Loop { line, pace, pass, generator, pass_with_exits })
}

fn Walker.walk_pass(edit self, walk: fn(edit Walker), survives_exits: Bool = false) -> List<Event> {
  guards: List<Guard> = if survives_exits { @pass.guards } else { [] }
  pass = Pass { is_under_way: true, survives_exits, calls_before: @calls.size, guards }
  outer_pass = replace(edit @pass, pass)
  assigned = replace(edit @so_far.assigned, Set())
  @around.loops += 1
  @release((_, _) => true)
  var round = @moving(between_passes, outer => outer.arm(walker => {
    walker.pass.stretch = walker.stretches.current
    walker.slots.begin_pass()
    walk(edit walker)
    if walker.so_far.flow.can_proceed() {
      walker.note_exit(:next_round)
      walker.carry_paths()
    }
  }))

  @so_far.held = @pass.held_at_exits.swap_remove(:next_round) else Map()
  @release((_, _) => true)
  @around.loops -= 1
  @so_far.assigned = assigned
  @pass = outer_pass
  if survives_exits { _ = skip_after_failures(edit round.events, _ => []) }
  round.events
}
