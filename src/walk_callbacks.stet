// The program's functions that outside code runs: threads, a framework's frames, and callbacks.
part of walk

data Handovers {
  all: List<Handover> = [],
  waits_at: Line? = none,  // a call such as `root.mainloop()`

  // These are about the code that's being walked.
  is_in_thread: Bool = false,
  start: Start = Start {},
}

// `pace` is none for a thread, which runs once and may have a main loop of its own.
data Handover { callee: Callee, call: Call, pace: Pace?, frame: Id, line: Line, start: Start }

// What's around the code that starts a thread or a timer.
data Start { loops: List<Rounds> = [], is_in_doubt: Bool = false }

fn Handover.goes_by_frames(self) -> Bool {
  @pace == :frames or @pace is some(:background(beat)) and beat.long_wait() is none
}

// The threads that an `if` has started, after so many, may never run.
fn Walker.doubt_threads(edit self, handovers: Int, loops: Int) {
  for edit each in @handovers.all[handovers..] { each.start.is_in_doubt = true }
  for edit each in @loops[loops..] {
    if edit each.pace is :background(beat) { beat.may_stop = true }
  }
}

// Deals with any of the program's functions among the arguments of an outside call.
fn Walker.hand_over(edit self, name: Str, call: Call) {
  outside = name.cut_last('.').1 else name
  if outside is "mainloop" | "run" | "run_forever" | "serve_forever" | "loop_forever" | "pause"
      | "exec" {
    if not @is_in_pass() and not name.starts_with("subprocess.") { @handovers.waits_at = @line }
  }

  for at, argument in call.arguments + call.keywords.values() {
    callees = @callees_in(argument).filter(each => each.may_be_hook())

    // A loop over several functions starts each of them once.
    start = copy @handovers.start
    if callees.size > 1 { @handovers.start.loops.clear() }
    for callee in callees {
      scheduler = schedulers.named(name)
      later = @passed_along(scheduler, call, at, callee)
      match scheduler.runs {
        :not_at_all => {}
        :thread => @run_later(callee, later, none)
        :repeatedly(delay) => @run_later(callee, later, timer_pace(delay, call))
        :once(delay) => @run_after_delay(callee, later, timer_pace(delay, call))
        :callback => @add_callback(callee, later, outside)
      }
    }

    @handovers.start = start
  }
}

// One of the program's functions, or a method that adds to one of its collections.
fn Callee.may_be_hook(self) -> Bool {
  self is :function(_, _)
    or self is :method(_, name) and name is "append" | "appendleft" | "add" | "put" | "put_nowait"
}

fn timer_pace(delay: Delay, call: Call) -> Pace {
  stated = seconds_in(call.arguments.get(delay.at), delay.per_second)
  named = ["interval", "timeout", "delay", "ms", "t"].filter_map(
    name => seconds_in(call.keywords.get(name), delay.per_second)
  )
  wait = stated else named.first()
  if wait is none and delay.is_optional { return :frames }
  :background(Beat { is_timer: true, stated, shortest: wait, longest_delay: wait else 0.0 })
}

fn seconds_in(delay: read Value?, per_second: F64) -> F64? {
  :number(number) = (try delay).scalar else return none
  if number > 0.0 { number / per_second } else { none }
}

// A timer that goes off once makes a loop only if its function sets it again.
fn Walker.run_after_delay(edit self, callee: Callee, later: Call, take pace: Pace) {
  calls = copy @calls
  for edit active in @calls { active.is_recursive = false }
  once = @arm(walker => _ = walker.run(callee, later))
  setter = @calls.find_where(active => active.is_recursive)
  @calls = calls
  if setter is some(at) {
    // Each round works its arguments out afresh, so only objects older than the first are the same.
    first_round = @calls[at].frame
    var call = copy later
    for edit each in call.arguments { each = older_than(first_round, each) }
    for _, edit each in call.keywords { each = older_than(first_round, each) }
    @register(callee, call, pace, sets_itself: true)
  } else {
    @emit_branch(:unknown, once.events, [])
    @so_far.held = @either_of(copy @so_far.held, once.held)
  }
}

fn older_than(first: Id, value: Value) -> Value {
  Value { refs: value.refs.filter(ref => ref.id < first) }
}

// `hook` is the name that it was registered by, such as `when_pressed`.
fn Walker.add_callback(edit self, callee: Callee, take call: Call, hook: Str) {
  if not callee.may_be_hook() { return }
  name = if callee is :function(function, _) {
    @definition(@code_of(@unwrapped(function))).name
  } else {
    ""
  }

  if callee is :method(_, _) and call.arguments.is_empty() { call.arguments.push(Value {}) }
  pace: Pace = match name {
    "draw" | "update" | "on_draw" | "on_update" if hook is "event" | "" => :frames
    _ if clues.suggests_visitor(:unbound("{hook} {name}")) => :callback(:visitor)
    else => :callback(:unknown)
  }

  @run_later(callee, call, pace)
}

// What's handed over during a pass is taken to run as part of that pass.
fn Walker.run_later(edit self, callee: Callee, call: Call, pace: Pace?) {
  if @is_in_pass() {
    @sometimes(walker => _ = walker.run(callee, call))
  } else {
    @register(callee, call, pace)
  }
}

// A timer that `sets_itself` is one loop, whichever of its lines sets it.
fn Walker.register(edit self, callee: Callee, call: Call, pace: Pace?, sets_itself: Bool = false) {
  known = @handovers.all.find_where(each => match (each.callee, callee) {
    (:function(a, a_receivers), :function(b, b_receivers)) => {
      @code_of(@unwrapped(a)) == @code_of(@unwrapped(b))
        and a_receivers.map(ref => ref.id) == b_receivers.map(ref => ref.id)
        and (each.pace == pace or sets_itself and are_alike(each.pace, pace))
        and match pace {
          none => each.call.without_paths() == call.without_paths()
          some(:callback(_)) =>
            Call { ..each.call.without_paths(), site: call.site } == call.without_paths()
          else => @made_in_setup(each.call) == @made_in_setup(call)
        }
    }
    else => false
  })

  at = known else return @handovers.all.push(Handover {
    callee,
    call,
    pace,
    frame: @frame,
    line: @line,
    start: @handovers.start,
  })

  if edit @handovers.all[at].pace is some(:background(beat)) and pace is some(:background(other)) {
    beat.shortest = [beat.shortest, other.shortest].filter_map(each => each).min()
    beat.longest_delay = max(beat.longest_delay, other.longest_delay)
  }
}

fn are_alike(a: Pace?, b: Pace?) -> Bool {
  (a, b) is (some(:background(first)), some(:background(second)))
    and first.long_wait() == second.long_wait()
}

// The program's own objects that a timer is given, apart from those that its rounds make.
fn Walker.made_in_setup(self, call: Call) -> List<Id> {
  refs = (call.arguments + call.keywords.values()).flat_map(each => @data_in(each))
  ids = refs.map(ref => @heap.original_of(ref.id)).filter(id => @heap.objects[id].is_from_setup)
  Set.of(ids).into_list()
}

// A framework such as arcade calls the `on_…` methods of a class that extends its own.
fn Walker.add_method_callbacks(edit self, instance: Ref, class: Id, site: Site) {
  ancestors = @lineage(class).map(id => Ref { id, is_old: false })
  if not ancestors.any(ancestor => @form(ancestor) is :outside(_, _)) { return }
  names = Set.of(ancestors.flat_map(ancestor => @heap.objects[ancestor.id].fields.keys()))
  for name in names.filter(each => each.starts_with("on_")) {
    for callee in @callees_in(@member(instance, name, site)) {
      @add_callback(callee, Call { site }, "")
    }
  }
}

// py5 and Pygame Zero find a sketch's functions by their names, and run the main loop themselves.
fn Walker.add_sketch_callbacks(edit self) {
  globals = @heap.objects[@frame].fields
  has_own_loop = @loop_search.has_likely()
  if has_own_loop or not @handovers.all.is_empty() and @handovers.waits_at is not none { return }
  if not globals.has("draw") and not globals.has("update") { return }
  for name, value in globals {
    for callee in @callees_in(value).filter(each => each is :function(_, _)) {
      @line = @heap.objects[value.refs[0].id].made_at
      if name == "setup" { _ = @run(callee, Call { site: 0 }) }
      is_hook =
        name is "draw" | "update" or ["on_", "mouse_", "key_"].any(start => name.starts_with(start))
      if is_hook { @add_callback(callee, Call { site: 0 }, "") }
    }
  }
}

// Each of these may hand over more.
fn Walker.run_handovers(edit self) {
  var next = 0
  while @handovers.all.get(next) is some(found) {
    handover = copy found
    next += 1
    @frame = handover.frame
    @line = handover.line
    @so_far.flow = Flow {}
    @handovers.start = handover.start
    if handover.pace is some(pace) {
      (callee, call) = (@kept_callee(handover.callee), @kept_call(handover.call))
      inner_loops = @inner_search.found.size
      pass = @walk_pass(walker => _ = walker.run(callee, call))
      if pace is not :callback(_) {
        for edit inner in @inner_search.found[inner_loops..] {
          inner.handed_over_at = handover.line
        }
      }

      var each = Loop { line: handover.line, pace, pass }
      if edit each.pace is :background(beat) { beat.started_by = handover.start.loops }
      @loops.push(each)
    } else {
      @handovers.is_in_thread = true
      _ = @run(handover.callee, handover.call)
      @handovers.is_in_thread = false
      @choose_main_loops()
    }
  }

  // A program that only reacts has its main loop inside whatever it waits in.
  if @handovers.waits_at is some(line)
      and not @loops.is_empty()
      and @loops.all(each => each.pace is :callback(_)) {
    @loops.push(Loop { line, pace: :main, pass: [] })
  }
}

// Outside code keeps the function, whatever it's bound to and its arguments, from one call to the
// next.
fn Walker.kept_callee(edit self, callee: Callee) -> Callee {
  match callee {
    :function(function, receivers) =>
      :function(Ref { ..function, is_old: true }, @kept_in(handed_over, receivers))
    :method(receiver, name) =>
      :method(Value { ..receiver, refs: @kept_in(handed_over, receiver.refs) }, name)
    else => callee
  }
}

fn Walker.kept_call(edit self, take call: Call) -> Call {
  for edit each in call.arguments { each.refs = @kept_in(handed_over, each.refs) }
  for _, edit each in call.keywords { each.refs = @kept_in(handed_over, each.refs) }
  Call { ..call, is_callback: true }
}

// All that it keeps in that way.
fn Walker.handed(self) -> List<Ref> {
  @handovers.all.filter(each => each.pace is not none).flat_map(each => {
    given = each.call.arguments + each.call.keywords.values()
    receivers_of([each.callee])
      + given.flat_map(value => value.refs)
      + if each.callee is :method(receiver, _) { receiver.refs } else { [] }
  })
}

fn Call.without_paths(self) -> Call {
  var call = copy self
  for edit each in call.arguments { each = each.without_paths() }
  for _, edit each in call.keywords { each = each.without_paths() }
  call
}

fn aged(refs: [Ref]) -> List<Ref> { refs.map(ref => Ref { ..ref, is_old: true }) }
