// Generators. A generator's body is walked where it's called, and what it yields is kept as a list.
// But it only runs as far as it's read, so it may stop at any `yield` unless it's sure to finish.
part of walk

// To the code after it, a `yield` that never comes back is like a failure that no handler catches.
const abandonment = Failure { depth: -1, unless: none }

fn Walker.generate(edit self, site: Site, body: [Statement]) -> Value {
  made = @make_collection(site, :list)
  @stretches.note_generator(made.id)
  if not @may_be_abandoned(made) { return @build_into(made, body) }

  var walked = @arm(walker => _ = walker.build_into(made, body))
  failures = skip_after_failures(edit walked.events, _ => [])
  if @heap.objects[made.id].reading is :started {
    @so_far.events += replace(edit walked.events, [])
  }

  @fork(:unknown, walked, @arm(_ => {}))
  @pass_on(failures.filter(failure => failure != abandonment))
  Value { refs: [made] }
}

// `map` and a generator expression run only as far as they're read, too.
fn Walker.make_lazily(edit self, site: Site, fill: fn(edit Walker, Ref)) -> Value {
  made = @make_collection(site, :list)
  @stretches.note_generator(made.id)
  start = @so_far.events.size
  fill(edit self, made)
  if @may_be_abandoned(made)
      and (@is_close or changes_old(@so_far.events[start..], [:remove, :reset])) {
    @emit_branch(:unknown, @so_far.events.split_off(start), [])
  }

  Value { refs: [made] }
}

fn Walker.may_be_abandoned(self, ref: Ref) -> Bool {
  object = @heap.objects[ref.id]
  @stretches.is_generator(ref.id) and not object.is_from_setup and object.reading is not :finished
}

// Returns what the generator is sent.
fn Walker.yield_item(edit self, item: Value) -> Value {
  generator = copy @around.building.last() else return Value {}
  @add_item([generator], item)
  if @pass.guards.any(guard => guard.junction.frame == @frame and guard.can_recover()) {
    @store(generator.id, catches_field, fixed)
  }

  if @may_be_abandoned(generator) {
    @release((_, _) => true)
    @so_far.events.push(:may_fail(abandonment))
  }

  Value {}
}

// Notes how far a value is read, if it's a generator and nothing can skip the code that reads it.
fn Walker.note_reading(edit self, sequence: Value, reading: Reading) {
  for ref in @original_of(sequence) {
    if @stretches.has_just_made_generator(ref.id) { @heap.note_reading(ref.id, reading) }
  }
}

fn reading_by(round: Arm) -> Reading {
  is_cut_short = round.flow.exits.any(exit => exit != :next_round)
    or events.has(round.events, event => event is :may_fail(_))
  if is_cut_short { :started } else { :finished }
}

// A loop with a `yield`, in a generator that's made before the main loop. It goes round again
// whenever a pass asks that generator for an item.
data Paused {
  generator: Id,
  call: Activation,
  at: FileSite,
  line: Line,
  head: Head,
  body: List<Statement>,
  is_endless: Bool = false,  // It's as sure to go on as a main loop is.
}

type Head = test(Expression) | each(site: Site, target: Expression, sequence: Value)

fn Walker.has_yield(self, site: Site) -> Bool {
  @sources[@line.file].tree.loops_with_yield.has(site)
}

// Remembers the loop that's about to be walked, if it's one of those.
fn Walker.note_paused(edit self, site: Site, head: Head, body: [Statement]) {
  generator = @around.building.last() else return
  if @is_in_pass() or @pass.loop_depth > 0 or not @has_yield(site) { return }
  call = @calls.last() else panic("Python allows `yield` only in a function")
  at = FileSite { file: @line.file, site }
  @paused.push(Paused { generator: generator.id, call, at, line: @line, head, body })
}

fn Walker.note_endless(edit self, at: FileSite) {
  if edit @paused.last_where(each => each.at == at) is some(paused) { paused.is_endless = true }
}

fn Walker.paused_in(self, sequence: Value) -> List<Paused> {
  @paused.filter(each => sequence.refs.any(ref => ref.id == each.generator))
}

// Runs what it takes to get another item from a value.
fn Walker.resume(edit self, sequence: Value) {
  if not @is_in_pass() { return }
  found = @paused_in(sequence)
  for paused in found {
    if @calls.any(call => call.frame == paused.call.frame) { continue }

    // If it was taken for a main loop, it would be counted twice.
    for edit each in @loops {
      if each.generator == paused.generator { each.pass.clear() }
    }

    @heap.mark_resized(Ref { id: paused.generator, is_old: true })
    is_only_one = found.size == 1 and sequence.refs.size == 1
    activation = Activation { ..paused.call, assigned_at_return: none, is_resumed: true }
    _ = @run_as(activation, paused.line, walker => walker.go_round(paused, is_only_one))
  }
}

fn Walker.go_round(edit self, paused: Paused, is_only_one: Bool) {
  @around.building.push(Ref { id: paused.generator, is_old: false })
  round = @round([], none, false, walker => match paused.head {
    :test(condition) => {
      _ = walker.condition(condition)
      walker.block(paused.body)
    }
    :each(site, target, sequence) => {
      item = walker.next_item(site, Value { ..sequence, refs: aged(sequence.refs) })
      walker.visit_item(site, target, item, paused.body)
    }
  })

  _ = @around.building.pop()

  // A round that may yield nothing is followed by another, and one that yields twice is spread out.
  sure_yields = round.events.count(event => yields(event, paused))
  all_yields = round.events.count(event => event.is_or_has(inner => yields(inner, paused)))
  is_steady = is_only_one and paused.is_endless and round.flow.exits.is_empty()
  rounds: Rounds = :counted(match (sure_yields, all_yields) {
    (0, _) => :unknown
    (1, 1) if is_steady => :exactly(1)
    else => :at_most(1)
  })

  @finish_loop(rounds, round)
}

fn yields(event: Event, paused: Paused) -> Bool {
  event is :change(_, targets, _, _) and targets.any(target => target.id == paused.generator)
}
