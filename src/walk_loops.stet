// Loops, and how many times they go round.
part of walk

fn Walker.loop_while(edit self, site: Site, condition: Expression, body: [Statement]) {
  @note_paused(site, :test(condition), body)
  if @is_main_loop(site) {
    return @main_loop(site, walker => {
      _ = walker.condition(condition)
      walker.block(body)
    })
  }

  before = @loop_search.mark()
  test = @condition(condition)
  if test == never_holds { return }
  var each_test = copy test
  inner = InnerLoop {
    at: FileSite { file: @line.file, site },
    line: @line,
    rounds: :while_holds(test),
    is_endless: test == :always,
  }

  round = @inner_round(inner, body, [], outer => outer.round([], condition, false, walker => {
    if clues.suggests_draining(condition) { walker.inner_search.habits.takes.push([]) }

    // What it compares in the first round may have changed by the next.
    if walker.is_close { each_test = walker.condition(condition) }
    walker.learn_from(test)
    draining = walker.around.draining
    if test.plain() is :is_large(refs) { walker.around.draining = refs }
    walker.block(body)
    walker.around.draining = draining
  }))

  is_endless = test == :always and round.flow.exits.all(exit => exit is :next_round | :raise)
  evidence = @evidence_for_while(condition, is_endless, @loop_search.signs_since(before))
  @propose(site, evidence, before)
  compared = test.comparisons().flat_map(each => [each.left, each.right])
  @finish_loop(:while_holds(each_test), round, @measure(paths.unknown, compared))
}

fn Walker.loop_over(
  edit self,
  site: Site,
  target: Expression,
  source: Expression,
  body: [Statement],
) {
  before_source = @loop_search.mark()
  line = @line
  sequence = @iterate(site, @evaluate(source))
  feeders = @paused_in(sequence)
  if not feeders.is_empty() or clues.suggests_endless(source) or not @is_limited(sequence) {
    @note_paused(site, :each(site, target, sequence), body)
  }

  if @is_main_loop(site) {
    return @main_loop(site, walker => {
      item = walker.numbered(source, sequence, walker.next_item(site, sequence))
      walker.visit_item(site, target, item, body)
    })
  }

  is_endless_generator = @loop_search.has_certain_since(before_source)
  is_for_visitors = @is_in_pass()
    and clues.suggests_arrivals(target, source)
    and sequence.scalar is not :range(_)
    and sequence.length is none
    and not @is_kept_collection(@original_of(sequence))
  rounds: Rounds = if is_for_visitors { :counted(:per_visitor) } else { @rounds_over(sequence) }

  before = @loop_search.mark()
  generators =
    @inner_search.found.filter(each => sequence.refs.any(ref => ref.id == each.generator))
  inner = InnerLoop {
    at: FileSite { file: line.file, site },
    line,
    rounds,
    is_endless: clues.suggests_endless(source)
      or feeders.any(each => each.is_endless)
      or generators.any(each => each.is_endless),
  }

  var position = paths.unknown
  @handovers.start.loops.push(rounds)
  round = @inner_round(inner, body, generators, outer => {
    walked =
      outer.round_with_item(sequence, (walker, item) => walker.visit_item(site, target, item, body))
    position = walked.1
    walked.0
  })

  _ = @handovers.start.loops.pop()
  @note_reading(sequence, reading_by(round))
  never_ends = feeders.any(feeder => feeder.is_endless)
    and not @is_in_pass()
    and reading_by(round) is :finished
  evidence = if is_endless_generator or never_ends {
    some(Evidence.certain)
  } else {
    @evidence_for_for(source, rounds, @loop_search.signs_since(before))
  }

  @propose(site, evidence, before)
  @finish_loop(rounds, round, @measure(position, length_of(sequence)))
}

// Programs use the same few names for their loops' variables, so each loop gets a copy of its own.
fn Walker.visit_item(edit self, site: Site, target: Expression, item: Value, body: [Statement]) {
  aliases = @assumed.aliases
  parts: List<Expression> = if target is :tuple(_, each) { each } else { [target] }
  for each in parts {
    if each is :variable(scope, name) { _ = @add_alias(scope, name, "{site}") }
  }

  @assign(target, item)
  @block(body)
  @assumed.aliases = aliases
}

// A hidden field of what `zip` or `enumerate` returns, which holds one of its sources.
fn column(at: Int) -> Text { "#column {at}" }

fn Walker.note_columns(edit self, rows: Value, sources: [Value]) {
  if @is_in_pass() { return }
  for at, source in sources { @store(rows.refs[0].id, column(at), source) }
}

// What a pass gets from a sequence that lasts all season. Though that was made before the main
// loop, its items weren't.
fn Walker.next_item(edit self, site: Site, sequence: Value, depth: Int = 0) -> Value {
  if sequence.scalar is :range(_) {
    return Value { scalar: :drifting, bounds: bounds.whole(0.0) }
  }

  [rows] = sequence.refs else return @items_of(sequence)
  if not @has_field(rows, column(0)) or depth == max_outside_depth { return @items_of(sequence) }
  made = @make(site, :tuple, detail: "row of {rows.id}")
  var length = 0
  while @has_field(rows, column(length)) {
    source = @heap.get(Place { owner: rows.id, field: column(length) })
    @store(made.id, "[{length}]", @next_item(site, source, depth + 1))
    length += 1
  }

  Value { refs: [made], length }
}

fn Walker.rounds_over(self, sequence: Value) -> Rounds {
  match sequence.scalar {
    :range(length) => rounds_up_to(length)
    _ if sequence.length is some(length) => :counted(:exactly(length))
    else => :each_of(@original_of(sequence), @containers(sequence))
  }
}

fn rounds_up_to(length: Scalar) -> Rounds {
  match length.as_number() {
    :number(n) => :counted(:exactly(n.ceil().to_int_clamped(0, Int.max_value())))
    :below(n) => :counted(:at_most((n - 1.0).ceil().to_int_clamped(0, Int.max_value())))
    :size_of(refs, _) => :each_of(refs, refs)
    :room_in(refs) => :while_holds(:negated(:is_large(refs)))
    else => :counted(:unknown)
  }
}

fn Walker.round_of(edit self, sequence: Value, walk: fn(edit Walker)) -> Arm {
  outer = @around.unloading.size
  @around.unloading += @containers(sequence)
  round = @round(@original_of(sequence), none, @is_limited(sequence), walk)
  @around.unloading.truncate(outer)
  round
}

// The same for a round that's given its item. Returns the round's path too.
fn Walker.round_with_item(edit self, sequence: Value, walk: fn(edit Walker, Value)) -> (Arm, Path) {
  source = @sequence_path(sequence)
  position = @paths.new_round(source)
  path = @paths.item_in(source, position)
  if @is_close { @paths.orders[position] = @order_of(sequence) }
  (
    @round_of(sequence, walker => walk(edit walker, Value { ..walker.items_of(sequence), path })),
    position,
  )
}

fn Walker.round(
  edit self,
  sources: [Ref],
  test: read Expression?,
  is_limited: Bool,
  walk: fn(edit Walker),
) -> Arm {
  @pass.loop_depth += 1
  @around.loops += 1
  @pass.iterating.extend(sources)
  round = if @is_in_pass() {
    @moving(
      @junction("depth {@around.loops}"),
      walker => walker.count_round(test, is_limited, walk),
    )
  } else if @is_close {
    @moving(@junction("depth {@around.loops}"), walker => walker.arm(walk))
  } else {
    @arm(walk)
  }

  @pass.iterating.truncate(@pass.iterating.size - sources.size)
  @around.loops -= 1
  @pass.loop_depth -= 1
  round
}

fn Walker.finish_loop(edit self, rounds: Rounds, take round: Arm, position: Path = paths.unknown) {
  if @is_close and round.flow.exits.has(:raise) {
    round.events.insert(0, :branch(:unknown, [:leave_loop], []))
  }

  if round.events.any(event => event is not :leave_loop) {
    @so_far.events.push(:repeat(rounds, round.events, position))
  }

  for exit in round.flow.exits {
    if exit is not :next_round | :end_loop { @may_leave(exit) }
  }
}
