// Generators. A generator's body is walked where it's called, and what it yields is kept as a list.
// But it only runs as far as it's read, so it may stop at any `yield` unless it's sure to finish.
part of walk

// To the code after it, a `yield` that never comes back is like a failure that no handler catches.
const abandonment = Failure { depth: -1, unless: none }

fn Walker.generate(edit self, site: Site, body: [Statement]) -> Value {
  made = @make_collection(site, :list)
  @generators[made.id] = @stretch
  if not @may_be_abandoned(made) { return @build_into(made, body) }

  var walked = @arm(walker => _ = walker.build_into(made, body))
  failures = skip_after_failures(edit walked.events, _ => [])
  if @heap.objects[made.id].reading is :started { @events += replace(edit walked.events, []) }
  @fork(:unknown, walked, @arm(_ => {}))
  @pass_on(failures.filter(failure => failure != abandonment))
  Value { refs: [made] }
}

fn Walker.may_be_abandoned(self, ref: Ref) -> Bool {
  object = @heap.objects[ref.id]
  @generators.has(ref.id) and not object.is_from_setup and object.reading is not :finished
}

// Returns what the generator is sent.
fn Walker.yield_item(edit self, item: Value) -> Value {
  generator = copy @building.last() else return Value {}
  @add_item([generator], item)
  if @may_be_abandoned(generator) {
    @release((_, _) => true)
    @events.push(:may_fail(abandonment))
  }

  Value {}
}

// Notes how far a value is read, if it's a generator and nothing can skip the code that reads it.
fn Walker.note_reading(edit self, sequence: Value, reading: Reading) {
  for ref in @original_of(sequence) {
    if @generators.get(ref.id) == @stretch { @heap.note_reading(ref.id, reading) }
  }
}

fn reading_by(round: Arm) -> Reading {
  is_cut_short = round.flow.exits.any(exit => exit != :next_round) or may_fail(round.events)
  if is_cut_short { :started } else { :finished }
}

fn may_fail(block: [Event]) -> Bool {
  block.any(event => match event {
    :may_fail(_) => true
    :branch(_, yes, no) => may_fail(yes) or may_fail(no)
    :repeat(_, body) => may_fail(body)
    else => false
  })
}
