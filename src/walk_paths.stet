// Gives each value its path, and follows what's put in each variable, field and item.
part of walk

// A pass may begin with what any other left.
const between_passes = Junction { frame: 0, line: Line { file: 0, number: 0 }, purpose: "passes" }

fn Walker.path_of(edit self, value: Value) -> Path {
  match (value.scalar, value.refs) {
    (:number(number), _) => @paths.of(:number(number.bits()))
    (:text(text), _) => @paths.of(:text(text))
    (_, [only]) if value.path == paths.unknown and @is_unique(only) => @paths.of(:object(only.id))
    else => value.path
  }
}

fn Walker.is_unique(self, ref: Ref) -> Bool {
  @heap.is_alone(ref.id)
    and @form(ref) is :frame(_, _) | :class(_, _) | :instance(_) | :namespace | :collection(_)
}

// The path of what depends only on these.
fn Walker.worked_out(edit self, operator: Str, inputs: [Value]) -> Path {
  parts = inputs.map(input => @path_of(input))
  if parts.has(paths.unknown) { paths.unknown } else { @paths.of(:worked_out(operator, parts)) }
}

fn Walker.path_of_call(edit self, name: Str, call: Call) -> Path {
  if @is_close and @close_path_of_call(name, call) is some(path) { return path }
  is_pure = name is "len" | "range"
    or name is "int" | "round" | "abs" | "min" | "max" | "str" | "math.floor" | "math.ceil"
      and not call.arguments.any(each => @acts_as_collection(each))
  if is_pure and call.keywords.is_empty() {
    @worked_out(name, call.arguments)
  } else {
    paths.unknown
  }
}

// A closure's variables go with the closure, if there are several like it.
fn Walker.path_of_frame(edit self, frame: Id) -> Path {
  is_shared = @heap.objects[frame].is_one_of_many and not @calls.any(call => call.frame == frame)
  if is_shared and @calls.last() is some(call) { return call.function.path }
  @paths.of(:object(frame))
}

// `key` is none for a field.
fn Walker.slot(edit self, owners: [Ref], field: Str, key: Path? = none) -> Slot {
  places = owners.map(owner => Place { owner: owner.id, field })
  owner = @paths.or_fresh(values.path_to(owners))
  position = key
    else return Slot { places, path: @paths.of(:field(owner, field, @slots.last_move(places))) }

  if not @paths.sequences.has(owner) {
    @paths.sequences[owner] = Sequence { refs: copy owners, length: none }
  }

  Slot { places, path: @paths.item(owner, @paths.or_fresh(position), @slots.last_move(places)) }
}

// Gives a value that was read from a slot its path, and the paths that the heap left out of it.
fn Walker.read_slot(edit self, slot: Slot, take value: Value) -> Value {
  is_in_one_object = @paths.owner(slot.path) is some(owner) and @paths.way(owner) is :object(_)
  value.path = match value.refs {
    [only] if is_in_one_object and @is_unique(only) => @paths.of(:object(only.id))
    else => slot.path
  }

  if @is_in_pass() { @slots.note_read_in_pass(slot) }
  if @given_to(slot) is some(given) {
    if given.path != paths.unknown { value.path = given.path }
    value.grain = given.grain

    // After `a += 1; a %= 9`, the heap has seen `a` drift.
    is_remainder = @paths.way(given.path) is :worked_out("%", _) and given.scalar.is_fixed()
    if is_remainder and value.scalar is :drifting { value.scalar = fixed.scalar }
    is_size = value.scalar is :size_of(_, _) and given.scalar is :size_of(_, _)
    if is_size or value.scalar == given.scalar.without_paths() { value.scalar = given.scalar }
  }

  value
}

fn Walker.given_to(self, slot: Slot) -> Value? {
  given = try @slots.given_to(slot)
  if @stretches.is_open(given.stretch) { given.value } else { none }
}

// A new collection or object that's put in an old one's field or item carries on in its place, as
// in `rows[0] = rows[0][-9:]`.
fn Walker.write_slot(edit self, slot: Slot, value: Value) {
  [first, ..] = slot.places else return
  @note_renewal(slot.path, value)
  carries_on = @heap.objects[first.owner].form is not :frame(_, _)
    and not value.refs.is_empty()
    and (value.path == slot.path
      or value.refs.all(ref => not ref.is_old and @form(ref) is :collection(_) | :instance(_)))
  if carries_on { return @slots.forget_given(first) }

  @move(slot.places)
  given = Given {
    slot: @paths.since(slot.path, @slots.moment),
    value: Value {
      scalar: value.scalar,
      grain: if @is_in_pass() { value.grain } else { value.grain.settled() },
      path: @path_of(value),
    },
    stretch: @stretches.current,
  }

  @slots.give(first, given)
}

// From now on, these places may hold other values.
fn Walker.move(edit self, places: [Place]) {
  @slots.move(places, are_listed: @is_in_pass() or @is_close)
}

// The items of a list change their positions.
fn Walker.move_items(edit self, targets: [Ref]) {
  lists = targets.filter(target => target.is_old and not @is_mapping(target))
  @move(lists.map(list => Place { owner: list.id, field: items }))
}

// Walks a round of a loop. What it assigns may differ before the loop, in each round and after it.
fn Walker.moving(edit self, junction: Junction, walk: fn(edit Walker) -> Arm) -> Arm {
  start = @slots.moves_listed()
  @move(@heap.moved_at(junction))
  round = walk(edit self)
  moved = @slots.moved_since(start).filter(place => not @has_returned(place.owner))
  @heap.note_moved(junction, moved)
  @move(moved.into_list())
  round
}

fn Walker.has_returned(self, id: Id) -> Bool {
  @heap.objects[id].form is :frame(_, _)
    and not @heap.objects[id].is_from_setup
    and not @calls.any(call => call.frame == id)
}

// Notes what the pass leaves in each slot that it began by reading.
fn Walker.carry_paths(edit self) {
  for first, places in copy @slots.first_reads {
    last = @read_slot(
      Slot { places, path: @paths.since(first, @slots.last_move(places)) },
      Value {},
    ).path
    if last != first { @paths.carried[last] = first }
  }
}

fn Walker.read_field(edit self, owner: Value, name: Str, take value: Value) -> Value {
  // A property has its own path, and a method goes by that of the object that it's bound to.
  if value.path != paths.unknown { return value }
  if not value.refs.is_empty() and value.refs.all(ref => @is_method_of(owner, ref)) {
    return Value { ..value, path: owner.path }
  }

  // A device's reading may change at any time.
  is_device = @is_package(owner) or owner.refs.any(ref => {
    @heap.objects[ref.id].is_from_setup
      and @form(ref) is :outside(made, _)
      and not made.contains(items)
  })

  if is_device and not value.scalar.is_fixed() and not @acts_as_collection(value) { return value }
  @read_slot(@slot(owner.reached(), name), value)
}

fn Walker.is_method_of(self, owner: Value, method: Ref) -> Bool {
  :bound(_, receiver) | :method(receiver, _) = @form(method) else return false
  owner.refs.any(ref => ref.id == receiver or @form(ref) is :above(_, _))
}

// The path of what a `for` would go through.
fn Walker.sequence_path(edit self, sequence: Value) -> Path {
  path = @paths.or_fresh(sequence.path)
  length = if @rounds_over(sequence) is :counted(:exactly(n)) { some(n) } else { none }
  @paths.sequences[path] = Sequence { refs: sequence.refs, length }
  if sequence.scalar is :range(_) { return @paths.range(path) }
  is_dict = sequence.refs.any(ref => @form(ref) == :collection(:dict))
  if is_dict { @paths.of(:keys(path)) } else { path }
}

// A copy stands for its source only if it's just been made, and keeps all of the items.
fn Walker.path_of_copy(edit self, made: Ref, take way: Way) -> Path {
  if not @is_in_pass() or @heap.objects[made.id].is_resized {
    paths.unknown
  } else {
    @paths.of(way)
  }
}
