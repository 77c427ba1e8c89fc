// Follows a pass's numbers from one line to the next, so that a counter which is set back when it
// reaches a limit is known never to pass it. A number's bounds are held here while the pass works
// on it, and reach the heap only when it's let go of. So the heap has what a pass may start with.
part of walk

// If the owner stands for several objects, this is about the one in the variable `via`.
data Held { bounds: Bounds, via: Place? = none }

type Numbers = Map<Place, Held>

// What a name such as `slot` or `self.slot` stands for.
data Handle { places: List<Place>, via: Place? = none }

fn Walker.field_handle(self, owner: Expression, owners: [Ref], field: Str) -> Handle? {
  can_follow = owners.all(ref => {
    @form(ref) is :frame(_, _) | :class(_, _) | :instance(_) | :namespace | :collection(:dict)
        and not @has_field(ref, items)
      or @class_of(ref) is not none and not field.starts_with("[")
  })

  if owners.is_empty() or not can_follow or field == items { return none }
  places = owners.map(ref => Place { owner: ref.id, field })
  if owners is [only] and not @heap.objects[only.id].is_one_of_many { return Handle { places } }
  :variable(scope, name) = owner else return none
  Handle { places, via: Place { owner: @frame_of(scope).id, field: name } }
}

fn Walker.item_handle(self, owner: Expression, container: Value, key: Value) -> Handle? {
  @field_handle(owner, container.refs, @field_for(try container.refs.first(), key))
}

fn Walker.bounds_in(self, place: Place) -> Bounds {
  @so_far.held.get(place)?.bounds else @heap.bounds_in(place)
}

// Sharpens a value that was read from a field of `owners`, if it's held by way of the same
// variable.
fn Walker.read_through(
  self,
  owner: Expression,
  owners: [Ref],
  field: Str,
  take value: Value,
) -> Value {
  [first, ..] = owners else return value
  held = @so_far.held.get(Place { owner: first.id, field }) else return value
  handle = @field_handle(owner, owners, field) else return value
  if handle.via is not none
      and handle.places.all(place => @so_far.held.get(place) == held)
      and held.via == handle.via {
    value.bounds = held.bounds
  }

  value
}

fn Walker.read_item(
  edit self,
  site: Site,
  owner: Expression,
  container: Value,
  key: Value,
) -> Value {
  item = @index(site, container, key)
  [first, ..] = container.refs else return item
  @read_through(owner, container.refs, @field_for(first, key), item)
}

// `write` is given what's left to be stored in the heap.
fn Walker.write_through(edit self, handle: Handle?, value: Value, write: fn(edit Walker, Value)) {
  found = (if @is_in_pass() { handle } else { none }) else return write(edit self, value)
  @take_over(found)
  number = if value.scalar is :nothing { value.bounds } else { value.extent() }
  is_object = value.refs.any(ref => @form(ref) is not :outside(_, _) | :member(_))
  if is_object or number == bounds.anything { return write(edit self, value) }
  write(edit self, Value { ..value, bounds: bounds.no_number })
  @hold(found, number)
}

// Drops what's about to be replaced. What was held by another way may be another object's.
fn Walker.take_over(edit self, handle: Handle) {
  if @so_far.held.is_empty() { return }
  for place in handle.places {
    held = @so_far.held.swap_remove(place) else continue
    if held.via != handle.via { @heap.store_bounds(place, held.bounds) }
  }
}

fn Walker.hold(edit self, handle: Handle, number: Bounds) {
  for place in handle.places {
    if not number.is_much_like(@heap.bounds_in(place)) {
      @so_far.held[place] = Held { bounds: number, via: handle.via }
    }
  }
}

fn Walker.release(edit self, is_chosen: fn(Place, Held) -> Bool) {
  for place in @so_far.held.filter_map((place, held) => if is_chosen(place, held) {
    some(place)
  } else {
    none
  }) {
    if @so_far.held.swap_remove(place) is some(held) { @heap.store_bounds(place, held.bounds) }
  }
}

// Lets go of what's in a place that's about to be assigned, and of what was reached by way of it.
fn Walker.release_place(edit self, place: Place) {
  if @so_far.held.swap_remove(place) is some(held) { @heap.store_bounds(place, held.bounds) }
  if @heap.objects[place.owner].form is :frame(_, _) { @release((_, held) => held.via == place) }
}

// What holds if the program may have come either way.
fn Walker.either_of(edit self, take first: Numbers, second: Numbers) -> Numbers {
  for place in changed(first, second) {
    ways = [first.swap_remove(place), copy second.get(place)]
    number = ways.map(held => held?.bounds else @heap.bounds_in(place))
    vias = Set.of(ways.filter_map(held => held).map(held => held.via)).into_list()
    if vias is [via] {
      first[place] = Held { bounds: number[0].join(number[1]), via }
    } else {
      @heap.store_bounds(place, number[0].join(number[1]))
    }
  }

  first
}

fn Walker.note_exit(edit self, exit: Exit) {
  now = copy @so_far.held
  @pass.held_at_exits[exit] = if @pass.held_at_exits.swap_remove(exit) is some(earlier) {
    @either_of(earlier, now)
  } else {
    now
  }
}

fn Walker.junction(self, purpose: Str) -> Junction {
  Junction { frame: @frame, line: @line, purpose }
}

// The places whose numbers aren't as they were.
fn changed(before: Numbers, after: Numbers) -> Set<Place> {
  var places = Set<Place>()
  for place, held in before {
    if after.get(place) != held { places.add(place) }
  }

  if after.size > before.size - places.size {
    for place, _ in after {
      if not before.has(place) { places.add(place) }
    }
  }

  places
}

// Tells later walks that the program may go from here to a junction, which was walked with `start`.
fn Walker.go_to(edit self, junction: Junction, start: Numbers) {
  for place in changed(start, @so_far.held) { @heap.arrive(junction, place, @bounds_in(place)) }
}

fn Walker.allow_for(edit self, arrivals: Map<Place, Bounds>) {
  for place, number in arrivals {
    @so_far.held[place] = Held {
      bounds: @bounds_in(place).join(number),
      via: @so_far.held.get(place)?.via,
    }
  }
}

// Walks one round of a loop, as it would be after any number of others.
fn Walker.count_round(
  edit self,
  test: read Expression?,
  is_limited: Bool,
  walk: fn(edit Walker),
) -> Arm {
  top = @junction("loop")
  escapes = @junction("escapes")
  var arrivals = @heap.arrivals_at(top)

  // A limited loop moves a number only so far, unless it can get away in a single round.
  if is_limited {
    escaped = @heap.arrivals_at(escapes)
    for place, edit number in arrivals {
      reach = @bounds_in(place).stretched().join(escaped.get(place) else bounds.no_number)
      if not number.is_finite() { number = number.narrowed("<=", reach).narrowed(">=", reach) }
    }
  }

  @allow_for(arrivals)
  start = copy @so_far.held
  outer = [Exit.next_round, :end_loop].map(exit => (exit, @pass.held_at_exits.swap_remove(exit)))
  round = @arm(walker => {
    if test is some(condition) { walker.narrow(condition, holds: true) }
    walk(edit walker)
    if walker.so_far.flow.can_proceed() { walker.note_exit(:next_round) }
  })

  if @pass.held_at_exits.swap_remove(:next_round) is some(end) {
    @so_far.held = end
    moved = changed(start, @so_far.held)
    if not moved.is_empty() { @release((place, held) => held.via != start.get(place)?.via) }
    for place in moved {
      @heap.arrive(top, place, @bounds_in(place))
      if not @bounds_in(place).is_finite() { @heap.arrive(escapes, place, @bounds_in(place)) }
    }
  }

  @so_far.held = start
  if test is some(condition) { @narrow(condition, holds: false) }
  if @pass.held_at_exits.swap_remove(:end_loop) is some(left) {
    @so_far.held = @either_of(copy @so_far.held, left)
  }

  for (exit, numbers) in outer {
    if numbers is some(earlier) { @pass.held_at_exits[exit] = earlier }
  }

  round
}

// Whether a `for` goes round no more than some constant number of times.
fn Walker.is_limited(self, sequence: Value) -> Bool {
  if sequence.scalar is :range(length) { return @settle(length).is_fixed() }
  refs = @original_of(sequence)
  if refs.is_empty() {
    return sequence.length is not none or sequence.scalar.is_fixed()
  }

  refs.all(ref => @form(ref) is :collection(_) and @heap.is_steady(ref.id))
}

fn Walker.return_with(edit self, take numbers: Numbers, frame: Id) {
  before = replace(edit @so_far.held, numbers)
  @release((place, held) => place.owner == frame or held.via?.owner == frame)

  // There's no telling how often a function that calls itself has moved a number.
  if @calls.last()?.is_recursive == true {
    @allow_for(Map.of(changed(before, @so_far.held).into_list(), place => (place, bounds.anything)))
  }
}
