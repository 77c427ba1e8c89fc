// The number that tells an item's age: how it's compared, and how it's carried into a new item.
part of fates

// Where that number is: it's the item itself, its key, or a part of it.
pub type Gauge = item | key | within(Spot)

// An item is old once its gauge passes this. If `oldest` is a position, the oldest item is there.
pub data Limit { gauge: Gauge, threshold: Threshold, oldest: F64? = none }

// On its last step, it's young before the step and old after it.
pub type Age = any | young | last_step | old

// What each pass adds to a lifetime, and the earliest moment from which an item is sure to get
// that.
pub data LifetimeStep { amount: F64, from: Int }

// What a value reads, if it's the item's gauge.
fn Follower.visit_for(self, path: Path, gauge: Gauge) -> Visit? {
  (holder, part) = try holder_of(path, gauge, @scene.known())
  (visit, found) = try @visit_at(holder)
  if found == part { visit } else { none }
}

// If a path reads a gauge, it's that of this value, which has to be this part of the item.
fn holder_of(path: Path, gauge: Gauge, known: Paths) -> (Path, Part)? {
  match gauge {
    :item => (path, :item)
    :key => (path, :key)
    :within(spot) => {
      (owner, found, _) = try notes.reading(path, known)
      if found == spot { (owner, :item) } else { none }
    }
  }
}

// The item at the oldest end is at least as old as any other.
fn Follower.is_of_oldest(self, path: Path, limit: Limit, state: State) -> Bool {
  known = @scene.known()
  (holder, :item) = holder_of(path, limit.gauge, known) else return false
  :item(owner, position, _) = known.way(holder) else return false
  limit.oldest is not none
    and known.number_at(position) == limit.oldest
    and known.sequences.get(owner) is some(sequence)
    and @holders_of(sequence.refs.map(ref => Ref { ..ref, path: owner }), state) is [some(:subject)]
    and state.has_item()
}

fn Follower.answer_by_age(
  edit self,
  comparison: Comparison,
  limit: Limit,
  age: Age,
  state: State,
) -> Bool? {
  test = try terms.test_of(comparison, @scene.known(), path => @constant_at(path))
  is_stepped = if @visit_for(test.number, limit.gauge) is some(visit) {
    @is_stepped(test.number, visit, state)
  } else if @is_of_oldest(test.number, limit, state) {
    false
  } else {
    return none
  }

  is_limit = limit.threshold == test.threshold or limit.threshold == test.threshold.opposite()
  if is_limit and not is_stepped and state.is_stepped() { @looks_back = true }
  sure = match (age, is_stepped) {
    (:old, _) | (:last_step, true) => limit.threshold
    (:young | :last_step, false) => limit.threshold.opposite()
    else => return none
  }

  if sure.implies(test.threshold) { return true }
  if sure.implies(test.threshold.opposite()) { false } else { none }
}

// Whether the gauge was read after this pass's step.
fn Follower.is_stepped(self, path: Path, visit: Visit, state: State) -> Bool {
  visit.holding.is_stepped
    or state.stepped_at is some(at)
      and notes.reading(path, @scene.known()) is some((_, _, since))
      and since > at
}

fn State.is_stepped(self) -> Bool {
  @stepped_at is not none or @holders.get(:subject)?.is_stepped == true
}

// What's in a part of the item that never changes, if its kind is known.
fn Follower.constant_at(self, path: Path) -> F64? {
  kind = try @kind
  (owner, spot, _) = try notes.reading(path, @scene.known())
  if @part_at(owner) == :item { @scene.writes.constant(kind, spot) } else { none }
}

// Returns none unless a value is the item's own gauge plus a constant. The Bool says whether that
// had been stepped already.
fn Follower.rise_in(self, value: Path, limit: Limit, state: State) -> (F64, Visit, Bool)? {
  clamp = terms.clamp_in(value, @scene.known())
  unclamped = if clamp is some((number, end)) and end.implies(limit.threshold) {
    number
  } else {
    value
  }

  (own, rise) = try terms.sum_of(unclamped, @scene.known(), path => @constant_at(path)).shifted()
  visit = try @visit_for(own, limit.gauge)
  (rise, visit, @is_stepped(own, visit, state))
}

// A lifetime has just one step in a pass, which is always the same and toward its limit.
fn Follower.take_step(edit self, amount: F64, visit: Visit, limit: Limit) {
  scale = limit.threshold.scale
  if scale.clock is not none
      or amount * scale.sign <= 0.0
      or (@step?.amount else amount) != amount {
    fail Doubt {}
  }

  @step = LifetimeStep { amount, from: min(visit.at, @step?.from else visit.at) }
}

// Deals with a write to a part of the item.
fn Follower.write_in_item(edit self, note: Note, spot: Spot, value: Path, edit state: State) {
  :aged(limit, _) = @premise else return
  if limit.gauge != :within(spot) or @part_at(values.path_to(note.targets)) != :item { return }
  (amount, visit, _) = @rise_in(value, limit, state) else fail Doubt {}
  if state.is_stepped() or visit.holding.is_stepped { fail Doubt {} }
  @take_step(amount, visit, limit)
  @steps.add(note.at)
  state.stepped_at = note.at
}

// Returns none unless what's put in the item's round has the item's own gauge, as `(t, v)` has in
// `[(t, v) for t, v in a]`. Otherwise it says whether that has been stepped.
fn Follower.carry_gauge(
  edit self,
  spot: Spot,
  item: Item,
  part: Part,
  limit: Limit,
  state: State,
) -> Bool? {
  if part is :item and (item.copied is not none or limit.gauge is not :key) {
    return @visits.last()?.holding.is_stepped
  }

  if item.copied is not none or part is :key and spot is not :key(_) { return none }
  [given] = gauges_in(@scene.writes, spot, item, limit.gauge) else return none
  (amount, visit, was_stepped) = try @rise_in(given.path, limit, state)
  if amount == 0.0 { return was_stepped }
  if was_stepped { fail Doubt {} }
  @take_step(amount, visit, limit)
  true
}

// A value that a gauge is given, and the write that gives it, unless it comes with the item.
pub data Given { path: Path, write: Write? = none }

// All that may ever be put in the gauge of an item. It's empty if there's no telling.
pub fn gauges_in(writes: Writes, spot: Spot, item: Item, gauge: Gauge) -> List<Given> {
  match gauge {
    :item => [Given { path: item.path }]
    :key => if spot is :key(path) { [Given { path }] } else { [] }
    :within(inner) => {
      if inner is :key(position) and writes.program.paths.part(item.path, position) is some(path) {
        return [Given { path }]
      }

      found = item.refs.map(ref => writes.to(ref.id, inner) + writes.defaults(ref.id, inner))
      if found.any(each => each.is_empty()) { return [] }
      found.flat_map(each => each).map(write => Given { path: write.item.path, write })
    }
  }
}
