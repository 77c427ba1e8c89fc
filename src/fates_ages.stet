// The number that tells an item's age: how it's compared, and how it's carried into a new item.
part of fates

// Where that number is: it's the item itself, its key, or a part of it.
pub type Gauge = item | key | within(Spot)

// An item is old once its gauge passes this. If `oldest` is a position, the oldest item is there.
pub data Limit { gauge: Gauge, threshold: Threshold, oldest: F64? = none }

pub type Age = any | old

// What a value reads, if it's the item's gauge.
fn Follower.visit_for(self, path: Path, gauge: Gauge) -> Visit? {
  (holder, part) = try holder_of(path, gauge, @scene.known())
  (visit, found) = try @visit_at(holder)
  if found == part { visit } else { none }
}

// If a path reads a gauge, it's that of this value, which has to be this part of the item.
fn holder_of(path: Path, gauge: Gauge, known: Paths) -> (Path, Part)? {
  match gauge {
    :item => (path, :item)
    :key => (path, :key)
    :within(spot) => {
      (owner, found, _) = try notes.reading(path, known)
      if found == spot { (owner, :item) } else { none }
    }
  }
}

// The item at the oldest end is at least as old as any other.
fn Follower.is_of_oldest(self, path: Path, limit: Limit, state: State) -> Bool {
  known = @scene.known()
  (holder, :item) = holder_of(path, limit.gauge, known) else return false
  :item(owner, position, _) = known.way(holder) else return false
  limit.oldest is not none
    and known.number_at(position) == limit.oldest
    and known.sequences.get(owner) is some(sequence)
    and @holders_of(sequence.refs, state) is [some(:subject)]
    and state.has_item()
}

fn Follower.answer_by_age(
  self,
  comparison: Comparison,
  limit: Limit,
  age: Age,
  state: State,
) -> Bool? {
  test = try terms.test_of(comparison, @scene.known(), _ => none)
  is_about_item = @visit_for(test.number, limit.gauge) is not none
  if age is :any or not is_about_item and not @is_of_oldest(test.number, limit, state) {
    return none
  }

  if limit.threshold.implies(test.threshold) { return true }
  if limit.threshold.implies(test.threshold.opposite()) { false } else { none }
}

// Whether what's put in the item's round has the item's own gauge, as `(t, v)` has in
// `[(t, v) for t, v in a]`.
fn Follower.carries_gauge(self, spot: Spot, item: Item, part: Part, gauge: Gauge) -> Bool {
  if item.copied is not none { return part is :item }
  if part is :item and gauge is not :key { return true }
  [given] = gauges_in(@scene.writes, spot, item, gauge) else return false
  @visit_for(given.path, gauge) is not none
}

// A value that a gauge is given, and the write that gives it, unless it comes with the item.
pub data Given { path: Path, write: Write? = none }

// All that may ever be put in the gauge of an item. It's empty if there's no telling.
pub fn gauges_in(writes: Writes, spot: Spot, item: Item, gauge: Gauge) -> List<Given> {
  match gauge {
    :item => [Given { path: item.path }]
    :key => if spot is :key(path) { [Given { path }] } else { [] }
    :within(inner) => {
      if inner is :key(position) and writes.program.paths.part(item.path, position) is some(path) {
        return [Given { path }]
      }

      found = item.refs.map(ref => writes.to(ref.id, inner) + writes.defaults(ref.id, inner))
      if found.any(each => each.is_empty()) { return [] }
      found.flat_map(each => each).map(write => Given { path: write.item.path, write })
    }
  }
}
