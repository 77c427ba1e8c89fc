// The stays that go by an item's age.
part of stays

// A new item. `at` is when it's added in the loop that's searched, or else after all of that loop.
data Birth { spot: Spot, item: Item, at: Int, is_in_setup: Bool }

// Returns none if there's no telling what's added, or if an item may be put in another's place.
fn Search.births(self) -> List<Birth>? {
  subject = @scene.subject
  var births = List<Birth>(), seen = copy @scene.own
  for id in @scene.own {
    for write in @scene.writes.of_items(id).filter(each => not @carries.has(each.note.at)) {
      is_in_place = write.item.has_old_key or write.spot is :key(_) and subject.kind != :dict
      if write.is_later() and is_in_place { return none }
      births += try @births_by(write, @arrival(write), seen)
    }
  }

  if subject.kind is none { none } else { births }
}

// Items that are copied across are those that were put in their source.
fn Search.births_by(self, write: Write, at: Int, seen: Set<Id>) -> List<Birth>? {
  copied = write.item.copied else return [
    Birth { spot: write.spot, item: write.item, at, is_in_setup: write.loop_at is none },
  ]

  if copied.part is not :item or copied.from.is_empty() { return none }
  var births = List<Birth>()
  for id in Set.of(copied.from.map(ref => ref.id)).difference(seen) {
    if @scene.writes.program.heap.objects[id].form is not :collection(_) | :tuple { return none }
    for each in @scene.writes.of_items(id) {
      births += try @births_by(each, at, Set.of(seen.keys() + [id]))
    }
  }

  births
}

// What's added to a new collection arrives when that's given the name.
fn Search.arrival(self, write: Write) -> Int {
  if write.loop_at != @loop_at { return Int.max_value() }
  if write.is_later() { return write.note.at }
  namings =
    notes.find(@scene.passes[@loop_at], note => @scene.rebinds(note) or note.act is :refill(_))
  naming = namings.first_where(each => {
    each.note.act is :put(_, item) | :refill(item)
      and item.refs.any(ref => ref.is_among(write.note.targets))
  }) else return Int.max_value()

  max(naming.note.at, write.note.at)
}

// The limits that a comparison may be setting on an item's age.
fn Search.limits_in(self, comparison: Comparison) -> List<Limit> {
  known = @scene.known()
  test = terms.test_of(comparison, known, _ => none) else return []
  var gauges = List<Gauge>()
  if known.way(test.number) is :item(_, _, _) | :round(_, _) { gauges += [Gauge.item, :key] }
  if notes.reading(test.number, known) is some((owner, spot, _))
      and known.way(owner) is not :object(_) {
    if spot is :field(_) or spot is :key(key) and notes.is_plain_key(key, known) {
      gauges.push(:within(spot))
    }
  }

  thresholds = [test.threshold, test.threshold.opposite()].filter(each => each.scale.rate > 0.0)
  gauges.flat_map(gauge => thresholds.map(threshold => Limit {
    gauge,
    threshold,
    oldest: @oldest_end(),
  }))
}

// The position of the oldest item, if all are added at the other end and stay in that order.
fn Search.oldest_end(self) -> F64? {
  if not @carries.is_empty() or @scene.subject.kind is not some(:list | :deque) { return none }
  var ends = List<Spot>()
  for id in @scene.own {
    if @scene.writes.shuffled.has(id) { return none }
    for write in @scene.writes.of_items(id) {
      if write.loop_at is not none { ends.push_unique(write.spot) }
    }
  }

  match ends {
    [:last] => 0.0
    [:first] => -1.0
    else => none
  }
}

fn Search.by_age(self) -> Stay? {
  var limits = List<Limit>()
  for limit in @comparisons().flat_map(each => @limits_in(each)) { limits.push_unique(limit) }
  if limits.is_empty() { return none }
  births = try @births()
  shortest(limits.filter_map(limit => @in_window(limit, births) catch Doubt(_) { none }))
}

// A value that an item's gauge starts with.
data Start { path: Path, at: Int, is_in_setup: Bool }

// Fails if anything else can later set the gauge.
fn Search.starts(self, limit: Limit, births: [Birth]) -> List<Start> {
  writes = @scene.writes
  for loop_at in 0..@scene.passes.size {
    var follower = Follower(@scene, :aged(limit, :any))
    follower.follow(loop_at)
  }

  if limit.gauge is :within(spot) and @scene.held.any(id => {
    writes.may_be_set_unseen(id, spot) or writes.to(id, spot).any(write => write.is_later())
  }) {
    fail Doubt {}
  }

  births.flat_map(birth => {
    found = fates.gauges_in(writes, birth.spot, birth.item, limit.gauge)
    if found.is_empty() or found.any(each => each.write?.is_later() == true) { fail Doubt {} }
    found.map(each => Start {
      path: each.path,
      at: birth.at,
      is_in_setup: if each.write is some(write) {
        write.loop_at is none
      } else {
        birth.is_in_setup
      },
    })
  })
}

fn Search.in_window(self, limit: Limit, births: [Birth]) -> Stay? {
  var follower = Follower(@scene, :aged(limit, :old))
  follower.follow(@loop_at)
  drop = try follower.last_drop()
  var span = 0.0
  starts = @starts(limit, births)
  for start in starts {
    span =
      max(span, try limit.threshold.seconds_after(start.path, @scene.known(), start.is_in_setup))
  }

  // The passes that end before it's found to be old.
  exact = @season.frames_in(span) / @pace
  passes = whole_frames(if limit.threshold.is_strict { exact + 0.001 } else { exact })
  @stay(
    @frames(:seconds(span)),
    passes,
    starts.map(start => start.at).min() else drop.at,
    drop,
    follower,
  )
}

// An item that's added at `first_at` is there at the end of so many passes, and for part of
// another.
fn Search.stay(
  self,
  frames: Amount,
  passes: Amount,
  first_at: Int,
  drop: Drop,
  follower: Follower,
) -> Stay {
  held = @frames(:passes(passes))
  fuller: Fuller? = if held >= frames and first_at < drop.at {
    Fuller { from: first_at, to: drop.at }
  } else {
    none
  }

  Stay { frames: max(frames, held), line: drop.line, skips: follower.skips, fuller }
}
