// The stays that go by an item's age.
part of stays

// A new item. `at` is when it's added in the loop that's searched, or else after all of that loop.
data Birth { spot: Spot, item: Item, at: Int, is_in_setup: Bool }

// Returns none if there's no telling what's added, or if an item may be put in another's place.
fn Search.births(self) -> List<Birth>? {
  subject = @scene.subject
  var births = List<Birth>(), seen = copy @scene.own
  for id in @scene.own {
    for write in @scene.writes.of_items(id).filter(each => not @carries.has(each.note.at)) {
      is_in_place = write.item.has_old_key or write.spot is :key(_) and subject.kind != :dict
      if write.is_later() and is_in_place { return none }
      births += try @births_by(write, @arrival(write), seen)
    }
  }

  if subject.kind is none { none } else { births }
}

// Items that are copied across are those that were put in their source.
fn Search.births_by(self, write: Write, at: Int, seen: Set<Id>) -> List<Birth>? {
  copied = write.item.copied else return [
    Birth { spot: write.spot, item: write.item, at, is_in_setup: write.loop_at is none },
  ]

  if copied.part is not :item or copied.from.is_empty() { return none }
  var births = List<Birth>()
  for id in Set.of(copied.from.map(ref => ref.id)).difference(seen) {
    if @scene.writes.program.heap.objects[id].form is not :collection(_) | :tuple { return none }
    for each in @scene.writes.of_items(id) {
      births += try @births_by(each, at, Set.of(seen.keys() + [id]))
    }
  }

  births
}

// What's added to a new collection arrives when that's given the name.
fn Search.arrival(self, write: Write) -> Int {
  if write.loop_at != @loop_at { return Int.max_value() }
  if write.is_later() { return write.note.at }
  namings =
    notes.find(@scene.passes[@loop_at], note => @scene.rebinds(note) or note.act is :refill(_))
  naming = namings.first_where(each => {
    each.note.act is :put(_, item) | :refill(item)
      and item.refs.any(ref => ref.is_among(write.note.targets))
  }) else return Int.max_value()

  max(naming.note.at, write.note.at)
}

// A limit, and what its comparison adds to the gauge first.
data Candidate { limit: Limit, lead: F64 }

// The limits that a comparison may be setting on the age of an item of this kind.
fn Search.candidates_in(self, comparison: Comparison, kind: Id?) -> List<Candidate> {
  known = @scene.known()
  test = terms.test_of(
    comparison,
    known,
    path => @scene.writes.constant(try kind, try spot_in_item(path, known)),
  ) else return []
  var gauges = List<Gauge>()
  if known.way(test.number) is :item(_, _, _) | :round(_, _) { gauges += [Gauge.item, :key] }
  if spot_in_item(test.number, known) is some(spot) { gauges.push(:within(spot)) }

  // A lifetime may count up or down, but the clock only goes forward.
  thresholds = [test.threshold, test.threshold.opposite()].filter(each => each.scale.rate >= 0.0)
  gauges.flat_map(gauge => thresholds.map(threshold => {
    oldest = if threshold.scale.clock is none { none } else { @oldest_end() }
    Candidate { limit: Limit { gauge, threshold, oldest }, lead: test.lead }
  }))
}

// Returns none unless a path may read a part of an item.
fn spot_in_item(path: Path, known: Paths) -> Spot? {
  (owner, spot, _) = try notes.reading(path, known)
  is_named = spot is :field(_) or spot is :key(key) and notes.is_plain_key(key, known)
  if is_named and known.way(owner) is not :object(_) { spot } else { none }
}

// The position of the oldest item, if all are added at the other end and stay in that order.
fn Search.oldest_end(self) -> F64? {
  if not @carries.is_empty() or @scene.subject.kind is not some(:list | :deque) { return none }
  var ends = List<Spot>()
  for id in @scene.own {
    if @scene.writes.shuffled.has(id) { return none }
    for write in @scene.writes.of_items(id) {
      if write.loop_at is not none { ends.push_unique(write.spot) }
    }
  }

  match ends {
    [:last] => 0.0
    [:first] => -1.0
    else => none
  }
}

// Each kind of item may have a stay of its own, and the longest of those counts.
fn Search.by_age(self) -> Stay? {
  births = try @births()
  kinds = Set.of(births.flat_map(birth => birth.item.refs.map(ref => ref.id)))

  // An item that's made anew from an old one doesn't keep its kind.
  if births.any(birth => birth.item.refs.is_empty()) or not kinds.has_all(@scene.held) {
    return @of_kind(none, births)
  }

  var longest: Stay? = none
  for kind in kinds {
    own = births.filter(birth => birth.item.refs.any(ref => ref.id == kind)).map(birth => {
      Birth {
        ..copy birth,
        item: Item { ..copy birth.item, refs: [Ref { id: kind, is_old: false }] },
      }
    })

    stay = try @of_kind(kind, own)
    longest = (longest else stay).or_longer(stay)
  }

  longest
}

fn Stay.or_longer(self, other: Stay) -> Stay {
  longer = if other.frames > @frames { other } else { self }
  fullers =
    [self, other].filter(stay => stay.frames == longer.frames).filter_map(stay => stay.fuller)
  fuller = if fullers is [a, b] {
    some(Fuller { from: min(a.from, b.from), to: max(a.to, b.to) })
  } else {
    copy fullers.first()
  }

  Stay { ..longer, skips: @skips or other.skips, fuller }
}

fn Search.of_kind(self, kind: Id?, births: [Birth]) -> Stay? {
  var candidates = List<Candidate>()
  for each in @comparisons().flat_map(each => @candidates_in(each, kind)) {
    candidates.push_unique(each)
  }

  shortest(candidates.filter_map(each => @up_to(each, kind, births) catch Doubt(_) { none }))
}

fn Search.up_to(self, candidate: Candidate, kind: Id?, births: [Birth]) -> Stay? {
  var follower = Follower(@scene, :aged(candidate.limit, :old), kind)
  drop = try @follow_until_dropped(edit follower)
  starts = @starts(candidate.limit, kind, births)
  if candidate.limit.threshold.scale.clock is none {
    @in_lifetime(candidate, kind, starts, drop)
  } else {
    @in_window(candidate.limit.threshold, starts, drop, follower.skips)
  }
}

// An item may be stepped in one pass, found to be old in the next, and dropped in a third.
const max_passes_to_drop = 3

fn Search.follow_until_dropped(self, edit follower: Follower) -> Drop? {
  for _ in 0..max_passes_to_drop {
    follower.follow(@loop_at)
    if follower.last_drop() is some(drop) { return drop }
  }

  none
}

// A value that an item's gauge starts with.
data Start { path: Path, at: Int, is_in_setup: Bool }

// Fails if anything but its step can later set the gauge.
fn Search.starts(self, limit: Limit, kind: Id?, births: [Birth]) -> List<Start> {
  writes = @scene.writes
  var steps = Set<Int>()
  for loop_at in 0..@scene.passes.size {
    var follower = Follower(@scene, :aged(limit, :any), kind)
    follower.follow(loop_at)
    if follower.step is not none and loop_at != @loop_at { fail Doubt {} }
    steps.add_all(follower.steps)
  }

  ids: List<Id> = if kind is some(id) { [id] } else { @scene.held.keys() }
  if limit.gauge is :within(spot) and ids.any(id => {
    writes.may_be_set_unseen(id, spot)
      or writes.to(id, spot).any(write => write.is_later() and not steps.has(write.note.at))
  }) {
    fail Doubt {}
  }

  births.flat_map(birth => {
    found = fates.gauges_in(writes, birth.spot, birth.item, limit.gauge)
      .filter(each => not (each.write is some(write) and steps.has(write.note.at)))
    if found.is_empty() or found.any(each => each.write?.is_later() == true) { fail Doubt {} }
    found.map(each => Start {
      path: each.path,
      at: birth.at,
      is_in_setup: birth.is_in_setup or each.write is some(write) and write.loop_at is none,
    })
  })
}

fn Search.in_window(self, threshold: Threshold, starts: [Start], drop: Drop, skips: Bool) -> Stay? {
  var span = 0.0
  for start in starts {
    span = max(span, try threshold.seconds_after(start.path, @scene.known(), start.is_in_setup))
  }

  // The passes that end before it's found to be old.
  exact = @season.frames_in(span) / @pace
  passes = whole_frames(if threshold.is_strict { exact + 0.001 } else { exact })
  first_at = starts.map(start => start.at).min() else drop.at
  stay = Stay { frames: @frames(:seconds(span)), line: drop.line, skips }
  @lengthened(stay, passes.saturating_add(drop.pass), first_at, drop)
}

// `if_born_old` is when an item that starts past the limit is dropped.
fn Search.in_lifetime(
  self,
  candidate: Candidate,
  kind: Id?,
  starts: [Start],
  if_born_old: Drop,
) -> Stay? {
  limit = candidate.limit
  var young = Follower(@scene, :aged(limit, :young), kind)
  young.follow(@loop_at)
  step = try young.step
  var follower = Follower(@scene, :aged(limit, :last_step), kind)
  drop = try @follow_until_dropped(edit follower)

  // A check on what the step gives sees a step further than the gauge that it reads.
  sign = limit.threshold.scale.sign
  is_ahead = candidate.lead == step.amount
  threshold = Threshold {
    ..limit.threshold,
    limit: limit.threshold.limit + (if is_ahead { sign * step.amount } else { 0.0 }),
  }

  var longest: Stay? = none
  for start in starts {
    range = try terms.range_of([start.path], @scene.known())
    found = try threshold.steps_from(if sign > 0.0 { range.low } else { range.high }, step.amount)
    steps = if is_ahead { max(found - 1, 0) } else { found }
    frames =
      @frames(:passes(if is_ahead or follower.looks_back { steps + 1 } else { max(steps, 1) }))
    var stay = Stay { frames, line: drop.line, skips: young.skips or follower.skips }

    // One that's added after the step waits a pass for its first.
    waits = if start.at > step.from { 1 } else { 0 }
    passes = max(steps + waits + drop.pass - 1, 1 + if_born_old.pass)
    if not start.is_in_setup or start.at != Int.max_value() {
      stay = @lengthened(stay, passes, start.at, drop)
    }

    longest = (longest else stay).or_longer(stay)
  }

  longest
}

// Allows for an item that's added at `first_at`, and is still there at the end of so many passes.
fn Search.lengthened(self, stay: Stay, passes: Amount, first_at: Int, drop: Drop) -> Stay {
  held = @frames(:passes(passes))
  is_fuller = held >= stay.frames and first_at < drop.at
  fuller: Fuller? = if is_fuller { Fuller { from: first_at, to: drop.at } } else { none }
  Stay { ..stay, frames: max(stay.frames, held), fuller }
}
