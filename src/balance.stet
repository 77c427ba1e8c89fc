// Weighs what one pass of the main loop adds to a collection against what it's sure to take out.
// The collection is taken to be large already, so its size checks have been settled by now.
part balance_rates

pub type Amount = Int where it >= 0

pub type Step =
  | add     // one item
  | remove  // one item
  | reset   // The collection is emptied, replaced, or cut down to a limit.
  | branch(Chance, List<Step>, List<Step>)
  | repeat(Count, List<Step>)

// How often a branch takes its first arm.
pub type Chance =
  | unknown
  | visitor
  | share(Share)
  | limited(times: Amount)           // whenever it can, up to this many times in the season
  | limited_for_each(times: Amount)  // the same for each round of the loops around it
  | at_most(Chance)                  // Something else has to hold too, and may never.

pub data Share { part: Amount, whole: Int } where part <= whole and whole >= 1

// How many times a loop goes round.
pub type Count =
  | exactly(Amount)
  | at_most(Amount)
  | per_visitor
  | in_season(Amount)  // by a clock of its own, however many passes there are
  | unknown

// How many times some steps run before closing, and in how many of those a visitor arrives.
// `rounds` is how many times they're repeated within a pass.
pub data Runs {
  total: Amount,
  visits: Amount,
  rounds: Amount = 1,
  may_miss_visitors: Bool = false,  // A rate picked these runs out, so `visits` is only a limit.
} where visits <= total

pub data Growth {
  items: Amount,
  is_open_ended: Bool,  // A loop of unknown length adds to it, and was counted as one round.
}

// A count doesn't fit in an Int.
pub data TooMany {}

// Returns how many items the collection gains over all of the passes.
pub fn growth(steps: [Step], passes: Runs) -> Growth {
  // Only what's taken out on every path through a pass can cancel what's added every time.
  claim if succeeds and not always_resets(steps) {
    result.items >= (sure_additions(steps) - sure_removals(steps)) * passes.total
  }

  // The harm that this prevents: whatever the conditional code does, it hides no steady growth.
  claim if succeeds and steps.all(step => step is :add or can_be_skipped(step)) {
    result.items >= steps.count(step => step is :add) * passes.total
  }

  // The same holds for what's added for each visitor, or under a share or a limit.
  claim if succeeds { result.items >= surviving_additions(steps, passes.exact()) }
  claim if succeeds and steps.all(step => step is :add or can_be_skipped(step)) {
    result.items >= steps.sum(step => plain_additions(step, passes.exact()))
  } by {
    plain_additions_survive(steps, passes.exact())
  }

  // No count is more than all that's added, unless a loop of unknown length leaves it open.
  claim if succeeds and not result.is_open_ended {
    result.items <= all_additions(steps, passes.exact())
  }

  claim if succeeds and result.is_open_ended { has_open_loop(steps) }

  // No fixed number of removals keeps up with such a loop.
  claim if succeeds and not always_resets(steps) and steps.any(step => is_open_addition(step)) {
    result.items >= passes.total and (result.is_open_ended or passes.total == 0)
  }

  // There's no alarm for a collection that's always reset, or that nothing adds to.
  claim if always_resets(steps) { succeeds and result.items == 0 }
  claim if succeeds and not can_add(steps) { result.items == 0 }

  balance = weigh_unless_reset(steps, passes) else return Growth { items: 0, is_open_ended: false }
  Growth {
    items: plus(balance.surplus(passes), balance.unmeasured),
    is_open_ended: balance.unmeasured > 0,
  }
}

// A loop that runs beside the others, and the fewest rounds that it makes in the season.
pub data Pull { round: List<Step>, rounds: Amount }

// Whether what these loops are sure to take out, less what they add, covers all that the passes
// gain.
pub fn keeps_up(others: [Pull], steps: [Step], passes: Runs) -> Bool {
  // The harm that this prevents: a removal that's slower than the additions never bounds anything.
  claim if result {
    surviving_additions(steps, passes.exact())
      <= others.sum(each => sure_removals(each.round) * each.rounds)
  }

  gain = growth(steps, passes) catch TooMany(_) { return false }
  var spare: i128 = 0
  for at, each in others {
    invariant 0 <= spare <= others[..at].sum(other => sure_removals(other.round) * other.rounds)

    spare += each.spare(passes)
  }

  not gain.is_open_ended and 0 < gain.items <= spare
}

// A count that's too large is no help.
fn Pull.spare(self, passes: Runs) -> Amount {
  claim result <= sure_removals(@round) * @rounds

  runs = Runs { total: @rounds, visits: min(passes.visits, @rounds) }
  balance = (weigh_unless_reset(@round, runs) catch TooMany(_) { none }) else return 0
  removed = times(balance.removed, @rounds) catch TooMany(_) { 0 }
  max(removed - balance.added, 0)
}

pub fn always_resets(steps: [Step]) -> Bool {
  claim result == not can_avoid_reset(steps)

  steps.any(step => match step {
    :reset => true
    :branch(_, yes, no) => always_resets(yes) and always_resets(no)
    :repeat(:exactly(rounds), body) => rounds > 0 and always_resets(body)
    :add | :remove | :repeat(_, _) => false
  })
}

// Whether a loop that repeats these steps for long enough is sure to empty the collection.
pub fn always_shrinks(steps: [Step]) -> Bool {
  balance = weigh_unless_reset(steps, Runs { total: 1, visits: 1 }) catch _ { return false }
  balance is none or most_added(steps) == 0 and balance?.removed != 0
}

// Whether a pass adds no more than one item, even with all of its rare events in it.
pub fn gains_at_most_one(steps: [Step]) -> Bool { most_added(steps) <= 1 }

// Counts only as far as 2.
fn most_added(steps: [Step]) -> Int {
  min(2, steps.sum(step => match step {
    :add => 1
    :branch(_, yes, no) => max(most_added(yes), most_added(no))
    :repeat(_, body) => 2 * most_added(body)
    :remove | :reset => 0
  }))
}

data Balance {
  removed: Amount = 0,     // in each run, whichever way it goes
  added: Amount = 0,       // over all of the runs
  unmeasured: Amount = 0,  // added by loops of unknown length, which no fixed removal keeps up with
}

fn Balance.surplus(self, runs: Runs) -> Amount { max(@added - times(@removed, runs.total), 0) }

fn weigh_unless_reset(steps: [Step], runs: Runs) -> Balance? {
  if always_resets(steps) { none } else { weigh(steps, runs) }
}

fn weigh(steps: [Step], runs: Runs) -> Balance {
  claim if succeeds and not always_resets(steps) {
    result.removed <= sure_removals(steps) and result.added >= sure_additions(steps) * runs.total
  }

  claim if succeeds and not can_add(steps) { result.added == 0 and result.unmeasured == 0 }
  claim if succeeds {
    result.added + result.unmeasured >= rated_additions(steps, runs.exact())
  }

  claim if succeeds { result.added <= all_additions(steps, runs.exact()) }
  claim if succeeds and result.unmeasured > 0 { has_open_loop(steps) }
  claim if succeeds and steps.any(step => is_open_addition(step)) {
    result.unmeasured >= runs.total
  }

  var total = Balance {}
  for at, step in steps {
    invariant if not always_resets(steps) {
      total.removed <= sure_removals(steps[..at])
        and total.added >= sure_additions(steps[..at]) * runs.total
    }

    // What's been added so far lies between its two bounds.
    invariant total.added + total.unmeasured >= rated_additions(steps[..at], runs.exact())
    invariant total.added <= all_additions(steps[..at], runs.exact())

    balance = match step {
      :add => Balance { added: runs.total }
      :remove => Balance { removed: 1 }
      :reset => Balance {}
      :branch(chance, yes, no) => weigh_branch(chance, yes, no, runs)
      :repeat(count, body) => weigh_loop(count, body, runs)
    }

    total = Balance {
      removed: plus(total.removed, balance.removed),
      added: plus(total.added, balance.added),
      unmeasured: plus(total.unmeasured, balance.unmeasured),
    }
  }

  total
}

// Only what both arms remove is offered to the steps outside. An arm's other removals can cancel
// its own additions, and no others.
fn weigh_branch(chance: Chance, yes: [Step], no: [Step], runs: Runs) -> Balance {
  claim if succeeds { result.removed <= removals_in_both(yes, no) }
  claim if succeeds and not can_add(yes) and not can_add(no) {
    result.added == 0 and result.unmeasured == 0
  }

  claim if succeeds {
    result.added + result.unmeasured >= rated_in_arms(chance, yes, no, runs.exact())
      and result.added <= all_in_arms(chance, yes, no, runs.exact())
  }

  claim if succeeds and result.unmeasured > 0 { has_open_loop(yes) or has_open_loop(no) }

  (yes_runs, no_runs) = runs.split(chance)
  first = weigh_unless_reset(yes, yes_runs) else {
    return weigh_unless_reset(no, no_runs) else Balance {}
  }

  second = weigh_unless_reset(no, no_runs) else return first

  removed = min(first.removed, second.removed)
  yes_added = Balance { ..first, removed: first.removed - removed }.surplus(yes_runs)
  no_added = Balance { ..second, removed: second.removed - removed }.surplus(no_runs)
  Balance {
    removed,
    added: runs.combine(chance, yes_added, no_added),
    unmeasured: runs.combine(chance, first.unmeasured, second.unmeasured),
  }
}

// Adds up what two arms gain. A run that might go to either counts once, for the worse of them.
fn Runs.combine(self, chance: Chance, yes: Amount, no: Amount) -> Amount {
  claim if succeeds { max(yes, no) <= result <= yes + no }
  claim if succeeds and runs_in_doubt(chance, @exact()) == 0 { result == yes + no }
  claim if succeeds and 0 < runs_in_doubt(chance, @exact()) == @total { result == max(yes, no) }

  (yes_runs, no_runs) = @split(chance)
  in_doubt = yes_runs.total - (@total - no_runs.total)
  if in_doubt == 0 { return plus(yes, no) }
  if in_doubt == @total { return max(yes, no) }
  counted_twice = in_doubt * (no / no_runs.total)
  plus(max(yes - counted_twice, 0), no)
}

// The most runs that each arm may have.
fn Runs.split(self, chance: Chance) -> (Runs, Runs) {
  claim result.0.exact() == first_arm(chance, @exact())
  claim result.1.exact() == second_arm(chance, @exact())

  taken: Amount = match chance {
    :unknown => return (self, self)
    :at_most(rate) => return (@split(rate).0, self)
    :visitor if @may_miss_visitors => return (@only(@visits), self)
    :visitor => @visits
    :share(share) => share.of(@total)
    :limited(limit) => min(@total, limit)
    :limited_for_each(limit) => min(@total, limit.checked_mul(@rounds) else @total)
  }

  (@only(taken), @only(@total - taken))
}

fn Runs.only(self, total: Amount) -> Runs {
  Runs { total, visits: min(@visits, total), rounds: @rounds, may_miss_visitors: true }
}

fn Share.of(self, amount: Amount) -> Amount {
  amount.mul_div(@part, @whole, :ceiling) else panic("a share is no more than the whole")
}

fn weigh_loop(count: Count, body: [Step], runs: Runs) -> Balance {
  claim if succeeds and not can_add(body) { result.added == 0 and result.unmeasured == 0 }
  claim if succeeds {
    if count is :exactly(rounds) {
      result.removed <= rounds * sure_removals(body)
        and if not always_resets(body) {
          result.added >= rounds * sure_additions(body) * runs.total
        }
    } else {
      result.removed == 0
    }
  }

  claim if succeeds {
    result.added + result.unmeasured >= rated_in_loop(count, body, runs.exact())
      and result.added <= all_additions(body, loop_body(count, runs.exact()))
  }

  claim if succeeds and result.unmeasured > 0 { count is :unknown or has_open_loop(body) }
  claim if succeeds and count is :unknown and body is [:add] { result.unmeasured >= runs.total }

  body_runs = match count {
    :exactly(rounds) | :at_most(rounds) => Runs {
      total: times(runs.total, rounds),
      visits: times(runs.visits, rounds),
      rounds: if runs.total == 0 { 0 } else { times(runs.rounds, rounds) },
      may_miss_visitors: runs.may_miss_visitors,
    }
    :per_visitor => runs.only(runs.visits)
    :in_season(total) => Runs { ..runs, total, visits: min(runs.visits, total) }
    :unknown => runs
  }

  inner = weigh_unless_reset(body, body_runs) else return Balance {}
  match count {
    :exactly(rounds) => Balance { ..inner, removed: times(inner.removed, rounds) }
    :at_most(_) | :per_visitor | :in_season(_) => Balance {
      ..inner,
      removed: 0,
      added: inner.surplus(body_runs),
    }
    :unknown => Balance { unmeasured: plus(inner.surplus(body_runs), inner.unmeasured) }
  }
}

pub fn plus(a: Amount, b: Amount) -> Amount { a.checked_add(b) else fail TooMany {} }

pub fn times(a: Amount, b: Amount) -> Amount { a.checked_mul(b) else fail TooMany {} }

// The additions that are under no condition.
spec fn sure_additions(steps: [Step]) -> Int {
  claim result >= 0

  steps.sum(step => match step {
    :add => 1
    :repeat(:exactly(rounds), body) => rounds * sure_additions(body)
    else => 0
  })
}

// The fewest removals on any path that has no reset.
spec fn sure_removals(steps: [Step]) -> Int {
  claim result >= 0

  steps.sum(step => match step {
    :remove => 1
    :branch(_, yes, no) => removals_in_both(yes, no)
    :repeat(:exactly(rounds), body) => rounds * sure_removals(body)
    else => 0
  })
}

spec fn removals_in_both(yes: [Step], no: [Step]) -> Int {
  claim result >= 0

  if always_resets(yes) { return sure_removals(no) }
  if always_resets(no) { return sure_removals(yes) }
  min(sure_removals(yes), sure_removals(no))
}

// Whether some path through the steps has no reset on it.
spec fn can_avoid_reset(steps: [Step]) -> Bool {
  steps.all(step => match step {
    :add | :remove => true
    :reset => false
    :branch(_, yes, no) => can_avoid_reset(yes) or can_avoid_reset(no)
    :repeat(count, body) =>
      count is not :exactly(_) or count is :exactly(0) or can_avoid_reset(body)
  })
}

// An `if` with no `else`, or a loop that may not go round at all.
pub spec fn can_be_skipped(step: Step) -> Bool {
  match step {
    :branch(_, yes, no) => yes.is_empty() or no.is_empty()
    :repeat(count, _) => count is not :exactly(_)
    else => false
  }
}

spec fn can_add(steps: [Step]) -> Bool {
  steps.any(step => match step {
    :add => true
    :branch(_, yes, no) => can_add(yes) or can_add(no)
    :repeat(_, body) => can_add(body)
    else => false
  })
}
