// What the rates mean, for the claims. None of this is built, and it shares no arithmetic with the
// weighing that it's a check on.
part of balance

// The same as Runs, with no limit on its numbers.
spec data Often { total: Int, visits: Int, rounds: Int, may_miss_visitors: Bool }
  where 0 <= visits <= total and rounds >= 0

spec fn Runs.exact(self) -> Often {
  Often { total: @total, visits: @visits, rounds: @rounds, may_miss_visitors: @may_miss_visitors }
}

// The most runs in which a condition holds.
spec fn times_held(chance: Chance, often: Often) -> Int {
  claim 0 <= result <= often.total

  match chance {
    :unknown => often.total
    :visitor => often.visits
    :share(share) => (often.total * share.part + share.whole - 1) / share.whole
    :limited(limit) => min(often.total, limit)
    :limited_for_each(limit) => min(often.total, limit * often.rounds)
    :at_most(rate) => times_held(rate, often)
  }
}

// The runs that might go to either arm.
spec fn runs_in_doubt(chance: Chance, often: Often) -> Int {
  if may_never_hold(chance, often) { times_held(chance, often) } else { 0 }
}

spec fn may_never_hold(chance: Chance, often: Often) -> Bool {
  chance is :unknown | :at_most(_) or chance is :visitor and often.may_miss_visitors
}

spec fn some_of(often: Often, total: Int) -> Often {
  require total >= 0

  Often { total, visits: min(often.visits, total), rounds: often.rounds, may_miss_visitors: true }
}

spec fn first_arm(chance: Chance, often: Often) -> Often {
  claim result.total == times_held(chance, often)

  match chance {
    :unknown => often
    :at_most(rate) => first_arm(rate, often)
    else => some_of(often, times_held(chance, often))
  }
}

spec fn second_arm(chance: Chance, often: Often) -> Often {
  if may_never_hold(chance, often) { return often }
  some_of(often, often.total - times_held(chance, often))
}

// A loop of unknown length counts as one round.
spec fn loop_body(count: Count, often: Often) -> Often {
  match count {
    :exactly(n) | :at_most(n) => Often {
      total: often.total * n,
      visits: often.visits * n,
      rounds: if often.total == 0 { 0 } else { often.rounds * n },
      may_miss_visitors: often.may_miss_visitors,
    }
    :per_visitor => some_of(often, often.visits)
    :in_season(total) => Often { ..often, total, visits: min(often.visits, total) }
    :unknown => often
  }
}

// What some steps add at their rates, less only what they take out every time that they run.
spec fn surviving_additions(steps: [Step], often: Often) -> Int {
  claim result >= 0

  if always_resets(steps) { return 0 }
  max(rated_additions(steps, often) - sure_removals(steps) * often.total, 0)
}

// Every addition at its rate. A removal that can be skipped counts only within its own arm or loop.
spec fn rated_additions(steps: [Step], often: Often) -> Int {
  claim result >= 0

  steps.sum(step => match step {
    :add => often.total
    :remove | :reset => 0
    :branch(chance, yes, no) => rated_in_arms(chance, yes, no, often)
    :repeat(count, body) => rated_in_loop(count, body, often)
  })
}

spec fn rated_in_arms(chance: Chance, yes: [Step], no: [Step], often: Often) -> Int {
  claim result >= 0

  first = surviving_additions(yes, first_arm(chance, often))
  second = surviving_additions(no, second_arm(chance, often))
  if runs_in_doubt(chance, often) == 0 { first + second } else { max(first, second) }
}

spec fn rated_in_loop(count: Count, body: [Step], often: Often) -> Int {
  claim result >= 0

  if count is :exactly(_) and not always_resets(body) {
    rated_additions(body, loop_body(count, often))
  } else {
    surviving_additions(body, loop_body(count, often))
  }
}

// Every addition at its rate, as if nothing were ever taken out.
spec fn all_additions(steps: [Step], often: Often) -> Int {
  claim result >= 0

  steps.sum(step => match step {
    :add => often.total
    :remove | :reset => 0
    :branch(chance, yes, no) => all_in_arms(chance, yes, no, often)
    :repeat(count, body) => all_additions(body, loop_body(count, often))
  })
}

spec fn all_in_arms(chance: Chance, yes: [Step], no: [Step], often: Often) -> Int {
  claim result >= 0

  first = all_additions(yes, first_arm(chance, often))
  second = all_additions(no, second_arm(chance, often))
  if 0 < runs_in_doubt(chance, often) == often.total { max(first, second) } else { first + second }
}

// What a step comes to if it's one addition, by itself or under one rate, as a user would count it.
spec fn plain_additions(step: Step, often: Often) -> Int {
  match step {
    :add | :branch(:at_most(_), [], [:add]) => often.total
    :branch(:visitor | :at_most(:visitor), [:add], []) | :repeat(:per_visitor, [:add]) =>
      often.visits
    :branch(:visitor, [], [:add]) => often.total - often.visits
    :branch(:share(share), [:add], []) => often.total * share.part / share.whole
    :branch(:limited(limit), [:add], []) => min(often.total, limit)
    :branch(:limited_for_each(limit), [:add], []) => min(often.total, limit * often.rounds)
    else => 0
  }
}

proof fn plain_additions_survive(steps: [Step], often: Often) {
  claim if steps.all(step => step is :add or can_be_skipped(step)) {
    surviving_additions(steps, often) >= steps.sum(step => plain_additions(step, often))
  }

  prove every step in steps {
    rated_additions([step], often) >= plain_additions(step, often)
  } by {
    plain_addition_is_rated(step, often)
  }

  if steps.all(step => step is :add or can_be_skipped(step)) { prove sure_removals(steps) == 0 }
}

proof fn plain_addition_is_rated(step: Step, often: Often) {
  claim rated_additions([step], often) >= plain_additions(step, often)
}

spec fn has_open_loop(steps: [Step]) -> Bool {
  steps.any(step => match step {
    :branch(_, yes, no) => has_open_loop(yes) or has_open_loop(no)
    :repeat(count, body) => count is :unknown or has_open_loop(body)
    else => false
  })
}

spec fn is_open_addition(step: Step) -> Bool { step is :repeat(:unknown, [:add]) }
