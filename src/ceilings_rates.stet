// The most passes of a stay in which some code can run. Dice and unknown conditions hold in all.
part of ceilings

// What's around some code. `passes` is how many its loop makes in the stay.
data Within {
  loop_at: Int,
  passes: Amount,
  rounds: Amount = 1,  // in each of them
  clauses: List<Clause> = [],
  renewals: List<Renewal> = [],
}

// `plain` holds, and so the comparison that it came from gives this answer.
pub data Clause { plain: Condition, asked: (Comparison, Bool)? = none }

fn Within.where_it(self, condition: Condition, holds: Bool) -> Within {
  Within { ..copy self, clauses: @clauses + clauses_of(condition, holds) }
}

pub fn clauses_of(condition: Condition, holds: Bool) -> List<Clause> {
  plain = if holds { condition.plain() } else { condition.plain().opposite() }
  match condition {
    :labeled(_, inner) => clauses_of(inner, holds)
    :negated(inner) => clauses_of(inner, not holds)
    :both(first, second) if holds => clauses_of(first, true) + clauses_of(second, true)
    :compared(comparison, _) => [Clause { plain, asked: (comparison, holds) }]
    else => [Clause { plain }]
  }
}

fn Tally.start_of(self, loop_at: Int) -> Within {
  place = Within { loop_at, passes: @frames }
  match @scene.writes.loops[loop_at].pace {
    :callback(condition) => place.where_it(condition, true)
    :background(beat) => {
      is_lead = paces.is_lead(beat, @scene.writes.loops, @season)
      passes = @ticks(paces.adding_wait(beat, is_lead, @season) else return place)
      Within { ..place, passes: if is_lead { min(passes, @frames) } else { passes } }
    }
    else => place
  }
}

fn Tally.ticks(self, period: F64) -> Amount {
  whole_frames(F64(@frames) / @season.frames_in(period))
}

fn Tally.passes_in(self, place: Within) -> Amount {
  writes = @scene.writes
  var most = place.passes, cycles = List<(Cycle, Bool)>()
  for clause in place.clauses {
    if clause.plain.needs_visitor() { most = min(most, @season.visits_in(@frames)) }
    (comparison, holds) = clause.asked else continue
    if schedules.cycle_of(writes, place.loop_at, comparison) is some(cycle) {
      cycles.push((cycle, holds))
    }

    if clause.plain is :timer(period, since)
        and ledger.is_renewed(place.renewals, period, since)
        and schedules.is_never_set_back(writes, comparison, period) {
      most = min(most, @ticks(period))
    }
  }

  for (cycle, _) in cycles {
    together = cycles.filter(((other, _)) => other.counter == cycle.counter)
    most = min(most, most_in_step(together, place.passes))
  }

  most
}

// Remainders that take longer than this to come round together are taken one at a time.
const max_joint_period = 1_000_000

// The most of so many passes in a row in which some remainders of one counter give these answers.
fn most_in_step(cycles: [(Cycle, Bool)], passes: Amount) -> Amount {
  var most = passes, period = 1
  for (cycle, holds) in cycles {
    // One of them holds for a single stretch of its period.
    stretch = if holds { cycle.stretch() } else { cycle.period - cycle.stretch() }
    most = min(most, passes / cycle.period * stretch + min(passes % cycle.period, stretch))
    if period <= max_joint_period {
      period = (period / period.gcd(cycle.period)).checked_mul(cycle.period) else Int.max_value()
    }
  }

  if cycles.size == 1 or period > max_joint_period { return most }
  hits = List.filled_by(
    period,
    count => if cycles.all(((each, holds)) => each.holds(count) == holds) { 1 } else { 0 },
  )
  rest = passes % period
  var window = hits[..rest].sum(), best = window
  for start in 0..period {
    window += hits[(start + rest) % period] - hits[start]
    best = max(best, window)
  }

  passes / period * hits.sum() + best
}
