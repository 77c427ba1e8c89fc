// The conditions that are sure to come round: remainders, counters that start again, and timers.
import ./balance { Amount }
import ./notes { Spot }
import ./paths { Path, Paths }
import ./terms { Test, Threshold }
import ./values { Comparison, Condition, Id }
import ./writes { Write, Writes }

// It's due at least once in every `period`.
pub data Schedule { due: Due, period: Period }

pub type Period = passes(Amount) | seconds(F64)

// What's known of a pass in which it's due.
pub type Due = phase(Cycle, count: Int) | answer(Comparison, Bool)

// A part of an object that there's just one of.
pub data Cell { owner: Id, spot: Spot }

// It goes up by one in every pass. The one that a main loop's own `for` gives has no cell.
pub data Counter {
  cell: Cell?,
  step_at: Int = 0,
  wraps_at: Int? = none,
  wraps_at_once: Bool = false,
  is_set_back: Bool = false,  // It wraps by starting again at a limit.
}

// A test of a remainder: `(count + lead) % period operator constant`, where `count` is what the
// counter began the pass with.
pub data Cycle { counter: Counter, period: Int, lead: Int, operator: Text, constant: F64 }

pub fn Cycle.holds(self, count: Int) -> Bool {
  remainder = F64((count + @lead).floor_mod(@period))
  match @operator {
    "==" => remainder == @constant
    "!=" => remainder != @constant
    "<" => remainder < @constant
    "<=" => remainder <= @constant
    ">" => remainder > @constant
    else => remainder >= @constant
  }
}

// In how many passes of its period it holds.
pub fn Cycle.stretch(self) -> Amount {
  below = @constant.ceil().to_int_clamped(0, @period)
  up_to = (@constant.floor() + 1.0).to_int_clamped(0, @period)
  match @operator {
    "==" => up_to - below
    "!=" => @period - (up_to - below)
    "<" => below
    "<=" => up_to
    ">" => @period - up_to
    else => @period - below
  }
}

pub fn Due.decide(self, comparison: Comparison, known: Paths) -> Bool? {
  match self {
    :answer(asked, holds) => if comparison == asked { holds } else { none }
    :phase(cycle, count) => {
      other = try cycle.counter.cycle_in(comparison, known)
      if cycle.period % other.period == 0 { other.holds(count) } else { none }
    }
  }
}

// The schedules that a comparison in one of the loops may keep.
pub fn find(writes: Writes, loop_at: Int, comparison: Comparison) -> List<Schedule> {
  if cycle_of(writes, loop_at, comparison) is some(cycle) and not cycle.counter.is_set_back {
    near = cycle.constant.floor().to_int_clamped(0, cycle.period)
    counts = [near, 0, near + 1, cycle.period - 1].map(remainder => remainder - cycle.lead)
    return [true, false].filter_map(holds => {
      count = try counts.first_where(each => cycle.holds(each) == holds)
      Schedule { due: :phase(cycle, count), period: :passes(cycle.period) }
    })
  }

  known = writes.program.paths
  alarm = alarm_in(comparison, known) else return []
  history = history_of(writes, loop_at, alarm.cell) else return []
  period: Period? = if alarm.test.threshold.scale.clock is none {
    history.count_to(alarm, known).map(lap => Period.passes(max(lap.passes, lap.before_first)))
  } else if alarm.is_exact {
    none
  } else {
    history.time_to(alarm.test.threshold, alarm.due, known)
  }

  if period is some(span) { [Schedule { due: alarm.due, period: span }] } else { [] }
}

// A check that a count or the time has risen far enough.
data Alarm { cell: Cell, test: Test, is_exact: Bool, due: Due }

fn alarm_in(comparison: Comparison, known: Paths) -> Alarm? {
  (test, is_exact) = try test_in(comparison, known)
  scale = test.threshold.scale
  is_rising = scale.rate > 0.0 or scale.rate == 0.0 and scale.sign > 0.0
  Alarm {
    cell: try cell_of(test.number, known),
    test: if is_rising { test } else { Test { ..test, threshold: test.threshold.opposite() } },
    is_exact,
    due: :answer(comparison, is_rising != (comparison.operator == "!=")),
  }
}

// `count == 900` is read as `count >= 900`, and is said to be exact.
fn test_in(comparison: Comparison, known: Paths) -> (Test, Bool)? {
  if comparison.operator is not "==" | "!=" {
    return (try terms.test_of(comparison, known, _ => none), false)
  }

  test = try terms.test_of(Comparison { ..comparison, operator: ">=" }, known, _ => none)
  scale = terms.Scale { ..test.threshold.scale, sign: 1.0 }
  limit = test.threshold.limit * test.threshold.scale.sign
  (Test { ..test, threshold: Threshold { scale, limit, is_strict: false } }, true)
}

pub fn cell_of(path: Path, known: Paths) -> Cell? {
  (holder, spot, _) = try notes.reading(path, known)
  :object(owner) = known.way(holder) else return none
  if spot is :key(key) and not notes.is_plain_key(key, known) { none } else { Cell { owner, spot } }
}

// What a cell starts with, and what each pass may do to it.
data History { cell: Cell, starts: List<Write>, changes: List<Setting> }

data Setting { value: Path, at: Int, conditions: List<Condition> }

// Returns none if anything but that loop's own pass can set it later, or if an inner loop does.
fn history_of(writes: Writes, loop_at: Int, cell: Cell) -> History? {
  if writes.may_be_set_unseen(cell.owner, cell.spot) { return none }
  all = writes.to(cell.owner, cell.spot)
  starts = all.filter(write => write.loop_at != loop_at) + writes.defaults(cell.owner, cell.spot)
  if starts.any(write => write.is_later() or writes.counts_exits and write.loop_at is not none) {
    return none
  }

  moments = all.filter(write => write.loop_at == loop_at).map(write => write.note.at)
  var changes = List<Setting>()
  for each in notes.find(writes.loops[loop_at].pass, note => moments.has(note.at)) {
    :put(spot, item) = each.note.act else panic("a write is a put")
    if each.is_in_loop or spot != cell.spot or each.note.targets.size > 1 { return none }
    changes.push(Setting { value: item.path, at: each.note.at, conditions: each.conditions })
  }

  History { cell, starts, changes }
}

// Whether a pass makes it, as far as `answer` tells.
fn Setting.is_made(self, answer: fn(Condition) -> Bool?) -> Bool? {
  var is_sure = true
  for condition in @conditions {
    holds = terms.decide(condition, answer)
    if holds == false { return false }
    is_sure = is_sure and holds == true
  }

  if is_sure { true } else { none }
}

fn Setting.is_made_when(self, due: Due, is_due: Bool, known: Paths) -> Bool? {
  @is_made(condition => {
    :compared(comparison, _) = condition else return none
    (try due.decide(comparison, known)) == is_due
  })
}

// What a value adds to the cell's own, if that's how it's worked out.
fn History.rise_in(self, value: Path, known: Paths) -> F64? {
  (own, rise) = try terms.sum_of(value, known, _ => none).shifted()
  if cell_of(own, known) == @cell { rise } else { none }
}

fn whole(number: F64) -> Int? {
  if number == number.floor() { number.to_int(-max_count, max_count) } else { none }
}

// Past this, a float can't count by ones.
const max_count = 1 << 53

// How a counter reaches its limit. If it starts lower than it starts again, more passes go by
// before it's first due. It's `is_even` if it begins within its lap, and is stepped in every pass.
data Lap { passes: Amount, before_first: Amount, step_at: Int, is_even: Bool }

// Returns none unless it starts again each time.
fn History.count_to(self, alarm: Alarm, known: Paths) -> Lap? {
  Alarm { test, is_exact, due, .. } = alarm
  [step] = @changes.filter(each => @rise_in(each.value, known) == 1.0) else return none
  [rollover] = @changes.filter(each => each != step) else return none
  rolls_over_when_due = rollover.is_made_when(due, true, known) == true
    and rollover.is_made_when(due, false, known) == false
  if not rolls_over_when_due or step.is_made_when(due, false, known) != true { return none }

  // These are all in terms of what a pass begins with.
  steps_after = step.at > rollover.at and (try step.is_made_when(due, true, known))
  again = try whole((try known.number_at(rollover.value)) + (if steps_after { 1.0 } else { 0.0 }))
  (_, _, since) = try notes.reading(test.number, known)
  limit = test.threshold.limit - (if since > step.at { 1.0 } else { 0.0 })
  last = try whole(if test.threshold.is_strict { limit.floor() + 1.0 } else { limit.ceil() })
  start = try terms.range_of(@starts.map(write => write.item.path), known)
  can_miss = F64(last) != limit or again > last or start.high > limit or not @starts_whole()
  if is_exact and can_miss { return none }

  Lap {
    passes: max(last - again, 0) + 1,
    before_first: max(last - (try whole(start.low.floor())), 0),
    step_at: step.at,
    is_even: start.high <= F64(last) and @starts_whole() and step.is_made(_ => none) == true,
  }
}

fn History.starts_whole(self) -> Bool { @starts.all(write => write.item.is_whole) }

// The seconds that a timer takes to go off, if it's then set again.
fn History.time_to(self, threshold: Threshold, due: Due, known: Paths) -> Period? {
  var longest = 0.0
  for write in @starts {
    longest = max(longest, try threshold.seconds_after(write.item.path, known, is_in_setup: true))
  }

  for each in @changes {
    if each.is_made_when(due, false, known) != false { return none }
    seconds = @rise_in(each.value, known).map(rise => rise / threshold.scale.rate)
      else try threshold.seconds_after(each.value, known, is_in_setup: false)
    longest = max(longest, seconds)
  }

  // If there's nothing to clear, it can wait until there is.
  is_set_again = @changes.any(
    each => each.is_made(condition => {
      :compared(comparison, plain) = condition else return none
      if plain is :is_large(_) { true } else { due.decide(comparison, known) }
    }) == true
  )

  if is_set_again { :seconds(longest) } else { none }
}

// Returns none unless it tests a remainder of a counter that goes up by one in every pass.
pub fn cycle_of(writes: Writes, loop_at: Int, comparison: Comparison) -> Cycle? {
  known = writes.program.paths
  (tested, _, _) = try against_constant(comparison, known)
  (number, _) = if remainder_in(tested, known) is some((dividend, period)) {
    known.counter_in(dividend, F64(period))
  } else {
    (tested, 0.0)
  }

  counter = if known.way(number) is :pass_number {
    Counter { cell: none }
  } else {
    history = try history_of(writes, loop_at, try cell_of(number, known))
    history.counter(known) else try history.counter_with_laps(known)
  }

  counter.cycle_in(comparison, known)
}

fn against_constant(comparison: Comparison, known: Paths) -> (Path, Text, F64)? {
  mirrored = match comparison.operator {
    "==" | "!=" => comparison.operator
    "<" | "<=" => comparison.operator.replace("<", ">")
    ">" | ">=" => comparison.operator.replace(">", "<")
    else => return none
  }

  if known.number_at(comparison.right) is some(constant) {
    (comparison.left, comparison.operator, constant)
  } else {
    (comparison.right, mirrored, try known.number_at(comparison.left))
  }
}

fn remainder_in(path: Path, known: Paths) -> (Path, Int)? {
  :worked_out("%", [dividend, divisor]) = known.way(path) else return none
  period = try whole(try known.number_at(divisor))
  if period >= 1 { (dividend, period) } else { none }
}

// It may be kept to a remainder, as it's stepped or on a later line.
fn History.counter(self, known: Paths) -> Counter? {
  if not @starts_whole() or @changes.any(each => each.is_made(_ => none) != true) { return none }
  [step, ..] = @changes else return none
  counter = Counter { cell: @cell, step_at: step.at }
  if @changes.size == 1 and @rise_in(step.value, known) == 1.0 { return counter }

  (stepped, period) = try remainder_in(@changes[@changes.size - 1].value, known)
  wraps_at_once = @changes.size == 1
  is_wrapped = wraps_at_once or @changes.size == 2 and stepped == step.value
  if not is_wrapped or @rise_in(stepped, known) != 1.0 { return none }
  Counter { ..counter, wraps_at: period, wraps_at_once }
}

fn History.counter_with_laps(self, known: Paths) -> Counter? {
  conditions = @changes.flat_map(each => each.conditions)
  laps = conditions.flat_map(each => each.comparisons()).filter_map(comparison => {
    alarm = try alarm_in(comparison, known)
    if alarm.cell == @cell and alarm.test.threshold.scale.clock is none {
      @count_to(alarm, known)
    } else {
      none
    }
  })

  lap = try laps.first_where(each => each.is_even)
  Counter { cell: @cell, step_at: lap.step_at, wraps_at: lap.passes, is_set_back: true }
}

fn Counter.cycle_in(self, comparison: Comparison, known: Paths) -> Cycle? {
  (tested, operator, constant) = try against_constant(comparison, known)
  (dividend, period) = remainder_in(tested, known)
    else if @wraps_at_once and cell_of(tested, known) is not none {
      (tested, try @wraps_at)
    } else {
      return none
    }

  (number, lead) = known.counter_in(dividend, F64(period))
  is_own = if @cell is none {
    known.way(number) is :pass_number
  } else {
    cell_of(number, known) == @cell
  }

  if not is_own or (@wraps_at else period) % period != 0 { return none }
  has_stepped = notes.reading(number, known) is some((_, _, since)) and since > @step_at
  Cycle {
    counter: self,
    period,
    lead: (try whole(lead)) + (if has_stepped { 1 } else { 0 }),
    operator,
    constant,
  }
}

// Whether a timer has this long to go each time that it's set.
pub fn is_never_set_back(writes: Writes, comparison: Comparison, period: F64) -> Bool {
  known = writes.program.paths
  test = terms.test_of(comparison, known, _ => none) else return false
  threshold = if test.threshold.scale.rate > 0.0 {
    test.threshold
  } else {
    test.threshold.opposite()
  }

  (_, spot, _) = notes.reading(test.number, known) else return false
  all = if cell_of(test.number, known) is some(cell) {
    writes.to(cell.owner, spot)
  } else {
    writes.to_any(spot)
  }

  // One that's moved on by its period has to start from the clock, or it would be catching up.
  starts_on_time =
    all.all(write => write.loop_at is not none or known.way(write.item.path) is :clock(_, _, _))
  all.filter(write => write.loop_at is not none).all(write => {
    rise = terms.sum_of(write.item.path, known, _ => none).shifted()
    if rise is some((own, amount)) and notes.reading(own, known)?.1 == spot {
      return starts_on_time and amount / threshold.scale.rate >= period
    }

    threshold.seconds_after(write.item.path, known, is_in_setup: false) is some(wait)
      and wait >= period
  })
}
