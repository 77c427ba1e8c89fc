// Reads a path as arithmetic, and a comparison as a limit on one number.
import ./clocks
import ./balance { Amount }
import ./paths { Path, Paths }
import ./values { Comparison, Condition }

// A constant, plus a multiple of each of some numbers that aren't worked out from others.
pub data Sum { constant: F64 = 0.0, terms: Map<Path, F64> = Map() }

// Paths share their parts, so reading one right down could take very long.
const max_depth = 12

// `value_of` gives any other paths that are known to be constants.
pub fn sum_of(path: Path, known: Paths, value_of: fn(Path) -> F64?, depth: Int = 0) -> Sum {
  if (known.number_at(path) else value_of(path)) is some(constant) { return Sum { constant } }
  plain = Sum { terms: Map.of_pairs([(path, 1.0)]) }
  :worked_out(operator, [left, right]) = known.way(path) else return plain
  if depth == max_depth { return plain }
  a = sum_of(left, known, value_of, depth + 1)
  b = sum_of(right, known, value_of, depth + 1)
  match operator {
    "+" => a.plus(b)
    "-" => a.plus(b.times(-1.0))
    "*" if a.terms.is_empty() => b.times(a.constant)
    "*" if b.terms.is_empty() => a.times(b.constant)
    "/" if b.terms.is_empty() and b.constant != 0.0 => a.over(b.constant)
    else => plain
  }
}

fn Sum.plus(self, other: Sum) -> Sum {
  var sum = Sum { constant: @constant + other.constant, terms: @terms }
  for path, factor in other.terms { sum.terms.get_or_insert(path, 0.0) += factor }
  sum.terms.retain((_, factor) => factor != 0.0)
  sum
}

fn Sum.times(self, factor: F64) -> Sum {
  terms = Map.of_pairs(@terms.map((path, each) => (path, each * factor)))
  Sum { constant: @constant * factor, terms }
}

fn Sum.over(self, divisor: F64) -> Sum {
  terms = Map.of_pairs(@terms.map((path, each) => (path, each / divisor)))
  Sum { constant: @constant / divisor, terms }
}

// Returns none unless it's just one number plus a constant.
pub fn Sum.shifted(self) -> (Path, F64)? {
  [path] = @terms.keys() else return none
  if @terms[path] == 1.0 { (path, @constant) } else { none }
}

// The least and the most that a number can be.
pub data Range { low: F64, high: F64 }

pub fn Range.join(self, other: Range) -> Range {
  Range { low: min(@low, other.low), high: max(@high, other.high) }
}

// Returns none unless every one is a constant, or is drawn between constants.
pub fn range_of(all: [Path], known: Paths, depth: Int = 0) -> Range? {
  var range: Range? = none
  for path in all {
    each = try sum_of(path, known, _ => none, depth).range(known, depth)
    range = (range else each).join(each)
  }

  range
}

fn Sum.range(self, known: Paths, depth: Int) -> Range? {
  var range = Range { low: @constant, high: @constant }
  for path, factor in @terms {
    if depth == max_depth { return none }
    term = try range_of_term(path, known, depth + 1)
    range.low += min(term.low * factor, term.high * factor)
    range.high += max(term.low * factor, term.high * factor)
  }

  range
}

fn range_of_term(path: Path, known: Paths, depth: Int) -> Range? {
  match known.way(path) {
    :either(choices) => range_of(choices[1..], known, depth)
    :worked_out("int" | "round" | "math.floor" | "math.ceil", [inner]) => {
      exact = try range_of([inner], known, depth)
      Range { low: exact.low.floor(), high: exact.high.ceil() }
    }
    else => known.bounds.get(path).map(found => Range { low: found.low, high: found.high })
  }
}

// How an age is told from a number: it's the number times `sign`, plus the clock times `rate`.
pub data Scale { sign: F64, clock: Text? = none, rate: F64 = 0.0 }

// It holds once an age is past `limit`, or at it if it's not strict.
pub data Threshold { scale: Scale, limit: F64, is_strict: Bool }

pub fn Threshold.opposite(self) -> Threshold {
  scale = Scale { sign: -@scale.sign, clock: @scale.clock, rate: -@scale.rate }
  Threshold { scale, limit: -@limit, is_strict: not @is_strict }
}

pub fn Threshold.implies(self, other: Threshold) -> Bool {
  @scale == other.scale
    and (@limit > other.limit or @limit == other.limit and (@is_strict or not other.is_strict))
}

// More steps than this aren't taken one by one.
const max_steps_taken = 1_000_000.0

// How many steps a number takes to meet it, as Python would round them. Returns none if it never
// does, or if that takes more than can be counted.
pub fn Threshold.steps_from(self, start: F64, step: F64) -> Amount? {
  pace = step * @scale.sign
  var age = start * @scale.sign
  estimate = (@limit - age) / pace
  if not (pace > 0.0) or not (max(age.abs(), @limit.abs()) / pace < 1e15) { return none }
  if estimate > max_steps_taken {
    if age != age.floor() or pace != pace.floor() {
      // Each step may be rounded down, by a part in 2^53 of the number that it gives.
      return (estimate / (1.0 - max(age.abs(), @limit.abs()) / pace * F64.epsilon()) + 1.0).ceil()
        .to_int(0, 1 << 60)
    }

    return (if @is_strict { estimate.floor() + 1.0 } else { estimate.ceil() }).to_int(0, 1 << 60)
  }

  var steps = 0
  while age < @limit or age == @limit and @is_strict {
    age += pace
    steps += 1
  }

  steps
}

// `lead` is what the comparison adds to the number first, as in `life - 2 > 0`.
pub data Test { number: Path, threshold: Threshold, lead: F64 }

// Returns none unless it's a number that's kept to a constant, as in `max(life - 1, 0)`. Otherwise
// it gives that number, and the threshold that's met once it would be held back.
pub fn clamp_in(path: Path, known: Paths) -> (Path, Threshold)? {
  :worked_out(function, [a, b]) = known.way(path) else return none
  if function is not "min" | "max" { return none }
  (number, end) = if known.number_at(a) is some(end) {
    (b, end)
  } else {
    (a, try known.number_at(b))
  }

  sign = if function == "min" { 1.0 } else { -1.0 }
  (number, Threshold { scale: Scale { sign }, limit: end * sign, is_strict: false })
}

// Returns none unless it's an inequality in one number, and perhaps the time.
pub fn test_of(comparison: Comparison, known: Paths, value_of: fn(Path) -> F64?) -> Test? {
  // A clamp makes no difference to a limit that comes no later than it does.
  if clamp_in(comparison.left, known) is some((number, end)) {
    test = try test_of(Comparison { ..copy comparison, left: number }, known, value_of)
    on_own = try test_of(Comparison { ..copy comparison, left: paths.unknown }, known, value_of)
    is_met = end.implies(on_own.threshold) or end.implies(on_own.threshold.opposite())
    return if is_met { test } else { none }
  }

  left = sum_of(comparison.left, known, value_of)
  right = sum_of(comparison.right, known, value_of)
  excess = match comparison.operator {
    ">" | ">=" => left.plus(right.times(-1.0))
    "<" | "<=" => right.plus(left.times(-1.0))
    else => return none
  }

  (clock, rate, rest) = try excess.without_clock(known, is_in_setup: false)
  [number] = rest.terms.keys() else return none
  size = rest.terms[number].abs()
  scale = Scale { sign: rest.terms[number] / size, clock, rate: rate / size }
  is_strict = comparison.operator is ">" | "<"
  lead = (left.shifted() else right.shifted())?.1 else 0.0
  Test { number, threshold: Threshold { scale, limit: -rest.constant / size, is_strict }, lead }
}

// Returns the clock that it reads, how fast that makes it rise each second, and the rest. A reading
// from before the main loop doesn't tell the time in a pass.
fn Sum.without_clock(self, known: Paths, is_in_setup: Bool) -> (Text?, F64, Sum)? {
  var clock: Text? = none, rate = 0.0, rest = Sum { constant: @constant }
  for path, factor in @terms {
    if known.way(path) is :clock(name, is_in_pass, _) and (is_in_pass or is_in_setup) {
      if clock is some(other) and other != name { return none }
      clock = name
      rate += factor * (clocks.named(name)?.ticks_per_second else panic("it's a clock"))
    } else {
      rest.terms[path] = factor
    }
  }

  (clock, rate, rest)
}

// The most seconds until it holds of this stamp. Returns none unless the stamp is from its clock.
// Before the main loop a constant will do too, since no clock starts below 0.
pub fn Threshold.seconds_after(self, stamp: Path, known: Paths, is_in_setup: Bool) -> F64? {
  (clock, rate, rest) = try sum_of(stamp, known, _ => none).without_clock(known, is_in_setup)
  is_same_clock = clock == @scale.clock and (rate / @scale.rate - 1.0).abs() < 1e-12
  if @scale.sign > 0.0 or @scale.rate <= 0.0 { return none }
  if not is_same_clock and not (is_in_setup and clock is none) { return none }
  max((@limit + (try rest.range(known, 0)).high) / @scale.rate, 0.0)
}

// Whether a condition holds, given what `answer` knows of its parts.
pub fn decide(condition: Condition, answer: fn(Condition) -> Bool?) -> Bool? {
  if answer(condition) is some(holds) { return holds }
  match condition {
    :always => true
    :labeled(_, inner) => decide(inner, answer)
    :negated(inner) => not (try decide(inner, answer))
    :both(first, second) => match (decide(first, answer), decide(second, answer)) {
      (some(false), _) | (_, some(false)) => false
      (some(true), some(true)) => true
      else => none
    }
    else => none
  }
}
