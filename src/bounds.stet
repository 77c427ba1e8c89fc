// The least and the most that a number can be. A whole number that has both is one of a fixed set.

pub data Bounds {
  low: F64,
  high: F64,
  step: Stride? = none,       // If it's known to be whole, it's a multiple of this.
  is_constant: Bool = false,  // It stays the same all season, though it may not be known.
}

pub type Stride = Int where it >= 0

const infinity = F64.infinity()

// Stands in for the size of a constant that isn't known. It's prime, so that only a counter that
// goes up by 1 is sure to meet it.
const far = 1_000_000_007.0

pub const anything = Bounds { low: -infinity, high: infinity }
pub const no_number = Bounds { low: infinity, high: -infinity, step: 0, is_constant: true }
pub const some_constant = Bounds { low: -far, high: far, step: 1, is_constant: true }
pub const some_length = Bounds { ..some_constant, low: 1.0 }

pub fn exactly(number: F64) -> Bounds {
  step: Stride? = if number == number.floor() {
    number.abs().to_int(0, Int.max_value())
  } else {
    none
  }

  Bounds { low: number, high: number, step, is_constant: true }
}

pub fn whole(low: F64, high: F64 = infinity) -> Bounds { Bounds { low, high, step: 1 } }

pub fn Bounds.is_empty(self) -> Bool { @low > @high }

pub fn Bounds.is_finite(self) -> Bool { @low > -infinity and @high < infinity }

pub fn Bounds.is_fixed_set(self) -> Bool { @is_finite() and @step is not none }

pub fn Bounds.may_be_zero(self) -> Bool { @low <= 0.0 <= @high }

// Whether the source shows that it may be this low, and doesn't just leave that open.
pub fn Bounds.is_known_to_reach(self, number: F64) -> Bool { -far < @low <= number }

// Whether they're within `wider`, and there's no telling from either where a number stops.
pub fn Bounds.is_much_like(self, wider: Bounds) -> Bool {
  not @is_finite()
    and wider.join(self) == wider
    and (@low.is_finite(), @high.is_finite(), @step is none)
      == (wider.low.is_finite(), wider.high.is_finite(), wider.step is none)
}

// A number that's worked out before the main loop is a constant, though it may not be known which.
pub fn Bounds.frozen(self) -> Bounds {
  if @low >= @high { return Bounds { ..self, is_constant: true } }
  low = if @low >= 1.0 { 1.0 } else { max(@low.floor(), -far) }
  Bounds { ..some_constant, low, step: @step.map(_ => 1) }
}

fn common_step(a: Bounds, b: Bounds) -> Stride? { (try a.step).gcd(try b.step) }

pub fn Bounds.join(self, other: Bounds) -> Bounds {
  if @is_empty() { return other }
  if other.is_empty() or self == other { return self }
  Bounds { low: min(@low, other.low), high: max(@high, other.high), step: common_step(self, other) }
}

// The walk is repeated until no bounds change. So those that keep changing go up in leaps, and then
// to infinity. The first few changes are exact, which a check such as `slot == 10` depends on.
pub fn Bounds.widened(self, other: Bounds, changes: Int) -> Bounds {
  both = @join(other)
  if both.is_empty() { return both }
  Bounds {
    ..both,
    low: if both.low < @low { -leap(-both.low, changes) } else { @low },
    high: if both.high > @high { leap(both.high, changes) } else { @high },
  }
}

fn leap(end: F64, changes: Int) -> F64 {
  if changes < 4 and end.abs() < 1e12 { return end }
  [1e12, 1e13].first_where(rung => rung >= end) else infinity
}

// Where a loop of limited length leaves a number that it keeps moving.
pub fn Bounds.stretched(self) -> Bounds { @plus(Bounds { ..some_constant, is_constant: false }) }

pub fn operate(operator: Str, left: Bounds, right: Bounds) -> Bounds {
  if left.is_empty() or right.is_empty() { return no_number }
  result = match operator {
    "+" => left.plus(right)
    "-" => left.plus(right.negated())
    "*" => left.times(right)
    "/" => left.over(right)
    "//" => left.over(right).rounded()
    "%" if right.low > 0.0 => Bounds { low: 0.0, high: right.high, step: common_step(left, right) }
    else => anything
  }

  Bounds { ..result, is_constant: left.is_constant and right.is_constant }
}

fn Bounds.plus(self, other: Bounds) -> Bounds {
  Bounds { low: @low + other.low, high: @high + other.high, step: common_step(self, other) }
}

fn Bounds.negated(self) -> Bounds { Bounds { ..self, low: -@high, high: -@low } }

fn Bounds.times(self, other: Bounds) -> Bounds {
  corners = [@low, @high].flat_map(a => {
    [other.low, other.high].map(b => if a == 0.0 or b == 0.0 { 0.0 } else { a * b })
  })

  sorted = corners.sorted_by(corner => corner)
  step: Stride? = if common_step(self, other) is none { none } else { 1 }
  Bounds { low: sorted[0], high: sorted[3], step }
}

fn Bounds.over(self, divisor: Bounds) -> Bounds {
  if divisor.may_be_zero() { return anything }
  @times(Bounds { low: 1.0 / divisor.high, high: 1.0 / divisor.low })
}

// Whichever way it's rounded.
pub fn Bounds.rounded(self) -> Bounds {
  Bounds { ..self, low: @low.floor(), high: @high.ceil(), step: @step else 1 }
}

pub fn Bounds.abs(self) -> Bounds { @larger(@negated()).larger(exactly(0.0)) }

pub fn Bounds.larger(self, other: Bounds) -> Bounds {
  if @is_empty() or other.is_empty() { return no_number }
  Bounds { ..@join(other), low: max(@low, other.low) }
}

pub fn Bounds.smaller(self, other: Bounds) -> Bounds {
  @negated().larger(other.negated()).negated()
}

// What's left of these bounds once `self operator limit` is known to hold.
pub fn Bounds.narrowed(self, operator: Str, limit: Bounds) -> Bounds {
  if @is_empty() or limit.is_empty() { return self }
  result = match operator {
    "<" if @step is not none => Bounds { ..self, high: min(@high, limit.high.ceil() - 1.0) }
    "<" | "<=" => Bounds { ..self, high: min(@high, limit.high) }
    ">" => @negated().narrowed("<", limit.negated()).negated()
    ">=" => @negated().narrowed("<=", limit.negated()).negated()
    "==" => Bounds { ..@narrowed("<=", limit).narrowed(">=", limit), step: limit.step else @step }
    "!=" if limit.is_constant and limit.step is not none => @short_of(limit)
    else => self
  }

  if result.is_empty() { no_number } else if @is_constant { self } else { result }
}

// A whole number that hasn't passed a limit, and isn't at it, is at least a step short of it. It's
// taken to get that far at once, as it would take a walk for each step to find out.
fn Bounds.short_of(self, limit: Bounds) -> Bounds {
  if @low == @high and @low == limit.low and @high == limit.high { return no_number }
  step = F64(@step else 0)
  if step == 0.0 { return self }
  if @low < limit.high and @high <= limit.high {
    return Bounds { low: @low, high: ((limit.high - 1.0) / step).floor() * step, step: @step }
  }

  if @low < limit.low { return self }
  Bounds { low: ((limit.low + 1.0) / step).ceil() * step, high: @high, step: @step }
}
