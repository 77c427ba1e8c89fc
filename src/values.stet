// What can be told about a Python value without running the program.
import ./bounds { Bounds }
import ./grain { Grain, Operand }
import ./paths { Path }
import ./shares { Remainder }
import ./stamps { Stamp }
import ./syntax { FileSite }

// An object in the heap.
pub type Id = Int

// A reference is old if it may lead to an object from before this pass of the main loop. What's
// only reached through new references was created in this pass.
// One that code acts through has the path of the value that it came from.
pub data Ref { id: Id, is_old: Bool, path: Path = paths.unknown }

pub fn without_paths(refs: [Ref]) -> List<Ref> {
  refs.map(ref => Ref { id: ref.id, is_old: ref.is_old })
}

// The path that they share, if they do.
pub fn path_to(refs: [Ref]) -> Path {
  [first, ..] = refs else return paths.unknown
  if refs.all(ref => ref.path == first.path) { first.path } else { paths.unknown }
}

// Whether one is among them, whichever way it was reached.
pub fn Ref.is_among(self, refs: [Ref]) -> Bool {
  refs.any(ref => ref.id == @id and ref.is_old == @is_old)
}

pub data Value {
  scalar: Scalar = :unknown,
  refs: List<Ref> = [],
  bounds: Bounds = bounds.anything,  // if it's a number
  grain: Grain = grain.whole,
  may_be_none: Bool = false,
  length: Int? = none,          // if it's a tuple
  makers: List<FileSite> = [],  // and the code that made it, or the tuples that went into it
  path: Path = paths.unknown,
}

pub const unset = Value { scalar: :unset, bounds: bounds.no_number }
pub const nothing = Value { scalar: :nothing, bounds: bounds.no_number, may_be_none: true }
pub const fixed = Value { scalar: :fixed(0) }

pub type Scalar =
  | unset  // Nothing has been stored yet.
  | nothing
  | number(F64)
  | text(Text)
  | fixed(depth: Int)  // one of a fixed set, put through this many operations
  | below(F64)         // any whole number from 0 up to this, as a remainder is
  | random             // from 0 to 1
  | clock
  | time(Frozen<Stamp>)         // a date, or anything that's made from parts of the date and time
  | elapsed(since: List<Path>)  // the seconds since a time that keeps being updated
  | size_of(List<Ref>, Portion)
  | room_in(List<Ref>)  // a limit, less the collection's size
  | copy_of(List<Ref>)
  | range(length: Scalar)
  | key_of(List<Ref>)  // a key that's already in the collection
  | test(Condition)
  | drifting  // worked out from its own earlier value, as a counter is
  | unknown

// How much of a collection's size a number is.
pub type Portion =
  | less(F64)   // as in len(a) - 9
  | nearly_all  // the same, where the difference isn't known
  | fraction    // as in len(a) // 2

pub const whole_size = Portion.less(0.0)

pub type Condition =
  | unknown
  | always
  | visitor
  | share(F64)
  | remainder(Remainder)  // a share that goes by a counter
  | timer(seconds: F64, since: List<Path>)  // Assigning to one of these starts it again.
  | is_large(List<Ref>)  // holds once the collection is past some size
  | is_full(List<Ref>, size: F64?)  // holds at exactly one size
  | in_stock(List<Stock>)  // Nothing has failed, which is certain if these items are all there.
  | lacks(List<Ref>, Key)  // The collection doesn't have this key from the clock, and now gets it.
  | labeled(Text, Condition)  // Those with the same label hold at the same times.
  | compared(Comparison, Condition)  // only in a close walk
  | negated(Condition)
  | both(Condition, Condition)

// A value's own truth is `value != 0`.
pub data Comparison { operator: Text, left: Path, right: Path }

// The same, without what it compares.
pub fn Condition.plain(self) -> Condition {
  match self {
    :compared(_, inner) => inner
    :labeled(label, inner) => :labeled(label, inner.plain())
    :negated(inner) => inner.plain().opposite()
    :both(first, second) => first.plain().and_also(second.plain())
    else => self
  }
}

pub fn Condition.comparisons(self) -> List<Comparison> {
  match self {
    :compared(comparison, _) => [comparison]
    :negated(inner) | :labeled(_, inner) => inner.comparisons()
    :both(first, second) => first.comparisons() + second.comparisons()
    else => []
  }
}

// What's known of a key that's added. If the clock says when there's a new one, `period` is the
// seconds in between. Keys with the same `spelling` are equal.
pub data Key {
  period: F64? = none,
  spelling: Text? = none,
  may_be_old: Bool = false,
  new_after: List<Rise> = [],  // It's new after all if the program has one of these.
}

// A counter that only ever goes up does so whenever this stretch of code runs.
pub data Rise { name: Text, stretch: Int }

// The number of items that some code needs a collection to have, at least or exactly.
pub data Stock { refs: List<Ref>, count: Int = 1, is_exact: Bool = false }

// A value that feeds itself gets deeper each time that the program is walked, and no real key takes
// this many operations to work out.
const max_fixed_depth = 16

// Returns a value that stands for either of the two.
pub fn Value.join(self, other: Value) -> Value {
  var value = Value { ..copy self, refs: merged(@refs, other.refs) }
  value.join_all_but_refs(other)
  if @gives_way_to(other) { value.path = other.path }
  if other.gives_way_to(self) { value.path = @path }
  value
}

// What's missing or new can't be mistaken for an old object.
fn Value.gives_way_to(self, other: Value) -> Bool {
  @scalar is :unset | :nothing
    or not @refs.is_empty()
      and not @refs.any(ref => ref.is_old)
      and other.refs.any(ref => ref.is_old)
}

// Its references, for code to act through.
pub fn Value.reached(self) -> List<Ref> { @refs.map(ref => Ref { ..ref, path: @path }) }

pub fn Value.without_paths(take self) -> Value {
  Value { ..self, scalar: @scalar.without_paths(), refs: without_paths(@refs), path: paths.unknown }
}

pub fn Scalar.without_paths(self) -> Scalar {
  match self {
    :size_of(refs, portion) => :size_of(without_paths(refs), portion)
    :room_in(refs) => :room_in(without_paths(refs))
    :copy_of(refs) => :copy_of(without_paths(refs))
    :key_of(refs) => :key_of(without_paths(refs))
    :elapsed(_) => :elapsed([])
    :range(length) => :range(length.without_paths())
    :test(condition) => :test(condition.without_paths())
    else => self
  }
}

fn Condition.without_paths(self) -> Condition {
  match self {
    :is_large(refs) => :is_large(without_paths(refs))
    :is_full(refs, size) => :is_full(without_paths(refs), size)
    :timer(seconds, _) => :timer(seconds, [])
    :remainder(test) => :share(test.share())
    :negated(inner) => :negated(inner.without_paths())
    :both(a, b) => :both(a.without_paths(), b.without_paths())
    else => self
  }
}

fn Value.join_all_but_refs(edit self, other: Value) {
  if @scalar is :unset {
    @length = other.length
    @path = other.path
  } else if other.scalar is not :unset {
    if other.length != @length { @length = none }
    if other.path != @path { @path = paths.unknown }
  }

  @scalar = @scalar.join(other.scalar)
  @bounds = @bounds.join(other.bounds)
  @grain = @grain.join(other.grain)
  @may_be_none = @may_be_none or other.may_be_none
  if not other.makers.is_empty() and other.makers != @makers {
    @makers = Set.of(@makers + other.makers).into_list()
  }
}

pub fn joined(all: [Value]) -> Value {
  if all is [only] { return only }
  var value = unset, refs = Set<Ref>()
  for at, each in all {
    value.join_all_but_refs(each)
    if at == 0 or each.refs != all[at - 1].refs { refs.extend(each.refs) }
  }

  value.refs = refs.into_list()
  value
}

// Its scalar, allowing for a whole number that's kept between constants, and a fraction's
// remainder.
pub fn Value.as_key(self) -> Scalar {
  if @grain is :wrapped and @scalar is not :key_of(_) { return :unknown }
  is_kept = @bounds.is_fixed_set() and @scalar is not :unset | :time(_) and not @scalar.is_fixed()
  if is_kept { fixed.scalar } else { @scalar }
}

// The same, with only so many digits of its fraction.
pub fn Value.rounded(self) -> Value {
  is_kept = @grain is :wrapped and @bounds.is_finite() and not @scalar.is_fixed()
  Value { ..self, scalar: if is_kept { fixed.scalar } else { @scalar }, grain: @grain.settled() }
}

pub fn Value.operand(self) -> Operand {
  number = if @scalar is :number(n) { some(n) } else { none }
  Operand { grain: @grain, is_fixed: @as_key().is_fixed(), number }
}

// Its bounds, allowing for a constant whose value isn't known.
pub fn Value.extent(self) -> Bounds {
  match @scalar {
    :unset | :nothing | :text(_) => bounds.anything
    :time(_) => @bounds
    :test(_) => bounds.whole(0.0, 1.0)
    else => if @scalar.is_fixed() and not @bounds.is_finite() {
      bounds.some_constant
    } else {
      @bounds
    }
  }
}

// Whatever is worked out once, before the main loop, stays as it is.
pub fn Value.frozen(self) -> Value {
  var value = Value { ..self, scalar: @scalar.frozen(), grain: @grain.settled() }
  if value.scalar is not :unset | :nothing {
    value.bounds = if value.scalar is :text(_) { bounds.anything } else { value.extent().frozen() }
  }

  value
}

// Returns none unless it holds the date, and so is new only when the clock has moved on.
pub fn Value.dated_key(self) -> Key? {
  :time(stamp) = @scalar else return none
  Key { period: try stamp.pace(), spelling: stamp.spelling, may_be_old: true }
}

pub fn Value.is_key_of(self, collections: [Ref]) -> Bool {
  @scalar is :key_of(owners) and collections.all(collection => collection.is_among(owners))
}

fn merged(first: [Ref], second: [Ref]) -> List<Ref> {
  if first.is_empty() { return copy second }
  if second.is_empty() or first == second { return copy first }
  var refs = Set.of(first)
  refs.extend(second)
  refs.into_list()
}

fn Scalar.join(self, other: Scalar) -> Scalar {
  match (self, other) {
    (:unset, _) => other
    (_, :unset) => self
    (:size_of(a, first), :size_of(b, second)) =>
      :size_of(merged(a, b), if first == second { first } else { :nearly_all })
    (:room_in(a), :room_in(b)) => :room_in(merged(a, b))
    (:copy_of(a), :copy_of(b)) => :copy_of(merged(a, b))
    (:range(a), :range(b)) => :range(a.join(b))
    (:key_of(a), :key_of(b)) => :key_of(merged(a, b))
    (:key_of(_), _) if other.is_fixed() => self
    (_, :key_of(_)) if @is_fixed() => other
    (:test(a), :test(b)) => :test(a.join(b))
    (:time(a), :time(b)) => of_time(a.join(b))
    (:time(stamp), _) if other.is_fixed() => of_time(stamp.or_fixed(other.depth()))
    (_, :time(stamp)) if @is_fixed() => of_time(stamp.or_fixed(@depth()))
    _ if self == other => self
    (:elapsed(_), :elapsed(_)) => :elapsed([])
    (:drifting, _) | (_, :drifting) => :drifting
    _ if @is_fixed() and other.is_fixed() => :fixed(max(@depth(), other.depth()))
    else => :unknown
  }
}

fn Condition.join(self, other: Condition) -> Condition {
  match (self, other) {
    (:is_large(a), :is_large(b)) => :is_large(merged(a, b))
    (:is_full(a, size), :is_full(b, same)) =>
      :is_full(merged(a, b), if size == same { size } else { none })
    (:negated(a), :negated(b)) => :negated(a.join(b))
    (:both(a, b), :both(c, d)) => :both(a.join(c), b.join(d))
    _ if self == other => self
    else => if @without_paths() == other.without_paths() { @without_paths() } else { :unknown }
  }
}

pub fn Condition.opposite(self) -> Condition {
  match self {
    :negated(condition) => condition
    :unknown => :unknown
    else => :negated(self)
  }
}

// The collections whose sizes or contents it depends on.
pub fn Condition.checks(self) -> List<List<Ref>> {
  match self {
    :is_large(refs) | :is_full(refs, _) | :lacks(refs, _) => [refs]
    :in_stock(stocks) => stocks.map(stock => stock.refs)
    :negated(inner) | :labeled(_, inner) => inner.checks()
    :both(first, second) => first.checks() + second.checks()
    else => []
  }
}

pub const never_holds = Condition.negated(:always)

pub fn Condition.and_also(take self, take other: Condition) -> Condition {
  if self == :always or other == never_holds { return other }
  if other == :always or self == never_holds { return self }
  if self == :unknown and other == :unknown { :unknown } else { :both(self, other) }
}

pub fn Condition.or_else(self, other: Condition) -> Condition {
  @opposite().and_also(other.opposite()).opposite()
}

pub fn Condition.has_timer(self) -> Bool {
  match self {
    :timer(_, _) => true
    :negated(inner) | :labeled(_, inner) => inner.has_timer()
    :both(first, second) => first.has_timer() or second.has_timer()
    else => false
  }
}

// If it needs both a visitor and a timer, returns the timer's period.
pub fn Condition.cooldown(self) -> F64? {
  if @needs_visitor() { @longest_timer() } else { none }
}

pub fn Condition.needs_visitor(self) -> Bool {
  match self {
    :visitor => true
    :both(a, b) => a.needs_visitor() or b.needs_visitor()
    :negated(:both(a, b)) => a.opposite().needs_visitor() and b.opposite().needs_visitor()
    else => false
  }
}

fn Condition.longest_timer(self) -> F64? {
  match self {
    :timer(seconds, _) => seconds
    :both(a, b) => [a.longest_timer(), b.longest_timer()].filter_map(each => each).max()
    else => none
  }
}

// Whether it's always one of a fixed set, however long the program runs.
pub fn Scalar.is_fixed(self) -> Bool {
  if self is :time(stamp) { return stamp.is_fixed() }
  self is :nothing | :number(_) | :text(_) | :fixed(_) | :below(_) | :test(_)
}

fn Scalar.depth(self) -> Int {
  match self {
    :fixed(depth) => depth
    :time(stamp) => stamp.depth
    else => 0
  }
}

// The same, but a remainder of a part of the time is like any other.
pub fn Scalar.as_number(self) -> Scalar {
  if self is :time(stamp) and stamp.below is some(limit) { :below(limit) } else { self }
}

pub fn of_time(take stamp: Stamp) -> Scalar { :time(Frozen.of(stamp)) }

pub fn Scalar.stamp(self) -> Stamp? {
  match self {
    :time(stamp) => stamp.value
    :clock => stamps.seconds_since_start
    else => none
  }
}

pub fn Scalar.frozen(self) -> Scalar {
  if self is :unset | :nothing | :number(_) | :text(_) | :range(:number(_)) {
    self
  } else {
    :fixed(0)
  }
}

// The result of any function that depends only on these.
pub fn computed_from(inputs: [Scalar]) -> Scalar {
  if inputs.has(:drifting) { return :drifting }
  if not inputs.all(input => input.is_fixed() or input is :time(_)) { return :unknown }
  depth = (inputs.map(input => input.depth()).max() else 0) + 1
  if depth > max_fixed_depth { return :drifting }
  times = inputs.filter_map(input => input.stamp())
  var stamp = copy times.first() else return :fixed(depth)
  for each in times { stamp = stamp.with_parts_of(each) }
  spellings = inputs.filter_map(input => input.spelling())
  if spellings.size == inputs.size { stamp.spelling = "({spellings.join(",")})" }
  of_time(Stamp { ..stamp, depth })
}

fn Scalar.spelling(self) -> Text? {
  match self {
    :number(number) => "{number}"
    :text(text) => text
    :time(stamp) => stamp.spelling
    else => none
  }
}

pub fn operate(operator: Str, left: Scalar, right: Scalar) -> Scalar {
  if right is :number(n)
      and left.depth() < max_fixed_depth
      and left.stamp()?.scaled(operator, n) is some(stamp) {
    if left is not :clock or operator is not "+" | "-" { return of_time(stamp) }
  }

  match (left, operator, right) {
    (:text(_), "%", _) | (:fixed(_), "%", :time(_)) => computed_from([left, right])
    (:time(part), "%", :number(n)) if n >= 1.0 and part.is_fixed() => {
      of_time(Stamp { ..part, below: n, layout: [] })
    }
    (_, "%", :number(n)) if n >= 1.0 => :below(n)
    (_, "%", _) if right.is_limit() => :fixed(0)
    (_, "&", :number(mask)) if mask >= 0.0 => :fixed(0)
    (:number(a), _, :number(b)) => calculate(operator, a, b)
    (:size_of(refs, _), "/" | "//", _) if right.is_limit() => :size_of(refs, :fraction)
    (:size_of(refs, :less(less)), "+", :number(n)) => :size_of(refs, :less(less - n))
    (:size_of(refs, :less(less)), "-", :number(n)) => :size_of(refs, :less(less + n))
    (:size_of(refs, :less(_)), "+" | "-", _) if right.is_limit() => :size_of(refs, :nearly_all)
    (:size_of(_, _), "+" | "-", _) if right.is_limit() => left
    (_, "-", :size_of(refs, _)) if left.is_limit() => :room_in(refs)
    (:clock, "-", _) if not right.is_fixed() => :elapsed([])
    (:time(stamp), "-", _) if stamp.layout == stamps.now.layout and not right.is_fixed() =>
      :elapsed([])
    else => computed_from([left, right])
  }
}

fn calculate(operator: Str, a: F64, b: F64) -> Scalar {
  answer = match operator {
    "+" => a + b
    "-" => a - b
    "*" => a * b
    "/" => a / b
    "//" => (a / b).floor()
    "**" => a.pow(b)
    else => return :fixed(1)
  }

  if answer.is_finite() { :number(answer) } else { :fixed(1) }
}

// Whether a size that's held below this is bounded. A setting from outside counts.
pub fn Scalar.is_limit(self) -> Bool {
  self is not :drifting | :size_of(_, _) | :elapsed(_) and @stamp()?.period != 0.0
}

pub fn compare(operator: Str, left: Scalar, right: Scalar) -> Condition {
  match operator {
    ">" | ">=" => exceeds(left, right)
    "<" | "<=" => exceeds(right, left)
    "==" => if left is :size_of(_, _) { equals(left, right) } else { equals(right, left) }
    "!=" => compare("==", left, right).opposite()
    else => :unknown
  }
}

// How often `x operator n` holds, where x is a remainder or a throw of the dice below `limit`.
pub fn share_of_range(x: Bounds, limit: F64, operator: Str, n: F64) -> Condition {
  low = if x.low == 1.0 { 1.0 } else { 0.0 }
  hits = match operator {
    "<" | "<=" if x.step is none => n - low
    "<" => n.ceil() - low
    "<=" => n.floor() + 1.0 - low
    "==" if low <= n < limit and n == n.floor() => 1.0
    "!=" => return share_of_range(x, limit, "==", n).opposite()
    else => return :unknown
  }

  if 0.0 < hits <= limit - low { :share(hits / (limit - low)) } else { :unknown }
}

fn exceeds(left: Scalar, right: Scalar) -> Condition {
  match (left, right) {
    (:size_of(refs, _), _) if right.is_limit() => :is_large(refs)
    (_, :size_of(refs, _)) if left.is_limit() => :negated(:is_large(refs))
    (:room_in(refs), :number(_)) => :negated(:is_large(refs))
    (:elapsed(since), :number(seconds)) if seconds > 0.0 => :timer(seconds, since)
    (:number(seconds), :elapsed(since)) if seconds > 0.0 => :negated(:timer(seconds, since))
    (:number(n), :random) if 0.0 < n < 1.0 => :share(n)
    (:random, :number(n)) if 0.0 < n < 1.0 => :share(1.0 - n)
    else => :unknown
  }
}

fn equals(left: Scalar, right: Scalar) -> Condition {
  match (left, right) {
    (:size_of(refs, _), :number(n)) if n == 0.0 => :negated(:is_large(refs))
    (:size_of(refs, :less(less)), :number(n)) => :is_full(refs, n + less)
    (:size_of(refs, _), _) if right.is_limit() => :is_full(refs, none)
    (:nothing, :number(_)) => never_holds
    else => :unknown
  }
}
