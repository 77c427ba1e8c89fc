// The bounds of the program's numbers.
part of walk

// Returns none unless it's a standard function that says something of its result's bounds.
fn Walker.bounds_of_call(self, name: Str, call: Call, result: Scalar) -> Bounds? {
  match (name, call.arguments) {
    ("int" | "round" | "math.floor" | "math.ceil" | "math.trunc", [x])
        if call.keywords.is_empty() => {
      x.extent().rounded()
    }
    ("abs", [x]) => x.extent().abs()
    ("min" | "max", [first, _, ..]) if call.keywords.is_empty() => {
      var best = first.extent()
      for each in call.arguments[1..] {
        best = if name == "min" { best.smaller(each.extent()) } else { best.larger(each.extent()) }
      }

      best
    }
    ("numpy.clip", [x, low, high]) => x.extent().larger(low.extent()).smaller(high.extent())
    ("len", _) => if @settle(result).is_fixed() { bounds.some_length } else { bounds.whole(0.0) }
    else => if result.is_fixed() { bounds_of_draw(name, call) } else { none }
  }
}

fn bounds_of_draw(name: Str, call: Call) -> Bounds? {
  match (try dice.known_in_full(name), call.arguments) {
    (:whole_below, [high]) => bounds.whole(0.0, high.extent().high)
    (:whole_through | :whole_below, [low, high]) =>
      bounds.whole(low.extent().low, high.extent().high)
    else => none
  }
}

// Learns from a test that has passed or failed.
fn Walker.narrow(edit self, test: Expression, holds: Bool) {
  if not @is_in_pass() { return }
  match test {
    :negation(inner) => @narrow(inner, not holds)
    :both(left, right) if holds => for each in [left, right] { @narrow(each, holds) }
    :either(left, right) if not holds => for each in [left, right] { @narrow(each, holds) }
    :comparison(written, left, right) => {
      (opposite, _) = relatives(written) else return
      operator = if holds { written[..] } else { opposite }
      (_, mirrored) = relatives(operator) else panic("a comparison's opposite is one too")
      @narrow_side(left, operator, right)
      @narrow_side(right, mirrored, left)
    }
    else => @narrow_side(test, if holds { "!=" } else { "==" }, :number(0.0))
  }
}

// A comparison's opposite, and what it is with its sides swapped.
table relatives(operator: Str) -> (Str, Str)? {
  "<"  => (">=", ">")
  "<=" => (">", ">=")
  ">"  => ("<=", "<")
  ">=" => ("<", "<=")
  "==" => ("!=", "==")
  "!=" => ("==", "!=")
  else => none
}

fn Walker.narrow_side(edit self, side: Expression, operator: Str, limit: Expression) {
  match side {
    :operation(_, "+", inner, :number(amount)) => @narrow_name(inner, operator, limit, less: amount)
    else => @narrow_name(side, operator, limit, less: 0.0)
  }
}

fn Walker.narrow_name(edit self, name: Expression, operator: Str, limit: Expression, less: F64) {
  if not calls_nothing(name) or not calls_nothing(limit) { return }
  handle = @handle_of(name) else return
  var before = bounds.no_number
  for place in handle.places {
    before = before.join(@bounds_in(place))
    if @so_far.held.get(place) is some(held) and held.via != handle.via {
      before = before.join(@heap.bounds_in(place))
    }
  }

  if before == bounds.anything and operator is "==" | "!=" { return }
  after =
    before.narrowed(operator, bounds.operate("-", @glance(limit).extent(), bounds.exactly(less)))
  if after == before { return }
  @take_over(handle)
  @hold(handle, after)
}

fn Walker.handle_of(edit self, name: Expression) -> Handle? {
  match name {
    :variable(scope, field) => Handle { places: [Place { owner: @frame_of(scope).id, field }] }
    :attribute(_, owner, field) => @field_handle(owner, @glance(owner).refs, field)
    :index(_, owner, key) => @item_handle(owner, @glance(owner), @glance(key))
    else => none
  }
}

// The same as `peek`, but quicker for what can have no effects.
fn Walker.glance(edit self, expression: Expression) -> Value {
  if expression is :variable(_, _) | :number(_) { @evaluate(expression) } else { @peek(expression) }
}

fn calls_nothing(expression: Expression) -> Bool {
  match expression {
    :variable(_, _) | :unbound(_) | :number(_) | :text(_) => true
    :attribute(_, owner, _) => calls_nothing(owner)
    :index(_, a, b) | :operation(_, _, a, b) => calls_nothing(a) and calls_nothing(b)
    :call(_, :unbound("len"), [sized]) => calls_nothing(sized.value)
    else => false
  }
}

// How often `x operator n` holds, where x is a remainder or a throw of the dice below `limit`.
fn Walker.share_where(self, x: Value, limit: F64, operator: Str, n: F64) -> Condition {
  if operator == "!=" { return @share_where(x, limit, "==", n).opposite() }
  :worked_out("%", [dividend, _]) =
    @paths.way(x.path) else return values.share_of_range(x.bounds, limit, operator, n)

  // What a test further out has shown of it is allowed for when the two are put together.
  plain = values.share_of_range(Bounds { ..x.bounds, low: 0.0 }, limit, operator, n)
  :share(share) = plain else return plain
  (counter, lead) = @paths.counter_in(dividend, limit)
  start = if operator == "==" { n } else { 0.0 }
  :remainder(shares.remainder(counter, limit, start - lead, share * limit) else return plain)
}
