const trail: List<Ref> = [Ref { id: 1, is_old: true }]

// What a variable holds if it starts at 0 and is replaced by `step` of itself again and again.
fn settled(step: fn(Scalar) -> Scalar) -> Scalar {
  var held = Scalar.number(0.0)
  for _ in 0..100 { held = held.join(step(held)) }
  held
}

test "a counter isn't one of a fixed set, unless it wraps around" {
  expect settled(n => operate("+", n, :number(1.0))) == :drifting
  expect settled(n => operate("%", operate("+", n, :number(1.0)), :number(8.0))).is_fixed()
}

expect Scalar.text("left").join(:text("right")).is_fixed()
expect not Scalar.text("left").join(:unknown).is_fixed()
expect not operate("%", :text("visitor %d"), :drifting).is_fixed()
expect operate("*", :number(60.0), :number(30.0)) == :number(1800.0)
expect operate("/", :number(0.0), :number(0.0)).is_fixed()

test "a size check is recognized either way round" {
  expect compare(">", :size_of(trail, whole_size), :number(9.0)) == :is_large(trail)
  expect compare("<=", :unknown, :size_of(trail, whole_size)) == :is_large(trail)
  expect compare("<", :size_of(trail, whole_size), :number(9.0)) == :negated(:is_large(trail))
  expect compare("!=", :size_of(trail, whole_size), :number(0.0)) == :is_large(trail)
  expect compare("==", :number(9.0), :size_of(trail, whole_size)) == :is_full(trail, 9.0)
}

test "a limit that keeps rising is no size check" {
  expect compare(">", :size_of(trail, whole_size), :drifting) == :unknown
  expect compare(">", :size_of(trail, whole_size), :size_of(trail, whole_size)) == :unknown
}

test "remainders, dice and timers have rates" {
  expect operate("%", :drifting, :number(4.0)) == :below(4.0)
  expect share_of_range(bounds.anything, 4.0, "==", 0.0) == :share(0.25)
  expect compare("<", :random, :number(0.25)) == :share(0.25)
  expect compare(">", :random, :number(0.75)) == :share(0.25)
  expect compare(">", operate("-", :clock, :unknown), :number(5.0)) == :timer(5.0, [])

  // The time since the program started passes 5 seconds for good.
  expect compare(">", operate("-", :clock, Scalar.clock.frozen()), :number(5.0)) == :unknown
}

// The walk repeats until nothing changes, so it would never end without this.
test "joining the same value again changes nothing" (a: Value, b: Value) {
  joined = a.join(b).join(b)
  expect "{joined.join(b)}" == "{joined}"
}
