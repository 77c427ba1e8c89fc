type Small = Int where -6 <= it <= 6

// Some numbers, which may be whole or halves.
data Sample { first: Small, second: Small, is_halved: Bool }

fn Sample.numbers(self) -> List<F64> {
  [@first, @second].map(n => F64(n) / (if @is_halved { 2.0 } else { 1.0 }))
}

fn Sample.bounds(self) -> Bounds { exactly(@numbers()[0]).join(exactly(@numbers()[1])) }

fn Bounds.has(self, number: F64) -> Bool {
  is_on_step = match @step {
    none => true
    some(0) => number == 0.0
    some(step) => number.floor_mod(F64(step)) == 0.0
  }

  @low - 1e-9 <= number <= @high + 1e-9 and is_on_step
}

test "whatever is worked out from some numbers is within the bounds" (left: Sample, right: Sample) {
  (x, y) = (left.bounds(), right.bounds())
  for a in left.numbers() {
    expect x.abs().has(a.abs()) and x.rounded().has(a.trunc()) and x.rounded().has(a.round())
    for b in right.numbers() {
      expect operate("+", x, y).has(a + b) and operate("-", x, y).has(a - b)
      expect operate("*", x, y).has(a * b)
      expect x.larger(y).has(max(a, b)) and x.smaller(y).has(min(a, b))
      expect x.widened(y, 0).has(b) and x.widened(y, 9).has(a) and x.widened(y, 9).has(b)
      if b == 0.0 { continue }
      expect operate("/", x, y).has(a / b) and operate("//", x, y).has((a / b).floor())
      expect operate("%", x, y).has(a.floor_mod(b))
    }
  }
}

test "a comparison rules out no number that passes it" (left: Sample, right: Sample) {
  for a in left.numbers() {
    for b in right.numbers() {
      tests = [
        ("<", a < b),
        ("<=", a <= b),
        (">", a > b),
        (">=", a >= b),
        ("==", a == b),
        ("!=", a != b),
      ]
      for (operator, holds) in tests {
        if holds {
          expect left.bounds().narrowed(operator, right.bounds()).has(a)
        }
      }
    }
  }
}

test "a number that keeps rising soon has no upper bound" {
  var held = exactly(0.0)
  for changes in 0..8 {
    held = held.widened(operate("+", held, exactly(1.0)), changes)
  }

  expect held == whole(0.0)
}
