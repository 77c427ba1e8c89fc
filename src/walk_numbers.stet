// The bounds of the program's numbers.
part of walk

// Returns none unless it's a standard function that says something of its result's bounds.
fn Walker.bounds_of_call(self, name: Str, call: Call, result: Scalar) -> Bounds? {
  match (name, call.arguments) {
    ("int" | "round" | "math.floor" | "math.ceil" | "math.trunc", [x])
        if call.keywords.is_empty() => {
      x.extent().rounded()
    }
    ("abs", [x]) => x.extent().abs()
    ("min" | "max", [first, _, ..]) if call.keywords.is_empty() => {
      var best = first.extent()
      for each in call.arguments[1..] {
        best = if name == "min" { best.smaller(each.extent()) } else { best.larger(each.extent()) }
      }

      best
    }
    ("numpy.clip", [x, low, high]) => x.extent().larger(low.extent()).smaller(high.extent())
    ("len", _) => if @settle(result).is_fixed() { bounds.some_length } else { bounds.whole(0.0) }
    ("random.randrange", [high]) if result.is_fixed() => bounds.whole(0.0, high.extent().high)
    ("random.randint" | "random.randrange", [low, high]) if result.is_fixed() => {
      bounds.whole(low.extent().low, high.extent().high)
    }
    else => none
  }
}
