// The outside functions that draw at random. All that's known of each is in its row of `named`.

// Unless it `is_known_in_full`, a whole number gets no bounds, and a choice can't fail for want of
// items or give a lifetime its start.
pub data Die { draws: Draws, is_known_in_full: Bool = true }

pub type Draws =
  | unit_fraction     // from 0 to 1
  | fraction_between  // its two arguments
  | any_fraction
  | whole_through  // from its first argument through its second
  | whole_below    // as `range` goes
  | choice         // one of its argument's items

pub fn named(name: Str) -> Die? {
  match name {
    "random.random" | "numpy.random.random" | "numpy.random.rand" => Die { draws: :unit_fraction }
    "random.uniform" | "numpy.random.uniform" => Die { draws: :fraction_between }
    "random.randint" => Die { draws: :whole_through }
    "random.randrange" => Die { draws: :whole_below }
    "numpy.random.randint" => Die { draws: :whole_below, is_known_in_full: false }
    "random.choice" => Die { draws: :choice }
    "numpy.random.choice" => Die { draws: :choice, is_known_in_full: false }
    _
      if name.trim_prefix("numpy.").strip_prefix("random.") is some(function)
        and function is "rand" | "gauss" | "normal" | "normalvariate" | "triangular"
          | "expovariate" => Die { draws: :any_fraction }
    else => none
  }
}

pub fn Die.has_fraction(self) -> Bool {
  @draws is :unit_fraction | :fraction_between | :any_fraction
}

// What it draws, if it's known in full.
pub fn known_in_full(name: Str) -> Draws? {
  die = try named(name)
  if die.is_known_in_full { die.draws } else { none }
}
