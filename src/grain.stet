// What the source shows of a number's fractional part, which says whether its remainders repeat.

// Each case allows for all of those above it.
pub type Grain =
  | parts(Int)  // It's a multiple of 1 over this, which divides 8, or nothing shows that it isn't.
  // It's that, plus one of a fixed set of fractions that took this many operations to work out.
  | offset(depth: Int)
  | fine  // It may be any fraction.
  // It comes from such a number's remainder, so it's new each time though it stays small.
  | wrapped

pub const whole = Grain.parts(1)
pub const constant = Grain.offset(1)

// A fraction that's added again and again is a step, and gets deeper each time the program is
// walked.
const max_depth = 8

pub fn of(number: F64) -> Grain {
  parts =
    [1, 2, 4, 8].first_where(n => number * F64(n) == (number * F64(n)).floor()) else return constant
  :parts(parts)
}

pub fn Grain.join(self, other: Grain) -> Grain {
  match (self, other) {
    (:wrapped, _) | (_, :wrapped) => :wrapped
    (:fine, _) | (_, :fine) => :fine
    (:parts(a), :parts(b)) => :parts(max(a, b))
    else => :offset(max(@depth(), other.depth()))
  }
}

fn Grain.depth(self) -> Int {
  if self is :offset(depth) { depth } else { 0 }
}

// What's worked out from it and a fixed fraction.
pub fn Grain.deeper(self) -> Grain {
  if self is :fine | :wrapped { return self }
  if @depth() == max_depth { :fine } else { :offset(@depth() + 1) }
}

// What it is if it's worked out just once, or rounded to some decimal place.
pub fn Grain.settled(self) -> Grain {
  if self is :parts(_) { self } else { constant }
}

pub data Operand { grain: Grain, is_fixed: Bool, number: F64? }

pub fn operate(operator: Str, left: Operand, right: Operand) -> Grain {
  both = left.grain.join(right.grain)
  match operator {
    "+" | "-" => if left.grain is :offset(_) and right.grain is :offset(_) {
      both.deeper()
    } else {
      both
    }
    "*" => product(left, right)
    "/" if not right.is_fixed => both.join(:fine)
    "/" => product(left, Operand {
      ..right,
      grain: right.number.map(n => of(1.0 / n)) else right.grain.deeper(),
    })
    "**" => if both == whole or left.is_fixed and right.is_fixed {
      product(left, right)
    } else {
      both.join(:fine)
    }
    "%" => {
      steps = if right.grain is not :offset(_) {
        both
      } else if left.is_fixed {
        both.deeper()
      } else {
        :fine
      }

      if steps is :fine { :wrapped } else { steps }
    }
    else => whole
  }
}

fn product(left: Operand, right: Operand) -> Grain {
  both = left.grain.join(right.grain)
  match (left.grain, right.grain) {
    (:parts(a), :parts(b)) if a * b <= 8 => :parts(a * b)
    (:parts(_), :parts(_)) if not left.is_fixed or not right.is_fixed => :fine
    (:offset(_), _) if not right.is_fixed => both.join(:fine)
    (_, :offset(_)) if not left.is_fixed => both.join(:fine)
    (:parts(1), _) | (_, :parts(1)) => both
    else => both.deeper()
  }
}

fn counted(grain: Grain) -> Operand { Operand { grain, is_fixed: false, number: none } }

fn written(number: F64) -> Operand { Operand { grain: of(number), is_fixed: true, number } }

expect operate("%", counted(operate("/", counted(whole), written(8.0))), written(2.5)) == :parts(8)
expect operate("%", counted(operate("/", counted(whole), written(16.0))), written(2.0)) == :wrapped
expect operate("%", counted(operate("+", counted(whole), written(0.3))), written(2.0)) == constant
expect operate("%", counted(whole), written(6.283)) == :wrapped
