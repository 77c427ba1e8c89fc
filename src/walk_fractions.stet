// Where fractions come from, and what rounds them.
part of walk

fn number_value(number: F64) -> Value {
  Value { scalar: :number(number), bounds: bounds.exactly(number), grain: grain.of(number) }
}

table math_constant(name: Str) -> F64? {
  "math.pi" or "numpy.pi" => math.pi
  "math.tau"              => math.tau
  "math.e" or "numpy.e"   => F64(1).exp()
  else                    => none
}

fn is_curve(name: Str) -> Bool {
  name.cut('.') is ("math" | "numpy", some(function))
    and function is "sin" | "cos" | "tan" | "asin" | "acos" | "atan" | "atan2" | "sqrt" | "hypot"
      | "exp" | "log" | "log2" | "log10" | "radians" | "degrees"
}

fn is_fine_source(name: Str) -> Bool {
  clocks.named(name)?.has_fraction == true or dice.named(name)?.has_fraction() == true
}

// Returns none unless it's a standard function that says something of its result's fraction.
fn grain_of_call(name: Str, call: Call) -> Grain? {
  var given = grain.whole
  for each in call.arguments { given = given.join(each.grain) }
  match (name, call.arguments) {
    _ if is_fine_source(name) => :fine
    _ if is_curve(name) => if call.arguments.all(each => each.operand().is_fixed) {
      given.deeper()
    } else {
      given.join(:fine)
    }
    ("round", _) if call.arguments.size + call.keywords.size > 1 => given.settled()
    ("format", [_, Value { scalar: :text(format), .. }]) if is_rounding(format) => grain.whole
    ("abs" | "min" | "max" | "float" | "str" | "repr" | "format", _) => given
    else => none
  }
}

fn grain_of_operation(operator: Str, left: Value, right: Value, result: Scalar) -> Grain {
  if result is :number(number) {
    grain.of(number)
  } else {
    grain.operate(operator, left.operand(), right.operand())
  }
}

// Whether a format, such as ".2f", keeps only so many digits.
fn is_rounding(format: Str) -> Bool {
  format.contains(".") or format.bytes.last() is some('d' | 'i' | 'e' | 'f' | 'g' | '%')
}

// What a template such as "%s %.2f" or "{} {:.2f}" shows of each input.
fn as_shown(template: Scalar, inputs: [Value]) -> List<Value> {
  :text(text) = template else return copy inputs
  formats = if text.contains("\{") {
    text.split('{').map(field => copy (field.cut('}').0.cut(':').1 else ""))
  } else {
    text.replace("%%", "").split('%').map(field => {
      copy field.first_bytes((field.bytes.find_where(byte => byte.is_letter()) else 0) + 1)
    })
  }

  List.filled_by(inputs.size, at => {
    if formats.get(at + 1) is some(format) and is_rounding(format) {
      inputs[at].rounded()
    } else {
      inputs[at]
    }
  })
}

// Returns none unless it's `template % inputs`, where an input is new each time for its fraction.
fn Walker.fill_template(edit self, template: Value, inputs: Value) -> Value? {
  if template.scalar is not :text(_) { return none }
  var call = Call { site: 0 }
  if inputs.length is none { call.arguments.push(inputs) } else { @spread(edit call, inputs) }
  if not call.arguments.any(each => each.grain is :wrapped) { return none }
  Value {
    scalar: computed_from(as_shown(template.scalar, call.arguments).map(each => each.as_key())),
  }
}
