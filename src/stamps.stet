// Which parts of the date and time a value holds, whether it's a text, a number or a tuple.

pub table TimePart | seconds: F64 {
  filler           | 1e9  // It doesn't come from the clock.
  year             | 1e9
  month            | 1e9
  day              | 86400.0
  day_of_year      | 86400.0
  weekday          | 86400.0
  half_day         | 43200.0
  hour             | 3600.0
  minute           | 60.0
  second           | 1.0
  fraction         | 0.0
}

pub data Stamp {
  has_month: Bool,
  has_day: Bool,
  period: F64,                  // in seconds, of its finest part
  spelling: Text?,              // how it's worked out, or none if more than the clock goes into it
  layout: List<TimePart> = [],  // what's at each position, if that's known
  unit: F64? = none,            // If it counts the time since some start, this many seconds make 1.
  below: F64? = none,           // if it's a remainder
  depth: Int = 0,               // as for a fixed value
}

pub const seconds_since_start = Stamp {
  has_month: true,
  has_day: true,
  period: 0.0,
  spelling: "seconds",
  unit: 1.0,
}

pub const date_format = "%Y-%m-%d"
pub const time_format = "%H:%M:%S.%f"
pub const now = of(layout_of("{date_format} {time_format}") else [], "now")

// The parts of what `time.localtime()` gives.
pub const time_tuple: List<TimePart> = [
  :year,
  :month,
  :day,
  :hour,
  :minute,
  :second,
  :weekday,
  :day_of_year,
  :filler,
]

fn of(parts: [TimePart], spelling: Str) -> Stamp {
  period = parts.min_by(part => part.seconds)?.seconds else TimePart.filler.seconds
  Stamp {
    has_month: parts.has(:month) or parts.has(:day_of_year),
    has_day: parts.has(:day) or parts.has(:day_of_year),
    period,
    spelling: "{spelling} {period}",
    layout: copy parts,
  }
}

fn Stamp.has_date(self) -> Bool { @has_month and @has_day }

// Without the date, the same values come round again.
pub fn Stamp.is_fixed(self) -> Bool { @period >= 1.0 and not @has_date() }

// The seconds between one new key and the next. It's none for a fixed set, and for a key with
// fractions of a second, which is new each time.
pub fn Stamp.pace(self) -> F64? {
  if @period >= 1.0 and @has_date() { @period } else { none }
}

// What's made from both.
pub fn Stamp.with_parts_of(self, other: Stamp) -> Stamp {
  Stamp {
    has_month: @has_month or other.has_month,
    has_day: @has_day or other.has_day,
    period: if other.period < @period { other.period } else { @period },
    spelling: none,
    depth: max(@depth, other.depth),
  }
}

// What may be either.
pub fn Stamp.join(self, other: Stamp) -> Stamp {
  is_same = self == Stamp { ..copy other, depth: @depth }
  if is_same {
    Stamp { ..copy self, depth: max(@depth, other.depth) }
  } else {
    @with_parts_of(other)
  }
}

// What may be this, or one of a fixed set.
pub fn Stamp.or_fixed(self, depth: Int) -> Stamp {
  Stamp { ..copy self, below: none, depth: max(@depth, depth) }
}

// Reads some parts of a date or a time, which may not have them all.
pub fn Stamp.pick(self, parts: [TimePart], spelling: Str) -> Stamp {
  of(parts.map(part => if @has(part) { part } else { :filler }), spelling)
}

fn Stamp.has(self, part: TimePart) -> Bool {
  match part {
    :month => @has_month
    :day => @has_day
    :day_of_year | :weekday => @has_date()
    else => part.seconds >= @period
  }
}

// What `strftime` gives. Returns none if the format can't be read.
pub fn Stamp.formatted(self, format: Str) -> Stamp? {
  var stamp = @pick(try layout_of(format), format)
  if ["%A", "%B", "%-", "%#", "%Z", "%z", "%s"].any(each => format.contains(each)) {
    stamp.layout = []  // These vary in width.
  }

  stamp
}

// The part that each character comes from.
fn layout_of(format: Str) -> List<TimePart>? {
  var parts = List<TimePart>(), is_in_directive = false
  for char in format.chars {
    if not is_in_directive {
      is_in_directive = char == '%'
      if not is_in_directive { parts.push(:filler) }
    } else if char is not '-' | '#' | '_' | '0' | '^' {
      is_in_directive = false
      parts += if shorthand(char) is some(longer) {
        try layout_of(longer)
      } else {
        (part, width) = try directive(char)
        List.filled(width, part)
      }
    }
  }

  parts
}

table directive(letter: Char) -> (TimePart, Int)? {
  'Y' or 'G'                      => (:year, 4)
  'y' or 'C' or 'g'               => (:year, 2)
  'm'                             => (:month, 2)
  'b' or 'B' or 'h'               => (:month, 3)
  'd' or 'e'                      => (:day, 2)
  'j'                             => (:day_of_year, 3)
  'a' or 'A'                      => (:weekday, 3)
  'u' or 'w'                      => (:weekday, 1)
  'p' or 'P'                      => (:half_day, 2)
  'H' or 'I' or 'k' or 'l'        => (:hour, 2)
  'M'                             => (:minute, 2)
  'S'                             => (:second, 2)
  'f'                             => (:fraction, 6)
  'U' or 'V' or 'W'               => (:filler, 2)
  '%' or 'n' or 't' or 'z' or 'Z' => (:filler, 1)
  else                            => none
}

table shorthand(letter: Char) -> Str? {
  'c'        => "%a %b %e %T %Y"
  'D' or 'x' => "%m/%d/%y"
  'F'        => "%Y-%m-%d"
  'R'        => "%H:%M"
  'r'        => "%I:%M:%S %p"
  's'        => "%j%S"
  'T' or 'X' => "%H:%M:%S"
  else       => none
}

// The part that an attribute or a method gives.
pub table part_named(name: Str) -> TimePart? {
  "year" or "tm_year"                    => :year
  "month" or "tm_mon"                    => :month
  "day" or "tm_mday"                     => :day
  "tm_yday"                              => :day_of_year
  "weekday" or "isoweekday" or "tm_wday" => :weekday
  "hour" or "tm_hour"                    => :hour
  "minute" or "tm_min"                   => :minute
  "second" or "tm_sec"                   => :second
  "microsecond"                          => :fraction
  else                                   => none
}

// What `stamp[low:high]` gives. Returns none if the layout isn't known.
pub fn Stamp.sliced(self, low: Int, high: Int) -> Stamp? {
  if @layout.is_empty() { return none }
  size = @layout.size
  [start, stop] = [low, high].map(at => (if at < 0 { at + size } else { at }).clamp(0, size)) else {
    panic("there are two ends")
  }

  of(@layout[start..max(start, stop)], "{try @spelling}[{start}:{stop}]")
}

// Arithmetic on a count of the time since some start. Returns none for any other.
pub fn Stamp.scaled(self, operator: Str, number: F64) -> Stamp? {
  unit = try @unit
  if number <= 0.0 { return none }
  var result = Stamp { ..self, spelling: @spelling.map(text => "{text}{operator}{number}") }
  result.depth += 1
  result.unit = match operator {
    "+" | "-" => unit
    "*" => unit / number
    "/" | "//" => unit * number
    else => return none
  }

  if operator == "//" { result.rounded() } else { result }
}

pub fn Stamp.rounded(self) -> Stamp {
  if @unit is some(unit) and unit > @period { Stamp { ..self, period: unit } } else { self }
}
